// An entry in the log, as it's saved. Each is a count or a load.
import time
import server/store
import ../share/supplies { Balance, Stock }
import ../share/words { Note }

// The last two are loads. `to` is a camp's id.
pub type Kind = count | carried(to: Text) | used_up

// What a member wrote down at a camp: all that was there, or else a load that left it.
pub data Tally {
  camp_id: Text,
  date: time.Date,
  stock: Stock,
  note: Note = "",
  kind: Kind = :count,
}

pub Tally is store.Row { date as "counted_on" }

pub fn Tally.is_load(self) -> Bool { @kind is not :count }

pub fn Tally.noun(self) -> Str {
  if @is_load() { "load" } else { "count" }
}

pub fn Tally.destination(self) -> Text? {
  if @kind is :carried(to) { to } else { none }
}

// What a load adds at one of its ends, which is negative at the camp that it left.
pub fn Tally.change_at(self, camp_id: Str) -> Balance {
  if camp_id == @camp_id { Balance {}.minus(Balance.of(@stock)) } else { Balance.of(@stock) }
}

// A count is taken to include every load of its own day.
pub fn Tally.is_after(self, count: Tally?) -> Bool {
  if count is some(counted) { @date > counted.date } else { true }
}

pub type Status = waiting | accepted | returned | corrected | withdrawn

// A quartermaster's latest decision. Only a return has a reason.
pub data Review { reviewer_id: Text, at: Moment, reason: Note = "" }

// Entries are numbered in the order that they're handed in.
pub data Entry {
  number: Int,
  tally: Tally,
  author_id: Text,
  handed_in_at: Moment,
  corrects: Int? = none,
  status: Status = :waiting,
  review: Review? = none,
}

// An entry, with the number under which it was first handed in. That's its own, unless it's a
// correction that keeps the date and the ends, and so keeps the place of the entry that it
// corrects.
pub data Placed { saved: Entry, first_number: Int }

// The later counting date ranks higher, and then the count that was first handed in later.
pub fn Placed.rank(self) -> (time.Date, Int, Int) {
  (@saved.tally.date, @first_number, @saved.number)
}

// Of one camp's counts, returns the accepted one that ranks highest.
pub fn in_use(counts: [Placed]) -> Placed? {
  claim (result is none) == (every it in counts { it.saved.status is not :accepted })
  claim if result is some(used) {
    counts.has(used) and used.saved.status is :accepted and every other in counts {
      if other.saved.status is :accepted { other.rank() <= used.rank() }
    }
  }

  counts.filter(it => it.saved.status is :accepted).max_by(it => it.rank())
}
