// A count as it's saved.
import time
import ../share/supplies { Stock }
import ../share/words { Note }

// What a member wrote down at a camp.
pub data Tally { camp_id: Text, counted_on: time.Date, stock: Stock, note: Note = "" }

pub type Status = waiting | accepted | returned | corrected | withdrawn

// A quartermaster's latest decision. Only a return has a reason.
pub data Review { reviewer_id: Text, at: Moment, reason: Note = "" }

// Counts are numbered in the order that they're handed in.
pub data Count {
  number: Int,
  tally: Tally,
  author_id: Text,
  handed_in_at: Moment,
  corrects: Int? = none,
  status: Status = :waiting,
  review: Review? = none,
}

// Of one camp's counts, returns the accepted one with the latest counting date. If two have that
// date, it's the one that was handed in later.
pub fn in_use(counts: [Count]) -> Count? {
  claim (result is none) == (every it in counts { it.status is not :accepted })
  claim if result is some(used) {
    counts.has(used) and used.status is :accepted and every other in counts {
      if other.status is :accepted { is_no_newer(other, used) }
    }
  }

  counts.filter(it => it.status is :accepted).max_by(it => (it.tally.counted_on, it.number))
}

pub spec fn is_no_newer(one: Count, other: Count) -> Bool {
  one.tally.counted_on < other.tally.counted_on
    or (one.tally.counted_on == other.tally.counted_on and one.number <= other.number)
}
