// An entry in the log, as it's saved. Each is a count or a load.
import time
import ../share/tallies { Tally }
import ../share/words { Note }

pub type Status = waiting | accepted | returned | corrected | withdrawn

// What a quartermaster is told if their screen was wrong about an entry's status.
pub fn news_of(status: Status, noun: Str) -> Text {
  match status {
    :waiting => "That {noun} hasn't been accepted."
    :accepted => "That {noun} has already been accepted."
    :returned => "That {noun} has already been returned."
    :corrected => "Its author has since corrected that {noun}. Review the new one instead."
    :withdrawn => "Its author has since withdrawn that {noun}."
  }
}

// A quartermaster's latest decision. Only a return has a reason.
pub data Review { reviewer_id: Text, at: Moment, reason: Note = "" }

// Entries are numbered in the order that they're handed in.
pub data Entry {
  number: Int,
  tally: Tally,
  author_id: Text,
  handed_in_at: Moment,
  corrects: Int? = none,
  status: Status = :waiting,
  review: Review? = none,
}

// An entry, with the number under which it was first handed in. That's its own, unless it's a
// correction that keeps the date and the ends, and so keeps the place of the entry that it
// corrects.
pub data Placed { saved: Entry, first_number: Int }

// The later counting date ranks higher, and then the count that was first handed in later.
pub fn Placed.rank(self) -> (time.Date, Int, Int) {
  (@saved.tally.date, @first_number, @saved.number)
}

// Of one camp's counts, returns the accepted one that ranks highest.
pub fn in_use(counts: [Placed]) -> Placed? {
  claim (result is none) == (every it in counts { it.saved.status is not :accepted })
  claim if result is some(used) {
    counts.has(used) and used.saved.status is :accepted and every other in counts {
      if other.saved.status is :accepted { other.rank() <= used.rank() }
    }
  }

  counts.filter(it => it.saved.status is :accepted).max_by(it => it.rank())
}
