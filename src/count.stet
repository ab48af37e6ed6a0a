// A count as it's saved.
import time
import ../share/supplies { Stock }
import ../share/words { Note }

// What a member wrote down at a camp.
pub data Tally { camp_id: Text, counted_on: time.Date, stock: Stock, note: Note = "" }

pub type Status = waiting | accepted | returned | corrected | withdrawn

// A quartermaster's latest decision. Only a return has a reason.
pub data Review { reviewer_id: Text, at: Moment, reason: Note = "" }

// Counts are numbered in the order that they're handed in.
pub data Count {
  number: Int,
  tally: Tally,
  author_id: Text,
  handed_in_at: Moment,
  corrects: Int? = none,
  status: Status = :waiting,
  review: Review? = none,
}
