// What members do with their own counts.
import calls
import server/backend { Tx, User }
import ../share/calendar { date_in_patagonia }
import ./entry { Tally }
import ./state { State }

// Returns the new count's number.
export mutation hand_in(user: User, edit db: State, edit tx: Tx, tally: Tally) -> Int {
  claim succeeds == may_be_handed_in(old db, tx.now, tally)
  claim if succeeds {
    db.saved_entry(result) is some(added) and added.tally == tally and added.corrects is none
  }

  check_tally(user, db, tx.now, tally)
  db.add_entry(tx, tally, none)
}

// Hands in a new count in place of an earlier one, and returns its number.
export mutation correct(user: User, edit db: State, edit tx: Tx, number: Int, tally: Tally) -> Int {
  claim succeeds
    == (may_take_back(old db, tx.user_id, number) and may_be_handed_in(old db, tx.now, tally))
  claim if succeeds {
    db.saved_entry(result) is some(added) and added.tally == tally and added.corrects == number
  }

  db.close_own_entry(tx, number, :corrected)
  check_tally(user, db, tx.now, tally)
  db.add_entry(tx, tally, number)
}

export mutation withdraw(edit db: State, edit tx: Tx, number: Int) {
  claim succeeds == may_take_back(old db, tx.user_id, number)
  claim if succeeds { db.saved_entry(number)?.status == :withdrawn }

  db.close_own_entry(tx, number, :withdrawn)
}

spec fn may_be_handed_in(db: State, now: Moment, tally: Tally) -> Bool {
  db.has_standing(tally.camp_id) and tally.date <= date_in_patagonia(now)
}

spec fn may_take_back(db: State, user_id: Str, number: Int) -> Bool {
  saved = db.saved_entry(number) else return false
  saved.author_id == user_id and saved.status is :waiting | :returned
}

fn check_tally(user: User, db: State, now: Moment, tally: Tally) {
  db.check_standing(user, tally.camp_id, "camp_id")

  // A date in the future would outrank every true count until that day came.
  if tally.date > date_in_patagonia(now) {
    fail calls.invalid("That day hasn't come yet. Enter the day that you counted.", field: "date")
  }
}
