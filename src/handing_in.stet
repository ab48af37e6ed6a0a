// What members do with their own counts.
import calls
import server/backend { Tx, User }
import ../share/calendar { date_in_patagonia }
import ./count { Tally }
import ./state { State }

// Returns the new count's number.
export mutation hand_in(user: User, edit db: State, edit tx: Tx, tally: Tally) -> Int {
  check_tally(user, db, tx.now, tally)
  db.add_count(tx, tally, none)
}

// Hands in a new count in place of an earlier one, and returns its number.
export mutation correct(user: User, edit db: State, edit tx: Tx, number: Int, tally: Tally) -> Int {
  db.close_own_count(tx, number, :corrected)
  check_tally(user, db, tx.now, tally)
  db.add_count(tx, tally, number)
}

export mutation withdraw(edit db: State, edit tx: Tx, number: Int) {
  db.close_own_count(tx, number, :withdrawn)
}

fn check_tally(user: User, db: State, now: Moment, tally: Tally) {
  db.check_standing(user, tally.camp_id, "camp_id")

  // A date in the future would outrank every true count until that day came.
  if tally.counted_on > date_in_patagonia(now) {
    fail calls.invalid(
      "That day hasn't come yet. Enter the day that you counted.",
      field: "counted_on",
    )
  }
}
