// What members do with their own counts and loads.
import calls
import server/backend { Tx, User }
import ../share/calendar { date_in_patagonia }
import ../share/supplies { Stock }
import ../share/tallies { Tally }
import ./state { State }

// Returns the new entry's number.
export mutation hand_in(user: User, edit db: State, edit tx: Tx, tally: Tally) -> Int {
  claim succeeds == may_be_handed_in(old db, tx.now, tally)
  claim if succeeds {
    db.saved_entry(result) is some(added) and added.tally == tally and added.corrects is none
  }

  check_tally(user, db, tx.now, tally)
  db.add_entry(tx, tally, none)
}

// Hands in a new entry in place of an earlier one, and returns its number.
export mutation correct(user: User, edit db: State, edit tx: Tx, number: Int, tally: Tally) -> Int {
  claim succeeds
    == (may_take_back(old db, tx.user_id, number)
      and may_be_handed_in(old db, tx.now, tally)
      and (old db).saved_entry(number)?.tally.is_load() == tally.is_load())
  claim if succeeds {
    db.saved_entry(result) is some(added) and added.tally == tally and added.corrects == number
  }

  db.close_own_entry(tx, number, :corrected)
  if db.entry_numbered(user, number).tally.is_load() != tally.is_load() {
    fail calls.invalid("A count can only be corrected by a count, and a load by a load.")
  }

  check_tally(user, db, tx.now, tally)
  db.add_entry(tx, tally, number)
}

export mutation withdraw(edit db: State, edit tx: Tx, number: Int) {
  claim succeeds == may_take_back(old db, tx.user_id, number)
  claim if succeeds { db.saved_entry(number)?.status == :withdrawn }

  db.close_own_entry(tx, number, :withdrawn)
}

spec fn may_be_handed_in(db: State, now: Moment, tally: Tally) -> Bool {
  db.has_standing(tally.camp_id)
    and tally.date <= date_in_patagonia(now)
    and (if tally.kind is :carried(to) { db.has_standing(to) and to != tally.camp_id })
    and (tally.kind is :count or tally.stock.meals > 0 or tally.stock.fuel > 0)
}

spec fn may_take_back(db: State, user_id: Str, number: Int) -> Bool {
  saved = db.saved_entry(number) else return false
  saved.author_id == user_id and saved.status is :waiting | :returned
}

fn check_tally(user: User, db: State, now: Moment, tally: Tally) {
  db.check_standing(user, tally.camp_id, "camp_id")

  // A date in the future would outrank every true count until that day came.
  if tally.date > date_in_patagonia(now) {
    event = if tally.is_load() { "the load left" } else { "you counted" }
    fail calls.invalid("That day hasn't come yet. Enter the day that {event}.", field: "date")
  }

  if tally.kind is :carried(to) {
    db.check_standing(user, to, "carried")
    if to == tally.camp_id {
      fail calls.invalid("Choose two different camps.", field: "carried")
    }
  }

  if tally.is_load() and tally.stock == Stock { meals: 0, fuel: 0 } {
    fail calls.invalid("A load needs some meals or some fuel.", field: "meals")
  }
}
