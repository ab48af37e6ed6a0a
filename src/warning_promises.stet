// No count comes to include a load of its own day, unless the screen was sent a warning of that.
// These are proved as the promises in promises.stet are, and nothing calls them.
//
// In both, `drawn` has the rows as they were when the screen was drawn, whatever has happened
// since. `camp_id` is any camp at all, and `load` is any number.
import calls { Seen }
import server/backend { Tx, User }
import ./accepting_all { SameDay }
import ./forecasts { CampForecast }
import ./promises { accept_as_shown }
import ./review_meaning
import ./state { State }

spec fn newly_includes(before: State, after: State, camp_id: Str, load: Int) -> Bool {
  after.count_including(camp_id, load) is some(count)
    and before.count_including(camp_id, load) != count
}

// `place` picks any card.
pub fn accepting_warns_of_a_same_day_load(
  user: User,
  drawn: State,
  edit db: State,
  edit tx: Tx,
  place: Int,
  camp_id: Text,
  load: Int,
) -> Bool {
  proved require db.is_valid()
  claim if succeeds and newly_includes(old db, db, camp_id, load) { result }

  card = forecasts.queue(user, drawn).get(place) else return false
  accept_as_shown(user, edit db, edit tx, card.entry.number, card.at_camps)
  proof state.all_keep_their_places(old db, db)
  card.at_camps.any(end => end.camp_id == camp_id and warns_of(load, card.entry.number, end))
}

// A count's card names the load, and the load's own card says that a count already includes it.
fn warns_of(load: Int, card: Int, end: CampForecast) -> Bool {
  if card != load { return end.same_day_loads.has(load) }
  end.qualifies and not end.would_be_used and end.in_use is not none
}

pub fn accepting_all_warns_of_a_same_day_load(
  user: User,
  drawn: State,
  edit db: State,
  edit tx: Tx,
  numbers: List<Int>,
  camp_id: Text,
  load: Int,
) -> Bool {
  proved require db.is_valid()
  claim if succeeds and newly_includes(old db, db, camp_id, load) { result }

  asked = accepting_all.if_all_accepted(user, drawn, numbers)
  then = db.with_accepted(user, numbers)
  _ = accepting_all.accept_all(user, edit db, edit tx, numbers, Seen.of(asked.after))
  proof state.reviews_change_no_inclusion(db, then, camp_id, load)
  proof state.accepting_others_changes_no_inclusion(old db, db, numbers, camp_id, load)
  pair = SameDay { camp_id, load }
  prove if newly_includes(old db, db, camp_id, load) {
    review_meaning.is_pair_among(then, numbers, pair)
  }

  prove then.is_valid()
  prove if review_meaning.is_pair_among(then, numbers, pair) { asked.after.same_day.has(pair) }
  asked.after.same_day.has(pair)
}
