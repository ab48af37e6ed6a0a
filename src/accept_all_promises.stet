// The promises about Accept all. They're proved as those in promises.stet are, and nothing calls
// them.
import calls { Seen }
import server/backend { Tx, User }
import ../share/expedition
import ./accepting
import ./accepting_all { CampsAfterBatch }
import ./camps
import ./forecasts { CampForecast }
import ./outlook
import ./state { State }

// `by_hand` starts with the same rows, and has the same entries accepted singly, in any order, by
// any quartermaster and at any time. `camp_id` is any camp at all.
pub fn accepting_all_is_like_one_at_a_time(
  user: User,
  edit db: State,
  edit tx: Tx,
  numbers: List<Int>,
  seen: Seen<CampsAfterBatch>,
  edit by_hand: State,
  edit other_tx: Tx,
  presses: [(Int, Seen<List<CampForecast>>)],
  camp_id: Text,
) -> Bool {
  proved require db.is_valid() and identical(db, by_hand)
  proved require every number: Int { numbers.has(number) == presses.map(it => it.0).has(number) }
  claim if succeeds { result }

  _ = accepting_all.accept_all(user, edit db, edit tx, numbers, seen)
  for done, (number, at_camps) in presses {
    invariant by_hand.has_accepted_all(old by_hand, presses[..done].map(it => it.0))

    _ = accepting.accept(user, edit by_hand, edit other_tx, number, at_camps)
  }

  proof state.reviews_change_no_figure(db, by_hand)
  outlook.overview(user, db).expedition == outlook.overview(user, by_hand).expedition
    and camps.one(user, db, camp_id) == camps.one(user, by_hand, camp_id)
}

// `drawn` has the rows as they were when the question was asked, whatever has happened since.
// `place` picks any of the entries, and `end` either of its camps.
pub fn a_late_accept_all_does_what_was_asked(
  user: User,
  drawn: State,
  edit db: State,
  edit tx: Tx,
  numbers: List<Int>,
  place: Int,
  end: Int,
) -> Bool {
  proved require db.is_valid()
  claim if succeeds { result }

  asked = accepting_all.if_all_accepted(user, drawn, numbers)
  then = db.with_accepted(user, numbers)
  _ = accepting_all.accept_all(user, edit db, edit tx, numbers, Seen.of(asked.after))
  proof state.reviews_change_no_figure(db, then)
  number = numbers.get(place) else return true
  camp_id = db.entry_numbered(user, number).tally.ends().get(end) else return true

  // The question had that camp, since it's one of the entry's ends.
  prove then.is_valid()
  prove then.saved_entry(number) is some(saved) and state.has_end_at(saved.tally, camp_id)

  // So the search below finds it.
  prove any camp in asked.after.camps { camp.id == camp_id }
  shown = asked.after.camps.first_where(it => it.id == camp_id) else return false
  now = camps.one(user, db, camp_id)
  now.in_use == shown.in_use and now.balance == shown.balance
}

pub fn accepting_all_gives_the_days_forecast(
  user: User,
  edit db: State,
  edit tx: Tx,
  numbers: List<Int>,
) -> Bool {
  proved require db.is_valid()
  claim if succeeds { result }

  before = outlook.overview(user, db).expedition else return true
  asked = accepting_all.if_all_accepted(user, db, numbers)
  then = db.with_accepted(user, numbers)
  forecast = outlook.overview(user, then).expedition else return false
  _ = accepting_all.accept_all(user, edit db, edit tx, numbers, Seen.of(asked.after))
  proof state.reviews_change_no_figure(db, then)
  after = outlook.overview(user, db).expedition else return false
  prove every id: Text { forecast.balances.get(id) == after.balances.get(id) }
  prove forecast.balances == after.balances
  prove forecast == after
  proof expedition.equal_plans_agree(forecast, after, [])
  asked.days == (before.without([]).supply.days, after.without([]).supply.days)
}
