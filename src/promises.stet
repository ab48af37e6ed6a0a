// Rules that compare what's shown before a change with what's shown after it. Nothing calls these
// functions. Each makes the page's own calls, and is proved for any valid rows and any arguments.
import calls { Seen }
import server/backend { Tx, User }
import ../share/expedition { Expedition }
import ../share/supplies { Balance, Stock }
import ../share/tallies { Tally }
import ../share/words { Note, Reason }
import ./accepting
import ./camp_routes { Route }
import ./camps { Camp }
import ./entry_log
import ./forecasts { CampForecast }
import ./handing_in
import ./outlook
import ./returning
import ./review_meaning
import ./route_days
import ./state { State }

// All that can happen to a count or a load short of its being accepted.
pub type Step =
  | hand_in(Tally)
  | correct(Int, Tally)
  | withdraw(Int)
  | return_unaccepted(Seen<entry_log.Entry>, Seen<List<(Text, Balance)>>, Reason)

pub fn no_figure_changes_until_accepted(
  user: User,
  edit db: State,
  edit tx: Tx,
  step: Step,
) -> Bool {
  proved require db.is_valid()
  claim if succeeds { result }

  before = outlook.overview(user, db).expedition
  take_step(user, edit db, edit tx, step)
  after = outlook.overview(user, db).expedition
  proof state.only_accepted_entries_matter(old db, db)
  after == before
}

fn take_step(user: User, edit db: State, edit tx: Tx, step: Step) {
  proved require db.is_valid()
  claim if succeeds { (old db).has_same_plan(db) and db.follows(old db, none) }

  match step {
    :hand_in(tally) => _ = handing_in.hand_in(user, edit db, edit tx, tally)
    :correct(number, tally) => _ = handing_in.correct(user, edit db, edit tx, number, tally)
    :withdraw(number) => handing_in.withdraw(edit db, edit tx, number)
    :return_unaccepted(seen, balances, reason) => if seen.value.status is not :accepted {
      returning.send_back(user, edit db, edit tx, seen, balances, reason)
    }
  }
}

// The page's headline doesn't go by `days_left`, as the forecasts do.
fn headline(plan: Expedition) -> Int { plan.without([]).supply.days }

// Accepts an entry as its card would, and says what that does at every camp.
pub fn accept_as_shown(
  user: User,
  edit db: State,
  edit tx: Tx,
  number: Int,
  at_camps: List<CampForecast>,
) {
  proved require db.is_valid()
  claim if succeeds {
    db.is_valid() and (old db).has_same_plan(db) and db.has_just_accepted(old db, number)
  }

  claim if succeeds {
    (old db).saved_entry(number) is some(waiting)
      and review_meaning.are_camp_forecasts(old db, waiting, at_camps)
      and every id: Text { db.is_after_accepting(old db, waiting, id) }
  }

  _ = accepting.accept(user, edit db, edit tx, number, Seen.of(at_camps))
  proof if (old db).saved_entry(number) is some(waiting) {
    prove every id: Text { db.is_after_accepting(old db, waiting, id) } by {
      state.once_accepted(old db, db, waiting, id)
    }
  }
}

// This is plain, but the prover needs a long search to see it amid a whole forecast.
proof fn same_balances(one: Map<Text, Balance>, other: Map<Text, Balance>) {
  require every id: Text { one.get(id) == other.get(id) }
  claim one == other
}

// `place` picks any count or load in the quartermaster's queue. `route` picks any route, or if
// there's no such route, the headline.
pub fn accepting_gives_the_days_forecast(
  user: User,
  edit db: State,
  edit tx: Tx,
  place: Int,
  route: Int,
) -> Bool {
  proved require db.is_valid()
  claim if succeeds { result }

  before = outlook.overview(user, db).expedition else return true
  pending = forecasts.queue(user, db).get(place) else return true
  prove review_meaning.is_forecast(db, before, pending)
  (now, then) = pending.days else return false
  accept_as_shown(user, edit db, edit tx, pending.entry.number, pending.at_camps)
  after = outlook.overview(user, db).expedition else return false

  forecast = before.with_balances(forecasts.balances_of(pending.at_camps))
  prove every id: Text { forecast.balances.get(id) == after.balances.get(id) }
  proof same_balances(forecast.balances, after.balances)
  prove forecast == after
  way = before.ways.get(route) else {
    proof expedition.equal_plans_agree(forecast, after, [])
    return now == headline(before) and then == headline(forecast) and then == headline(after)
  }

  prove route_days.are_changes(before, forecast, pending.routes)
  cut: List<Text> = [way.route_id]
  proof expedition.equal_plans_agree(forecast, after, cut)
  (was, is_now) = (before.without(cut).supply.days, after.without(cut).supply.days)
  prove was == before.days_at(before.reach(cut)) and is_now == forecast.days_at(before.reach(cut))
  shown = pending.routes.first_where(it => it.id == way.route_id) else return is_now == was
  shown.now == was and shown.then == is_now
}

// `drawn` has the rows as they were when the screen was drawn, whatever has happened since.
pub fn a_late_accept_does_what_was_shown(
  user: User,
  drawn: State,
  edit db: State,
  edit tx: Tx,
  place: Int,
  end: Int,
) -> Bool {
  proved require db.is_valid()
  claim if succeeds { result }

  shown = forecasts.queue(user, drawn).get(place) else return true
  at_camp = shown.at_camps.get(end) else return true
  number = shown.entry.number
  is_count = not db.entry_numbered(user, number).tally.is_load()
  before = db.count_in_use(user, at_camp.camp_id)
  accept_as_shown(user, edit db, edit tx, number, shown.at_camps)
  after = db.count_in_use(user, at_camp.camp_id)
  before?.tally == at_camp.in_use
    and after?.number
      == (if is_count and at_camp.would_be_used { some(number) } else { before?.number })
    and camps.one(user, db, at_camp.camp_id).balance == at_camp.balance
}

// The dialog says what each camp would hold, and warns of a count that's shown as in use. Returning
// any other entry leaves its camp on the same count.
pub fn a_late_return_does_what_was_shown(
  user: User,
  drawn: State,
  edit db: State,
  edit tx: Tx,
  number: Int,
  reason: Reason,
  end: Int,
) -> Bool {
  proved require drawn.is_valid() and db.is_valid()
  claim if succeeds { result }

  shown = entry_log.one(user, drawn, number)
  balances = returning.if_returned(user, drawn, number)
  (camp_id, balance) = balances.get(end) else return true
  before = db.count_in_use(user, camp_id)
  returning.send_back(user, edit db, edit tx, Seen.of(shown), Seen.of(balances), reason)
  proof state.once_returned(old db, db, number, camp_id)
  after = db.count_in_use(user, camp_id)
  (shown.is_in_use or after?.number == before?.number)
    and camps.one(user, db, camp_id).balance == balance
}

// This starts from any packed-up camp, whichever release packed it up and whatever was accepted
// meanwhile. Even accepting one more of the entries that had been handed in leaves it empty.
pub fn a_camp_that_is_set_up_again_is_empty(
  user: User,
  edit db: State,
  edit tx: Tx,
  seen: Seen<Camp>,
  then_accepted: (Int, Seen<List<CampForecast>>)?,
) -> Bool {
  proved require db.is_valid() and not seen.value.is_standing
  claim if succeeds { result }

  camps.set_up_again(user, edit db, edit tx, seen)
  if then_accepted is some((number, at_camps)) {
    _ = accepting.accept(user, edit db, edit tx, number, at_camps)
  }

  prove every number: Int { db.candidate_at(seen.value.id, number) is none }
  prove every number: Int { db.load_at(seen.value.id, none, number) is none }
  prove db.is_valid() and db.has_standing(seen.value.id) and db.used_at(seen.value.id) is none
  proof state.nothing_adds_up_to_zero(db, seen.value.id, db.log_size(user))
  plan = outlook.overview(user, db).expedition else return true
  plan.balances.get(seen.value.id) == Balance {}
}

// `other` is any entry but this one and its own corrections, whatever the
// status of either.
pub fn mending_an_entry_changes_no_rank(
  user: User,
  edit db: State,
  edit tx: Tx,
  number: Int,
  stock: Stock,
  note: Note,
) -> Int {
  proved require db.is_valid()
  claim if succeeds and (old db).saved_entry(number) is some(was) {
    db.saved_entry(result) is some(now)
      and (every id: Text { db.qualifies_at(id, now) == (old db).qualifies_at(id, was) })
      and every other_number: Int {
        if (old db).saved_entry(other_number) is some(other)
            and (old db).first_number(other) != (old db).first_number(was) {
          db.is_no_newer(other, now) == (old db).is_no_newer(other, was)
        }
      }
  }

  tally = Tally { ..db.entry_numbered(user, number).tally, stock, note }
  mended = handing_in.correct(user, edit db, edit tx, number, tally)
  proof state.all_keep_their_places(old db, db)
  mended
}

pub fn reopening_gives_the_days_forecast(
  user: User,
  edit db: State,
  edit tx: Tx,
  seen: Seen<Route>,
) -> Bool {
  proved require db.is_valid()
  claim if succeeds { result }

  before = outlook.overview(user, db).expedition else return true
  forecast = before.with_reopened(seen.value.id)
  camp_routes.set_open(user, edit db, edit tx, seen, true)
  after = outlook.overview(user, db).expedition else return false
  proof state.only_accepted_entries_matter(old db, db)
  prove after.ways == forecast.ways
  proof expedition.equal_plans_agree(forecast, after, [])
  headline(after) == forecast.days_left()
}

// So the headline's "3 of 4 camps" counts only camps that are among the 4.
pub fn only_listed_camps_are_reached(user: User, db: State, cut: [Text]) -> Bool {
  proved require db.is_valid()
  claim succeeds and result

  shown = outlook.overview(user, db)
  plan = shown.expedition else return true
  proof state.map_has_only_standing_camps(db, plan)
  plan.without(cut).reached.all(id => shown.camps.any(camp => camp.id == id))
}
