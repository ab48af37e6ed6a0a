// The review queue, with a card for each waiting entry that says what accepting it would do.
import server/backend { User }
import ../share/expedition { Expedition }
import ../share/supplies { Balance }
import ../share/tallies { Tally }
import ./entry
import ./entry_log
import ./outlook
import ./review_meaning { is_camp_forecast, is_forecast }
import ./roles { Role }
import ./route_days { RouteDays, Trial }
import ./state { State }

// What accepting one entry would do at one of its camps. `in_use` is the count that the camp uses
// now, and `balance` is what it would then have. If a count would be used, `same_day_loads` has the
// accepted loads of its own day, by number.
pub data CampForecast {
  camp_id: Text,
  in_use: Tally?,
  qualifies: Bool,
  would_be_used: Bool,
  balance: Balance,
  same_day_loads: Set<Int> = Set(),
}

// A waiting entry's card. `days` has the days left before and after it's accepted, and `routes` has
// those without each route, where they differ. An Accept only checks `at_camps`, so that accepting
// one camp's entry doesn't hold up another's.
pub data Pending {
  entry: entry_log.Entry,
  at_camps: List<CampForecast>,
  days: (Int, Int)?,
  routes: List<RouteDays>,
  places: Places?,
}

// The numbers under which a waiting count and the one in use were first handed in.
pub data Places { waiting: Int, in_use: Int }

// In the order that they were handed in.
export query queue(user: User, db: State) -> List<Pending> {
  claim if db.is_valid() { succeeds == (user.role >= Role.quartermaster.rank()) }
  claim if succeeds and db.is_valid() {
    every pending in result {
      is_forecast(db, outlook.overview(user, db).expedition, pending)
    }
  }

  claim if succeeds and db.is_valid() {
    every number: Int {
      if db.saved_entry(number)?.status == :waiting {
        any pending in result { pending.entry.number == number }
      }
    }
  }

  state.check_may_review(user)
  overview = outlook.overview(user, db)
  tried = if overview.expedition is some(plan) {
    route_days.trials(plan, overview.routes)
  } else {
    []
  }

  db.entries_that_are(user, :waiting)
    .map(saved => forecast(user, db, saved, overview.expedition, tried))
}

fn forecast(
  user: User,
  db: State,
  waiting: entry.Entry,
  expedition: Expedition?,
  tried: [Trial],
) -> Pending {
  proved require db.has_saved(waiting) and waiting.status is :waiting
  proved require if expedition is some(plan) { route_days.are_trials_of(plan, tried) }
  claim if db.is_valid() { succeeds and is_forecast(db, expedition, result) }

  at_camps = camp_forecasts(user, db, waiting)
  pending = Pending {
    entry: entry_log.shown(user, db, waiting, none),
    at_camps,
    days: none,
    routes: [],
    places: kept_places(user, db, waiting),
  }

  now = expedition else return pending
  then = now.with_balances(balances_of(at_camps))
  Pending {
    ..pending,
    days: (now.days_left(), then.days_left()),
    routes: route_days.changes(now, tried, then),
  }
}

pub fn balances_of(at_camps: [CampForecast]) -> List<(Text, Balance)> {
  at_camps.map(it => (it.camp_id, it.balance))
}

pub fn camp_forecasts(user: User, db: State, waiting: entry.Entry) -> List<CampForecast> {
  proved require db.has_saved(waiting) and waiting.status is :waiting

  if waiting.tally.is_load() {
    waiting.tally.ends().map(camp_id => load_forecast(user, db, waiting, camp_id))
  } else {
    [count_forecast(user, db, waiting)]
  }
}

// A count is used if it qualifies, and outranks the one that its camp uses now.
fn count_forecast(user: User, db: State, count: entry.Entry) -> CampForecast {
  proved require db.has_saved(count) and count.status is :waiting and count.tally.kind is :count
  claim if db.is_valid() {
    succeeds and is_camp_forecast(db, count, count.tally.camp_id, result)
  }

  (camp_id, placed) = (count.tally.camp_id, db.placed(user, count))
  qualifies = db.may_use_at(user, camp_id, placed)
  rival = db.count_in_use(user, camp_id).map(used => db.placed(user, used))
  outranks = if rival is some(used) { used.rank() <= placed.rank() } else { true }
  (in_use, would_be_used) = (rival?.saved.tally, qualifies and outranks)
  balance = db.balance_from(user, camp_id, if would_be_used { count.tally } else { in_use })
  loads = if would_be_used { db.loads_on(user, camp_id, count.tally.date) } else { [] }
  CampForecast { camp_id, in_use, qualifies, would_be_used, balance, same_day_loads: Set.of(loads) }
}

// A load applies at one of its ends if it qualifies there, and is later than the count in use.
fn load_forecast(user: User, db: State, load: entry.Entry, camp_id: Str) -> CampForecast {
  proved require db.has_saved(load) and load.status is :waiting and load.tally.is_load()
  proved require state.has_end_at(load.tally, camp_id)
  claim if db.is_valid() { succeeds and is_camp_forecast(db, load, camp_id, result) }

  qualifies = db.may_use_at(user, camp_id, db.placed(user, load))
  in_use = db.count_in_use(user, camp_id)?.tally
  would_be_used = qualifies and load.tally.is_after(in_use)
  now = db.balance_from(user, camp_id, in_use)
  balance = if would_be_used { now.plus(load.tally.change_at(camp_id)) } else { now }
  CampForecast { camp_id, in_use, qualifies, would_be_used, balance }
}

// Returns none unless this is a count that ties with the one in use, and one of the two is a
// correction that keeps another's place.
fn kept_places(user: User, db: State, waiting: entry.Entry) -> Places? {
  if waiting.tally.is_load() { return none }
  used = try db.count_in_use(user, waiting.tally.camp_id)
  if used.tally.date != waiting.tally.date { return none }
  places = Places {
    waiting: db.placed(user, waiting).first_number,
    in_use: db.placed(user, used).first_number,
  }

  if places == Places { waiting: waiting.number, in_use: used.number } { none } else { places }
}
