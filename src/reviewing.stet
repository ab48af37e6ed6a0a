// The quartermaster's decisions on counts and loads. Each comes with what their screen showed,
// since what it does depends on its camps' other entries, which someone else may be reviewing.
import calls { Seen }
import server/backend { Tx, User }
import ../share/expedition { Expedition }
import ../share/supplies { Balance }
import ../share/tallies { Tally }
import ../share/words { Reason }
import ./camps { Camp }
import ./entry { Review, Status }
import ./counts
import ./outlook
import ./roles { Role }
import ./route_days { RouteDays, Trial }
import ./state { State, quartermaster_to }

// What accepting one entry would do at one of its camps. `in_use` is the count that the camp uses
// now, and `balance` is what it would then have. If a count would be used, `same_day_loads` has the
// accepted loads of its own day, by number.
pub data CampForecast {
  camp_id: Text,
  in_use: Tally?,
  qualifies: Bool,
  would_be_used: Bool,
  balance: Balance,
  same_day_loads: Set<Int> = Set(),
}

// A waiting entry's card. `days` has the days left before and after it's accepted, and `routes` has
// those without each route, where they differ. An Accept only checks `at_camps`, so that accepting
// one camp's entry doesn't hold up another's.
pub data Pending {
  entry: counts.Entry,
  at_camps: List<CampForecast>,
  days: (Int, Int)?,
  routes: List<RouteDays>,
  places: Places?,
}

// The numbers under which a waiting count and the one in use were first handed in.
pub data Places { waiting: Int, in_use: Int }

// In the order that they were handed in.
export query queue(user: User, db: State) -> List<Pending> {
  claim if db.is_valid() { succeeds == (user.role >= Role.quartermaster.rank()) }
  claim if succeeds and db.is_valid() {
    every pending in result {
      is_forecast(db, outlook.overview(user, db).expedition, pending)
    }
  }

  claim if succeeds and db.is_valid() {
    every number: Int {
      if db.saved_entry(number)?.status == :waiting {
        any pending in result { pending.entry.number == number }
      }
    }
  }

  state.check_may_review(user)
  overview = outlook.overview(user, db)
  tried = if overview.expedition is some(plan) {
    route_days.trials(plan, overview.routes)
  } else {
    []
  }

  db.entries_that_are(user, :waiting)
    .map(saved => forecast(user, db, saved, overview.expedition, tried))
}

fn forecast(
  user: User,
  db: State,
  waiting: entry.Entry,
  expedition: Expedition?,
  tried: [Trial],
) -> Pending {
  proved require db.has_saved(waiting) and waiting.status is :waiting
  proved require if expedition is some(plan) { route_days.are_trials_of(plan, tried) }
  claim if db.is_valid() { succeeds and is_forecast(db, expedition, result) }

  at_camps = camp_forecasts(user, db, waiting)
  pending = Pending {
    entry: counts.shown(user, db, waiting, none),
    at_camps,
    days: none,
    routes: [],
    places: kept_places(user, db, waiting),
  }

  now = expedition else return pending
  then = now.with_balances(balances_of(at_camps))
  Pending {
    ..pending,
    days: (now.days_left(), then.days_left()),
    routes: route_days.changes(now, tried, then),
  }
}

pub fn balances_of(at_camps: [CampForecast]) -> List<(Text, Balance)> {
  at_camps.map(it => (it.camp_id, it.balance))
}

fn camp_forecasts(user: User, db: State, waiting: entry.Entry) -> List<CampForecast> {
  proved require db.has_saved(waiting) and waiting.status is :waiting

  if waiting.tally.is_load() {
    waiting.tally.ends().map(camp_id => load_forecast(user, db, waiting, camp_id))
  } else {
    [count_forecast(user, db, waiting)]
  }
}

// A count is used if it qualifies, and outranks the one that its camp uses now.
fn count_forecast(user: User, db: State, count: entry.Entry) -> CampForecast {
  proved require db.has_saved(count) and count.status is :waiting and count.tally.kind is :count
  claim if db.is_valid() {
    succeeds and is_camp_forecast(db, count, count.tally.camp_id, result)
  }

  (camp_id, placed) = (count.tally.camp_id, db.placed(user, count))
  qualifies = db.may_use_at(user, camp_id, placed)
  rival = db.count_in_use(user, camp_id).map(used => db.placed(user, used))
  outranks = if rival is some(used) { used.rank() <= placed.rank() } else { true }
  (in_use, would_be_used) = (rival?.saved.tally, qualifies and outranks)
  balance = db.balance_from(user, camp_id, if would_be_used { count.tally } else { in_use })
  loads = if would_be_used { db.loads_on(user, camp_id, count.tally.date) } else { [] }
  CampForecast { camp_id, in_use, qualifies, would_be_used, balance, same_day_loads: Set.of(loads) }
}

// A load applies at one of its ends if it qualifies there, and is later than the count in use.
fn load_forecast(user: User, db: State, load: entry.Entry, camp_id: Str) -> CampForecast {
  proved require db.has_saved(load) and load.status is :waiting and load.tally.is_load()
  proved require state.has_end_at(load.tally, camp_id)
  claim if db.is_valid() { succeeds and is_camp_forecast(db, load, camp_id, result) }

  qualifies = db.may_use_at(user, camp_id, db.placed(user, load))
  in_use = db.count_in_use(user, camp_id)?.tally
  would_be_used = qualifies and load.tally.is_after(in_use)
  now = db.balance_from(user, camp_id, in_use)
  balance = if would_be_used { now.plus(load.tally.change_at(camp_id)) } else { now }
  CampForecast { camp_id, in_use, qualifies, would_be_used, balance }
}

// Returns none unless this is a count that ties with the one in use, and one of the two is a
// correction that keeps another's place.
fn kept_places(user: User, db: State, waiting: entry.Entry) -> Places? {
  if waiting.tally.is_load() { return none }
  used = try db.count_in_use(user, waiting.tally.camp_id)
  if used.tally.date != waiting.tally.date { return none }
  places = Places {
    waiting: db.placed(user, waiting).first_number,
    in_use: db.placed(user, used).first_number,
  }

  if places == Places { waiting: waiting.number, in_use: used.number } { none } else { places }
}

spec fn is_camp_forecast(
  db: State,
  waiting: entry.Entry,
  camp_id: Str,
  at_camp: CampForecast,
) -> Bool {
  at_camp.camp_id == camp_id
    and at_camp.in_use == db.used_at(camp_id)?.tally
    and at_camp.qualifies == db.qualifies_at(camp_id, waiting)
    and at_camp.would_be_used == db.would_use(camp_id, waiting)
    and at_camp.balance.units() == db.balance_if_accepted(camp_id, waiting)
    and every load: Int {
      at_camp.same_day_loads.has(load)
        == (waiting.tally.kind is :count
          and db.would_use(camp_id, waiting)
          and db.is_load_on(camp_id, waiting.tally.date, load))
    }
}

// The camp that was counted or left comes first, and then any destination.
pub spec fn are_camp_forecasts(db: State, waiting: entry.Entry, at_camps: [CampForecast]) -> Bool {
  has_the_rest = if waiting.tally.kind is :carried(to) {
    at_camps.size == 2 and is_camp_forecast(db, waiting, to, at_camps[1])
  } else {
    at_camps.size == 1
  }

  has_the_rest and is_camp_forecast(db, waiting, waiting.tally.camp_id, at_camps[0])
}

proof fn camp_forecasts_are_unique(
  db: State,
  waiting: entry.Entry,
  one: [CampForecast],
  other: [CampForecast],
) {
  require are_camp_forecasts(db, waiting, one) and are_camp_forecasts(db, waiting, other)
  claim one == other
}

// promises.stet proves that such a forecast comes true.
pub spec fn is_forecast(db: State, expedition: Expedition?, pending: Pending) -> Bool {
  waiting = db.saved_entry(pending.entry.number) else return false
  are_days_right = if expedition is some(plan) {
    then = plan.with_balances(balances_of(pending.at_camps))
    pending.days == (plan.days_left(), then.days_left())
      and route_days.are_changes(plan, then, pending.routes)
  } else {
    pending.days is none
  }

  waiting.status is :waiting
    and pending.entry.tally == waiting.tally
    and are_camp_forecasts(db, waiting, pending.at_camps)
    and are_days_right
}

// How an Accept changed a card that's still waiting. It's worked out in the same change, so the
// screen can tell that from anyone else's doing, even if both reach it together.
pub data Redrawn { number: Int, before: List<CampForecast>, after: List<CampForecast> }

fn redrawn_by(user: User, db: State, numbers: [Int]) -> List<Redrawn> {
  claim succeeds == (every number in numbers { db.saved_entry(number) is not none })

  then = db.with_accepted(user, numbers)
  ends = Set.of(numbers.flat_map(number => db.entry_numbered(user, number).tally.ends()))
  then.entries_that_are(user, :waiting)
    .filter(waiting => waiting.tally.ends().any(id => ends.has(id)))
    .map(waiting => Redrawn {
      number: waiting.number,
      before: camp_forecasts(user, db, waiting),
      after: camp_forecasts(user, then, waiting),
    })
    .filter(it => it.before != it.after)
}

export mutation accept(
  user: User,
  edit db: State,
  edit tx: Tx,
  number: Int,
  seen: Seen<List<CampForecast>>,
) -> List<Redrawn> {
  claim if (old db).is_valid() { succeeds == may_accept(old db, tx.role, number, seen.value) }

  claim if succeeds {
    (old db).has_same_plan(db) and db.has_just_accepted(old db, number)
  }

  quartermaster = quartermaster_to("accept a count or a load", tx)
  saved = db.entry_numbered(user, number)
  if saved.status is not :waiting {
    fail calls.invalid(news_of(saved.status, saved.tally.noun()))
  }

  at_camps = camp_forecasts(user, db, saved)
  proof if db.is_valid() and are_camp_forecasts(db, saved, seen.value) {
    camp_forecasts_are_unique(db, saved, seen.value, at_camps)
  }

  seen.check_unchanged(
    at_camps,
    message: "A camp, or what it holds, has changed. See what accepting this one would do, and try again.",
  )
  redrawn = redrawn_by(user, db, [number])
  db.review_entry(quartermaster, number, :accepted, Review {
    reviewer_id: quartermaster.id,
    at: tx.now,
  })

  redrawn
}

spec fn may_accept(db: State, rank: Int, number: Int, seen: [CampForecast]) -> Bool {
  saved = db.saved_entry(number) else return false
  rank >= Role.quartermaster.rank()
    and saved.status is :waiting
    and are_camp_forecasts(db, saved, seen)
}

// What accepting a batch of entries would do, which their cards can't say, since each is about one
// alone. `days` has the days left before and after. An Accept all only checks `after`.
pub data BatchForecast { after: CampsAfterBatch, days: (Int, Int)? }

// A batch's camps as they would then be, and the same-day pairs that its entries would be in.
pub data CampsAfterBatch { camps: List<Camp>, same_day: List<SameDay> }

// A load that the count in use at one of its camps is taken to include, as they share a date.
pub data SameDay { camp_id: Text, load: Int }

export query if_all_accepted(user: User, db: State, numbers: List<Int>) -> BatchForecast {
  state.check_may_review(user)
  check_all_wait(user, db, numbers)
  then = db.with_accepted(user, numbers)
  BatchForecast { after: camps_after(user, then, numbers), days: days_between(user, db, then) }
}

fn camps_after(user: User, then: State, numbers: [Int]) -> CampsAfterBatch {
  CampsAfterBatch {
    camps: camps_of(user, then, numbers),
    same_day: same_day_pairs(user, then, numbers),
  }
}

// Those whose count or load is among the numbers.
fn same_day_pairs(user: User, db: State, numbers: [Int]) -> List<SameDay> {
  claim if db.is_valid() {
    every pair: SameDay { result.has(pair) == is_pair_among(db, numbers, pair) }
  }

  ids = db.all_camps(user).map(it => it.0)
  var pairs = List<SameDay>()
  for done, camp_id in ids {
    invariant if db.is_valid() {
      every pair: SameDay {
        pairs.has(pair) == (ids[..done].has(pair.camp_id) and is_pair_among(db, numbers, pair))
      }
    }

    pairs += same_day_pairs_at(user, db, numbers, camp_id)
  }

  pairs
}

fn same_day_pairs_at(user: User, db: State, numbers: [Int], camp_id: Str) -> List<SameDay> {
  claim if db.is_valid() {
    every pair: SameDay {
      result.has(pair) == (pair.camp_id == camp_id and is_pair_among(db, numbers, pair))
    }
  }

  count = db.count_in_use(user, camp_id) else return []
  loads = db.loads_on(user, camp_id, count.tally.date)
    .filter(load => numbers.has(count.number) or numbers.has(load))
  prove if db.is_valid() {
    every pair: SameDay {
      if pair.camp_id == camp_id { loads.has(pair.load) == is_pair_among(db, numbers, pair) }
    }
  }

  loads.map(load => SameDay { camp_id, load })
}

pub spec fn is_pair_among(db: State, numbers: [Int], pair: SameDay) -> Bool {
  db.count_including(pair.camp_id, pair.load) is some(count)
    and (numbers.has(count) or numbers.has(pair.load))
}

fn camps_of(user: User, db: State, numbers: [Int]) -> List<Camp> {
  claim if succeeds and db.is_valid() {
    every camp in result {
      camp.tally == db.used_at(camp.id)?.tally and camp.balance.units() == db.balance(camp.id)
    }
  }

  claim if succeeds and db.is_valid() {
    every number in numbers {
      every id: Text {
        if db.saved_entry(number) is some(saved) and state.has_end_at(saved.tally, id) {
          any camp in result { camp.id == id }
        }
      }
    }
  }

  ends = numbers.flat_map(number => db.entry_numbered(user, number).tally.ends())
  prove every number in numbers {
    every id: Text {
      if db.saved_entry(number) is some(saved) and state.has_end_at(saved.tally, id) {
        ends.has(id)
      }
    }
  }

  camps.among(user, db, ends)
}

fn days_between(user: User, now: State, then: State) -> (Int, Int)? {
  before = try outlook.overview(user, now).expedition
  after = try outlook.overview(user, then).expedition
  (before.days_left(), after.days_left())
}

// Accepts just the entries that were on the screen. What an entry says never changes, so its number
// stands for it. This is one change to the store, which saves all of it or none.
export mutation accept_all(
  user: User,
  edit db: State,
  edit tx: Tx,
  numbers: List<Int>,
  seen: Seen<CampsAfterBatch>,
) -> List<Redrawn> {
  claim succeeds == may_accept_all(user, old db, tx.role, numbers, seen.value)
  claim if succeeds { db.has_accepted_all(old db, numbers) } else { identical(db, old db) }

  claim if succeeds {
    every number in numbers {
      db.saved_entry(number)?.review == Review { reviewer_id: tx.user_id, at: tx.now }
    }
  }

  quartermaster = quartermaster_to("accept a count or a load", tx)
  check_all_wait(user, db, numbers)
  seen.check_unchanged(
    camps_after(user, db.with_accepted(user, numbers), numbers),
    message: "A camp, or what it holds, has changed. See what accepting them all would do, and try again.",
  )
  redrawn = redrawn_by(user, db, numbers)
  review = Review { reviewer_id: quartermaster.id, at: tx.now }
  for done, number in numbers {
    invariant db.has_accepted_all(old db, numbers[..done])
    invariant every earlier in numbers[..done] { db.saved_entry(earlier)?.review == review }

    db.review_entry(quartermaster, number, :accepted, review)
  }

  redrawn
}

spec fn may_accept_all(
  user: User,
  db: State,
  rank: Int,
  numbers: [Int],
  seen: CampsAfterBatch,
) -> Bool {
  rank >= Role.quartermaster.rank()
    and (every number in numbers { db.saved_entry(number)?.status == :waiting })
    and db.with_accepted(user, numbers) returns then
    and camps_after(user, then, numbers) returns now
    and seen == now
}

fn check_all_wait(user: User, db: State, numbers: [Int]) {
  claim succeeds == (every number in numbers { db.saved_entry(number)?.status == :waiting })

  for number in numbers {
    saved = db.entry_numbered(user, number)
    if saved.status is not :waiting {
      fail calls.invalid(
        "Nothing was accepted, as {saved.tally.noun()} {number} has since been {saved.status.name}."
      )
    }
  }
}

// The id of each of an entry's camps, and what that would have once the entry was returned.
export query if_returned(user: User, db: State, number: Int) -> List<(Text, Balance)> {
  claim succeeds == (user.role >= Role.quartermaster.rank() and db.saved_entry(number) is not none)
  claim if succeeds and db.is_valid() { are_left_by_return(db, number, result) }

  state.check_may_review(user)
  balances_without(user, db, db.entry_numbered(user, number).tally, number)
}

fn balances_without(user: User, db: State, tally: Tally, number: Int) -> List<(Text, Balance)> {
  tally.ends().map(id => (id, db.balance_without(user, id, number)))
}

// An entry that was accepted by mistake can be returned too.
export mutation send_back(
  user: User,
  edit db: State,
  edit tx: Tx,
  seen: Seen<counts.Entry>,
  seen_balances: Seen<List<(Text, Balance)>>,
  reason: Reason,
) {
  claim if (old db).is_valid() {
    succeeds == may_return(user, old db, tx.role, seen.value, seen_balances.value)
  }

  claim if succeeds {
    db.saved_entry(seen.value.number) is some(saved)
      and saved.status is :returned
      and saved.review?.reason == reason
  }

  quartermaster = quartermaster_to("return a count or a load", tx)
  shown = counts.one(user, db, seen.value.number)
  if shown.status != seen.value.status or shown.status is not :waiting | :accepted {
    fail calls.invalid(news_of(shown.status, shown.tally.noun()))
  }

  seen.check_unchanged(shown)
  seen_balances.check_unchanged(
    balances_without(user, db, shown.tally, seen.value.number),
    message: "A camp, or what it holds, has changed. See what returning this one would do, and try again.",
  )
  db.review_entry(quartermaster, seen.value.number, :returned, Review {
    reviewer_id: quartermaster.id,
    at: tx.now,
    reason,
  })
}

spec fn may_return(
  user: User,
  db: State,
  rank: Int,
  seen: counts.Entry,
  balances: [(Text, Balance)],
) -> Bool {
  rank >= Role.quartermaster.rank()
    and db.saved_entry(seen.number)?.status is some(:waiting | :accepted)
    and counts.one(user, db, seen.number) returns now
    and seen == now
    and are_left_by_return(db, seen.number, balances)
}

pub spec fn are_left_by_return(db: State, number: Int, balances: [(Text, Balance)]) -> Bool {
  saved = db.saved_entry(number) else return false
  has_the_rest = if saved.tally.kind is :carried(to) {
    balances.size == 2 and balances[1].0 == to
  } else {
    balances.size == 1
  }

  has_the_rest
    and balances[0].0 == saved.tally.camp_id
    and every (id, balance) in balances { balance.units() == db.balance_if_returned(id, number) }
}

fn news_of(status: Status, noun: Str) -> Text {
  match status {
    :waiting => "That {noun} hasn't been accepted."
    :accepted => "That {noun} has already been accepted."
    :returned => "That {noun} has already been returned."
    :corrected => "Its author has since corrected that {noun}. Review the new one instead."
    :withdrawn => "Its author has since withdrawn that {noun}."
  }
}
