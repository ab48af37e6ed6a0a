// The words in which claims describe the quartermaster's forecasts and decisions. None of this is
// built.
import server/backend { User }
import ../share/expedition { Expedition }
import ../share/supplies { Balance }
import ./accepting_all { CampsAfterBatch, SameDay }
import ./entry
import ./entry_log
import ./forecasts { CampForecast, Pending }
import ./roles { Role }
import ./route_days
import ./state { State }

// ## A card

pub spec fn is_camp_forecast(
  db: State,
  waiting: entry.Entry,
  camp_id: Str,
  at_camp: CampForecast,
) -> Bool {
  at_camp.camp_id == camp_id
    and at_camp.in_use == db.used_at(camp_id)?.tally
    and at_camp.qualifies == db.qualifies_at(camp_id, waiting)
    and at_camp.would_be_used == db.would_use(camp_id, waiting)
    and at_camp.balance.units() == db.balance_if_accepted(camp_id, waiting)
    and every load: Int {
      at_camp.same_day_loads.has(load)
        == (waiting.tally.kind is :count
          and db.would_use(camp_id, waiting)
          and db.is_load_on(camp_id, waiting.tally.date, load))
    }
}

// The camp that was counted or left comes first, and then any destination.
pub spec fn are_camp_forecasts(db: State, waiting: entry.Entry, at_camps: [CampForecast]) -> Bool {
  has_the_rest = if waiting.tally.kind is :carried(to) {
    at_camps.size == 2 and is_camp_forecast(db, waiting, to, at_camps[1])
  } else {
    at_camps.size == 1
  }

  has_the_rest and is_camp_forecast(db, waiting, waiting.tally.camp_id, at_camps[0])
}

pub proof fn camp_forecasts_are_unique(
  db: State,
  waiting: entry.Entry,
  one: [CampForecast],
  other: [CampForecast],
) {
  require are_camp_forecasts(db, waiting, one) and are_camp_forecasts(db, waiting, other)
  claim one == other
}

// promises.stet proves that such a forecast comes true.
pub spec fn is_forecast(db: State, expedition: Expedition?, pending: Pending) -> Bool {
  waiting = db.saved_entry(pending.entry.number) else return false
  are_days_right = if expedition is some(plan) {
    then = plan.with_balances(forecasts.balances_of(pending.at_camps))
    pending.days == (plan.days_left(), then.days_left())
      and route_days.are_changes(plan, then, pending.routes)
  } else {
    pending.days is none
  }

  waiting.status is :waiting
    and pending.entry.tally == waiting.tally
    and are_camp_forecasts(db, waiting, pending.at_camps)
    and are_days_right
}

// ## Accept and Accept all

pub spec fn may_accept(db: State, rank: Int, number: Int, seen: [CampForecast]) -> Bool {
  saved = db.saved_entry(number) else return false
  rank >= Role.quartermaster.rank()
    and saved.status is :waiting
    and are_camp_forecasts(db, saved, seen)
}

pub spec fn may_accept_all(
  user: User,
  db: State,
  rank: Int,
  numbers: [Int],
  seen: CampsAfterBatch,
) -> Bool {
  rank >= Role.quartermaster.rank()
    and (every number in numbers { db.saved_entry(number)?.status == :waiting })
    and db.with_accepted(user, numbers) returns then
    and accepting_all.camps_after(user, then, numbers) returns now
    and seen == now
}

pub spec fn is_pair_among(db: State, numbers: [Int], pair: SameDay) -> Bool {
  db.count_including(pair.camp_id, pair.load) is some(count)
    and (numbers.has(count) or numbers.has(pair.load))
}

// ## Return

pub spec fn may_return(
  user: User,
  db: State,
  rank: Int,
  seen: entry_log.Entry,
  balances: [(Text, Balance)],
) -> Bool {
  rank >= Role.quartermaster.rank()
    and db.saved_entry(seen.number)?.status is some(:waiting | :accepted)
    and entry_log.one(user, db, seen.number) returns now
    and seen == now
    and are_left_by_return(db, seen.number, balances)
}

pub spec fn are_left_by_return(db: State, number: Int, balances: [(Text, Balance)]) -> Bool {
  saved = db.saved_entry(number) else return false
  has_the_rest = if saved.tally.kind is :carried(to) {
    balances.size == 2 and balances[1].0 == to
  } else {
    balances.size == 1
  }

  has_the_rest
    and balances[0].0 == saved.tally.camp_id
    and every (id, balance) in balances { balance.units() == db.balance_if_returned(id, number) }
}
