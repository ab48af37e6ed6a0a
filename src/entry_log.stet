// The log of counts and loads, as members see it.
import server/backend { User }
import ../share/supplies { Balance }
import ../share/tallies { Tally }
import ./account
import ./entry { Status }
import ./state { State }

pub data Review { reviewer: Text, at: Moment, reason: Text }

// Where a count falls against its camp's latest packing up. One that's from before is never used.
pub type Period = before_packing_up | since_packing_up

// `destination` is the name of the camp that a load was carried to. Only a count is ever in use, or
// has a period.
pub data Entry {
  key number: Int,
  tally: Tally,
  camp: Text,
  destination: Text?,
  author: Text,
  handed_in_at: Moment,
  corrects: Int?,
  status: Status,
  review: Review?,
  is_in_use: Bool,
  period: Period?,
  may_take_back: Bool,
}

// `used` is the number of the count that its camp uses. For any other entry, none will do.
pub fn shown(user: User, db: State, saved: entry.Entry, used: Int?) -> Entry {
  camp = db.camp(user, saved.tally.camp_id)
  Entry {
    number: saved.number,
    tally: saved.tally,
    camp: camp.details.name,
    destination: saved.tally.destination().map(id => db.camp(user, id).details.name),
    author: account.name_of(db, saved.author_id),
    handed_in_at: saved.handed_in_at,
    corrects: saved.corrects,
    status: saved.status,
    review: saved.review.map(it => Review {
      reviewer: account.name_of(db, it.reviewer_id),
      at: it.at,
      reason: it.reason,
    }),
    is_in_use: used == saved.number,
    period: period_of(user, db, camp, saved),
    may_take_back: state.refusal_to_take_back(user.id, saved) is none,
  }
}

// A corrected count has none, since placing each of a long line of them would be slow.
fn period_of(user: User, db: State, camp: state.Camp, saved: entry.Entry) -> Period? {
  if not camp.was_packed_up() or saved.status is :corrected or saved.tally.is_load() { return none }
  if camp.may_use(db.placed(user, saved)) { :since_packing_up } else { :before_packing_up }
}

// Every entry, with the last to be handed in first.
export query list(user: User, db: State) -> List<Entry> {
  db.all_camps(user)
    .flat_map(((id, _)) => at_camp(user, db, id).filter(it => it.tally.camp_id == id))
    .sorted_by(it => -it.number)
}

// One camp's counts, and the loads that left it or arrived, with the latest date first.
export query at_camp(user: User, db: State, camp_id: Text) -> List<Entry> {
  used = db.count_in_use(user, camp_id)?.number
  by_date = db.entries_at(user, camp_id).sorted_by(it => (it.tally.date, it.number))
  by_date.reversed().map(saved => shown(user, db, saved, used))
}

// How a camp's figure is reached. The loads are those that apply there, with the earliest first.
pub data Reckoning { count: Entry?, loads: List<Entry>, balance: Balance }

export query reckoning(user: User, db: State, camp_id: Text) -> Reckoning {
  claim if succeeds and db.is_valid() {
    result.balance.units() == db.balance(camp_id)
      and result.count?.number == db.used_at(camp_id)?.number
  }

  claim if succeeds and db.is_valid() {
    every number: Int {
      result.loads.any(it => it.number == number)
        == (db.load_at(camp_id, db.used_at(camp_id)?.tally, number) is not none)
    }
  }

  used = db.count_in_use(user, camp_id)
  loads = db.loads_after(user, camp_id, used?.tally).sorted_by(it => (it.tally.date, it.number))
  Reckoning {
    count: used.map(saved => shown(user, db, saved, saved.number)),
    loads: loads.map(saved => shown(user, db, saved, none)),
    balance: db.balance_from(user, camp_id, used?.tally),
  }
}

export query one(user: User, db: State, number: Int) -> Entry {
  saved = db.entry_numbered(user, number)
  shown(user, db, saved, db.count_in_use(user, saved.tally.camp_id)?.number)
}

pub data Waiting { counts: Int, loads: Int }

export query how_many_wait(user: User, db: State) -> Waiting {
  waiting = db.entries_that_are(user, :waiting)
  loads = waiting.count(it => it.tally.is_load())
  Waiting { counts: waiting.size - loads, loads }
}

// The user's entries that were returned, and that they haven't yet corrected or withdrawn.
export query returned_to_me(user: User, db: State) -> List<Entry> {
  db.entries_that_are(user, :returned)
    .map(saved => shown(user, db, saved, none))
    .filter(it => it.may_take_back)
}
