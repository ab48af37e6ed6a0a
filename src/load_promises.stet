// The promises about loads. They're proved as those in promises.stet are, and nothing calls them.
import calls { Seen }
import server/backend { Tx, User }
import ../share/expedition { Expedition }
import ../share/supplies { Balance }
import ../share/words { Reason }
import ./accepting
import ./camps
import ./entry_log
import ./forecasts { CampForecast }
import ./outlook
import ./promises { accept_as_shown }
import ./returning
import ./state { State }

// If a carry applies at both ends, the sum over all camps, less the shortfalls, stays as it was.
pub fn a_carry_makes_and_loses_nothing(
  user: User,
  edit db: State,
  edit tx: Tx,
  number: Int,
  at_camps: List<CampForecast>,
) -> (Expedition, Expedition)? {
  proved require db.is_valid()
    and at_camps.size == 2
    and at_camps[0].would_be_used
    and at_camps[1].would_be_used
  claim if succeeds and (old db).is_set_up() {
    result is some((was, now)) and now.all_told() == was.all_told()
  }

  before = try outlook.overview(user, db).expedition
  accept_as_shown(user, edit db, edit tx, number, at_camps)
  after = try outlook.overview(user, db).expedition
  (from, to) = (at_camps[0].camp_id, at_camps[1].camp_id)
  prove every id: Text {
    id == from or id == to or after.balances.get(id) == before.balances.get(id)
  }

  // The prover follows a Map's sum through these edits, and equal Maps have equal sums.
  var moved = copy before.balances
  moved[from] = after.balances[from]
  moved[to] = after.balances[to]
  prove from != to and before.balances.has(from) and before.balances.has(to)
  prove after.balances[from].meals + after.balances[to].meals
    == before.balances[from].meals + before.balances[to].meals
  prove after.balances[from].fuel.units + after.balances[to].fuel.units
    == before.balances[from].fuel.units + before.balances[to].fuel.units
  prove moved.values().sum(it => it.meals) == before.all_told().0
  prove moved.values().sum(it => it.fuel.units) == before.all_told().1
  prove moved == after.balances
  proof permutation_of_equal_maps(moved, after.balances)
  prove moved.values().sum(it => it.meals) == after.all_told().0
  prove moved.values().sum(it => it.fuel.units) == after.all_told().1
  (before, after)
}

// `camp_id` is any camp at all. No load changes which count it uses, and so none makes that fresh.
pub fn a_load_leaves_a_later_count_alone(
  user: User,
  edit db: State,
  edit tx: Tx,
  number: Int,
  at_camps: List<CampForecast>,
  camp_id: Text,
) -> Bool {
  proved require db.is_valid()
  claim if succeeds { result }

  load = db.entry_numbered(user, number).tally
  if not load.is_load() { return true }
  before = camps.one(user, db, camp_id)
  accept_as_shown(user, edit db, edit tx, number, at_camps)
  after = camps.one(user, db, camp_id)
  is_counted_since = before.in_use is some(count) and count.date >= load.date
  is_elsewhere = camp_id != load.camp_id and camp_id != load.destination()
  after.in_use == before.in_use
    and (after.balance == before.balance or not (is_counted_since or is_elsewhere))
}

// This holds for a count too.
pub fn returning_undoes_accepting(
  user: User,
  edit db: State,
  edit tx: Tx,
  at_camps: List<CampForecast>,
  seen: Seen<entry_log.Entry>,
  balances: Seen<List<(Text, Balance)>>,
  reason: Reason,
) -> Bool {
  proved require db.is_valid()
  claim if succeeds { result }

  before = outlook.overview(user, db).expedition
  _ = accepting.accept(user, edit db, edit tx, seen.value.number, Seen.of(at_camps))
  returning.send_back(user, edit db, edit tx, seen, balances, reason)
  proof state.only_accepted_entries_matter(old db, db)
  outlook.overview(user, db).expedition == before
}
