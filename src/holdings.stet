// What a camp holds, going by a count and the loads since. holdings_meaning.stet says it plainly.
part of state

// The loads that apply at a camp if it starts from `count`, or from nothing.
pub fn State.loads_after(self, user: User, camp_id: Str, count: Tally?) -> List<Entry> {
  claim if @is_valid() { @lists_loads(camp_id, count, result) }

  camp = @camps.get(camp_id) else return []
  @counts
    .all_with_key(it => it.accepted_load, camp_id)
    .values()
    .filter(load => load.tally.is_after(count) and camp.may_use(@placed(user, load)))
}

pub fn State.balance_from(self, user: User, camp_id: Str, count: Tally?) -> Balance {
  claim if @is_valid() { result.units() == @sum_from(camp_id, count, @counts.size()) }

  loads = @loads_after(user, camp_id, count)
  moved = Balance {
    meals: loads.sum(load => load.tally.change_at(camp_id).meals),
    fuel: Liters.units(loads.sum(load => load.tally.change_at(camp_id).fuel.units)),
  }

  if count is some(counted) { Balance.of(counted.stock).plus(moved) } else { moved }
}

// What a camp would have if that entry weren't accepted.
pub fn State.balance_without(self, user: User, camp_id: Str, number: Int) -> Balance {
  claim if @is_valid() { result.units() == @balance_if_returned(camp_id, number) }

  others = @candidates_at(user, camp_id).filter(it => it.saved.number != number)
  count = entry.in_use(others)?.saved.tally
  balance = @balance_from(user, camp_id, count)
  load =
    @loads_after(user, camp_id, count).first_where(it => it.number == number) else return balance
  balance.minus(load.tally.change_at(camp_id))
}
