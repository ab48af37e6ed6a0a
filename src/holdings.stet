// What a camp holds, going by a count and the loads since. holdings_meaning.stet says it plainly.
part of state

// The loads that apply at a camp if it starts from `count`, or from nothing.
pub fn State.loads_after(self, user: User, camp_id: Str, count: Tally?) -> List<Entry> {
  claim if @is_valid() { @lists_loads(camp_id, count, result) }

  camp = @camps.get(camp_id) else return []
  @accepted_loads_at(camp_id)
    .filter(load => load.tally.is_after(count) and camp.may_use(@placed(user, load)))
}

// The numbers of the loads that a count of that day is taken to include only for sharing its date.
pub fn State.loads_on(self, user: User, camp_id: Str, day: time.Date) -> List<Int> {
  claim if @is_valid() {
    every number: Int { result.has(number) == @is_load_on(camp_id, day, number) }
  }

  camp = @camps.get(camp_id) else return []
  @accepted_loads_at(camp_id)
    .filter(load => load.tally.date == day and camp.may_use(@placed(user, load)))
    .map(load => load.number)
}

fn State.accepted_loads_at(self, camp_id: Str) -> List<Entry> {
  claim every saved in result { is_accepted_load_at(saved, camp_id) and @has_saved(saved) }
  claim every number: Int {
    if @log.row(number) is some(saved) and is_accepted_load_at(saved, camp_id) { result.has(saved) }
  }

  claim if @is_valid() { result.all_distinct(load => load.number) }

  rows = @log.all_with_key(it => it.accepted_load, camp_id).to_list()
  prove rows.all_distinct(row => row.0)
  rows.map(row => row.1)
}

pub fn State.balance_from(self, user: User, camp_id: Str, count: Tally?) -> Balance {
  claim if @is_valid() { result.units() == @sum_from(camp_id, count, @log.size()) }

  loads = @loads_after(user, camp_id, count)
  proof if @is_valid() { list_adds_up(self, camp_id, count, loads, @log.size()) }
  moved = Balance {
    meals: loads.sum(load => load.tally.change_at(camp_id).meals),
    fuel: Liters.units(loads.sum(load => load.tally.change_at(camp_id).fuel.units)),
  }

  if count is some(counted) { Balance.of(counted.stock).plus(moved) } else { moved }
}

// What a camp would have if that entry weren't accepted.
pub fn State.balance_without(self, user: User, camp_id: Str, number: Int) -> Balance {
  claim if @is_valid() { result.units() == @balance_if_returned(camp_id, number) }

  others = @candidates_at(user, camp_id).filter(it => it.saved.number != number)
  used = entry.in_use(others)?.saved
  prove if @is_valid() { identical(used, @newest(camp_id, number, @log.size())) }
  count = used?.tally
  balance = @balance_from(user, camp_id, count)
  load =
    @loads_after(user, camp_id, count).first_where(it => it.number == number) else return balance
  balance.minus(load.tally.change_at(camp_id))
}
