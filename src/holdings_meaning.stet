// The words in which claims say what a camp holds, and lemmas about them. None of this is built.
// Amounts are pairs, of meals and of hundredths of a liter.
part of state

// A camp's count in use, plus the loads that arrived later, less those that left later.
pub spec fn State.balance(self, camp_id: Str) -> (Int, Int) {
  @sum_from(camp_id, @used_at(camp_id)?.tally, @counts.size())
}

pub spec fn State.used_at(self, camp_id: Str) -> Entry? { @newest(camp_id, none, @counts.size()) }

// The newest of a camp's candidates among the log's first entries, with one perhaps left out.
spec fn State.newest(self, camp_id: Str, left_out: Int?, entries: Int) -> Entry? {
  decreases entries

  if entries <= 0 { return none }
  earlier = @newest(camp_id, left_out, entries - 1)
  last = @candidate_at(camp_id, entries) else return earlier
  if left_out == entries or (earlier is some(rival) and @is_no_newer(last, rival)) {
    earlier
  } else {
    last
  }
}

// A count, or nothing, and whichever of the log's first entries are loads that apply after it.
pub spec fn State.sum_from(self, camp_id: Str, count: Tally?, entries: Int) -> (Int, Int) {
  decreases entries

  if entries <= 0 {
    return (count?.stock.meals else 0, count?.stock.fuel.units else 0)
  }

  earlier = @sum_from(camp_id, count, entries - 1)
  load = @load_at(camp_id, count, entries) else return earlier
  with_load(earlier, load.tally, camp_id, 1)
}

// `times` is -1 to undo it.
pub spec fn with_load(sum: (Int, Int), load: Tally, camp_id: Str, times: Int) -> (Int, Int) {
  (meals, fuel) = (load.stock.meals, load.stock.fuel.units)
  if (load.camp_id == camp_id) == (times == 1) {
    (sum.0 - meals, sum.1 - fuel)
  } else {
    (sum.0 + meals, sum.1 + fuel)
  }
}

// The entry with this number, if it's an accepted load that applies at that camp.
pub spec fn State.load_at(self, camp_id: Str, count: Tally?, number: Int) -> Entry? {
  saved = try @counts.row(number)
  if saved.status is :accepted and @may_apply(camp_id, count, saved) { saved } else { none }
}

pub spec fn State.may_apply(self, camp_id: Str, count: Tally?, load: Entry) -> Bool {
  load.tally.kind is not :count
    and has_end_at(load.tally, camp_id)
    and @qualifies_at(camp_id, load)
    and (if count is some(counted) { counted.date < load.tally.date })
}

// Whether a waiting count would become that camp's count in use, or a waiting load apply there.
pub spec fn State.would_use(self, camp_id: Str, waiting: Entry) -> Bool {
  if waiting.tally.kind is :count {
    camp_id == waiting.tally.camp_id and @qualifies(waiting) and @has_none_newer(waiting)
  } else {
    @may_apply(camp_id, @used_at(camp_id)?.tally, waiting)
  }
}

pub spec fn State.balance_if_accepted(self, camp_id: Str, waiting: Entry) -> (Int, Int) {
  if not @would_use(camp_id, waiting) { return @balance(camp_id) }
  if waiting.tally.kind is :count { return @sum_from(camp_id, waiting.tally, @counts.size()) }
  with_load(@balance(camp_id), waiting.tally, camp_id, 1)
}

pub spec fn State.balance_if_returned(self, camp_id: Str, number: Int) -> (Int, Int) {
  count = @newest(camp_id, number, @counts.size())?.tally
  sum = @sum_from(camp_id, count, @counts.size())
  load = @load_at(camp_id, count, number) else return sum
  with_load(sum, load.tally, camp_id, -1)
}

// The list has each load that applies, once, and nothing else.
pub spec fn State.lists_loads(self, camp_id: Str, count: Tally?, loads: [Entry]) -> Bool {
  loads.all_distinct(load => load.number)
    and (every load in loads { identical(@load_at(camp_id, count, load.number), some(load)) })
    and every number: Int {
      if @load_at(camp_id, count, number) is some(load) { loads.has(load) }
    }
}
