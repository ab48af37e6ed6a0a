// The words in which claims say what a camp holds, and lemmas about them. None of this is built.
// Amounts are pairs, of meals and of hundredths of a liter.
part of state

// A camp's count in use, plus the loads that arrived later, less those that left later.
pub spec fn State.balance(self, camp_id: Str) -> (Int, Int) {
  @sum_from(camp_id, @used_at(camp_id)?.tally, @log.size())
}

pub spec fn State.used_at(self, camp_id: Str) -> Entry? { @newest(camp_id, none, @log.size()) }

// The newest of a camp's candidates among the log's first entries, with one perhaps left out.
spec fn State.newest(self, camp_id: Str, left_out: Int?, entries: Int) -> Entry? {
  claim if result is some(used) {
    any number in 1..=entries {
      left_out != number and identical(@candidate_at(camp_id, number), some(used))
    }
  }

  claim every number in 1..=entries {
    if left_out != number and @candidate_at(camp_id, number) is some(other) {
      result is some(used) and @is_no_newer(other, used)
    }
  }

  decreases entries

  if entries <= 0 { return none }
  earlier = @newest(camp_id, left_out, entries - 1)
  last = @candidate_at(camp_id, entries) else return earlier
  if left_out == entries or (earlier is some(rival) and @is_no_newer(last, rival)) {
    earlier
  } else {
    last
  }
}

// A count, or nothing, and whichever of the log's first entries are loads that apply after it.
pub spec fn State.sum_from(self, camp_id: Str, count: Tally?, entries: Int) -> (Int, Int) {
  decreases entries

  if entries <= 0 {
    return (count?.stock.meals else 0, count?.stock.fuel.units else 0)
  }

  earlier = @sum_from(camp_id, count, entries - 1)
  load = @load_at(camp_id, count, entries) else return earlier
  with_load(earlier, load.tally, camp_id, 1)
}

// `times` is -1 to undo it.
pub spec fn with_load(sum: (Int, Int), load: Tally, camp_id: Str, times: Int) -> (Int, Int) {
  (meals, fuel) = (load.stock.meals, load.stock.fuel.units)
  if (load.camp_id == camp_id) == (times == 1) {
    (sum.0 - meals, sum.1 - fuel)
  } else {
    (sum.0 + meals, sum.1 + fuel)
  }
}

// The entry with this number, if it's an accepted load that applies at that camp.
pub spec fn State.load_at(self, camp_id: Str, count: Tally?, number: Int) -> Entry? {
  saved = try @log.row(number)
  if saved.status is :accepted and @may_apply(camp_id, count, saved) { saved } else { none }
}

spec fn is_accepted_load_at(saved: Entry, camp_id: Str) -> Bool {
  saved.status is :accepted and saved.tally.kind is not :count and has_end_at(saved.tally, camp_id)
}

pub spec fn State.may_apply(self, camp_id: Str, count: Tally?, load: Entry) -> Bool {
  load.tally.kind is not :count
    and has_end_at(load.tally, camp_id)
    and @qualifies_at(camp_id, load)
    and (if count is some(counted) { counted.date < load.tally.date })
}

// Whether that's an accepted load of that day, which left or reached the camp, and qualifies there.
pub spec fn State.is_load_on(self, camp_id: Str, day: time.Date, number: Int) -> Bool {
  @load_at(camp_id, none, number)?.tally.date == day
}

// The number of a camp's count in use, if it's taken to include that load as one of its own day.
pub spec fn State.count_including(self, camp_id: Str, load: Int) -> Int? {
  used = try @used_at(camp_id)
  if @is_load_on(camp_id, used.tally.date, load) { used.number } else { none }
}

// Whether a waiting count would become that camp's count in use, or a waiting load apply there.
pub spec fn State.would_use(self, camp_id: Str, waiting: Entry) -> Bool {
  if waiting.tally.kind is :count {
    camp_id == waiting.tally.camp_id and @qualifies(waiting) and @has_none_newer(waiting)
  } else {
    @may_apply(camp_id, @used_at(camp_id)?.tally, waiting)
  }
}

pub spec fn State.balance_if_accepted(self, camp_id: Str, waiting: Entry) -> (Int, Int) {
  if not @would_use(camp_id, waiting) { return @balance(camp_id) }
  if waiting.tally.kind is :count { return @sum_from(camp_id, waiting.tally, @log.size()) }
  with_load(@balance(camp_id), waiting.tally, camp_id, 1)
}

pub spec fn State.balance_if_returned(self, camp_id: Str, number: Int) -> (Int, Int) {
  count = @newest(camp_id, number, @log.size())?.tally
  sum = @sum_from(camp_id, count, @log.size())
  load = @load_at(camp_id, count, number) else return sum
  with_load(sum, load.tally, camp_id, -1)
}

// The list has each load that applies, once, and nothing else.
pub spec fn State.lists_loads(self, camp_id: Str, count: Tally?, loads: [Entry]) -> Bool {
  loads.all_distinct(load => load.number)
    and (every load in loads { identical(@load_at(camp_id, count, load.number), some(load)) })
    and every number: Int {
      if @load_at(camp_id, count, number) is some(load) { loads.has(load) }
    }
}

// Adding up that list gives the same sum as going through the log. This goes by induction on the
// log.
proof fn list_adds_up(db: State, camp_id: Str, count: Tally?, loads: [Entry], entries: Int) {
  require db.is_valid() and db.lists_loads(camp_id, count, loads) and entries >= 0
  claim db.sum_from(camp_id, count, entries)
    == (
      (count?.stock.meals else 0) + loads.sum(it => share_of(it, camp_id, entries).0),
      (count?.stock.fuel.units else 0) + loads.sum(it => share_of(it, camp_id, entries).1),
    )
  decreases entries

  if entries > 0 {
    list_adds_up(db, camp_id, count, loads, entries - 1)
    if db.load_at(camp_id, count, entries) is some(load) and loads.find(load) is some(at) {
      sum_differs_at(
        loads,
        at,
        it => share_of(it, camp_id, entries).0,
        it => share_of(it, camp_id, entries - 1).0,
      )
      sum_differs_at(
        loads,
        at,
        it => share_of(it, camp_id, entries).1,
        it => share_of(it, camp_id, entries - 1).1,
      )
    } else {
      // This entry isn't in the list, so it adds no meals.
      sum_same(
        loads,
        it => share_of(it, camp_id, entries).0,
        it => share_of(it, camp_id, entries - 1).0,
      )

      // The same goes for the fuel.
      sum_same(
        loads,
        it => share_of(it, camp_id, entries).1,
        it => share_of(it, camp_id, entries - 1).1,
      )
    }
  }
}

spec fn share_of(load: Entry, camp_id: Str, entries: Int) -> (Int, Int) {
  if load.number <= entries { with_load((0, 0), load.tally, camp_id, 1) } else { (0, 0) }
}

proof fn equal_counts_agree(db: State, camp_id: Str, one: Tally?, other: Tally?, entries: Int) {
  require one == other
  claim db.sum_from(camp_id, one, entries) == db.sum_from(camp_id, other, entries)
  decreases entries

  if entries > 0 { equal_counts_agree(db, camp_id, one, other, entries - 1) }
}

// ## Comparing two states

// The camps are as they were, and so are the accepted entries, apart from the one with that number.
pub spec fn State.follows(self, before: State, changed: Int?) -> Bool {
  before.is_valid()
    and @is_valid()
    and identical(@camps, before.camps)
    and @continues_log_of(before)
    and @log.size() >= before.log.size()
    and every number: Int {
      changed == number or identical(@accepted_entry(number), before.accepted_entry(number))
    }
}

spec fn State.accepted_entry(self, number: Int) -> Entry? {
  saved = try @log.row(number)
  if saved.status is :accepted { saved } else { none }
}

// What the entry with this number adds to a camp's sum.
spec fn State.share_at(self, camp_id: Str, count: Tally?, number: Int) -> (Int, Int) {
  load = @load_at(camp_id, count, number) else return (0, 0)
  with_load((0, 0), load.tally, camp_id, 1)
}

// Two sums differ by just the share of the entry that changed. This goes by induction on the log.
proof fn sums_differ_by_one_entry(
  before: State,
  after: State,
  changed: Int?,
  camp_id: Str,
  count: Tally?,
  entries: Int,
) {
  require after.follows(before, changed) and entries >= 0

  spec was = before.sum_from(camp_id, count, min(entries, before.log.size()))
  claim after.sum_from(camp_id, count, entries)
    == if changed is some(number) and number <= entries {
      (lost, gained) =
        (before.share_at(camp_id, count, number), after.share_at(camp_id, count, number))
      (was.0 - lost.0 + gained.0, was.1 - lost.1 + gained.1)
    } else {
      was
    }

  decreases entries

  all_keep_their_places(before, after)
  if entries > 0 {
    sums_differ_by_one_entry(before, after, changed, camp_id, count, entries - 1)
  }
}

// Leaving out the entry that changed, a camp's newest count is the same.
proof fn same_newest(before: State, after: State, changed: Int?, camp_id: Str) {
  require after.follows(before, changed)
  claim identical(
    after.newest(camp_id, changed, after.log.size()),
    before.newest(camp_id, changed, before.log.size()),
  )

  all_keep_their_places(before, after)
}

pub proof fn only_accepted_entries_matter(before: State, after: State) {
  require after.follows(before, none)
  claim every id: Text { after.balance(id) == before.balance(id) } by {
    same_newest(before, after, none, id)
    sums_differ_by_one_entry(before, after, none, id, before.used_at(id)?.tally, after.log.size())
  }
}

pub spec fn State.is_after_accepting(self, before: State, waiting: Entry, camp_id: Str) -> Bool {
  is_put_to_use = waiting.tally.kind is :count and before.would_use(camp_id, waiting)
  identical(
    @used_at(camp_id),
    if is_put_to_use { @saved_entry(waiting.number) } else { before.used_at(camp_id) },
  ) and @balance(camp_id) == before.balance_if_accepted(camp_id, waiting)
}

// Accepting a count puts it to use, unless it doesn't qualify or its camp has a newer one.
proof fn used_once_accepted(before: State, after: State, waiting: Entry, camp_id: Str) {
  require after.follows(before, waiting.number) and after.has_just_accepted(before, waiting.number)
  require identical(before.saved_entry(waiting.number), some(waiting))
  claim if waiting.tally.kind is :count and before.would_use(camp_id, waiting) {
    identical(after.used_at(camp_id), after.saved_entry(waiting.number))
  } else {
    identical(after.used_at(camp_id), before.used_at(camp_id))
  }

  all_keep_their_places(before, after)
  same_newest(before, after, waiting.number, camp_id)
  prove identical(
    before.newest(camp_id, waiting.number, before.log.size()),
    before.used_at(camp_id),
  )
}

// Whichever count a camp starts from, accepting a load adds just that load, if it applies.
proof fn sum_once_accepted(
  before: State,
  after: State,
  waiting: Entry,
  camp_id: Str,
  count: Tally?,
) {
  require after.follows(before, waiting.number) and after.has_just_accepted(before, waiting.number)
  require identical(before.saved_entry(waiting.number), some(waiting))

  spec was = before.sum_from(camp_id, count, before.log.size())
  claim after.sum_from(camp_id, count, after.log.size())
    == if before.may_apply(camp_id, count, waiting) {
      with_load(was, waiting.tally, camp_id, 1)
    } else {
      was
    }

  all_keep_their_places(before, after)
  sums_differ_by_one_entry(before, after, waiting.number, camp_id, count, after.log.size())
}

pub proof fn once_accepted(before: State, after: State, waiting: Entry, camp_id: Str) {
  require after.follows(before, waiting.number) and after.has_just_accepted(before, waiting.number)
  require identical(before.saved_entry(waiting.number), some(waiting))
  claim after.is_after_accepting(before, waiting, camp_id)

  used_once_accepted(before, after, waiting, camp_id)
  count = after.used_at(camp_id)?.tally
  sum_once_accepted(before, after, waiting, camp_id, count)
  if waiting.tally.kind is :count and before.would_use(camp_id, waiting) {
    equal_counts_agree(before, camp_id, count, waiting.tally, before.log.size())
  }
}

pub proof fn once_returned(before: State, after: State, number: Int, camp_id: Str) {
  require after.follows(before, number) and after.saved_entry(number)?.status == :returned
  claim if before.used_at(camp_id)?.number != number {
    identical(after.used_at(camp_id), before.used_at(camp_id))
  }

  claim after.balance(camp_id) == before.balance_if_returned(camp_id, number)

  all_keep_their_places(before, after)
  same_newest(before, after, number, camp_id)
  sums_differ_by_one_entry(
    before,
    after,
    number,
    camp_id,
    after.used_at(camp_id)?.tally,
    after.log.size(),
  )
}

// This goes by induction on the log.
proof fn reviews_change_no_sum(
  one: State,
  other: State,
  camp_id: Str,
  count: Tally?,
  entries: Int,
) {
  require one.is_valid() and other.is_same_but_for_reviews(one)
  claim other.sum_from(camp_id, count, entries) == one.sum_from(camp_id, count, entries)
  decreases entries

  all_keep_their_places(one, other)
  if entries > 0 {
    reviews_change_no_sum(one, other, camp_id, count, entries - 1)
  }
}

proof fn reviews_change_no_count_in_use(one: State, other: State, camp_id: Str) {
  require one.is_valid() and other.is_same_but_for_reviews(one)
  claim identical(other.used_at(camp_id)?.tally, one.used_at(camp_id)?.tally)
  claim other.used_at(camp_id)?.number == one.used_at(camp_id)?.number

  all_keep_their_places(one, other)
  if one.used_at(camp_id) is some(ours) and other.used_at(camp_id) is some(theirs) {
    prove one.candidate_at(camp_id, theirs.number) is some(it) and one.is_no_newer(it, ours)
    prove other.candidate_at(camp_id, ours.number) is some(it) and other.is_no_newer(it, theirs)
  }
}

pub proof fn reviews_change_no_figure(one: State, other: State) {
  require one.is_valid() and other.is_same_but_for_reviews(one)
  claim other.is_valid()
  claim every id: Text {
    other.used_at(id)?.tally == one.used_at(id)?.tally and other.balance(id) == one.balance(id)
  } by {
    reviews_change_no_count_in_use(one, other, id)
    reviews_change_no_sum(one, other, id, one.used_at(id)?.tally, one.log.size())
  }
}

pub proof fn reviews_change_no_inclusion(one: State, other: State, camp_id: Str, load: Int) {
  require one.is_valid() and other.is_same_but_for_reviews(one)
  claim other.count_including(camp_id, load) == one.count_including(camp_id, load)

  all_keep_their_places(one, other)
  reviews_change_no_count_in_use(one, other, camp_id)
}

// If neither a count nor its load has just been accepted, it included that load before.
pub proof fn accepting_others_changes_no_inclusion(
  before: State,
  after: State,
  numbers: [Int],
  camp_id: Str,
  load: Int,
) {
  require before.is_valid() and after.has_accepted_all(before, numbers)
  claim if after.count_including(camp_id, load) is some(count) {
    numbers.has(count) or numbers.has(load) or before.count_including(camp_id, load) == count
  }

  all_keep_their_places(before, after)
}

// With no count to use and no load that applies, a camp has nothing. This goes by induction on the
// log.
pub proof fn nothing_adds_up_to_zero(db: State, camp_id: Str, entries: Int) {
  require every number: Int { db.load_at(camp_id, none, number) is none }
  claim db.sum_from(camp_id, none, entries) == (0, 0)
  decreases entries

  if entries > 0 { nothing_adds_up_to_zero(db, camp_id, entries - 1) }
}
