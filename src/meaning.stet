// The words in which claims describe the saved rows, and lemmas about them. None of this is built.
part of state

// What's true of all the rows at any time. `State.invariants` proves that each change keeps it so.
pub spec fn State.is_valid(self) -> Bool {
  @has_valid_base() and @has_valid_routes() and @has_valid_log()
}

spec fn State.has_valid_base(self) -> Bool {
  if @base_id is some(base_id) {
    @has_standing(base_id)
  } else {
    every id: Text { @camps.row(id) is none }
  }
}

spec fn State.has_valid_routes(self) -> Bool {
  every id: Text {
    if @routes.row(id) is some(route) {
      @has_standing(route.details.from) and @has_standing(route.details.to)
    }
  }
}

spec fn State.has_valid_log(self) -> Bool {
  every number: Int {
    if @log.row(number) is some(saved) {
      saved.number == number
        and 1 <= number <= @log.size()
        and @camps.row(saved.tally.camp_id) is not none
        and (if saved.tally.kind is :carried(to) {
          to != saved.tally.camp_id and @camps.row(to) is not none
        })
    }
  }
}

pub proof fn new_state_is_valid() { claim State {}.is_valid() }

// ## What the figures are worked out from

pub spec fn State.has_camp(self, camp_id: Str) -> Bool { @camps.row(camp_id) is not none }

pub spec fn State.has_standing(self, camp_id: Str) -> Bool {
  @camps.row(camp_id)?.is_standing == true
}

pub spec fn State.is_set_up(self) -> Bool {
  @needs is not none and @base_id is some(base_id) and @has_standing(base_id)
}

pub spec fn State.is_described_by(self, plan: Expedition) -> Bool {
  @base_id == plan.base_id
    and @needs == plan.needs
    and plan.ways == @ways()
    and (if @is_valid() { @has_balances(plan.balances) })
}

pub spec fn State.ways(self) -> [Way] {
  @routes.entries().map(((route_id, route)) => Way {
    route_id,
    link: Link { from: route.details.from, to: route.details.to },
    is_open: route.is_open,
  })
}

// Each standing camp has its balance, and no other has one.
pub spec fn State.has_balances(self, balances: Map<Text, Balance>) -> Bool {
  every id: Text {
    if @has_standing(id) {
      balances.get(id) is some(it) and it.units() == @balance(id)
    } else {
      not balances.has(id)
    }
  }
}

// Whether `counted` is the stock of that camp's count in use, or is none if it uses none.
pub spec fn State.is_stock_in_use(self, camp_id: Str, counted: Stock?) -> Bool {
  stock = counted else return every number: Int { @candidate_at(camp_id, number) is none }
  any number: Int {
    @candidate_at(camp_id, number) is some(used)
      and used.tally.stock == stock
      and @has_none_newer(used)
  }
}

// The number of the entry that this one is treated as having been handed in with. A correction that
// keeps the date and the ends goes back to the entry that it corrects, through any number of those.
pub spec fn State.first_number(self, saved: Entry) -> Int {
  claim result <= saved.number
  decreases saved.number

  if saved.corrects is some(number)
      and @log.row(number) is some(earlier)
      and 0 < earlier.number < saved.number
      and earlier.tally.camp_id == saved.tally.camp_id
      and earlier.tally.kind == saved.tally.kind
      and earlier.tally.date == saved.tally.date {
    @first_number(earlier)
  } else {
    saved.number
  }
}

// The date comes first, and then the order of handing in. Only a count and its own corrections
// are left to the last test.
pub spec fn State.is_no_newer(self, one: Entry, other: Entry) -> Bool {
  if one.tally.date != other.tally.date {
    one.tally.date < other.tally.date
  } else if @first_number(one) != @first_number(other) {
    @first_number(one) < @first_number(other)
  } else {
    one.number <= other.number
  }
}

pub spec fn State.has_none_newer(self, used: Entry) -> Bool {
  every number: Int {
    if @candidate_at(used.tally.camp_id, number) is some(other) { @is_no_newer(other, used) }
  }
}

pub spec fn has_end_at(tally: Tally, camp_id: Str) -> Bool {
  tally.camp_id == camp_id or (tally.kind is :carried(to) and to == camp_id)
}

pub spec fn State.saved_entry(self, number: Int) -> Entry? { @log.row(number) }

pub spec fn State.has_saved(self, saved: Entry) -> Bool {
  any number: Int { identical(@log.row(number), some(saved)) }
}

pub spec fn State.qualifies(self, saved: Entry) -> Bool {
  @qualifies_at(saved.tally.camp_id, saved)
}

// Whether an entry was handed in after a camp's latest packing up, and is dated that day or later.
pub spec fn State.qualifies_at(self, camp_id: Str, saved: Entry) -> Bool {
  camp = @camps.row(camp_id) else return false
  camp.is_standing
    and (if camp.set_up_after is some(last) { @first_number(saved) > last })
    and (if camp.packed_up_on is some(day) { saved.tally.date >= day })
}

pub spec fn State.is_candidate(self, camp_id: Str, saved: Entry) -> Bool {
  is_accepted_count_of(saved, camp_id) and @qualifies(saved)
}

spec fn is_accepted_count_of(saved: Entry, camp_id: Str) -> Bool {
  saved.status is :accepted and saved.tally.kind is :count and saved.tally.camp_id == camp_id
}

// The count with this number, if it's an accepted one of that camp, and qualifies.
pub spec fn State.candidate_at(self, camp_id: Str, number: Int) -> Entry? {
  saved = try @log.row(number)
  if @is_candidate(camp_id, saved) { saved } else { none }
}

// ## Comparing two states

pub spec fn State.has_same_plan(self, other: State) -> Bool {
  identical(@camps, other.camps)
    and identical(@routes, other.routes)
    and @base_id == other.base_id
    and @needs == other.needs
}

pub spec fn State.has_just_accepted(self, before: State, number: Int) -> Bool {
  was = before.log.row(number) else return false
  now = @log.row(number) else return false
  was.status is :waiting
    and @log.size() == before.log.size()
    and identical(now, Entry { ..was, status: :accepted, review: now.review })
    and every other: Int {
      other == number or identical(@log.row(other), before.log.row(other))
    }
}

// Those entries are accepted, whoever their reviews name, and nothing else has changed.
pub spec fn State.has_accepted_all(self, before: State, numbers: [Int]) -> Bool {
  @has_same_plan(before) and @log.size() == before.log.size() and every number: Int {
    if numbers.has(number) {
      before.log.row(number) is some(was)
        and @log.row(number) is some(now)
        and identical(now, Entry { ..was, status: :accepted, review: now.review })
    } else {
      identical(@log.row(number), before.log.row(number))
    }
  }
}

// The two differ only in who reviewed each entry, and when.
pub spec fn State.is_same_but_for_reviews(self, other: State) -> Bool {
  @has_same_plan(other) and @log.size() == other.log.size() and every number: Int {
    if other.log.row(number) is some(theirs) {
      @log.row(number) is some(ours) and identical(ours, Entry { ..theirs, review: ours.review })
    } else {
      @log.row(number) is none
    }
  }
}

// The log still has each entry that it had, whatever its status, and any other has a later number.
pub spec fn State.continues_log_of(self, before: State) -> Bool {
  every number: Int {
    if before.log.row(number) is some(was) {
      says_the_same(was, @log.row(number))
    } else {
      @log.row(number) is none or number > before.log.size() and @log.row(number)?.number == number
    }
  }
}

// Nothing that's done later moves an entry's place. This goes by induction along its corrections.
proof fn keeps_its_place(before: State, after: State, was: Entry, now: Entry) {
  require after.continues_log_of(before) and says_the_same(was, now)
  require was.number <= before.log.size()
  claim after.first_number(now) == before.first_number(was)
  decreases was.number

  if was.corrects is some(number)
      and before.log.row(number) is some(earlier)
      and after.log.row(number) is some(still)
      and 0 < earlier.number < was.number {
    keeps_its_place(before, after, earlier, still)
  }
}

pub proof fn all_keep_their_places(before: State, after: State) {
  require before.is_valid() and after.continues_log_of(before)
  claim every number: Int {
    if before.log.row(number) is some(was) and after.log.row(number) is some(now) {
      after.first_number(now) == before.first_number(was)
        and after.first_number(was) == before.first_number(was)
    }
  } by {
    if before.log.row(number) is some(was) and after.log.row(number) is some(now) {
      keeps_its_place(before, after, was, now)
    }
  }
}

pub proof fn map_has_only_standing_camps(db: State, plan: Expedition) {
  require db.is_valid() and db.is_described_by(plan)
  claim every id: Text {
    if plan.is_on_map(id) { db.has_standing(id) }
  }
}
