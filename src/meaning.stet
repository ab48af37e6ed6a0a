// The words in which claims describe the saved rows. None of this is built.
part of state

// What's true of all the rows at any time. `State.invariants` proves that each change keeps it so.
pub spec fn State.is_valid(self) -> Bool {
  @has_valid_base() and @has_valid_routes() and @has_valid_counts()
}

spec fn State.has_valid_base(self) -> Bool {
  if @base_id is some(base_id) {
    @is_standing(base_id)
  } else {
    every id: Text { @camps.row(id) is none }
  }
}

spec fn State.has_valid_routes(self) -> Bool {
  every id: Text {
    if @routes.row(id) is some(route) {
      @is_standing(route.details.from) and @is_standing(route.details.to)
    }
  }
}

spec fn State.has_valid_counts(self) -> Bool {
  every number: Int {
    if @counts.row(number) is some(saved) {
      saved.number == number and @camps.row(saved.tally.camp_id) is not none
    }
  }
}

pub proof fn new_state_is_valid() { claim State {}.is_valid() }
