// Who may see and do what. Every member may read all of the expedition's rows, so each function
// that reads one just takes a User, which only someone who has signed in can have.
part of state

// Only this module can make one, so a function that takes it can't be called by anyone else.
pub check Quartermaster { pub readonly id: Text }

pub fn is_quartermaster(user: User) -> Bool { user.role >= Role.quartermaster.rank() }

// `duty` finishes the sentence that anyone else is refused with.
pub fn quartermaster_to(duty: Str, tx: Tx) -> Quartermaster {
  if tx.role < Role.quartermaster.rank() {
    fail calls.forbidden("Only the quartermaster can {duty}.")
  }

  Quartermaster { id: tx.user_id }
}

pub fn check_may_review(user: User) {
  if not is_quartermaster(user) {
    fail calls.forbidden("Only the quartermaster can review counts and loads.")
  }
}

// ## Camps

pub fn State.all_camps(self, _: User) -> List<(Text, Camp)> { @camps.all().to_list() }

pub fn State.camp(self, _: User, id: Str) -> Camp {
  @camps.get(id) else fail calls.not_found("There's no such camp.")
}

// `field` is the one in which the camp was chosen.
pub fn State.check_standing(self, _: User, id: Str, field: Str) {
  camp = @camps.get(id) else fail calls.invalid("Choose a camp.", field: field)
  if not camp.is_standing {
    fail calls.invalid("That camp has been packed up.", field: field)
  }
}

pub fn State.base(self, _: User) -> Text? { @base_id }

pub fn State.add_camp(edit self, _: Quartermaster, id: Str, take details: CampDetails) {
  @camps.insert(id, Camp { details })
}

pub fn State.put_camp(edit self, _: Quartermaster, id: Str, take camp: Camp) {
  @camps.put(id, camp)
}

pub fn State.set_base(edit self, _: Quartermaster, id: Str) { @base_id = id }

// ## Routes

pub fn State.all_routes(self, _: User) -> List<(Text, Route)> { @routes.all().to_list() }

pub fn State.route(self, _: User, id: Str) -> Route {
  @routes.get(id) else fail calls.not_found("That route has been removed.")
}

pub fn State.has_routes_at(self, _: User, camp_id: Str) -> Bool {
  @routes.count_by(it => it.camp, camp_id) > 0
}

pub fn State.put_route(edit self, _: Quartermaster, id: Str, take route: Route) {
  @routes.put(id, route)
}

pub fn State.remove_route(edit self, _: Quartermaster, id: Str) { @routes.remove(id) }

// ## Daily needs

pub fn State.daily_needs(self, _: User) -> Needs? { @needs }

pub fn State.set_daily_needs(edit self, _: Quartermaster, needs: Needs) { @needs = needs }

// ## Counts and loads

pub fn State.log_size(self, _: User) -> Int { @log.size() }

pub fn State.entry_numbered(self, _: User, number: Int) -> Entry { @find_entry(number) }

pub fn State.entries_at(self, _: User, camp_id: Str) -> List<Entry> {
  claim every saved in result { has_end_at(saved.tally, camp_id) and @has_saved(saved) }
  claim every number: Int {
    if @log.row(number) is some(saved) and has_end_at(saved.tally, camp_id) { result.has(saved) }
  }

  @log.all_with_key(it => it.camp, camp_id).values()
}

pub fn State.entries_that_are(self, _: User, status: Status) -> List<Entry> {
  claim every saved in result { saved.status == status and @has_saved(saved) }
  claim every number: Int {
    if @log.row(number) is some(saved) and saved.status == status { result.has(saved) }
  }

  @log.all().values().filter(saved => saved.status == status)
}

// This is worked out and not saved, so it holds for corrections that any release saved.
pub fn State.placed(self, _: User, take saved: Entry) -> Placed {
  claim identical(result, Placed { saved, first_number: @first_number(saved) })

  var first = saved
  loop {
    invariant @first_number(first) == @first_number(saved)

    number = first.corrects else break
    earlier = @log.get(number) else break
    is_kept = earlier.tally.camp_id == first.tally.camp_id
      and earlier.tally.kind == first.tally.kind
      and earlier.tally.date == first.tally.date
    if not is_kept or not (0 < earlier.number < first.number) { break }
    first = earlier
  }

  Placed { first_number: first.number, saved }
}

pub fn State.may_use_at(self, _: User, camp_id: Str, placed: Placed) -> Bool {
  @camps.get(camp_id) is some(camp) and camp.may_use(placed)
}

fn State.accepted_counts_at(self, camp_id: Str) -> List<Entry> {
  claim every saved in result { is_accepted_count_of(saved, camp_id) and @has_saved(saved) }
  claim every number: Int {
    if @log.row(number) is some(saved) and is_accepted_count_of(saved, camp_id) {
      result.has(saved)
    }
  }

  @log.all_with_key(it => it.accepted_count, camp_id).values()
}

// The accepted counts from which a camp picks the one that it uses.
fn State.candidates_at(self, user: User, camp_id: Str) -> List<Placed> {
  claim every it in result {
    @has_saved(it.saved)
      and @is_candidate(camp_id, it.saved)
      and it.first_number == @first_number(it.saved)
  }

  claim every number: Int {
    if @candidate_at(camp_id, number) is some(saved) {
      result.has(Placed { saved, first_number: @first_number(saved) })
    }
  }

  camp = @camps.get(camp_id) else return []
  @accepted_counts_at(camp_id).map(saved => @placed(user, saved)).filter(it => camp.may_use(it))
}

pub fn State.count_in_use(self, user: User, camp_id: Str) -> Entry? {
  claim if result is some(used) { used.status is :accepted and used.tally.camp_id == camp_id }
  claim if result is some(used) { @has_saved(used) and @qualifies(used) }

  // Of two with the same date, it's the one that was first handed in later.
  claim every number: Int {
    if @candidate_at(camp_id, number) is some(other) {
      result is some(used) and @is_no_newer(other, used)
    }
  }

  claim if @is_valid() { identical(result, @used_at(camp_id)) }

  // The party never plans on a count when a newer one of that camp could be used.
  claim every number: Int {
    if @candidate_at(camp_id, number) is some(other) {
      result is some(used) and other.tally.date <= used.tally.date
    }
  }

  entry.in_use(@candidates_at(user, camp_id))?.saved
}

pub fn State.add_entry(edit self, tx: Tx, take tally: Tally, corrects: Int?) -> Int {
  claim if (old self).is_valid() {
    every earlier: Int { (old self).saved_entry(earlier) is none or earlier < result }
  }

  number = @log.size() + 1
  @log.insert(number, Entry {
    number,
    tally,
    author_id: tx.user_id,
    handed_in_at: tx.now,
    corrects,
  })

  number
}

// Returns why someone may not correct or withdraw an entry, or none if they may.
pub fn refusal_to_take_back(user_id: Str, saved: Entry) -> Text? {
  noun = saved.tally.noun()
  if saved.author_id != user_id {
    return "Only the person who handed in a {noun} can change it."
  }

  match saved.status {
    :waiting | :returned => none
    :accepted if saved.tally.is_load() =>
      "That load has been accepted. Ask the quartermaster to return it."
    :accepted =>
      "That count has been accepted. Hand in a new one, or ask the quartermaster to return it."
    :corrected => "You've already corrected that {noun}."
    :withdrawn => "You've already withdrawn that {noun}."
  }
}

pub fn State.close_own_entry(edit self, tx: Tx, number: Int, status: Status) {
  saved = @find_entry(number)
  if refusal_to_take_back(tx.user_id, saved) is some(reason) { fail calls.forbidden(reason) }
  @log.put(number, Entry { ..saved, status })
}

pub fn State.review_entry(
  edit self,
  _: Quartermaster,
  number: Int,
  status: Status,
  take review: Review,
) {
  @log.put(number, Entry { ..@find_entry(number), status, review })
}

// A copy of the rows in which those entries are accepted, by nobody. It's only for forecasts, and
// the rules wouldn't let it be saved.
pub fn State.with_accepted(self, _: User, numbers: [Int]) -> State {
  claim succeeds == (every number in numbers { @saved_entry(number) is not none })
  claim if succeeds { result.has_accepted_all(self, numbers) }

  var then = copy self
  for done, number in numbers {
    invariant then.has_accepted_all(self, numbers[..done])

    then.log.put(number, Entry { ..@find_entry(number), status: :accepted })
  }

  then
}

fn State.find_entry(self, number: Int) -> Entry {
  @log.get(number) else fail calls.not_found("There's no such count or load.")
}
