// A slow, plain model of the whole app, written from SPEC.md and NOTES.md. It uses none of the
// app's code. season.tests compares the server with it.

// These are all small, so that steps often meet at one camp, date or entry.
pub type CampNumber = Int where 0 <= it < 4
pub type DaysAgo = Int where 0 <= it < 3
pub type Amount = Int where 0 <= it <= 60
pub type Ration = Int where 1 <= it <= 4
pub type Back = Int where 0 <= it < 3  // how far back from the latest entry or route

pub type Person = ana | quim

pub data Slip { camp: CampNumber, days_ago: DaysAgo, meals: Amount, fuel: Amount }

// What became of a load.
pub type Fate = carried_to(CampNumber) | used_up

// Quim takes the steps that name nobody.
pub type Step =
  | hand_in(Person, Slip)
  | correct(Person, Back, Slip)
  | hand_in_load(Person, Slip, Fate)
  | correct_load(Person, Back, Slip, Fate)
  | mend(Person, Back, Amount)  // a correction of the amounts alone
  | withdraw(Person, Back)
  | accept(Back)
  | accept_all
  | send_back(Back)
  | add_route(CampNumber, CampNumber)
  | reroute(Back, CampNumber, CampNumber)
  | close_or_reopen(Back)
  | remove_route(Back)
  | make_base(CampNumber)
  | pack_up(CampNumber)
  | set_up_again(CampNumber)
  | set_needs(Ration, Ration)
  | sleep

pub data Entry {
  slip: Slip,
  day: Int,
  author: Person,
  status: Text = "waiting",
  corrects: Int? = none,
  fate: Fate? = none,               // A count has none.
  packed_up_since: List<Int> = [],  // the camps that were packed up after it was handed in
}

pub fn Entry.camps(self) -> List<Int> {
  if @fate is some(:carried_to(camp)) { [@slip.camp, camp] } else { [@slip.camp] }
}

pub data Trail { from: Int, to: Int, is_open: Bool = true }

// Days are numbered from the first on which a camp can have been counted.
pub data Party {
  today: Int = 2,
  base: Int = 0,
  is_standing: [Bool; 4] = [true; 4],
  packed_up_on: [Int; 4] = [0; 4],
  trails: List<Trail> = [],
  log: List<Entry> = [],
  pile: List<Int> = [],  // places in the log, in the order that they're treated as handed in
  daily: (Int, Int) = (1, 1),
}

// Returns false, and changes nothing, if the step should be refused.
pub fn Party.try_step(edit self, step: Step) -> Bool {
  match step {
    :hand_in(author, slip) => return @hand_in(Entry { slip, day: @today - slip.days_ago, author })
    :hand_in_load(author, slip, fate) => {
      return @hand_in(Entry { slip, day: @today - slip.days_ago, author, fate })
    }
    :correct_load(author, back, slip, fate) => {
      return @correct(place(back, @log.size), Entry {
        slip,
        day: @today - slip.days_ago,
        author,
        fate,
      })
    }
    :correct(author, back, slip) => {
      return @correct(place(back, @log.size), Entry { slip, day: @today - slip.days_ago, author })
    }
    :mend(author, back, amount) => {
      at = place(back, @log.size)
      slip = Slip { ..@log[at].slip, meals: amount, fuel: amount }
      return @correct(at, Entry { slip, day: @log[at].day, author, fate: @log[at].fate })
    }
    :withdraw(author, back) => {
      at = place(back, @log.size)
      if not @may_take_back(author, at) { return false }
      @log[at].status = "withdrawn"
    }
    :accept(back) => return @review(place(back, @log.size), ["waiting"], "accepted")
    :accept_all => {
      for at in 0..@log.size { _ = @review(at, ["waiting"], "accepted") }
    }
    :send_back(back) => return @review(place(back, @log.size), ["waiting", "accepted"], "returned")
    :add_route(from, to) => {
      if not @may_join(from, to) { return false }
      @trails.push(Trail { from, to })
    }
    :reroute(back, from, to) => {
      if @trails.is_empty() or not @may_join(from, to) { return false }
      at = place(back, @trails.size)
      @trails[at] = Trail { ..@trails[at], from, to }
    }
    :close_or_reopen(back) => {
      if @trails.is_empty() { return false }
      at = place(back, @trails.size)
      @trails[at].is_open = not @trails[at].is_open
    }
    :remove_route(back) => {
      if @trails.is_empty() { return false }
      @trails.remove(place(back, @trails.size))
    }
    :make_base(camp) => {
      if not @is_standing[camp] { return false }
      @base = camp
    }
    :pack_up(camp) => {
      if camp == @base or @trails.any(it => it.from == camp or it.to == camp) { return false }
      if @is_standing[camp] { @packed_up_on[camp] = @today }
      @is_standing[camp] = false
      for edit entry in @log { entry.packed_up_since.push(camp) }
    }
    :set_up_again(camp) => @is_standing[camp] = true
    :set_needs(meals, fuel) => @daily = (meals, fuel)
    :sleep => @today += 1
  }

  true
}

pub fn place(back: Back, size: Int) -> Int { max(size - 1 - back, 0) }

fn Party.may_hand_in(self, new: Entry) -> Bool {
  if new.fate is not none and new.slip.meals + new.slip.fuel == 0 { return false }
  new.fate != :carried_to(new.slip.camp) and new.camps().all(camp => @is_standing[camp])
}

fn Party.hand_in(edit self, new: Entry) -> Bool {
  if not @may_hand_in(new) { return false }
  @pile.push(@log.size)
  @log.push(new)
  true
}

fn Party.correct(edit self, at: Int, new: Entry) -> Bool {
  if not @may_take_back(new.author, at) or not @may_hand_in(new) { return false }
  if (new.fate is none) != (@log[at].fate is none) { return false }
  @log[at].status = "corrected"
  keeps_its_place = new.camps() == @log[at].camps() and new.day == @log[at].day
  height = if keeps_its_place { (@pile.find(at) else never) + 1 } else { @pile.size }
  @pile.insert(height, @log.size)
  packed_up_since: List<Int> = if keeps_its_place { copy @log[at].packed_up_since } else { [] }
  @log.push(Entry { ..new, corrects: at + 1, packed_up_since })
  true
}

fn Party.may_take_back(self, author: Person, at: Int) -> Bool {
  @log[at].author == author and @log[at].status is "waiting" | "returned"
}

fn Party.may_join(self, from: Int, to: Int) -> Bool {
  from != to and @is_standing[from] and @is_standing[to]
}

fn Party.review(edit self, at: Int, from: [Str], to: Str) -> Bool {
  if not from.has(@log[at].status) { return false }
  @log[at].status = to
  true
}

pub fn Party.qualifies(self, entry: Entry, camp: Int) -> Bool {
  not entry.packed_up_since.has(camp) and entry.day >= @packed_up_on[camp]
}

// The place in the log of the count that a camp uses.
pub fn Party.in_use(self, camp: Int) -> Int? {
  for day in reverse 0..=@today {
    for at in reverse @pile {
      entry = @log[at]
      if entry.fate is not none or not @qualifies(entry, camp) { continue }
      if entry.status == "accepted" and entry.slip.camp == camp and entry.day == day { return at }
    }
  }

  none
}

// The places in the log of the loads that apply at a camp, a day at a time.
pub fn Party.loads_at(self, camp: Int) -> List<Int> {
  var found = List<Int>()
  first_day = if @in_use(camp) is some(at) { @log[at].day + 1 } else { 0 }
  for day in first_day..=@today {
    for at, entry in @log {
      if entry.fate is none or entry.status != "accepted" or entry.day != day { continue }
      if entry.camps().has(camp) and @qualifies(entry, camp) { found.push(at) }
    }
  }

  found
}

// The places in the log of the accepted loads that share their day with a camp's count in use.
pub fn Party.same_day_loads(self, camp: Int) -> List<Int> {
  count = @in_use(camp) else return []
  var found = List<Int>()
  for at, entry in @log {
    if entry.fate is none or entry.status != "accepted" or entry.day != @log[count].day { continue }
    if entry.camps().has(camp) and @qualifies(entry, camp) { found.push(at) }
  }

  found
}

// A camp's meals and fuel, which are below zero if it's short.
pub fn Party.sum_at(self, camp: Int) -> (Int, Int) {
  var meals = 0, fuel = 0
  if @in_use(camp) is some(at) { (meals, fuel) = (@log[at].slip.meals, @log[at].slip.fuel) }
  for at in @loads_at(camp) {
    sign = if @log[at].fate == :carried_to(camp) { 1 } else { -1 }
    meals += sign * @log[at].slip.meals
    fuel += sign * @log[at].slip.fuel
  }

  (meals, fuel)
}

pub fn Party.within_reach(self) -> Set<Int> {
  var found = Set.of([@base])
  for _ in @trails {
    for trail in @trails {
      if trail.is_open and found.has(trail.from) { found.add(trail.to) }
      if trail.is_open and found.has(trail.to) { found.add(trail.from) }
    }
  }

  found
}

pub fn Party.days_left(self) -> Int {
  var meals = 0, fuel = 0
  for camp in 0..4 {
    (sum, is_reached) = (@sum_at(camp), @within_reach().has(camp))
    if is_reached or sum.0 < 0 { meals += sum.0 }
    if is_reached or sum.1 < 0 { fuel += sum.1 }
  }

  if meals < 0 or fuel < 0 { 0 } else { min(meals / @daily.0, fuel / @daily.1) }
}

pub fn Party.with_trail(self, at: Int, is_open: Bool) -> Party {
  var then = self
  then.trails[at].is_open = is_open
  then
}

pub fn Party.with_status(self, at: Int, status: Str) -> Party {
  var then = self
  then.log[at].status = status
  then
}
