// Plays a season of drawn steps on both the real server and the model in plain_party.tests. After
// each step, every figure and forecast has to be the model's.
import calls { Edit, Seen }
import server/scenarios { TestClient, checkpoint, kill, move_clock, start }
import ../share/calendar { date_in_patagonia }
import ../share/cuts
import ../share/supplies { Balance, Liters, Needs, Stock }
import ../share/tallies { Kind, Tally }
import ./accepting_all
import ./account { joined }
import ./camp_routes
import ./camps
import ./entry_log
import ./forecasts
import ./handing_in
import ./main { play }
import ./outlook
import ./people { invited }
import ./plain_party { Amount, Back, CampNumber, DaysAgo, Fate, Party, Person, Slip, Step, place }
import ./returning
import ./sample { camp_named }

data Crew { ana: TestClient, quim: TestClient }

fn Crew.client(self, person: Person) -> read TestClient {
  if person is :ana { @ana } else { @quim }
}

fn Crew.tally(self, slip: Slip) -> Tally {
  now = Moment.epoch() + Duration.from_ms(checkpoint().at)
  day = date_in_patagonia(now - 24h * slip.days_ago)
  sample.tally_of(@ana, "{slip.camp}", "{day}", slip.meals, Liters.units(slip.fuel))
}

fn Crew.load(self, slip: Slip, fate: Fate) -> Tally {
  kind: Kind = if fate is :carried_to(camp) { :carried(@camp(camp).id) } else { :used_up }
  Tally { ..@tally(slip), kind }
}

fn Crew.entry(self, back: Back) -> entry_log.Entry {
  log = @ana.send(Server.entry_log.list()).reversed()
  log[place(back, log.size)]
}

fn Crew.route(self, back: Back) -> camp_routes.Route {
  listed = @quim.send(Server.camp_routes.list())
  listed.get(place(back, listed.size)) else fail calls.invalid("There are no routes.")
}

fn Crew.camp(self, number: Int) -> camps.Camp { camp_named(@quim, "{number}") }

fn Crew.send(self, step: Step, new_name: Str) {
  match step {
    :hand_in(who, slip) => _ = @client(who).send(Server.handing_in.hand_in(@tally(slip)))
    :correct(who, back, slip) =>
      _ = @client(who).send(Server.handing_in.correct(@entry(back).number, @tally(slip)))
    :hand_in_load(who, slip, fate) =>
      _ = @client(who).send(Server.handing_in.hand_in(@load(slip, fate)))
    :correct_load(who, back, slip, fate) =>
      _ = @client(who).send(Server.handing_in.correct(@entry(back).number, @load(slip, fate)))
    :mend(who, back, amount) => {
      seen = @entry(back)
      tally = Tally { ..seen.tally, stock: Stock { meals: amount, fuel: Liters.units(amount) } }
      _ = @client(who).send(Server.handing_in.correct(seen.number, tally))
    }
    :withdraw(who, back) => @client(who).send(Server.handing_in.withdraw(@entry(back).number))
    :accept(back) => sample.accept(@quim, @entry(back).number)
    :accept_all => sample.accept_all(@quim)
    :send_back(back) => sample.send_back(@quim, @entry(back).number, "Recount it.")
    :add_route(from, to) => sample.add_route(@quim, new_name, :pass, "{from}", "{to}")
    :reroute(back, from, to) => {
      seen = @route(back)
      moved = camp_routes.Details { ..seen.details, from: @camp(from).id, to: @camp(to).id }
      _ = @quim.send(Server.camp_routes.update(seen.id, Edit.of(seen.details, moved)))
    }
    :close_or_reopen(back) => {
      seen = @route(back)
      @quim.send(Server.camp_routes.set_open(Seen.of(seen), not seen.is_open))
    }
    :remove_route(back) => @quim.send(Server.camp_routes.remove(Seen.of(@route(back))))
    :make_base(camp) => @quim.send(Server.camps.make_base(Seen.of(@camp(camp))))
    :pack_up(camp) => @quim.send(Server.camps.pack_up(Seen.of(@camp(camp))))
    :set_up_again(camp) => @quim.send(Server.camps.set_up_again(Seen.of(@camp(camp))))
    :set_needs(meals, fuel) => {
      seen = @quim.send(Server.outlook.overview()).needs
      _ = @quim.send(Server.outlook.set_needs(Edit.of(seen, Needs {
        meals,
        fuel: Liters.units(fuel),
      })))
    }
    :sleep => move_clock(24h)
  }
}

// A refusal has to be the mutation's own, and not a broken rule or a panic.
fn Crew.is_granted(self, step: Step, new_name: Str) -> Bool {
  @send(step, new_name) catch e {
    expect e.kind is :invalid | :forbidden
    return false
  }

  true
}

fn amounts(balance: Balance) -> (Int, Int) { (balance.meals, balance.fuel.units) }

fn compare_outlook(member: TestClient, party: Party) {
  shown = member.send(Server.outlook.overview())
  plan = shown.expedition else panic("the season begins with a base and needs")
  expect plan.days_left() == party.days_left()
  expect plan.without([]).reached.size == party.within_reach().size
  expect shown.camps.size == party.is_standing.count(it => it)

  listed = cuts.of_each_route(plan)
  expect listed.size == party.trails.size
  for cut in listed {
    at = shown.routes.find_where(it => it.id == cut.way.route_id) else panic("no such route")
    expect cut.left.days == party.with_trail(at, false).days_left()
    expect (cut.effect == :closed(party.with_trail(at, true).days_left()))
      != party.trails[at].is_open
  }
}

fn compare_queue(quim: TestClient, party: Party) {
  queue = quim.send(Server.forecasts.queue())
  waiting = List.filled_by(party.log.size, at => at).filter(at => party.log[at].status == "waiting")
  expect queue.map(it => it.entry.number - 1) == waiting
  for i, at in waiting {
    then = party.with_status(at, "accepted")
    expect queue[i].days == (party.days_left(), then.days_left())
    ends = party.log[at].camps()
    expect queue[i].at_camps.map(it => (it.would_be_used, amounts(it.balance))) == ends.map(
      camp => (then.in_use(camp) == at or then.loads_at(camp).has(at), then.sum_at(camp))
    )

    for end, camp in ends {
      warned: List<Int> = if then.in_use(camp) == at { then.same_day_loads(camp) } else { [] }
      expect queue[i].at_camps[end].same_day_loads == Set.of(warned.map(load => load + 1))
    }

    without_each = List.filled_by(
      party.trails.size,
      trail => (
        party.with_trail(trail, false).days_left(),
        then.with_trail(trail, false).days_left(),
      ),
    )
    expect queue[i].routes.map(it => (it.now, it.then)) == without_each.filter(it => it.0 != it.1)
  }
}

fn compare_accepting_all(quim: TestClient, party: Party) {
  waiting = List.filled_by(party.log.size, at => at).filter(at => party.log[at].status == "waiting")
  forecast = quim.send(Server.accepting_all.if_all_accepted(waiting.map(at => at + 1)))
  var then = party
  expect then.try_step(:accept_all)
  expect forecast.days == (party.days_left(), then.days_left())
  ends = [0, 1, 2, 3].filter(camp => waiting.any(at => party.log[at].camps().has(camp)))
  expect forecast.after.camps.size == ends.size
  for i, camp in ends {
    shown = forecast.after.camps[i]
    expect shown.details.name == "{camp}" and amounts(shown.balance) == then.sum_at(camp)
    expect shown.in_use.map(it => Int(it.stock.meals))
      == then.in_use(camp).map(at => Int(then.log[at].slip.meals))

    is_new_count = then.in_use(camp) is some(at) and waiting.has(at)
    expect forecast.after.same_day.filter(it => it.camp_id == shown.id).map(it => it.load - 1)
      == then.same_day_loads(camp).filter(at => is_new_count or waiting.has(at))
  }
}

// Only these entries can be returned by the next step.
fn compare_returns(quim: TestClient, party: Party) {
  for at in max(party.log.size - 3, 0)..party.log.size {
    then = party.with_status(at, "returned")
    expect quim.send(Server.returning.if_returned(at + 1)).map(it => amounts(it.1))
      == party.log[at].camps().map(camp => then.sum_at(camp))
  }
}

fn compare_camps(ana: TestClient, party: Party) {
  for number, camp in ana.send(Server.camps.list()) {
    shown = ana.send(Server.entry_log.reckoning(camp.id))
    expect shown.count.map(it => it.number - 1) == party.in_use(number)
    expect shown.loads.map(it => it.number - 1) == party.loads_at(number)
    expect amounts(shown.balance) == party.sum_at(number) and camp.balance == shown.balance
  }
}

fn compare_log(ana: TestClient, party: Party) {
  log = ana.send(Server.entry_log.list()).reversed()
  expect log.size == party.log.size
  for at, entry in party.log {
    expect log[at].status.name == entry.status and log[at].corrects == entry.corrects
    expect log[at].author == entry.author.name and log[at].camp == "{entry.slip.camp}"
    expect (log[at].period == :before_packing_up)
      == (entry.status != "corrected"
        and entry.fate is none
        and not party.qualifies(entry, entry.slip.camp))
    expect log[at].destination == entry.camps().get(1).map(camp => "{camp}")
    expect log[at].is_in_use == (party.in_use(entry.slip.camp) == at)
  }
}

// Camp 3 starts with no route, so that it can be packed up.
const opening: List<Step> = [
  :set_needs(1, 1),
  :add_route(0, 1),
  :add_route(2, 1),
]

fn compare_through(steps: [Step]) {
  play(() => {
    crew = Crew { ana: joined("ana"), quim: invited("quim", :quartermaster).0 }
    for camp in 0..4 {
      _ = crew.quim.send(Server.camps.add(camps.Details { name: "{camp}" }))
    }

    var party = Party {}
    for i, step in steps {
      expect crew.is_granted(step, "Route {i}") == party.try_step(step)
      if i == steps.size - 1 {
        kill()
        start([])
      }

      compare_outlook(crew.ana, party)
      compare_queue(crew.quim, party)
      compare_accepting_all(crew.quim, party)
      compare_returns(crew.quim, party)
      compare_camps(crew.ana, party)
      compare_log(crew.ana, party)
    }
  })
}

// Each round hands in a count and tries to accept one, or few seasons would have much in stock.
data Round { author: Person, slip: Slip, then: Step, accepted: Back }

test "the server agrees with a plain model through a season, and after a restart" (
  rounds: [Round; 8],
) with scenarios {
  set_time_limit(5m)
  compare_through(
    opening + rounds.flat_map(
      it => [Step.hand_in(it.author, it.slip), it.then, :accept(it.accepted)].list()
    )
  )
}

// A season's steps seldom all meet at one camp, so these are all at camp 2.
type Event =
  | correct(Back, DaysAgo, Amount)
  | mend(Back, Amount)
  | send_back(Back)
  | pack_up_for_a_while(accepted_meanwhile: Back, is_overnight: Bool)
  | sleep

data Visit { days_ago: DaysAgo, amount: Amount, then: [Event; 2], accepted: Back }

fn slip_at_camp_2(days_ago: DaysAgo, amount: Amount) -> Slip {
  Slip { camp: 2, days_ago, meals: amount, fuel: amount }
}

fn Event.steps(self) -> List<Step> {
  match self {
    :correct(back, days_ago, amount) => [:correct(:ana, back, slip_at_camp_2(days_ago, amount))]
    :mend(back, amount) => [:mend(:ana, back, amount)]
    :send_back(back) => [:send_back(back)]
    :pack_up_for_a_while(back, is_overnight) => {
      var steps: List<Step> = [:remove_route(0), :pack_up(2), :accept(back)]
      if is_overnight { steps.push(:sleep) }

      // Packing up a camp that's packed up already changes nothing.
      steps + [:pack_up(2), :set_up_again(2), :add_route(2, 1)]
    }
    :sleep => [:sleep]
  }
}

test "the server agrees with a plain model at one camp that's often packed up, and whose counts are often corrected" (
  visits: [Visit; 6],
) with scenarios {
  set_time_limit(5m)
  compare_through(
    opening + visits.flat_map(it => {
      handing = Step.hand_in(:ana, slip_at_camp_2(it.days_ago, it.amount))
      [handing].list() + it.then.flat_map(event => event.steps()) + [:accept(it.accepted)]
    })
  )
}

// Here loads and counts meet at camps 1 and 2, and base has enough for a shortfall to show.
type Errand = up | down | eaten_at_1 | eaten_at_2

data Trip { errand: Errand, days_ago: DaysAgo, meals: Amount, fuel: Amount }

fn Trip.load(self) -> (Slip, Fate) {
  slip = Slip {
    camp: if @errand is :up | :eaten_at_1 { 1 } else { 2 },
    days_ago: @days_ago,
    meals: @meals,
    fuel: @fuel,
  }

  (
    slip,
    match @errand {
      :up => :carried_to(2)
      :down => :carried_to(1)
      else => :used_up
    },
  )
}

type Sequel =
  | event(Event)
  | count(is_at_2: Bool, days_ago: DaysAgo, amount: Amount)
  | correct_load(Back, Trip)

fn Sequel.steps(self) -> List<Step> {
  match self {
    :event(event) => event.steps()
    :count(is_at_2, days_ago, amount) => {
      [
        :hand_in(:ana, Slip {
          ..slip_at_camp_2(days_ago, amount),
          camp: if is_at_2 { 2 } else { 1 },
        }),
        :accept(0),
      ]
    }
    :correct_load(back, trip) => [:correct_load(:ana, back, trip.load().0, trip.load().1)]
  }
}

data Outing { trip: Trip, is_accepted_at_once: Bool, then: [Sequel; 2], accepted: Back }

test "the server agrees with a plain model at two camps that trade loads" (outings: [Outing; 6])
    with scenarios {
  set_time_limit(5m)
  var steps =
    opening + [:hand_in(:ana, Slip { camp: 0, days_ago: 2, meals: 60, fuel: 60 }), :accept(0)]
  for outing in outings {
    (slip, fate) = outing.trip.load()
    steps.push(:hand_in_load(:ana, slip, fate))
    if outing.is_accepted_at_once { steps.push(:accept(0)) }
    steps += outing.then.flat_map(it => it.steps()) + [:accept(outing.accepted)]
  }

  compare_through(steps)
}

// A party gets back with loads and counts of camps 1 and 2, which all wait to be accepted together.
data Homecoming { trips: [Trip; 2], counts: [(Bool, DaysAgo, Amount); 2], meanwhile: Event }

test "the server's Accept all agrees with a plain model that accepts one at a time" (
  homecomings: [Homecoming; 3],
) with scenarios {
  set_time_limit(5m)
  var steps = opening + [:hand_in(:ana, Slip { camp: 0, days_ago: 2, meals: 60, fuel: 60 })]
  for it in homecomings {
    for i, (is_at_2, days_ago, amount) in it.counts {
      (slip, fate) = it.trips[i].load()
      steps.push(:hand_in_load(:ana, slip, fate))
      camp: CampNumber = if is_at_2 { 2 } else { 1 }
      steps.push(:hand_in(:ana, Slip { camp, days_ago, meals: amount, fuel: amount }))
    }

    steps += it.meanwhile.steps() + [:accept_all]
  }

  compare_through(steps)
}
