// How long the party can last, with or without some of its routes. The page works this out too, so
// that it can answer "what if?" at once.
import ./network { Link, reachable }
import ./supplies { Balance, Needs, Supply, supply_from }

pub data Way { route_id: Text, link: Link, is_open: Bool }

// All that the days left depend on. `balances` has each standing camp's, by its id.
pub data Expedition { base_id: Text, balances: Map<Text, Balance>, ways: List<Way>, needs: Needs }

// The ids of the camps that can be reached, and what they hold.
pub data Outlook { reached: List<Text>, supply: Supply }

// The outlook if the routes in `cut` were lost, as well as those that are already closed.
pub fn Expedition.without(self, cut: [Text]) -> Outlook {
  claim result.reached == reachable(@base_id, @links_without(cut))
  claim result.supply == supply_from(@balances_at(result.reached), @balances.values(), @needs)

  // No route that's left leads out of the camps that are reached.
  claim every way in @ways {
    if way.is_open and not cut.has(way.route_id) {
      result.reached.has(way.link.from) == result.reached.has(way.link.to)
    }
  }

  claim every id in result.reached { @is_on_map(id) }

  // Each camp that's reached is counted just once.
  claim result.reached.all_distinct(id => id)
  claim result.supply.days == @days_at(result.reached)
  claim result.supply.meals == @total(result.reached, it => it.meals)
  claim result.supply.fuel.units == @total(result.reached, it => it.fuel.units)

  reached = @reach(cut)
  Outlook { supply: @supply_at(reached), reached }
}

pub fn Expedition.reach(self, cut: [Text]) -> List<Text> {
  reachable(@base_id, @links_without(cut))
}

pub fn Expedition.supply_at(self, reached: [Text]) -> Supply {
  claim result.days == @days_at(reached)

  supply_from(@balances_at(reached), @balances.values(), @needs)
}

pub spec fn Expedition.days_at(self, camps: [Text]) -> Int {
  min(
    @total(camps, it => it.meals) / @needs.meals,
    @total(camps, it => it.fuel.units) / @needs.fuel.units,
  )
}

// The meals or the fuel that those camps hold, less every camp's shortfall, down to zero.
spec fn Expedition.total(self, camps: [Text], part: fn(Balance) -> Int) -> Int {
  held = camps.sum(id => if @balances.get(id) is some(it) { max(part(it), 0) } else { 0 })
  max(held - @balances.values().sum(it => max(-part(it), 0)), 0)
}

pub fn Expedition.days_left(self) -> Int { @without([]).supply.days }

pub fn Expedition.with_reopened(self, route_id: Str) -> Expedition {
  claim identical(result, Expedition { ..self, ways: result.ways })
  claim result.ways.size == @ways.size and every i, way in @ways {
    result.ways[i] == if way.route_id == route_id { Way { ..way, is_open: true } } else { way }
  }

  ways = @ways.map(way => Way { ..way, is_open: way.is_open or way.route_id == route_id })
  Expedition { ..self, ways }
}

// A camp that isn't standing has no balance, and isn't given one.
pub fn Expedition.with_balances(self, changed: [(Text, Balance)]) -> Expedition {
  claim identical(result, Expedition { ..self, balances: result.balances })
  claim every id: Text {
    if @balances.has(id) and changed.any(it => it.0 == id) {
      any (camp_id, balance) in changed { camp_id == id and result.balances.get(id) == balance }
    } else {
      result.balances.get(id) == @balances.get(id)
    }
  }

  var then = self
  for (camp_id, balance) in changed {
    if @balances.has(camp_id) { then.balances[camp_id] = balance }
  }

  then
}

fn Expedition.links_without(self, cut: [Text]) -> List<Link> {
  claim every way in @ways {
    if way.is_open and not cut.has(way.route_id) { result.has(way.link) }
  }

  claim every link in result {
    any way in @ways {
      way.link == link and way.is_open and not cut.has(way.route_id)
    }
  }

  @ways.filter(way => way.is_open and not cut.has(way.route_id)).map(way => way.link)
}

fn Expedition.balances_at(self, camps: [Text]) -> List<Balance> {
  camps.map(id => @balances.get(id) else Balance {})
}

pub proof fn losing_routes_never_adds_days(expedition: Expedition, few: [Text], more: [Text]) {
  require every id in few { more.has(id) }
  claim expedition.without(more).supply.days <= expedition.without(few).supply.days

  network.fewer_links_reach_no_further(
    expedition.base_id,
    expedition.links_without(more),
    expedition.links_without(few),
  )
  (near, far) = (expedition.without(more).reached, expedition.without(few).reached)
  fewer_camps_hold_no_more(near, far, id => max(expedition.balances.get(id)?.meals else 0, 0))
  fewer_camps_hold_no_more(near, far, id => max(expedition.balances.get(id)?.fuel.units else 0, 0))
}

// `==` ignores the order of `balances`, and so does every figure.
pub proof fn equal_plans_agree(one: Expedition, other: Expedition, cut: [Text]) {
  require one == other
  claim one.without(cut) == other.without(cut)
  claim one.reach(cut) == other.reach(cut)
    and one.days_at(one.reach(cut)) == other.days_at(one.reach(cut))

  permutation_of_equal_maps(one.balances, other.balances)
}

// The meals and the fuel at all of the camps, less the shortfalls.
pub spec fn Expedition.all_told(self) -> (Int, Int) {
  (@balances.values().sum(it => it.meals), @balances.values().sum(it => it.fuel.units))
}

// The harm of counting a load twice is a total that's more than all the camps have between them.
pub proof fn no_total_is_more_than_there_is(expedition: Expedition, cut: [Text]) {
  claim expedition.without(cut).supply.meals <= max(expedition.all_told().0, 0)
  claim expedition.without(cut).supply.fuel.units <= max(expedition.all_told().1, 0)

  reached = expedition.without(cut).reached
  total_is_at_most_the_sum(expedition, reached, it => it.meals)
  total_is_at_most_the_sum(expedition, reached, it => it.fuel.units)
}

proof fn total_is_at_most_the_sum(plan: Expedition, camps: [Text], part: fn(Balance) -> Int) {
  require camps.all_distinct(id => id)
  claim plan.total(camps, part) <= max(plan.balances.values().sum(part), 0)

  fewer_camps_hold_no_more(camps, plan.balances.keys(), id => if plan.balances.get(id) is some(it) {
    max(part(it), 0)
  } else {
    0
  })
}

pub spec fn Expedition.is_on_map(self, camp_id: Str) -> Bool {
  camp_id == @base_id or any way in @ways { camp_id == way.link.from or camp_id == way.link.to }
}

// This goes by induction, taking one camp out of both lists.
proof fn fewer_camps_hold_no_more(fewer: [Text], camps: [Text], held: fn(Text) -> Int) {
  require fewer.all_distinct(id => id) and every id in fewer { camps.has(id) or held(id) == 0 }
  require every id in camps { held(id) >= 0 }
  claim fewer.sum(held) <= camps.sum(held)

  if fewer.last() is some(last) and camps.find(last) is some(at) {
    fewer_camps_hold_no_more(fewer[..fewer.size - 1], camps.without(at), held)
  } else if not fewer.is_empty() {
    fewer_camps_hold_no_more(fewer[..fewer.size - 1], camps, held)
  }
}
