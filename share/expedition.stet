// How long the party can last, with or without some of its routes. The page works this out too, so
// that it can answer "what if?" at once.
import ./network { Link, reachable }
import ./supplies { Needs, Stock, Supply, supply_from }

pub data Way { route_id: Text, link: Link, is_open: Bool }

// All that the days left depend on. `stocks` has what each camp holds, by its id, going by the
// count that it uses. A camp with no accepted count is left out.
pub data Expedition { base_id: Text, stocks: Map<Text, Stock>, ways: List<Way>, needs: Needs }

// The ids of the camps that can be reached, and what they hold.
pub data Outlook { reached: List<Text>, supply: Supply }

// The outlook if the routes in `cut` were lost, as well as those that are already closed.
pub fn Expedition.without(self, cut: [Text]) -> Outlook {
  claim result.reached == reachable(@base_id, @links_without(cut))
  claim result.supply == supply_from(@stocks_at(result.reached), @needs)

  // No route that's left leads out of the camps that are reached.
  claim every way in @ways {
    if way.is_open and not cut.has(way.route_id) {
      result.reached.has(way.link.from) == result.reached.has(way.link.to)
    }
  }

  claim every id in result.reached { @is_on_map(id) }

  // Each camp that's reached is counted just once.
  claim result.reached.all_distinct(id => id)
  claim result.supply.meals == result.reached.sum(id => @stocks.get(id)?.meals else 0)
  claim result.supply.fuel.units == result.reached.sum(id => @stocks.get(id)?.fuel.units else 0)

  reached = reachable(@base_id, @links_without(cut))
  Outlook { supply: supply_from(@stocks_at(reached), @needs), reached }
}

pub fn Expedition.days_left(self) -> Int { @without([]).supply.days }

pub fn Expedition.with_reopened(self, route_id: Str) -> Expedition {
  claim identical(result, Expedition { ..self, ways: result.ways })
  claim result.ways.size == @ways.size and every i, way in @ways {
    result.ways[i] == if way.route_id == route_id { Way { ..way, is_open: true } } else { way }
  }

  ways = @ways.map(way => Way { ..way, is_open: way.is_open or way.route_id == route_id })
  Expedition { ..self, ways }
}

pub fn Expedition.with_recounted(self, camp_id: Str, stock: Stock) -> Expedition {
  claim identical(result, Expedition { ..self, stocks: result.stocks })
  claim result.stocks.get(camp_id) == stock
  claim every id: Text { id == camp_id or result.stocks.get(id) == @stocks.get(id) }

  var recounted = self
  recounted.stocks[camp_id] = stock
  recounted
}

fn Expedition.links_without(self, cut: [Text]) -> List<Link> {
  claim every way in @ways {
    if way.is_open and not cut.has(way.route_id) { result.has(way.link) }
  }

  claim every link in result {
    any way in @ways {
      way.link == link and way.is_open and not cut.has(way.route_id)
    }
  }

  @ways.filter(way => way.is_open and not cut.has(way.route_id)).map(way => way.link)
}

fn Expedition.stocks_at(self, camps: [Text]) -> List<Stock> {
  camps.map(id => @stocks.get(id) else Stock { meals: 0, fuel: 0 })
}

pub proof fn losing_routes_never_adds_days(expedition: Expedition, few: [Text], more: [Text]) {
  require every id in few { more.has(id) }
  claim expedition.without(more).supply.days <= expedition.without(few).supply.days

  network.fewer_links_reach_no_further(
    expedition.base_id,
    expedition.links_without(more),
    expedition.links_without(few),
  )
  (near, far) = (expedition.without(more).reached, expedition.without(few).reached)
  fewer_camps_hold_no_more(near, far, id => expedition.stocks.get(id)?.meals else 0)
  fewer_camps_hold_no_more(near, far, id => expedition.stocks.get(id)?.fuel.units else 0)
}

// What's held out of reach changes no figure, and nor does the order of `stocks`.
pub proof fn only_reached_stocks_matter(one: Expedition, other: Expedition, cut: [Text]) {
  require one.base_id == other.base_id and one.ways == other.ways and one.needs == other.needs
  require every id: Text {
    if one.is_on_map(id) { one.stocks.get(id) == other.stocks.get(id) }
  }

  claim one.without(cut) == other.without(cut)
}

pub spec fn Expedition.is_on_map(self, camp_id: Str) -> Bool {
  camp_id == @base_id or any way in @ways { camp_id == way.link.from or camp_id == way.link.to }
}

// This goes by induction, taking one camp out of both lists.
proof fn fewer_camps_hold_no_more(fewer: [Text], camps: [Text], held: fn(Text) -> Int) {
  require fewer.all_distinct(id => id) and every id in fewer { camps.has(id) }
  require every id in camps { held(id) >= 0 }
  claim fewer.sum(held) <= camps.sum(held)

  if fewer.last() is some(last) and camps.find(last) is some(at) {
    sum_without(camps, at, held)
    fewer_camps_hold_no_more(fewer[..fewer.size - 1], camps.without(at), held)
  }
}
