// How long the party can last, with or without some of its routes. The page works this out too, so
// that it can answer "what if?" at once.
import ./network { Link, reachable }
import ./supplies { Needs, Stock, Supply, supply_from }

// What one camp holds, going by the count that it uses.
pub data Cache { camp_id: Text, stock: Stock }

pub data Way { route_id: Text, link: Link, is_open: Bool }

// All that the days left depend on. A camp with no accepted count has no cache.
pub data Expedition { base_id: Text, caches: List<Cache>, ways: List<Way>, needs: Needs }

// The ids of the camps that can be reached, and what they hold.
pub data Outlook { reached: List<Text>, supply: Supply }

// The outlook if the routes in `cut` were lost, as well as those that are already closed.
pub fn Expedition.without(self, cut: [Text]) -> Outlook {
  claim result.reached == reachable(@base_id, @links_without(cut))
  claim result.supply == supply_from(stocks_at(@caches, result.reached), @needs)

  reached = reachable(@base_id, @links_without(cut))
  Outlook { supply: supply_from(stocks_at(@caches, reached), @needs), reached }
}

pub fn Expedition.days_left(self) -> Int { @without([]).supply.days }

pub fn Expedition.with_reopened(self, route_id: Str) -> Expedition {
  ways = @ways.map(way => Way { ..way, is_open: way.is_open or way.route_id == route_id })
  Expedition { ..self, ways }
}

pub fn Expedition.with_recounted(self, camp_id: Str, stock: Stock) -> Expedition {
  others = @caches.filter(cache => cache.camp_id != camp_id)
  Expedition { ..self, caches: others + [Cache { camp_id, stock }] }
}

fn Expedition.links_without(self, cut: [Text]) -> List<Link> {
  claim every way in @ways {
    if way.is_open and not cut.has(way.route_id) { result.has(way.link) }
  }

  claim every link in result {
    any way in @ways {
      way.link == link and way.is_open and not cut.has(way.route_id)
    }
  }

  @ways.filter(way => way.is_open and not cut.has(way.route_id)).map(way => way.link)
}

fn stocks_at(caches: [Cache], camps: [Text]) -> List<Stock> {
  claim result.sum(stock => stock.meals) == meals_at(caches, camps)
  claim result.sum(stock => stock.fuel.units) == fuel_at(caches, camps)

  var stocks = List<Stock>()
  for cache in caches {
    if camps.has(cache.camp_id) { stocks.push(cache.stock) }
  }

  stocks
}

spec fn meals_at(caches: [Cache], camps: [Text]) -> Int {
  caches.sum(cache => if camps.has(cache.camp_id) { cache.stock.meals } else { 0 })
}

spec fn fuel_at(caches: [Cache], camps: [Text]) -> Int {
  caches.sum(cache => if camps.has(cache.camp_id) { cache.stock.fuel.units } else { 0 })
}

pub proof fn losing_routes_never_adds_days(expedition: Expedition, few: [Text], more: [Text]) {
  require every id in few { more.has(id) }
  claim expedition.without(more).supply.days <= expedition.without(few).supply.days

  network.fewer_links_reach_no_further(
    expedition.base_id,
    expedition.links_without(more),
    expedition.links_without(few),
  )
}
