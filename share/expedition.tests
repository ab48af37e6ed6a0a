// Compares the outlook with a slow, plain model, on small maps that are drawn at random.
import ./cuts { Effect }

type CampNumber = Int where 0 <= it < 5
type Amount = Int where -20 <= it <= 60  // Below zero, a camp is short.
type Ration = Int where 1 <= it <= 9

data DrawnRoute { from: CampNumber, to: CampNumber, is_open: Bool }

// Walks every route from a camp, and carries back whatever is found.
fn gather(camp: Int, routes: [DrawnRoute], edit visited: Set<Int>) {
  if not visited.add(camp) { return }
  for route in routes {
    if route.is_open and route.from == camp { gather(route.to, routes, edit visited) }
    if route.is_open and route.to == camp { gather(route.from, routes, edit visited) }
  }
}

// Eats a day at a time, until something runs short.
fn days_survived(routes: [DrawnRoute], held: [(Amount, Amount)], daily: (Ration, Ration)) -> Int {
  var visited = Set<Int>(), meals = 0, fuel = 0, days = 0
  gather(0, routes, edit visited)
  for camp in visited {
    meals += max(held[camp].0, 0)
    fuel += max(held[camp].1, 0)
  }

  for (camp_meals, camp_fuel) in held {
    if camp_meals < 0 { meals += camp_meals }
    if camp_fuel < 0 { fuel += camp_fuel }
  }

  while meals >= daily.0 and fuel >= daily.1 {
    meals -= daily.0
    fuel -= daily.1
    days += 1
  }

  days
}

fn expedition_of(
  routes: [DrawnRoute],
  held: [(Amount, Amount)],
  daily: (Ration, Ration),
) -> Expedition {
  var balances = Map<Text, Balance>()
  for i, (meals, fuel) in held {
    balances["{i}"] = Balance { meals, fuel: supplies.Liters.units(fuel) }
  }

  Expedition {
    base_id: "0",
    balances,
    ways: List.filled_by(routes.size, i => Way {
      route_id: "route {i}",
      link: Link { from: "{routes[i].from}", to: "{routes[i].to}" },
      is_open: routes[i].is_open,
    }),
    needs: Needs { meals: daily.0, fuel: supplies.Liters.units(daily.1) },
  }
}

test "the days left, with all the routes and without each, are those that a party would last" (
  routes: List<DrawnRoute>,
  held: [(Amount, Amount); 5],
  daily: (Ration, Ration),
) {
  expedition = expedition_of(routes, held, daily)
  expect expedition.days_left() == days_survived(routes, held, daily)
  for i in 0..routes.size {
    others = routes[..i] + routes[i + 1..]
    expect expedition.without(["route {i}"]).supply.days == days_survived(others, held, daily)
  }
}

fn camps_found(routes: [DrawnRoute]) -> List<Text> {
  var visited = Set<Int>()
  gather(0, routes, edit visited)
  List.filled_by(5, camp => camp).filter(camp => visited.has(camp)).map(camp => "{camp}")
}

test "the table of cuts has each route once, with what a party would find without it" (
  routes: List<DrawnRoute>,
  held: [(Amount, Amount); 5],
  daily: (Ration, Ration),
) {
  listed = cuts.of_each_route(expedition_of(routes, held, daily))
  expect listed.size == routes.size
  ranks = listed.map(cut => if cut.way.is_open { cut.left.days } else { Int.max_value() })
  expect ranks == ranks.sorted()

  for i, route in routes {
    cut = listed.first_where(it => it.way.route_id == "route {i}") else panic("it isn't listed")
    others = routes[..i] + routes[i + 1..]
    expect cut.left.days == days_survived(others, held, daily)

    lost = camps_found(routes).filter(camp => not camps_found(others).has(camp))
    if not route.is_open {
      reopened = others + [DrawnRoute { ..route, is_open: true }]
      expect cut.effect == :closed(days_survived(reopened, held, daily))
    } else if not lost.is_empty() {
      expect cut.effect is :cuts_off(camp_ids) and camp_ids.sorted() == lost
    } else if camps_found(routes).has("{route.to}") {
      expect cut.effect is :another_way_round
    } else {
      expect cut.effect is :out_of_reach
    }
  }
}
