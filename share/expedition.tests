// Compares the outlook with a slow, plain model, on small maps that are drawn at random.

type CampNumber = Int where 0 <= it < 5
type Amount = Int where 0 <= it <= 60
type Ration = Int where 1 <= it <= 9

data DrawnRoute { from: CampNumber, to: CampNumber, is_open: Bool }

// Walks every route from a camp, and carries back whatever is found.
fn gather(camp: Int, routes: [DrawnRoute], edit visited: Set<Int>) {
  if not visited.add(camp) { return }
  for route in routes {
    if route.is_open and route.from == camp { gather(route.to, routes, edit visited) }
    if route.is_open and route.to == camp { gather(route.from, routes, edit visited) }
  }
}

// Eats a day at a time, until something runs short.
fn days_survived(routes: [DrawnRoute], held: [(Amount, Amount)], daily: (Ration, Ration)) -> Int {
  var visited = Set<Int>(), meals = 0, fuel = 0, days = 0
  gather(0, routes, edit visited)
  for camp in visited {
    meals += held[camp].0
    fuel += held[camp].1
  }

  while meals >= daily.0 and fuel >= daily.1 {
    meals -= daily.0
    fuel -= daily.1
    days += 1
  }

  days
}

fn expedition_of(
  routes: [DrawnRoute],
  held: [(Amount, Amount)],
  daily: (Ration, Ration),
) -> Expedition {
  var stocks = Map<Text, Stock>()
  for i, (meals, fuel) in held {
    stocks["{i}"] = Stock { meals, fuel: supplies.Liters.units(fuel) }
  }

  Expedition {
    base_id: "0",
    stocks,
    ways: List.filled_by(routes.size, i => Way {
      route_id: "route {i}",
      link: Link { from: "{routes[i].from}", to: "{routes[i].to}" },
      is_open: routes[i].is_open,
    }),
    needs: Needs { meals: daily.0, fuel: supplies.Liters.units(daily.1) },
  }
}

test "the days left, with all the routes and without each, are those that a party would last" (
  routes: List<DrawnRoute>,
  held: [(Amount, Amount); 5],
  daily: (Ration, Ration),
) {
  expedition = expedition_of(routes, held, daily)
  expect expedition.days_left() == days_survived(routes, held, daily)
  for i in 0..routes.size {
    others = routes[..i] + routes[i + 1..]
    expect expedition.without(["route {i}"]).supply.days == days_survived(others, held, daily)
  }
}
