// The party's daily needs, and all else that the days left are worked out from.
import calls { Edit }
import server/backend { Tx, User }
import ../share/expedition { Expedition, Way }
import ../share/network { Link }
import ../share/supplies { Needs, Stock }
import ./camp_routes { Route }
import ./camps { Camp }
import ./state { State, quartermaster_to }

// This is one query's result, so that its parts are never from different moments. There's no
// expedition until there's a base, and the needs are known.
pub data Overview { camps: List<Camp>, routes: List<Route>, needs: Needs?, expedition: Expedition? }

export query overview(user: User, db: State) -> Overview {
  standing = camps.list(user, db).filter(camp => camp.is_standing)
  (routes, needs) = (camp_routes.list(user, db), db.daily_needs(user))
  Overview { expedition: expedition_of(standing, routes, needs), camps: standing, routes, needs }
}

fn expedition_of(standing: [Camp], routes: [Route], needs: Needs?) -> Expedition? {
  Expedition {
    base_id: (try standing.first_where(camp => camp.is_base)).id,
    stocks: stocks_of(standing),
    ways: routes.map(route => Way {
      route_id: route.id,
      link: Link { from: route.details.from, to: route.details.to },
      is_open: route.is_open,
    }),
    needs: try needs,
  }
}

fn stocks_of(standing: [Camp]) -> Map<Text, Stock> {
  var stocks = Map<Text, Stock>()
  for camp in standing {
    if camp.tally is some(tally) { stocks[camp.id] = tally.stock }
  }

  stocks
}

// allow(mass-assignment): A quartermaster is meant to set every field of Needs.
export mutation set_needs(user: User, edit db: State, edit tx: Tx, change: Edit<Needs?>) -> Needs? {
  quartermaster = quartermaster_to("set the daily needs", tx)
  needs = change.over(db.daily_needs(user)) else fail calls.invalid("Enter the meals and the fuel.")
  db.set_daily_needs(quartermaster, needs)
  needs
}
