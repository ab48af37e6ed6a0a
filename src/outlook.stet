// The party's daily needs, and all else that the days left are worked out from.
import calls { Edit }
import server/backend { Tx, User }
import ../share/expedition { Expedition, Way }
import ../share/network { Link }
import ../share/supplies { Balance, Needs }
import ./camp_routes { Route }
import ./camps { Camp }
import ./state { State, quartermaster_to }

// This is one query's result, so that its parts are never from different moments. There's no
// expedition until there's a base, and the needs are known.
pub data Overview { camps: List<Camp>, routes: List<Route>, needs: Needs?, expedition: Expedition? }

export query overview(user: User, db: State) -> Overview {
  claim succeeds and lists_standing_camps(user, db, result.camps)

  // The figures are worked out from the saved base, routes and needs, and what each camp holds.
  claim succeeds and (result.expedition is not none) == db.is_set_up()
  claim if succeeds and result.expedition is some(plan) {
    db.is_described_by(plan)
      and plan.ways.map(way => way.route_id) == result.routes.map(route => route.id)
  }

  standing = camps.list(user, db).filter(camp => camp.is_standing)
  (routes, needs) = (camp_routes.list(user, db), db.daily_needs(user))
  Overview { expedition: expedition_of(standing, routes, needs), camps: standing, routes, needs }
}

spec fn lists_standing_camps(user: User, db: State, listed: [Camp]) -> Bool {
  has_no_other = every camp in listed { camp.is_standing and camps.is_true_of(user, db, camp) }
  listed.all_distinct(camp => camp.id) and has_no_other and camps.has_each_standing(db, listed)
}

fn expedition_of(standing: [Camp], routes: [Route], needs: Needs?) -> Expedition? {
  proved require standing.all_distinct(camp => camp.id)

  Expedition {
    base_id: (try standing.first_where(camp => camp.is_base)).id,
    balances: Map.of(standing, camp => (camp.id, camp.balance)),
    ways: routes.map(route => Way {
      route_id: route.id,
      link: Link { from: route.details.from, to: route.details.to },
      is_open: route.is_open,
    }),
    needs: try needs,
  }
}

// allow(mass-assignment): A quartermaster is meant to set every field of Needs.
export mutation set_needs(user: User, edit db: State, edit tx: Tx, change: Edit<Needs?>) -> Needs? {
  quartermaster = quartermaster_to("set the daily needs", tx)
  needs = change.over(db.daily_needs(user)) else fail calls.invalid("Enter the meals and the fuel.")
  db.set_daily_needs(quartermaster, needs)
  needs
}
