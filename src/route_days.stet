// How the days left without each route would change, if the camps held something else.
import ../share/expedition { Expedition, Outlook }
import ./camp_routes { Route }

pub data RouteDays { key id: Text, name: Text, now: Int, then: Int }

// The outlook without one route. Which camps that reaches doesn't depend on what they hold, so a
// whole queue's forecasts share one search for them.
pub data Trial { route: Route, outlook: Outlook }

pub fn trials(plan: Expedition, routes: [Route]) -> List<Trial> {
  proved require plan.ways.map(way => way.route_id) == routes.map(route => route.id)
  claim are_trials_of(plan, result)

  routes.map(route => Trial { route, outlook: plan.without([route.id]) })
}

pub spec fn are_trials_of(plan: Expedition, tried: [Trial]) -> Bool {
  tried.size == plan.ways.size and every i, trial in tried {
    trial.route.id == plan.ways[i].route_id
      and trial.outlook.reached == plan.reach([trial.route.id])
      and trial.outlook.supply.days == plan.days_at(plan.reach([trial.route.id]))
  }
}

// `then` has the same base and routes as `now`.
pub fn changes(now: Expedition, tried: [Trial], then: Expedition) -> List<RouteDays> {
  proved require are_trials_of(now, tried)
  claim are_changes(now, then, result)

  tried
    .map(it => RouteDays {
      id: it.route.id,
      name: it.route.details.name,
      now: it.outlook.supply.days,
      then: then.supply_at(it.outlook.reached).days,
    })
    .filter(it => it.now != it.then)
}

// The list has the true figures for each route whose days differ, and has no other route.
pub spec fn are_changes(now: Expedition, then: Expedition, listed: [RouteDays]) -> Bool {
  are_true = every it in listed {
    it.now == now.days_at(now.reach([it.id]))
      and it.then == then.days_at(now.reach([it.id]))
      and it.now != it.then
  }

  are_true and every way in now.ways {
    now.days_at(now.reach([way.route_id])) == then.days_at(now.reach([way.route_id]))
      or any it in listed { it.id == way.route_id }
  }
}
