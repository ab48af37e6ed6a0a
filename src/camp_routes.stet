// The river crossings, passes and trails that join the camps. routes.stet has the HTTP routes.
import calls { Edit, Seen }
import server/backend { Tx, User }
import ./names
import ./state { State, quartermaster_to }

pub type Details = state.RouteDetails

pub data Route { key id: Text, details: Details, is_open: Bool, revision: Text }

fn shown(id: Str, route: state.Route) -> Route {
  Route { id, details: route.details, is_open: route.is_open, revision: route.revision }
}

export query list(user: User, db: State) -> List<Route> {
  db.all_routes(user).map(((id, route)) => shown(id, route))
}

export mutation add(user: User, edit db: State, edit tx: Tx, details: Details) {
  quartermaster = quartermaster_to("add a route", tx)
  id = tx.new_id()
  check_details(user, db, id, details)
  db.put_route(quartermaster, id, state.Route { details })
}

export mutation update(
  user: User,
  edit db: State,
  edit tx: Tx,
  id: Text,
  change: Edit<Details>,
) -> Details {
  quartermaster = quartermaster_to("edit a route", tx)
  route = db.route(user, id)
  details = change.over(route.details)
  check_details(user, db, id, details)
  db.put_route(quartermaster, id, state.Route { ..route, details })
  details
}

export mutation set_open(
  user: User,
  edit db: State,
  edit tx: Tx,
  seen: Seen<Route>,
  is_open: Bool,
) {
  quartermaster = quartermaster_to("close or reopen a route", tx)
  route = unchanged(user, db, seen)
  db.put_route(quartermaster, seen.value.id, state.Route {
    ..route,
    is_open,
    revision: tx.new_id(),
  })
}

export mutation remove(user: User, edit db: State, edit tx: Tx, seen: Seen<Route>) {
  quartermaster = quartermaster_to("remove a route", tx)
  _ = unchanged(user, db, seen)
  db.remove_route(quartermaster, seen.value.id)
}

// Returns the saved route, or refuses if it's no longer what the person was shown.
fn unchanged(user: User, db: State, seen: Seen<Route>) -> state.Route {
  route = db.route(user, seen.value.id)
  seen.check_unchanged(shown(seen.value.id, route))
  route
}

fn check_details(user: User, db: State, id: Str, details: Details) {
  db.check_standing(user, details.from, "from")
  db.check_standing(user, details.to, "to")
  if details.from == details.to {
    fail calls.invalid("Choose two different camps.", field: "to")
  }

  others = db.all_routes(user).filter(((other_id, _)) => other_id != id)
  names.check_is_free(details.name, others.map(((_, other)) => other.details.name), "route")
}
