// For each route, the days that would be left without it.
import fields
import extra/data_table
import ../../share/expedition { Expedition, Outlook }
import ../../src/camp_routes { Route }
import ../../src/camps { Camp }
import ./days_left { DaysBar }
import ./route_parts { RouteTitle, ends_of }
import ./wording

data Cut { route: Route, name: Text, ends: Text, days: Int, effect: Text }

Cut is fields.Fields

// The costliest routes come first, and those that are already closed come last.
fn cuts(expedition: Expedition, routes: [Route], all_camps: [Camp]) -> List<Cut> {
  now = expedition.without([])
  unsorted = routes.map(route => {
    then = expedition.without([route.id])
    Cut {
      route,
      name: route.details.name,
      ends: ends_of(route, all_camps),
      days: then.supply.days,
      effect: if route.is_open {
        loss(route, now, then, all_camps)
      } else {
        gain(route, now, expedition)
      },
    }
  })

  unsorted.sorted_by(cut => (not cut.route.is_open, cut.days))
}

fn loss(route: Route, now: Outlook, then: Outlook, all_camps: [Camp]) -> Text {
  if not now.reached.has(route.details.from) { return "It's already out of reach." }
  lost = all_camps.filter(camp => now.reached.has(camp.id) and not then.reached.has(camp.id))
  if lost.is_empty() { return "There's another way round." }
  left = "{wording.meals(then.supply.meals)} and {wording.liters(then.supply.fuel)}"
  "Cuts off {wording.camp_names(lost)}, leaving {left}."
}

fn gain(route: Route, now: Outlook, expedition: Expedition) -> Text {
  days = expedition.with_reopened(route.id).days_left()
  if days == now.supply.days { return "Reopening it would add no days." }
  "Reopening it would make {wording.days(days)}."
}

pub view CutTable(expedition: Expedition, routes: [Route], all_camps: [Camp]) {
  live days_now = expedition.days_left()
  live columns = [
    data_table.column("name", "Route", cell_class: "wrap"),
    data_table.column("days", "Days left without it", width: 300, cell_class: "card-top"),
    data_table.column("effect", "Why", sortable: false, cell_class: "wrap"),
  ]
  live rows = cuts(expedition, routes, all_camps)
  live table = data_table.table(@rows, cut => cut.route.id, @columns, is_paged: false)

  <data_table.Table
    table={@table}
    label="Days left without each route"
    empty="No routes have been recorded yet."
  >
    view cell(cut, field) {
      match field {
        "name" => <RouteTitle name={cut.name} terrain={cut.route.details.terrain} ends={cut.ends}/>
        "days" => <DaysWithout cut={cut} days_now={@days_now}/>
        else => <span class="effect">{cut.effect}</span>
      }
    }
  </data_table.Table>
}

view DaysWithout(cut: Cut, days_now: Int) {
  <div class="days-without">
    <span>
      if not cut.route.is_open {
        <span class="badge danger">"Closed"</span>
      } else if cut.days < days_now {
        <span class="badge warning">"−{(days_now - cut.days).with_commas()}"</span>
      }
    </span>
    <DaysBar days={cut.days} out_of={days_now}/>
    <b>{wording.days(cut.days)}</b>
  </div>
}
