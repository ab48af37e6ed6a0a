// For each route, the days that would be left without it.
import fields
import extra/data_table
import ../../share/cuts { Cut }
import ../../share/expedition { Expedition }
import ../../src/camp_routes { Route }
import ../../src/camps { Camp }
import ./days_left { DaysBar }
import ./route_parts { RouteTitle, ends_of }
import ./wording

data Row { route: Route, name: Text, ends: Text, days: Int, effect: Text }

Row is fields.Fields

fn row_of(cut: Cut, days_now: Int, routes: [Route], all_camps: [Camp]) -> Row {
  route = routes.first_where(it => it.id == cut.way.route_id)
    else panic("an overview's expedition has the same routes as it does")
  Row {
    route,
    name: route.details.name,
    ends: ends_of(route, all_camps),
    days: cut.left.days,
    effect: explain(cut, days_now, all_camps),
  }
}

fn explain(cut: Cut, days_now: Int, all_camps: [Camp]) -> Text {
  match cut.effect {
    :closed(days) if days == days_now => "Reopening it would add no days."
    :closed(days) => "Reopening it would make {wording.days(days)}."
    :out_of_reach => "It's already out of reach."
    :another_way_round => "There's another way round."
    :cuts_off(camp_ids) => {
      lost = all_camps.filter(camp => camp_ids.has(camp.id))
      left = "{wording.meals(cut.left.meals)} and {wording.liters(cut.left.fuel)}"
      "Cuts off {wording.camp_names(lost)}, leaving {left}."
    }
  }
}

pub view CutTable(expedition: Expedition, routes: [Route], all_camps: [Camp]) {
  live days_now = expedition.days_left()
  live columns = [
    data_table.column("name", "Route", cell_class: "wrap"),
    data_table.column("days", "Days left without it", width: 300, cell_class: "card-top"),
    data_table.column("effect", "Why", sortable: false, cell_class: "wrap"),
  ]
  live rows = cuts.of_each_route(expedition).map(cut => row_of(cut, @days_now, routes, all_camps))
  live table = data_table.table(@rows, row => row.route.id, @columns, is_paged: false)

  <data_table.Table
    table={@table}
    label="Days left without each route"
    empty="No routes have been recorded yet."
  >
    view cell(row, field) {
      match field {
        "name" => <RouteTitle name={row.name} terrain={row.route.details.terrain} ends={row.ends}/>
        "days" => <DaysWithout row={row} days_now={@days_now}/>
        else => <span class="effect">{row.effect}</span>
      }
    }
  </data_table.Table>
}

view DaysWithout(row: Row, days_now: Int) {
  <div class="days-without">
    <span>
      if not row.route.is_open {
        <span class="badge danger">"Closed"</span>
      } else if row.days < days_now {
        <span class="badge warning">"−{(days_now - row.days).with_commas()}"</span>
      }
    </span>
    <DaysBar days={row.days} out_of={days_now}/>
    <b>{wording.days(row.days)}</b>
  </div>
}
