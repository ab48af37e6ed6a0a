// The list of routes, where a quartermaster closes and reopens them.
import calls
import fields
import icons { Icon }
import extra/data_table
import widgets/dialog
import widgets/menus
import ../../src/account
import ../../src/camp_routes { Route }
import ../../src/camps { Camp }
import ./layout { Shell }
import ./route_forms { EditRouteDialog, NewRouteDialog }
import ./route_parts { RouteTitle, ends_of }

data RouteRow { route: Route, name: Text, ends: Text, note: Text, is_open: Bool }

RouteRow is fields.Fields

fn RouteRow.new(route: Route, all_camps: [Camp]) -> RouteRow {
  RouteRow {
    route,
    name: route.details.name,
    ends: ends_of(route, all_camps),
    note: route.details.note,
    is_open: route.is_open,
  }
}

view RoutesScreen() at "/routes" in Shell {
  live me = await Server.account.me()
  live routes = await Server.camp_routes.list()
  live all_camps = await Server.camps.list()
  live can_add = @all_camps.count(camp => camp.is_standing) >= 2
  var is_adding = false
  var editing_id: Text? = none

  <title>"Routes"</title>
  <header>
    <hgroup>
      <h1>"Routes"</h1>
      <p>"A closed route is left out of every figure until it's reopened."</p>
    </hgroup>
    if @me.is_quartermaster and @can_add {
      <button class="primary" on.click={@is_adding = true}>
        <Icon name={icons.plus}/>"Add a route"
      </button>
    }
  </header>
  if @can_add {
    <RouteTable
      rows={@routes.map(route => RouteRow(route, @all_camps))}
      may_change={@me.is_quartermaster}
      on.edit={@editing_id = value}
    />
  } else {
    <p class="empty">"A route joins two camps, so those have to be recorded first."</p>
  }
  if @is_adding {
    <NewRouteDialog all_camps={@all_camps} on.close={@is_adding = false}/>
  }
  if @routes.first_where(route => route.id == @editing_id) is some(route) {
    <EditRouteDialog route={route} all_camps={@all_camps} on.close={@editing_id = none}/>
  }
}

fn columns_for(has_notes: Bool, may_change: Bool) -> List<data_table.Column> {
  var columns: List<data_table.Column> = [data_table.column("name", "Route", cell_class: "wrap")]
  if has_notes {
    columns.push(data_table.column("note", "Conditions", sortable: false, cell_class: "wrap"))
  }

  columns.push(data_table.column("is_open", "State", cell_class: "card-top"))
  if may_change {
    columns.push(data_table.actions_column("Change", width: 150))
  }

  columns
}

view RouteTable(rows: List<RouteRow>, may_change: Bool, on.edit: Text) {
  live columns = columns_for(rows.any(row => not row.note.is_blank()), may_change)
  live table = data_table.table(rows, row => row.route.id, @columns, is_paged: false)

  <data_table.Table table={@table} label="Routes" empty="No routes have been recorded yet.">
    view cell(row, field) {
      match field {
        "name" => <RouteTitle name={row.name} terrain={row.route.details.terrain} ends={row.ends}/>
        "is_open" if row.is_open => <span class="status success">"Open"</span>
        "is_open" => <span class="status danger">"Closed"</span>
        "actions" => <RouteButtons route={row.route} on.edit={on.edit(row.route.id)}/>
        else => "{@table.cell_text(row, field)}"
      }
    }
  </data_table.Table>
}

view RouteButtons(route: Route, on.edit) {
  live decision = calls.deciding_on(route)
  live name = route.details.name
  live verb = if route.is_open { "Close" } else { "Reopen" }

  fn remove() {
    detail = "If it may open again, close it instead."
    if await dialog.confirm(
      "Remove {@name}?",
      detail: detail,
      accept: "Remove route",
      is_destructive: true,
    ) {
      await Server.camp_routes.remove(@decision.seen)
    }
  }

  <div class="row-buttons">
    <button
      class="small"
      aria-label="{@verb} {@name}"
      on.click={await Server.camp_routes.set_open(@decision.seen, not route.is_open)}
    >
      {@verb}
    </button>
    <menus.Menu class="ghost icon small" aria-label="More for {@name}">
      view label() { <Icon name={icons.ellipsis}/> }
      <menus.MenuItem on.click={on.edit()}>"Edit"</menus.MenuItem>
      <menus.MenuItem on.click={await remove()}>"Remove"</menus.MenuItem>
    </menus.Menu>
  </div>
}
