// The list of camps.
import fields
import icons { Icon }
import time
import extra/data_table
import ../../share/supplies { Liters }
import ../../src/account
import ../../src/camps { Camp }
import ./camp_forms { NewCampDialog }
import ./camp_holding { known_holding }
import ./layout { Shell }
import ./today
import ./wording

data CampRow { camp: Camp, name: Text, meals: Int?, fuel: Liters?, counted_on: time.Date? }

CampRow is fields.Fields

fn CampRow.new(camp: Camp) -> CampRow {
  held = known_holding(camp)
  CampRow {
    camp,
    name: camp.details.name,
    meals: held?.meals,
    fuel: held?.fuel,
    counted_on: camp.in_use?.date,
  }
}

view CampsScreen() at "/camps" in Shell {
  live me = await Server.account.me()
  live all_camps = await Server.camps.list()
  var is_adding = false

  <title>"Camps"</title>
  <header>
    <hgroup><h1>"Camps"</h1><p>"Where the meals and the stove fuel are cached."</p></hgroup>
    if @me.is_quartermaster {
      <button class="primary" on.click={@is_adding = true}>
        <Icon name={icons.plus}/>"Add a camp"
      </button>
    }
  </header>
  <CampTable all_camps={@all_camps}/>
  if @is_adding {
    <NewCampDialog all_camps={@all_camps} on.close={@is_adding = false}/>
  }
}

view CampTable(all_camps: [Camp]) {
  live columns = [
    data_table.column("name", "Camp", cell_class: "wrap"),
    data_table.column("meals", "Meals"),
    data_table.column("fuel", "Fuel"),
    data_table.column("counted_on", "Counted"),
  ]
  live rows = all_camps.map(camp => CampRow(camp))
  live table = data_table.table(@rows, row => row.camp.id, @columns, is_paged: false)

  <data_table.Table
    table={@table}
    label="Camps"
    empty="The quartermaster hasn't recorded any camps yet."
  >
    view cell(row, field) {
      match (field, row.camp.in_use) {
        ("name", _) => <CampTitle camp={row.camp}/>
        ("meals", _) if row.meals is some(meals) => "{meals.with_commas()}"
        ("fuel", _) if row.fuel is some(fuel) => "{wording.liters(fuel)}"
        ("counted_on", some(tally)) => <CountAge counted_on={tally.date}/>
        ("counted_on", none) if row.camp.was_packed_up => <span class="status">
          "None since packing up"
        </span>
        ("counted_on", none) => <span class="status">"No accepted count"</span>
        else => "–"
      }
    }
  </data_table.Table>
}

view CampTitle(camp: Camp) {
  <div class="titled">
    <div>
      <span class="row tight">
        <a class="row-link" href="/camps/{camp.id}"><strong>{camp.details.name}</strong></a>
        <CampBadge camp={camp}/>
      </span>
      <small class="typed">{camp.details.directions}</small>
    </div>
  </div>
}

view CountAge(counted_on: time.Date) {
  <span class="status {if today.is_long_ago(counted_on) { "warning" } else { "success" }}">
    {wording.age(today.days_since(counted_on))}
  </span>
}

pub view CampBadge(camp: Camp) {
  if camp.is_base { <span class="badge primary">"Base"</span> }
  if not camp.is_standing { <span class="badge">"Packed up"</span> }
  if camp.balance.is_short() { <span class="badge warning">"Short"</span> }
}
