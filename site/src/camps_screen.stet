// The list of camps.
import fields
import icons { Icon }
import extra/data_table
import ../../src/account
import ../../src/camps { Camp }
import ./camp_forms { NewCampDialog }
import ./layout { Shell }

data CampRow { id: Text, name: Text, directions: Text, is_base: Bool, is_standing: Bool }

CampRow is fields.Fields

fn CampRow.new(camp: Camp) -> CampRow {
  CampRow {
    id: camp.id,
    name: camp.details.name,
    directions: camp.details.directions,
    is_base: camp.is_base,
    is_standing: camp.is_standing,
  }
}

view CampsScreen() at "/camps" in Shell {
  live me = await Server.account.me()
  live all_camps = await Server.camps.list()
  live columns = [
    data_table.column("name", "Camp"),
    data_table.column("directions", "Where the cache is", sortable: false, cell_class: "wrap"),
  ]
  live table = data_table.table(
    @all_camps.map(camp => CampRow(camp)),
    row => row.id,
    @columns,
    is_paged: false,
  )
  var is_adding = false

  <title>"Camps"</title>
  <header>
    <hgroup><h1>"Camps"</h1><p>"Where the meals and the stove fuel are cached."</p></hgroup>
    if @me.is_quartermaster {
      <button class="primary" on.click={@is_adding = true}>
        <Icon name={icons.plus}/>"Add a camp"
      </button>
    }
  </header>
  <data_table.Table
    table={@table}
    label="Camps"
    empty="The quartermaster hasn't recorded any camps yet."
  >
    view cell(row, field) {
      match field {
        "name" => {
          <span class="row tight">
            <a class="row-link" href="/camps/{row.id}">{row.name}</a>
            <CampBadge is_base={row.is_base} is_standing={row.is_standing}/>
          </span>
        }
        else => "{@table.cell_text(row, field)}"
      }
    }
  </data_table.Table>
  if @is_adding {
    <NewCampDialog is_first={@all_camps.is_empty()} on.close={@is_adding = false}/>
  }
}

pub view CampBadge(is_base: Bool, is_standing: Bool) {
  if is_base { <span class="badge primary">"Base"</span> }
  if not is_standing { <span class="badge">"Packed up"</span> }
}
