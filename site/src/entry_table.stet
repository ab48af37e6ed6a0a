// A table of counts and loads, and the badge that says how each stands.
import fields
import time
import extra/data_table
import ../../share/supplies { Liters }
import ../../src/entry_log { Entry }
import ./wording

pub table Standing  | label: Str          | tone: Literal {
  waiting           | "Waiting"           | "warning"
  in_use            | "In use"            | "success"
  accepted          | "Accepted"          | "success"
  superseded        | "Superseded"        | ""
  before_packing_up | "Before packing up" | ""
  returned          | "Returned"          | "danger"
  corrected         | "Corrected"         | ""
  withdrawn         | "Withdrawn"         | ""
}

pub fn standing_of(entry: Entry) -> Standing {
  match entry.status {
    :waiting => :waiting
    :accepted if entry.tally.is_load() => :accepted
    :accepted if entry.period == :before_packing_up => :before_packing_up
    :accepted => if entry.is_in_use { :in_use } else { :superseded }
    :returned => :returned
    :corrected => :corrected
    :withdrawn => :withdrawn
  }
}

pub view StandingBadge(standing: Standing) {
  <span class="badge {standing.tone}">{standing.label}</span>
}

data EntryRow {
  number: Int,
  camp: Text,
  camps: List<Text>,  // that one, and then any that a load was carried to
  fate: Text?,        // what became of a load
  noun: Text,
  date: time.Date,
  meals: Int,
  fuel: Liters,
  author: Text,
  standing: Standing,
}

EntryRow is fields.Fields

fn EntryRow.new(entry: Entry) -> EntryRow {
  EntryRow {
    number: entry.number,
    camp: entry.camp,
    camps: entry.tally.ends().map(id => wording.end_name(entry, id)),
    fate: if entry.tally.is_load() { wording.kind(entry) } else { none },
    noun: entry.tally.noun(),
    date: entry.tally.date,
    meals: entry.tally.stock.meals,
    fuel: entry.tally.stock.fuel,
    author: entry.author,
    standing: standing_of(entry),
  }
}

pub view EntryTable(listed: [Entry], has_toolbar: Bool) {
  live standings =
    Standing.all.map(it => data_table.FilterOption { value: it.name, label: it.label })
  live columns = [
    data_table.column("camps", "Camp", filter: true, also_shows: ["fate"]),
    data_table.column("number", "No.", cell_class: "wide-only"),
    data_table.column("date", "Date"),
    data_table.column("meals", "Meals"),
    data_table.column("fuel", "Fuel"),
    data_table.column("author", "Handed in by", filter: true),
    data_table.column("standing", "Status", options: @standings, cell_class: "card-top"),
  ]
  live table = data_table.table(listed.map(it => EntryRow(it)), row => "{row.number}", @columns)

  if has_toolbar { <data_table.Toolbar table={@table}/> }
  <data_table.Table
    table={@table}
    label="Counts and loads"
    empty="No counts or loads have been handed in yet."
  >
    view cell(row, field) {
      match field {
        "camps" => <div class="titled">
          <div>
            <a
              class="row-link"
              href="/counts/{row.number}"
              aria-label="{row.camp}, {row.noun} {row.number}"
            >
              {row.camp}
            </a>
            if row.fate is some(fate) { <small>{fate}</small> }
          </div>
        </div>
        "date" => "{wording.day(row.date)}"
        "fuel" => "{wording.liters(row.fuel)}"
        "standing" => <StandingBadge standing={row.standing}/>
        else => "{@table.cell_text(row, field)}"
      }
    }
  </data_table.Table>
  if listed.size > 10 { <data_table.Footer table={@table}/> }
}
