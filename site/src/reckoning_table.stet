// How a camp's figure is reached: its count, each load that applies, and the result.
import fields
import time
import extra/data_table
import ../../share/supplies { Balance, Liters }
import ../../src/entry_log { Entry, Reckoning }
import ./wording

data Row { what: Text, number: Int, date: time.Date, meals: Int, fuel: Liters, is_load: Bool }

Row is fields.Fields

fn row_of(entry: Entry, camp_id: Str) -> Row {
  (tally, is_load) = (entry.tally, entry.tally.is_load())
  Balance { meals, fuel } = if is_load { tally.change_at(camp_id) } else { Balance.of(tally.stock) }
  what = if tally.camp_id == camp_id { wording.kind(entry) } else { "Carried from {entry.camp}" }
  Row { what, number: entry.number, date: tally.date, meals, fuel, is_load }
}

fn sign(row: Row, amount: Int) -> Str {
  if not row.is_load or amount == 0 { "" } else if amount < 0 { "−" } else { "+" }
}

pub view ReckoningTable(reckoning: Reckoning, camp_id: Str) {
  live columns = [
    data_table.column("what", "What", cell_class: "wrap"),
    data_table.column("date", "Date"),
    data_table.column("meals", "Meals"),
    data_table.column("fuel", "Fuel"),
  ]
  live entries = if reckoning.count is some(count) {
    [count].list() + reckoning.loads
  } else {
    reckoning.loads
  }

  live rows = @entries.map(it => row_of(it, camp_id))
  live table = data_table.table(@rows, row => "{row.number}", @columns)

  <div class="stack reckoning">
    <hgroup class="next-topic">
      <h2>"How that adds up"</h2>
      <p>
        if reckoning.count is none {
          "It has no count in use, so it starts from nothing."
        } else {
          "Its count is taken to include every load up to that day, so only later ones apply."
        }
      </p>
    </hgroup>
    <data_table.Table table={@table} label="How that adds up">
      view cell(row, field) {
        match field {
          "what" => <a class="row-link" href="/counts/{row.number}">{row.what}</a>
          "date" => "{wording.day(row.date)}"
          "meals" => "{sign(row, row.meals)}{row.meals.abs().with_commas()}"
          else => "{sign(row, row.fuel.units)}{wording.liters(row.fuel.abs())}"
        }
      }
    </data_table.Table>
    if @rows.size > 10 { <data_table.Footer table={@table}/> }
    <p class="result">
      <strong>"That leaves {wording.amounts(reckoning.balance.held())}."</strong>
      if reckoning.balance.is_short() { " It's short by {wording.shortfall(reckoning.balance)}." }
    </p>
  </div>
}
