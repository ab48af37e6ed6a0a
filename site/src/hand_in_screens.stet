// The forms in which a member hands in a count or a load, and corrects one.
import editing { Draft }
import router
import widgets/toasts
import ../../share/calendar { date_in_patagonia }
import ../../share/tallies { Kind, Tally }
import ../../src/camps { Camp }
import ../../src/entry_log
import ../../src/handing_in
import ./entry_card { Verdict }
import ./form_parts { CampSelect, Field, FormButtons }
import ./layout { Shell }
import ./wording

view HandInScreen(camp: Text = "") at "/hand-in" in Shell {
  live all_camps = await Server.camps.list()

  <title>"Hand in a count"</title>
  <div class="stack sheet">
    <hgroup>
      <h1>"Hand in a count"</h1>
      <p>"Enter all that was left at one camp. It's used once the quartermaster accepts it."</p>
    </hgroup>
    if @all_camps.is_empty() {
      <p class="empty">"The quartermaster has to record a camp before it can be counted."</p>
    } else {
      <NewEntryForm camp={camp} kind={:count} all_camps={@all_camps}/>
    }
  </div>
}

view HandInLoadScreen(camp: Text = "") at "/hand-in/load" in Shell {
  live all_camps = await Server.camps.list()

  <title>"Hand in a load"</title>
  <div class="stack sheet">
    <hgroup>
      <h1>"Hand in a load"</h1>
      <p>
        "Enter what was carried from one camp to another, or was eaten, burned or lost. It's used once the quartermaster accepts it."
      </p>
    </hgroup>
    if @all_camps.is_empty() {
      <p class="empty">"The quartermaster has to record a camp before a load can leave it."</p>
    } else {
      <NewEntryForm camp={camp} kind={:carried("")} all_camps={@all_camps}/>
    }
  </div>
}

view NewEntryForm(camp: Str, kind: Kind, all_camps: [Camp]) {
  var draft = Draft<Tally>.blank().preset((edit new) => {
    new.camp_id.set(camp)
    new.kind.set(kind)
  })

  <form
    class="card"
    edits={edit @draft}
    key={camp}
    on.submit={
      number = await Server.handing_in.hand_in(form)
      form.reset()
      show_handed_in(number, kind)
    }
  >
    <TallyFields tally={edit @draft} is_load={kind is not :count} all_camps={all_camps}/>
    <footer><button class="primary">"Hand in"</button></footer>
  </form>
}

view CorrectionScreen(number: Int) at "/counts/{number}/correct" in Shell {
  live all_camps = await Server.camps.list()
  live earlier = await Server.entry_log.one(number)

  // allow(unchecked-edit): What an entry says never changes, and this form adds a new one.
  var draft = Draft.of(@earlier.tally)

  <title>"Correct {@earlier.tally.noun()} {number}"</title>
  <div class="stack sheet">
    <hgroup>
      <h1>"Correct {@earlier.tally.noun()} {number}"</h1>
      <p>
        "This goes to the quartermaster as a new {@earlier.tally.noun()}. The old one stays in the log."
      </p>
    </hgroup>
    if @earlier.review is some(review) { <Verdict review={review}/> }
    <form
      class="card"
      edits={edit @draft}
      key={number}
      on.submit={show_handed_in(await Server.handing_in.correct(number, form), @earlier.tally.kind)}
    >
      <TallyFields tally={edit @draft} is_load={@earlier.tally.is_load()} all_camps={@all_camps}/>
      <FormButtons accept="Hand in" on.cancel={router.push("/counts/{number}")}/>
    </form>
  </div>
}

action show_handed_in(number: Int, kind: Kind) {
  toasts.show("{wording.title(kind, number)} is with the quartermaster.", kind: :success)
  router.push("/counts/{number}")
}

// The date starts blank. If it started as today, an old count could pass for the latest by an
// oversight.
view TallyFields(edit tally: Draft<Tally>, is_load: Bool, all_camps: [Camp]) {
  if is_load {
    <LoadEnds tally={edit @tally} all_camps={all_camps}/>
  } else {
    <CampSelect label="Camp" camp_id={edit @tally.camp_id} all_camps={all_camps}/>
  }
  <div>
    <Field
      label={if is_load { "Date" } else { "Counted on" }}
      type="date"
      value={edit @tally.date}
      required
    />
    <p class="row tight hint">
      if is_load {
        "The day it left the camp, or was used up."
      } else {
        "The day you were at the camp, and not the day you got back."
      }
      <button type="button" class="link" on.click={@tally.date.set(date_in_patagonia(Clock.now()))}>
        "It was today"
      </button>
    </p>
    <p class="hint">
      if is_load {
        "It won't change a camp whose count in use is from that day or later."
      } else {
        "A count is taken to include every load of its own day, so enter what was left after them."
      }
    </p>
  </div>
  <div class="field-pair">
    <Field
      label="Meals"
      inputmode="numeric"
      value={edit @tally.stock.meals}
      required
      autocomplete="off"
    />
    <Field
      label="Stove fuel, in liters"
      type="number"
      step="any"
      value={edit @tally.stock.fuel}
      required
    />
  </div>
  <div>
    <label>
      "Note"
      <textarea
        value={edit @tally.note}
        placeholder={
          if is_load {
            "Who took it, or what became of it"
          } else {
            "Anything spoiled, moved or uncertain"
          }
        }
      ></textarea>
    </label>
  </div>
}

view LoadEnds(edit tally: Draft<Tally>, all_camps: [Camp]) {
  <div>
    <label>
      "What happened"
      <select value={edit @tally.kind}>
        <option value="carried">"Carried to another camp"</option>
        <option value="used_up">"Used up: eaten, burned or lost"</option>
      </select>
    </label>
  </div>
  <div class="field-pair">
    <CampSelect label="From" camp_id={edit @tally.camp_id} all_camps={all_camps}/>
    if @tally.kind.carried.is_on() {
      <CampSelect label="To" camp_id={edit @tally.kind.carried} all_camps={all_camps}/>
    }
  </div>
}
