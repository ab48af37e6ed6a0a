// The forms in which a member hands in a count, and corrects one.
import editing { Draft }
import router
import widgets/toasts
import ../../share/calendar { date_in_patagonia }
import ../../share/tallies { Tally }
import ../../src/camps { Camp }
import ../../src/counts
import ../../src/handing_in
import ./entry_card { Verdict }
import ./form_parts { CampSelect, Field, FormButtons }
import ./layout { Shell }

view HandInScreen(camp: Text = "") at "/hand-in" in Shell {
  live all_camps = await Server.camps.list()
  var draft = Draft<Tally>.blank().preset((edit new) => new.camp_id.set(camp))

  <title>"Hand in a count"</title>
  <div class="stack sheet">
    <hgroup>
      <h1>"Hand in a count"</h1>
      <p>"Enter all that was left at one camp. It's used once the quartermaster accepts it."</p>
    </hgroup>
    if @all_camps.is_empty() {
      <p class="empty">"The quartermaster has to record a camp before it can be counted."</p>
    } else {
      <form
        class="card"
        edits={edit @draft}
        key={camp}
        on.submit={
          number = await Server.handing_in.hand_in(form)
          form.reset()
          show_handed_in(number)
        }
      >
        <TallyFields tally={edit @draft} all_camps={@all_camps}/>
        <footer><button class="primary">"Hand in"</button></footer>
      </form>
    }
  </div>
}

view CorrectionScreen(number: Int) at "/counts/{number}/correct" in Shell {
  live all_camps = await Server.camps.list()
  live earlier = await Server.counts.one(number)

  // allow(unchecked-edit): What a count says never changes, and this form adds a new one.
  var draft = Draft.of(@earlier.tally)

  <title>"Correct count {number}"</title>
  <div class="stack sheet">
    <hgroup>
      <h1>"Correct count {number}"</h1>
      <p>"This goes to the quartermaster as a new count. The old one stays in the log."</p>
    </hgroup>
    if @earlier.review is some(review) { <Verdict review={review}/> }
    <form
      class="card"
      edits={edit @draft}
      key={number}
      on.submit={show_handed_in(await Server.handing_in.correct(number, form))}
    >
      <TallyFields tally={edit @draft} all_camps={@all_camps}/>
      <FormButtons accept="Hand in" on.cancel={router.push("/counts/{number}")}/>
    </form>
  </div>
}

action show_handed_in(number: Int) {
  toasts.show("Count {number} is with the quartermaster.", kind: :success)
  router.push("/counts/{number}")
}

// The date starts blank. If it started as today, an old count could pass for the latest by an
// oversight.
view TallyFields(edit tally: Draft<Tally>, all_camps: [Camp]) {
  <CampSelect label="Camp" camp_id={edit @tally.camp_id} all_camps={all_camps}/>
  <div>
    <Field label="Counted on" type="date" value={edit @tally.date} required/>
    <p class="row tight hint">
      "The day you were at the camp, and not the day you got back."
      <button type="button" class="link" on.click={@tally.date.set(date_in_patagonia(Clock.now()))}>
        "It was today"
      </button>
    </p>
  </div>
  <div class="field-pair">
    <Field
      label="Meals"
      inputmode="numeric"
      value={edit @tally.stock.meals}
      required
      autocomplete="off"
    />
    <Field
      label="Stove fuel, in liters"
      type="number"
      step="any"
      value={edit @tally.stock.fuel}
      required
    />
  </div>
  <div>
    <label>
      "Note"
      <textarea
        value={edit @tally.note}
        placeholder="Anything spoiled, moved or uncertain"
      ></textarea>
    </label>
  </div>
}
