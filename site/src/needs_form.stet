// The dialog in which a quartermaster sets what the party uses in a day.
import editing { Draft }
import widgets/dialog
import ../../share/supplies { Needs }
import ../../src/outlook
import ./form_parts { Field, FormButtons }

pub view NeedsDialog(needs: Needs?, on.close) {
  var draft = Draft.of(needs)

  <dialog.Dialog aria-label="Daily needs" on.close={on.close()}>
    <form
      edits={edit @draft}
      key={1}
      on.submit={
        await Server.outlook.set_needs(form)
        on.close()
      }
    >
      <h2>"Daily needs"</h2>
      <p class="muted">
        "These are for the whole party, so four people who eat three times a day need 12 meals."
      </p>
      <div class="field-pair">
        <Field
          label="Meals a day"
          inputmode="numeric"
          value={edit @draft.meals}
          required
          autofocus
        />
        <Field
          label="Liters of fuel a day"
          type="number"
          step="any"
          value={edit @draft.fuel}
          required
        />
      </div>
      <FormButtons accept="Save" on.cancel={on.close()}/>
    </form>
  </dialog.Dialog>
}
