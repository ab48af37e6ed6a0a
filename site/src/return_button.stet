// The button with which a quartermaster returns a count or a load, and the dialog that asks why.
import icons { Icon }
import widgets/dialog
import ../../share/supplies { Balance }
import ../../src/entry_log { Entry }
import ../../src/returning
import ./entry_card { WouldHold }
import ./form_parts { FormButtons }
import ./review_stops { returning_with, watching_entry }
import ./wording

pub view ReturnButton(entry: Entry, on.returned) {
  live watch = watching_entry(entry)
  var is_returning = false

  <button aria-label="Return {entry.tally.noun()} {entry.number}" on.click={@is_returning = true}>
    <Icon name={icons.undo_2}/>"Return"
  </button>
  if @is_returning {
    <ReturnDialog
      entry={entry}
      watch={@watch}
      on.returned={on.returned()}
      on.close={@is_returning = false}
    />
  }
}

view ReturnDialog(entry: Entry, watch: watching_entry, on.returned, on.close) {
  live if_returned = Server.returning.if_returned(entry.number)

  <dialog.Dialog aria-label="Return this {entry.tally.noun()}" on.close={on.close()}>
    if @if_returned is some(balances) {
      <ReturnForm
        entry={entry}
        watch={watch}
        balances={balances}
        on.returned={on.returned()}
        on.close={on.close()}
      />
    } else {
      <p class="muted" role="status">"Working out what that would leave…"</p>
      <button on.click={on.close()}>"Cancel"</button>
    }
  </dialog.Dialog>
}

view ReturnForm(
  entry: Entry,
  watch: watching_entry,
  balances: List<(Text, Balance)>,
  on.returned,
  on.close,
) {
  live stops = returning_with(watch, balances)

  <form
    on.submit={
      // allow(unchecked-edit): The reason starts blank, and replaces nothing.
      await @stops.send_back(form)
      await on.returned()
      on.close()
    }
  >
    <h2>"Return to {entry.author}"</h2>
    if entry.is_in_use {
      <p class="alert warning">
        "{entry.camp} will go back to the latest of its other accepted counts, if it has any."
        if entry.period == :since_packing_up { " Those from before it was packed up aren't used." }
      </p>
    }
    <ul class="holdings">
      for (camp_id, balance) in balances key camp_id {
        <WouldHold name={wording.end_name(entry, camp_id)} balance={balance}/>
      }
    </ul>
    <div>
      <label>
        "What's wrong with it?" <textarea name="reason" required autofocus></textarea>
      </label>
    </div>
    <FormButtons accept="Return it" on.cancel={on.close()}/>
  </form>
}
