// The button with which a quartermaster returns a count, and the dialog that asks why.
import calls { Seen }
import icons { Icon }
import widgets/dialog
import ../../src/counts { Entry }
import ../../src/reviewing
import ./form_parts { FormButtons }

pub view ReturnButton(entry: Entry) {
  live decision = calls.deciding_on(entry)
  var is_returning = false

  <button aria-label="Return {entry.tally.noun()} {entry.number}" on.click={@is_returning = true}>
    <Icon name={icons.undo_2}/>"Return"
  </button>
  if @is_returning {
    <ReturnDialog entry={entry} seen={@decision.seen} on.close={@is_returning = false}/>
  }
}

view ReturnDialog(entry: Entry, seen: Seen<Entry>, on.close) {
  <dialog.Dialog aria-label="Return this {entry.tally.noun()}" on.close={on.close()}>
    <form
      on.submit={
        await Server.reviewing.send_back(seen, form)
        on.close()
      }
    >
      <h2>"Return to {entry.author}"</h2>
      if entry.is_in_use {
        <p class="alert warning">
          "{entry.camp} will go back to the latest of its other accepted counts, if it has any."
          if entry.period == :since_packing_up {
            " Those from before it was packed up aren't used."
          }
        </p>
      }
      <div>
        <label>
          "What's wrong with it?" <textarea name="reason" required autofocus></textarea>
        </label>
      </div>
      <FormButtons accept="Return it" on.cancel={on.close()}/>
    </form>
  </dialog.Dialog>
}
