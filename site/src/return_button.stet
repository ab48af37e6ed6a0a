// The button with which a quartermaster returns a count, and the dialog that asks why.
import icons { Icon }
import widgets/dialog
import ../../src/counts { Count }
import ../../src/reviewing
import ./form_parts { FormButtons }

pub view ReturnButton(count: Count) {
  // The count as it was when the dialog opened, since it may be accepted while they're typing.
  var returning: Count? = none

  <button aria-label="Return count {count.number}" on.click={@returning = count}>
    <Icon name={icons.undo_2}/>"Return"
  </button>
  if @returning is some(seen) {
    <ReturnDialog count={seen} on.close={@returning = none}/>
  }
}

view ReturnDialog(count: Count, on.close) {
  <dialog.Dialog aria-label="Return this count" on.close={on.close()}>
    <form
      on.submit={
        await Server.reviewing.send_back(count.number, count.status is :accepted, form)
        on.close()
      }
    >
      <h2>"Return to {count.author}"</h2>
      if count.is_in_use {
        <p class="alert warning">
          "{count.camp} will go back to the latest of its other accepted counts, if it has any."
        </p>
      }
      <div>
        <label>
          "What's wrong with it?" <textarea name="reason" required autofocus></textarea>
        </label>
      </div>
      <FormButtons accept="Return it" on.cancel={on.close()}/>
    </form>
  </dialog.Dialog>
}
