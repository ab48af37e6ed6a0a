// The dialogs in which a quartermaster adds a camp, and edits one.
import editing { Draft }
import widgets/dialog
import ../../src/camps { Camp, Details }
import ./form_parts { Field, FormButtons }

pub view NewCampDialog(is_first: Bool, on.close) {
  var draft = Draft<Details>.blank()

  <dialog.Dialog aria-label="New camp" on.close={on.close()}>
    <form
      edits={edit @draft}
      key={1}
      on.submit={
        _ = await Server.camps.add(form)
        form.reset()
        on.close()
      }
    >
      <h2>"New camp"</h2>
      if is_first { <p class="muted">"The first camp becomes base."</p> }
      <CampFields camp={edit @draft}/>
      <FormButtons accept="Add camp" on.cancel={on.close()}/>
    </form>
  </dialog.Dialog>
}

pub view EditCampDialog(camp: Camp, on.close) {
  var draft = Draft.of(camp.details)

  <dialog.Dialog aria-label="Edit camp" on.close={on.close()}>
    <form
      edits={edit @draft}
      key={camp.id}
      on.submit={
        await Server.camps.update(camp.id, form)
        on.close()
      }
    >
      <h2>"Edit camp"</h2>
      <CampFields camp={edit @draft}/>
      <FormButtons accept="Save" on.cancel={on.close()}/>
    </form>
  </dialog.Dialog>
}

view CampFields(edit camp: Draft<Details>) {
  <Field label="Name" value={edit @camp.name} required autofocus autocomplete="off"/>
  <div>
    <label>
      "Where the cache is"
      <textarea
        value={edit @camp.directions}
        placeholder="Blue barrels behind the big boulder"
      ></textarea>
    </label>
  </div>
}
