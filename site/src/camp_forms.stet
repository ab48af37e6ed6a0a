// The dialogs in which a quartermaster adds a camp, and edits one.
import editing { Draft }
import widgets/dialog
import ../../share/sketch { free_spot }
import ../../src/camps { Camp, Details }
import ./form_parts { Field, FormButtons }
import ./spot_picker { SpotPicker }

pub view NewCampDialog(all_camps: [Camp], on.close) {
  live taken = all_camps.map(camp => camp.details.spot)
  var draft = Draft<Details>.blank().preset((edit new) => new.spot.set(free_spot(@taken)))

  <dialog.Dialog class="roomy" aria-label="New camp" on.close={on.close()}>
    <form
      edits={edit @draft}
      key={1}
      on.submit={
        _ = await Server.camps.add(form)
        form.reset()
        on.close()
      }
    >
      <h2>"New camp"</h2>
      if all_camps.is_empty() { <p class="muted">"The first camp becomes base."</p> }
      <CampFields camp={edit @draft} others={all_camps}/>
      <FormButtons accept="Add camp" on.cancel={on.close()}/>
    </form>
  </dialog.Dialog>
}

pub view EditCampDialog(camp: Camp, all_camps: [Camp], on.close) {
  var draft = Draft.of(camp.details)

  <dialog.Dialog class="roomy" aria-label="Edit camp" on.close={on.close()}>
    <form
      edits={edit @draft}
      key={camp.id}
      on.submit={
        await Server.camps.update(camp.id, form)
        on.close()
      }
    >
      <h2>"Edit camp"</h2>
      <CampFields camp={edit @draft} others={all_camps.filter(it => it.id != camp.id)}/>
      <FormButtons accept="Save" on.cancel={on.close()}/>
    </form>
  </dialog.Dialog>
}

view CampFields(edit camp: Draft<Details>, others: [Camp]) {
  <Field label="Name" value={edit @camp.name} required autofocus autocomplete="off"/>
  <div>
    <label>
      "Where the cache is"
      <textarea
        value={edit @camp.directions}
        placeholder="Blue barrels behind the big boulder"
      ></textarea>
    </label>
  </div>
  <SpotPicker name={@camp.name.text()} spot={edit @camp.spot} others={others}/>
}
