// The dialogs in which a quartermaster adds a route, and edits one.
import editing { Draft }
import widgets/dialog
import ../../share/terrain { Terrain }
import ../../src/camp_routes { Details, Route }
import ../../src/camps { Camp }
import ./form_parts { CampSelect, Field, FormButtons }

pub view NewRouteDialog(all_camps: [Camp], on.close) {
  var draft = Draft<Details>.blank()

  <dialog.Dialog aria-label="New route" on.close={on.close()}>
    <form
      edits={edit @draft}
      key={1}
      on.submit={
        await Server.camp_routes.add(form)
        form.reset()
        on.close()
      }
    >
      <h2>"New route"</h2>
      <RouteFields route={edit @draft} all_camps={all_camps}/>
      <FormButtons accept="Add route" on.cancel={on.close()}/>
    </form>
  </dialog.Dialog>
}

pub view EditRouteDialog(route: Route, all_camps: [Camp], on.close) {
  var draft = Draft.of(route.details)

  <dialog.Dialog aria-label="Edit route" on.close={on.close()}>
    <form
      edits={edit @draft}
      key={route.id}
      on.submit={
        await Server.camp_routes.update(route.id, form)
        on.close()
      }
    >
      <h2>"Edit route"</h2>
      <RouteFields route={edit @draft} all_camps={all_camps}/>
      <FormButtons accept="Save" on.cancel={on.close()}/>
    </form>
  </dialog.Dialog>
}

view RouteFields(edit route: Draft<Details>, all_camps: [Camp]) {
  <div class="field-pair">
    <Field label="Name" value={edit @route.name} required autofocus autocomplete="off"/>
    <label>
      "Kind"
      <select value={edit @route.terrain}>
        for kind in Terrain.all { <option value={kind.name}>{kind.label}</option> }
      </select>
    </label>
  </div>
  <div class="field-pair">
    <CampSelect label="From" camp_id={edit @route.from} all_camps={all_camps}/>
    <CampSelect label="To" camp_id={edit @route.to} all_camps={all_camps}/>
  </div>
  <div>
    <label>
      "Conditions"
      <textarea value={edit @route.note} placeholder="Cross before the afternoon melt"></textarea>
    </label>
  </div>
}
