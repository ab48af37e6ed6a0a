// What the forms share.
import editing { Draft }
import ../../src/camps { Camp }

// An input and its label. If what's typed is refused, Stet puts the reason after the label, inside
// the div.
pub view Field(label: Str, ...input) {<div><label>{label} <input .../></label></div>}

pub view FormButtons(accept: Str, on.cancel) {
  <footer>
    <button type="button" on.click={on.cancel()}>"Cancel"</button>
    <button class="primary">{accept}</button>
  </footer>
}

pub view CampSelect(label: Str, edit camp_id: Draft<Text>, all_camps: [Camp]) {
  <div>
    <label>
      {label}
      <select value={edit @camp_id} required>
        <option value="">"Choose a camp"</option>
        for camp in all_camps if camp.is_standing {
          <option value={camp.id}>{camp.details.name}</option>
        }
      </select>
    </label>
  </div>
}
