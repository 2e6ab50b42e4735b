// Small controls that several screens share.
import editing { Draft }
import widgets/dialog
import ../../share/sectors { Sector }

// An input and its label. If what's typed is refused, Stet puts the reason after the label, inside
// the div.
pub view Field(label: Str, ...input) {<div><label>{label} <input .../></label></div>}

pub view FormButtons(submit: Str, on.cancel) {
  <footer>
    <button class="primary">{submit}</button>
    <button type="button" on.click={on.cancel()}>"Cancel"</button>
  </footer>
}

pub view TextBox(label: Str, ...textarea) {
  <div><label>{label} <textarea ...></textarea></label></div>
}

pub view SectorField(edit sector: Draft<Sector>) {
  <div>
    <label>
      "Sector"
      <select value={edit @sector} required>
        <option value="">"Choose one"</option>
        for choice in Sector.all { <option value={choice.name}>{choice.label}</option> }
      </select>
    </label>
  </div>
}

pub fn confirm_deletion(what: Str) -> Bool {
  await dialog.confirm(
    "Delete {what}?",
    detail: "This can't be undone.",
    accept: "Delete it",
    is_destructive: true,
  )
}
