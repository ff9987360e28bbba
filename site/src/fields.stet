// Fields with their labels. If what's typed is refused, Stet puts the reason after the label,
// inside the div. People may write in Arabic, so each field takes its direction from its text.

pub view Field(label: Str, ...input) {<div><label>{label} <input dir="auto" .../></label></div>}

pub view LongField(label: Str, ...textarea) {
  <div><label>{label} <textarea dir="auto" rows="3" ...></textarea></label></div>
}

pub view Choice(label: Str, children: view(), ...select) {
  <div>
    <label>
      {label} <select required ...><option value="">"Choose…"</option> children()</select>
    </label>
  </div>
}

pub view FormButtons(label: Str, on.cancel) {
  <footer>
    <button class="primary">{label}</button>
    <button type="button" on.click={on.cancel()}>"Cancel"</button>
  </footer>
}
