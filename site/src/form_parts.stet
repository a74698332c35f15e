// What the forms share.

// An input and its label. If what's typed is refused, Stet puts the reason after the label, inside
// the div.
pub view Field(label: Str, ...input) {<div><label>{label} <input .../></label></div>}

// Keeps Enter in a field from sending its form. `on.keydown.enter` would miss Shift with Enter,
// which sends it too.
pub fn stop_enter_from_saving(event: KeyEvent) {
  if event.key == "Enter" and event.in_text_field { event.prevent_default() }
}
