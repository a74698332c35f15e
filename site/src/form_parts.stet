// What the forms share.
import icons { Icon }

// An input and its label. If what's typed is refused, Stet puts the reason after the label, inside
// the div.
pub view Field(label: Str, ...input) {<div><label>{label} <input .../></label></div>}

// A line in a `form-lines` list: a quantity, its name as `children` draws it, and a button that
// removes the line. The other attributes go to the quantity's input.
pub view QuantityLine(name: Str, children: view(), on.remove, ...input) {
  <li>
    <div><input type="number" min="1" .../></div>
    children()
    <button type="button" class="icon ghost" aria-label="Remove {name}" on.click={on.remove()}>
      <Icon name={icons.x}/>
    </button>
  </li>
}

// Keeps Enter in a field from sending its form. `on.keydown.enter` would miss Shift with Enter,
// which sends it too.
pub fn stop_enter_from_saving(event: KeyEvent) {
  if event.key == "Enter" and event.in_text_field { event.prevent_default() }
}
