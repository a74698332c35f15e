// A field that finds one of a list by its name, and is then empty again, ready for the next. Enter
// only ever picks the highlighted choice, and an empty field has none until an arrow is pressed.
import text_search
import widgets/combobox { Combobox, Option }
import ./form_parts { stop_enter_from_saving }

pub view Picker(label: Str, options: List<Option>, on.pick: Text) {
  var typed = ""
  live matches = options.filter(option => text_search.contains(option.label, @typed))

  <Combobox
    aria-label={label}
    placeholder="{label}…"
    text={@typed}
    options={@matches}
    mode={if @typed.is_blank() { :suggest } else { :auto_highlight }}
    no_options="Nothing has that name."
    on.keydown={stop_enter_from_saving(event)}
    on.input={@typed = value}
    on.pick={
      @typed = ""
      on.pick(value.value)
    }
  >
    view row(option) { "{option.label}" }
  </Combobox>
}
