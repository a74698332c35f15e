// A field that finds one of a list by its name, and is then empty again, ready for the next.
import text_search
import widgets/combobox { Combobox, Option }

pub view Picker(label: Str, options: List<Option>, on.pick: Text) {
  var typed = ""
  live matches = options.filter(option => text_search.contains(option.label, @typed))

  <Combobox
    aria-label={label}
    placeholder="{label}…"
    text={@typed}
    options={@matches}
    mode={:auto_highlight}
    no_options="Nothing has that name."
    on.input={@typed = value}
    on.pick={
      @typed = ""
      on.pick(value.value)
    }
  >
    view row(option) { "{option.label}" }
  </Combobox>
}
