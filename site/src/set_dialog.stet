// The form that adds a set to the catalog, or changes one.
import editing { Draft }
import widgets/combobox { Option }
import widgets/dialog
import ../../src/catalog { CatalogRow, SetDetails }
import ../../src/equipment { Portion }
import ../../src/stock { StockRow }
import ./form_parts { Field, QuantityLine }
import ./picker { Picker }

pub view SetDialog(saved: CatalogRow?, parts: List<StockRow>, on.close) {
  var draft = Draft.of(copy saved?.details)
  live unused =
    parts.filter(part => not @draft.contents.any(portion => portion.part_id.text() == part.id))

  <dialog.Sheet side={:right} aria-label="Set" on.close={on.close()}>
    <form
      edits={edit @draft}
      key={saved?.id else ""}
      on.submit={
        if saved is some(set) {
          await Server.catalog.update(set.id, form)
        } else {
          _ = await Server.catalog.add(form)
        }
        await on.close()
      }
    >
      <h2>
        if saved is none { "New set" } else { "Edit set" }
      </h2>
      <div class="pair">
        <Field label="Name" value={edit @draft.name} required autofocus/>
        <Field label="Category" value={edit @draft.category} required/>
      </div>
      <h3>"One set is made of"</h3>
      <ul class="form-lines">
        for i, portion in @draft.contents {
          name =
            parts.first_where(part => part.id == portion.part_id.text())?.name else "Unknown part"
          <QuantityLine
            name={name}
            aria-label="Pieces of {name}"
            value={edit @draft.contents[i].count}
            on.remove={_ = @draft.contents.remove(i)}
          >
            <span>{name}</span>
          </QuantityLine>
        }
      </ul>
      <Picker
        label="Add a part"
        options={@unused.map(part => Option { value: part.id, label: part.name })}
        on.pick={@draft.contents.push(Draft.of(Portion { part_id: value, count: 1 }))}
      />
      if saved is not none {
        <label>
          <input type="checkbox" checked={edit @draft.is_retired}/>"Retired, so nobody can book it"
        </label>
        <p class="muted">
          "Bookings that are already made keep the parts that they were promised."
        </p>
      }
      <footer>
        <button type="button" on.click={on.close()}>"Cancel"</button>
        <button class="primary">"Save"</button>
      </footer>
    </form>
  </dialog.Sheet>
}
