// The form for a booking. It asks the server what's free as it's filled in, but only saving
// decides.
import calls
import editing { Draft }
import text_search
import widgets/combobox { Combobox, Option }
import ../../src/booking { ClientName }
import ../../src/order { Item, Items, Order, Snapshot }
import ../../src/quotes { Choices, Most, Quote, SetChoice }
import ./form_parts { Field, QuantityLine }
import ./picker { Picker }

// `saved` is none for a new booking.
pub view OrderFields(edit order: Draft<Order>, choices: Choices, saved: Snapshot? = none) {
  live is_out = saved?.stage == :out
  live latest = Server.quotes.quote(@order.terms.value(), saved?.id)
  live kept = calls.keep_previous(@latest)
  live quote = @kept.value else none

  <div class="pair">
    <Field label="Pickup" type="date" value={edit @order.terms.pickup} disabled={@is_out} required/>
    <Field label="Return" type="date" value={edit @order.terms.due} required/>
  </div>
  if not @is_out {
    <ItemFields items={edit @order.terms.items} sets={choices.sets} most={@quote?.most else []}/>
  }
  if @quote is some(quote) {
    <Verdict quote={quote} aria-busy={@kept.is_stale}/>
  }
  <ClientField client={edit @order.client} known={choices.clients}/>
  <label>
    "Note"
    <textarea value={edit @order.note} placeholder="Venue, time of pickup…"></textarea>
  </label>
  <small class="muted">"Other caterers never see the client or the note."</small>
}

view ItemFields(edit items: Draft<Items>, sets: List<SetChoice>, most: List<Most>) {
  live unused =
    sets.filter(set => not set.is_retired and not @items.any(item => item.set_id.text() == set.id))

  <ul class="form-lines">
    for i, item in @items {
      name = sets.first_where(set => set.id == item.set_id.text())?.name else "Unknown set"
      <QuantityLine
        name={name}
        aria-label="How many of {name}"
        value={edit @items[i].quantity}
        required
        autofocus
        on.remove={_ = @items.remove(i)}
      >
        <div>
          <strong>{name}</strong>
          if most.first_where(it => it.set_id == item.set_id.text()) is some(limit) {
            <small
              class={if (item.quantity.value() else 0) > limit.sets { "danger" } else { "muted" }}
            >
              "Up to {limit.sets}, limited by {limit.part}"
            </small>
          }
        </div>
      </QuantityLine>
    }
  </ul>
  <Picker
    label="Add a set"
    options={@unused.map(set => Option { value: set.id, label: set.name })}
    on.pick={@items.push(Draft.of(Item { set_id: value, quantity: 1 }))}
  />
}

view Verdict(quote: Quote, ...div) {
  live is_refused = not quote.problems.is_empty()

  <div
    role="status"
    class="alert verdict"
    class.success={not @is_refused and quote.warnings.is_empty()}
    class.warning={not @is_refused and not quote.warnings.is_empty()}
    class.danger={@is_refused}
    ...
  >
    if @is_refused {
      for problem in quote.problems { <p>{problem}</p> }
    } else if quote.warnings.is_empty() {
      <p>"Every part is free from pickup through washing."</p>
    } else {
      <p>"This can be saved, but there won't be enough for this booking and the others."</p>
      for warning in quote.warnings { <p>{warning}</p> }
    }
    if quote.loses_turn and not @is_refused {
      <p>
        "Adding days or pieces puts the whole booking last in turn, should anything run short. A second booking for the extra would leave this one its place."
      </p>
    }
  </div>
}

view ClientField(edit client: Draft<ClientName>, known: List<Text>) {
  live matches =
    known.filter(name => name != @client.text() and text_search.contains(name, @client.text()))

  <div class="labeled">
    <label for="client">"Client"</label>
    <Combobox
      id="client"
      form-part={edit @client}
      text={@client.text()}
      options={@matches[..min(@matches.size, 8)]}
      on.input={editing.enter(edit @client, value)}
      on.pick={editing.enter(edit @client, value)}
    >
      view row(name) { "{name}" }
    </Combobox>
  </div>
}
