// One part: where its pieces are, how they got there, and forms to correct either.
import editing { Draft }
import locale
import widgets/toasts
import ../../src/counts { Counts }
import ../../src/stock { Correction, PartDetails, PastMove }
import ./counts_bar { CountsBar }
import ./form_parts { Field }
import ./shell { Shell }

view PartScreen(id: Text) at "/stock/{id}" in Shell {
  live part = await Server.stock.one(id)

  <title>{@part.details.name}</title>
  <hgroup>
    <h1>{@part.details.name}</h1>
    <p><a href="/stock">"All stock"</a></p>
  </hgroup>
  <Places counts={@part.counts}/>
  <CountsBar counts={@part.counts}/>
  <div class="columns">
    <section>
      <h2>"Correct the count"</h2>
      <CorrectionForm id={id} corrections={@part.corrections}/>
    </section>
    <section>
      <h2>"Details"</h2>
      <DetailsForm id={id} details={@part.details}/>
    </section>
    <section>
      <h2>"Latest moves"</h2>
      if @part.history.is_empty() { <p class="muted">"No pieces have been bought yet."</p> }
      <ul class="list history">
        for move in @part.history { <MoveRow move={move}/> }
      </ul>
    </section>
  </div>
}

view Places(counts: Counts) {
  <dl class="stats places">
    <div><dt>"Owned"</dt><dd>"{counts.owned}"</dd></div>
    <div class="place-shelved"><dt>"Shelved"</dt><dd>"{counts.shelved}"</dd></div>
    <div class="place-out"><dt>"Out"</dt><dd>"{counts.out}"</dd></div>
    <div class="place-washing"><dt>"Washing"</dt><dd>"{counts.washing}"</dd></div>
    <div class="place-broken"><dt>"Broken"</dt><dd>"{counts.broken}"</dd></div>
    <div class="place-missing"><dt>"Missing"</dt><dd>"{counts.missing}"</dd></div>
  </dl>
}

view CorrectionForm(id: Text, corrections: List<Correction>) {
  <form
    on.submit={
      await Server.stock.correct(id, form)
      form.reset()
    }
  >
    <label>
      "What happened"
      <select name="step">
        for correction in corrections {
          <option value={correction.step}>{correction.label}</option>
        }
      </select>
    </label>
    <Field label="How many" name="count" type="number" min="1" required/>
    <p class="muted">
      "Pieces that are found or repaired go to the wash. This changes no booking's figures, so if a booking's missing pieces turn up, record that on its page."
    </p>
    <footer><button class="primary">"Record"</button></footer>
  </form>
}

view DetailsForm(id: Text, details: PartDetails) {
  var draft = Draft.of(details)

  <form
    edits={edit @draft}
    key={id}
    on.submit={
      await Server.stock.update(id, form)
      toasts.show("Saved.", kind: :success)
    }
  >
    <Field label="Name" value={edit @draft.name} required/>
    <Field label="Days to wash" type="number" min="1" value={edit @draft.wash_days} required/>
    <p class="muted">"A longer wash can leave a booking short."</p>
    <footer><button>"Save"</button></footer>
  </form>
}

view MoveRow(move: PastMove) {
  <li>
    <div>
      <strong>"{move.label}: {move.count}"</strong>
      <small>{locale.date_time(move.at)}</small>
    </div>
    if move.booking_id is some(id) { <a href="/bookings/{id}">"Booking"</a> }
  </li>
}
