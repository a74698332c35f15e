// The manager's dialogs for a loan: handing it over, counting it in, and recording what turns up.
import calls { Seen }
import editing { Draft }
import extra/data_table
import widgets/dialog
import widgets/toasts
import ../../share/part_counts
import ../../src/booking_page { BookingPage, PackingRow }
import ../../src/finds { Figures }
import ../../src/loans { Handover, ReturnCount, Tally }
import ./columns { unsorted }
import ./form_parts { Field, stop_enter_from_saving }
import ./packing_list { PackingList }

pub table LoanJob | title: Str {
  hand_over       | "Hand over"
  count_return    | "Count the return"
  record_find     | "Pieces turned up"
}

pub view LoanDialog(id: Text, job: LoanJob, on.close) {
  live booking = Server.booking_page.show(id)

  found = @booking else return
  title = "{job.title}: {found.row.client}"

  // A printout takes its name and its header from this, and not from the screen behind.
  <title>{title}</title>
  <dialog.Dialog class="loan-dialog" aria-label={title} on.close={on.close()}>
    <hgroup>
      <h2>{title}</h2>
      <p>"{found.row.caterer} · {found.row.sets}"</p>
    </hgroup>
    match job {
      :hand_over => <HandoverForm booking={found} on.close={on.close()}/>
      :count_return => <ReturnForm booking={found} on.close={on.close()}/>
      :record_find => <FindForm booking={found} on.close={on.close()}/>
    }
  </dialog.Dialog>
}

view HandoverForm(booking: BookingPage, on.close) {
  live decision =
    calls.deciding_on(Handover { snapshot: booking.snapshot, packing: booking.packing })

  <form
    on.submit={
      await Server.loans.hand_over(@decision.seen)
      toasts.show("Handed over.", kind: :success)
      await on.close()
    }
  >
    <PackingList booking={booking}/>
    if not booking.row.short.is_empty() {
      <p class="alert warning">"It will go out without {part_counts.listed(booking.row.short)}."</p>
    }
    <footer>
      <button type="button" class="ghost" on.click={Window.print()}>"Print"</button>
      <button type="button" on.click={on.close()}>"Cancel"</button>
      <button class="primary" autofocus>"Mark as out"</button>
    </footer>
  </form>
}

// It starts as if everything were back and whole, so only the exceptions need typing.
view ReturnForm(booking: BookingPage, on.close) {
  // These don't follow the server, so a count that another has overtaken is refused however often
  // it's sent.
  var begun = copy booking.outstanding
  var rows = booking.packing.filter(row => row.out > 0)
  var draft = Draft<ReturnCount>.blank().preset((edit new) => {
    new.tallies.set(@rows.map(row => Tally { part_id: row.part_id, back: row.out }))
  })

  live is_partial = @draft.tallies.any(tally => (tally.to_come.value() else 0) > 0)

  <form
    edits={edit @draft}
    key={"{@begun.id} {@rows.sum(row => row.out)}"}
    on.keydown={stop_enter_from_saving(event)}
    on.submit={
      // allow(unchecked-edit): no refresh changes `begun`
      await Server.loans.count_return(Seen.of(@begun), form)
      toasts.show("Counted, and sent to the wash.", kind: :success)
      await on.close()
    }
  >
    <TallyTable packing={@rows} tallies={edit @draft.tallies}/>
    if @is_partial {
      <Field label="The rest comes on" type="date" value={edit @draft.day} required/>
      <p class="muted">"That becomes its return day, even if it leaves other bookings short."</p>
    }
    <footer>
      <button type="button" on.click={on.close()}>"Cancel"</button>
      <button class="primary">"Send to the wash"</button>
    </footer>
  </form>
}

view TallyTable(packing: List<PackingRow>, edit tallies: Draft<List<Tally>>) {
  live columns = [
    unsorted("part", "Part"),
    unsorted("out", "Out"),
    unsorted("returned", "Back"),
    unsorted("broken", "Of those, broken"),
    data_table.column("to_come", "Still to come", numeric: true, has_data: false),
    unsorted("missing", "Missing"),
  ]
  live table = data_table.table(packing, row => row.part_id, @columns, is_paged: false)

  <data_table.Table table={@table} label="Pieces returned" class="pieces" cards={false}>
    view cell(row, field) {
      i = @tallies.find_where(tally => tally.part_id.text() == row.part_id) else return
      covered = (@tallies[i].back.value() else 0) + (@tallies[i].to_come.value() else 0)
      missing = max(row.out - covered, 0)
      match field {
        "returned" => <input
          inputmode="numeric"
          aria-label="{row.part} back"
          value={edit @tallies[i].back}
        />
        "broken" => <input
          inputmode="numeric"
          aria-label="{row.part} broken"
          value={edit @tallies[i].broken}
        />
        "to_come" => <input
          inputmode="numeric"
          aria-label="{row.part} still to come"
          value={edit @tallies[i].to_come}
        />
        "missing" => <span class={if missing > 0 { "wanting" } else { "zero" }}>
          "{missing}"
        </span>
        else => "{@table.cell_text(row, field)}"
      }
    }
  </data_table.Table>
}

view FindForm(booking: BookingPage, on.close) {
  // As with a count, this doesn't follow the server.
  var begun = Figures { id: booking.row.id, packing: booking.packing }

  <form
    data-never-store=""
    on.submit={
      // allow(unchecked-edit): no refresh changes `begun`
      await Server.finds.record(Seen.of(@begun), form)
      toasts.show("Recorded.", kind: :success)
      await on.close()
    }
  >
    <label>
      "Part"
      <select name="part_id">
        for row in @begun.packing if row.missing > 0 {
          <option value={row.part_id}>"{row.part} ({row.missing} missing)"</option>
        }
      </select>
    </label>
    <div class="pair">
      <Field label="Turned up" name="count" type="number" min="1" required autofocus/>
      <Field label="Of those, broken" name="broken" type="number" min="0" value="0" required/>
    </div>
    <p class="muted">"The others go to the wash."</p>
    <footer>
      <button type="button" on.click={on.close()}>"Cancel"</button>
      <button class="primary">"Record"</button>
    </footer>
  </form>
}
