// The manager's two dialogs at the storeroom's door.
import calls
import editing { Draft }
import extra/data_table
import widgets/dialog
import widgets/toasts
import ../../src/booking_page { BookingPage, PackingRow }
import ../../src/loans { Handover, Tally }
import ./packing_list { PackingList, unsorted }
import ./status_badge { pieces_in }

pub type Direction = going_out | coming_back

pub view LoanDialog(id: Text, direction: Direction, on.close) {
  live booking = Server.booking_page.show(id)

  found = @booking else return
  title = if direction is :going_out { "Hand over" } else { "Count the return" }

  <dialog.Dialog class="loan-dialog" aria-label="{title}: {found.row.client}" on.close={on.close()}>
    <hgroup>
      <h2>"{title}: {found.row.client}"</h2>
      <p>"{found.row.caterer} · {found.row.sets}"</p>
    </hgroup>
    match direction {
      :going_out => <HandoverForm booking={found} on.close={on.close()}/>
      :coming_back => <ReturnForm booking={found} on.close={on.close()}/>
    }
  </dialog.Dialog>
}

view HandoverForm(booking: BookingPage, on.close) {
  live decision =
    calls.deciding_on(Handover { snapshot: booking.snapshot, packing: booking.packing })

  <form
    on.submit={
      await Server.loans.hand_over(@decision.seen)
      toasts.show("Handed over.", kind: :success)
      await on.close()
    }
  >
    <PackingList booking={booking}/>
    if not booking.row.short.is_empty() {
      <p class="alert warning">"It will go out without {pieces_in(booking.row.short)}."</p>
    }
    <footer>
      <button type="button" class="ghost" on.click={Window.print()}>"Print"</button>
      <button type="button" on.click={on.close()}>"Cancel"</button>
      <button class="primary" autofocus>"Mark as out"</button>
    </footer>
  </form>
}

// It starts as if everything were back and whole, so only the exceptions need typing.
view ReturnForm(booking: BookingPage, on.close) {
  var draft = Draft<List<Tally>>.blank().preset((edit new) => {
    new.set(booking.packing.map(row => Tally { part_id: row.part_id, back: row.gets }))
  })

  <form
    edits={edit @draft}
    key={booking.row.id}
    on.submit={
      await Server.loans.count_return(booking.row.id, form)
      toasts.show("Counted, and sent to the wash.", kind: :success)
      await on.close()
    }
  >
    <TallyTable packing={booking.packing} tallies={edit @draft}/>
    <footer>
      <button type="button" on.click={on.close()}>"Cancel"</button>
      <button class="primary">"Send to the wash"</button>
    </footer>
  </form>
}

view TallyTable(packing: List<PackingRow>, edit tallies: Draft<List<Tally>>) {
  live columns = [
    unsorted("part", "Part"),
    unsorted("gets", "Out"),
    unsorted("returned", "Back"),
    unsorted("broken", "Of those, broken"),
    unsorted("missing", "Missing"),
  ]
  live table = data_table.table(packing, row => row.part_id, @columns, is_paged: false)

  <data_table.Table table={@table} label="Pieces returned" class="pieces" cards={false}>
    view cell(row, field) {
      i = @tallies.find_where(tally => tally.part_id.text() == row.part_id) else return
      missing = max(row.gets - (@tallies[i].back.value() else 0), 0)
      match field {
        "returned" => <input
          inputmode="numeric"
          aria-label="{row.part} back"
          value={edit @tallies[i].back}
        />
        "broken" => <input
          inputmode="numeric"
          aria-label="{row.part} broken"
          value={edit @tallies[i].broken}
        />
        "missing" => <span class={if missing > 0 { "wanting" } else { "zero" }}>
          "{missing}"
        </span>
        else => "{@table.cell_text(row, field)}"
      }
    }
  </data_table.Table>
}
