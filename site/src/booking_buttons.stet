// What can be done with a booking, at its stage.
import calls
import widgets/dialog
import ../../src/booking_page { BookingPage }
import ../../src/orders
import ./loan_dialogs { LoanJob, LoanDialog }
import ./order_sheets { ChangeBookingSheet }

pub view BookingButtons(booking: BookingPage, is_manager: Bool) {
  live stage = booking.snapshot.stage
  live decision = calls.deciding_on(booking.snapshot)
  var is_changing = false
  var open_job: LoanJob? = none

  fn cancel() {
    is_sure = await dialog.confirm(
      "Cancel the booking for {booking.row.client}?",
      detail: "Others will be able to book its equipment at once.",
      accept: "Cancel it",
      decline: "Keep it",
      is_destructive: true,
    )
    if is_sure { await Server.orders.cancel(@decision.seen) }
  }

  <div class="row">
    if @stage is :booked {
      <button class="ghost" on.click={await cancel()}>"Cancel booking"</button>
    }
    if @stage is :booked | :out { <button on.click={@is_changing = true}>"Change"</button> }
    if booking.offers_undoing {
      <button on.click={await Server.orders.undo_cancellation(@decision.seen)}>
        "Undo cancellation"
      </button>
    }
    if is_manager and booking.packing.any(row => row.missing > 0) {
      <button on.click={@open_job = :record_find}>"Pieces turned up"</button>
    }
    if is_manager and booking.row.status is :to_collect {
      <button class="primary" on.click={@open_job = :hand_over}>"Hand over"</button>
    }
    if is_manager and @stage is :out {
      <button class="primary" on.click={@open_job = :count_return}>"Count the return"</button>
    }
  </div>
  if @open_job is some(job) {
    <LoanDialog id={booking.row.id} job={job} on.close={@open_job = none}/>
  }
  if @is_changing {
    <ChangeBookingSheet booking={booking} on.close={@is_changing = false}/>
  }
}
