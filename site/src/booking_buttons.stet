// What can be done with a booking, at its stage.
import calls
import widgets/dialog
import ../../src/booking_page { BookingPage }
import ../../src/orders
import ./order_sheets { ChangeBookingSheet }

pub view BookingButtons(booking: BookingPage) {
  live stage = booking.snapshot.stage
  live decision = calls.deciding_on(booking.snapshot)
  var is_changing = false

  fn cancel() {
    is_sure = await dialog.confirm(
      "Cancel the booking for {booking.row.client}?",
      detail: "Others will be able to book its equipment at once.",
      accept: "Cancel it",
      decline: "Keep it",
      is_destructive: true,
    )
    if is_sure { await Server.orders.cancel(@decision.seen) }
  }

  <div class="row">
    if @stage is :booked {
      <button class="ghost" on.click={await cancel()}>"Cancel booking"</button>
    }
    if @stage is :booked | :out { <button on.click={@is_changing = true}>"Change"</button> }
  </div>
  if @is_changing {
    <ChangeBookingSheet booking={booking} on.close={@is_changing = false}/>
  }
}
