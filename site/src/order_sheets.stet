// The sheets in which a booking is made or changed.
import editing { Draft }
import time { Date }
import widgets/dialog
import widgets/toasts
import ../../src/order { Order }
import ../../src/orders
import ./order_form { OrderFields }

// What a new booking's form opens with.
pub data Start { pickup: Date, due: Date, set_ids: List<Text> = [] }

// A new booking's sheet is open while this is set. Any screen can set it, and the shell draws it.
pub var started: Start? = none

pub view NewBookingSheet(start: Start) {
  var draft = Draft<Order>.blank().preset((edit new) => {
    new.terms.pickup.set(start.pickup)
    new.terms.due.set(start.due)
    for set_id in start.set_ids {
      new.terms.items.push(Draft.of(order.Item { set_id, quantity: 1 }))
    }
  })

  <dialog.Sheet side={:right} aria-label="New booking" on.close={@started = none}>
    <form
      edits={edit @draft}
      key={1}
      on.submit={
        _ = await Server.orders.book(form)
        @started = none
        toasts.show("Booked.", kind: :success)
      }
    >
      <h2>"New booking"</h2>
      <OrderFields order={edit @draft}/>
      <footer>
        <button type="button" on.click={@started = none}>"Cancel"</button>
        <button class="primary">"Book"</button>
      </footer>
    </form>
  </dialog.Sheet>
}

pub fn start_booking(start: Start) { @started = start }
