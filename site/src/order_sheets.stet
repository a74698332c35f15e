// The sheets in which a booking is made or changed.
import editing { Draft }
import time { Date }
import widgets/dialog
import widgets/toasts
import ../../src/booking_page { BookingPage }
import ../../src/order { Item, Order }
import ../../src/orders
import ../../src/people
import ../../src/quotes
import ./order_form { OrderFields }

// What a new booking's form opens with.
pub data Start { pickup: Date, due: Date, set_ids: List<Text> = [] }

// A new booking's sheet is open while this is set. Any screen can set it, and the shell draws it.
pub var started: Start? = none

pub fn start_booking(start: Start) { @started = start }

pub view NewBookingSheet(start: Start, is_manager: Bool) {
  live loaded = Server.quotes.choices()
  var caterer_id = ""
  var draft = Draft<Order>.blank().preset((edit new) => {
    new.terms.pickup.set(start.pickup)
    new.terms.due.set(start.due)
    for set_id in start.set_ids { new.terms.items.push(Draft.of(Item { set_id, quantity: 1 })) }
  })

  // The sheet waits for the sets' names, so that it can open with the focus on a quantity.
  choices = @loaded else return

  <dialog.Sheet side={:right} aria-label="New booking" on.close={@started = none}>
    <form
      edits={edit @draft}
      key={1}
      on.submit={
        if @caterer_id.is_empty() {
          _ = await Server.orders.book(form)
        } else {
          _ = await Server.orders.book_for(@caterer_id, form)
        }
        @started = none
        toasts.show("Booked.", kind: :success)
      }
    >
      <h2>"New booking"</h2>
      if is_manager { <CatererField chosen_id={edit @caterer_id}/> }
      <OrderFields order={edit @draft} choices={choices}/>
      <footer>
        <button type="button" on.click={@started = none}>"Cancel"</button>
        <button class="primary">"Book"</button>
      </footer>
    </form>
  </dialog.Sheet>
}

view CatererField(edit chosen_id: Text) {
  live everyone = Server.people.list()

  <label>
    "Booked for"
    <select value={edit @chosen_id}>
      <option value="">"Myself"</option>
      for person in @everyone else [] {
        if person.role is :caterer and not person.is_invited and not person.is_disabled {
          <option value={person.id}>{person.name}</option>
        }
      }
    </select>
  </label>
}

pub view ChangeBookingSheet(booking: BookingPage, on.close) {
  live loaded = Server.quotes.choices()
  var draft = Draft.of(booking.order)

  choices = @loaded else return

  <dialog.Sheet side={:right} aria-label="Change this booking" on.close={on.close()}>
    <form
      edits={edit @draft}
      key={booking.row.id}
      on.submit={
        await Server.orders.change(booking.row.id, form)
        await on.close()
      }
    >
      <h2>"Change this booking"</h2>
      <OrderFields order={edit @draft} choices={choices} saved={copy booking.snapshot}/>
      <footer>
        <button type="button" on.click={on.close()}>"Leave as it is"</button>
        <button class="primary">"Save"</button>
      </footer>
    </form>
  </dialog.Sheet>
}
