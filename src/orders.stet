// Making, changing and canceling bookings. Mutations take effect one at a time, and one that fails
// saves nothing, so two people can't be given the same pieces and a refusal reserves none.
import calls
import time { Date }
import server/backend { Tx, User }
import server/private_rows { Private }
import ../share/days
import ./booking { Booking, Client }
import ./history
import ./order { Order, Terms }
import ./plan { Lack }
import ./state { State }
import ./storeroom

export mutation book(user: User, edit db: State, edit tx: Tx, order: Order) -> Text {
  add(edit db, edit tx, user.id, order)
}

fn add(edit db: State, edit tx: Tx, caterer_id: Str, order: Order) -> Text {
  (id, today) = (tx.new_id(), storeroom.today(db, tx.now))
  wanted = new_booking(db, today, caterer_id, order.terms)
  check_is_free(db, today, id, wanted)
  db.bookings.insert(id, wanted)
  db.clients.put(id, Private(caterer_id, Client { name: order.client, note: order.note }))
  history.record(edit db, edit tx, id, "Booked {history.terms_of(db, wanted)}")
  id
}

// Bookings are never removed, so their number is a turn after all the others.
fn new_booking(db: State, today: Date, caterer_id: Str, terms: Terms) -> Booking {
  terms.check_pickup(today)
  terms.check_due(today)
  lines = terms.items.map(item => item.line(db))
  Booking { caterer_id, pickup: terms.pickup, due: terms.due, lines, turn: db.bookings.size() }
}

fn check_is_free(db: State, today: Date, id: Str, wanted: Booking) {
  if plan.lacks(db, today, id, wanted).first() is some(lack) {
    fail calls.invalid("{explain(lack)} Nothing was saved.")
  }
}

fn explain(lack: Lack) -> Text {
  "{lack.part} runs out on {days.short(lack.day)}: {lack.needed} needed, {lack.free} free."
}
