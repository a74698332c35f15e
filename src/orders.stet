// Making, changing and canceling bookings. Mutations take effect one at a time, and one that fails
// saves nothing, so two people can't be given the same pieces and a refusal reserves none.
import calls
import time { Date }
import server/backend { Tx, User }
import server/private_rows { Private }
import ./booking { Booking, Client }
import ./history
import ./order { Order }
import ./room { Room }
import ./state { State }
import ./storeroom

export mutation book(user: User, edit db: State, edit tx: Tx, order: Order) -> Text {
  add(edit db, edit tx, user.id, order)
}

fn add(edit db: State, edit tx: Tx, caterer_id: Str, order: Order) -> Text {
  (id, today) = (tx.new_id(), storeroom.today(db, tx.now))
  wanted = order.terms.new_booking(db, today, caterer_id)
  check_is_free(db, today, id, wanted)
  db.bookings.insert(id, wanted)
  db.clients.put(id, Private(caterer_id, Client { name: order.client, note: order.note }))
  history.record(edit db, edit tx, id, "Booked {history.terms_of(db, wanted)}")
  id
}

fn check_is_free(db: State, today: Date, id: Str, wanted: Booking) {
  if Room(db, today, id).lacks(db, wanted).first() is some(lack) {
    fail calls.invalid("{room.explain(lack)} Nothing was saved.")
  }
}
