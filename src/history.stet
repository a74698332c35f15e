// A booking's history, which shows its caterer what the manager has decided.
import server/backend { Tx }
import ../share/days
import ./booking { Booking, Event, Line }
import ./state { State }

pub fn record(edit db: State, edit tx: Tx, booking_id: Str, text: Str) {
  db.events.insert((booking_id, tx.new_id()), Event { at: tx.now, user_id: tx.user_id, text })
}

pub fn terms_of(db: State, booking: Booking) -> Text {
  "{sets_in(db, booking.lines)} ({days.span(booking.pickup, booking.due)})"
}

pub fn sets_in(db: State, lines: [Line]) -> Text {
  lines.map(line => "{line.quantity} × {db.set_name(line.set_id)}").join(", ")
}
