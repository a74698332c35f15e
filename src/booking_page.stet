// All that's shown about one booking.
import fields
import server/backend { Now, User }
import ./access
import ./account
import ./booking { Booking, pieces_for }
import ./bookings { BookingRow }
import ./order { Order, Snapshot, Terms }
import ./state { State }
import ./storeroom

pub data BookingPage {
  row: BookingRow,
  snapshot: Snapshot,
  order: Order,
  packing: List<PackingRow>,
  history: List<PastEvent>,
}

pub data PackingRow { key part_id: Text, part: Text, needed: Int }

pub PackingRow is fields.Fields

pub data PastEvent { key id: Text, at: Moment, by: Text, text: Text }

export query show(user: User, now: Now, db: State, id: Text) -> BookingPage {
  (booking, client) = (access.booking(db, user, id), access.client(db, user, id))
  BookingPage {
    row: bookings.row(db, user, storeroom.today(db, now), id, booking),
    snapshot: Snapshot(id, booking),
    order: Order { terms: Terms(booking), client: client.name, note: client.note },
    packing: packing_list(db, booking),
    history: history_of(db, id),
  }
}

fn packing_list(db: State, booking: Booking) -> List<PackingRow> {
  pieces_for(booking.lines)
    .map((part_id, needed) => PackingRow { part_id, part: db.part_name(part_id), needed })
}

fn history_of(db: State, id: Str) -> List<PastEvent> {
  db.events.all().under(id).reversed().to_list().map(((key, event)) => {
    PastEvent { id: key.1, at: event.at, by: account.name_of(db, event.user_id), text: event.text }
  })
}
