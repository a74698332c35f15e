// All that's shown about one booking.
import fields
import server/backend { Now, User }
import ../share/part_counts { PartCount }
import ./access
import ./account
import ./allotment { Allotment }
import ./booking { Booking, Loan, pieces_for }
import ./bookings { BookingRow }
import ./free_pieces { asked_for }
import ./order { Order, Snapshot, Terms }
import ./state { State }
import ./storeroom

pub data BookingPage {
  row: BookingRow,
  snapshot: Snapshot,
  order: Order,
  packing: List<PackingRow>,
  outstanding: Outstanding,
  history: List<PastEvent>,
  offers_undoing: Bool,
}

// What a count begins from. Each count leaves less out, so this tells whether another came first.
pub data Outstanding { id: Text, pieces: List<PartCount> }

pub spec fn Outstanding.is_true_of(self, db: State) -> Bool {
  every out in @pieces { db.loans.row((@id, out.part_id))?.out == out.count }
}

// `gets` is the booking's share until it's handed over, and then what went out. The counts after it
// say where those pieces are now.
pub data PackingRow {
  key part_id: Text,
  part: Text,
  needed: Int,
  gets: Int,
  out: Int = 0,
  returned: Int = 0,
  broken: Int = 0,
  missing: Int = 0,
}

pub PackingRow is fields.Fields

pub data PastEvent { key id: Text, at: Moment, by: Text, text: Text }

export query show(user: User, now: Now, db: State, id: Text) -> BookingPage {
  (booking, client) = (access.booking(db, user, id), access.client(db, user, id))
  today = storeroom.today(db, now)
  allotted = Allotment(db, today)
  BookingPage {
    row: bookings.row(db, today, id, booking, client, allotted),
    snapshot: Snapshot(id, booking),
    order: Order { terms: Terms(booking), client: client.name, note: client.note },
    packing: packing_list(db, allotted, id, booking),
    outstanding: Outstanding { id, pieces: bookings.pieces_out(db, id) },
    history: history_of(db, id),
    offers_undoing: booking.stage is :canceled and today <= booking.due,
  }
}

pub fn packing_list(db: State, allotted: Allotment, id: Str, booking: Booking) -> List<PackingRow> {
  claim every row in result {
    row.needed == asked_for(booking.lines, row.part_id)
      and (row.gets <= row.needed or db.loans.row((id, row.part_id)) is not none)
  }

  claim every line in booking.lines {
    every portion in line.contents {
      any row in result { row.part_id == portion.part_id }
    }
  }

  pieces_for(booking.lines).map((part_id, needed) => {
    share = needed - allotted.short_by(id, part_id)
    row = PackingRow { part_id, part: db.part_name(part_id), needed, gets: share }
    Loan { taken, out, returned, broken, missing, .. } = db.loans.get((id, part_id)) else return row
    PackingRow { ..row, gets: taken, out, returned, broken, missing }
  })
}

fn history_of(db: State, id: Str) -> List<PastEvent> {
  db.events.all().under(id).reversed().to_list().map(((key, event)) => {
    PastEvent { id: key.1, at: event.at, by: account.name_of(db, event.user_id), text: event.text }
  })
}
