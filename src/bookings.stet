// Lists of bookings. A caterer gets their own, and a manager gets everyone's.
import fields
import time { Date }
import server/backend { Now, User }
import ../share/part_counts { PartCount }
import ./access
import ./account
import ./allotment { Allotment, ShortSet }
import ./booking { Booking, Client }
import ./history
import ./state { State }
import ./storeroom

// A booking's stage, as it looks on a given day.
pub type Status =
  | booked
  | to_collect
  | not_collected
  | out
  | due_back
  | overdue
  | returned
  | canceled

pub data BookingRow {
  key id: Text,
  client: Text,
  caterer: Text,
  pickup: Date,
  due: Date,
  expected: Date?,  // only for a loan that's overdue
  sets: Text,
  status: Status,
  short: List<PartCount>,
  short_sets: List<ShortSet>,
  to_come: List<PartCount>,  // only for a loan that has been counted in part
}

pub BookingRow is fields.Fields

export query current(user: User, now: Now, db: State) -> List<BookingRow> {
  today = storeroom.today(db, now)
  allotted = Allotment(db, today)
  with_clients(db, user, is_open: true)
    .map(((id, booking, client)) => row(db, today, id, booking, client, allotted))
}

// A finished booking looks the same on any day. Without `now`, this long list is only worked out
// again when something is saved.
export query finished(user: User, db: State) -> List<BookingRow> {
  allotted = Allotment.with_nobody_short()
  with_clients(db, user, is_open: false)
    .map(((id, booking, client)) => row(db, booking.due, id, booking, client, allotted))
}

fn with_clients(db: State, user: User, is_open: Bool) -> List<(Text, Booking, Client)> {
  access.bookings(db, user, is_open)
    .map(((id, booking)) => (id, booking, access.client(db, user, id)))
}

pub fn row(
  db: State,
  today: Date,
  id: Str,
  booking: Booking,
  client: Client,
  allotted: Allotment,
) -> BookingRow {
  BookingRow {
    id,
    client: client.name,
    caterer: account.name_of(db, booking.caterer_id),
    pickup: booking.pickup,
    due: booking.due,
    expected: if booking.is_overdue(today) {
      Date.from_day_number(booking.expected_day(today))
    } else {
      none
    },
    sets: history.sets_in(db, booking.lines),
    status: status_of(booking, today),
    short: allotted.shortages_of(id),
    short_sets: allotted.short_sets_of(id),
    to_come: if booking.stage is :out and has_been_counted(db, id) {
      pieces_out(db, id)
    } else {
      []
    },
  }
}

fn has_been_counted(db: State, id: Str) -> Bool {
  db.loans.all().under(id).values().any(loan => loan.out < loan.taken)
}

// The parts of which a booking still has pieces.
pub fn pieces_out(db: State, id: Str) -> List<PartCount> {
  claim every out in result {
    out.count > 0 and db.loans.row((id, out.part_id))?.out == out.count
  }

  claim every part_id: Text {
    (db.loans.row((id, part_id))?.out else 0) == 0 or any out in result { out.part_id == part_id }
  }

  claim result.all_distinct(out => out.part_id)

  loans = db.loans.all().under(id).to_list()
  prove every (key, loan) in loans { key.0 == id and db.loans.row((id, key.1)) == loan }
  var found = List<PartCount>()
  for done, (key, loan) in loans {
    invariant every out in found {
      any earlier in loans[..done] { earlier.0.1 == out.part_id }
    }

    if loan.out > 0 {
      found.push(PartCount { part_id: key.1, part: db.part_name(key.1), count: loan.out })
    }
  }

  found
}

pub fn status_of(booking: Booking, today: Date) -> Status {
  match booking.stage {
    :booked if booking.due < today => :not_collected
    :booked if booking.pickup <= today => :to_collect
    :booked => :booked
    :out if booking.due < today => :overdue
    :out if booking.due == today => :due_back
    :out => :out
    :returned => :returned
    :canceled => :canceled
  }
}
