// The pieces that bookings have broken or still have missing. A caterer gets only their own.
import fields
import time { Date }
import server/backend { Now, User }
import ../share/days
import ./access
import ./account
import ./booking { Booking, Loan }
import ./roles { Role }
import ./state { State }
import ./storeroom

// Both days are included.
pub data Period { from: Date, to: Date }

pub data Totals { period: Period, rows: List<Total> }

pub data Total {
  caterer_id: Text,
  part_id: Text,
  caterer: Text,
  part: Text,
  broken: Int,
  missing: Int,
  bookings: Int,
}

pub Total is fields.Fields

// The bookings that make up one total.
pub data Breakdown { period: Period, part: Text, rows: List<BookingLoss> }

pub data BookingLoss {
  key id: Text,
  client: Text,
  caterer: Text,
  pickup: Date,
  broken: Int,
  missing: Int,
}

pub BookingLoss is fields.Fields

export query totals(
  user: User,
  now: Now,
  db: State,
  from: Date? = none,
  to: Date? = none,
) -> Totals {
  claim if succeeds and user.role < Role.manager.rank() {
    every row in result.rows { row.caterer_id == user.id }
  }

  period = Period(from, to, storeroom.today(db, now))
  rows = add_up(losses_in(db, user, period)).map(((caterer_id, part_id), sum) => Total {
    caterer_id,
    part_id,
    caterer: account.name_of(db, caterer_id),
    part: db.part_name(part_id),
    broken: sum.broken,
    missing: sum.missing,
    bookings: sum.bookings,
  })

  Totals { period, rows }
}

export query breakdown(
  user: User,
  now: Now,
  db: State,
  caterer_id: Text,
  part_id: Text,
  from: Date? = none,
  to: Date? = none,
) -> Breakdown {
  period = Period(from, to, storeroom.today(db, now))
  rows = losses_in(db, user, period)
    .filter(loss => loss.caterer_id == caterer_id and loss.part_id == part_id)
    .map(loss => BookingLoss {
      id: loss.booking_id,
      client: access.client(db, user, loss.booking_id).name,
      caterer: account.name_of(db, caterer_id),
      pickup: loss.pickup,
      broken: loss.loan.broken,
      missing: loss.loan.missing,
    })

  Breakdown { period, part: db.part_name(part_id), rows }
}

// By default, it's the twelve months that end today.
fn Period.new(from: Date?, to: Date?, today: Date) -> Period {
  a_year_ago = today.plus_months(-12) else panic("the calendar starts long before today")
  Period { from: from else days.plus(a_year_ago, 1), to: to else today }
}

data Loss { booking_id: Text, part_id: Text, caterer_id: Text, pickup: Date, loan: Loan }

// Each loan in the period that the user may see, and that has a piece broken or missing.
fn losses_in(db: State, user: User, period: Period) -> List<Loss> {
  claim every loss in result { loss.is_saved_for(db, user, period) }
  claim every id: Text {
    if db.bookings.row(id) is some(booking) and counts_for(user, period, booking) {
      has_each_loss(result, db, id)
    }
  }

  visible = access.bookings(db, user, is_open: true) + access.bookings(db, user, is_open: false)
  var found = List<Loss>()
  for done, (id, booking) in visible {
    invariant every loss in found { loss.is_saved_for(db, user, period) }
    invariant every (earlier_id, earlier) in visible[..done] {
      if counts_for(user, period, earlier) { has_each_loss(found, db, earlier_id) }
    }

    if period.from <= booking.pickup <= period.to { found.append(losses_of(db, id, booking)) }
  }

  found
}

spec fn Loss.is_saved_for(self, db: State, user: User, period: Period) -> Bool {
  db.bookings.row(@booking_id) is some(booking)
    and counts_for(user, period, booking)
    and @caterer_id == booking.caterer_id
    and db.loans.row((@booking_id, @part_id)) == @loan
}

spec fn has_each_loss(losses: [Loss], db: State, id: Text) -> Bool {
  every part_id: Text {
    if db.loans.row((id, part_id)) is some(loan) and (loan.broken > 0 or loan.missing > 0) {
      any loss in losses { loss.booking_id == id and loss.part_id == part_id }
    }
  }
}

spec fn counts_for(user: User, period: Period, booking: Booking) -> Bool {
  (booking.caterer_id == user.id or user.role >= Role.manager.rank())
    and period.from <= booking.pickup
    and booking.pickup <= period.to
}

fn losses_of(db: State, id: Str, booking: Booking) -> List<Loss> {
  claim has_each_loss(result, db, id)
  claim every loss in result {
    loss.booking_id == id
      and loss.caterer_id == booking.caterer_id
      and db.loans.row((id, loss.part_id)) == loss.loan
  }

  loans = db.loans.all().under(id).to_list()
  prove every (key, loan) in loans { key.0 == id and db.loans.row((id, key.1)) == loan }
  prove every part_id: Text {
    db.loans.row((id, part_id)) is none or any row in loans { row.0.1 == part_id }
  }

  var found = List<Loss>()
  for (key, loan) in loans {
    if loan.broken + loan.missing == 0 { continue }
    found.push(Loss {
      booking_id: id,
      part_id: key.1,
      caterer_id: booking.caterer_id,
      pickup: booking.pickup,
      loan,
    })
  }

  found
}

data Sum { broken: Int = 0, missing: Int = 0, bookings: Int = 0 }

// By caterer and part.
fn add_up(losses: [Loss]) -> Map<(Text, Text), Sum> {
  claim every key: (Text, Text) {
    (result.get(key)?.broken else 0)
        == losses.sum(loss => if (loss.caterer_id, loss.part_id) == key {
          loss.loan.broken
        } else {
          0
        })
      and (result.get(key)?.missing else 0)
        == losses.sum(loss => if (loss.caterer_id, loss.part_id) == key {
          loss.loan.missing
        } else {
          0
        })
  }

  claim every key, _ in result {
    any loss in losses { loss.caterer_id == key.0 }
  }

  var sums = Map<(Text, Text), Sum>()
  for loss in losses {
    edit sum = sums.get_or_insert((loss.caterer_id, loss.part_id), Sum {})
    sum.broken += loss.loan.broken
    sum.missing += loss.loan.missing
    sum.bookings += 1
  }

  sums
}
