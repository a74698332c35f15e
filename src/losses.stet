// The pieces that bookings have broken or still have missing. A caterer gets only their own.
import fields
import time { Date }
import server/backend { Now, User }
import ../share/days
import ./access
import ./account
import ./booking { Booking, Loan }
import ./state { State }
import ./storeroom

// Both days are included.
pub data Period { from: Date, to: Date }

pub data Totals { period: Period, rows: List<Total> }

pub data Total {
  caterer_id: Text,
  part_id: Text,
  caterer: Text,
  part: Text,
  broken: Int,
  missing: Int,
  bookings: Int,
}

pub Total is fields.Fields

// The bookings that make up one total.
pub data Breakdown { period: Period, part: Text, rows: List<BookingLoss> }

pub data BookingLoss {
  key id: Text,
  client: Text,
  caterer: Text,
  pickup: Date,
  broken: Int,
  missing: Int,
}

pub BookingLoss is fields.Fields

export query totals(
  user: User,
  now: Now,
  db: State,
  from: Date? = none,
  to: Date? = none,
) -> Totals {
  period = Period(from, to, storeroom.today(db, now))
  rows = add_up(losses_in(db, user, period)).map(((caterer_id, part_id), sum) => Total {
    caterer_id,
    part_id,
    caterer: account.name_of(db, caterer_id),
    part: db.part_name(part_id),
    broken: sum.broken,
    missing: sum.missing,
    bookings: sum.bookings,
  })

  Totals { period, rows }
}

export query breakdown(
  user: User,
  now: Now,
  db: State,
  caterer_id: Text,
  part_id: Text,
  from: Date? = none,
  to: Date? = none,
) -> Breakdown {
  period = Period(from, to, storeroom.today(db, now))
  rows = losses_in(db, user, period)
    .filter(loss => loss.caterer_id == caterer_id and loss.loan.part_id == part_id)
    .map(loss => BookingLoss {
      id: loss.booking_id,
      client: access.client(db, user, loss.booking_id).name,
      caterer: account.name_of(db, caterer_id),
      pickup: loss.pickup,
      broken: loss.loan.broken,
      missing: loss.loan.missing,
    })

  Breakdown { period, part: db.part_name(part_id), rows }
}

// By default, it's the twelve months that end today.
fn Period.new(from: Date?, to: Date?, today: Date) -> Period {
  a_year_ago = today.plus_months(-12) else panic("the calendar starts long before today")
  Period { from: from else days.plus(a_year_ago, 1), to: to else today }
}

data Loss { booking_id: Text, caterer_id: Text, pickup: Date, loan: Loan }

// Each loan in the period that the user may see, and that has a piece broken or missing.
fn losses_in(db: State, user: User, period: Period) -> List<Loss> {
  visible = access.bookings(db, user, is_open: true) + access.bookings(db, user, is_open: false)
  visible
    .filter(((_, booking)) => period.from <= booking.pickup <= period.to)
    .flat_map(((id, booking)) => losses_of(db, id, booking))
}

fn losses_of(db: State, id: Str, booking: Booking) -> List<Loss> {
  db.loans.all()
    .under(id)
    .values()
    .filter(loan => loan.broken + loan.missing > 0)
    .map(loan => Loss {
      booking_id: id,
      caterer_id: booking.caterer_id,
      pickup: booking.pickup,
      loan,
    })
}

data Sum { broken: Int = 0, missing: Int = 0, bookings: Int = 0 }

// By caterer and part.
fn add_up(losses: [Loss]) -> Map<(Text, Text), Sum> {
  var sums = Map<(Text, Text), Sum>()
  for loss in losses {
    edit sum = sums.get_or_insert((loss.caterer_id, loss.loan.part_id), Sum {})
    sum.broken += loss.loan.broken
    sum.missing += loss.loan.missing
    sum.bookings += 1
  }

  sums
}
