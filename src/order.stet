// What a caterer fills in to make or change a booking.
import calls
import time { Date }
import ../share/days
import ./booking { Booking, ClientName, Line, Note, Stage }
import ./equipment { Quantity }
import ./state { State }

pub data Item { key set_id: Text, quantity: Quantity }

pub type Items = List<Item>
  where 1 <= it.size <= 40 and it.all(one => it.count(other => other.set_id == one.set_id) == 1),
    "Choose from 1 to 40 different sets."

// The part of an order that decides whether it can be accepted.
pub data Terms { pickup: Date, due: Date, items: Items }

pub data Order { terms: Terms, client: ClientName, note: Note = "" }

// A booking as someone saw it when they decided on it.
pub data Snapshot { id: Text, terms: Terms, stage: Stage }

pub fn Snapshot.new(id: Str, booking: Booking) -> Snapshot {
  Snapshot { id, terms: Terms(booking), stage: booking.stage }
}

pub fn Terms.new(booking: Booking) -> Terms {
  items = booking.lines.map(line => Item { set_id: line.set_id, quantity: line.quantity })
  Terms { pickup: booking.pickup, due: booking.due, items }
}

pub spec fn Terms.are_those_of(self, booking: Booking) -> Bool {
  booking.pickup == @pickup
    and booking.due == @due
    and booking.lines.size == @items.size
    and every i, line in booking.lines {
      line.set_id == @items[i].set_id and line.quantity == @items[i].quantity
    }
}

pub fn Terms.new_booking(self, db: State, today: Date, caterer_id: Str) -> Booking {
  claim succeeds
    == (today <= @pickup <= days.plus(today, 731)
      and @pickup <= @due <= days.plus(@pickup, 30)
      and every item in @items { db.sets.row(item.set_id)?.is_retired == false })
  claim if succeeds {
    @are_those_of(result) and result.caterer_id == caterer_id and result.stage is :booked
  }

  claim if succeeds {
    every line in result.lines { db.sets.row(line.set_id)?.contents == line.contents }
  }

  @check_pickup(today)
  @check_due(today)
  lines = @items.map(item => item.line(db))
  Booking { caterer_id, pickup: @pickup, due: @due, lines, turn: db.next_turn() }
}

pub fn Terms.applied_to(self, saved: Booking, db: State, today: Date) -> Booking {
  claim if succeeds { @are_those_of(result) and today <= result.due }
  claim if succeeds {
    result.caterer_id == saved.caterer_id
      and result.stage == saved.stage
      and result.turn == saved.turn
  }

  claim if succeeds and saved.stage is :out { result == Booking { ..saved, due: @due } }

  if saved.stage is :out and (@pickup != saved.pickup or @items != Terms(saved).items) {
    fail calls.invalid("This has been picked up, so only its return day can change.")
  }

  if @pickup != saved.pickup { @check_pickup(today) }
  @check_due(today)
  lines = @items.map(item => item.line(db, saved.lines.first_where(it => it.set_id == item.set_id)))
  Booking { ..saved, pickup: @pickup, due: @due, lines }
}

fn Terms.check_pickup(self, today: Date) {
  if @pickup < today { fail calls.invalid("That pickup day has already passed.") }
  if @pickup > days.plus(today, days.max_notice) {
    fail calls.invalid("Book at most two years ahead.")
  }
}

fn Terms.check_due(self, today: Date) {
  if @due < @pickup { fail calls.invalid("The return can't be before the pickup.") }
  if @due < today { fail calls.invalid("That return day has already passed.") }
  if @due > days.plus(max(@pickup, today), days.max_loan) {
    fail calls.invalid("Equipment has to be back within {days.max_loan} days.")
  }
}

// The sets that are already booked keep their contents, and can stay even if they've since been
// retired. To have more of them is to book them all afresh.
fn Item.line(self, db: State, booked: Line? = none) -> Line {
  if booked is some(line) and @quantity <= line.quantity {
    return Line { ..line, quantity: @quantity }
  }

  set = db.sets.get(@set_id) else fail calls.invalid("That set isn't in the catalog.")
  if set.is_retired {
    fail calls.invalid("{set.name} has been retired, so no more can be booked.")
  }

  Line { set_id: @set_id, quantity: @quantity, contents: set.contents }
}
