// What's spoken for, part by part, from today on. It's worked out from the saved rows each time
// that it's needed, so a return or a breakage shows everywhere at once.
import time { Date }
import ./availability { Hold, Supply }
import ./booking { Booking, pieces_for }
import ./counts { Count }
import ./equipment { Part, WashLoad }
import ./state { State }

// One part's future.
pub data Outlook {
  part: Part,
  today: Date,
  unbooked: Supply,           // after the loans and the wash
  queue: List<Request> = [],  // the bookings that have yet to be collected
  left: Supply,               // after those too
}

pub data Request { booking_id: Text, turn: Int, hold: Hold }

pub data Plan { parts: Map<Text, Outlook> }

// A booking that's being changed is left out, so that it doesn't compete with itself.
pub fn Plan.new(db: State, today: Date, leaving_out: Str = "") -> Plan {
  var plan = Plan { parts: Map() }
  for row in db.parts.all() { plan.parts[row.key()] = Outlook(row.value(), today) }

  for load in db.wash.all().values() { plan.parts[load.part_id].set_aside(wash_hold(load, today)) }

  for (id, booking) in db.bookings.all_with_key(it => it.open, true).to_list() {
    if id == leaving_out { continue }
    for part_id, hold in plan.holds_of(db, id, booking) {
      edit outlook = plan.parts[part_id]
      if booking.stage is :out {
        outlook.set_aside(hold)
      } else {
        outlook.enqueue(Request { booking_id: id, turn: booking.turn, hold })
      }
    }
  }

  plan
}

fn Outlook.new(part: Part, today: Date) -> Outlook {
  usable = part.counts.shelved + part.counts.out + part.counts.washing
  Outlook { part, today, unbooked: Supply { usable }, left: Supply { usable } }
}

// These pieces are away, so no decision can give them to a booking.
fn Outlook.set_aside(edit self, hold: Hold) {
  @unbooked.holds.push(hold)
  @left.holds.push(hold)
}

fn Outlook.enqueue(edit self, request: Request) {
  @queue.push(request)
  @left.holds.push(request.hold)
}

// A load that's late is expected tomorrow.
fn wash_hold(load: WashLoad, today: Date) -> Hold {
  until = if load.ready < today { today.day_number() + 1 } else { load.ready.day_number() }
  Hold { count: load.count, from: today.day_number(), until }
}

// What a booking keeps from everyone else, by part.
pub fn Plan.holds_of(self, db: State, id: Str, booking: Booking) -> Map<Text, Hold> {
  var holds = Map<Text, Hold>()
  for part_id, count in pieces_of(db, id, booking) {
    holds[part_id] = @parts[part_id].hold_for(booking, count)
  }

  holds
}

// Once a booking is out, it has the pieces that were handed over, which may be fewer than it asked
// for.
pub fn pieces_of(db: State, id: Str, booking: Booking) -> Map<Text, Int> {
  match booking.stage {
    :booked => pieces_for(booking.lines)
    :out => Map.of(db.loans.all().under(id).values(), loan => (loan.part_id, Int(loan.out)))
    :returned | :canceled => Map()
  }
}

// After its return day, a booking that wasn't collected holds nothing. One that's still out holds
// its pieces for good, since nobody knows when they'll be back.
fn Outlook.hold_for(self, booking: Booking, count: Count) -> Hold {
  (from, until) = @days_held(booking.pickup, booking.due)
  is_past_due = booking.due < @today
  if booking.stage is :out {
    return Hold {
      count,
      from: @today.day_number(),
      until: if is_past_due { Int.max_value() } else { until },
    }
  }

  if is_past_due { Hold {} } else { Hold { count, from, until } }
}

// From pickup through washing: the first day that a piece is taken, and the first that it's free
// again.
pub fn Outlook.days_held(self, pickup: Date, due: Date) -> (Int, Int) {
  (max(pickup.day_number(), @today.day_number()), due.day_number() + @part.wash_days)
}

// Why a booking can't be accepted.
pub data Lack { key part: Text, needed: Int, free: Int, day: Date }

pub fn Outlook.lack(self, needed: Int, pickup: Date, due: Date, had: Hold) -> Lack? {
  claim (result is none) == every day: Int {
    if @today.day_number() <= day
        and pickup.day_number() <= day < due.day_number() + @part.wash_days {
      needed <= @left.spare_on(day) or needed <= had.count_on(day)
    }
  }

  (from, until) = @days_held(pickup, due)
  if until <= from { return none }
  limit = @left.limit(from, until, had)
  if needed <= limit.count { return none }
  Lack { part: @part.name, needed, free: limit.count, day: Date.from_day_number(limit.day) }
}
