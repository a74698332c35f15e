// What's spoken for, part by part, from today on. It's worked out from the saved rows each time
// that it's needed, so a return or a breakage shows everywhere at once.
import time { Date }
import ./availability { Hold, Supply, forever }
import ./booking { Booking, pieces_for }
import ./counts { Count }
import ./equipment { Part, WashLoad }
import ./free_pieces { free_for, held_by, held_by_others, in_the_wash, taken_by, usable }
import ./state { State }

// One part's future.
pub data Outlook { part: Part, today: Date, left: Supply }

pub data Plan { parts: Map<Text, Outlook> }

// Whether this has each of the saved parts, as it looks today.
pub spec fn Plan.is_of(self, db: State, today: Date) -> Bool {
  every part_id: Text {
    if @parts.get(part_id) is some(outlook) {
      identical(db.parts.row(part_id), some(outlook.part)) and identical(outlook.today, today)
    } else {
      db.parts.row(part_id) is none
    }
  }
}

pub spec fn Plan.spare(self, part_id: Text, day: Int) -> Int {
  outlook = @parts.get(part_id) else return 0
  outlook.left.spare_on(day)
}

pub spec fn count_in(holds: Map<Text, Hold>, part_id: Text, day: Int) -> Int {
  if holds.get(part_id) is some(hold) and hold.from <= day < hold.until { hold.count } else { 0 }
}

// A booking that's being changed is left out, so that it doesn't compete with itself.
pub fn Plan.new(db: State, today: Date, leaving_out: Str? = none) -> Plan {
  claim result.is_of(db, today)

  // It misses nothing that's spoken for, and counts nothing twice.
  claim every part_id: Text {
    every day in today.day_number()..forever {
      result.spare(part_id, day) == free_for(db, today, leaving_out, part_id, day)
    }
  }

  var plan = before_bookings(db, today)
  spec unbooked = plan
  open = db.bookings.all_with_key(it => it.open, true).to_list()
  for done, (id, booking) in open {
    invariant plan.is_of(db, today)
    invariant every part_id: Text {
      every day in today.day_number()..forever {
        if db.parts.row(part_id) is not none {
          plan.spare(part_id, day)
            == unbooked.spare(part_id, day)
              - held_by_others(db, today, open[..done], leaving_out, part_id, day)
        }
      }
    }

    if id != leaving_out { plan.add_booking(db, today, id, booking) }
  }

  proof free_pieces.only_open_bookings_count(db, today, open, leaving_out)
  plan
}

pub fn before_bookings(db: State, today: Date) -> Plan {
  claim result.is_of(db, today)
  claim every part_id: Text {
    every day in today.day_number()..forever {
      if db.parts.row(part_id) is some(part) {
        result.spare(part_id, day)
          == usable(part) - in_the_wash(db.wash.entries(), today, part_id, day)
      }
    }
  }

  var plan = Plan {
    parts: Map.of(db.parts.all().to_list(), ((id, part)) => (copy id, Outlook(part, today))),
  }

  loads = db.wash.all().to_list()
  for done, (_, load) in loads {
    invariant plan.is_of(db, today)
    invariant every part_id: Text {
      every day in today.day_number()..forever {
        if db.parts.row(part_id) is some(part) {
          plan.spare(part_id, day) == usable(part) - in_the_wash(loads[..done], today, part_id, day)
        }
      }
    }

    plan.parts[load.part_id].set_aside(wash_hold(load, today))
  }

  plan
}

pub fn Plan.add_booking(edit self, db: State, today: Date, id: Text, booking: Booking) {
  proved require @is_of(db, today) and identical(db.bookings.row(id), some(booking))
  claim @is_of(db, today)
  claim every part_id: Text {
    every day in today.day_number()..forever {
      if db.parts.row(part_id) is not none {
        @spare(part_id, day)
          == (old self).spare(part_id, day) - held_by(db, today, id, part_id, day)
      }
    }
  }

  holds = @holds_of(db, today, id, booking)
  for part_id, hold in holds {
    invariant @is_of(db, today)
    invariant every other_id: Text {
      every day: Int {
        @spare(other_id, day)
          == (old self).spare(other_id, day)
            - if _rest.has(other_id) { 0 } else { count_in(holds, other_id, day) }
      }
    }

    @parts[part_id].set_aside(hold)
  }
}

fn Outlook.new(part: Part, today: Date) -> Outlook {
  whole = Supply { usable: part.counts.shelved + part.counts.out + part.counts.washing }
  Outlook { part, today, left: whole }
}

fn Outlook.set_aside(edit self, hold: Hold) { @left.holds.push(hold) }

// A load that's late is expected tomorrow.
fn wash_hold(load: WashLoad, today: Date) -> Hold {
  until = if load.ready < today { today.day_number() + 1 } else { load.ready.day_number() }
  Hold { count: load.count, from: today.day_number(), until }
}

// What a booking keeps from everyone else, by part.
pub fn Plan.holds_of(self, db: State, today: Date, id: Str, booking: Booking) -> Map<Text, Hold> {
  proved require @is_of(db, today) and identical(db.bookings.row(id), some(booking))
  claim every part_id: Text {
    every day in today.day_number()..forever {
      count_in(result, part_id, day) == held_by(db, today, id, part_id, day)
    }
  }

  var holds = Map<Text, Hold>()
  pieces = pieces_of(db, id, booking)
  for part_id, count in pieces {
    invariant every other_id: Text {
      every day in today.day_number()..forever {
        count_in(holds, other_id, day)
          == if _rest.has(other_id) { 0 } else { held_by(db, today, id, other_id, day) }
      }
    }

    holds[part_id] = @parts[part_id].hold_for(booking, count)
  }

  holds
}

// Once a booking is out, it has the pieces that were handed over, which may be fewer than it asked
// for.
pub fn pieces_of(db: State, id: Str?, booking: Booking) -> Map<Text, Int> {
  claim every part_id: Text {
    (result.get(part_id) else 0) == taken_by(db, id, booking, part_id)
  }

  match booking.stage {
    :booked => pieces_for(booking.lines)
    :out => {
      lent_id = id else return Map()
      Map.of(db.loans.all().under(lent_id).to_list(), ((key, loan)) => (key.1, Int(loan.out)))
    }
    :returned | :canceled => Map()
  }
}

// A loan holds its pieces until it's expected and they're washed. After its return day, a booking
// that wasn't collected holds nothing.
fn Outlook.hold_for(self, booking: Booking, count: Count) -> Hold {
  if booking.stage is :out {
    until = booking.expected_day(@today) + @part.wash_days
    return Hold { count, from: @today.day_number(), until }
  }

  (from, until) = @days_held(booking.pickup, booking.due)
  if booking.due < @today { Hold {} } else { Hold { count, from, until } }
}

// From pickup through washing: the first day that a piece is taken, and the first that it's free
// again.
pub fn Outlook.days_held(self, pickup: Date, due: Date) -> (Int, Int) {
  (max(pickup.day_number(), @today.day_number()), due.day_number() + @part.wash_days)
}

// Why a booking can't be accepted.
pub data Lack { key part: Text, needed: Int, free: Int, day: Date } where 0 <= free < needed

pub fn Outlook.lack(self, needed: Int, pickup: Date, due: Date, had: Hold) -> Lack? {
  claim (result is none) == every day: Int {
    if @today.day_number() <= day
        and pickup.day_number() <= day < due.day_number() + @part.wash_days {
      needed <= @left.spare_on(day) or needed <= had.count_on(day)
    }
  }

  (from, until) = @days_held(pickup, due)
  if until <= from { return none }
  limit = @left.limit(from, until, had)
  if needed <= limit.count { return none }
  Lack { part: @part.name, needed, free: limit.count, day: Date.from_day_number(limit.day) }
}
