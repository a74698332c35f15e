// The rule that no booking takes a piece that isn't free, as `State.rules` tests it after every
// change. Bookings are decided by plan.stet and availability.stet. This counts again from the saved
// rows, and shares no code with those on purpose, so that one slip can't get past both.
import time { Date }
import ./booking { Booking }
import ./equipment { Part, WashLoad }
import ./state { State }

// Whether there's enough of each part, on each day that this booking holds more of it than it did.
pub fn takes_only_what_is_free(before: State, after: State, id: Str, today: Date) -> Bool {
  booking = after.bookings.get(id) else return true
  previous = before.bookings.get(id)
  open = after.bookings.all_with_key(it => it.open, true).to_list()
  wash = after.wash.all().values()
  part_ids = Set.of(booking.lines.flat_map(line => line.contents.map(portion => portion.part_id)))
  for part_id in part_ids {
    part = after.parts.get(part_id) else return false
    loads = wash.filter(load => load.part_id == part_id)
    for day in max(today, booking.pickup).day_number()..booking.due.day_number() + part.wash_days {
      census = Census { part_id, part, day, today: today.day_number() }
      had = if previous is some(was) { census.held_by(before, id, was) } else { 0 }
      if census.held_by(after, id, booking) > had and not census.has_enough(after, open, loads) {
        return false
      }
    }
  }

  true
}

// Whether this is a loan that the manager may give a day on which its pieces aren't free: one that
// was overdue, or of which she has just counted some in.
pub fn is_late(before: State, after: State, id: Str, today: Date) -> Bool {
  was = before.bookings.get(id) else return false
  was.stage is :out
    and (was.due < today or before.loans.all()
      .under(id)
      .to_list()
      .any(((key, loan)) => { after.loans.get(key) is some(now) and now.out < loan.out }))
}

// A count of one part on one day, as it looks today.
data Census { part_id: Text, part: Part, day: Int, today: Int }

fn Census.has_enough(self, db: State, open: [(Text, Booking)], loads: [WashLoad]) -> Bool {
  held = open.sum(((id, booking)) => @held_by(db, id, booking))
  held + @in_the_wash(loads) + @part.counts.broken + @part.counts.missing <= @part.counts.owned
}

fn Census.held_by(self, db: State, id: Str, booking: Booking) -> Int {
  days_late = @today - booking.due.day_number()
  is_past_due = days_late > 0
  back = if is_past_due { @today + days_late } else { booking.due.day_number() }
  is_clean_again = @day >= back + @part.wash_days
  match booking.stage {
    :booked if booking.pickup.day_number() <= @day and not is_clean_again and not is_past_due =>
      @asked_by(booking)
    :out if not is_clean_again => db.loans.get((id, @part_id))?.out else 0
    else => 0
  }
}

fn Census.asked_by(self, booking: Booking) -> Int {
  booking.lines.sum(line => {
    line.quantity
      * (line.contents.first_where(portion => portion.part_id == @part_id)?.count else 0)
  })
}

fn Census.in_the_wash(self, loads: [WashLoad]) -> Int {
  loads.sum(load => {
    ready = load.ready.day_number()
    is_waiting = @day < ready or (ready < @today and @day == @today)
    if is_waiting { load.count } else { 0 }
  })
}
