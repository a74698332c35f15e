// What one booking may take: whatever the others leave, and whatever it already has.
import time { Date }
import ../share/days
import ./availability { Hold }
import ./booking { Booking }
import ./counts { Count }
import ./plan { Lack, Plan }
import ./state { State }

pub data Room { id: Text, others: Plan, had: Map<Text, Hold> }

// `id` needn't be that of a saved booking.
pub fn Room.new(db: State, today: Date, id: Str) -> Room {
  others = Plan(db, today, leaving_out: id)
  had = if db.bookings.get(id) is some(saved) {
    others.holds_of(db, today, id, saved)
  } else {
    Map()
  }

  Room { id, others, had }
}

pub fn Room.pieces(self, part_id: Str, pickup: Date, due: Date) -> Count {
  outlook = @others.parts[part_id]
  (from, until) = outlook.days_held(pickup, due)
  outlook.left.limit(from, until, @had_of(part_id)).count
}

// The parts that there aren't enough of for the booking to become `wanted`.
pub fn Room.lacks(self, db: State, wanted: Booking) -> List<Lack> {
  var found = List<Lack>()
  for part_id, needed in plan.pieces_of(db, @id, wanted) {
    lack = @others.parts[part_id].lack(needed, wanted.pickup, wanted.due, @had_of(part_id))
    found.push(lack else continue)
  }

  found
}

fn Room.had_of(self, part_id: Str) -> Hold { @had.get(part_id) else Hold {} }

pub fn explain(lack: Lack) -> Text {
  "{lack.part} runs out on {days.short(lack.day)}: {lack.needed} needed, {lack.free} free."
}
