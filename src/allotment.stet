// Which bookings are short, once the pieces have been shared out among them.
import time { Date }
import ./booking { Booking }
import ./counts { Count }
import ./plan
import ./sharing
import ./state { State }

// How many pieces of a part a booking has to do without.
pub data Shortage { key part_id: Text, part: Text, count: Count }

// This has only the bookings that are short, by id.
pub data Allotment { shortages: Map<Text, List<Shortage>> }

// With `first`, it's as if that booking had the first turn.
pub fn Allotment.new(db: State, today: Date, first: Str = "") -> Allotment {
  var on_hand = plan.before_bookings(db, today), queue = List<(Text, Booking)>()
  for (id, booking) in take db.bookings.all_with_key(it => it.open, true).to_list() {
    if booking.stage is :out {
      on_hand.add_booking(db, today, id, booking)
    } else if booking.due >= today {
      queue.push((id, booking))
    }
  }

  queue.sort_by(((id, booking)) => (id != first, booking.turn))
  var shortages = Map<Text, List<Shortage>>()
  for share in sharing.share_out(on_hand, queue) {
    short = share.short.filter_map((part_id, count) => {
      if count == 0 { return none }
      Shortage { part_id, part: on_hand.parts[part_id].part.name, count }
    })

    if not short.is_empty() {
      shortages[share.id] = short.sorted_by(shortage => shortage.part_id)
    }
  }

  Allotment { shortages }
}

pub fn Allotment.shortages_of(self, booking_id: Str) -> List<Shortage> {
  @shortages.get(booking_id) else []
}

pub fn Allotment.short_by(self, booking_id: Str, part_id: Str) -> Count {
  @shortages_of(booking_id).first_where(shortage => shortage.part_id == part_id)?.count else 0
}
