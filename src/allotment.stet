// Which bookings are short, once each part has been shared out among them in turn.
import ./counts { Count }
import ./plan { Plan }

// How many pieces of a part a booking has to do without.
pub data Shortage { key part_id: Text, part: Text, count: Count }

// This has only the bookings that are short, by id.
pub data Allotment { shortages: Map<Text, List<Shortage>> }

// With `first`, it's as if that booking had the first turn.
pub fn Allotment.new(current: Plan, first: Str = "") -> Allotment {
  var shortages = Map<Text, List<Shortage>>()
  for part_id, outlook in current.parts {
    queue = outlook.queue.sorted_by(request => (request.booking_id != first, request.turn))
    shares = outlook.unbooked.share_out(queue.map(request => request.hold))
    for i, request in queue {
      count = request.hold.count - shares[i].count
      if count == 0 { continue }
      shortage = Shortage { part_id, part: outlook.part.name, count }
      shortages.get_or_insert(request.booking_id, []).push(shortage)
    }
  }

  Allotment { shortages }
}

pub fn Allotment.shortages_of(self, booking_id: Str) -> List<Shortage> {
  @shortages.get(booking_id) else []
}

pub fn Allotment.short_by(self, booking_id: Str, part_id: Str) -> Count {
  @shortages_of(booking_id).first_where(shortage => shortage.part_id == part_id)?.count else 0
}
