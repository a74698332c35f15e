// Which bookings are short, once the pieces have been shared out among them.
import time { Date }
import ../share/part_counts { PartCount }
import ./booking { Booking, Line }
import ./counts { Count }
import ./plan { Plan }
import ./sharing { Share }
import ./state { State }

// A set that a booking gets too few of.
pub data ShortSet { key set_id: Text, set: Text, whole: Int, booked: Int }

// This has only the bookings that are short, by id. Their `shortages` are the pieces that they have
// to do without.
pub data Allotment { shortages: Map<Text, List<PartCount>>, short_sets: Map<Text, List<ShortSet>> }

// Only a booking that waits to be collected can be short. So this serves for looking at any other,
// and saves sharing everything out.
pub fn Allotment.with_nobody_short() -> Allotment {
  Allotment { shortages: Map(), short_sets: Map() }
}

// With `first`, it's as if that booking had the first turn.
pub fn Allotment.new(db: State, today: Date, first: Str? = none) -> Allotment {
  // What's out is never shared again, and a booking that has lapsed isn't waiting.
  var on_hand = plan.before_bookings(db, today), queue = List<(Text, Booking)>()
  for (id, booking) in take db.bookings.all_with_key(it => it.open, true).to_list() {
    if booking.stage is :out {
      on_hand.add_booking(db, today, id, booking)
    } else if booking.due >= today {
      queue.push((id, booking))
    }
  }

  queue.sort_by(((id, booking)) => (id != first, booking.turn))
  var allotted = Allotment.with_nobody_short()
  for share in sharing.share_out(on_hand, queue) {
    if share.lines.all(filled => filled.sets == filled.line.quantity) { continue }
    allotted.shortages[share.id] = shortages_in(share, on_hand)
    allotted.short_sets[share.id] = short_sets_in(share, db)
  }

  allotted
}

fn shortages_in(share: Share, on_hand: Plan) -> List<PartCount> {
  share.short
    .map((part_id, count) => PartCount { part_id, part: on_hand.parts[part_id].part.name, count })
    .filter(shortage => shortage.count > 0)
    .sorted_by(shortage => shortage.part_id)
}

fn short_sets_in(share: Share, db: State) -> List<ShortSet> {
  share.lines.filter_map(filled => {
    Line { set_id, quantity, .. } = filled.line
    if filled.sets == quantity { return none }
    ShortSet { set_id, set: db.set_name(set_id), whole: filled.sets, booked: quantity }
  })
}

pub fn Allotment.shortages_of(self, booking_id: Str) -> List<PartCount> {
  @shortages.get(booking_id) else []
}

pub fn Allotment.short_sets_of(self, booking_id: Str) -> List<ShortSet> {
  @short_sets.get(booking_id) else []
}

pub fn Allotment.short_by(self, booking_id: Str, part_id: Str) -> Count {
  @shortages_of(booking_id).first_where(shortage => shortage.part_id == part_id)?.count else 0
}

pub fn Allotment.whole_sets(self, booking_id: Str, line: Line) -> Int {
  @short_sets.get(booking_id)?.first_where(short => short.set_id == line.set_id)?.whole
    else line.quantity
}

pub fn Allotment.gives_the_same(self, other: Allotment, booking_id: Str) -> Bool {
  @shortages.get(booking_id) == other.shortages.get(booking_id)
    and @short_sets.get(booking_id) == other.short_sets.get(booking_id)
}
