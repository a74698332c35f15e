// Sharing out the pieces among the bookings that wait for them: whole sets first, and then loose
// pieces.
import time { Date }
import ./availability { Hold, Remainder }
import ./booking { Booking, Line }
import ./counts { Count }
import ./equipment { Portion }
import ./plan { Plan }

// One of a booking's lines, and how many of its sets it gets whole.
pub data Filled { line: Line, sets: Int }

// `short` has the pieces that the booking goes without, by part.
pub data Share { id: Text, pickup: Date, due: Date, lines: List<Filled>, short: Map<Text, Int> }

// `on_hand` counts none of the bookings in `queue`. Those are in turn, and so are their shares.
pub fn share_out(on_hand: Plan, take queue: List<(Text, Booking)>) -> List<Share> {
  var left = Pool(on_hand), shares = List<Share>()
  for (id, booking) in take queue { shares.push(left.give_whole_sets(on_hand, id, booking)) }
  for edit share in shares { left.give_loose_pieces(on_hand, edit share) }
  shares
}

// The pieces that nobody has been given yet, by part.
data Pool { parts: Map<Text, Remainder> }

fn Pool.new(on_hand: Plan) -> Pool {
  var parts = Map<Text, Remainder>()
  for part_id, outlook in on_hand.parts {
    parts[part_id] = Remainder { supply: outlook.left, today: outlook.today.day_number() }
  }

  Pool { parts }
}

fn Pool.give_whole_sets(edit self, on_hand: Plan, take id: Text, take booking: Booking) -> Share {
  Booking { pickup, due, lines, .. } = take booking
  var share = Share { id, pickup, due, lines: [], short: Map() }
  for line in take lines {
    var sets = Int(line.quantity)
    for Portion { part_id, count } in line.contents {
      sets = @parts[part_id].most_for(share.hold(on_hand, part_id, sets * count)) / count
    }

    for Portion { part_id, count } in line.contents {
      @parts[part_id].deduct(share.hold(on_hand, part_id, sets * count))
      if sets < line.quantity {
        share.short.get_or_insert(part_id, 0) += (line.quantity - sets) * count
      }
    }

    share.lines.push(Filled { line, sets })
  }

  share
}

fn Pool.give_loose_pieces(edit self, on_hand: Plan, edit share: Share) {
  for part_id, lacking in copy share.short {
    count = @parts[part_id].most_for(share.hold(on_hand, part_id, lacking))
    @parts[part_id].deduct(share.hold(on_hand, part_id, count))
    share.short[part_id] = lacking - count
  }
}

fn Share.hold(self, on_hand: Plan, part_id: Str, count: Count) -> Hold {
  (from, until) = on_hand.parts[part_id].days_held(@pickup, @due)
  Hold { count, from, until }
}
