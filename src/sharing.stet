// Sharing out the pieces among the bookings that wait for them: whole sets first, and then loose
// pieces. This says what the shares are, and sharing_rounds.stet works them out.
part sharing_rounds

import time { Date }
import ./availability { Hold, Remainder }
import ./booking { Booking, Line }
import ./counts { Count }
import ./equipment { Portion }
import ./free_pieces { asked_for }
import ./plan { Plan }

// One of a booking's lines, and how many of its sets it gets whole.
pub data Filled { line: Line, sets: Int }

// `short` has the pieces that the booking goes without, by part.
pub data Share { id: Text, pickup: Date, due: Date, lines: List<Filled>, short: Map<Text, Int> }

// `on_hand` counts none of the bookings in `queue`. Those are in turn, and so are their shares.
pub fn share_out(on_hand: Plan, take queue: List<(Text, Booking)>) -> List<Share> {
  claim result.size == (old queue).size
  claim every i, share in result { share.is_for((old queue)[i].0, (old queue)[i].1) }

  // A share has all the pieces of its whole sets, and no more than was booked.
  claim every share in result { share.adds_up() }

  // No piece is given out twice, or while it's away.
  claim every part_id: Text {
    every day: Int {
      given_on(result, on_hand, part_id, day) <= max(0, on_hand.spare(part_id, day))
    }
  }

  // Only the whole sets that are ahead of it can cost a booking a whole set.
  claim every i, share in result { share.has_every_set_after(result[..i], on_hand) }

  // Only whole sets, and the loose pieces that are ahead of it, can cost a booking a piece.
  claim every i, share in result {
    share.has_every_piece_between(result[..i], result[i + 1..], on_hand)
  }

  // Nobody goes without a piece that's left over on all of their days.
  claim every share in result {
    every part_id: Text {
      share.short_of(part_id) == 0 or any day: Int {
        share.keeps(on_hand, part_id, day)
          and given_on(result, on_hand, part_id, day) >= on_hand.spare(part_id, day)
      }
    }
  }

  var left = Pool(on_hand)
  var shares = left.first_round(on_hand, queue)
  spec firsts = shares
  shares = left.second_round(on_hand, shares)
  prove every i in 0..shares.size {
    shares[i].has_every_set_after(shares[..i], on_hand)
      and shares[i].has_every_piece_between(shares[..i], shares[i + 1..], on_hand)
  } by {
    same_sets_take_the_same(shares[..i], firsts[..i], on_hand)
    same_sets_take_the_same(shares[i + 1..], firsts[i + 1..], on_hand)
  }

  shares
}

// ## What the claims mean

spec fn Share.is_for(self, id: Text, booking: Booking) -> Bool {
  @id == id
    and @pickup == booking.pickup
    and @due == booking.due
    and identical(@lines.map(filled => filled.line), booking.lines)
}

spec fn Share.adds_up(self) -> Bool {
  (every filled in @lines { 0 <= filled.sets <= filled.line.quantity }) and every part_id: Text {
    @short_of(part_id) >= 0 and in_sets(@lines, part_id) <= @gets(part_id)
  }
}

spec fn Share.short_of(self, part_id: Text) -> Int { @short.get(part_id) else 0 }

spec fn Share.gets(self, part_id: Text) -> Int {
  asked_for(@lines.map(filled => filled.line), part_id) - @short_of(part_id)
}

spec fn pieces_in(contents: [Portion], sets: Int, part_id: Text) -> Int {
  contents.sum(portion => if portion.part_id == part_id { sets * portion.count } else { 0 })
}

spec fn in_sets(lines: [Filled], part_id: Text) -> Int {
  lines.sum(filled => pieces_in(filled.line.contents, filled.sets, part_id))
}

// A booking keeps a piece from pickup through that part's washing.
spec fn Share.keeps(self, on_hand: Plan, part_id: Text, day: Int) -> Bool {
  on_hand.parts.get(part_id) is some(outlook)
    and outlook.today.day_number() <= day
    and @pickup.day_number() <= day < @due.day_number() + outlook.part.wash_days
}

spec fn given_on(shares: [Share], on_hand: Plan, part_id: Text, day: Int) -> Int {
  shares.sum(share => if share.keeps(on_hand, part_id, day) { share.gets(part_id) } else { 0 })
}

spec fn in_sets_on(shares: [Share], on_hand: Plan, part_id: Text, day: Int) -> Int {
  shares.sum(share => if share.keeps(on_hand, part_id, day) {
    in_sets(share.lines, part_id)
  } else {
    0
  })
}

// Whether each line has all of its sets, or else one more would need a piece that isn't there, once
// the earlier bookings and lines have their whole sets.
spec fn Share.has_every_set_after(self, earlier: [Share], on_hand: Plan) -> Bool {
  every i, filled in @lines {
    filled.sets == filled.line.quantity or any portion in filled.line.contents {
      any day: Int {
        @keeps(on_hand, portion.part_id, day)
          and in_sets_on(earlier, on_hand, portion.part_id, day)
              + in_sets(@lines[..i + 1], portion.part_id)
              + portion.count
            > on_hand.spare(portion.part_id, day)
      }
    }
  }
}

// Whether each part is all there, or else has none left on one of its days, once the earlier
// bookings have their shares and the later ones their whole sets.
spec fn Share.has_every_piece_between(
  self,
  earlier: [Share],
  later: [Share],
  on_hand: Plan,
) -> Bool {
  every part_id: Text {
    @short_of(part_id) == 0 or any day: Int {
      @keeps(on_hand, part_id, day)
        and given_on(earlier, on_hand, part_id, day)
            + @gets(part_id)
            + in_sets_on(later, on_hand, part_id, day)
          >= on_hand.spare(part_id, day)
    }
  }
}
