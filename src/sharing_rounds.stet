// The two rounds of sharing out. Each takes the bookings in turn.
part of sharing

// The pieces that nobody has been given yet, by part.
data Pool { parts: Map<Text, Remainder> }

fn Pool.new(on_hand: Plan) -> Pool {
  var parts = Map<Text, Remainder>()
  for part_id, outlook in on_hand.parts {
    parts[part_id] = Remainder { supply: outlook.left, today: outlook.today.day_number() }
  }

  Pool { parts }
}

// ## Whole sets

fn Pool.first_round(edit self, on_hand: Plan, take queue: List<(Text, Booking)>) -> List<Share> {
  proved require every part_id: Text {
    every day: Int { @spare(part_id, day) == on_hand.spare(part_id, day) }
  }

  claim result.size == (old queue).size
  claim every i, share in result { share.is_for((old queue)[i].0, (old queue)[i].1) }
  claim every share in result { share.is_just_sets() }
  claim every i, share in result { share.has_every_set_after(result[..i], on_hand) }
  claim @is_left_by([], result, on_hand)

  var shares = List<Share>()
  for (id, booking) in take queue {
    invariant every i, share in shares { share.has_every_set_after(shares[..i], on_hand) }
    invariant @is_left_by([], shares, on_hand)

    shares.push(@give_whole_sets(on_hand, id, booking))
  }

  shares
}

fn Pool.give_whole_sets(edit self, on_hand: Plan, take id: Text, take booking: Booking) -> Share {
  claim result.is_for(old id, old booking) and result.is_just_sets()
  claim every part_id: Text {
    @has_given(old self, on_hand, result, part_id, in_sets(result.lines, part_id))
  }

  claim every i in 0..result.lines.size { result.is_limited_at(i, old self, on_hand) }

  Booking { pickup, due, lines, .. } = take booking
  var share = Share { id, pickup, due, lines: [], short: Map() }
  for line in take lines {
    invariant every part_id: Text {
      @has_given(old self, on_hand, share, part_id, in_sets(share.lines, part_id))
    }

    invariant every i in 0..share.lines.size { share.is_limited_at(i, old self, on_hand) }

    sets = @give_sets(on_hand, share, line)
    share.add(line, sets)
  }

  share
}

// Gives as many of the line's sets as the pieces make, and returns that number.
fn Pool.give_sets(edit self, on_hand: Plan, share: Share, line: Line) -> Int {
  claim 0 <= result <= line.quantity
  claim every part_id: Text {
    @has_given(old self, on_hand, share, part_id, pieces_in(line.contents, result, part_id))
  }

  claim result == line.quantity or any portion in line.contents {
    any day: Int {
      share.keeps(on_hand, portion.part_id, day) and portion.count > @spare(portion.part_id, day)
    }
  }

  sets = @most_sets(on_hand, share, line)
  prove every portion in line.contents {
    pieces_in(line.contents, sets, portion.part_id) == sets * portion.count
  } by {
    one_portion_of_each(line.contents, sets, portion)
  }

  for done, portion in line.contents {
    invariant every part_id: Text {
      every day: Int {
        @spare(part_id, day)
          == (old self).spare(part_id, day)
            - if share.keeps(on_hand, part_id, day) {
              pieces_in(line.contents[..done], sets, part_id)
            } else {
              0
            }
      }
    }

    @give(on_hand, share, portion.part_id, sets * portion.count)
  }

  sets
}

fn Pool.most_sets(self, on_hand: Plan, share: Share, line: Line) -> Int {
  claim 0 <= result <= line.quantity
  claim every portion in line.contents {
    every day: Int {
      if share.keeps(on_hand, portion.part_id, day) {
        result * portion.count <= max(0, @spare(portion.part_id, day))
      }
    }
  }

  claim result == line.quantity or any portion in line.contents {
    any day: Int {
      share.keeps(on_hand, portion.part_id, day)
        and result * portion.count + portion.count > @spare(portion.part_id, day)
    }
  }

  var sets = Int(line.quantity)
  for Portion { part_id, count } in line.contents {
    sets = @most_pieces(on_hand, share, part_id, sets * count) / count
  }

  sets
}

// The pieces of the sets that it doesn't get are short, until the second round.
fn Share.add(edit self, take line: Line, sets: Int) {
  proved require @is_just_sets() and 0 <= sets <= line.quantity
  claim @is_just_sets()
  claim identical(self, Share { ..old self, lines: @lines, short: @short })
  claim identical(@lines, (old self).lines + [Filled { line: old line, sets }])

  if sets < line.quantity { add_pieces(edit @short, line.contents, line.quantity - sets) }
  @lines.push(Filled { line, sets })
}

fn add_pieces(edit pieces: Map<Text, Int>, contents: [Portion], sets: Int) {
  claim every part_id: Text {
    (pieces.get(part_id) else 0)
      == ((old pieces).get(part_id) else 0) + pieces_in(contents, sets, part_id)
  }

  for portion in contents {
    pieces.get_or_insert(portion.part_id, 0) += sets * portion.count
  }
}

// ## Loose pieces

fn Pool.second_round(edit self, on_hand: Plan, take firsts: List<Share>) -> List<Share> {
  proved require @is_left_by([], firsts, on_hand) and every share in firsts { share.is_just_sets() }
  claim result.size == (old firsts).size
  claim every i, share in result { share.has_the_sets_of((old firsts)[i]) and share.adds_up() }
  claim every i, share in result {
    share.has_every_piece_between(result[..i], (old firsts)[i + 1..], on_hand)
  }

  claim every share in result { @has_nothing_for(share, on_hand) }
  claim @is_left_by(result, [], on_hand)

  var shares = List<Share>()
  for first in take firsts {
    invariant every i, share in shares {
      share.has_the_sets_of((old firsts)[i]) and share.adds_up()
    }

    invariant every i, share in shares {
      share.has_every_piece_between(shares[..i], (old firsts)[i + 1..], on_hand)
    }

    invariant every share in shares { @has_nothing_for(share, on_hand) }
    invariant @is_left_by(shares, (old firsts)[shares.size..], on_hand)

    shares.push(@give_loose_pieces(on_hand, first))
  }

  shares
}

fn Pool.give_loose_pieces(edit self, on_hand: Plan, take share: Share) -> Share {
  proved require share.adds_up()
  claim result.has_the_sets_of(old share)
  claim every part_id: Text {
    @has_topped_up(old self, on_hand, old share, part_id, result.short_of(part_id))
  }

  var short = Map<Text, Int>()
  for part_id, lacking in share.short {
    invariant every other_id: Text {
      if _rest.has(other_id) {
        @has_given(old self, on_hand, share, other_id, 0)
      } else {
        @has_topped_up(old self, on_hand, share, other_id, short.get(other_id) else 0)
      }
    }

    count = @most_pieces(on_hand, share, part_id, lacking)
    @give(on_hand, share, part_id, count)
    short[part_id] = lacking - count
  }

  share.short = short
  share
}

// ## One part, for one booking's days

fn Pool.most_pieces(self, on_hand: Plan, share: Share, part_id: Text, wanted: Count) -> Count {
  @parts[part_id].most_for(share.hold(on_hand, part_id, wanted))
}

fn Pool.give(edit self, on_hand: Plan, share: Share, part_id: Text, count: Count) {
  @parts[part_id].deduct(share.hold(on_hand, part_id, count))
}

fn Share.hold(self, on_hand: Plan, part_id: Str, count: Count) -> Hold {
  (from, until) = on_hand.parts[part_id].days_held(@pickup, @due)
  Hold { count, from, until }
}

// ## For the proofs

spec fn Pool.spare(self, part_id: Text, day: Int) -> Int {
  left = @parts.get(part_id) else return 0
  left.spare_on(day)
}

spec fn Share.has_the_sets_of(self, other: Share) -> Bool {
  identical((@id, @pickup, @due, @lines), (other.id, other.pickup, other.due, other.lines))
}

spec fn Pool.has_nothing_for(self, share: Share, on_hand: Plan) -> Bool {
  every part_id: Text {
    share.short_of(part_id) == 0 or any day: Int {
      share.keeps(on_hand, part_id, day) and @spare(part_id, day) <= 0
    }
  }
}

spec fn Share.is_just_sets(self) -> Bool {
  @adds_up() and every part_id: Text { @gets(part_id) == in_sets(@lines, part_id) }
}

// Whether this is what's on hand, less the shares that are `done` and the whole sets of the `rest`.
spec fn Pool.is_left_by(self, done: [Share], rest: [Share], on_hand: Plan) -> Bool {
  every part_id: Text {
    every day: Int {
      @spare(part_id, day)
          == on_hand.spare(part_id, day)
            - given_on(done, on_hand, part_id, day)
            - in_sets_on(rest, on_hand, part_id, day)
        and @spare(part_id, day) >= min(0, on_hand.spare(part_id, day))
    }
  }
}

spec fn Share.is_limited_at(self, i: Int, before: Pool, on_hand: Plan) -> Bool {
  filled = @lines[i]
  filled.sets == filled.line.quantity or any portion in filled.line.contents {
    any day: Int {
      @keeps(on_hand, portion.part_id, day)
        and in_sets(@lines[..i + 1], portion.part_id) + portion.count
          > before.spare(portion.part_id, day)
    }
  }
}

// Whether this is `before`, less that many pieces on each of the share's days, and they were there.
spec fn Pool.has_given(
  self,
  before: Pool,
  on_hand: Plan,
  share: Share,
  part_id: Text,
  count: Int,
) -> Bool {
  every day: Int {
    if share.keeps(on_hand, part_id, day) {
      @spare(part_id, day) == before.spare(part_id, day) - count
        and count <= max(0, before.spare(part_id, day))
    } else {
      @spare(part_id, day) == before.spare(part_id, day)
    }
  }
}

// Whether the share has been given all but `short` of what it lacked, and no more was left.
spec fn Pool.has_topped_up(
  self,
  before: Pool,
  on_hand: Plan,
  share: Share,
  part_id: Text,
  short: Int,
) -> Bool {
  0 <= short <= share.short_of(part_id)
    and @has_given(before, on_hand, share, part_id, share.short_of(part_id) - short)
    and (short == 0 or any day: Int {
      share.keeps(on_hand, part_id, day) and @spare(part_id, day) <= 0
    })
}

proof fn same_sets_take_the_same(some_shares: [Share], others: [Share], on_hand: Plan) {
  require some_shares.size == others.size
  require every i, share in some_shares { share.has_the_sets_of(others[i]) }
  claim every part_id: Text {
    every day: Int {
      in_sets_on(some_shares, on_hand, part_id, day) == in_sets_on(others, on_hand, part_id, day)
    }
  }

  if others.size > 0 {
    same_sets_take_the_same(some_shares[1..], others[1..], on_hand)
  }
}

// A set lists each of its parts once.
proof fn one_portion_of_each(contents: [Portion], sets: Int, portion: Portion) {
  require every other in contents { other.part_id != portion.part_id or other == portion }
  claim pieces_in(contents, sets, portion.part_id)
    == sets * portion.count * contents.count(other => other.part_id == portion.part_id)

  if contents.size > 0 { one_portion_of_each(contents[1..], sets, portion) }
}
