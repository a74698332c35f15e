// The rules about a booking's own row, whoever changes it: its terms, its turn and its days.
part of state

// ## Terms

inline fn check_terms(before: State, after: State, edit tx: saved_state.Tx) {
  clients_match = after.clients.all_changes(before.clients, (id, _, client) => {
    client?.owner == after.bookings.get(id)?.caterer_id
  })

  kept_clients = tx.keeps_rule("a client belongs to its booking's caterer", clients_match)
  proved require kept_clients

  stages_in_order =
    after.bookings.all_changes(before.bookings, (_, was, now) => may_follow(was?.stage, now?.stage))
  kept_stages = tx.keeps_rule("a booking goes through its stages in order", stages_in_order)
  proved require kept_stages

  terms_are_settled =
    after.bookings.all_changes(before.bookings, (_, was, now) => keeps_what_is_settled(was, now))
  kept_terms = tx.keeps_rule("what's settled about a booking stays so", terms_are_settled)
  proved require kept_terms

  sets_are_whole = after.bookings.all_changes(before.bookings, (_, was, now) => {
    booking = now else return true
    booking.lines.all(line => is_on_offer(before, line) or was_promised(was, line))
  })

  kept_sets = tx.keeps_rule("sets are only added as the catalog has them", sets_are_whole)
  proved require kept_sets
}

// A stage is none before its booking is made, and would be again if that were removed.
fn may_follow(was: Stage?, now: Stage?) -> Bool {
  match (was, now) {
    (none | some(:canceled), some(:booked))
      | (some(:booked), some(:out | :canceled))
      | (some(:out), some(:returned)) => true
    else => was == now
  }
}

// Whoever changes it, a booking stays with its caterer. Going to another stage changes nothing
// else, but for the turn of one that's brought back. Only the return day changes while it's out,
// and nothing does while it's canceled or once it's returned.
fn keeps_what_is_settled(was: Booking?, now: Booking?) -> Bool {
  (some(previous), some(booking)) = (was, now) else return true
  match (previous.stage, booking.stage) {
    (:booked, :booked) => booking.caterer_id == previous.caterer_id
    (:out, :out) => booking == Booking { ..previous, due: booking.due }
    (:canceled, :booked) => booking == Booking { ..previous, stage: :booked, turn: booking.turn }
    else => booking == Booking { ..previous, stage: booking.stage }
  }
}

fn is_on_offer(db: State, line: Line) -> Bool {
  db.sets.get(line.set_id) is some(set) and not set.is_retired and set.contents == line.contents
}

fn was_promised(was: Booking?, line: Line) -> Bool {
  previous = was else return false
  previous.lines.any(had => {
    had.set_id == line.set_id and had.contents == line.contents and had.quantity >= line.quantity
  })
}

// ## Turns

inline fn check_turns(before: State, after: State, edit tx: saved_state.Tx) {
  joins_at_the_back = after.bookings.all_changes(before.bookings, (_, was, now) => {
    booking = now else return true
    not has_to_go_last(was, booking) or booking.turn >= before.next_turn()
  })

  kept_going_last =
    tx.keeps_rule("a booking that's new or asks for more goes last", joins_at_the_back)
  proved require kept_going_last
  proved require if before.has_valid_turns() and not tx.skips_proof {
    nobody_jumps_the_queue(before, after)
  }
}

fn has_to_go_last(was: Booking?, now: Booking) -> Bool {
  previous = was else return true
  now.stage is :booked and (previous.stage is :canceled or now.asks_for_more_than(previous))
}

// Whether each booking that now asks for a piece on a day when it didn't, as one does that's new or
// brought back, is behind all of the others that were there.
spec fn nobody_jumps_the_queue(before: State, after: State) -> Bool {
  every id: Text {
    if after.bookings.row(id) is some(saved)
        and has_asked_for_more(before.bookings.row(id), saved) {
      every other_id: Text {
        if other_id != id and before.bookings.row(other_id) is some(other) {
          other.turn < saved.turn
        }
      }
    }
  }
}

spec fn has_asked_for_more(was: Booking?, now: Booking) -> Bool {
  previous = was else return true
  now.stage is :booked and any part_id: Text {
    any day: Int {
      asked_on(now, part_id, day) > asked_on(previous, part_id, day)
    }
  }
}

spec fn asked_on(booking: Booking, part_id: Text, day: Int) -> Int {
  is_booked = booking.stage is not :canceled
    and booking.pickup.day_number() <= day <= booking.due.day_number()
  if is_booked { free_pieces.asked_for(booking.lines, part_id) } else { 0 }
}

inline fn check_next_turn_is_last(before: State, after: State, edit checks: saved_state.Checks) {
  next_turn = after.next_turn()
  turns_are_taken = next_turn >= before.next_turn()
    and after.bookings.all_changes(before.bookings, (_, was, now) => {
      now is some(booking)
        and (booking.turn < next_turn or (was is some(previous) and booking.turn <= previous.turn))
    })

  kept_next_turn = checks.keeps_rule("no turn is after the next booking's", turns_are_taken)
  proved require kept_next_turn

  // A start is only proved to have valid turns with the help of this.
  proved require if checks.have_passed() { turns_are_taken }
}

spec fn State.has_valid_turns(self) -> Bool {
  every id: Text {
    if @bookings.row(id) is some(booking) {
      booking.turn < @bookings.count_in(:all) + @turns_retaken
    }
  }
}

// ## Days

inline fn check_days(before: State, after: State, edit tx: saved_state.Tx, today: Date) {
  goes_out_on_time = after.bookings.all_changes(before.bookings, (_, was, now) => {
    booking = now else return true
    was?.stage != :booked or booking.stage != :out or booking.pickup <= today <= booking.due
  })

  kept_days = tx.keeps_rule("a booking is handed over on one of its days", goes_out_on_time)
  proved require kept_days

  comes_back_in_time = after.bookings.all_changes(before.bookings, (_, was, now) => {
    booking = now else return true
    was?.stage != :canceled or booking.stage != :booked or today <= booking.due
  })

  kept_undoing =
    tx.keeps_rule("a cancellation isn't undone after the return day", comes_back_in_time)
  proved require kept_undoing

  date_holds = after.zone == before.zone
    or storeroom.today(after, tx.now) >= today
    or after.bookings.count_by(it => it.open, true) == 0
  kept_date = tx.keeps_rule("the date doesn't go back while a booking is open", date_holds)
  proved require kept_date
  proved require tx.skips_proof or revives_nothing(before, after, tx.now)
}

// Whether each booking that had lapsed still has, unless the change gave it another return day.
// Its pieces may have been promised to someone else by now.
spec fn revives_nothing(before: State, after: State, now: Moment) -> Bool {
  every id: Text {
    if before.bookings.row(id) is some(was)
        and was.stage is :booked
        and was.due < storeroom.today(before, now)
        and after.bookings.row(id) is some(saved)
        and saved.due == was.due {
      saved.due < storeroom.today(after, now)
    }
  }
}
