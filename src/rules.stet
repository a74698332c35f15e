// The rules that every change has to follow, whichever mutation made it. If one is broken, nothing
// is saved. Each that has a `proved require` is also proved of every mutation.
part of state

pub State is saved_state.Stored {
  keeps_members = true
  keeps_jobs = true
  staff_role = Role.manager.rank()  // The lowest rank for an export that takes `Staff`.

  fn rules(before: State, after: State, edit tx: saved_state.Tx) {
    State {
      names,
      senders,
      parts,
      sets,
      wash,
      moves,
      bookings,
      clients,
      loans,
      events,
      zone,
      turns_retaken: _,
    } = after

    (is_manager, today) = (roles.is_manager(tx.role), storeroom.today(before, tx.now))

    only_own_name = names.all_changes(before.names, (member_id, _, _) => member_id == tx.user_id)
    tx.guard_rule("only a manager can set someone else's name", only_own_name or is_manager)

    senders_are_true = senders.all_changes(before.senders, (id, _, now) => {
      if now is none { tx.members.get(id)?.invited != true } else { now == tx.user_id }
    })

    tx.guard_rule("a waiting invitation belongs to whoever last sent it", senders_are_true)

    // An account can change while no row does, so this has to look at them all.
    senders_are_managers = senders.all().values().all(id => is_in_charge(tx.members.get(id)))
    tx.guard_rule("an invitation only waits while its sender is a manager", senders_are_managers)

    is_storeroom_untouched = parts.all_changes(before.parts, (_, _, _) => false)
      and sets.all_changes(before.sets, (_, _, _) => false)
      and wash.all_changes(before.wash, (_, _, _) => false)
      and moves.all_changes(before.moves, (_, _, _) => false)
      and loans.all_changes(before.loans, (_, _, _) => false)
      and zone == before.zone
    kept_storeroom =
      tx.keeps_rule("only a manager changes the storeroom", is_manager or is_storeroom_untouched)
    proved require kept_storeroom

    only_own_bookings = bookings.all_changes(
      before.bookings,
      (_, was, now) => caterer_may(tx.user_id, today, was, now),
    )
      and clients.all_changes(
        before.clients,
        (id, _, _) => bookings.get(id) is some(booking)
          and booking.caterer_id == tx.user_id
          and booking.stage.is_open(),
      )
      and events.all_changes(
        before.events,
        (key, _, _) => bookings.get(key.0)?.caterer_id == tx.user_id,
      )
    kept_bookings = tx.keeps_rule(
      "a caterer only makes, changes and cancels their own bookings",
      is_manager or only_own_bookings,
    )
    proved require kept_bookings

    clients_match = clients.all_changes(
      before.clients,
      (id, _, client) => client?.owner == bookings.get(id)?.caterer_id,
    )
    kept_clients = tx.keeps_rule("a client belongs to its booking's caterer", clients_match)
    proved require kept_clients

    stages_in_order =
      bookings.all_changes(before.bookings, (_, was, now) => may_follow(was?.stage, now?.stage))
    kept_stages = tx.keeps_rule("a booking goes through its stages in order", stages_in_order)
    proved require kept_stages

    joins_at_the_back = bookings.all_changes(before.bookings, (_, was, now) => {
      booking = now else return true
      not has_to_go_last(was, booking) or booking.turn >= before.next_turn()
    })

    kept_turns = tx.keeps_rule("a booking that's new or asks for more goes last", joins_at_the_back)
    proved require kept_turns
    proved require if before.has_valid_turns() and not tx.skips_proof {
      nobody_jumps_the_queue(before, after)
    }

    terms_are_settled =
      bookings.all_changes(before.bookings, (_, was, now) => keeps_what_is_settled(was, now))
    kept_terms = tx.keeps_rule("what's settled about a booking stays so", terms_are_settled)
    proved require kept_terms

    // The rule about free pieces takes a line's contents on trust.
    sets_are_whole = bookings.all_changes(before.bookings, (_, was, now) => {
      booking = now else return true
      booking.lines.all(line => is_on_offer(before, line) or was_promised(was, line))
    })

    kept_sets = tx.keeps_rule("sets are only added as the catalog has them", sets_are_whole)
    proved require kept_sets

    // `invariants` guards this one. Here it's proved without the help of that guard.
    proved require if before.has_valid_loans() and not tx.skips_proof { after.has_valid_loans() }

    // The rule about free pieces doesn't look at the days before a pickup.
    goes_out_on_time = bookings.all_changes(before.bookings, (_, was, now) => {
      booking = now else return true
      was?.stage != :booked or booking.stage != :out or booking.pickup <= today <= booking.due
    })

    kept_days = tx.keeps_rule("a booking is handed over on one of its days", goes_out_on_time)
    proved require kept_days

    // The rule about free pieces finds nothing wrong with a booking that has lapsed.
    comes_back_in_time = bookings.all_changes(before.bookings, (_, was, now) => {
      booking = now else return true
      was?.stage != :canceled or booking.stage != :booked or today <= booking.due
    })

    kept_undoing =
      tx.keeps_rule("a cancellation isn't undone after the return day", comes_back_in_time)
    proved require kept_undoing

    // The rule about free pieces only looks at a booking when its own row changes.
    loans_are_fixed = loans.all_changes(before.loans, (key, was, now) => {
      stays_out = before.bookings.get(key.0)?.stage == :out and bookings.get(key.0)?.stage == :out
      not stays_out or now?.taken == was?.taken
    })

    kept_loans = tx.keeps_rule("a booking that's out has what it was handed", loans_are_fixed)
    proved require kept_loans

    loans_only_come_back = loans.all_changes(before.loans, (_, was, now) => {
      loan = now else return true
      previous = was else return loan.out == loan.taken
      only_comes_back(previous, loan)
    })

    kept_counts = tx.keeps_rule("no piece is counted in twice", loans_only_come_back)
    proved require kept_counts

    ends_with_its_loans = loans.all_changes(before.loans, (key, was, now) => {
      is_counted = was is some(previous) and now?.out != previous.out
      not is_counted or bookings.get(key.0)?.stage != :out or after.has_pieces_out(key.0)
    })

    kept_ends = tx.keeps_rule("a booking is returned once nothing is out", ends_with_its_loans)
    proved require kept_ends

    // The rule about free pieces takes both sides of a change to be on the same day.
    date_holds = zone == before.zone
      or storeroom.today(after, tx.now) >= today
      or bookings.count_by(it => it.open, true) == 0
    kept_date = tx.keeps_rule("the date doesn't go back while a booking is open", date_holds)
    proved require kept_date
    proved require tx.skips_proof or revives_nothing(before, after, tx.now)

    is_clean = only_shelves_what_is_clean(before, after)
    kept_clean = tx.keeps_rule("nothing reaches the shelf unwashed", is_clean)
    proved require kept_clean

    has_time = allows_time_to_wash(before, after, today)
    kept_time = tx.keeps_rule("a load is due after its part's washing time", has_time)
    proved require kept_time

    is_accounted_for = accounts_for_what_is_owned(before, after)
    kept_owned = tx.keeps_rule("only buying and giving up change what's owned", is_accounted_for)
    proved require kept_owned

    history_is_fixed = moves.all_old_rows(before.moves, _ => false)
      and events.all_old_rows(before.events, _ => false)
    kept_history = tx.keeps_rule("history is never rewritten", history_is_fixed)
    proved require kept_history

    // This is both counted again and proved. The count isn't proved to agree with the proof.
    nothing_overbooked = bookings.all_changes(before.bookings, (id, _, _) => {
      (is_manager and overbooking.is_late(before, after, id, today))
        or overbooking.takes_only_what_is_free(before, after, id, today)
    })

    tx.guard_rule("a booking only takes pieces that are free", nothing_overbooked)
    proved require if before.has_valid_loans() and not tx.skips_proof {
      free_pieces.overbooks_nothing(before, after, today, is_manager)
    }
  }

  // How the tables agree with one another. A release also tests these on the rows that it starts
  // with.
  fn invariants(before: State, after: State, edit checks: saved_state.Checks) {
    washing_adds_up = after.wash.totals_match(
      before.wash,
      key: load => load.part_id,
      amount: load => load.count,
      totals: after.parts,
      totals_before: before.parts,
      total: part => part.counts.washing,
    )
    kept_washing = checks.keeps_rule("what's counted as washing is in the wash", washing_adds_up)
    proved require kept_washing

    loans_add_up = after.loans.totals_match(
      before.loans,
      key: loan => loan.part_id,
      amount: loan => loan.out,
      totals: after.parts,
      totals_before: before.parts,
      total: part => part.counts.out,
    )
    kept_loans = checks.keeps_rule("what's counted as out is on a loan", loans_add_up)
    proved require kept_loans

    checks.guard_rule("a booking's loans match its stage", loans_match_stages(before, after))
    proved require if before.has_valid_loans() and checks.have_passed() { after.has_valid_loans() }

    next_turn = after.next_turn()
    turns_are_taken = next_turn >= before.next_turn()
      and after.bookings.all_changes(before.bookings, (_, was, now) => {
        now is some(booking)
          and (booking.turn < next_turn
            or (was is some(previous) and booking.turn <= previous.turn))
      })

    kept_turns = checks.keeps_rule("no turn is after the next booking's", turns_are_taken)
    proved require kept_turns

    // The second line is only proved of a start with the help of the first.
    proved require if checks.have_passed() { turns_are_taken }
    proved require if before.has_valid_turns() and checks.have_passed() { after.has_valid_turns() }
  }
}

spec fn State.has_valid_turns(self) -> Bool {
  every id: Text {
    if @bookings.row(id) is some(booking) {
      booking.turn < @bookings.count_in(:all) + @turns_retaken
    }
  }
}

pub proof fn new_state_is_valid() {
  claim State {}.has_valid_turns() and State {}.has_valid_loans()
}

// Whether each booking that now asks for a piece on a day when it didn't, as one does that's new or
// brought back, is behind all of the others that were there.
spec fn nobody_jumps_the_queue(before: State, after: State) -> Bool {
  every id: Text {
    if after.bookings.row(id) is some(saved)
        and has_asked_for_more(before.bookings.row(id), saved) {
      every other_id: Text {
        if other_id != id and before.bookings.row(other_id) is some(other) {
          other.turn < saved.turn
        }
      }
    }
  }
}

spec fn has_asked_for_more(was: Booking?, now: Booking) -> Bool {
  previous = was else return true
  now.stage is :booked and any part_id: Text {
    any day: Int {
      asked_on(now, part_id, day) > asked_on(previous, part_id, day)
    }
  }
}

spec fn asked_on(booking: Booking, part_id: Text, day: Int) -> Int {
  is_booked = booking.stage is not :canceled
    and booking.pickup.day_number() <= day <= booking.due.day_number()
  if is_booked { free_pieces.asked_for(booking.lines, part_id) } else { 0 }
}

// Whether each booking that had lapsed still has, unless the change gave it another return day.
// Its pieces may have been promised to someone else by now.
spec fn revives_nothing(before: State, after: State, now: Moment) -> Bool {
  every id: Text {
    if before.bookings.row(id) is some(was)
        and was.stage is :booked
        and was.due < storeroom.today(before, now)
        and after.bookings.row(id) is some(saved)
        and saved.due == was.due {
      saved.due < storeroom.today(after, now)
    }
  }
}

fn is_in_charge(account: members.Member?) -> Bool {
  account is some(member) and roles.is_manager(member.role) and not member.disabled
}

fn has_to_go_last(was: Booking?, now: Booking) -> Bool {
  previous = was else return true
  now.stage is :booked and (previous.stage is :canceled or now.asks_for_more_than(previous))
}

// Even with a booking of their own, a caterer can't choose its turn, give it away, or say that it's
// out or back. Nor can they touch a loan that's overdue.
fn caterer_may(user_id: Str, today: Date, was: Booking?, now: Booking?) -> Bool {
  booking = now else return false
  if booking.caterer_id != user_id { return false }
  previous = was else return true
  previous.caterer_id == user_id
    and (booking.turn == previous.turn or has_to_go_last(was, booking))
    and not (previous.stage is :out and previous.due < today)
    and match previous.stage {
      :booked | :out => booking.stage == previous.stage or booking.stage is :canceled
      :canceled => booking.stage is :booked
      :returned => false
    }
}

// Whoever changes it, a booking stays with its caterer. Going to another stage changes nothing
// else, but for the turn of one that's brought back. Only the return day changes while it's out,
// and nothing does while it's canceled or once it's returned.
fn keeps_what_is_settled(was: Booking?, now: Booking?) -> Bool {
  (some(previous), some(booking)) = (was, now) else return true
  match (previous.stage, booking.stage) {
    (:booked, :booked) => booking.caterer_id == previous.caterer_id
    (:out, :out) => booking == Booking { ..previous, due: booking.due }
    (:canceled, :booked) => booking == Booking { ..previous, stage: :booked, turn: booking.turn }
    else => booking == Booking { ..previous, stage: booking.stage }
  }
}

fn is_on_offer(db: State, line: Line) -> Bool {
  db.sets.get(line.set_id) is some(set) and not set.is_retired and set.contents == line.contents
}

fn was_promised(was: Booking?, line: Line) -> Bool {
  previous = was else return false
  previous.lines.any(had => {
    had.set_id == line.set_id and had.contents == line.contents and had.quantity >= line.quantity
  })
}

// A stage is none before its booking is made, and would be again if that were removed.
fn may_follow(was: Stage?, now: Stage?) -> Bool {
  match (was, now) {
    (none | some(:canceled), some(:booked))
      | (some(:booked), some(:out | :canceled))
      | (some(:out), some(:returned)) => true
    else => was == now
  }
}
