// The rules that every change has to follow, whichever mutation made it. If one is broken, nothing
// is saved. Each that has a `proved require` is also proved of every mutation. The `check_`
// functions are in the files account_rules, booking_rules, loan_rules and stock_rules.
part of state

pub State is saved_state.Stored {
  keeps_members = true
  keeps_jobs = true
  staff_role = Role.manager.rank()  // The lowest rank for an export that takes `Staff`.

  fn rules(before: State, after: State, edit tx: saved_state.Tx) {
    // A new table won't compile until it's listed here, which is the time to give it rules.
    State {
      names: _,
      senders: _,
      parts: _,
      sets: _,
      wash: _,
      moves,
      bookings,
      clients: _,
      loans: _,
      events,
      zone: _,
      turns_retaken: _,
    } = after

    (is_manager, today) = (roles.is_manager(tx.role), storeroom.today(before, tx.now))
    check_accounts(before, after, edit tx)
    check_who_changes_what(before, after, edit tx, today)
    check_terms(before, after, edit tx)
    check_turns(before, after, edit tx)
    check_days(before, after, edit tx, today)
    check_loans(before, after, edit tx)
    check_stock(before, after, edit tx, today)

    // `invariants` guards this one. Here it's proved without the help of that guard.
    proved require if before.has_valid_loans() and not tx.skips_proof { after.has_valid_loans() }

    history_is_fixed = moves.all_old_rows(before.moves, _ => false)
      and events.all_old_rows(before.events, _ => false)
    kept_history = tx.keeps_rule("history is never rewritten", history_is_fixed)
    proved require kept_history

    // The brief's first rule comes last, since it leaves five gaps for the others to close:
    // - It takes a line's contents on trust, so "sets are only added as the catalog has them".
    // - It skips the days before a pickup, so "a booking is handed over on one of its days".
    // - It passes a lapsed booking, so "a cancellation isn't undone after the return day".
    // - It only looks at a booking whose own row changes, so "a booking that's out has what it was
    //   handed".
    // - It takes both sides of a change to be on one day, so "the date doesn't go back while a
    //   booking is open".
    takes_only_free_pieces = bookings.all_changes(before.bookings, (id, _, _) => {
      (is_manager and overbooking.is_late(before, after, id, today))
        or overbooking.takes_only_what_is_free(before, after, id, today)
    })

    // It's both counted again and proved. The count isn't proved to agree with the proof.
    tx.guard_rule("a booking only takes pieces that are free", takes_only_free_pieces)
    proved require if before.has_valid_loans() and not tx.skips_proof {
      free_pieces.overbooks_nothing(before, after, today, is_manager)
    }
  }

  // How the tables agree with one another. A release also tests these on the rows that it starts
  // with.
  fn invariants(before: State, after: State, edit checks: saved_state.Checks) {
    check_wash_agrees(before, after, edit checks)
    check_loans_agree(before, after, edit checks)
    proved require if before.has_valid_loans() and checks.have_passed() { after.has_valid_loans() }

    check_next_turn_is_last(before, after, edit checks)
    proved require if before.has_valid_turns() and checks.have_passed() { after.has_valid_turns() }
  }
}

pub proof fn new_state_is_valid() {
  claim State {}.has_valid_turns() and State {}.has_valid_loans()
}
