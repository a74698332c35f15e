// Handing a booking over, and counting it back in.
import calls { Seen }
import time { Date }
import server/backend { Staff, Tx }
import ../share/days
import ./allotment { Allotment }
import ./booking { Booking, Loan, Stage }
import ./booking_page { Outstanding, PackingRow }
import ./bookings
import ./counts { Count }
import ./free_pieces { asked_for }
import ./history
import ./order { Snapshot }
import ./pieces
import ./state { State }
import ./storeroom

// What the manager packed from. If any of it has changed, what's in the van isn't what would be
// saved.
pub data Handover { snapshot: Snapshot, packing: List<PackingRow> }

export mutation hand_over(_: Staff, edit db: State, edit tx: Tx, seen: Seen<Handover>) {
  (id, today) = (seen.value.snapshot.id, storeroom.today(db, tx.now))
  saved = booking_at(db, id, :booked)
  check_can_go_out(saved, today)
  packing = booking_page.packing_list(db, Allotment(db, today), id, saved)
  seen.check_unchanged(Handover { snapshot: Snapshot(id, saved), packing })
  if packing.all(row => row.gets == 0) { fail calls.invalid("There's nothing left to hand over.") }

  for done, row in packing {
    invariant every earlier in packing[..done] { db.loans.row((id, earlier.part_id)) is not none }
    invariant every key: (Text, Text) {
      identical(db.loans.row(key), (old db).loans.row(key))
        or (key.0 == id
          and db.loans.row(key) is some(loan)
          and loan.part_id == key.1
          and loan.out == loan.taken
          and loan.out <= asked_for(saved.lines, key.1))
    }

    invariant every part_id: Text {
      db.parts.row(part_id)?.wash_days == (old db).parts.row(part_id)?.wash_days
    }

    lend(edit db, edit tx, id, row.part_id, row.gets)
  }

  db.bookings.put(id, Booking { ..saved, stage: :out })
  (taken, needed) = (packing.sum(row => row.gets), packing.sum(row => row.needed))
  history.record(edit db, edit tx, id, "Handed over {taken} of {needed} pieces")
}

pub fn booking_at(db: State, id: Str, stage: Stage) -> Booking {
  saved = db.bookings.get(id) else fail calls.not_found("There's no such booking.")
  if saved.stage == stage { return saved }
  if saved.stage is :booked { fail calls.invalid("This booking hasn't been handed over.") }
  fail calls.invalid("This booking is already {saved.stage.name}.")
}

// On any other day, nobody has checked that its pieces are free.
fn check_can_go_out(saved: Booking, today: Date) {
  if saved.pickup <= today <= saved.due { return }
  fail calls.invalid(
    "This is booked for {days.span(saved.pickup, saved.due)}. To hand it over today, change its days first."
  )
}

fn lend(edit db: State, edit tx: Tx, booking_id: Str, part_id: Str, count: Count) {
  part = pieces.part(db, part_id)
  if part.counts.shelved < count {
    fail calls.invalid(
      "{part.name}: {count} needed, but only {part.counts.shelved} on the shelf. Shelve the wash first."
    )
  }

  pieces.move(edit db, edit tx, part_id, :handed_over, count, booking_id)
  db.loans.insert((booking_id, part_id), Loan { part_id, taken: count, out: count })
}

// How many pieces of a part came back, how many of those are broken, and how many are still to
// come. The rest of those that were out are missing.
pub data Tally { key part_id: Text, back: Count, broken: Count = 0, to_come: Count = 0 }

// `day` is when the rest will come, and is only needed if some are still to come.
pub data ReturnCount { tallies: List<Tally>, day: Date? = none }

export mutation count_return(
  _: Staff,
  edit db: State,
  edit tx: Tx,
  seen: Seen<Outstanding>,
  count: ReturnCount,
) {
  (id, tallies) = (seen.value.id, count.tallies)
  saved = booking_at(db, id, :out)
  lent = bookings.pieces_out(db, id)
  seen.check_unchanged(
    Outstanding { id, pieces: lent },
    message: "Another count of this booking was saved first, so this one wasn't. Close it, and count what's still out.",
  )

  if tallies.map(tally => tally.part_id).sorted() != lent.map(out => out.part_id).sorted() {
    fail calls.invalid("Count each part that's still out, once.")
  }

  for tally in tallies { take_back(edit db, edit tx, id, tally) }

  (back, broken) = (tallies.sum(tally => tally.back), tallies.sum(tally => tally.broken))
  (was_out, to_come) = (lent.sum(out => out.count), tallies.sum(tally => tally.to_come))
  if to_come == was_out {
    fail calls.invalid("Everything is still to come, so there's nothing to count.")
  }

  var summary =
    "Counted in: {back - broken} to the wash, {broken} broken, {was_out - back - to_come} missing"
  if to_come == 0 {
    db.bookings.put(id, Booking { ..saved, stage: :returned })
  } else {
    // These pieces are away whoever needs them, so nothing asks whether they're free until then.
    due = day_for_the_rest(count.day, storeroom.today(db, tx.now))
    db.bookings.put(id, Booking { ..saved, due })
    rest = bookings.pieces_out(db, id).map(out => "{out.count} × {out.part}").join(", ")
    summary.add(". Still to come on {days.short(due)}: {rest}")
  }

  history.record(edit db, edit tx, id, summary)
}

fn day_for_the_rest(given: Date?, today: Date) -> Date {
  day = given else fail calls.invalid("Give a day for what's still to come.")
  if day < today { fail calls.invalid("That day has already passed.") }
  if day > days.plus(today, days.max_loan) {
    fail calls.invalid("The rest has to be back within {days.max_loan} days.")
  }

  day
}

fn take_back(edit db: State, edit tx: Tx, booking_id: Str, tally: Tally) {
  loan = db.loans.get((booking_id, tally.part_id)) else panic("the tallies match the loans")
  (part_id, name) = (loan.part_id, db.part_name(loan.part_id))
  if tally.back + tally.to_come > loan.out {
    fail calls.invalid("{name}: that's more than the {loan.out} still out.")
  }

  if tally.broken > tally.back {
    fail calls.invalid("{name}: more are broken than came back.")
  }

  (sound, missing) = (tally.back - tally.broken, loan.out - tally.back - tally.to_come)
  pieces.move(edit db, edit tx, part_id, :returned, sound, booking_id)
  pieces.move(edit db, edit tx, part_id, :returned_broken, tally.broken, booking_id)
  pieces.move(edit db, edit tx, part_id, :not_returned, missing, booking_id)
  db.loans.put((booking_id, tally.part_id), Loan {
    ..loan,
    out: tally.to_come,
    returned: loan.returned + sound,
    broken: loan.broken + tally.broken,
    missing: loan.missing + missing,
  })
}
