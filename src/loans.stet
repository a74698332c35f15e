// Handing a booking over, and counting it back in.
import calls { Seen }
import time { Date }
import server/backend { Staff, Tx }
import ../share/days
import ../share/part_counts { PartCount }
import ./allotment { Allotment }
import ./booking { Booking, Loan, Stage }
import ./booking_page { Outstanding, PackingRow }
import ./bookings
import ./counts { Count }
import ./free_pieces { asked_for }
import ./history
import ./order { Snapshot }
import ./pieces
import ./state { State }
import ./storeroom

// What the manager packed from. If any of it has changed, what's in the van isn't what would be
// saved.
pub data Handover { snapshot: Snapshot, packing: List<PackingRow> }

export mutation hand_over(_: Staff, edit db: State, edit tx: Tx, seen: Seen<Handover>) {
  (id, today) = (seen.value.snapshot.id, storeroom.today(db, tx.now))
  saved = booking_at(db, id, :booked)
  check_can_go_out(saved, today)
  packing = booking_page.packing_list(db, Allotment(db, today), id, saved)
  seen.check_unchanged(Handover { snapshot: Snapshot(id, saved), packing })
  if packing.all(row => row.gets == 0) { fail calls.invalid("There's nothing left to hand over.") }

  for done, row in packing {
    invariant every earlier in packing[..done] { db.loans.row((id, earlier.part_id)) is not none }
    invariant every key: (Text, Text) {
      identical(db.loans.row(key), (old db).loans.row(key))
        or (key.0 == id
          and (old db).loans.row(key) is none
          and db.loans.row(key) is some(loan)
          and loan.part_id == key.1
          and loan.out == loan.taken
          and loan.out <= asked_for(saved.lines, key.1))
    }

    invariant every part_id: Text {
      db.parts.row(part_id)?.wash_days == (old db).parts.row(part_id)?.wash_days
    }

    lend(edit db, edit tx, id, row.part_id, row.gets)
  }

  db.bookings.put(id, Booking { ..saved, stage: :out })
  (taken, needed) = (packing.sum(row => row.gets), packing.sum(row => row.needed))
  history.record(edit db, edit tx, id, "Handed over {taken} of {needed} pieces")
}

pub fn booking_at(db: State, id: Str, stage: Stage) -> Booking {
  saved = db.bookings.get(id) else fail calls.not_found("There's no such booking.")
  if saved.stage == stage { return saved }
  if saved.stage is :booked { fail calls.invalid("This booking hasn't been handed over.") }
  fail calls.invalid("This booking is already {saved.stage.name}.")
}

// On any other day, nobody has checked that its pieces are free.
fn check_can_go_out(saved: Booking, today: Date) {
  if saved.pickup <= today <= saved.due { return }
  fail calls.invalid(
    "This is booked for {days.span(saved.pickup, saved.due)}. To hand it over today, change its days first."
  )
}

fn lend(edit db: State, edit tx: Tx, booking_id: Str, part_id: Str, count: Count) {
  part = pieces.part(db, part_id)
  if part.counts.shelved < count {
    fail calls.invalid(
      "{part.name}: {count} needed, but only {part.counts.shelved} on the shelf. Shelve the wash first."
    )
  }

  pieces.move(edit db, edit tx, part_id, :handed_over, count, booking_id)
  db.loans.insert((booking_id, part_id), Loan { part_id, taken: count, out: count })
}

// How many pieces of a part came back, how many of those are broken, and how many are still to
// come. The rest of those that were out are missing.
pub data Tally { key part_id: Text, back: Count, broken: Count = 0, to_come: Count = 0 }

// `day` is when the rest will come, and is only needed if some are still to come.
pub data ReturnCount { tallies: List<Tally>, day: Date? = none }

export mutation count_return(
  _: Staff,
  edit db: State,
  edit tx: Tx,
  seen: Seen<Outstanding>,
  count: ReturnCount,
) {
  // Each part is saved as it was counted.
  claim if succeeds {
    every tally in count.tallies {
      is_counted_in(
        tally,
        (old db).loans.row((seen.value.id, tally.part_id)),
        db.loans.row((seen.value.id, tally.part_id)),
      )
    }
  }

  // It's returned if nothing is to come, and otherwise due on the day that was given.
  claim if succeeds {
    db.bookings.row(seen.value.id) is some(saved)
      and if count.tallies.all(tally => tally.to_come == 0) {
        saved.stage is :returned
      } else {
        saved.stage is :out and count.day == saved.due
      }
  }

  // What the manager saw was out before, and no longer all is. So no second count can begin from
  // it.
  claim if succeeds {
    seen.value.is_true_of(old db) and not seen.value.is_true_of(db)
  }

  (id, tallies) = (seen.value.id, count.tallies)
  saved = booking_at(db, id, :out)
  check_is_current(db, seen)
  check_covers(seen.value.pieces, tallies)
  for done, tally in tallies {
    invariant every earlier in tallies[..done] {
      is_counted_in(
        earlier,
        (old db).loans.row((id, earlier.part_id)),
        db.loans.row((id, earlier.part_id)),
      )
    }

    invariant every key: (Text, Text) {
      identical(db.loans.row(key), (old db).loans.row(key))
        or (key.0 == id and any earlier in tallies[..done] { earlier.part_id == key.1 })
    }

    invariant every part_id: Text {
      db.parts.row(part_id)?.counts.shelved == (old db).parts.row(part_id)?.counts.shelved
    }

    take_back(edit db, edit tx, id, tally)
  }

  // What's still to come is away whoever needs it, so nothing asks whether it's free until then.
  counted = if tallies.all(tally => tally.to_come == 0) {
    Booking { ..saved, stage: :returned }
  } else {
    Booking { ..saved, due: day_for_the_rest(count.day, storeroom.today(db, tx.now)) }
  }

  db.bookings.put(id, counted)
  history.record(edit db, edit tx, id, summary_of(db, seen.value, tallies, counted.due))
}

fn check_is_current(db: State, seen: Seen<Outstanding>) {
  spec id = seen.value.id
  spec lent = seen.value.pieces
  claim if succeeds {
    seen.value.is_true_of(db) and lent.all_distinct(out => out.part_id)
  }

  claim if succeeds {
    every part_id: Text {
      (db.loans.row((id, part_id))?.out else 0) == 0 or any out in lent { out.part_id == part_id }
    }
  }

  seen.check_unchanged(
    Outstanding { id: seen.value.id, pieces: bookings.pieces_out(db, seen.value.id) },
    message: "Another count of this booking was saved first, so this one wasn't. Close it, and count what's still out.",
  )
}

fn check_covers(lent: [PartCount], tallies: [Tally]) {
  proved require lent.all_distinct(out => out.part_id)
  claim if succeeds { tallies.all_distinct(tally => tally.part_id) }
  claim if succeeds {
    every out in lent {
      any tally in tallies { tally.part_id == out.part_id }
    }
  }

  claim if succeeds {
    any out in lent {
      any tally in tallies { tally.part_id == out.part_id and tally.to_come != out.count }
    }
  }

  if tallies.map(tally => tally.part_id).sorted() != lent.map(out => out.part_id).sorted() {
    fail calls.invalid("Count each part that's still out, once.")
  }

  if lent.all(
    out => tallies.all(tally => tally.part_id != out.part_id or tally.to_come == out.count)
  ) {
    fail calls.invalid("Everything is still to come, so there's nothing to count.")
  }
}

// `db` is as the count leaves it.
fn summary_of(db: State, before: Outstanding, tallies: [Tally], due: Date) -> Text {
  (back, broken) = (tallies.sum(tally => tally.back), tallies.sum(tally => tally.broken))
  rest = bookings.pieces_out(db, before.id)
  missing = before.pieces.sum(out => out.count) - back - rest.sum(out => out.count)
  summary = "Counted in: {back - broken} to the wash, {broken} broken, {missing} missing"
  if rest.is_empty() { return summary }
  "{summary}. Still to come on {days.short(due)}: {part_counts.listed(rest)}"
}

spec fn is_counted_in(tally: Tally, before: Loan?, after: Loan?) -> Bool {
  (some(was), some(now)) = (before, after) else return false
  now.part_id == was.part_id
    and now.taken == was.taken
    and now.out == tally.to_come
    and now.returned == was.returned + tally.back - tally.broken
    and now.broken == was.broken + tally.broken
    and now.missing >= was.missing
    and tally.broken <= tally.back
}

fn day_for_the_rest(given: Date?, today: Date) -> Date {
  claim succeeds == (given is some(day) and today <= day <= days.plus(today, 30))

  day = given else fail calls.invalid("Give a day for what's still to come.")
  if day < today { fail calls.invalid("That day has already passed.") }
  if day > days.plus(today, days.max_loan) {
    fail calls.invalid("The rest has to be back within {days.max_loan} days.")
  }

  day
}

fn take_back(edit db: State, edit tx: Tx, booking_id: Str, tally: Tally) {
  loan = db.loans.get((booking_id, tally.part_id)) else panic("the tallies match the loans")
  (part_id, name) = (loan.part_id, db.part_name(loan.part_id))
  if tally.back + tally.to_come > loan.out {
    fail calls.invalid("{name}: that's more than the {loan.out} still out.")
  }

  if tally.broken > tally.back {
    fail calls.invalid("{name}: more are broken than came back.")
  }

  (sound, missing) = (tally.back - tally.broken, loan.out - tally.back - tally.to_come)
  pieces.move(edit db, edit tx, part_id, :returned, sound, booking_id)
  pieces.move(edit db, edit tx, part_id, :returned_broken, tally.broken, booking_id)
  pieces.move(edit db, edit tx, part_id, :not_returned, missing, booking_id)
  db.loans.put((booking_id, tally.part_id), Loan {
    ..loan,
    out: tally.to_come,
    returned: loan.returned + sound,
    broken: loan.broken + tally.broken,
    missing: loan.missing + missing,
  })
}
