// Handing a booking over, and counting it back in.
import calls { Seen }
import time { Date }
import server/backend { Staff, Tx }
import ../share/days
import ./allotment { Allotment }
import ./booking { Booking, Loan, Stage }
import ./booking_page { PackingRow }
import ./counts { Count }
import ./free_pieces { asked_for }
import ./history
import ./order { Snapshot }
import ./pieces
import ./state { State }
import ./storeroom

// What the manager packed from. If any of it has changed, what's in the van isn't what would be
// saved.
pub data Handover { snapshot: Snapshot, packing: List<PackingRow> }

export mutation hand_over(_: Staff, edit db: State, edit tx: Tx, seen: Seen<Handover>) {
  (id, today) = (seen.value.snapshot.id, storeroom.today(db, tx.now))
  saved = booking_at(db, id, :booked)
  check_can_go_out(saved, today)
  packing = booking_page.packing_list(db, Allotment(db, today), id, saved)
  seen.check_unchanged(Handover { snapshot: Snapshot(id, saved), packing })
  if packing.all(row => row.gets == 0) { fail calls.invalid("There's nothing left to hand over.") }

  for done, row in packing {
    invariant every earlier in packing[..done] { db.loans.row((id, earlier.part_id)) is not none }
    invariant every key: (Text, Text) {
      identical(db.loans.row(key), (old db).loans.row(key))
        or (key.0 == id
          and db.loans.row(key) is some(loan)
          and loan.part_id == key.1
          and loan.out == loan.taken
          and loan.out <= asked_for(saved.lines, key.1))
    }

    invariant every part_id: Text {
      db.parts.row(part_id)?.wash_days == (old db).parts.row(part_id)?.wash_days
    }

    lend(edit db, edit tx, id, row.part_id, row.gets)
  }

  db.bookings.put(id, Booking { ..saved, stage: :out })
  (taken, needed) = (packing.sum(row => row.gets), packing.sum(row => row.needed))
  history.record(edit db, edit tx, id, "Handed over {taken} of {needed} pieces")
}

pub fn booking_at(db: State, id: Str, stage: Stage) -> Booking {
  saved = db.bookings.get(id) else fail calls.not_found("There's no such booking.")
  if saved.stage == stage { return saved }
  if saved.stage is :booked { fail calls.invalid("This booking hasn't been handed over.") }
  fail calls.invalid("This booking is already {saved.stage.name}.")
}

// On any other day, nobody has checked that its pieces are free.
fn check_can_go_out(saved: Booking, today: Date) {
  if saved.pickup <= today <= saved.due { return }
  fail calls.invalid(
    "This is booked for {days.span(saved.pickup, saved.due)}. To hand it over today, change its days first."
  )
}

fn lend(edit db: State, edit tx: Tx, booking_id: Str, part_id: Str, count: Count) {
  part = pieces.part(db, part_id)
  if part.counts.shelved < count {
    fail calls.invalid(
      "{part.name}: {count} needed, but only {part.counts.shelved} on the shelf. Shelve the wash first."
    )
  }

  pieces.move(edit db, edit tx, part_id, :handed_over, count, booking_id)
  db.loans.insert((booking_id, part_id), Loan { part_id, taken: count, out: count })
}

// How many pieces of a part came back, and how many of those are broken. The rest are missing.
pub data Tally { key part_id: Text, back: Count, broken: Count = 0 }

// What's on a loan can't change while it's out, so its id says all that the manager saw.
export mutation count_return(
  _: Staff,
  edit db: State,
  edit tx: Tx,
  id: Text,
  tallies: List<Tally>,
) {
  claim if succeeds { db.bookings.row(id)?.stage == :returned }

  saved = booking_at(db, id, :out)
  lent = db.loans.all().under(id).values()
  if tallies.map(tally => tally.part_id).sorted() != lent.map(loan => loan.part_id).sorted() {
    fail calls.invalid("Count each part that went out, once.")
  }

  prove every loan in lent {
    any tally in tallies { tally.part_id == loan.part_id }
  }

  for done, tally in tallies {
    invariant every earlier in tallies[..done] { db.loans.row((id, earlier.part_id))?.out == 0 }
    invariant every key: (Text, Text) {
      identical(db.loans.row(key), (old db).loans.row(key))
        or (key.0 == id
          and db.loans.row(key) is some(loan)
          and (old db).loans.row(key) is some(was)
          and loan.part_id == was.part_id
          and loan.out == 0)
    }

    invariant every part_id: Text {
      db.parts.row(part_id)?.counts.shelved == (old db).parts.row(part_id)?.counts.shelved
    }

    take_back(edit db, edit tx, id, tally)
  }

  db.bookings.put(id, Booking { ..saved, stage: :returned })
  (back, broken) = (tallies.sum(tally => tally.back), tallies.sum(tally => tally.broken))
  missing = lent.sum(loan => loan.out) - back
  history.record(
    edit db,
    edit tx,
    id,
    "Counted in: {back - broken} to the wash, {broken} broken, {missing} missing",
  )
}

fn take_back(edit db: State, edit tx: Tx, booking_id: Str, tally: Tally) {
  loan = db.loans.get((booking_id, tally.part_id)) else panic("the tallies match the loans")
  (part_id, name) = (loan.part_id, db.part_name(loan.part_id))
  if tally.back > loan.out { fail calls.invalid("{name}: only {loan.out} went out.") }
  if tally.broken > tally.back {
    fail calls.invalid("{name}: more are broken than came back.")
  }

  (returned, missing) = (tally.back - tally.broken, loan.out - tally.back)
  pieces.move(edit db, edit tx, part_id, :returned, returned, booking_id)
  pieces.move(edit db, edit tx, part_id, :returned_broken, tally.broken, booking_id)
  pieces.move(edit db, edit tx, part_id, :not_returned, missing, booking_id)
  db.loans.put((booking_id, tally.part_id), Loan {
    part_id,
    taken: loan.out,
    out: 0,
    returned,
    broken: tally.broken,
    missing,
  })
}
