// Pieces that were counted as missing from a booking, and have since turned up.
import calls { Seen }
import server/backend { Staff, Tx }
import ./allotment { Allotment }
import ./booking { Loan }
import ./booking_page { PackingRow }
import ./counts { Count }
import ./history
import ./pieces
import ./state { State }

// A booking's figures as the manager saw them. If they've changed, someone else may already have
// counted these very pieces in.
pub data Figures { id: Text, packing: List<PackingRow> }

// `broken` is how many of the `count` are broken.
pub data Find { part_id: Text, count: Count, broken: Count = 0 }

export mutation record(_: Staff, edit db: State, edit tx: Tx, seen: Seen<Figures>, find: Find) {
  spec key = (seen.value.id, find.part_id)

  // Just those pieces leave the booking's missing, and the stock's.
  claim if succeeds {
    (old db).loans.row(key) is some(was)
      and db.loans.row(key) is some(now)
      and now.missing == was.missing - find.count
      and now.broken == was.broken + find.broken
      and now.returned == was.returned + find.count - find.broken
      and db.loans.differs_only_at((old db).loans, key)
  }

  claim if succeeds {
    (old db).parts.row(find.part_id) is some(was)
      and db.parts.row(find.part_id) is some(now)
      and now.counts.missing == was.counts.missing - find.count
      and now.counts.broken == was.counts.broken + find.broken
      and now.counts.washing == was.counts.washing + find.count - find.broken
  }

  (id, part_id) = (seen.value.id, find.part_id)
  saved = db.bookings.get(id) else fail calls.not_found("There's no such booking.")
  loan = db.loans.get((id, part_id))
    else fail calls.invalid("That part didn't go out with this booking.")

  // It has a loan, so it has been handed over. Its figures are then its loans', whoever is short
  // now.
  packing = booking_page.packing_list(db, Allotment.with_nobody_short(), id, saved)
  seen.check_unchanged(
    Figures { id, packing },
    message: "This booking's figures have just changed, so nothing was saved. Close this, and see what's still missing.",
  )

  part = pieces.part(db, part_id)
  if find.count == 0 { fail calls.invalid("Say how many have turned up.") }
  if find.broken > find.count { fail calls.invalid("More are broken than have turned up.") }
  if find.count > loan.missing {
    fail calls.invalid("{part.name}: this booking has only {loan.missing} missing.")
  }

  // Some may have been found or written off on the part's page.
  if find.count > part.counts.missing {
    fail calls.invalid("{part.name}: the stock has only {part.counts.missing} missing.")
  }

  sound = find.count - find.broken
  pieces.move(edit db, edit tx, part_id, :found, sound, id)
  pieces.move(edit db, edit tx, part_id, :found_broken, find.broken, id)
  db.loans.put((id, part_id), Loan {
    ..loan,
    returned: loan.returned + sound,
    broken: loan.broken + find.broken,
    missing: loan.missing - find.count,
  })

  history.record(
    edit db,
    edit tx,
    id,
    "{find.count} × {part.name} turned up: {sound} to the wash, {find.broken} broken",
  )
}
