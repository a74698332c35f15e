// The manager's decision about who gets what remains.
import calls { Seen }
import time { Date }
import server/backend { Now, Staff, Tx }
import ./allotment { Allotment, Shortage }
import ./booking { Booking }
import ./history
import ./loans
import ./state { State }
import ./storeroom

// What would happen if a booking were served first.
pub data Consequences { id: Text, gains: List<Shortage>, losers: List<Loser> }

pub data Loser { key id: Text, loses: List<Shortage> }

export query if_served_first(_: Staff, now: Now, db: State, id: Text) -> Consequences {
  consequences(db, storeroom.today(db, now), id)
}

export mutation serve_first(_: Staff, edit db: State, edit tx: Tx, seen: Seen<Consequences>) {
  id = seen.value.id
  saved = loans.booking_at(db, id, :booked)
  seen.check_unchanged(consequences(db, storeroom.today(db, tx.now), id))
  turns = db.bookings.all_with_key(it => it.open, true).values().map(open => open.turn)
  db.bookings.put(id, Booking { ..saved, turn: (turns.min() else 0) - 1 })
  history.record(edit db, edit tx, id, "Put first for whatever runs short")
  for loser in seen.value.losers {
    history.record(edit db, edit tx, loser.id, "Left short, as another booking was put first")
  }
}

fn consequences(db: State, today: Date, id: Str) -> Consequences {
  (before, after) = (Allotment(db, today), Allotment(db, today, first: id))
  losers = after.shortages
    .map((other_id, _) => Loser { id: other_id, loses: lost_between(before, after, other_id) })
    .filter(loser => not loser.loses.is_empty())
  Consequences { id, gains: lost_between(after, before, id), losers }
}

// The pieces that a booking gets in one allotment, and not in another.
fn lost_between(better: Allotment, worse: Allotment, id: Str) -> List<Shortage> {
  worse.shortages_of(id).filter_map(shortage => {
    count = shortage.count - better.short_by(id, shortage.part_id)
    if count > 0 { some(Shortage { ..shortage, count }) } else { none }
  })
}
