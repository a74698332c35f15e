// The manager's decision about who gets what remains.
import calls { Seen }
import time { Date }
import server/backend { Now, Staff, Tx }
import ../share/part_counts { PartCount }
import ./allotment { Allotment }
import ./booking { Booking }
import ./history
import ./loans
import ./state { State }
import ./storeroom

// What would happen to a booking if it were served first, and to the others whose shares would
// change. Those can gain too, from the pieces of a set that someone else no longer gets.
pub data Consequences { own: Effect, others: List<Effect> }

pub data Effect {
  key id: Text,
  gains: List<PartCount>,
  loses: List<PartCount>,
  sets: List<SetChange>,
}

// A number of whole sets that would change.
pub data SetChange { set: Text, before: Int, after: Int }

export query if_served_first(_: Staff, now: Now, db: State, id: Text) -> Consequences {
  consequences(db, storeroom.today(db, now), id)
}

export mutation serve_first(_: Staff, edit db: State, edit tx: Tx, seen: Seen<Consequences>) {
  id = seen.value.own.id
  saved = loans.booking_at(db, id, :booked)
  seen.check_unchanged(consequences(db, storeroom.today(db, tx.now), id))
  turns = db.bookings.all_with_key(it => it.open, true).values().map(open => open.turn)
  db.bookings.put(id, Booking { ..saved, turn: (turns.min() else 0) - 1 })
  history.record(edit db, edit tx, id, "Put first for whatever runs short")
  for other in seen.value.others {
    if other.loses.is_empty() and other.sets.all(set => set.after > set.before) { continue }
    history.record(edit db, edit tx, other.id, "Left short, as another booking was put first")
  }
}

pub fn consequences(db: State, today: Date, id: Str) -> Consequences {
  (before, after) = (Allotment(db, today), Allotment(db, today, first: id))
  others = Set.of(after.shortages.keys() + before.shortages.keys())
    .filter(other_id => other_id != id and not before.gives_the_same(after, other_id))
    .map(other_id => effect_on(db, other_id, before, after))
  Consequences { own: effect_on(db, id, before, after), others }
}

fn effect_on(db: State, id: Str, before: Allotment, after: Allotment) -> Effect {
  lines = db.bookings.get(id)?.lines else []
  sets = lines.filter_map(line => {
    (had, gets) = (before.whole_sets(id, line), after.whole_sets(id, line))
    if had == gets { return none }
    SetChange { set: db.set_name(line.set_id), before: had, after: gets }
  })

  Effect {
    id,
    gains: lost_between(after, before, id),
    loses: lost_between(before, after, id),
    sets,
  }
}

// The pieces that a booking gets in one allotment, and not in another.
fn lost_between(better: Allotment, worse: Allotment, id: Str) -> List<PartCount> {
  worse.shortages_of(id).filter_map(shortage => {
    count = shortage.count - better.short_by(id, shortage.part_id)
    if count > 0 { some(PartCount { ..shortage, count }) } else { none }
  })
}
