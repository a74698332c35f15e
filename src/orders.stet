// Making, changing and canceling bookings, and bringing them back. Mutations take effect one at a
// time, and one that fails saves nothing, so two people can't be given the same pieces and a
// refusal reserves none.
import calls { Edit, Seen }
import time { Date }
import server/backend { Staff, Tx, User }
import server/private_rows { Private }
import ./access
import ./booking { Booking, Client }
import ./free_pieces { is_free_for }
import ./history
import ./order { Order, Snapshot, Terms }
import ./proposal { Proposal }
import ./roles { Role }
import ./room { Room }
import ./state { State }
import ./storeroom

export mutation book(user: User, edit db: State, edit tx: Tx, order: Order) -> Text {
  add(edit db, edit tx, user.id, order)
}

// For a caterer who phones the manager.
export mutation book_for(
  _: Staff,
  edit db: State,
  edit tx: Tx,
  caterer_id: Text,
  order: Order,
) -> Text {
  if tx.members.get(caterer_id) is some(member) and not member.invited and not member.disabled {
    return add(edit db, edit tx, caterer_id, order)
  }

  fail calls.invalid("You can only book for someone who can sign in.")
}

export mutation change(
  user: User,
  edit db: State,
  edit tx: Tx,
  id: Text,
  edited: Edit<Order>,
) -> Order {
  claim if succeeds {
    db.bookings.row(id) is some(row) and result.terms.are_those_of(row)
  }

  // A waiting booking goes last if it now asks for more, and otherwise keeps its turn.
  claim if succeeds and (old db).bookings.row(id) is some(was) and was.stage is :booked {
    db.bookings.row(id) is some(row)
      and row.turn == if row.asks_for_more_than(was) { (old db).next_turn() } else { was.turn }
  }

  claim if fails { identical(db, old db) }

  (saved, client) = (access.booking(db, user, id), access.client(db, user, id))
  if not saved.stage.is_open() {
    fail calls.invalid("This booking has been {saved.stage.name}, so it can't be changed.")
  }

  order = edited.over(Order { terms: Terms(saved), client: client.name, note: client.note })
  today = storeroom.today(db, tx.now)

  // Terms that stay as they are aren't judged again, so that a client or a note can be corrected
  // even once the booking has lapsed or is overdue.
  if order.terms != Terms(saved) {
    proposal = Proposal.to_change(user, db, today, saved, order.terms)
    if proposal.has_to_be_free { check_is_free(db, today, id, proposal.wanted) }
    save_change(edit db, edit tx, id, proposal)
  }

  db.clients.put(id, Private(saved.caterer_id, Client { name: order.client, note: order.note }))
  proof free_pieces.saving_what_is_free(old db, db, today, id)
  order
}

fn save_change(edit db: State, edit tx: Tx, id: Str, proposal: Proposal) {
  // So whatever was checked of the proposal is true of what's saved.
  claim db.bookings.row(id) is some(row)
    and identical(row, Booking { ..proposal.wanted, turn: row.turn })

  history.record(edit db, edit tx, id, "Changed to {history.terms_of(db, proposal.wanted)}")
  if proposal.loses_turn {
    db.save_last_in_turn(id, proposal.wanted)
    history.record(edit db, edit tx, id, "Put last for whatever runs short, as it asked for more")
  } else {
    db.bookings.put(id, proposal.wanted)
  }
}

export mutation cancel(user: User, edit db: State, edit tx: Tx, seen: Seen<Snapshot>) {
  id = seen.value.id
  saved = access.booking(db, user, id)
  if saved.stage is not :booked {
    fail calls.invalid("This booking is already {saved.stage.name}, so it can't be canceled.")
  }

  seen.check_unchanged(Snapshot(id, saved))
  db.bookings.put(id, Booking { ..saved, stage: :canceled })
  history.record(edit db, edit tx, id, "Canceled")
}

export mutation undo_cancellation(user: User, edit db: State, edit tx: Tx, seen: Seen<Snapshot>) {
  spec day = storeroom.today(old db, old tx.now)

  // It's accepted just when all of these hold, so a second press is refused.
  claim succeeds
    == ((old db).bookings.row(seen.value.id) is some(was)
      and (was.caterer_id == user.id or user.role >= Role.manager.rank())
      and was.stage is :canceled
      and day <= was.due
      and (old tx).members.get(was.caterer_id)?.disabled == false
      and seen.value == Snapshot(seen.value.id, was)
      and is_free_for(old db, day, seen.value.id, Booking { ..was, stage: :booked }))

  // The same booking comes back, and no other booking or client is made or changed.
  claim if succeeds {
    (old db).bookings.row(seen.value.id) is some(was)
      and db.bookings.row(seen.value.id) is some(now)
      and identical(now, Booking { ..was, stage: :booked, turn: now.turn })
      and db.bookings.differs_only_at((old db).bookings, seen.value.id)
      and identical(db.clients, (old db).clients)
  }

  // Its history gains one line, in the name of whoever called.
  claim if succeeds {
    any key: (Text, Text) {
      key.0 == seen.value.id
        and (old db).events.row(key) is none
        and db.events.row(key)?.user_id == tx.user_id
        and db.events.differs_only_at((old db).events, key)
    }
  }

  claim if fails { identical(db, old db) }

  (id, today) = (seen.value.id, storeroom.today(db, tx.now))
  saved = access.booking(db, user, id)
  if saved.stage is not :canceled {
    fail calls.invalid("This booking isn't canceled, so there's nothing to undo.")
  }

  if saved.due < today {
    fail calls.invalid("This booking's return day has passed, so it can't be brought back.")
  }

  if tx.members.get(saved.caterer_id)?.disabled != false {
    fail calls.invalid(
      "This booking's caterer has a disabled account, so it can't be brought back."
    )
  }

  seen.check_unchanged(Snapshot(id, saved))

  // It let go of its pieces, so it asks for them afresh, behind anyone who has booked since.
  wanted = Booking { ..saved, stage: :booked }
  check_is_free(db, today, id, wanted)
  db.save_last_in_turn(id, wanted)
  history.record(edit db, edit tx, id, "Cancellation undone, and put last for whatever runs short")
  proof free_pieces.saving_what_is_free(old db, db, today, id)
}

fn add(edit db: State, edit tx: Tx, caterer_id: Str, order: Order) -> Text {
  spec day = storeroom.today(old db, old tx.now)

  // What's saved is what was ordered.
  claim if succeeds {
    db.bookings.row(result) is some(saved)
      and saved.caterer_id == caterer_id
      and order.terms.are_those_of(saved)
  }

  // A valid order is only refused if one of its parts isn't free.
  claim if fails and order.terms.new_booking(old db, day, caterer_id) returns asked {
    any new_id: Text { not is_free_for(old db, day, new_id, asked) }
  }

  // A refusal reserves nothing, even before the store discards its change.
  claim if fails { identical(db, old db) }

  (id, today) = (tx.new_id(), storeroom.today(db, tx.now))
  wanted = order.terms.new_booking(db, today, caterer_id)
  check_is_free(db, today, id, wanted)
  db.bookings.insert(id, wanted)
  db.clients.put(id, Private(caterer_id, Client { name: order.client, note: order.note }))
  history.record(edit db, edit tx, id, "Booked {history.terms_of(db, wanted)}")
  proof free_pieces.saving_what_is_free(old db, db, today, id)
  id
}

fn check_is_free(db: State, today: Date, id: Str, wanted: Booking) {
  claim succeeds == is_free_for(db, today, id, wanted)

  if room.scarcest(Room(db, today, id).lacks(db, wanted, :added_pieces)) is some(lack) {
    fail calls.invalid("{room.explain(lack)} Nothing was saved.")
  }
}
