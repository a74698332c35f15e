// Proves that no reply to a caterer depends on the name or the note of someone else's client.
// Nothing calls this code. Add a function for each new export that a caterer can use.
import calls { Edit, Seen }
import time { Date }
import server/backend { Now, Tx, User }
import server/private_rows { Private }
import ./account
import ./booking { Client }
import ./booking_page
import ./bookings
import ./grid
import ./losses
import ./order { Order, Snapshot, Terms }
import ./orders
import ./quotes
import ./roles { Role }
import ./state { State }
import ./storeroom

// Two states of the storeroom: `db`, and the same with another client for one booking.
pub data Worlds { db: State, user: User, booking_id: Text, other_client: Client }

type Outcome<T, E> = replied(T) | refused(E)

fn outcome<T, E>(ask: fn() -> T fails E) -> Outcome<T, E> {
  :replied(ask() catch refusal { return :refused(refusal) })
}

// Whether `ask` gives the same reply or the same refusal in both, unless the client is the user's
// to see. This doesn't ask access.stet about that, or a slip there would change the rule too.
inline fn Worlds.agree<T: Copy + Owned, E: Copy + Owned>(
  edit self,
  ask: fn(State, User) -> T fails E,
) -> ProofOnly<Bool> {
  saved = @db.clients.get(@booking_id) else return proof_only(true)
  if saved.owner == @user.id or @user.role >= Role.manager.rank() { return proof_only(true) }

  before = outcome(() => ask(@db, @user))
  @db.clients.put(@booking_id, Private(saved.owner, @other_client))
  after = outcome(() => ask(@db, @user))
  proof_only(identical(before, after))
}

pub fn Worlds.agree_on_grid(edit self, now: Now, from: Date?) -> ProofOnly<Bool> fails nothing {
  claim result

  @agree((db, user) => grid.show(user, now, db, from))
}

pub fn Worlds.agree_on_quote(edit self, now: Now, typed: Terms?, id: Text?) -> ProofOnly<Bool>
    fails nothing {
  claim result

  @agree((db, user) => quotes.quote(user, now, db, typed, id))
}

pub fn Worlds.agree_on_choices(edit self) -> ProofOnly<Bool> fails nothing {
  claim result

  @agree((db, user) => quotes.choices(user, db))
}

pub fn Worlds.agree_on_current(edit self, now: Now) -> ProofOnly<Bool> fails nothing {
  claim result

  @agree((db, user) => bookings.current(user, now, db))
}

pub fn Worlds.agree_on_finished(edit self) -> ProofOnly<Bool> fails nothing {
  claim result

  @agree((db, user) => bookings.finished(user, db))
}

pub fn Worlds.agree_on_page(edit self, now: Now, id: Text) -> ProofOnly<Bool> fails nothing {
  claim result

  @agree((db, user) => booking_page.show(user, now, db, id))
}

pub fn Worlds.agree_on_losses(edit self, now: Now, from: Date?, to: Date?) -> ProofOnly<Bool>
    fails nothing {
  claim result

  @agree((db, user) => losses.totals(user, now, db, from, to))
}

pub fn Worlds.agree_on_breakdown(
  edit self,
  now: Now,
  caterer_id: Text,
  part_id: Text,
  from: Date?,
  to: Date?,
) -> ProofOnly<Bool> fails nothing {
  claim result

  @agree((db, user) => losses.breakdown(user, now, db, caterer_id, part_id, from, to))
}

pub fn Worlds.agree_on_header(edit self, now: Now) -> ProofOnly<Bool> fails nothing {
  claim result

  @agree((db, user) => (account.my_name(user, db), storeroom.calendar(user, now, db)))
}

inline fn dry_run<T, E>(db: State, tx: Tx, mutate: fn(edit State, edit Tx) -> T fails E) -> T
    fails E {
  var draft = copy db, own_tx = copy tx

  // allow(lost-edit): only the reply is compared
  mutate(edit draft, edit own_tx)
}

pub fn Worlds.agree_on_booking(edit self, tx: Tx, order: Order) -> ProofOnly<Bool> fails nothing {
  claim result

  @agree(
    (db, user) => dry_run(
      db,
      tx,
      (edit draft, edit own_tx) => orders.book(user, edit draft, edit own_tx, order),
    )
  )
}

pub fn Worlds.agree_on_changing(edit self, tx: Tx, id: Text, edited: Edit<Order>) -> ProofOnly<Bool>
    fails nothing {
  claim result

  @agree(
    (db, user) => dry_run(
      db,
      tx,
      (edit draft, edit own_tx) => orders.change(user, edit draft, edit own_tx, id, edited),
    )
  )
}

pub fn Worlds.agree_on_canceling(edit self, tx: Tx, seen: Seen<Snapshot>) -> ProofOnly<Bool>
    fails nothing {
  claim result

  @agree(
    (db, user) => dry_run(
      db,
      tx,
      (edit draft, edit own_tx) => orders.cancel(user, edit draft, edit own_tx, seen),
    )
  )
}

pub fn Worlds.agree_on_undoing(edit self, tx: Tx, seen: Seen<Snapshot>) -> ProofOnly<Bool>
    fails nothing {
  claim result

  @agree(
    (db, user) => dry_run(
      db,
      tx,
      (edit draft, edit own_tx) => orders.undo_cancellation(user, edit draft, edit own_tx, seen),
    )
  )
}
