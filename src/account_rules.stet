// The rules about people: their names and invitations, and what a caterer may change.
part of state

inline fn check_accounts(before: State, after: State, edit tx: saved_state.Tx) {
  only_own_name =
    after.names.all_changes(before.names, (member_id, _, _) => member_id == tx.user_id)
  tx.guard_rule(
    "only a manager can set someone else's name",
    only_own_name or roles.is_manager(tx.role),
  )

  senders_are_true = after.senders.all_changes(before.senders, (id, _, now) => {
    if now is none { tx.members.get(id)?.invited != true } else { now == tx.user_id }
  })

  tx.guard_rule("a waiting invitation belongs to whoever last sent it", senders_are_true)

  // An account can change while no row does, so this has to look at them all.
  senders_are_managers = after.senders.all().values().all(id => is_in_charge(tx.members.get(id)))
  tx.guard_rule("an invitation only waits while its sender is a manager", senders_are_managers)
}

fn is_in_charge(account: members.Member?) -> Bool {
  account is some(member) and roles.is_manager(member.role) and not member.disabled
}

inline fn check_who_changes_what(
  before: State,
  after: State,
  edit tx: saved_state.Tx,
  today: Date,
) {
  is_manager = roles.is_manager(tx.role)
  kept_storeroom = tx.keeps_rule(
    "only a manager changes the storeroom",
    is_manager or is_storeroom_untouched(before, after),
  )
  proved require kept_storeroom

  kept_own_bookings = tx.keeps_rule(
    "a caterer only makes, changes and cancels their own bookings",
    is_manager or changes_only_their_own(before, after, tx.user_id, today),
  )
  proved require kept_own_bookings
}

inline fn is_storeroom_untouched(before: State, after: State) -> Bool {
  after.parts.all_changes(before.parts, (_, _, _) => false)
    and after.sets.all_changes(before.sets, (_, _, _) => false)
    and after.wash.all_changes(before.wash, (_, _, _) => false)
    and after.moves.all_changes(before.moves, (_, _, _) => false)
    and after.loans.all_changes(before.loans, (_, _, _) => false)
    and after.zone == before.zone
}

inline fn changes_only_their_own(before: State, after: State, user_id: Str, today: Date) -> Bool {
  after.bookings.all_changes(
    before.bookings,
    (_, was, now) => caterer_may(user_id, today, was, now),
  )
    and after.clients.all_changes(before.clients, (id, _, _) => {
      after.bookings.get(id) is some(booking)
        and booking.caterer_id == user_id
        and booking.stage.is_open()
    })
    and after.events.all_changes(before.events, (key, _, _) => {
      after.bookings.get(key.0)?.caterer_id == user_id
    })
}

// Even with a booking of their own, a caterer can't choose its turn, give it away, or say that it's
// out or back. Nor can they touch a loan that's overdue.
fn caterer_may(user_id: Str, today: Date, was: Booking?, now: Booking?) -> Bool {
  booking = now else return false
  if booking.caterer_id != user_id { return false }
  previous = was else return true
  previous.caterer_id == user_id
    and (booking.turn == previous.turn or has_to_go_last(was, booking))
    and not (previous.stage is :out and previous.due < today)
    and match previous.stage {
      :booked | :out => booking.stage == previous.stage or booking.stage is :canceled
      :canceled => booking.stage is :booked
      :returned => false
    }
}
