// Who may see and do what. An export that takes `Staff` is for managers alone. Any other gets its
// rows from these functions, and doesn't test the user itself.
import calls
import time { Date }
import server/backend { User }
import server/private_rows
import ./booking { Booking, Client }
import ./roles { Role }
import ./state { State }

pub fn is_manager(user: User) -> Bool { roles.is_manager(user.role) }

fn may_act_for(user: User, caterer_id: Str) -> Bool { user.id == caterer_id or is_manager(user) }

// Whoever may see a booking may change it. Anyone else can't tell that it exists.
pub fn booking(db: State, user: User, id: Str) -> Booking {
  claim succeeds
    == (db.bookings.row(id) is some(row)
      and (row.caterer_id == user.id or user.role >= Role.manager.rank()))
  claim if succeeds { db.bookings.row(id) is some(row) and identical(result, row) }

  if db.bookings.get(id) is some(saved) and may_act_for(user, saved.caterer_id) { return saved }
  fail calls.not_found("There's no such booking.")
}

// Otherwise a caterer who was refused a longer loan could simply keep it, and extend it the next
// day.
pub fn check_may_reschedule(user: User, saved: Booking, today: Date) {
  if saved.is_overdue(today) and not is_manager(user) {
    fail calls.forbidden("This loan is overdue, so ask the manager for a new return day.")
  }
}

// Either the open bookings that the user may see, or the finished ones, with their ids.
pub fn bookings(db: State, user: User, is_open: Bool) -> List<(Text, Booking)> {
  claim user.role >= Role.manager.rank() or every found in result { found.1.caterer_id == user.id }

  // The manager gets every booking, and a caterer gets all of their own.
  claim every id: Text {
    if db.bookings.row(id) is some(row)
        and (row.stage is :booked | :out) == is_open
        and (row.caterer_id == user.id or user.role >= Role.manager.rank()) {
      any found in result { found.0 == id }
    }
  }

  // Each comes once, as it's saved, and in the right list.
  claim result.all_distinct(found => found.0)
  claim every (id, found) in result {
    identical(db.bookings.row(id), some(found)) and (found.stage is :booked | :out) == is_open
  }

  if is_manager(user) {
    return db.bookings.all_with_key(it => it.open, is_open).to_list()
  }

  db.bookings.all_with_key(it => it.caterer, (user.id, is_open)).to_list()
}

pub fn client(db: State, user: User, booking_id: Str) -> Client {
  claim succeeds
    == (db.clients.row(booking_id) is some(row)
      and (row.owner == user.id or user.role >= Role.manager.rank()))
  claim if succeeds {
    db.clients.row(booking_id) is some(row) and row.read(private_rows.read_as(row.owner)) == result
  }

  if db.clients.get(booking_id) is some(stored)
      and may_act_for(user, stored.owner)
      and stored.read(private_rows.read_as(stored.owner)) is some(found) {
    return found
  }

  fail calls.not_found("There's no such booking.")
}
