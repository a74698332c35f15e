// A booking as some terms would leave it, before anyone asks whether its pieces are free. The
// form's quote and a change both start from this, so that the one foretells the other.
import time { Date }
import server/backend { User }
import ./access
import ./booking { Booking }
import ./order { Terms }
import ./state { State }

pub data Proposal { wanted: Booking, loses_turn: Bool, has_to_be_free: Bool }

pub fn Proposal.to_book(user: User, db: State, today: Date, terms: Terms) -> Proposal {
  Proposal {
    wanted: terms.new_booking(db, today, user.id),
    loses_turn: false,
    has_to_be_free: true,
  }
}

pub fn Proposal.to_change(
  user: User,
  db: State,
  today: Date,
  saved: Booking,
  terms: Terms,
) -> Proposal {
  access.check_may_reschedule(user, saved, today)
  wanted = terms.applied_to(saved, db, today)
  Proposal {
    wanted,

    // Otherwise any old booking would be a way to get ahead of those who asked first.
    loses_turn: saved.stage is :booked and wanted.asks_for_more_than(saved),

    // An overdue loan's pieces are away whoever needs them, so its new day may leave others short.
    has_to_be_free: not saved.is_overdue(today),
  }
}
