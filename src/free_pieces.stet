// What it means for a piece to be free, in terms of the saved rows alone. The claims about
// accepting a booking are stated with these functions. None of them runs, and they call none of the
// code that they judge. A `day` is a number from `Date.day_number`, and isn't before today.
import time { Date }
import ./availability { forever }
import ./booking { Booking, Line }
import ./equipment { Part, WashLoad }
import ./state { State }

// The brief's first rule, for any change at all. On each day from its pickup on, a booking that the
// change saves holds no more of a part than it did, or else no more than the rest now leave free.
pub spec fn overbooks_nothing(before: State, after: State, today: Date, is_manager: Bool) -> Bool {
  every id: Text {
    if after.bookings.row(id) is some(saved)
        and not identical(before.bookings.row(id), some(saved))
        and not (is_manager and is_late(before, after, today, id)) {
      every part_id: Text {
        every day in max(today.day_number(), saved.pickup.day_number())..forever {
          held_by(after, today, id, part_id, day) <= held_by(before, today, id, part_id, day)
            or held_by(after, today, id, part_id, day) <= free_for(after, today, id, part_id, day)
        }
      }
    }
  }
}

// The two exceptions: a loan that was overdue, and one of which this change counts some in. The
// rest is away whoever needs it, so the manager may say for how long.
spec fn is_late(before: State, after: State, today: Date, id: Text) -> Bool {
  was = before.bookings.row(id) else return false
  was.stage is :out
    and (was.due < today or any part_id: Text {
      before.loans.row((id, part_id)) is some(had)
        and after.loans.row((id, part_id)) is some(has)
        and has.out < had.out
    })
}

// Whether booking `id` can be saved as `wanted`: every part is free from pickup through washing,
// apart from what that booking already holds. Here and below, an `id` that's none stands for a
// booking that hasn't been saved, and so holds nothing.
pub spec fn is_free_for(db: State, today: Date, id: Text?, wanted: Booking) -> Bool {
  every part_id: Text { has_enough_of(db, today, id, wanted, part_id) }
}

pub spec fn has_enough_of(
  db: State,
  today: Date,
  id: Text?,
  wanted: Booking,
  part_id: Text,
) -> Bool {
  needed = taken_by(db, id, wanted, part_id)
  every day in max(today.day_number(), wanted.pickup.day_number())..clean_on(db, wanted, part_id) {
    needed <= free_for(db, today, id, part_id, day)
      or needed <= held_by(db, today, id, part_id, day)
  }
}

// How many pieces of a part the lines take together.
pub spec fn asked_for(lines: [Line], part_id: Str) -> Int {
  claim result >= 0

  lines.sum(line => {
    line.contents.sum(portion => if portion.part_id == part_id {
      line.quantity * portion.count
    } else {
      0
    })
  })
}

pub spec fn taken_by(db: State, id: Text?, booking: Booking, part_id: Text) -> Int {
  match booking.stage {
    :booked => asked_for(booking.lines, part_id)
    :out => if id is some(lent_id) { db.loans.row((lent_id, part_id))?.out else 0 } else { 0 }
    :returned | :canceled => 0
  }
}

// The first day that a piece is clean again.
pub spec fn clean_on(db: State, booking: Booking, part_id: Text) -> Int {
  booking.due.day_number() + (db.parts.row(part_id)?.wash_days else 0)
}

// A booking keeps its pieces from pickup through washing. After its return day, it keeps none if
// it was never collected. If it's out, it keeps them as many more days as it's late, and washing.
pub spec fn keeps_on(db: State, today: Date, booking: Booking, part_id: Text, day: Int) -> Bool {
  if booking.due < today {
    days_late = today.day_number() - booking.due.day_number()
    wash_days = db.parts.row(part_id)?.wash_days else 0
    return booking.stage is :out and day < today.day_number() + days_late + wash_days
  }

  (booking.stage is :out or booking.pickup.day_number() <= day)
    and day < clean_on(db, booking, part_id)
}

pub spec fn held_by(db: State, today: Date, id: Text?, part_id: Text, day: Int) -> Int {
  claim result >= 0

  saved_id = id else return 0
  booking = db.bookings.row(saved_id) else return 0
  if keeps_on(db, today, booking, part_id, day) { taken_by(db, id, booking, part_id) } else { 0 }
}

pub spec fn usable(part: Part) -> Int {
  part.counts.owned - part.counts.broken - part.counts.missing
}

// A load that's late is expected tomorrow.
pub spec fn in_the_wash(loads: [(Text, WashLoad)], today: Date, part_id: Text, day: Int) -> Int {
  loads.sum(((_, load)) => {
    is_dirty = if load.ready < today {
      day == today.day_number()
    } else {
      day < load.ready.day_number()
    }

    if load.part_id == part_id and is_dirty { load.count } else { 0 }
  })
}

// The pieces that aren't broken, missing, in the wash, or held by any booking but `id`.
pub spec fn free_for(db: State, today: Date, id: Str?, part_id: Text, day: Int) -> Int {
  part = db.parts.row(part_id) else return 0
  usable(part)
    - in_the_wash(db.wash.entries(), today, part_id, day)
    - held_by_others(db, today, db.bookings.entries(), id, part_id, day)
}

pub spec fn held_by_others(
  db: State,
  today: Date,
  rows: [(Text, Booking)],
  id: Str?,
  part_id: Text,
  day: Int,
) -> Int {
  rows.sum(row => if row.0 == id { 0 } else { held_by(db, today, row.0, part_id, day) })
}

// If every booking that counts in the first sum is in the second, and holds no less, that's no
// less.
proof fn others_hold_no_less(
  db: State,
  rows: [(Text, Booking)],
  other_db: State,
  other_rows: [(Text, Booking)],
  today: Date,
  id: Str?,
  part_id: Text,
  day: Int,
) {
  require rows.all_distinct(row => row.0)
  require every row in rows {
    row.0 == id
      or held_by(db, today, row.0, part_id, day) == 0
      or (held_by(db, today, row.0, part_id, day) <= held_by(other_db, today, row.0, part_id, day)
        and any other in other_rows { other.0 == row.0 })
  }

  claim held_by_others(db, today, rows, id, part_id, day)
    <= held_by_others(other_db, today, other_rows, id, part_id, day)

  if rows.last() is some(last) {
    rest = if other_rows.find_where(other => other.0 == last.0) is some(at) {
      other_rows.without(at)
    } else {
      other_rows
    }

    others_hold_no_less(db, rows[..rows.size - 1], other_db, rest, today, id, part_id, day)
  }
}

pub proof fn only_open_bookings_count(db: State, today: Date, open: [(Text, Booking)], id: Str?) {
  require open.all_distinct(row => row.0)
  require every row in db.bookings.entries() {
    if row.1.stage is :booked | :out {
      any other in open { other.0 == row.0 }
    }
  }

  claim every part_id: Text {
    every day: Int {
      held_by_others(db, today, open, id, part_id, day)
        == held_by_others(db, today, db.bookings.entries(), id, part_id, day)
    }
  } by {
    others_hold_no_less(db, open, db, db.bookings.entries(), today, id, part_id, day)
    others_hold_no_less(db, db.bookings.entries(), db, open, today, id, part_id, day)
  }
}

// Saving one booking doesn't change what the others leave for it.
pub proof fn saving_what_is_free(before: State, after: State, today: Date, id: Text) {
  require identical(
    (after.parts, after.wash, after.loans),
    (before.parts, before.wash, before.loans),
  )
  require after.bookings.differs_only_at(before.bookings, id)
  claim if after.bookings.row(id) is some(saved)
      and today <= saved.due
      and is_free_for(before, today, id, saved) {
    overbooks_nothing(before, after, today, is_manager: false)
  }

  prove every part_id: Text {
    every day: Int {
      free_for(before, today, id, part_id, day) <= free_for(after, today, id, part_id, day)
    }
  } by {
    others_hold_no_less(
      after,
      after.bookings.entries(),
      before,
      before.bookings.entries(),
      today,
      id,
      part_id,
      day,
    )
  }
}
