// The rules about loans: how their figures may change, and how they agree with the stock and with
// their bookings' stages.
part of state

// ## How a loan's figures change

inline fn check_loans(before: State, after: State, edit tx: saved_state.Tx) {
  loans_are_fixed = after.loans.all_changes(before.loans, (key, was, now) => {
    stays_out =
      before.bookings.get(key.0)?.stage == :out and after.bookings.get(key.0)?.stage == :out
    not stays_out or now?.taken == was?.taken
  })

  kept_what_was_handed =
    tx.keeps_rule("a booking that's out has what it was handed", loans_are_fixed)
  proved require kept_what_was_handed

  loans_only_come_back = after.loans.all_changes(before.loans, (_, was, now) => {
    loan = now else return true
    previous = was else return loan.out == loan.taken
    only_comes_back(previous, loan)
  })

  kept_counts = tx.keeps_rule("no piece is counted in twice", loans_only_come_back)
  proved require kept_counts

  ends_with_its_loans = after.loans.all_changes(before.loans, (key, was, now) => {
    is_counted = was is some(previous) and now?.out != previous.out
    not is_counted or after.bookings.get(key.0)?.stage != :out or after.has_pieces_out(key.0)
  })

  kept_ends = tx.keeps_rule("a booking is returned once nothing is out", ends_with_its_loans)
  proved require kept_ends
}

// What has been counted in can't be out again, and so can't be counted in again.
fn only_comes_back(was: Loan, now: Loan) -> Bool {
  now.taken == was.taken
    and now.out <= was.out
    and now.returned >= was.returned
    and now.broken >= was.broken
}

fn State.has_pieces_out(self, id: Str) -> Bool {
  claim result or every part_id: Text { (@loans.row((id, part_id))?.out else 0) == 0 }

  @loans.all().under(id).values().any(loan => loan.out > 0)
}

// ## How loans agree with the stock and the bookings

inline fn check_loans_agree(before: State, after: State, edit checks: saved_state.Checks) {
  loans_add_up = after.loans.totals_match(
    before.loans,
    key: loan => loan.part_id,
    amount: loan => loan.out,
    totals: after.parts,
    totals_before: before.parts,
    total: part => part.counts.out,
  )
  kept_out_total = checks.keeps_rule("what's counted as out is on a loan", loans_add_up)
  proved require kept_out_total

  // The plan only looks for loans under bookings that are out, so pieces on any other loan would be
  // offered as free.
  checks.guard_rule("a booking's loans match its stage", loans_match_stages(before, after))
}

// A booking has a loan for each of its parts once it's handed over, and none before. None of a loan
// is out once its booking is returned.
spec fn State.has_valid_loans(self) -> Bool {
  (every key: (Text, Text) {
    if @loans.row(key) is some(loan) {
      loan.part_id == key.1
        and @bookings.row(key.0) is some(booking)
        and (booking.stage is :out or (booking.stage is :returned and loan.out == 0))
    }
  })
    and every id: Text {
      if @bookings.row(id) is some(booking) and booking.stage is :out | :returned {
        every line in booking.lines {
          every portion in line.contents { @loans.row((id, portion.part_id)) is not none }
        }
      }
    }
}

// This can be broken by saving a loan, or by saving its booking.
inline fn loans_match_stages(before: State, after: State) -> Bool {
  after.loans.all_changes(before.loans, (key, _, now) => {
    now is some(loan)
      and loan.part_id == key.1
      and after.bookings.get(key.0) is some(booking)
      and suits(loan, booking.stage)
  })
    and after.bookings.all_changes(before.bookings, (id, _, now) => {
      now is some(booking)
        and after.loans.all().under(id).values().all(loan => suits(loan, booking.stage))
    })
    and after.bookings.all_changes(before.bookings, (id, _, now) => {
      now is some(booking)
        and (booking.stage is :booked | :canceled or after.has_lent_each_part(id, booking))
    })
}

fn suits(loan: Loan, stage: Stage) -> Bool {
  match stage {
    :out => true
    :returned => loan.out == 0
    :booked | :canceled => false
  }
}

fn State.has_lent_each_part(self, id: Str, booking: Booking) -> Bool {
  claim result == every line in booking.lines {
    every portion in line.contents { @loans.row((id, portion.part_id)) is not none }
  }

  booking.lines.all(line => line.contents.all(portion => @loans.has((id, portion.part_id))))
}
