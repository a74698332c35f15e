// state.tests tries this rule on bookings alone. These try it on pieces that are away. It's day 5.
import ./booking { Loan }
import ./counts { Counts }
import ./equipment { WashLoad }
import ./sample_rows { lid, lids_for }

// How many of the ten lids the rule would let a new booking take for one day.
fn most_allowed(before: State, day: Int) -> Int {
  for quantity in 1..=10 {
    var after = copy before
    after.bookings.put("new", lids_for("bo", quantity, day, day))
    if not takes_only_what_is_free(before, after, "new", Date.from_day_number(5)) {
      return quantity - 1
    }
  }

  10
}

test "pieces that are broken, missing or in the wash can't be booked" {
  var db = State {}
  db.parts.put("lid", lid(Counts { owned: 10, shelved: 1, washing: 6, broken: 1, missing: 2 }))
  db.wash.put("late", WashLoad { part_id: "lid", count: 2, ready: Date.from_day_number(4) })
  db.wash.put("fresh", WashLoad { part_id: "lid", count: 4, ready: Date.from_day_number(7) })
  db.wash.put("other", WashLoad { part_id: "pan", count: 1, ready: Date.from_day_number(9) })
  expect [5, 6, 7].map(day => most_allowed(db, day)) == [1, 3, 7]
}

test "a loan holds what was handed over until it's washed, and for longer the later it is" {
  (due, expected) = each((5, [6, 6, 10, 10, 10]), (4, [6, 6, 6, 10, 10]), (3, [6, 6, 6, 6, 10]))
  var db = State {}
  db.parts.put("lid", lid(Counts { owned: 10, shelved: 6, out: 4 }))
  db.bookings.put("lent", Booking { ..lids_for("ann", 7, 3, due), stage: :out })
  db.loans.put(("lent", "lid"), Loan { part_id: "lid", taken: 4, out: 4 })
  expect [5, 6, 7, 8, 9].map(day => most_allowed(db, day)) == expected
}
