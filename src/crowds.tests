// Storerooms that are crowded in each way that valid requests can build up. Every screen and every
// change waits for this work, so it mustn't grow much faster than the rows do. If it does, these
// run out of the steps or the time that a test is allowed.
import time { Date }
import ./allotment { Allotment }
import ./booking { Booking, Line, Loan }
import ./counts { Counts }
import ./equipment { Part, Portion, WashLoad }
import ./overbooking
import ./room { Room }
import ./shortages
import ./state { State }

// Each of the bookings and loans has one piece of the first part. The loads are spread over all.
table Crowd      | parts: Int | bookings: Int | days_each: Int | loans: Int | loads: Int {
  short_bookings | 1          | 70_000        | 1              | 0          | 0
  long_bookings  | 1          | 20_000        | 31             | 0          | 0
  many_loans     | 1          | 20_000        | 31             | 5_000      | 0
  piled_up_wash  | 800        | 0             | 1              | 0          | 40_000
}

test "a crowded storeroom is shared out, and takes an order for all of its parts" {
  crowd = each(Crowd.short_bookings, :long_bookings, :many_loans, :piled_up_wash)
  before = crowd.storeroom()
  expect Allotment(before, today).shortages.is_empty()

  largest = booking_of(crowd.parts, pickup: 0, days: 31)
  expect Room(before, today, "new").lacks(before, largest, :added_pieces).is_empty()
  var after = copy before
  after.bookings.insert("new", largest)
  expect overbooking.takes_only_what_is_free(before, after, "new", today)
}

test "the manager can see what serving one first would do, when nearly all of a crowd are short" {
  var db = Crowd.long_bookings.storeroom()
  db.parts.put("0", Part { name: "Part 0", wash_days: 14, counts: Counts { owned: 1, shelved: 1 } })

  // Each booking keeps the one piece for 44 days, so every 44th gets it.
  expect Allotment(db, today).short_sets.size == 20_000 - 17
  outcome = shortages.consequences(db, today, "1")
  expect outcome.own.sets.map(set => set.after) == [1]
  expect outcome.others.count(other => other.gains.is_empty()) == 17
  expect outcome.others.count(other => other.loses.is_empty()) == 16
}

const today = Date.from_day_number(0)

fn Crowd.storeroom(self) -> State {
  var db = State {}
  for i in 0..@parts {
    (out, washing) = (if i == 0 { @loans } else { 0 }, @loads / @parts)
    counts = Counts { owned: 100_000, shelved: 100_000 - out - washing, out, washing }
    db.parts.insert("{i}", Part { name: "Part {i}", wash_days: 14, counts })
  }

  for i in 0..@loads {
    db.wash.insert("{i}", WashLoad { part_id: "{i % @parts}", count: 1, ready: today })
  }

  for i in 0..@bookings {
    db.bookings.insert("{i}", Booking { ..booking_of(1, i % 730, @days_each), turn: i })
  }

  for i in 0..@loans {
    db.bookings.insert("out {i}", Booking { ..booking_of(1, 0, @days_each), stage: :out })
    db.loans.insert(("out {i}", "0"), Loan { part_id: "0", taken: 1, out: 1 })
  }

  db
}

// One piece of each of the first parts, in sets of up to 20.
fn booking_of(parts: Int, pickup: Int, days: Int) -> Booking {
  portions = List.filled_by(parts, i => Portion { part_id: "{i}", count: 1 })
  Booking {
    caterer_id: "ann",
    pickup: Date.from_day_number(pickup),
    due: Date.from_day_number(pickup + days - 1),
    lines: portions.chunks(20)
      .map(contents => Line { set_id: "set", quantity: 1, contents: copy contents }),
    turn: 0,
  }
}
