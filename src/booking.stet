// What's saved about a booking.
import time { Date }
import server/store
import ./counts { Count }
import ./equipment { Contents, Quantity }
import ./free_pieces { asked_for }

pub type Stage = booked | out | returned | canceled

pub fn Stage.is_open(self) -> Bool { self is :booked | :out }

// A line keeps the set's contents as they were when it was booked or last raised, so that a change
// to the catalog can't make a booking take more than it was accepted for.
pub data Line { set_id: Text, quantity: Quantity, contents: Contents }

// When a part runs short, the booking with the lowest `turn` is served first.
pub data Booking {
  caterer_id: Text,
  pickup: Date,
  due: Date,
  lines: List<Line>,
  turn: Int,
  stage: Stage = :booked,
}

// How many pieces the lines take together, by part.
pub fn pieces_for(lines: [Line]) -> Map<Text, Int> {
  claim every part_id: Text { (result.get(part_id) else 0) == asked_for(lines, part_id) }
  claim every line in lines {
    every portion in line.contents { result.has(portion.part_id) }
  }

  var needed = Map<Text, Int>()
  for line in lines {
    for portion in line.contents {
      needed.get_or_insert(portion.part_id, 0) += line.quantity * portion.count
    }
  }

  needed
}

// Whether this has a day that the other doesn't, or takes more of any part.
pub fn Booking.asks_for_more_than(self, other: Booking) -> Bool {
  claim result
    == (@pickup < other.pickup
      or @due > other.due
      or any part_id: Text { asked_for(@lines, part_id) > asked_for(other.lines, part_id) })

  had = pieces_for(other.lines)
  @pickup < other.pickup
    or @due > other.due
    or pieces_for(@lines).any((part_id, count) => count > (had.get(part_id) else 0))
}

pub fn Booking.is_overdue(self, today: Date) -> Bool { @stage is :out and @due < today }

// When a loan should be back, as a day's number. One that's overdue is expected as many days after
// today as it's late.
pub fn Booking.expected_day(self, today: Date) -> Int {
  if @due < today { 2 * today.day_number() - @due.day_number() } else { @due.day_number() }
}

// The Bool in each key says whether the booking is open.
pub data BookingIndexes { open: store.Index<Bool>, caterer: store.Index<(Text, Bool)> }

pub BookingIndexes is store.Indexes<Text, Booking> {
  fn add_keys(edit self, _id: Text, booking: Booking) {
    @open.add(booking.stage.is_open())
    @caterer.add((booking.caterer_id, booking.stage.is_open()))
  }
}

pub type ClientName = Text
  where not it.is_blank() and it.char_count() <= 80, "Name the client, in up to 80 characters."

pub type Note = Text where it.char_count() <= 500, "Keep the note to 500 characters."

// Who a booking is for. Caterers compete, so this is kept apart from the booking, and is private.
pub data Client { name: ClientName, note: Note }

// The pieces of one part that left with a booking, and what became of them.
pub data Loan {
  part_id: Text,
  taken: Count,
  out: Count,
  returned: Count = 0,
  broken: Count = 0,
  missing: Count = 0,
} where taken == out + returned + broken + missing

// A line in a booking's history. It never names the client.
pub data Event { at: Moment, user_id: Text, text: Text }
