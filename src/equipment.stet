// What's saved about the equipment itself.
import time
import unicode
import server/store
import ./counts { Count, Counts, Step }

pub type Name = Text
  where not it.is_blank() and it.char_count() <= 40, "Enter a name of up to 40 characters."

// A piece that comes back on Saturday is free on Sunday if this is 1, and on Monday if it's 2.
pub type WashDays = Int where 1 <= it <= 14, "Washing takes from 1 to 14 days."

pub data Part { name: Name, wash_days: WashDays, counts: Counts = Counts {} }

pub data PartIndexes { name: store.Index<Text> }

pub PartIndexes is store.Indexes<Text, Part> {
  fn add_keys(edit self, _id: Text, part: Part) { @name.add_unique(unicode.name_key(part.name)) }
}

// Pieces that are being washed, and the day that they should be back on the shelf.
pub data WashLoad { part_id: Text, count: Count, ready: time.Date }

// A line in a part's history. `booking_id` is none for a move that wasn't part of a loan.
pub data Move { at: Moment, step: Step, count: Count, booking_id: Text? }
