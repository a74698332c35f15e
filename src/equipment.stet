// What's saved about the equipment itself.
import time
import unicode
import server/store
import ./counts { Count, Counts, Step }

pub type Name = Text
  where not it.is_blank() and it.char_count() <= 40, "Enter a name of up to 40 characters."

// A piece that comes back on Saturday is free on Sunday if this is 1, and on Monday if it's 2.
pub type WashDays = Int where 1 <= it <= 14, "Washing takes from 1 to 14 days."

pub data Part { name: Name, wash_days: WashDays, counts: Counts = Counts {} }

pub data PartIndexes { name: store.Index<Text> }

pub PartIndexes is store.Indexes<Text, Part> {
  fn add_keys(edit self, _id: Text, part: Part) { @name.add_unique(unicode.name_key(part.name)) }
}

pub type Quantity = Int where 1 <= it <= 999, "Enter a number from 1 to 999."

// How many pieces of a part go into one set.
pub data Portion { key part_id: Text, count: Quantity }

pub type Contents = List<Portion>
  where 1 <= it.size <= 20 and it.all(one => it.count(other => other.part_id == one.part_id) == 1),
    "A set has from 1 to 20 different parts."

// What a caterer books. It has no stock of its own, and is made up from parts when it goes out.
pub data EquipmentSet { name: Name, category: Name, contents: Contents, is_retired: Bool = false }

pub data SetIndexes { name: store.Index<Text> }

pub SetIndexes is store.Indexes<Text, EquipmentSet> {
  fn add_keys(edit self, _id: Text, set: EquipmentSet) {
    @name.add_unique(unicode.name_key(set.name))
  }
}

// Pieces that are being washed, and the day that they should be back on the shelf.
pub data WashLoad { part_id: Text, count: Count, ready: time.Date }

// A line in a part's history. `booking_id` is none for a move that wasn't part of a loan.
pub data Move { at: Moment, step: Step, count: Count, booking_id: Text? }
