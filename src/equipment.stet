// What's saved about the equipment itself.
import unicode
import server/store
import ./counts { Counts }

pub type Name = Text
  where not it.is_blank() and it.char_count() <= 40, "Enter a name of up to 40 characters."

// A piece that comes back on Saturday is free on Sunday if this is 1, and on Monday if it's 2.
pub type WashDays = Int where 1 <= it <= 14, "Washing takes from 1 to 14 days."

pub data Part { name: Name, wash_days: WashDays, counts: Counts = Counts {} }

pub data PartIndexes { name: store.Index<Text> }

pub PartIndexes is store.Indexes<Text, Part> {
  fn add_keys(edit self, _id: Text, part: Part) { @name.add_unique(unicode.name_key(part.name)) }
}
