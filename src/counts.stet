// Where the pieces of one part are.

pub const max_pieces = 1_000_000

pub type Count = Int where 0 <= it <= 1_000_000, "Enter a whole number from 0 to 1,000,000."

// No value of this type can leave a piece uncounted, or count one twice.
pub data Counts {
  owned: Count = 0,
  shelved: Count = 0,
  out: Count = 0,
  washing: Count = 0,
  broken: Count = 0,
  missing: Count = 0,
} where owned == shelved + out + washing + broken + missing
