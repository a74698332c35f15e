// Where the pieces of one part are.

pub const max_pieces = 1_000_000

pub type Count = Int where 0 <= it <= 1_000_000, "Enter a whole number from 0 to 1,000,000."

// No value of this type can leave a piece uncounted, or count one twice.
pub data Counts {
  owned: Count = 0,
  shelved: Count = 0,
  out: Count = 0,
  washing: Count = 0,
  broken: Count = 0,
  missing: Count = 0,
} where owned == shelved + out + washing + broken + missing

// A piece is `outside` before it's bought, and after it's given up.
pub type Place = outside | shelved | out | washing | broken | missing

// Every way that a piece can move.
pub table Step    | from: Place | to: Place | label: Str {
  bought          | :outside    | :shelved  | "Bought"
  handed_over     | :shelved    | :out      | "Handed over"
  returned        | :out        | :washing  | "Returned"
  returned_broken | :out        | :broken   | "Returned broken"
  not_returned    | :out        | :missing  | "Not returned"
  washed          | :washing    | :shelved  | "Washed and shelved"
  broke           | :shelved    | :broken   | "Broken in the storeroom"
  lost            | :shelved    | :missing  | "Missing from the shelf"
  repaired        | :broken     | :washing  | "Repaired"
  found           | :missing    | :washing  | "Found"
  scrapped        | :broken     | :outside  | "Scrapped"
  written_off     | :missing    | :outside  | "Written off"
  sold            | :shelved    | :outside  | "Sold or given away"
  found_broken    | :missing    | :broken   | "Turned up broken"
}

// A piece that's already owned reaches the shelf only from the wash, and goes out only from the
// shelf.
claim every step: Step {
  if step.to is :shelved { step.from is :washing | :outside }
}

claim every step: Step {
  if step.to is :out { step.from is :shelved }
}

// Whether the manager can record this by hand. The other steps belong to a loan or to a wash.
pub fn Step.is_correction(self) -> Bool {
  @from is not :out | :washing and @to is not :out and self is not :found_broken
}

// How many pieces could move from a place. From outside, that's how many more there's room for.
pub fn Counts.at(self, place: Place) -> Int {
  match place {
    :outside => max_pieces - @owned
    :shelved => @shelved
    :out => @out
    :washing => @washing
    :broken => @broken
    :missing => @missing
  }
}

// Returns none if the step's place doesn't have that many pieces.
pub fn Counts.after(self, step: Step, count: Count) -> Counts? {
  claim (result is none) == (count > @at(step.from))
  claim if result is some(moved) {
    moved.at(step.from) == @at(step.from) - count
      and moved.at(step.to) == @at(step.to) + count
      and every place: Place {
        place == step.from or place == step.to or moved.at(place) == @at(place)
      }
  }

  if count > @at(step.from) { return none }
  Counts {
    owned: @owned - step.change_at(:outside, count),
    shelved: @shelved + step.change_at(:shelved, count),
    out: @out + step.change_at(:out, count),
    washing: @washing + step.change_at(:washing, count),
    broken: @broken + step.change_at(:broken, count),
    missing: @missing + step.change_at(:missing, count),
  }
}

fn Step.change_at(self, place: Place, count: Count) -> Int {
  if place == @to { count } else if place == @from { -count } else { 0 }
}

expect Counts { owned: 5, shelved: 3, missing: 2 }.after(:written_off, 2)
  == Counts { owned: 3, shelved: 3 }

expect Counts { owned: 5, shelved: 3, missing: 2 }.after(:found, 3) is none
