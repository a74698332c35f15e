// How many whole sets the free pieces make.
import ./counts { Count }
import ./equipment { Quantity }

// One of a set's parts, with how many pieces are free and how many each set takes.
pub data Pile { part: Text, free: Count, per_set: Quantity }

// `part` is the one that runs out first.
pub data Yield { sets: Count, part: Text }

// If several parts run out together, this names the one that the set lists first.
pub fn made_from(piles: [Pile]) -> Yield {
  require not piles.is_empty()

  claim every pile in piles { result.sets * pile.per_set <= pile.free }
  claim any pile in piles {
    pile.part == result.part and pile.free < (result.sets + 1) * pile.per_set
  }

  scarcest = piles.min_by(pile => pile.free / pile.per_set) else never
  Yield { sets: scarcest.free / scarcest.per_set, part: scarcest.part }
}

test "the scarcest part is the one that makes fewest sets, and not the one with fewest pieces" {
  piles = [
    Pile { part: "Lid", free: 5, per_set: 1 },
    Pile { part: "Burner", free: 9, per_set: 2 },
    Pile { part: "Frame", free: 4, per_set: 1 },
  ]
  expect made_from(piles) == Yield { sets: 4, part: "Burner" }
}
