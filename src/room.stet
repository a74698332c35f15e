// What one booking may take: whatever the others leave, and whatever it already has.
import text_search
import time { Date }
import ../share/days
import ./availability { Hold, forever }
import ./booking { Booking }
import ./counts { Count }
import ./free_pieces { free_for, has_enough_of, held_by, is_free_for }
import ./plan { Lack, Plan, count_in }
import ./state { State }

pub data Room { id: Text?, today: Date, others: Plan, had: Map<Text, Hold> }

pub spec fn Room.is_in(self, db: State) -> Bool {
  @others.is_of(db, @today) and every part_id: Text {
    every day in @today.day_number()..forever {
      @others.spare(part_id, day) == free_for(db, @today, @id, part_id, day)
        and count_in(@had, part_id, day) == held_by(db, @today, @id, part_id, day)
    }
  }
}

// A booking that's only being quoted has no `id`, and one that's being made has no row yet.
pub fn Room.new(db: State, today: Date, id: Text?) -> Room {
  claim result.is_in(db) and result.id == id and identical(result.today, today)

  others = Plan(db, today, leaving_out: id)
  had = if id is some(saved_id) and db.bookings.get(saved_id) is some(saved) {
    others.holds_of(db, today, saved_id, saved)
  } else {
    Map()
  }

  Room { id, today, others, had }
}

// How many pieces the others leave for a run of days, whatever this booking already has.
pub fn Room.pieces(self, part_id: Str, pickup: Date, due: Date) -> Count {
  outlook = @others.parts[part_id]
  (from, until) = outlook.days_held(pickup, due)
  outlook.left.limit(from, until).count
}

// Which of a booking's pieces to look for. It may keep those that it already holds, even if they've
// since run short, so only the added ones can get it refused. Looking for them all tells whether
// there's enough to go round.
pub type Sought = added_pieces | all_pieces

// The parts that there aren't enough of for the booking to become `wanted`.
pub fn Room.lacks(self, db: State, wanted: Booking, sought: Sought) -> List<Lack> {
  proved require @is_in(db)
  claim if sought is :added_pieces { result.is_empty() == is_free_for(db, @today, @id, wanted) }

  var found = List<Lack>()
  pieces = plan.pieces_of(db, @id, wanted)
  for part_id, needed in pieces {
    invariant if sought is :added_pieces {
      found.is_empty() == every other_id: Text {
        _rest.has(other_id) or has_enough_of(db, @today, @id, wanted, other_id)
      }
    }

    kept = if sought is :added_pieces { @had_of(part_id) } else { Hold {} }
    lack = @others.parts[part_id].lack(needed, wanted.pickup, wanted.due, kept)
    prove if sought is :added_pieces {
      (lack is none) == has_enough_of(db, @today, @id, wanted, part_id)
    }

    found.push(lack else continue)
  }

  found
}

fn Room.had_of(self, part_id: Str) -> Hold { @had.get(part_id) else Hold {} }

// The part that a refusal names.
pub fn scarcest(lacks: [Lack]) -> Lack? {
  claim (result is none) == lacks.is_empty()
  claim if result is some(named) { lacks.has(named) }

  // No other has a smaller fraction free, or the same fraction and an earlier name.
  claim if result is some(named) {
    every other in lacks {
      named.free * other.needed < other.free * named.needed
        or (named.free * other.needed == other.free * named.needed
          and text_search.fold(named.part) <= text_search.fold(other.part))
    }
  }

  var named = try lacks.first()
  for lack in lacks {
    // These are the two fractions, over a common denominator.
    (its_share, least) = (i128(lack.free) * named.needed, i128(named.free) * lack.needed)
    is_earlier = text_search.fold(lack.part) < text_search.fold(named.part)
    if its_share < least or (its_share == least and is_earlier) { named = lack }
  }

  named
}

pub fn explain(lack: Lack) -> Text {
  "{lack.part} runs out on {days.short(lack.day)}: {lack.needed} needed, {lack.free} free."
}
