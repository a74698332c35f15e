// What the booking form asks while it's being filled in. Nothing here reserves anything.
import calls
import time { Date }
import server/backend { Now, User }
import ./access
import ./booking { Booking, Line, pieces_for }
import ./complete_sets { Pile, Yield }
import ./equipment { Contents }
import ./order { Terms }
import ./proposal { Proposal }
import ./room { Room }
import ./state { State }
import ./storeroom

pub data SetChoice { key id: Text, name: Text, is_retired: Bool }
pub data Choices { sets: List<SetChoice>, clients: List<Text> }

export query choices(user: User, db: State) -> Choices {
  sets = db.sets.all()
    .to_list()
    .map(((id, set)) => SetChoice { id, name: set.name, is_retired: set.is_retired })
  visible = access.bookings(db, user, is_open: true) + access.bookings(db, user, is_open: false)
  names = visible.map(((id, _)) => Text(access.client(db, user, id).name))
  clients = Map.of(names, name => (copy name, true))
  Choices { sets: sets.sorted_by(set => set.name), clients: clients.keys().sorted() }
}

// The most of a set that there's room for beside the order's other sets, and what stops it there.
pub data Most { key set_id: Text, sets: Int, part: Text }

// With no `problems`, the order would be accepted now. A booking may keep pieces that have since
// run short, and an overdue loan may be given any day, so `warnings` says where there still
// wouldn't be enough to go round.
pub data Quote {
  problems: List<Text>,
  warnings: List<Text> = [],
  most: List<Most> = [],
  loses_turn: Bool = false,
}

// There are no terms, and so no quote, while the form is incomplete. A new booking has no id.
export query quote(user: User, now: Now, db: State, typed: Terms?, id: Text? = none) -> Quote? {
  terms = try typed
  quote_for(user, db, storeroom.today(db, now), terms, id) catch refusal {
    Quote { problems: [refusal.message] }
  }
}

fn quote_for(user: User, db: State, today: Date, terms: Terms, id: Text?) -> Quote {
  Proposal { wanted, loses_turn, has_to_be_free } = if id is some(saved_id) {
    Proposal.to_change(user, db, today, access.booking(db, user, saved_id), terms)
  } else {
    Proposal.to_book(user, db, today, terms)
  }

  free = Room(db, today, id)
  problems = if has_to_be_free { free.lacks(db, wanted, :added_pieces) } else { [] }
  Quote {
    problems: problems.map(room.explain),
    warnings: free.lacks(db, wanted, :all_pieces).map(room.explain),
    most: if wanted.stage is :booked {
      wanted.lines.map(line => most_of(db, line, wanted, free))
    } else {
      []
    },
    loses_turn,
  }
}

// A line may have older contents than the catalog, and raising it would take the catalog's.
fn most_of(db: State, line: Line, wanted: Booking, free: Room) -> Most {
  set = db.sets.get(line.set_id) else panic("sets are never removed")
  for_others = pieces_for(wanted.lines.filter(other => other.set_id != line.set_id))
  kept = sets_left(line.contents, for_others, wanted, free)
  raised = sets_left(set.contents, for_others, wanted, free)
  most = max(raised.sets, line.quantity)
  if kept.sets <= most {
    return Most { set_id: line.set_id, sets: kept.sets, part: kept.part }
  }

  Most { set_id: line.set_id, sets: most, part: raised.part }
}

fn sets_left(contents: Contents, for_others: Map<Text, Int>, wanted: Booking, free: Room) -> Yield {
  piles = contents.map(portion => {
    id = portion.part_id
    left = free.pieces(id, wanted.pickup, wanted.due) - (for_others.get(id) else 0)
    Pile { part: free.others.parts[id].part.name, free: max(left, 0), per_set: portion.count }
  })

  complete_sets.made_from(piles)
}
