// What's in the wash. Pieces stay there until a manager shelves them.
import calls
import time
import server/backend { Staff, Tx }
import ./pieces
import ./state { State }

pub data Load { key id: Text, part: Text, count: Int, ready: time.Date }

export query list(_: Staff, db: State) -> List<Load> {
  loads = db.wash.all().to_list().map(((id, load)) => {
    Load { id, part: db.part_name(load.part_id), count: load.count, ready: load.ready }
  })

  loads.sorted_by(load => load.ready)
}

// A load never changes, so its id says all that the manager saw.
export mutation shelve(_: Staff, edit db: State, edit tx: Tx, ids: List<Text>) {
  for id in ids {
    invariant every part_id: Text {
      in_the_storeroom(db, part_id) == in_the_storeroom(old db, part_id)
    }

    load = db.wash.get(id) else fail calls.not_found("Someone has already shelved that.")
    db.wash.remove(id)
    pieces.move(edit db, edit tx, load.part_id, :washed, load.count)
  }
}

spec fn in_the_storeroom(db: State, part_id: Str) -> Int {
  part = db.parts.row(part_id) else return 0
  part.counts.shelved + part.counts.washing
}
