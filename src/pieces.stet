// The one way that pieces move, which keeps a part's counts, its history and the wash in step.
import calls
import server/backend { Tx }
import ../share/days
import ./counts { Count, Step }
import ./equipment { Move, Part, WashLoad }
import ./state { State }
import ./storeroom

pub fn part(db: State, id: Str) -> Part {
  db.parts.get(id) else fail calls.not_found("There's no such part.")
}

pub fn move(
  edit db: State,
  edit tx: Tx,
  part_id: Str,
  step: Step,
  count: Count,
  booking_id: Text? = none,
) {
  if count == 0 { return }
  var moved = part(db, part_id)
  moved.counts = moved.counts.after(step, count) else fail calls.invalid(too_few(moved, step))
  if step.to is :washing {
    ready = days.plus(storeroom.today(db, tx.now), moved.wash_days)
    db.wash.insert(tx.new_id(), WashLoad { part_id, count, ready })
  }

  db.parts.put(part_id, moved)
  db.moves.insert((part_id, tx.new_id()), Move { at: tx.now, step, count, booking_id })
}

fn too_few(short: Part, step: Step) -> Text {
  if step.from is :outside { return "A part can't have more than a million pieces." }
  "{short.name} has only {short.counts.at(step.from)} counted as {step.from.name}."
}
