// The parts that the storeroom owns, which only a manager sees and changes.
import calls { Edit }
import fields
import unicode
import server/backend { Staff, Tx }
import ./counts { Count, Counts, Step }
import ./equipment { Name, Part, WashDays }
import ./pieces
import ./state { State }

pub data StockRow { key id: Text, name: Name, wash_days: WashDays, counts: Counts }

pub StockRow is fields.Fields

pub data PartDetails { name: Name, wash_days: WashDays }
pub data PastMove { key id: Text, at: Moment, label: Text, count: Int, booking_id: Text? }
pub data Correction { key step: Step, label: Text }

// `corrections` has only those for which there are pieces to move.
pub data PartPage {
  details: PartDetails,
  counts: Counts,
  corrections: List<Correction>,
  history: List<PastMove>,
}

const history_size = 50

fn details_of(part: Part) -> PartDetails {
  PartDetails { name: part.name, wash_days: part.wash_days }
}

fn StockRow.new(id: Str, part: Part) -> StockRow {
  StockRow { id, name: part.name, wash_days: part.wash_days, counts: part.counts }
}

export query list(_: Staff, db: State) -> List<StockRow> {
  db.parts.all().map(row => StockRow(row.key(), row.value()))
}

export query one(_: Staff, db: State, id: Text) -> PartPage {
  part = pieces.part(db, id)
  possible = Step.all.filter(step => step.is_correction() and part.counts.at(step.from) > 0)
  newest_moves = db.moves.all().under(id).reversed().limit(history_size).to_list()
  PartPage {
    details: details_of(part),
    counts: part.counts,
    corrections: possible.map(step => Correction { step, label: step.label }),
    history: newest_moves.map(((key, move)) => PastMove {
      id: key.1,
      at: move.at,
      label: move.step.label,
      count: move.count,
      booking_id: move.booking_id,
    }),
  }
}

export mutation add(
  _: Staff,
  edit db: State,
  edit tx: Tx,
  name: Name,
  wash_days: WashDays,
  owned: Count,
) -> Text {
  id = tx.new_id()
  check_name_is_free(db, id, name)
  db.parts.insert(id, Part { name, wash_days })
  pieces.move(edit db, edit tx, id, :bought, owned)
  id
}

export mutation update(
  _: Staff,
  edit db: State,
  id: Text,
  change: Edit<PartDetails>,
) -> PartDetails {
  part = pieces.part(db, id)
  details = change.over(details_of(part))
  check_name_is_free(db, id, details.name)
  db.parts.put(id, Part { ..part, name: details.name, wash_days: details.wash_days })
  details
}

export mutation correct(_: Staff, edit db: State, edit tx: Tx, id: Text, step: Step, count: Count) {
  // No booking's figures change.
  claim identical(db.loans, (old db).loans)

  if not step.is_correction() {
    fail calls.invalid("That's recorded by handing over, counting a return or shelving a wash.")
  }

  pieces.move(edit db, edit tx, id, step, count)
}

fn check_name_is_free(db: State, id: Str, name: Str) {
  if db.parts.find(it => it.name, unicode.name_key(name)) is some((other_id, other))
      and other_id != id {
    fail calls.invalid("There's already a part called {other.name}.", field: "name")
  }
}
