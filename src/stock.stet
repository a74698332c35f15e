// The parts that the storeroom owns, which only a manager sees and changes.
import calls
import fields
import unicode
import server/backend { Staff, Tx }
import ./counts { Count, Counts, Step }
import ./equipment { Name, Part, WashDays }
import ./pieces
import ./state { State }

pub data StockRow { key id: Text, name: Name, wash_days: WashDays, counts: Counts }

pub StockRow is fields.Fields

fn StockRow.new(id: Str, part: Part) -> StockRow {
  StockRow { id, name: part.name, wash_days: part.wash_days, counts: part.counts }
}

export query list(_: Staff, db: State) -> List<StockRow> {
  db.parts.all().map(row => StockRow(row.key(), row.value()))
}

export mutation add(
  _: Staff,
  edit db: State,
  edit tx: Tx,
  name: Name,
  wash_days: WashDays,
  owned: Count,
) -> Text {
  id = tx.new_id()
  check_name_is_free(db, id, name)
  db.parts.insert(id, Part { name, wash_days })
  pieces.move(edit db, edit tx, id, :bought, owned)
  id
}

export mutation correct(_: Staff, edit db: State, edit tx: Tx, id: Text, step: Step, count: Count) {
  if not step.is_correction() {
    fail calls.invalid("That's recorded by handing over, counting a return or shelving a wash.")
  }

  pieces.move(edit db, edit tx, id, step, count)
}

fn check_name_is_free(db: State, id: Str, name: Str) {
  if db.parts.find(it => it.name, unicode.name_key(name)) is some((other_id, other))
      and other_id != id {
    fail calls.invalid("There's already a part called {other.name}.", field: "name")
  }
}
