// The sets that can be booked, as a manager sees and changes them.
import calls { Edit }
import fields
import unicode
import server/backend { Staff, Tx }
import ../share/part_counts { PartCount }
import ./equipment { Contents, EquipmentSet, Name }
import ./pieces
import ./state { State }

pub data SetDetails { name: Name, category: Name, contents: Contents, is_retired: Bool = false }

// `summary` lists the contents in words.
pub data CatalogRow { key id: Text, details: SetDetails, summary: Text }

pub CatalogRow is fields.Fields

fn SetDetails.new(set: EquipmentSet) -> SetDetails {
  EquipmentSet { name, category, contents, is_retired } = set
  SetDetails { name, category, contents, is_retired }
}

export query list(_: Staff, db: State) -> List<CatalogRow> {
  db.sets.all().to_list().map(((id, set)) => {
    portions = set.contents.map(portion => {
      PartCount {
        part_id: portion.part_id,
        part: db.part_name(portion.part_id),
        count: portion.count,
      }
    })

    CatalogRow { id, details: SetDetails(set), summary: part_counts.listed(portions) }
  })
}

export mutation add(_: Staff, edit db: State, edit tx: Tx, details: SetDetails) -> Text {
  id = tx.new_id()
  save(edit db, id, details)
  id
}

export mutation update(_: Staff, edit db: State, id: Text, change: Edit<SetDetails>) -> SetDetails {
  saved = db.sets.get(id) else fail calls.not_found("There's no such set.")
  details = change.over(SetDetails(saved))
  save(edit db, id, details)
  details
}

fn save(edit db: State, id: Str, details: SetDetails) {
  SetDetails { name, category, contents, is_retired } = details
  if db.sets.find(it => it.name, unicode.name_key(name)) is some((other_id, other))
      and other_id != id {
    fail calls.invalid("There's already a set called {other.name}.", field: "name")
  }

  for portion in contents { _ = pieces.part(db, portion.part_id) }
  db.sets.put(id, EquipmentSet { name, category, contents, is_retired })
}
