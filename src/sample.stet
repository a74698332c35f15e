// A catalog for a new storeroom to start from.
import calls
import server/backend { Staff, Tx }
import ./counts { Count }
import ./equipment { Contents, EquipmentSet, Name, Part, Portion, Quantity, WashDays }
import ./pieces
import ./state { State }

// A case's name is its row's id.
table SamplePart | title: Str   | owned: Count | wash_days: WashDays {
  frame          | "Frame"      | 24           | 1
  water_pan      | "Water pan"  | 22           | 1
  lid            | "Lid"        | 18           | 1
  burner         | "Burner"     | 44           | 1
  full_pan       | "Full pan"   | 40           | 1
  half_pan       | "Half pan"   | 24           | 1
  soup_pot       | "Soup pot"   | 8            | 1
  ladle          | "Ladle"      | 14           | 1
  hot_box        | "Hot box"    | 9            | 1
  urn            | "Urn"        | 7            | 2
  tap            | "Tap"        | 10           | 2
  drip_tray      | "Drip tray"  | 12           | 1
  glass_tank     | "Glass tank" | 6            | 1
  punch_bowl     | "Big bowl"   | 10           | 1
  tongs          | "Tongs"      | 30           | 1
  plate          | "Plate"      | 400          | 1
  wine_glass     | "Wine glass" | 300          | 1
  cup            | "Cup"        | 220          | 1
  crate          | "Crate"      | 36           | 1
  tablecloth     | "Tablecloth" | 40           | 3
  napkin         | "Napkin"     | 280          | 3
  skirt          | "Skirt"      | 12           | 3
}

data SampleSet { id: Text, name: Name, category: Name, contents: List<(Quantity, SamplePart)> }

fn SampleSet.new(
  id: Str,
  name: Name,
  category: Name,
  contents: List<(Quantity, SamplePart)>,
) -> SampleSet {
  SampleSet { id, name, category, contents }
}

const sample_sets: List<SampleSet> = [
  SampleSet("chafer", "Chafing dish", "Buffet", [
    (1, :frame), (1, :water_pan), (1, :lid), (2, :burner),
  ]),
  SampleSet("split_chafer", "Split chafing dish", "Buffet", [
    (1, :frame), (1, :water_pan), (2, :half_pan), (1, :lid), (2, :burner),
  ]),
  SampleSet("soup", "Soup station", "Buffet", [
    (1, :frame), (1, :water_pan), (2, :soup_pot), (2, :ladle), (2, :burner),
  ]),
  SampleSet("cold", "Cold display", "Buffet", [(1, :water_pan), (1, :full_pan), (2, :tongs)]),
  SampleSet("carrier", "Hot carrier", "Buffet", [(1, :hot_box), (4, :full_pan)]),
  SampleSet("coffee", "Coffee urn", "Drinks", [
    (1, :urn), (1, :tap), (1, :drip_tray), (1, :burner),
  ]),
  SampleSet("juice", "Juice dispenser", "Drinks", [(1, :glass_tank), (1, :tap), (1, :drip_tray)]),
  SampleSet("punch", "Punch bowl", "Drinks", [(1, :punch_bowl), (1, :ladle), (12, :cup)]),
  SampleSet("plates", "Plates for 25", "Tables", [(25, :plate), (1, :crate)]),
  SampleSet("glasses", "Wine glasses for 25", "Tables", [(25, :wine_glass), (1, :crate)]),
  SampleSet("guest_linen", "Linen for 8", "Tables", [(1, :tablecloth), (8, :napkin)]),
  SampleSet("buffet_linen", "Buffet linen", "Tables", [(2, :tablecloth), (1, :skirt)]),
]

export mutation load(_: Staff, edit db: State, edit tx: Tx) {
  if db.parts.size() > 0 {
    fail calls.invalid("The sample can only go into an empty storeroom.")
  }

  for part in SamplePart.all {
    invariant db.moves.has_same_origin((old db).moves)
    invariant every key: (Text, Text) {
      (old db).moves.row(key) is none or db.moves.row(key) is not none
    }

    invariant every id: Text {
      if db.parts.row(id) is some(added) and added.counts.owned > 0 {
        any key: (Text, Text) {
          key.0 == id
            and (old db).moves.row(key) is none
            and db.moves.row(key) is some(move)
            and move.step is :bought
            and move.count == added.counts.owned
        }
      }
    }

    db.parts.insert(part.name, Part { name: part.title, wash_days: part.wash_days })
    pieces.move(edit db, edit tx, part.name, :bought, part.owned)
  }

  for set in sample_sets {
    portions = set.contents.map(((count, part)) => Portion { part_id: part.name, count })
    contents = Contents.of(portions) else panic("each sample set lists a part once")
    db.sets.insert(set.id, EquipmentSet { name: set.name, category: set.category, contents })
  }
}
