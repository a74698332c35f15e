// The grid of sets against days. It's the same for everyone, and never says who has booked what.
import fields
import time { Date }
import server/backend { Now, User }
import ../share/days
import ./complete_sets { Pile }
import ./counts { Count }
import ./equipment { EquipmentSet, Quantity }
import ./plan { Outlook, Plan }
import ./state { State }
import ./storeroom

pub data Grid { today: Date, days: List<Date>, rows: List<GridRow> }

pub data GridRow {
  key id: Text,
  name: Text,
  category: Text,
  cells: List<Cell>,
  parts: List<GridPart>,
}

pub GridRow is fields.Fields

// How many sets could be picked up and returned on one day, with time to wash them afterward. So
// the least of a run of cells is what can be booked for that run. `is_short` says that more of
// `part` has been promised for that day than there is.
pub data Cell { sets: Int, part: Text, is_short: Bool = false }

// `free` has a count for each of the grid's days.
pub data GridPart { key id: Text, name: Text, per_set: Quantity, wash_days: Int, free: List<Count> }

const days_shown = 14

export query show(_: User, now: Now, db: State, from: Date? = none) -> Grid {
  today = storeroom.today(db, now)
  first = days.grid_start(from, today)
  shown = first.through(days.plus(first, days_shown - 1))
  current = Plan(db, today)
  offered = db.sets.all().to_list().filter(((_, set)) => not set.is_retired)
  Grid { today, days: shown, rows: offered.map(((id, set)) => row(current, shown, id, set)) }
}

fn row(current: Plan, shown: [Date], id: Str, set: EquipmentSet) -> GridRow {
  parts = set.contents.map(portion => {
    outlook = current.parts[portion.part_id]
    GridPart {
      id: portion.part_id,
      name: outlook.part.name,
      per_set: portion.count,
      wash_days: outlook.part.wash_days,
      free: shown.map(day => free_for(outlook, day)),
    }
  })

  cells = List.filled_by(shown.size, column => cell(current, parts, column, shown[column]))
  GridRow { id, name: set.name, category: set.category, cells, parts }
}

fn free_for(outlook: Outlook, day: Date) -> Count {
  (from, until) = outlook.days_held(day, day)
  outlook.left.limit(from, until).count
}

fn cell(current: Plan, parts: [GridPart], column: Int, day: Date) -> Cell {
  if parts.first_where(part => current.parts[part.id].left.free_on(day.day_number()) < 0)
      is some(short) {
    return Cell { sets: 0, part: short.name, is_short: true }
  }

  piles =
    parts.map(part => Pile { part: part.name, free: part.free[column], per_set: part.per_set })
  made = complete_sets.made_from(piles)
  Cell { sets: made.sets, part: made.part }
}
