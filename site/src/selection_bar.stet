// The bar under the grid, which explains the selected cells.
import time { Date }
import ../../share/days
import ../../src/grid { Cell, GridRow }
import ./order_sheets { Start, start_booking }

// `first` and `last` are the positions of `pickup` and `due` among the grid's days.
pub data Selection { rows: List<GridRow>, first: Int, last: Int, pickup: Date, due: Date }

fn Selection.tightest(self, row: GridRow) -> Cell {
  row.cells[@first..@last + 1].min_by(cell => cell.sets) else panic("a selection has a day")
}

pub fn Selection.start(self) -> Start {
  Start { pickup: @pickup, due: @due, set_ids: @rows.map(row => row.id) }
}

pub view SelectionBar(selection: Selection?) {
  <div class="selection">
    if selection is some(chosen) {
      <hgroup>
        <h2>
          {chosen.rows.map(row => "{row.name}: {chosen.tightest(row).sets} free").join(" · ")}
        </h2>
        <p>{days.span(chosen.pickup, chosen.due)}</p>
      </hgroup>
      if chosen.rows is [row] { <Breakdown selection={chosen} row={row}/> }
      <button
        class="primary end"
        aria-label="Book the selection"
        on.click={start_booking(chosen.start())}
      >
        "Book" <kbd class="wide-only">"Enter"</kbd>
      </button>
    } else {
      <p class="muted">"Select a set on its pickup day, and drag to the day that it comes back."</p>
    }
  </div>
}

view Breakdown(selection: Selection, row: GridRow) {
  <dl>
    for part in row.parts {
      <div class.scarcest={part.name == selection.tightest(row).part}>
        <dt>"{part.per_set} × {part.name}"</dt>
        <dd>
          "{part.free[selection.first..selection.last + 1].min() else 0} free"
          if part.wash_days > 1 { ", {part.wash_days}-day wash" }
        </dd>
      </div>
    }
  </dl>
}
