// The grid itself. Its cursor is a spreadsheet's, so a block of cells is some sets for a run of
// days.
import icons { Icon }
import extra/data_table { Column, column }
import extra/data_table/grid as sheet
import ../../share/days
import ../../src/grid { Cell, Grid, GridRow }
import ./order_sheets { start_booking }
import ./selection_bar { Selection, SelectionBar }

pub view GridTable(shown: Grid) {
  live columns = columns_for(shown)
  live table =
    data_table.table(shown.rows, row => row.id, @columns, default_sort: "name", is_paged: false)
  live cursor =
    sheet.cursor(@table, can_edit: (_, _) => false, group_by: "category", on.open: book_selection())
  live selection = selected()

  // The first column has the sets' names, and stands for the first day.
  fn selected() -> Selection? {
    block = try @cursor.block
    positions = @cursor.lines[block.top..block.bottom + 1].filter_map(line => line.position())
    if positions.is_empty() { return none }
    (first, last) = (max(block.left - 1, 0), max(block.right - 1, 0))
    Selection {
      rows: @table.rows_at(positions),
      first,
      last,
      pickup: try shown.days.get(first),
      due: try shown.days.get(last),
    }
  }

  fn book_selection() {
    if @selection is some(chosen) { start_booking(chosen.start()) }
  }

  <div class="availability">
    <div class="row">
      <data_table.Search table={@table} label="Find a set"/>
      <Legend/>
    </div>
    <sheet.Grid table={@table} cursor={@cursor} label="Sets by day" class="pin-first">
      view cell(row, field) {
        if field.to_int() is some(index)
            and row.cells.get(index) is some(cell)
            and shown.days.get(index) is some(day) {
          <DayCell cell={cell} data-set={row.id} data-day="{day}"/>
        } else {
          <strong>{row.name}</strong>
        }
      }
    </sheet.Grid>
    <SelectionBar selection={@selection}/>
  </div>
}

// A day's column is named by its position, so the cursor stays where it is when the week changes.
fn columns_for(shown: Grid) -> List<Column> {
  var columns: List<Column> = [
    column("name", "Set", width: 170),
    column("category", "Category", hidden: true),
  ]
  for index, day in shown.days {
    label = if day == shown.today { "Today" } else { days.heading(day) }
    cell_class: HtmlName = if days.is_weekend(day) { "day weekend" } else { "day" }
    columns.push(column("{index}", label, cell_class: cell_class, has_data: false))
  }

  columns
}

const few_sets = 3

view DayCell(cell: Cell, ...div) {
  <div
    class="sets"
    class.few={0 < cell.sets <= few_sets}
    class.gone={cell.sets == 0}
    class.short={cell.is_short}
    ...
  >
    <b>
      "{cell.sets}"
      if cell.is_short {
        <Icon name={icons.triangle_alert}/> <span class="sr-only">" and short of"</span>
      }
    </b>
    " "
    <small title={cell.part}>{cell.part}</small>
  </div>
}

view Legend() {
  <p class="row end legend">
    <span class="muted">"Complete sets, and the part that runs out first"</span>
    <span class="badge warning">"{few_sets} or fewer"</span>
    <span class="badge gone">"None left"</span>
    <span class="badge danger">"More booked than there is"</span>
  </p>
}
