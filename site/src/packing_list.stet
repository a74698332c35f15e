// A booking's pieces, part by part, and what has become of them so far.
import extra/data_table { Column, column }
import ../../src/booking { Stage }
import ../../src/booking_page { BookingPage, PackingRow }

pub view PackingList(booking: BookingPage) {
  live columns =
    [column("part", "Part"), column("needed", "Booked")] + columns_at(booking.snapshot.stage)
  live table = data_table.table(booking.packing, row => row.part_id, @columns, is_paged: false)

  <data_table.Table table={@table} label="Pieces" class="pieces" cards={false}>
    view cell(row, field) {
      <span class.wanting={is_bad_news(row, field)}>{@table.cell_text(row, field)}</span>
    }
  </data_table.Table>
}

fn columns_at(stage: Stage) -> List<Column> {
  match stage {
    :booked => [column("gets", "Will get")]
    :out => [column("gets", "Went out")]
    :returned => [
      column("gets", "Went out"),
      column("returned", "Back whole"),
      column("broken", "Broken"),
      column("missing", "Missing"),
    ]
    :canceled => []
  }
}

fn is_bad_news(row: PackingRow, field: Str) -> Bool {
  match field {
    "gets" => row.gets < row.needed
    "broken" => row.broken > 0
    "missing" => row.missing > 0
    else => false
  }
}
