// A booking's pieces, part by part, and what has become of them so far.
import extra/data_table { Column }
import ../../src/booking_page { BookingPage, PackingRow }
import ../../src/bookings { Status }
import ./columns { unsorted }

pub view PackingList(booking: BookingPage) {
  live columns =
    [unsorted("part", "Part"), unsorted("needed", "Booked")] + columns_at(booking.row.status)
  live table = data_table.table(booking.packing, row => row.part_id, @columns, is_paged: false)

  <data_table.Table table={@table} label="Pieces" class="pieces" cards={false}>
    view cell(row, field) {
      <span class.wanting={is_bad_news(row, field)}>{@table.cell_text(row, field)}</span>
    }
  </data_table.Table>
}

fn columns_at(status: Status) -> List<Column> {
  match status {
    :booked | :to_collect => [unsorted("gets", "Will get")]
    :out | :due_back | :overdue | :returned => [
      unsorted("gets", "Went out"),
      unsorted("out", "Still out"),
      unsorted("returned", "Back sound"),
      unsorted("broken", "Broken"),
      unsorted("missing", "Missing"),
    ]
    :not_collected | :canceled => []
  }
}

fn is_bad_news(row: PackingRow, field: Str) -> Bool {
  match field {
    "gets" => row.gets < row.needed
    "broken" => row.broken > 0
    "missing" => row.missing > 0
    else => false
  }
}
