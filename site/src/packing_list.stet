// A booking's pieces, part by part.
import extra/data_table { column }
import ../../src/booking_page { BookingPage }

pub view PackingList(booking: BookingPage) {
  live columns = [
    column("part", "Part"),
    column("needed", "Booked"),
    column("gets", "Will get", hidden: booking.snapshot.stage is not :booked),
  ]
  live table = data_table.table(booking.packing, row => row.part_id, @columns, is_paged: false)

  <data_table.Table table={@table} label="Pieces">
    view cell(row, field) {
      <span class.wanting={field == "gets" and row.gets < row.needed}>
        {@table.cell_text(row, field)}
      </span>
    }
  </data_table.Table>
}
