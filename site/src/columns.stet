// Columns for the tables of a booking's pieces.
import extra/data_table { Column }

// The parts stay in the order of the booking's sets, which is the order to pack them in.
pub fn unsorted(field: Str, label: Str) -> Column {
  data_table.column(field, label, sortable: false)
}
