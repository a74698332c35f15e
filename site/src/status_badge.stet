// Where a booking stands, in a word or two.
import ../../src/bookings { BookingRow, Status }

pub table label_of(status: Status) -> Str {
  :booked        => "Booked"
  :to_collect    => "To collect"
  :not_collected => "Not collected"
  :out           => "Out"
  :due_back      => "Due back today"
  :overdue       => "Overdue"
  :returned      => "Returned"
  :canceled      => "Canceled"
}

table tone_of(status: Status) -> Literal {
  :booked                     => "primary"
  :to_collect                 => "success"
  :out                        => "on-loan"
  :not_collected or :due_back => "warning"
  :overdue                    => "danger"
  :returned or :canceled      => "muted"
}

pub view StatusBadge(booking: BookingRow) {
  <span class="badge {tone_of(booking.status)}">{label_of(booking.status)}</span>
  if not booking.short.is_empty() { " " <span class="badge danger">"Short"</span> }
}
