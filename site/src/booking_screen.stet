// One booking: its sets, the pieces that they come to, and what has happened to it.
import locale
import ../../share/days
import ../../src/account
import ../../src/booking_page { PastEvent }
import ../../src/bookings
import ./booking_buttons { BookingButtons }
import ./packing_list { PackingList }
import ./shell { Shell }
import ./shortage_panel { ShortageNotice, ShortagePanel }
import ./status_badge { StatusBadge }

view BookingScreen(id: Text) at "/bookings/{id}" in Shell {
  live booking = await Server.booking_page.show(id)
  live current = await Server.bookings.current()
  live is_manager = await Server.account.is_manager()
  live row = @booking.row

  <title>{@row.client}</title>
  <header>
    <hgroup>
      <h1>{@row.client}</h1>
      <p>
        "{@row.caterer} · {days.span(@row.pickup, @row.due)} {@row.due.year} "
        <StatusBadge booking={@row}/>
      </p>
    </hgroup>
    <BookingButtons booking={@booking} is_manager={@is_manager}/>
  </header>
  if @row.status is :not_collected {
    <p class="alert warning">
      "This wasn't collected, so it no longer holds anything. Change its days, or cancel it."
    </p>
  } else if @booking.offers_undoing {
    <p class="muted">
      "This can be brought back through {days.short(@row.due)}, if its pieces are still free. It then goes last in turn for whatever runs short."
    </p>
  } else if @row.expected is some(day) {
    <p class="alert warning">
      "Expected on {days.with_year(day)}, as many days ahead as it's late. The pieces that are still out can only be booked for later days, allowing time to wash them. The manager can set a new return day."
    </p>
  }
  if not @row.short.is_empty() {
    <ShortagePanel booking={@row} others={@current} is_manager={@is_manager}/>
  }
  if @row.status is :returned | :overdue or not @row.to_come.is_empty() {
    <ShortageNotice bookings={@current}/>
  }
  <div class="columns">
    <section>
      <h2>{@row.sets}</h2>
      if not @booking.order.note.is_blank() { <p class="note">{@booking.order.note}</p> }
      <PackingList booking={@booking}/>
    </section>
    <section>
      <h2>"History"</h2>
      <ul class="list history">
        for past in @booking.history { <EventRow past={past}/> }
      </ul>
    </section>
  </div>
}

view EventRow(past: PastEvent) {
  <li>
    <div>
      <p>{past.text}</p>
      <small>"{past.by} · {locale.date_time(past.at)}"</small>
    </div>
  </li>
}
