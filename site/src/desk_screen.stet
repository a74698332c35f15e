// The manager's day: what's short, what's going out, what's coming back and what's in the wash.
import locale
import time { Date }
import ../../share/days
import ../../share/part_counts
import ../../src/bookings { BookingRow }
import ../../src/storeroom
import ../../src/washing
import ./loan_dialogs { LoanJob, LoanDialog }
import ./shell { Shell }
import ./shortage_panel { whole_sets_in }
import ./status_badge { StatusBadge }
import ./wash_list { WashList }

view DeskScreen() at "/desk" in Shell {
  live loads = await Server.washing.list()
  live current = await Server.bookings.current()
  live calendar = await Server.storeroom.calendar()
  live today = @calendar.today
  live short = @current.filter(row => not row.short.is_empty()).sorted_by(row => row.pickup)
  live going = @current
    .filter(row => not is_out(row) and row.pickup < days.plus(@today, 7))
    .sorted_by(row => row.pickup)
  live coming = @current.filter(is_out).sorted_by(row => row.due)
  var open_job: (Text, LoanJob)? = none

  <title>"Desk"</title>
  <hgroup>
    <h1>"Desk"</h1>
    <p>{days.with_year(@today)}</p>
  </hgroup>
  <ZoneCheck zone={@calendar.zone}/>
  <dl class="stats">
    <div>
      <dt>"Bookings short"</dt><dd class.wanting={not @short.is_empty()}>"{@short.size}"</dd>
    </div>
    <div>
      <dt>"To hand over today"</dt><dd>"{@going.count(row => row.status is :to_collect)}"</dd>
    </div>
    <div><dt>"Due back or overdue"</dt><dd>"{@coming.count(row => row.due <= @today)}"</dd></div>
    <div><dt>"Pieces in the wash"</dt><dd>"{@loads.sum(load => load.count)}"</dd></div>
  </dl>
  if not @short.is_empty() { <ShortList rows={@short}/> }
  <div class="columns desk">
    <section id="going">
      <h2>"Going out within a week"</h2>
      if @going.is_empty() {
        <p class="muted">"Nothing is booked for the next seven days."</p>
      }
      <ul class="list">
        for row in @going {
          <DoorRow row={row} day={row.pickup} on.open={@open_job = (row.id, :hand_over)}/>
        }
      </ul>
    </section>
    <section id="coming">
      <h2>"Coming back"</h2>
      if @coming.is_empty() { <p class="muted">"Nothing is out."</p> }
      <ul class="list">
        for row in @coming {
          <DoorRow row={row} day={row.due} on.open={@open_job = (row.id, :count_return)}/>
        }
      </ul>
    </section>
    <WashList loads={@loads} today={@today}/>
  </div>
  if @open_job is some((id, job)) {
    <LoanDialog id={id} job={job} on.close={@open_job = none}/>
  }
}

fn is_out(row: BookingRow) -> Bool { row.status is :out | :due_back | :overdue }

view ShortList(rows: List<BookingRow>) {
  <div class="shortage">
    <h2>"Who gets what remains?"</h2>
    <ul class="list">
      for row in rows {
        <li>
          <div>
            <strong>"{row.client} is short of {part_counts.listed(row.short)}"</strong>
            <p class="short-sets">"Whole sets: " <span>{whole_sets_in(row.short_sets)}</span></p>
            <small>"{row.caterer} · {days.span(row.pickup, row.due)}"</small>
          </div>
          <a
            class="button primary small"
            href="/bookings/{row.id}"
            aria-label="Decide on {row.client}"
          >
            "Decide"
          </a>
        </li>
      }
    </ul>
  </div>
}

view DoorRow(row: BookingRow, day: Date, on.open) {
  <li>
    <div>
      <p>
        <a href="/bookings/{row.id}"><strong>{row.client}</strong></a> " "
        <StatusBadge booking={row}/>
      </p>
      <small>"{days.short(day)} · {row.caterer}"</small>
      <small>{row.sets}</small>
      if not row.to_come.is_empty() {
        <small class="awaited">"Still to come: {part_counts.listed(row.to_come)}"</small>
      }
      if row.expected is some(expected) {
        <small class="awaited">"Expected on {days.short(expected)}"</small>
      }
    </div>
    if row.status is :to_collect {
      <button class="small" aria-label="Hand over {row.client}" on.click={on.open()}>
        "Hand over"
      </button>
    } else if is_out(row) {
      <button class="small" aria-label="Count in {row.client}" on.click={on.open()}>
        "Count in"
      </button>
    }
  </li>
}

// A new storeroom is on UTC, where the day may change in the middle of an evening's returns.
view ZoneCheck(zone: Text) {
  own_zone = locale.zone_name() else return

  if own_zone == zone { return }
  <div class="alert warning row">
    <p>"The storeroom's days follow {zone}, but this device is on {own_zone}."</p>
    <button class="small end" on.click={await Server.storeroom.set_zone(own_zone)}>
      "Use {own_zone}"
    </button>
  </div>
}
