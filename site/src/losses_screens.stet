// What bookings have broken or lost, by caterer and part, and the bookings behind each total.
import time { Date }
import extra/data_table { DataTable, column }
import ../../share/days
import ../../src/account
import ../../src/losses { Period }
import ./form_parts { Field }
import ./shell { Shell }

view LossesScreen(edit from: Date? = none, edit to: Date? = none) at "/losses" in Shell {
  live totals = await Server.losses.totals(@from, @to)
  live is_manager = await Server.account.is_manager()
  live period = @totals.period
  live columns = [
    column("caterer", "Caterer", filter: @is_manager, hidden: not @is_manager),
    column("part", "Part", filter: true),
    column("broken", "Broken"),
    column("missing", "Missing"),
    column("bookings", "Bookings"),
  ]
  live table = data_table.table(
    @totals.rows,
    row => "{row.caterer_id} {row.part_id}",
    @columns,
    default_sort: "caterer,part",
  )
  live empty = if @period.from > @period.to {
    "The first day is after the last."
  } else {
    "Nothing from those days is broken or missing."
  }

  fn show(chosen: Period) { (@from, @to) = (chosen.from, chosen.to) }

  <title>"Losses"</title>
  <header>
    <hgroup>
      <h1>
        if @is_manager { "Losses" } else { "Your losses" }
      </h1>
      <p>"Bookings picked up from {in_words(@period)}"</p>
    </hgroup>
    <form class="period" key={in_words(@period)} data-never-store="" on.submit={show(form)}>
      <Field label="From" name="from" type="date" value="{@period.from}" required/>
      <Field label="To" name="to" type="date" value="{@period.to}" required/>
      <button>"Show"</button>
    </form>
  </header>
  <DataTable table={@table} label="Losses" empty={@empty}>
    view cell(row, field) {
      if field == "bookings" {
        <a
          class="row-link"
          href="/losses/{row.caterer_id}/{row.part_id}?from={@period.from}&to={@period.to}"
          aria-label="{row.bookings.with_noun("booking", "bookings")}: {row.caterer}, {row.part}"
        >
          <u>{row.bookings.with_noun("booking", "bookings")}</u>
        </a>
      } else {
        <Figure text={@table.cell_text(row, field)}/>
      }
    }
  </DataTable>
}

view BreakdownScreen(
  caterer_id: Text,
  part_id: Text,
  from: Date? = none,
  to: Date? = none,
) at "/losses/{caterer_id}/{part_id}" in Shell {
  live shown = await Server.losses.breakdown(caterer_id, part_id, from, to)
  live title = if @shown.rows.first() is some(row) {
    "{@shown.part}: {row.caterer}"
  } else {
    copy @shown.part
  }

  live columns = [
    column("client", "Client", cell_class: "wrap"),
    column("pickup", "Pickup"),
    column("broken", "Broken"),
    column("missing", "Missing"),
  ]
  live table = data_table.table(@shown.rows, row => row.id, @columns, default_sort: "-pickup")

  <title>{@title}</title>
  <header>
    <hgroup>
      <h1>{@title}</h1>
      <p>"Bookings picked up from {in_words(@shown.period)}"</p>
    </hgroup>
    <a class="button" href="/losses?from={@shown.period.from}&to={@shown.period.to}">
      "All losses"
    </a>
  </header>
  <DataTable table={@table} label="Bookings" empty="None from those days is broken or missing.">
    view cell(row, field) {
      match field {
        "client" => <a class="row-link" href="/bookings/{row.id}"><strong>{row.client}</strong></a>
        "pickup" => "{days.with_year(row.pickup)}"
        else => <Figure text={@table.cell_text(row, field)}/>
      }
    }
  </DataTable>
}

view Figure(text: Str) { <span class.zero={text == "0"}>{text}</span> }

fn in_words(period: Period) -> Text {
  "{days.with_year(period.from)} to {days.with_year(period.to)}"
}
