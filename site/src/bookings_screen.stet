// A caterer's own bookings, or everyone's for a manager.
import extra/data_table { DataTable, FilterOption, column }
import widgets/tabs
import ../../share/days
import ../../src/account
import ../../src/bookings { BookingRow, Status }
import ../../src/storeroom
import ./order_sheets { Start, start_booking }
import ./shell { Shell }
import ./status_badge { StatusBadge, label_of }

type Listing = current | finished

view BookingsScreen(edit show: Listing = :current) at "/bookings" in Shell {
  live current = await Server.bookings.current()
  live calendar = await Server.storeroom.calendar()
  live is_manager = await Server.account.is_manager()

  <title>"Bookings"</title>
  <header>
    <h1>
      if @is_manager { "All bookings" } else { "Your bookings" }
    </h1>
    <button
      class="primary"
      on.click={start_booking(Start { pickup: @calendar.today, due: @calendar.today })}
    >
      "New booking"
    </button>
  </header>
  <tabs.Tabs
    id="listing"
    aria-label="Bookings"
    items={Listing.all}
    selected={@show}
    on.select={@show = value}
  >
    view label(listing) {
      if listing is :current { "Current" } else { "Finished" }
    }
  </tabs.Tabs>
  <tabs.Panel id="listing">
    match @show {
      :current => <BookingTable rows={@current} sort="pickup" is_manager={@is_manager}/>
      :finished => <FinishedTable is_manager={@is_manager}/>
    }
  </tabs.Panel>
}

view FinishedTable(is_manager: Bool) {
  live finished = Server.bookings.finished()

  <BookingTable rows={@finished} sort="-pickup" is_manager={is_manager}/>
}

view BookingTable(rows: List<BookingRow>?, sort: Str, is_manager: Bool) {
  live statuses = Status.all.filter(status => rows?.any(row => row.status == status) == true)
  live columns = [
    column("client", "Client", cell_class: "wrap"),
    column("caterer", "Caterer", filter: is_manager, hidden: not is_manager),
    column("pickup", "Pickup"),
    column("due", "Return"),
    column("sets", "Sets", sortable: false, cell_class: "wrap"),
    column("status", "Status", options: @statuses.map(it => FilterOption {
      value: it.name,
      label: label_of(it),
    })),
  ]
  live table = data_table.table(rows, row => row.id, @columns, default_sort: sort)

  <DataTable table={@table} label="Bookings" empty="There are no bookings here yet.">
    view cell(row, field) {
      match field {
        "client" => <a class="row-link" href="/bookings/{row.id}"><strong>{row.client}</strong></a>
        "pickup" => "{days.with_year(row.pickup)}"
        "due" => "{days.short(row.due)}"
        "status" => <StatusBadge booking={row}/>
        else => "{@table.cell_text(row, field)}"
      }
    }
  </DataTable>
}
