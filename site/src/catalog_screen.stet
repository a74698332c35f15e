// The sets that caterers can book, and what each is made of.
import icons { Icon }
import extra/data_table { DataTable, column }
import ../../src/catalog
import ../../src/sample
import ./set_dialog { SetDialog }
import ./shell { Shell }
import ../../src/stock

view CatalogScreen() at "/catalog" in Shell {
  live sets = await Server.catalog.list()
  live parts = await Server.stock.list()
  live columns = [
    column("details.name", "Set", width: 260),
    column("details.category", "Category", filter: true, width: 160),
    column("summary", "Made of", sortable: false, cell_class: "wrap"),
    data_table.actions_column("Edit", width: 80),
  ]
  live table = data_table.table(
    @sets,
    set => set.id,
    @columns,
    default_sort: "details.category,details.name",
    is_paged: false,
  )
  var is_adding = false
  var edited_id: Text? = none

  <title>"Catalog"</title>
  <header>
    <hgroup>
      <h1>"Catalog"</h1>
      <p>"Caterers book whole sets. One part can belong to any number of them."</p>
    </hgroup>
    <button class="primary" disabled={@parts.is_empty()} on.click={@is_adding = true}>
      "Add a set"
    </button>
  </header>
  if @parts.is_empty() {
    <EmptyStoreroom/>
  } else {
    <DataTable table={@table} label="Sets" empty="There are no sets yet.">
      view cell(set, field) {
        match field {
          "details.name" => <SetName details={set.details}/>
          "actions" => <button
            class="small ghost"
            aria-label="Edit {set.details.name}"
            on.click={@edited_id = set.id}
          >
            "Edit"
          </button>
          else => "{@table.cell_text(set, field)}"
        }
      }
    </DataTable>
  }
  if @is_adding {
    <SetDialog saved={none} parts={@parts} on.close={@is_adding = false}/>
  }
  if @sets.first_where(set => set.id == @edited_id) is some(edited) {
    <SetDialog saved={edited} parts={@parts} on.close={@edited_id = none}/>
  }
}

view SetName(details: catalog.SetDetails) {
  <strong>{details.name}</strong>
  if details.is_retired { " " <span class="badge">"Retired"</span> }
}

view EmptyStoreroom() {
  <div class="empty">
    <Icon name={icons.package_open}/>
    <h2>"The storeroom is empty"</h2>
    <p>"Start with the parts that you own, or with a sample that you can then change."</p>
    <div class="row">
      <a class="button" href="/stock">"Add parts"</a>
      <button class="primary" on.click={await Server.sample.load()}>"Load a sample catalog"</button>
    </div>
  </div>
}
