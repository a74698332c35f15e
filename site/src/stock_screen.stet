// Every part that the storeroom owns, and where its pieces are.
import extra/data_table { DataTable, column }
import widgets/dialog
import ../../src/stock
import ./counts_bar { CountsBar }
import ./form_parts { Field }
import ./shell { Shell }

view StockScreen() at "/stock" in Shell {
  live parts = await Server.stock.list()
  live columns = [
    column("name", "Part"),
    column("wash_days", "Washing time"),
    column("counts.owned", "Owned"),
    column("counts.shelved", "Shelved"),
    column("counts.out", "Out"),
    column("counts.washing", "Washing"),
    column("counts.broken", "Broken"),
    column("counts.missing", "Missing"),
    column("bar", "Where they are", width: 240, cell_class: "wide-only", has_data: false),
  ]
  live table =
    data_table.table(@parts, part => part.id, @columns, default_sort: "name", is_paged: false)
  var is_adding = false

  <title>"Stock"</title>
  <header>
    <hgroup>
      <h1>"Stock"</h1>
      <p>"Every piece is shelved, out, washing, broken or missing."</p>
    </hgroup>
    <button class="primary" on.click={@is_adding = true}>"Add a part"</button>
  </header>
  <DataTable table={@table} label="Parts" empty="There are no parts yet.">
    view cell(part, field) {
      text = @table.cell_text(part, field)
      match field {
        "name" => <a class="row-link" href="/stock/{part.id}">{part.name}</a>
        "wash_days" => "{wash_time(part.wash_days)}"
        "bar" => <CountsBar counts={part.counts}/>
        else => <span class.zero={text == "0"}>{text}</span>
      }
    }
  </DataTable>
  if @is_adding { <NewPartDialog on.close={@is_adding = false}/> }
}

fn wash_time(days: Int) -> Text {
  if days == 1 { "Overnight" } else { "{days} days" }
}

view NewPartDialog(on.close) {
  <dialog.Dialog aria-label="New part" on.close={on.close()}>
    <form
      on.submit={
        _ = await Server.stock.add(form)
        await on.close()
      }
    >
      <h2>"New part"</h2>
      <Field label="Name" name="name" required autofocus autocomplete="off"/>
      <Field label="Pieces owned" name="owned" type="number" min="0" required/>
      <Field label="Days to wash" name="wash_days" type="number" min="1" value="1" required/>
      <p class="muted">"With 1 day, a piece that's back on Saturday is free on Sunday."</p>
      <footer>
        <button type="button" on.click={on.close()}>"Cancel"</button>
        <button class="primary">"Add"</button>
      </footer>
    </form>
  </dialog.Dialog>
}
