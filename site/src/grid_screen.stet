// The first screen: sets against days, with how many can be made and the part that runs out first.
import icons { Icon }
import time { Date }
import ../../share/days
import ../../src/account
import ../../src/bookings
import ../../src/grid { Grid }
import ./grid_table { GridTable }
import ./shell { Shell }
import ./shortage_panel { ShortageNotice }

view GridScreen(edit from: Date? = none) at "/" in Shell {
  live shown = await Server.grid.show(@from)
  live current = await Server.bookings.current()
  live is_manager = await Server.account.is_manager()
  live last = @shown.days.last() else @shown.today

  <title>"Availability"</title>
  <header class="grid-header">
    <hgroup>
      <h1>"Availability"</h1>
      <p>"{days.span(@shown.days.first() else @last, @last)} {@last.year}"</p>
    </hgroup>
    <ShortageNotice bookings={@current}/>
    <WeekButtons shown={@shown} from={edit @from}/>
  </header>
  if @shown.rows.is_empty() {
    <div class="empty">
      <Icon name={icons.package_open}/>
      <h2>"There's nothing to book yet"</h2>
      if @is_manager {
        <a class="button primary" href="/catalog">"Set up the catalog"</a>
      } else {
        <p>"Sets will be listed here when the manager has added them."</p>
      }
    </div>
  } else {
    <GridTable shown={@shown}/>
  }
}

view WeekButtons(shown: Grid, edit from: Date?) {
  live first = shown.days.first() else shown.today

  <div class="row week-buttons">
    <button
      class="icon"
      aria-label="Earlier week"
      data-tip="A week earlier"
      data-tip-keys="["
      disabled={@first == shown.today}
      on.click={@from = days.plus(@first, -7)}
    >
      <Icon name={icons.chevron_left}/>
    </button>
    <button on.click={@from = none}>"Today"</button>
    <button
      class="icon"
      aria-label="Later week"
      data-tip="A week later"
      data-tip-keys="]"
      on.click={@from = days.plus(@first, 7)}
    >
      <Icon name={icons.chevron_right}/>
    </button>
    <label class="row">"Go to" <input type="date" min="{shown.today}" value={edit @from}/></label>
  </div>
}
