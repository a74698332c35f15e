// The keyboard shortcuts, with their palette and their help.
import router
import time { Date }
import widgets/dialog
import widgets/shortcuts { Command }
import ../../share/days
import ./order_sheets { Start, start_booking }

table Action   | label: Str                   | keys: Str {
  new_booking  | "Make a booking"             | "n"
  earlier_week | "Show an earlier week"       | "["
  later_week   | "Show a later week"          | "]"
  availability | "Go to today's availability" | "g a"
  bookings     | "Go to the bookings"         | "g b"
  losses       | "Go to the losses"           | "g l"
  desk         | "Go to the desk"             | "g d"
  stock        | "Go to the stock"            | "g s"
  catalog      | "Go to the catalog"          | "g c"
  palette      | "Find a command"             | "mod+k"
  help         | "List the shortcuts"         | "?"
}

fn Action.is_offered(self, is_manager: Bool, is_on_grid: Bool) -> Bool {
  match self {
    :earlier_week | :later_week => is_on_grid
    :desk | :stock | :catalog => is_manager
    else => true
  }
}

var shows_help = false

pub fn show_help() { @shows_help = true }

// This has to be the page's outermost element, to hear keys when nothing has the focus.
pub view Keys(today: Date, is_manager: Bool, children: view()) {
  live offered =
    Action.all.filter(it => it.is_offered(is_manager, is_on_grid: router.segments().is_empty()))
  live commands = @offered.map(it => Command { id: it, label: it.label, keys: it.keys })
  var listener = shortcuts.Listener()
  var shows_palette = false

  fn move_grid(count: Int) {
    first = days.grid_start(Date.parse(router.query("from") else ""), today)
    router.replace("/?from={days.plus(first, count)}")
  }

  fn run(chosen: Action) {
    match chosen {
      :new_booking => start_booking(Start { pickup: today, due: today })
      :earlier_week => move_grid(-7)
      :later_week => move_grid(7)
      :availability => router.push("/")
      :bookings | :losses | :desk | :stock | :catalog => router.push("/{chosen.name}")
      :palette => @shows_palette = true
      :help => show_help()
    }
  }

  <div on.keydown={if @listener.press(event, @commands) is some(chosen) { run(chosen) }}>
    children()
    if @shows_palette {
      <shortcuts.Palette
        commands={@commands}
        on.run={run(value)}
        on.close={@shows_palette = false}
      />
    }
    if @shows_help { <Help commands={@commands}/> }
  </div>
}

view Help(commands: List<Command<Action>>) {
  <dialog.Dialog aria-label="Shortcuts" on.close={@shows_help = false}>
    <div class="stack">
      <h2>"Shortcuts"</h2>
      <p>
        "In the grid, the arrows move, Shift with an arrow selects more days or sets, and Enter books them."
      </p>
      <shortcuts.Sheet commands={commands}/>
      <button on.click={@shows_help = false}>"Close"</button>
    </div>
  </dialog.Dialog>
}
