// The loads that are being washed, soonest first, with buttons to put them back on the shelf.
import time { Date }
import ../../share/days
import ../../src/washing { Load }

pub view WashList(loads: List<Load>, today: Date) {
  live due_ids = loads.filter(load => load.ready <= today).map(load => load.id)

  <section id="wash">
    <header>
      <h2>"In the wash"</h2>
      if not @due_ids.is_empty() {
        <button class="small" on.click={await Server.washing.shelve(@due_ids)}>
          "Shelve all that's due"
        </button>
      }
    </header>
    if loads.is_empty() { <p class="muted">"Nothing is waiting to be washed."</p> }
    <ul class="list" tabindex="-1">
      for load in loads { <LoadRow load={load} today={today}/> }
    </ul>
  </section>
}

view LoadRow(load: Load, today: Date) {
  <li>
    <div><strong>"{load.count} × {load.part}"</strong></div>
    if load.ready < today {
      <span class="badge danger">"Was due {days.short(load.ready)}"</span>
    } else if load.ready == today {
      <span class="badge success">"Due today"</span>
    } else {
      <span class="badge">"Due {days.short(load.ready)}"</span>
    }
    <button
      class="small ghost"
      aria-label="Shelve {load.count} × {load.part}"
      on.click={await Server.washing.shelve([load.id])}
    >
      "Shelve"
    </button>
  </li>
}
