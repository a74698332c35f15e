// What a short booking lacks, and for a manager, what it would cost the others to make that up.
import calls
import ../../share/days
import ../../share/part_counts
import ../../src/allotment { ShortSet }
import ../../src/bookings { BookingRow }
import ../../src/shortages { Consequences, Effect }

pub view ShortagePanel(booking: BookingRow, others: List<BookingRow>, is_manager: Bool) {
  <div class="shortage">
    <h2>"Short of {part_counts.listed(booking.short)}"</h2>
    <p class="short-sets">"Whole sets: " <strong>{whole_sets_in(booking.short_sets)}</strong></p>
    if is_manager {
      <ManagersChoice id={booking.id} others={others}/>
    } else {
      <p>
        "There's less to go round than when you booked. The manager decides who gets what remains. You can also change this to fewer sets, or to other days."
      </p>
    }
  </div>
}

// As in "14 of 18 × Chafing dish".
pub fn whole_sets_in(short: [ShortSet]) -> Text {
  short.map(it => "{it.whole} of {it.booked} × {it.set}").join(", ")
}

view ManagersChoice(id: Text, others: List<BookingRow>) {
  live outcome = Server.shortages.if_served_first(id)

  if @outcome is some(outcome) {
    if outcome.own.gains.is_empty() and outcome.own.sets.is_empty() {
      <p>
        "Serving it first would gain it nothing, so those pieces would have to be found, washed or brought back in time."
      </p>
    } else {
      <ServeFirst outcome={outcome} others={others}/>
    }
    <p class="muted">"You can also change it, cancel it, or hand over what there is."</p>
  }
}

view ServeFirst(outcome: Consequences, others: List<BookingRow>) {
  live decision = calls.deciding_on(outcome)

  <div class="effect">
    <p>"Served first, it would:"</p>
    <Changes effect={outcome.own}/>
  </div>
  for effect in outcome.others {
    other = others.first_where(row => row.id == effect.id) else continue
    <div class="effect">
      <p>
        <a href="/bookings/{effect.id}">{other.client}</a>
        " ({other.caterer}, {days.short(other.pickup)}) would:"
      </p>
      <Changes effect={effect}/>
    </div>
  }
  <button class="primary" on.click={await Server.shortages.serve_first(@decision.seen)}>
    "Serve this booking first"
  </button>
}

// A line for each part and each set, as in "lose 4 × Lid" and "go from 18 to 14 × Chafing dish".
view Changes(effect: Effect) {
  <ul>
    for gain in effect.gains { <li>"gain {gain.in_words()}"</li> }
    for loss in effect.loses { <li>"lose {loss.in_words()}"</li> }
    for i, change in effect.sets key i {
      <li>"go from {change.before} to {change.after} × {change.set}"</li>
    }
  </ul>
}

// Stays at the top of the grid for as long as any booking that the person can see is short.
pub view ShortageNotice(bookings: List<BookingRow>) {
  live short = bookings.filter(booking => not booking.short.is_empty())

  soonest = @short.min_by(booking => booking.pickup) else return

  <div class="alert danger shortage-notice" role="status">
    <p>
      <span>
        <a href="/bookings/{soonest.id}">"{soonest.client}, {days.short(soonest.pickup)}"</a>
        " is short of {part_counts.listed(soonest.short)}."
      </span>
      if @short.size > 1 {
        " " <a href="/bookings">"{@short.size} bookings are short in all."</a>
      }
    </p>
  </div>
}
