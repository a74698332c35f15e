// Random weeks in a busy, careless storeroom. They test what people would be hurt by, without
// repeating how the plan is worked out: a grid that misleads, and a promise that can't be kept.
import calls { CallError, Seen }
import random
import server/scenarios { TestClient, wait }
import ./account { joined }
import ./booking_page { cancel, change, page_of }
import ./bookings { BookingRow }
import ./catalog { stocked }
import ./counts { Step }
import ./grid
import ./loans { Tally, hand_out, returning }
import ./main { play }
import ./order { Order, Terms }
import ./orders { march, order_of }
import ./shortages
import ./stock
import ./washing

test "the grid predicts every answer, and every share that's shown can be handed over"
    with scenarios {
  set_time_limit(5m)
  seed = each(0..12)
  play(() => {
    var week = Week { manager: stocked(), caterer: joined("ann"), dice: random.new(u64(seed)) }
    for _ in 0..70 {
      week.take_a_step()
      week.check_shortages_show()
    }

    week.check_promises_are_kept()
  })
}

// `today` counts from March 1.
data Week { manager: TestClient, caterer: TestClient, dice: random.Rng, today: Int = 1 }

fn Week.pick<T: Copy + Owned>(edit self, choices: [T]) -> T { choices[@dice.below(choices.size)] }

fn Week.take_a_step(edit self) {
  match @dice.below(12) {
    0..=3 => @book()
    4 => @next_day()
    5 => @shelve_what_is_due()
    6 => allowing_refusal(() => @correct_stock())
    else => allowing_refusal(() => @act_on_a_booking())
  }
}

// A broken rule or a panic isn't a refusal, and fails the test.
fn allowing_refusal(step: fn() fails CallError) {
  step() catch e { expect e.kind is :invalid }
}

fn Week.book(edit self) {
  set_id = @pick<Text>(["chafer", "soup", "cold", "coffee", "juice", "guest_linen"])
  first = @dice.below(4)
  last = first + @dice.below(3)
  before = @caterer.send(Server.grid.show())
  row = before.rows.first_where(it => it.id == set_id) else never
  most = row.cells[first..last + 1].map(cell => cell.sets).min() else never

  too_many = order_of([(most + 1, set_id)], @today + first, @today + last)
  expect @caterer.send(Server.orders.book(too_many)) fails e and e.message.contains("runs out")
  expect @caterer.send(Server.grid.show()) == before
  if most == 0 { return }

  quantity = @pick([most, most.ceil_div(2)])
  _ = @caterer.send(
    Server.orders.book(order_of([(quantity, set_id)], @today + first, @today + last))
  )
}

fn Week.next_day(edit self) {
  wait(24h)
  @today += 1
}

fn Week.shelve_what_is_due(self) {
  due = @manager.send(Server.washing.list()).filter(load => load.ready <= march(@today))
  @manager.send(Server.washing.shelve(due.map(load => load.id)))
}

fn Week.correct_stock(edit self) {
  part_id = @pick<Text>(["lid", "water_pan", "urn", "tap"])
  step = @pick([Step.lost, :broke, :found, :repaired])
  @manager.send(Server.stock.correct(part_id, step, 1 + @dice.below(3)))
}

fn Week.act_on_a_booking(edit self) {
  rows = @current()
  if rows.is_empty() { return }
  row = @pick(rows)
  match (@dice.below(4), row.status) {
    (0, _) => {
      order = page_of(@caterer, row.id).order
      terms = Terms { ..order.terms, due: march(@today + @dice.below(5)) }
      change(@manager, row.id, Order { ..order, terms })
    }
    (_, :to_collect) => hand_out(@manager, row.id)
    (1, :booked) | (_, :not_collected) => cancel(@caterer, row.id)
    (_, :booked) => {
      outcome = @manager.send(Server.shortages.if_served_first(row.id))
      @manager.send(Server.shortages.serve_first(Seen.of(outcome)))
    }
    else => {
      lent = @pick(page_of(@manager, row.id).packing)
      tally = Tally { part_id: lent.part_id, back: lent.gets * 3 / 4, broken: lent.gets / 4 }
      @manager.send(returning(@manager, row.id, [tally]))
    }
  }
}

fn Week.current(self) -> List<BookingRow> { @manager.send(Server.bookings.current()) }

fn Week.check_shortages_show(self) {
  is_flagged =
    @caterer.send(Server.grid.show()).rows.any(row => row.cells.any(cell => cell.is_short))
  expect is_flagged == @current().any(row => not row.short.is_empty())
}

// From here on, everyone is on time and nothing is lost, though what's overdue never comes back.
// A wash that's already late is only shelved in the evening.
fn Week.check_promises_are_kept(edit self) {
  promised = Map.of(@current(), row => (row.id, page_of(@caterer, row.id).packing))
  for _ in 0..5 {
    loads = @manager.send(Server.washing.list()).filter(load => load.ready == march(@today))
    @manager.send(Server.washing.shelve(loads.map(load => load.id)))
    for row in @current() {
      if row.status is not :to_collect or promised[row.id].all(it => it.gets == 0) { continue }
      hand_out(@manager, row.id)
      expect page_of(@caterer, row.id).packing == promised[row.id]
    }

    for row in @current().filter(it => it.status is :due_back) {
      @manager.send(returning(@manager, row.id))
    }

    @shelve_what_is_due()
    @next_day()
  }
}
