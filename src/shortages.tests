import test_tabs { becomes_true, css }
import server/scenarios { TestClient, wait }
import ./account { joined }
import ./booking_page { cancel, change, page_of }
import ./bookings { column_of }
import ./catalog { stocked }
import ./grid { week_of }
import ./main { play }
import ./orders { chafers, order_of }
import ./stock

with scenarios, test_tabs

// Each short booking's client and what it lacks, as in "Rotary: 2 Lid".
pub fn short_list(person: TestClient) -> List<Text> {
  person.send(Server.bookings.current())
    .flat_map(row => row.short.map(it => "{row.client}: {it.count} {it.part}"))
}

test "the last to book is short, until the manager serves them first" {
  play(() => {
    (manager, ann, bo) = (stocked(), joined("ann"), joined("bo"))
    (rotary, gala) = (ann.send(chafers(10, 6, 7, "Rotary")), bo.send(chafers(7, 5, 6, "Gala")))
    manager.send(Server.stock.correct("lid", :broke, 3))
    (anns_grid, office) = (ann.open_tab("/"), manager.open_tab("/bookings/{gala}"))
    expect week_of(anns_grid, "chafer")[4..] == ["8 Lid", "0 and short of Lid", "5 Lid"]
    expect anns_grid.count(css(".shortage-notice")) == 0

    expect office.is_visible("Short of 2 × Lid") and column_of(office, 3) == ["7", "7", "5", "14"]
    expect office.texts(css(".shortage li")) == ["Rotary (ann, Sat 6 Mar) would lose 2 × Lid"]
    office.click("Serve this booking first")
    expect office.count(css(".shortage")) == 0
    expect becomes_true(5s, () => anns_grid.is_visible("Rotary, Sat 6 Mar is short of 2 × Lid."))
    expect page_of(ann, rotary).history[0].text == "Left short, as another booking was put first"

    anns_grid.click("Rotary, Sat 6 Mar")
    expect anns_grid.is_visible("Short of 2 × Lid")
      and not anns_grid.is_visible("Serve this booking first")
  })
}

test "only a manager decides, and only on what she saw" {
  play(() => {
    (manager, ann) = (stocked(), joined("ann"))
    (_, gala) = (ann.send(chafers(10, 6, 6, "Rotary")), ann.send(chafers(8, 6, 6, "Gala")))
    manager.send(Server.stock.correct("lid", :lost, 1))
    serving =
      Server.shortages.serve_first(Seen.of(manager.send(Server.shortages.if_served_first(gala))))
    expect ann.send(serving) fails e and e.kind is :forbidden
    manager.send(Server.stock.correct("lid", :lost, 4))
    expect manager.send(serving) fails e and e.code == "changed_elsewhere"
    expect short_list(ann) == ["Gala: 5 Lid"]
  })
}

test "a short booking can shrink but not grow, and gets what another gives up" {
  play(() => {
    (manager, ann) = (stocked(), joined("ann"))
    (rotary, gala) = (ann.send(chafers(10, 6, 6, "Rotary")), ann.send(chafers(8, 6, 6, "Gala")))
    manager.send(Server.stock.correct("lid", :lost, 4))
    change(ann, gala, order_of([(7, "chafer"), (1, "coffee")], 6, 6, "Gala"))
    expect short_list(ann) == ["Gala: 3 Lid"]
    expect change(ann, gala, order_of([(8, "chafer")], 6, 6)) fails e
      and e.message.starts_with("Lid runs out")
    expect change(ann, rotary, order_of([(11, "chafer")], 6, 6)) fails e
      and e.message.starts_with("Lid runs out")
    cancel(ann, rotary)
    expect short_list(ann).is_empty()
  })
}

test "an old booking that's changed doesn't get ahead of someone who asked for those pieces first" {
  // She adds sets, moves to his day, stays on into it, or revives one that she never collected.
  early = each(
    order_of([(1, "chafer")], 6, 6, "Gala"),
    order_of([(9, "chafer")], 9, 9, "Gala"),
    order_of([(9, "chafer")], 5, 5, "Gala"),
    order_of([(1, "coffee")], 1, 1, "Gala"),
  )
  play(() => {
    (manager, ann, bo) = (stocked(), joined("ann"), joined("bo"))
    (gala, _) = (ann.send(Server.orders.book(early)), bo.send(chafers(9, 6, 6, "Brunch")))
    wait(24h)
    change(ann, gala, order_of([(9, "chafer")], 5, 6, "Gala"))
    manager.send(Server.stock.correct("lid", :lost, 3))
    expect short_list(manager) == ["Gala: 3 Lid"]
  })
}

test "a booking keeps its turn when it gives back sets or days, or drops a part" {
  less = each(
    order_of([(8, "chafer")], 5, 7, "Gala"),
    order_of([(9, "chafer")], 6, 6, "Gala"),
    order_of([(9, "chafer")], 5, 7, "Renamed"),
  )
  play(() => {
    (manager, ann, bo) = (stocked(), joined("ann"), joined("bo"))
    gala = ann.send(Server.orders.book(order_of([(9, "split_chafer")], 5, 7, "Gala")))
    _ = bo.send(chafers(9, 6, 6, "Brunch"))
    change(ann, gala, less)
    manager.send(Server.stock.correct("lid", :lost, 3))
    expect short_list(ann).is_empty() and short_list(bo).size == 1
  })
}
