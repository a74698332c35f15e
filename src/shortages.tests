import test_tabs { BrowserTab, becomes_true, css }
import server/scenarios { wait }
import ./helpers {
  book, cancel, chafers, change, column_of, joined, lose, order_of, page_of, share_of, short_list,
  stocked, too_few, week_of,
}
import ./main { play }
import ./orders
import ./stock

with scenarios, test_tabs

// The lines that say what serving a booking first would do.
fn preview_in(tab: BrowserTab) -> List<Text> { tab.texts(css(".effect p, .effect li")) }

test "the last to book is short, until the manager serves them first" {
  play(() => {
    (manager, ann, bo) = (stocked(), joined("ann"), joined("bo"))
    (rotary, gala) = (ann.send(chafers(10, 6, 7, "Rotary")), bo.send(chafers(7, 5, 6, "Gala")))
    manager.send(Server.stock.correct("lid", :broke, 3))
    (anns_grid, office) = (ann.open_tab("/"), manager.open_tab("/bookings/{gala}"))
    expect week_of(anns_grid, "chafer")[4..] == ["8 Lid", "0 and short of Lid", "5 Lid"]
    expect anns_grid.count(css(".shortage-notice")) == 0

    expect office.is_visible("Short of 2 × Lid") and column_of(office, 3) == ["7", "7", "5", "14"]
    expect preview_in(office) == [
      "Served first, it would:", "gain 2 × Lid", "go from 5 to 7 × Chafing dish",
      "Rotary (ann, Sat 6 Mar) would:", "lose 2 × Lid", "go from 10 to 8 × Chafing dish",
    ]
    office.click("Serve this booking first")
    expect office.count(css(".shortage")) == 0
    expect becomes_true(5s, () => anns_grid.is_visible("Rotary, Sat 6 Mar is short of 2 × Lid."))
    expect page_of(ann, rotary).history[0].text == "Left short, as another booking was put first"

    anns_grid.click("Rotary, Sat 6 Mar")
    expect anns_grid.is_visible("Short of 2 × Lid")
      and not anns_grid.is_visible("Serve this booking first")
  })
}

test "the manager sees the whole sets and the pieces that would move, and then they do" {
  play(() => {
    (manager, ann, bo) = (stocked(), joined("ann"), joined("bo"))
    (a, b) = (book(ann, "A", [(18, "chafer")]), book(bo, "B", [(4, "cold")]))
    lose(manager, 4, ["water_pan"])
    office = manager.open_tab("/bookings/{b}")
    expect office.is_visible("0 of 4 × Cold display")
    expect preview_in(office) == [
      "Served first, it would:", "gain 4 × Water pan", "go from 0 to 4 × Cold display",
      "A (ann, Mon 1 Mar) would:", "lose 4 × Water pan", "go from 18 to 14 × Chafing dish",
    ]

    office.click("Serve this booking first")
    expect share_of(ann, a) == "18 Frame, 14 Water pan, 18 Lid, 36 Burner"
    expect share_of(bo, b) == "4 Water pan, 4 Full pan, 8 Tongs"
    expect too_few(ann, a) == ["14 of 18 Chafing dish"] and too_few(bo, b).is_empty()
  })
}

test "a third booking that would gain is shown too, and isn't told that it was left short" {
  play(() => {
    (manager, ann, bo) = (stocked(), joined("ann"), joined("bo"))
    a = book(ann, "A", [(18, "chafer")])
    (b, c) = (book(bo, "B", [(4, "cold")]), book(bo, "C", [(7, "coffee")]))
    lose(manager, 4, ["water_pan", "burner"])
    office = manager.open_tab("/bookings/{b}")
    expect preview_in(office) == [
      "Served first, it would:", "gain 4 × Water pan", "go from 0 to 4 × Cold display",
      "A (ann, Mon 1 Mar) would:", "lose 3 × Burner", "lose 4 × Water pan",
      "go from 18 to 14 × Chafing dish",
      "C (bo, Mon 1 Mar) would:", "gain 3 × Burner", "go from 4 to 7 × Coffee urn",
    ]

    office.click("Serve this booking first")
    expect short_list(bo).is_empty()
    expect page_of(ann, a).history[0].text.starts_with("Left short")
    expect page_of(bo, c).history.size == 1
  })
}

test "each set that would change has a line of its own" {
  play(() => {
    (manager, ann, bo) = (stocked(), joined("ann"), joined("bo"))
    _ = book(ann, "A", [(10, "chafer")])
    b = book(bo, "B", [(5, "chafer"), (3, "split_chafer")])
    lose(manager, 8, ["lid"])
    expect preview_in(manager.open_tab("/bookings/{b}"))[..4] == [
      "Served first, it would:",
      "gain 8 × Lid",
      "go from 0 to 5 × Chafing dish",
      "go from 0 to 3 × Split chafing dish",
    ]
  })
}

test "loose pieces can't be had from another's whole sets by going first" {
  play(() => {
    (manager, ann, bo) = (stocked(), joined("ann"), joined("bo"))
    (_, a) = (book(bo, "B", [(4, "cold")]), book(ann, "A", [(18, "chafer")]))
    lose(manager, 4, ["lid", "water_pan"])
    office = manager.open_tab("/bookings/{a}")
    expect office.has_text(css(".shortage"), "Serving it first would gain it nothing")
    expect not office.is_visible("Serve this booking first")
  })
}

test "only a manager decides, and only on what she saw" {
  play(() => {
    (manager, ann) = (stocked(), joined("ann"))
    (_, gala) = (ann.send(chafers(10, 6, 6, "Rotary")), ann.send(chafers(8, 6, 6, "Gala")))
    manager.send(Server.stock.correct("lid", :lost, 1))
    serving =
      Server.shortages.serve_first(Seen.of(manager.send(Server.shortages.if_served_first(gala))))
    expect ann.send(serving) fails e and e.kind is :forbidden
    manager.send(Server.stock.correct("lid", :lost, 4))
    expect manager.send(serving) fails e and e.code == "changed_elsewhere"
    expect short_list(ann) == ["Gala: 5 Lid"]
  })
}

test "a short booking can shrink but not grow, and gets what another gives up" {
  play(() => {
    (manager, ann) = (stocked(), joined("ann"))
    (rotary, gala) = (ann.send(chafers(10, 6, 6, "Rotary")), ann.send(chafers(8, 6, 6, "Gala")))
    manager.send(Server.stock.correct("lid", :lost, 4))
    change(ann, gala, order_of([(7, "chafer"), (1, "coffee")], 6, 6, "Gala"))
    expect short_list(ann) == ["Gala: 3 Lid"]
    expect change(ann, gala, order_of([(8, "chafer")], 6, 6)) fails e
      and e.message.starts_with("Lid runs out")
    expect change(ann, rotary, order_of([(11, "chafer")], 6, 6)) fails e
      and e.message.starts_with("Lid runs out")
    cancel(ann, rotary)
    expect short_list(ann).is_empty()
  })
}

test "an old booking that's changed doesn't get ahead of someone who asked for those pieces first" {
  // She adds sets, moves to his day, stays on into it, or revives one that she never collected.
  early = each(
    order_of([(1, "chafer")], 6, 6, "Gala"),
    order_of([(9, "chafer")], 9, 9, "Gala"),
    order_of([(9, "chafer")], 5, 5, "Gala"),
    order_of([(1, "coffee")], 1, 1, "Gala"),
  )
  play(() => {
    (manager, ann, bo) = (stocked(), joined("ann"), joined("bo"))
    (gala, _) = (ann.send(Server.orders.book(early)), bo.send(chafers(9, 6, 6, "Brunch")))
    wait(24h)
    change(ann, gala, order_of([(9, "chafer")], 5, 6, "Gala"))
    manager.send(Server.stock.correct("lid", :lost, 3))
    expect short_list(manager) == ["Gala: 3 Lid"]
  })
}

test "a booking keeps its turn when it gives back sets or days, or drops a part" {
  less = each(
    order_of([(8, "chafer")], 5, 7, "Gala"),
    order_of([(9, "chafer")], 6, 6, "Gala"),
    order_of([(9, "chafer")], 5, 7, "Renamed"),
  )
  play(() => {
    (manager, ann, bo) = (stocked(), joined("ann"), joined("bo"))
    gala = ann.send(Server.orders.book(order_of([(9, "split_chafer")], 5, 7, "Gala")))
    _ = bo.send(chafers(9, 6, 6, "Brunch"))
    change(ann, gala, less)
    manager.send(Server.stock.correct("lid", :lost, 3))
    expect short_list(ann).is_empty() and short_list(bo).size == 1
  })
}
