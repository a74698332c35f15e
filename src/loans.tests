import test_tabs { becomes_true, css }
import server/scenarios { TestClient, kill, start, wait }
import ./counts { Counts }
import ./finds { Figures, Find }
import ./helpers {
  book, cancel, chafers, chafers_left, change, column_of, hand_out, handing_over, joined, lids,
  lids_of, lose, march, order_of, page_of, returning, short_list, stocked, week_of,
}
import ./main { play }
import ./shortages
import ./stock
import ./stories { Weekend }
import ./washing

with scenarios, test_tabs

fn shelve_everything(manager: TestClient) {
  manager.send(Server.washing.shelve(manager.send(Server.washing.list()).map(load => load.id)))
}

test "Saturday's missing lids show at once which Sunday booking is short" {
  play(() => {
    (manager, ann, bo) = (stocked(), joined("ann"), joined("bo"))
    saturday = ann.send(chafers(12, 6, 6, "Wedding"))
    _ = (ann.send(chafers(8, 7, 7, "Rotary")), bo.send(chafers(9, 7, 7, "Brunch")))
    wait(120h)
    (office, bos_grid) = (manager.open_tab("/bookings/{saturday}"), bo.open_tab("/"))
    office.click("Hand over")
    office.click("Mark as out")
    expect lids(manager) == Counts { owned: 18, shelved: 6, out: 12 }
    expect short_list(manager).is_empty()

    office.click("Count the return")
    office.type("Lid back", "9")
    office.type("Lid broken", "1")
    expect office.texts(css("dialog td:nth-child(6)")) == ["0", "0", "3", "0"]
    office.click("Send to the wash")
    expect lids(manager) == Counts { owned: 18, shelved: 6, washing: 8, broken: 1, missing: 3 }
    expect [4, 5, 6, 7].map(number => column_of(office, number)[2]) == ["0", "8", "1", "3"]
    expect office.is_visible("Brunch, Sun 7 Mar is short of 3 × Lid.")
    expect becomes_true(5s, () => bos_grid.is_visible("Brunch, Sun 7 Mar is short of 3 × Lid."))
    expect week_of(bos_grid, "chafer")[..3] == ["6 Lid", "0 and short of Lid", "14 Lid"]
  })
}

test "what's back can be booked for when it's washed, but can't go out until it's shelved" {
  play(() => {
    (manager, ann) = (stocked(), joined("ann"))
    first = ann.send(chafers(18, 1, 4))
    hand_out(manager, first)
    manager.send(returning(manager, first))
    expect ann.send(chafers(1, 1, 1)) fails e and e.message.starts_with("Lid runs out on Mon 1 Mar")
    second = ann.send(chafers(2, 2, 3, "Rotary"))
    expect hand_out(manager, second) fails e and e.message.contains("change its days first")

    wait(24h)
    expect hand_out(manager, second) fails e
      and e.message == "Lid: 2 needed, but only 0 on the shelf. Shelve the wash first."
    expect manager.send(Server.stock.list()).all(part => part.counts.out == 0)

    // The wash is now late, so nobody can count on it today.
    wait(24h)
    expect short_list(ann) == ["Rotary: 2 Lid"]
    shelve_everything(manager)
    hand_out(manager, second)
    expect lids(manager) == Counts { owned: 18, shelved: 16, out: 2 }
  })
}

test "an overdue loan holds its pieces until it's expected, or the manager gives it a new day" {
  play(() => {
    (manager, ann, bo) = (stocked(), joined("ann"), joined("bo"))
    (late, _) = (ann.send(chafers(12, 1, 1)), bo.send(chafers(10, 4, 4, "Brunch")))
    hand_out(manager, late)
    expect change(ann, late, order_of([(12, "chafer")], 1, 4)) fails e
      and e.message.contains("runs out on Thu 4 Mar")
    expect change(ann, late, order_of([(2, "chafer")], 1, 1)) fails e
      and e.message.contains("only its return day")
    expect cancel(ann, late) fails e and e.message.contains("already out")

    // Two days late, it's expected on Friday.
    wait(48h)
    expect short_list(bo) == ["Brunch: 4 Lid"]
    expect bo.send(chafers(7, 5, 5)) fails e and e.message.contains("6 free")
    _ = bo.send(chafers(18, 6, 6))
    until_wednesday = order_of([(12, "chafer")], 1, 3)
    expect change(ann, late, until_wednesday) fails e and e.kind is :forbidden
    change(manager, late, until_wednesday)
    expect short_list(bo).is_empty()
  })
}

test "an overdue loan is expected as many days ahead as it's late" {
  play(() => {
    weekend = Weekend()
    Weekend { ann, bo, a, .. } = weekend
    expect page_of(ann, a).row.expected is none
    weekend.go_to(7)
    expect bo.send(chafers(5, 8, 8)) fails e and e.message.contains("5 needed, 4 free")
    _ = bo.send(chafers(18, 300, 300, "Christmas"))
    expect "{march(300)}" == "2027-12-25"

    for (today, expected, short) in [
      (7, 8, "B: 4 of 10"), (8, 10, "C: 4 of 12"), (9, 12, "C: 4 of 12"), (10, 14, "D: 4 of 12"),
    ] {
      weekend.go_to(today)
      row = page_of(ann, a).row
      expect row.status is :overdue and row.due == march(6) and row.expected == march(expected)
      expect weekend.short().join(", ") == short
    }
  })
}

test "the page, the desk and the grid show when an overdue loan is expected" {
  play(() => {
    weekend = Weekend()
    weekend.go_to(8)
    tab = weekend.ann.open_tab("/bookings/{weekend.a}")
    expect tab.is_visible("Overdue")
    expect tab.texts(css(".alert.warning")) == [
      "Expected on Wed 10 Mar 2027, as many days ahead as it's late. The pieces that are still out can only be booked for later days, allowing time to wash them. The manager can set a new return day.",
    ]
    tab.visit("/")
    expect week_of(tab, "chafer")[..4] == ["4 Lid", "0 and short of Frame", "4 Lid", "18 Lid"]
    desk = weekend.manager.open_tab("/desk")
    expect desk.texts(css("#coming li p, #coming .awaited"))
      == ["A Overdue", "Expected on Wed 10 Mar"]
  })
}

test "only the manager gives an overdue loan a new day, which may leave others short" {
  play(() => {
    weekend = Weekend()
    Weekend { manager, ann, a, .. } = weekend
    until_saturday = order_of([(14, "chafer")], 5, 13, "A")
    expect change(manager, a, until_saturday) fails e
      and e.message.contains("runs out on Tue 9 Mar")

    weekend.go_to(7)
    expect change(ann, a, until_saturday) fails e and e.kind is :forbidden
    change(manager, a, until_saturday)
    expect weekend.short() == ["B: 4 of 10", "C: 4 of 12", "D: 4 of 12"]
    expect page_of(ann, a).row.status is :out and page_of(ann, a).row.expected is none
  })
}

test "a short booking goes out with only its share, even if more is on the shelf" {
  play(() => {
    (manager, ann) = (stocked(), joined("ann"))
    (_, second) = (ann.send(chafers(10, 2, 2)), ann.send(chafers(8, 1, 2)))
    packed_earlier = handing_over(manager, second)
    manager.send(Server.stock.correct("lid", :lost, 3))
    expect manager.send(packed_earlier) fails e and e.code == "changed_elsewhere"
    hand_out(manager, second)
    expect lids(manager).out == 5 and short_list(ann).is_empty()
  })
}

test "only a manager hands over and counts, each once, and a count has to add up" {
  play(() => {
    (manager, ann) = (stocked(), joined("ann"))
    id = ann.send(chafers(5, 1, 1))
    going = handing_over(manager, id)
    expect ann.send(going) fails e and e.kind is :forbidden
    expect manager.send(returning(manager, id)) fails e
      and e.message == "This booking hasn't been handed over."
    manager.send(going)
    expect manager.send(going) fails e and e.message == "This booking is already out."

    kill()
    start([])
    (coming, seen) = (returning(manager, id), Seen.of(page_of(manager, id).outstanding))
    expect ann.send(coming) fails e and e.kind is :forbidden
    for (wrong, reason) in [
      (
        returning(manager, id, [Tally { part_id: "lid", back: 6 }]),
        "Lid: that's more than the 5 still out.",
      ),
      (
        returning(manager, id, [Tally { part_id: "lid", back: 1, broken: 2 }]),
        "Lid: more are broken than came back.",
      ),
      (
        Server.loans.count_return(seen, ReturnCount {
          tallies: [Tally { part_id: "lid", back: 5 }],
        }),
        "Count each part that's still out, once.",
      ),
    ] {
      expect manager.send(wrong) fails e and e.message == reason
    }

    manager.send(coming)
    expect manager.send(coming) fails e and e.message == "This booking is already returned."
    expect lids(manager) == Counts { owned: 18, shelved: 13, washing: 5 }
  })
}

test "a booking that's back but for ten lids stays out, and holds only those" {
  play(() => {
    weekend = Weekend.without_ten_lids()
    Weekend { manager, ann, a, .. } = weekend
    expect page_of(ann, a).row.status is :out and page_of(ann, a).row.due == march(8)
    expect lids(manager) == Counts { owned: 18, shelved: 4, out: 10, washing: 4 }
    expect short_list(manager) == ["B: 2 Lid"] and weekend.short() == ["B: 8 of 10"]
    expect chafers_left(ann, 8, 10) == [8, 6, 18]
  })
}

test "a booking is counted again and again, until nothing is out" {
  play(() => {
    weekend = Weekend.without_ten_lids()
    Weekend { manager, ann, a, .. } = weekend
    weekend.go_to(8)
    manager.send(weekend.counting(4, broken: 1, to_come: 5, day: 10))
    expect lids_of(ann, a) == [14, 5, 7, 1, 1] and weekend.short() == ["C: 11 of 12"]

    weekend.go_to(10)
    manager.send(weekend.counting(5))
    expect page_of(ann, a).row.status is :returned and lids_of(ann, a) == [14, 0, 12, 1, 1]
    expect lids(manager) == Counts { owned: 18, shelved: 11, washing: 5, broken: 1, missing: 1 }
    expect page_of(ann, a).history[..4].map(event => event.text) == [
      "Counted in: 5 to the wash, 0 broken, 0 missing",
      "Counted in: 3 to the wash, 1 broken, 1 missing. Still to come on Wed 10 Mar: 5 × Lid",
      "Counted in: 60 to the wash, 0 broken, 0 missing. Still to come on Mon 8 Mar: 10 × Lid",
      "Handed over 70 of 70 pieces",
    ]
  })
}

test "a count that's refused changes nothing" {
  play(() => {
    weekend = Weekend.without_ten_lids()
    Weekend { manager, ann, a, .. } = weekend
    before = (page_of(ann, a), lids(manager), manager.send(Server.washing.list()))
    for (wrong, reason) in [
      (weekend.counting(8, to_come: 3, day: 8), "Lid: that's more than the 10 still out."),
      (
        weekend.counting(1_000_000, to_come: 1_000_000, day: 8),
        "Lid: that's more than the 10 still out.",
      ),
      (
        weekend.counting(0, to_come: 10, day: 8),
        "Everything is still to come, so there's nothing to count.",
      ),
      (weekend.counting(4, to_come: 6, day: 5), "That day has already passed."),
      (weekend.counting(4, to_come: 6, day: 37), "The rest has to be back within 30 days."),
      (weekend.counting(4, to_come: 6), "Give a day for what's still to come."),
    ] {
      expect manager.send(wrong) fails e and e.message == reason
    }

    expect ann.send(weekend.counting(10)) fails e and e.kind is :forbidden
    expect (page_of(ann, a), lids(manager), manager.send(Server.washing.list())) == before

    // The first and last days are allowed, and so is a count that only finds some missing.
    manager.send(weekend.counting(4, to_come: 6, day: 6))
    manager.send(weekend.counting(0, to_come: 5, day: 36))
    expect "{page_of(ann, a).row.due}" == "2027-04-05" and lids_of(ann, a) == [14, 5, 8, 0, 1]
  })
}

test "a caterer can move the day for the rest if those pieces are free, and a count stands even so" {
  play(() => {
    weekend = Weekend.without_ten_lids()
    Weekend { manager, ann, bo, a, c, .. } = weekend
    (begun, until_tuesday) = (weekend.counting(10), order_of([(14, "chafer")], 5, 9, "A"))
    expect change(ann, a, until_tuesday) fails e
      and e.message == "Lid runs out on Tue 9 Mar: 10 needed, 6 free. Nothing was saved."
    change(bo, c, order_of([(8, "chafer")], 9, 9, "C"))
    change(ann, a, until_tuesday)
    expect page_of(ann, a).row.due == march(9) and weekend.short() == ["B: 8 of 10"]
    manager.send(begun)
  })
}

test "the rest of a loan is overdue after its new day, until a count gives it another" {
  play(() => {
    weekend = Weekend.without_ten_lids()
    weekend.go_to(9)
    expect page_of(weekend.ann, weekend.a).row.expected == march(10)
    expect weekend.short() == ["C: 8 of 12"]
    weekend.manager.send(weekend.counting(1, to_come: 9, day: 13))
    expect page_of(weekend.ann, weekend.a).row.status is :out
    expect weekend.short() == ["C: 8 of 12", "D: 9 of 12"]
  })
}

test "the manager counts in parts at the desk, which names what's to come, as the page does" {
  set_time_limit(2m)
  play(() => {
    weekend = Weekend()
    desk = weekend.manager.open_tab("/desk")
    expect desk.count(css(".awaited")) == 0
    desk.click("Count in A")
    expect not desk.is_visible("The rest comes on")
    desk.type("Lid back", "4")
    expect desk.texts(css("dialog td:nth-child(6)")) == ["0", "0", "10", "0"]
    desk.type("Lid still to come", "10")
    expect desk.texts(css("dialog td:nth-child(6)")) == ["0", "0", "0", "0"]
    desk.type("The rest comes on", "2027-03-08")
    desk.click("Send to the wash")
    expect desk.texts(css("#coming li p, #coming small"))
      == ["A Out", "Mon 8 Mar · ann", "14 × Chafing dish", "Still to come: 10 × Lid"]
    expect desk.texts(css(".short-sets span")) == ["8 of 10 × Chafing dish"]

    desk.click("Count in A")
    expect desk.texts(css("dialog td:nth-child(-n+2)")) == ["Lid", "10"]
    expect desk.value("Lid back") == "10" and desk.value("Lid still to come") == "0"
    for (field, typed) in [
      ("Lid back", "5"), ("Lid broken", "1"), ("Lid still to come", "3"),
      ("The rest comes on", "2027-03-10"),
    ] {
      desk.type(field, typed)
    }

    desk.click("Send to the wash")
    tab = weekend.ann.open_tab("/bookings/{weekend.a}")
    expect tab.texts(css("thead th"))
      == ["Part", "Booked", "Went out", "Still out", "Back sound", "Broken", "Missing"]
    expect tab.texts(css("tbody td"))[14..] == [
      "Lid", "14", "14", "3", "8", "1", "2",
      "Burner", "28", "28", "0", "28", "0", "0",
    ]
    expect not tab.is_visible("Count the return")
  })
}

test "a count that's open while another is saved is refused, however often it's sent" {
  set_time_limit(2m)
  (has_typed, reloads) = each((true, true), (true, false), (false, false))
  play(() => {
    weekend = Weekend.without_ten_lids()
    tab = joined("max", :manager).open_tab("/bookings/{weekend.a}")
    tab.click("Count the return")
    if has_typed { tab.type("Lid back", "4") }
    weekend.manager.send(weekend.counting(4, to_come: 6, day: 8))
    expect becomes_true(5s, () => tab.has_text(css(".history"), "6 × Lid"))
    for _ in 0..2 {
      tab.click("Send to the wash")
      expect tab.has_text(css("dialog"), "Another count of this booking was saved first")
      expect lids_of(weekend.ann, weekend.a) == [14, 6, 8, 0, 0]
    }

    // However she starts again, what she typed for the old count doesn't come back.
    if reloads { tab.reload() } else { tab.click("Cancel") }
    tab.click("Count the return")
    expect tab.value("Lid back") == "6"
    tab.click("Send to the wash")
    expect lids_of(weekend.ann, weekend.a) == [14, 0, 14, 0, 0]
  })
}

test "a loan's figures and its count fit a screen of any width" {
  set_time_limit(2m)
  play(() => {
    weekend = Weekend()
    tab = weekend.manager.open_tab("/bookings/{weekend.a}")
    tab.click("Count the return")
    for width in [320, 769, 1152] {
      tab.resize(width, 800)
      for box in tab.bounding_boxes(css(".pieces th")) { expect box.x + box.width <= F64(width) }
    }
  })
}

test "a booking with none of its pieces left isn't handed over, and is still to collect" {
  play(() => {
    (manager, ann) = (stocked(), joined("ann"))
    id = book(ann, "A", [(1, "buffet_linen")])
    lose(manager, 40, ["tablecloth"])
    lose(manager, 12, ["skirt"])
    expect hand_out(manager, id) fails e and e.message == "There's nothing left to hand over."
    expect page_of(ann, id).row.status is :to_collect
  })
}

test "a booking that doesn't exist isn't handed over, counted, found for or served first" {
  id: Text = each("nothing", "")
  play(() => {
    manager = stocked()
    real = page_of(manager, manager.send(chafers(1, 1, 1)))
    handover = Handover { snapshot: Snapshot { ..real.snapshot, id }, packing: real.packing }
    figures = Figures { id, packing: real.packing }
    for call in [
      Server.loans.hand_over(Seen.of(handover)),
      Server.loans.count_return(Seen.of(Outstanding { id, pieces: [] }), ReturnCount {
        tallies: [],
      }),
      Server.finds.record(Seen.of(figures), Find { part_id: "lid", count: 1 }),
      Server.shortages.serve_first(Seen.of(manager.send(Server.shortages.if_served_first(id)))),
    ] {
      expect manager.send(call) fails e
        and e.kind is :not_found
        and e.message == "There's no such booking."
    }
  })
}
