// Undoing a cancellation. A scene starts on Monday, March 1, and the sample has 18 lids.
import calls { Edit }
import test_tabs { becomes_true, css }
import server/scenarios { TestClient, anonymous, kill, start, wait }
import ./bookings
import ./catalog { SetDetails }
import ./equipment { Portion }
import ./grid
import ./helpers {
  cancel, chafers, chafers_left, change, column_of, hand_out, id_of, joined, lose, order_of,
  page_of, short_list, stocked, undo, undoing, week_of,
}
import ./main { play }
import ./orders
import ./people
import ./stories { Wedding, okafor_order }

with scenarios, test_tabs

// Returns the reason, after checking that the refusal changed nothing.
fn Wedding.refusal_to(self, person: TestClient) -> Text {
  before = (page_of(@manager, @a), @manager.send(Server.grid.show()))
  person.send(undoing(@manager, @a)) catch refusal {
    expect (page_of(@manager, @a), @manager.send(Server.grid.show())) == before
    return copy refusal.message
  }

  panic("it was accepted")
}

test "a booking comes back as it was, even after a restart, and its history gains one line" {
  play(() => {
    wedding = Wedding()
    Wedding { ann, a, .. } = wedding
    booked = page_of(ann, a)
    cancel(ann, a)
    expect chafers_left(wedding.manager, 5, 7) == [18, 18, 18]
    canceled = page_of(ann, a)
    kill()
    start([])

    undo(ann, a)
    page = page_of(ann, a)
    expect page.row.status is :booked and page.order == okafor_order()
    expect (page.row, page.packing) == (booked.row, booked.packing)
    expect ann.send(Server.bookings.current()) == [booked.row]
    expect ann.send(Server.bookings.finished()).is_empty()
    expect chafers_left(wedding.manager, 5, 7) == [4, 4, 18]
    expect wedding.history() == ["ann: Booked", "ann: Canceled", "ann: Cancellation"]
    expect page.history[1..] == canceled.history
  })
}

test "its caterer and the manager can each undo the other's cancellation" {
  play(() => {
    wedding = Wedding()
    Wedding { manager, ann, a, .. } = wedding
    cancel(manager, a)
    undo(ann, a)
    cancel(ann, a)
    undo(manager, a)
    expect ann.send(Server.bookings.current()).map(row => (row.id, row.caterer, row.status))
      == [(a, "ann", :booked)]
    expect wedding.history()[1..]
      == ["Manager: Canceled", "ann: Cancellation", "ann: Canceled", "Manager: Cancellation"]
  })
}

test "nobody else can undo it, and nor can the manager while its caterer is disabled" {
  play(() => {
    (wedding, bo) = (Wedding.canceled(), joined("bo"))
    Wedding { manager, a, .. } = wedding
    ann_id = id_of(manager, "ann")
    expect page_of(bo, "nothing") fails e and e.message == wedding.refusal_to(bo)
    expect bo.send(undoing(manager, a)) fails e and e.kind is :not_found
    expect anonymous().send(undoing(manager, a)) fails e and e.kind is :signed_out

    manager.send(Server.people.set_disabled(ann_id, true))
    expect wedding.refusal_to(manager)
      == "This booking's caterer has a disabled account, so it can't be brought back."
    expect page_of(manager, a).row.status is :canceled
    manager.send(Server.people.set_disabled(ann_id, false))
    undo(manager, a)
  })
}

test "it can be undone on its return day, and handed over, and then there's nothing to undo" {
  play(() => {
    wedding = Wedding.canceled()
    wait(24h * 5)
    undo(wedding.ann, wedding.a)
    hand_out(wedding.manager, wedding.a)
    expect wedding.refusal_to(wedding.ann)
      == "This booking isn't canceled, so there's nothing to undo."
  })
}

test "it can't be undone once its return day has passed" {
  play(() => {
    wedding = Wedding.canceled()
    wait(24h * 6)
    for person in [wedding.ann, wedding.manager] {
      expect wedding.refusal_to(person)
        == "This booking's return day has passed, so it can't be brought back."
    }
  })
}

test "its sets keep their parts, though the catalog has changed one and retired the other" {
  play(() => {
    Wedding { manager, ann, a, .. } = Wedding.canceled()
    for set in manager.send(Server.catalog.list()) {
      var now: SetDetails = copy set.details
      if set.id == "chafer" { now.contents[3] = Portion { part_id: "burner", count: 3 } }
      now.is_retired = set.id == "plates"
      _ = manager.send(Server.catalog.update(set.id, Edit.of(set.details, now)))
    }

    undo(ann, a)
    page = page_of(ann, a)
    expect page.row.status is :booked
    expect page.packing.map(row => "{row.needed} {row.part}").join(", ")
      == "14 Frame, 14 Water pan, 14 Lid, 28 Burner, 50 Plate, 2 Crate"
  })
}

test "it's refused, even to the manager, while someone else has its pieces" {
  play(() => {
    (wedding, bo) = (Wedding.canceled(), joined("bo"))
    b = bo.send(chafers(5, 6, 7))
    for person in [wedding.ann, wedding.manager] {
      expect wedding.refusal_to(person)
        == "Lid runs out on Sat 6 Mar: 14 needed, 13 free. Nothing was saved."
    }

    change(bo, b, order_of([(4, "chafer")], 6, 7))
    undo(wedding.ann, wedding.a)
    expect chafers_left(wedding.manager, 5, 7) == [4, 0, 14]
      and short_list(wedding.manager).is_empty()
  })
}

test "it's refused if its pieces have been lost, whether before it was canceled or after" {
  was_short = each(true, false)
  play(() => {
    wedding = Wedding()
    if was_short { lose(wedding.manager, 5, ["lid"]) }
    cancel(wedding.ann, wedding.a)
    if not was_short { lose(wedding.manager, 5, ["lid"]) }
    expect wedding.refusal_to(wedding.ann).starts_with("Lid runs out on Fri 5 Mar: 14 needed, 13")
  })
}

test "it's refused if it would leave no time to wash its pieces for a later booking" {
  play(() => {
    (_, ann, bo) = (stocked(), joined("ann"), joined("bo"))

    // There are seven urns, and they take two days to wash.
    id = ann.send(Server.orders.book(order_of([(7, "coffee")], 5, 6)))
    cancel(ann, id)
    _ = bo.send(Server.orders.book(order_of([(1, "coffee")], 7, 7)))
    expect undo(ann, id) fails e and e.message.starts_with("Urn runs out on Sun 7 Mar")
  })
}

test "it doesn't get ahead of someone who booked while it was canceled, or of anyone before" {
  is_booked_meanwhile = each(true, false)
  play(() => {
    (Wedding { manager, ann, a, .. }, bo) = (Wedding(), joined("bo"))
    if not is_booked_meanwhile { _ = bo.send(chafers(2, 6, 6, "Brunch")) }
    cancel(ann, a)
    if is_booked_meanwhile { _ = bo.send(chafers(2, 6, 6, "Brunch")) }
    undo(ann, a)
    _ = bo.send(chafers(2, 6, 6, "Later"))
    lose(manager, 3, ["lid"])
    expect short_list(manager) == ["Okafor wedding: 1 Lid", "Later: 2 Lid"]
  })
}

test "a page that's behind doesn't bring back an order that it never showed" {
  play(() => {
    Wedding { manager, ann, a, .. } = Wedding.canceled()
    stale = undoing(ann, a)
    undo(manager, a)
    change(manager, a, order_of([(18, "chafer")], 5, 9))
    cancel(manager, a)
    expect ann.send(stale) fails e and e.code == "changed_elsewhere"
    expect page_of(ann, a).row.status is :canceled
  })
}

test "one press brings it back, and the grid, the lists and the desk follow" {
  play(() => {
    Wedding { manager, ann, a, .. } = Wedding()
    (tab, list) = (ann.open_tab("/bookings/{a}"), ann.open_tab("/bookings"))
    (week, desk) = (joined("bo").open_tab("/"), manager.open_tab("/desk"))
    expect not tab.is_visible("Undo cancellation")
    for button in ["Cancel booking", "Cancel it"] { tab.click(button) }
    expect tab.has_text(css("main"), "through Sat 6 Mar, if its pieces are still free")
    expect becomes_true(5s, () => week_of(week, "chafer")[4] == "18 Lid")
    expect becomes_true(5s, () => desk.count(css("#going li")) == 0)
    expect becomes_true(5s, () => list.is_visible("There are no bookings here yet."))

    tab.click("Undo cancellation")
    expect tab.address() == "/bookings/{a}" and not tab.is_visible("Undo cancellation")
    expect tab.texts(css("hgroup > *, .note"))
      == ["Okafor wedding", "ann · Fri 5 Mar to Sat 6 Mar 2027 Booked", "Side door"]
    expect tab.texts(css(".history p")) == [
      "Cancellation undone, and put last for whatever runs short",
      "Canceled",
      "Booked 14 × Chafing dish, 2 × Plates for 25 (Fri 5 Mar to Sat 6 Mar)",
    ]
    expect tab.texts(css(".history small"))[0].starts_with("ann · ")
    expect becomes_true(5s, () => week_of(week, "chafer")[4..] == ["4 Lid", "4 Lid", "18 Lid"])
    expect becomes_true(5s, () => desk.has_text(css("#going"), "Okafor wedding"))
    expect becomes_true(5s, () => column_of(list, 1) == ["Okafor wedding"])
    list.click("Finished")
    expect list.is_visible("There are no bookings here yet.")
  })
}

test "the button is there through the return day, and then it's gone" {
  play(() => {
    Wedding { manager, ann, a, .. } = Wedding.canceled()
    wait(24h * 5)
    for is_offered in [true, false] {
      for person in [ann, manager] {
        tab = person.open_tab("/bookings/{a}")
        expect tab.is_visible("Undo cancellation") == is_offered
        expect tab.has_text(css("main"), "can be brought back") == is_offered
        tab.close()
      }

      wait(24h)
    }
  })
}

test "the page says why a press is refused" {
  play(() => {
    Wedding { ann, a, .. } = Wedding.canceled()
    tab = ann.open_tab("/bookings/{a}")
    _ = joined("bo").send(chafers(5, 6, 6))
    tab.click("Undo cancellation")
    expect tab.is_visible("Lid runs out on Sat 6 Mar: 14 needed, 13 free. Nothing was saved.")
    expect tab.is_visible("Undo cancellation")
  })
}

test "of two open pages, the one whose press arrives second is told that it isn't canceled" {
  play(() => {
    wedding = Wedding.canceled()
    Wedding { manager, ann, a, .. } = wedding
    (tab, office) = (ann.open_tab("/bookings/{a}"), manager.open_tab("/bookings/{a}"))
    tab.set_network(:late_request(2s))
    tab.click("Undo cancellation")
    office.click("Undo cancellation")
    expect becomes_true(5s, () => {
      tab.is_visible("This booking isn't canceled, so there's nothing to undo.")
    })

    expect wedding.history() == ["ann: Booked", "ann: Canceled", "Manager: Cancellation"]
  })
}

test "a press whose reply is lost undoes it once, and isn't reported as refused" {
  play(() => {
    wedding = Wedding.canceled()
    tab = wedding.ann.open_tab("/bookings/{wedding.a}")
    tab.set_network(:lost_reply(1))
    tab.click("Undo cancellation")
    wait(10s)
    expect tab.is_visible("Cancel booking") and not tab.screen().contains("isn't canceled")
    expect wedding.history().size == 3 and chafers_left(wedding.manager, 5, 7) == [4, 4, 18]
  })
}
