// Changing and canceling a booking.
import calls { Edit, Seen }
import test_tabs { css }
import server/scenarios { wait }
import ./bookings
import ./catalog { SetDetails }
import ./equipment { Portion }
import ./grid
import ./helpers {
  cancel, chafers, change, hand_out, id_of, invite, joined, order_of, page_of, stocked,
}
import ./main { play }
import ./orders
import ./people
import ./quotes

with scenarios, test_tabs

test "a caterer grows a booking into what's left, and then cancels it" {
  play(() => {
    (_, ann, bo) = (stocked(), joined("ann"), joined("bo"))
    tab = ann.open_tab("/bookings/{ann.send(chafers(10, 6, 6))}")
    _ = bo.send(chafers(5, 6, 6))
    tab.click("Change")
    tab.type("How many of Chafing dish", "14")
    expect tab.is_visible("Up to 13, limited by Lid")
    tab.click("Save")
    expect tab.is_visible("Lid runs out on Sat 6 Mar: 14 needed, 13 free. Nothing was saved.")
    tab.type("How many of Chafing dish", "9")
    expect not tab.has_text(css(".verdict"), "last in turn")
    tab.type("How many of Chafing dish", "13")
    expect tab.has_text(css(".verdict"), "puts the whole booking last in turn")
    tab.click("Save")

    tab.click("Cancel booking")
    tab.click("Cancel it")
    expect tab.texts(css(".history p")) == [
      "Canceled",
      "Put last for whatever runs short, as it asked for more",
      "Changed to 13 × Chafing dish (Sat 6 Mar)",
      "Booked 10 × Chafing dish (Sat 6 Mar)",
    ]
    expect not tab.is_visible("Change")
    _ = bo.send(chafers(13, 6, 6))
  })
}

test "a note is saved and changed with its booking, and a refused change leaves it alone" {
  play(() => {
    (manager, ann) = (stocked(), joined("ann"))
    order = Order { ..order_of([(10, "chafer")], 6, 6), note: "Gate code 4711" }
    id = ann.send(Server.orders.book(order))
    tab = ann.open_tab("/bookings/{id}")
    expect tab.texts(css(".note")) == ["Gate code 4711"]
    tab.click("Change")
    tab.type("Note", "Side door")
    tab.click("Save")
    expect tab.texts(css(".note")) == ["Side door"]

    too_many = Order { ..order_of([(19, "chafer")], 6, 6, "Gala"), note: "Front door" }
    expect change(ann, id, too_many) fails e and e.message.starts_with("Lid runs out")
    expect page_of(manager, id).order == Order { ..order, note: "Side door" }
  })
}

test "a refused change leaves the booking as it was, and a canceled one can't be changed" {
  play(() => {
    (_, ann, bo) = (stocked(), joined("ann"), joined("bo"))
    (id, _) = (ann.send(chafers(10, 6, 6)), bo.send(chafers(9, 7, 7)))
    expect change(ann, id, order_of([(10, "chafer")], 7, 7)) fails e
      and e.message.contains("9 free")
    expect bo.send(chafers(9, 6, 6)) fails e and e.message.contains("8 free")

    cancel(ann, id)
    expect change(ann, id, order_of([(1, "chafer")], 6, 6)) fails e
      and e.message == "This booking has been canceled, so it can't be changed."
  })
}

test "only its caterer or a manager can change a booking, and not from a page that's behind" {
  play(() => {
    (manager, ann, bo) = (stocked(), joined("ann"), joined("bo"))
    id = ann.send(chafers(10, 6, 6))
    (seen, fewer) = (page_of(ann, id), order_of([(4, "chafer")], 6, 6))
    (cutting, canceling) = (
      Server.orders.change(id, Edit.of(seen.order, fewer)),
      Server.orders.cancel(Seen.of(seen.snapshot)),
    )
    expect bo.send(cutting) fails e and e.kind is :not_found
    expect bo.send(canceling) fails e and e.kind is :not_found

    change(manager, id, order_of([(7, "chafer")], 6, 6))
    expect page_of(ann, id).history.map(event => event.by) == ["Manager", "ann"]
    expect ann.send(cutting) fails e and e.code == "changed_elsewhere"
    expect ann.send(canceling) fails e and e.code == "changed_elsewhere"
  })
}

test "a booking keeps its parts when the set is changed and retired" {
  play(() => {
    (manager, ann) = (stocked(), joined("ann"))
    id = ann.send(chafers(5, 6, 6))
    chafer =
      manager.send(Server.catalog.list()).first_where(set => set.id == "chafer")?.details else never
    retired = SetDetails {
      ..chafer,
      contents: [Portion { part_id: "lid", count: 9 }],
      is_retired: true,
    }

    _ = manager.send(Server.catalog.update("chafer", Edit.of(chafer, retired)))

    expect not ann.send(Server.grid.show()).rows.any(row => row.id == "chafer")
    expect ann.send(chafers(1, 9, 9)) fails e and e.message.contains("has been retired")
    expect change(ann, id, order_of([(6, "chafer")], 6, 6)) fails e
      and e.message.contains("retired")
    change(ann, id, order_of([(4, "chafer")], 6, 6))
    expect page_of(ann, id).packing.map(row => row.needed) == [4, 4, 4, 8]
  })
}

test "the manager books for a caterer, whose booking it then is" {
  play(() => {
    (manager, ann) = (stocked(), joined("ann"))
    tab = manager.open_tab("/bookings")
    tab.click("New booking")
    tab.type("Booked for", "ann")
    tab.type("Add a set", "coffee")
    tab.press("enter")
    tab.type("Client", "Rotary")
    tab.click("Book")
    expect ann.send(Server.bookings.current()).map(row => "{row.client}: {row.sets}")
      == ["Rotary: 1 × Coffee urn"]

    (ann_id, order) = (id_of(manager, "ann"), order_of([(1, "chafer")], 6, 6))
    expect joined("bo").send(Server.orders.book_for(ann_id, order)) fails e and e.kind is :forbidden
    expect manager.send(Server.orders.book_for("nobody", order)) fails e and e.kind is :invalid
  })
}

test "sets that are added to a booking need every part that the catalog now lists" {
  play(() => {
    (manager, ann) = (stocked(), joined("ann"))
    id = ann.send(chafers(1, 6, 6))
    was = manager.send(Server.catalog.list()).first_where(set => set.id == "chafer")?.details
      else never
    with_ladle = SetDetails {
      ..was,
      contents: was.contents + [Portion { part_id: "ladle", count: 1 }],
    }

    _ = manager.send(Server.catalog.update("chafer", Edit.of(was, with_ladle)))

    // There are 14 ladles.
    quote = ann.send(Server.quotes.quote(page_of(ann, id).order.terms, id))
    expect quote?.most.map(most => (most.sets, most.part)) == [(14, "Ladle")]
    expect change(ann, id, order_of([(18, "chafer")], 6, 6)) fails e
      and e.message.starts_with("Ladle runs out")
    change(ann, id, order_of([(1, "chafer")], 7, 7))
    expect page_of(ann, id).packing.map(row => row.needed) == [1, 1, 1, 2]
    change(ann, id, order_of([(14, "chafer")], 7, 7))
    expect page_of(ann, id).packing.map(row => row.needed) == [14, 14, 14, 28, 14]
  })
}

test "the manager is only offered, and can only book for, a caterer who can sign in" {
  play(() => {
    (manager, _, _, _) = (stocked(), joined("ann"), joined("bo"), joined("di", :manager))
    _ = invite(manager, "cy")
    manager.send(Server.people.set_disabled(id_of(manager, "bo"), true))
    tab = manager.open_tab("/bookings")
    tab.click("New booking")
    expect tab.texts(css("dialog select option")) == ["Myself", "ann"]

    for name in ["bo", "cy"] {
      for_them = Server.orders.book_for(id_of(manager, name), order_of([(1, "chafer")], 6, 6))
      expect manager.send(for_them) fails e
        and e.message == "You can only book for someone who can sign in."
    }
  })
}

test "a note can be corrected once its booking has lapsed or is overdue" {
  is_collected = each(true, false)
  play(() => {
    (manager, ann) = (stocked(), joined("ann"))
    id = ann.send(chafers(5, 1, 1))
    if is_collected { hand_out(manager, id) }
    wait(24h)
    before = page_of(ann, id)
    corrected = Order { ..before.order, note: "Side door" }
    change(ann, id, corrected)
    expect page_of(ann, id) == BookingPage { ..before, order: corrected }
  })
}
