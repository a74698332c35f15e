// A scene starts on Monday, March 1. The sample has 18 lids, 22 water pans, 24 frames and 44
// burners, and a chafing dish takes one of each and a second burner.
import tasks
import test_tabs
import server/scenarios { anonymous, kill, start }
import ./bookings
import ./catalog { SetDetails }
import ./equipment { Portion }
import ./helpers { chafers, joined, march, order_of, stocked }
import ./main { play }
import ./stock

with scenarios

test "sets that share a part compete for it, within one booking and between two" {
  play(() => {
    (_, ann, bo) = (stocked(), joined("ann"), joined("bo"))
    expect ann.send(
      Server.orders.book(order_of([(10, "chafer"), (9, "split_chafer")], 6, 6))
    ) fails e and e.message == "Lid runs out on Sat 6 Mar: 19 needed, 18 free. Nothing was saved."

    _ = ann.send(Server.orders.book(order_of([(10, "cold")], 6, 6)))
    expect bo.send(chafers(13, 5, 7)) fails e
      and e.message.starts_with("Water pan runs out on Sat 6 Mar: 13 needed, 12 free.")
    _ = bo.send(chafers(12, 5, 7))
  })
}

test "a booking waits for another's washing, and leaves time for its own" {
  play(() => {
    (_, ann) = (stocked(), joined("ann"))

    // There are seven urns, and they take two days to wash.
    _ = ann.send(Server.orders.book(order_of([(7, "coffee")], 10, 11)))
    for day in [9, 12] {
      expect ann.send(Server.orders.book(order_of([(1, "coffee")], day, day))) fails e
        and e.message.starts_with("Urn runs out")
    }

    for day in [8, 13] {
      _ = ann.send(Server.orders.book(order_of([(7, "coffee")], day, day)))
    }
  })
}

test "a refusal reserves none of the parts that were free" {
  play(() => {
    (_, ann, bo) = (stocked(), joined("ann"), joined("bo"))
    expect ann.send(Server.orders.book(order_of([(10, "chafer"), (8, "coffee")], 6, 6))) fails e
      and e.message.starts_with("Urn runs out")
    _ = bo.send(chafers(18, 6, 6))
  })
}

test "of four who ask for five at once, three get them, and the other reserves nothing" {
  set_time_limit(2m)
  play(() => {
    _ = stocked()
    caterers = ["ann", "bo", "cy", "di"].map(name => joined(name))
    simulate(only: [], () => {
      replies = tasks.map_index(caterers.size, i => caterers[i].post_call(chafers(5, 6, 7)))
      expect replies.count(reply => reply.status() == 200) == 3
      expect replies.count(reply => reply.contains("5 needed, 3 free")) == 1
      _ = caterers[0].send(chafers(3, 6, 7))
    })
  })
}

test "a booking is saved once, even if the server crashes or its disk fails" {
  set_time_limit(2m)
  play(() => {
    (_, ann) = (stocked(), joined("ann"))
    same_call = ann.with_header("idempotency-key", "first-booking")
    _ = simulate(() => same_call.post_call(chafers(7, 6, 6)))
    _ = same_call.send(chafers(7, 6, 6))
    kill()
    start([])
    expect ann.send(chafers(12, 6, 6)) fails e and e.message.contains("12 needed, 11 free")
  })
}

test "impossible days, unknown sets and visitors are refused" {
  play(() => {
    (_, ann) = (stocked(), joined("ann"))
    for (pickup, due, reason) in [
      (0, 2, "That pickup day has already passed."),
      (5, 4, "The return can't be before the pickup."),
      (5, 36, "Equipment has to be back within 30 days."),
      (800, 800, "Book at most two years ahead."),
    ] {
      expect ann.send(chafers(1, pickup, due)) fails e and e.message == reason
    }

    expect ann.send(Server.orders.book(order_of([(1, "wok")], 6, 6))) fails e
      and e.message == "That set isn't in the catalog."
    expect anonymous().send(chafers(1, 6, 6)) fails e and e.kind is :signed_out
    _ = ann.send(chafers(1, 1, 31))
  })
}

test "a booking takes up to 999 of a set, however many are free" with test_tabs {
  play(() => {
    (manager, ann) = (stocked(), joined("ann"))
    fork = Portion { part_id: manager.send(Server.stock.add("Fork", 1, 2000)), count: 1 }
    _ = manager.send(Server.catalog.add(SetDetails {
      name: "Fork",
      category: "Tables",
      contents: [fork],
    }))

    tab = ann.open_tab("/bookings")
    tab.click("New booking")
    tab.type("Add a set", "fork")
    tab.press("enter")
    tab.type("Client", "Gala")
    tab.type("How many of Fork", "1000")
    tab.click("Book")
    expect tab.is_visible("Enter a number from 1 to 999.")
    expect ann.send(Server.bookings.current()).is_empty()

    tab.type("How many of Fork", "999")
    tab.click("Book")
    expect ann.send(Server.bookings.current()).map(row => row.sets) == ["999 × Fork"]
  })
}

test "a pickup can be two years ahead, and not a day more" {
  play(() => {
    (_, ann) = (stocked(), joined("ann"))
    expect "{march(732)}" == "2029-03-01"
    _ = ann.send(chafers(1, 732, 732))
    expect ann.send(chafers(1, 733, 733)) fails e and e.message == "Book at most two years ahead."
  })
}
