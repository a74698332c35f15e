import test_tabs { css }
import server/scenarios { wait }
import ./helpers { cancel, chafers, column_of, hand_out, joined, order_of, returning, stocked }
import ./main { play }
import ./orders
import ./quotes

with scenarios, test_tabs

test "a caterer lists only their own bookings, and the manager lists everyone's" {
  play(() => {
    (manager, ann, bo) = (stocked(), joined("ann"), joined("bo"))
    _ = ann.send(chafers(2, 9, 10, "Rotary"))
    _ = ann.send(chafers(3, 1, 2, "Museum"))
    golf = bo.send(chafers(4, 6, 6, "Golf club"))

    tab = ann.open_tab("/bookings")
    expect tab.texts(css("tbody td")) == [
      "Museum", "Mon 1 Mar 2027", "Tue 2 Mar", "3 × Chafing dish", "To collect",
      "Rotary", "Tue 9 Mar 2027", "Wed 10 Mar", "2 × Chafing dish", "Booked",
    ]
    tab.click("Finished")
    expect tab.is_visible("There are no bookings here yet.")
    tab.visit("/bookings/{golf}")
    expect tab.is_visible("There's no such booking.")

    office = manager.open_tab("/bookings")
    expect column_of(office, 1) == ["Museum", "Golf club", "Rotary"]
    expect column_of(office, 2) == ["ann", "bo", "ann"]
  })
}

test "at each stage, a booking is in just one list, for its caterer and for the manager" {
  play(() => {
    (manager, ann, bo) = (stocked(), joined("ann"), joined("bo"))
    _ = (ann.send(chafers(1, 1, 1, "Booked")), bo.send(chafers(1, 1, 1, "Golf club")))
    cancel(ann, ann.send(chafers(1, 1, 1, "Canceled")))
    (out, back) = (ann.send(chafers(1, 1, 1, "Out")), ann.send(chafers(1, 1, 1, "Returned")))
    for id in [out, copy back] { hand_out(manager, id) }
    manager.send(returning(manager, back))

    for (person, open, over, offered) in [
      (ann, "Booked, Out", "Canceled, Returned", "Booked, Canceled, Out, Returned"),
      (bo, "Golf club", "", "Golf club"),
      (
        manager,
        "Booked, Golf club, Out",
        "Canceled, Returned",
        "Booked, Canceled, Golf club, Out, Returned",
      ),
    ] {
      expect person.send(Server.bookings.current()).map(row => row.client).join(", ") == open
      expect person.send(Server.bookings.finished()).map(row => row.client).join(", ") == over
      expect person.send(Server.quotes.choices()).clients.join(", ") == offered
    }
  })
}

test "a booking's page adds up the parts that its sets share" {
  play(() => {
    (_, ann) = (stocked(), joined("ann"))
    id = ann.send(Server.orders.book(order_of([(3, "chafer"), (2, "soup")], 6, 7)))
    tab = ann.open_tab("/bookings/{id}")
    expect column_of(tab, 1) == ["Frame", "Water pan", "Lid", "Burner", "Soup pot", "Ladle"]
    expect column_of(tab, 2) == ["5", "5", "3", "10", "4", "4"]
    expect tab.is_visible("Booked 3 × Chafing dish, 2 × Soup station (Sat 6 Mar to Sun 7 Mar)")
  })
}

test "a booking that's never collected lets go of its pieces after its return day" {
  play(() => {
    (_, ann) = (stocked(), joined("ann"))
    id = ann.send(Server.orders.book(order_of([(7, "coffee")], 1, 1)))
    next_day = Server.orders.book(order_of([(7, "coffee")], 2, 2))
    expect ann.send(next_day) fails e and e.message.starts_with("Urn runs out")
    wait(24h)
    _ = ann.send(next_day)
    expect ann.send(Server.bookings.current()).map(row => row.status)
      == [:not_collected, :to_collect]

    tab = ann.open_tab("/bookings/{id}")
    expect tab.has_text(css("main"), "no longer holds anything") and not tab.is_visible("Will get")
    for button in ["Cancel booking", "Cancel it", "Bookings", "Finished"] { tab.click(button) }
    expect column_of(tab, 2) == ["Mon 1 Mar 2027"] and column_of(tab, 5) == ["Canceled"]
  })
}
