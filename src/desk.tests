// The manager's desk.
import test_tabs { css, open_blank_tab, role }
import server/scenarios { wait }
import ./helpers {
  chafers, hand_out, joined, march, order_of, returning, sign_in_by_form, signed_in, stocked,
  week_of,
}
import ./loans { Tally }
import ./main { play }
import ./orders

with scenarios, test_tabs

test "the desk lists the day's work, and the manager does it there" {
  play(() => {
    (manager, ann) = (stocked(), joined("ann"))
    (late, coffee) = (
      ann.send(chafers(12, 1, 1, "Late")),
      ann.send(Server.orders.book(order_of([(2, "coffee")], 1, 1))),
    )
    for (quantity, day, client) in [
      (1, 8, "Monday"), (1, 9, "Far off"), (8, 3, "Brunch"), (3, 2, "Lunch"),
    ] {
      _ = ann.send(chafers(quantity, day, day, client))
    }

    for id in [late, copy coffee] { hand_out(manager, id) }
    manager.send(returning(manager, coffee))
    wait(24h)

    tab = manager.open_tab("/desk")
    expect tab.texts(css(".stats dd")) == ["1", "1", "1", "8"]
    expect tab.texts(css(".shortage strong")) == ["Brunch is short of 2 × Lid"]
    expect tab.texts(css("#going li p"))
      == ["Lunch To collect", "Brunch Booked Short", "Monday Booked"]
    expect tab.texts(css("#coming li p")) == ["Late Overdue"]

    tab.click("Shelve all that's due")
    expect tab.texts(css("#wash strong")) == ["2 × Urn", "2 × Tap"]
    expect tab.texts(css("#wash .badge")) == ["Due Wed 3 Mar", "Due Wed 3 Mar"]
    for button in [
      "Shelve 2 × Urn", "Hand over Lunch", "Mark as out", "Count in Late", "Send to the wash",
    ] {
      tab.click(button)
    }

    expect tab.texts(css(".stats dd")) == ["0", "0", "1", "62"]
    expect tab.texts(css("#coming li p")) == ["Lunch Due back today"]
  })
}

test "the manager moves the storeroom to her own time zone" {
  play(() => {
    tab = open_blank_tab()
    tab.set_time_zone("Pacific/Honolulu")
    tab.visit("/desk")
    sign_in_by_form(tab, "admin", "a-password")
    tab.click("Use Pacific/Honolulu")
    expect tab.is_visible("Sun 28 Feb 2027") and tab.is_visible("Nothing is out.")
  })
}

test "the desk says why a loan that's out keeps the date from going back" {
  play(() => {
    manager = stocked()
    lent = manager.send(chafers(1, 1, 1))
    hand_out(manager, lent)
    tab = open_blank_tab()
    tab.set_time_zone("Pacific/Honolulu")
    tab.visit("/desk")
    sign_in_by_form(tab, "admin", "a-password")
    tab.click("Use Pacific/Honolulu")
    expect tab.screen().contains("Try again when both zones have the same date.")
    expect tab.is_visible("Mon 1 Mar 2027")

    manager.send(returning(manager, lent))
    tab.click("Use Pacific/Honolulu")
    expect tab.is_visible("Sun 28 Feb 2027")
  })
}

test "the desk and the history list what's to come, and whom that leaves short, part by part" {
  set_time_limit(2m)
  play(() => {
    (manager, ann, bo) = (stocked(), joined("ann"), joined("bo"))
    (lent, _) = (ann.send(chafers(14, 1, 1)), bo.send(chafers(18, 2, 2, "Rotary lunch")))
    hand_out(manager, lent)
    late = [
      Tally { part_id: "water_pan", back: 8, to_come: 6 },
      Tally { part_id: "lid", back: 11, to_come: 3 },
      Tally { part_id: "burner", back: 18, to_come: 10 },
    ]
    manager.send(returning(manager, lent, late, march(3)))

    expect manager.open_tab("/desk").texts(css(".shortage strong, .short-sets, .awaited")) == [
      "Rotary lunch is short of 2 × Burner, 3 × Lid, 2 × Water pan",
      "Whole sets: 15 of 18 × Chafing dish",
      "Still to come: 10 × Burner, 3 × Lid, 6 × Water pan",
    ]
    expect ann.open_tab("/bookings/{lent}").texts(css(".history p"))[0]
      == "Counted in: 51 to the wash, 0 broken, 0 missing. Still to come on Wed 3 Mar: 10 × Burner, 3 × Lid, 6 × Water pan"
  })
}

test "the example in README.md ends with tomorrow's booking short of three lids" {
  set_time_limit(2m)
  play(() => {
    tab = signed_in("admin").open_tab("/")
    for target in ["Catalog", "Load a sample catalog", "Bookings"] { tab.click(target) }
    for (quantity, client, day) in [("14", "Okafor wedding", 1), ("18", "Rotary lunch", 2)] {
      tab.click("New booking")
      tab.type("Add a set", "chafing")
      tab.press("enter")
      tab.type("How many of Chafing dish", quantity)
      tab.type(role(:field, "Client"), client)
      for field in ["Pickup", "Return"] { tab.type(role(:field, field), "{march(day)}") }
      tab.click("Book")
    }

    for target in ["Desk", "Hand over Okafor wedding", "Mark as out", "Count in Okafor wedding"] {
      tab.click(target)
    }

    tab.type("Lid back", "11")
    tab.click("Send to the wash")
    expect tab.texts(css(".shortage strong, .short-sets"))
      == ["Rotary lunch is short of 3 × Lid", "Whole sets: 15 of 18 × Chafing dish"]

    tab.click("Decide on Rotary lunch")
    expect tab.is_visible("Change") and tab.is_visible("Cancel booking")
    tab.click("Availability")
    expect week_of(tab, "chafer")[1] == "0 and short of Lid"
    tab.click("Losses")
    expect tab.texts(css("tbody td")) == ["Manager", "Lid", "0", "3", "1 booking"]
  })
}
