// The manager's desk.
import test_tabs { css, open_blank_tab }
import server/scenarios { TestClient, wait }
import ./helpers {
  cancel, chafers, hand_out, joined, march, order_of, page_of, returning, short_list,
  sign_in_by_form, stocked,
}
import ./main { play }
import ./orders

with scenarios, test_tabs

test "the desk lists the day's work, and the manager does it there" {
  play(() => {
    (manager, ann) = (stocked(), joined("ann"))
    (late, coffee) = (
      ann.send(chafers(12, 1, 1, "Late")),
      ann.send(Server.orders.book(order_of([(2, "coffee")], 1, 1))),
    )
    for (quantity, day, client) in [
      (1, 8, "Monday"), (1, 9, "Far off"), (8, 3, "Brunch"), (3, 2, "Lunch"),
    ] {
      _ = ann.send(chafers(quantity, day, day, client))
    }

    for id in [late, copy coffee] { hand_out(manager, id) }
    manager.send(returning(manager, coffee))
    wait(24h)

    tab = manager.open_tab("/desk")
    expect tab.texts(css(".stats dd")) == ["1", "1", "1", "8"]
    expect tab.texts(css(".shortage strong")) == ["Brunch is short of 2 × Lid"]
    expect tab.texts(css("#going li p"))
      == ["Lunch To collect", "Brunch Booked Short", "Monday Booked"]
    expect tab.texts(css("#coming li p")) == ["Late Overdue"]

    tab.click("Shelve all that's due")
    expect tab.texts(css("#wash strong")) == ["2 × Urn", "2 × Tap"]
    expect tab.texts(css("#wash .badge")) == ["Due Wed 3 Mar", "Due Wed 3 Mar"]
    for button in [
      "Shelve 2 × Urn", "Hand over Lunch", "Mark as out", "Count in Late", "Send to the wash",
    ] {
      tab.click(button)
    }

    expect tab.texts(css(".stats dd")) == ["0", "0", "1", "62"]
    expect tab.texts(css("#coming li p")) == ["Lunch Due back today"]
  })
}

test "the manager moves the storeroom to her own time zone" {
  play(() => {
    tab = open_blank_tab()
    tab.set_time_zone("Pacific/Honolulu")
    tab.visit("/desk")
    sign_in_by_form(tab, "admin", "a-password")
    tab.click("Use Pacific/Honolulu")
    expect tab.is_visible("Sun 28 Feb 2027") and tab.is_visible("Nothing is out.")
  })
}

// It's 13:00 UTC on March 1, and already March 2 in the storeroom. Ann's booking of all seven urns
// has lapsed, and Bo has booked them for today.
fn rebook_lapsed_urns(manager: TestClient, ann: TestClient, bo: TestClient) -> (Text, Text) {
  wait(4h)
  lapsed = ann.send(Server.orders.book(order_of([(7, "coffee")], 1, 1, "Rotary")))
  manager.send(Server.storeroom.set_zone("Pacific/Kiritimati"))
  expect calendar_of(ann) == Calendar { today: march(2), zone: "Pacific/Kiritimati" }
  expect page_of(ann, lapsed).row.status is :not_collected
  (lapsed, bo.send(Server.orders.book(order_of([(7, "coffee")], 2, 2, "Gala"))))
}

fn calendar_of(person: TestClient) -> Calendar { person.send(Server.storeroom.calendar()) }

test "the zone can't take the date back until every booking is over, even one that has lapsed" {
  play(() => {
    (manager, ann, bo) = (stocked(), joined("ann"), joined("bo"))
    (lapsed, todays) = rebook_lapsed_urns(manager, ann, bo)
    back = Server.storeroom.set_zone("UTC")
    expect manager.send(back) fails e
      and e.message.ends_with("Try again when both zones have the same date.")
    expect calendar_of(bo) == Calendar { today: march(2), zone: "Pacific/Kiritimati" }
    expect short_list(manager).is_empty()

    cancel(bo, todays)
    expect manager.send(back) fails e and e.kind is :invalid
    cancel(ann, lapsed)
    manager.send(back)
    expect calendar_of(bo) == Calendar { today: march(1), zone: "UTC" }
  })
}

test "a zone that's behind can be chosen once it has the same date" {
  play(() => {
    (manager, ann, bo) = (stocked(), joined("ann"), joined("bo"))
    (lapsed, _) = rebook_lapsed_urns(manager, ann, bo)
    wait(13h)
    manager.send(Server.storeroom.set_zone("UTC"))
    expect calendar_of(bo) == Calendar { today: march(2), zone: "UTC" }
    expect page_of(ann, lapsed).row.status is :not_collected and short_list(manager).is_empty()
  })
}

test "the desk says why a loan that's out keeps the date from going back" {
  play(() => {
    manager = stocked()
    lent = manager.send(chafers(1, 1, 1))
    hand_out(manager, lent)
    tab = open_blank_tab()
    tab.set_time_zone("Pacific/Honolulu")
    tab.visit("/desk")
    sign_in_by_form(tab, "admin", "a-password")
    tab.click("Use Pacific/Honolulu")
    expect tab.screen().contains("Try again when both zones have the same date.")
    expect tab.is_visible("Mon 1 Mar 2027")

    manager.send(returning(manager, lent))
    tab.click("Use Pacific/Honolulu")
    expect tab.is_visible("Sun 28 Feb 2027")
  })
}

test "a caterer can't open the manager's screens" {
  play(() => {
    (_, tab) = (stocked(), joined("ann").open_tab("/account"))
    expect tab.texts(css("nav a")) == ["Availability", "Bookings", "Losses"]
    for address in ["/desk", "/stock", "/stock/lid", "/catalog", "/people"] {
      tab.visit(address)
      expect tab.is_visible("Back to the storeroom")
    }
  })
}
