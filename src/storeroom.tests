// Changing the storeroom's time zone. desk.tests does it from the page.
import server/scenarios { TestClient, wait }
import ./helpers { cancel, joined, march, order_of, page_of, short_list, stocked }
import ./main { play }
import ./orders

with scenarios

// It's 13:00 UTC on March 1, and already March 2 in the storeroom. Ann's booking of all seven urns
// has lapsed, and Bo has booked them for today.
fn rebook_lapsed_urns(manager: TestClient, ann: TestClient, bo: TestClient) -> (Text, Text) {
  wait(4h)
  lapsed = ann.send(Server.orders.book(order_of([(7, "coffee")], 1, 1, "Rotary")))
  manager.send(Server.storeroom.set_zone("Pacific/Kiritimati"))
  expect calendar_of(ann) == Calendar { today: march(2), zone: "Pacific/Kiritimati" }
  expect page_of(ann, lapsed).row.status is :not_collected
  (lapsed, bo.send(Server.orders.book(order_of([(7, "coffee")], 2, 2, "Gala"))))
}

fn calendar_of(person: TestClient) -> Calendar { person.send(Server.storeroom.calendar()) }

test "the zone can't take the date back until every booking is over, even one that has lapsed" {
  play(() => {
    (manager, ann, bo) = (stocked(), joined("ann"), joined("bo"))
    (lapsed, todays) = rebook_lapsed_urns(manager, ann, bo)
    back = Server.storeroom.set_zone("UTC")
    expect manager.send(back) fails e
      and e.message.ends_with("Try again when both zones have the same date.")
    expect calendar_of(bo) == Calendar { today: march(2), zone: "Pacific/Kiritimati" }
    expect short_list(manager).is_empty()

    cancel(bo, todays)
    expect manager.send(back) fails e and e.kind is :invalid
    cancel(ann, lapsed)
    manager.send(back)
    expect calendar_of(bo) == Calendar { today: march(1), zone: "UTC" }
  })
}

test "a zone that's behind can be chosen once it has the same date" {
  play(() => {
    (manager, ann, bo) = (stocked(), joined("ann"), joined("bo"))
    (lapsed, _) = rebook_lapsed_urns(manager, ann, bo)
    wait(13h)
    manager.send(Server.storeroom.set_zone("UTC"))
    expect calendar_of(bo) == Calendar { today: march(2), zone: "UTC" }
    expect page_of(ann, lapsed).row.status is :not_collected and short_list(manager).is_empty()
  })
}
