import test_tabs { css }
import server/scenarios { TestClient, anonymous }
import ./counts
import ./helpers { book, chafers, finding, hand_out, joined, march, returning, stocked }
import ./loans { Tally }
import ./main { play }
import ./stock
import ./stories { Weekend }

with scenarios, test_tabs

// As in "ann Lid 1 2", for one lid broken and two missing.
fn losses_between(person: TestClient, from: Int, to: Int) -> List<Text> {
  person.send(Server.losses.totals(march(from), march(to))).rows
    .map(row => "{row.caterer} {row.part} {row.broken} {row.missing}")
    .sorted()
}

// It's Wednesday 10 March. Ann's A came back in three parts, with a lid broken and a lid missing.
// Bo has had 50 plates today, and broken three.
fn after_a_careless_week() -> Weekend {
  weekend = Weekend.without_ten_lids()
  manager = weekend.manager
  weekend.go_to(8)
  manager.send(weekend.counting(4, broken: 1, to_come: 5, day: 10))
  weekend.go_to(10)
  manager.send(weekend.counting(5))
  plates = book(weekend.bo, "Lunch", [(2, "plates")], 10)
  hand_out(manager, plates)
  manager.send(returning(manager, plates, [Tally { part_id: "plate", back: 50, broken: 3 }]))
  weekend
}

// Five chafing dishes go out today, and all is back but some lids.
fn lose_lids(manager: TestClient, caterer: TestClient, client: Str, tally: Tally) -> Text {
  id = caterer.send(chafers(5, 1, 1, client))
  hand_out(manager, id)
  manager.send(returning(manager, id, [tally], march(2)))
  id
}

test "losses are totaled for the pickups between two days, and a caterer sees only their own" {
  play(() => {
    Weekend { manager, ann, .. } = after_a_careless_week()
    expect losses_between(manager, 5, 10) == ["ann Lid 1 1", "bo Plate 3 0"]
    expect losses_between(manager, 6, 10) == ["bo Plate 3 0"]
    expect losses_between(manager, 5, 9) == ["ann Lid 1 1"]
    expect losses_between(manager, 10, 5).is_empty()
    expect losses_between(ann, 5, 10) == ["ann Lid 1 1"]
    expect anonymous().send(Server.losses.totals()) fails e and e.kind is :signed_out

    bos = manager.send(Server.losses.totals()).rows.first_where(row => row.caterer == "bo")
      else never
    behind_bos = Server.losses.breakdown(bos.caterer_id, "plate")
    expect manager.send(behind_bos).rows.map(row => (row.client, row.broken)) == [("Lunch", 3)]
    expect ann.send(behind_bos).rows.is_empty()
    expect anonymous().send(behind_bos) fails e and e.kind is :signed_out
  })
}

test "a total adds up bookings that are out or returned, and follows what turns up on their pages" {
  play(() => {
    (manager, ann, bo) = (stocked(), joined("ann"), joined("bo"))
    _ = lose_lids(manager, ann, "Back", Tally { part_id: "lid", back: 4, broken: 2 })
    out = lose_lids(manager, ann, "Out", Tally { part_id: "lid", back: 1, broken: 1, to_come: 1 })
    bos = lose_lids(manager, bo, "Golf club", Tally { part_id: "lid", back: 3 })
    expect losses_between(manager, 1, 1) == ["ann Lid 3 4", "bo Lid 0 2"]

    manager.send(finding(manager, out, 2, broken: 1))
    manager.send(finding(manager, bos, 2))
    for step in [counts.Step.found, :repaired, :written_off] {
      manager.send(Server.stock.correct("lid", step, 1))
    }

    expect losses_between(manager, 1, 1) == ["ann Lid 4 2"]
    [total] = ann.send(Server.losses.totals()).rows else panic("she has one")
    behind = ann.send(Server.losses.breakdown(total.caterer_id, "lid")).rows
    expect total.bookings == 2
    expect behind.map(row => (row.client, row.broken, row.missing)).sorted()
      == [("Back", 2, 1), ("Out", 2, 1)]
  })
}

test "the period starts as the twelve months that end today" {
  (today, first) =
    each(("2027-03-10", "2026-03-11"), ("2028-02-29", "2027-03-01"), ("2027-12-31", "2027-01-01"))
  period = Period(none, none, Date.parse(today) else never)
  expect "{period.from}" == first and "{period.to}" == today
}

test "the screen starts with the last twelve months, and each total leads to its bookings" {
  set_time_limit(2m)
  play(() => {
    Weekend { manager, a, .. } = after_a_careless_week()
    tab = manager.open_tab("/desk")
    tab.click("Losses")
    expect tab.value("From") == "2026-03-11" and tab.value("To") == "2027-03-10"
    expect tab.texts(css("tbody td")) == [
      "ann", "Lid", "1", "1", "1 booking",
      "bo", "Plate", "3", "0", "1 booking",
    ]

    tab.type("From", "2027-03-06")
    tab.click("Show")
    expect tab.texts(css("tbody td")) == ["bo", "Plate", "3", "0", "1 booking"]
    tab.click("1 booking: bo, Plate")
    expect tab.texts(css("main > header hgroup > *"))
      == ["Plate: bo", "Bookings picked up from Sat 6 Mar 2027 to Wed 10 Mar 2027"]
    expect tab.texts(css("tbody td")) == ["Lunch", "Wed 10 Mar 2027", "3", "0"]

    tab.click("All losses")
    expect tab.value("From") == "2027-03-06"
    tab.type("To", "2027-03-05")
    tab.click("Show")
    expect tab.is_visible("The first day is after the last.")
    tab.type("From", "2027-03-05")
    for target in ["Show", "1 booking: ann, Lid", "A"] { tab.click(target) }
    expect tab.address() == "/bookings/{a}"
  })
}

test "a caterer's screen has their losses alone, and a visitor is asked to sign in" {
  set_time_limit(2m)
  play(() => {
    tab = after_a_careless_week().ann.open_tab("/")
    for key in ["g", "l"] { tab.press(key) }
    expect tab.texts(css("tbody td")) == ["Lid", "1", "1", "1 booking"]
    expect joined("cy")
      .open_tab("/losses")
      .is_visible("Nothing from those days is broken or missing.")
    expect anonymous().open_tab("/losses").count(css(".sign-in")) == 1
  })
}
