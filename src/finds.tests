import test_tabs { becomes_true, css }
import server/scenarios
import ./counts { Counts }
import ./helpers { finding, lids, lids_of, page_of }
import ./main { play }
import ./stock
import ./stories { Weekend }

with scenarios, test_tabs

test "missing lids turn up, but no more than the booking or the stock has missing" {
  play(() => {
    weekend = Weekend()
    Weekend { manager, ann, a, .. } = weekend
    manager.send(weekend.counting(4))
    expect page_of(ann, a).row.status is :returned and lids_of(ann, a) == [14, 0, 4, 0, 10]
    expect weekend.short() == ["B: 8 of 10", "C: 8 of 12", "D: 8 of 12"]

    weekend.go_to(8)
    manager.send(finding(manager, a, 7, broken: 1))
    expect lids_of(ann, a) == [14, 0, 10, 1, 3] and weekend.short().is_empty()
    expect lids(manager) == Counts { owned: 18, shelved: 8, washing: 6, broken: 1, missing: 3 }
    expect page_of(ann, a).history[0].text == "7 × Lid turned up: 6 to the wash, 1 broken"
    expect manager.send(Server.stock.one("lid")).history[..2]
        .map(it => (it.label, it.count, it.booking_id == a))
      == [("Turned up broken", 1, true), ("Found", 6, true)]
    expect manager.send(finding(manager, a, 4)) fails e
      and e.message == "Lid: this booking has only 3 missing."

    manager.send(Server.stock.correct("lid", :written_off, 3))
    expect manager.send(finding(manager, a, 1)) fails e
      and e.message == "Lid: the stock has only 0 missing."
    expect lids_of(ann, a) == [14, 0, 10, 1, 3]
  })
}

test "a find that's refused changes nothing, and nor does one on the part's page change a booking" {
  play(() => {
    weekend = Weekend()
    Weekend { manager, ann, a, b, .. } = weekend
    manager.send(weekend.counting(4, broken: 1, to_come: 7, day: 8))
    before = page_of(ann, a)
    for (step, count) in [(counts.Step.lost, 4), (:found, 2), (:repaired, 1)] {
      manager.send(Server.stock.correct("lid", step, count))
    }

    stock_before = lids(manager)
    for (wrong, reason) in [
      (finding(manager, a, 4), "Lid: this booking has only 3 missing."),
      (finding(manager, a, 0), "Say how many have turned up."),
      (finding(manager, a, 1, broken: 2), "More are broken than have turned up."),
      (finding(manager, a, 1, part_id: "urn"), "That part didn't go out with this booking."),
      (finding(manager, b, 1), "That part didn't go out with this booking."),
    ] {
      expect manager.send(wrong) fails e and e.message == reason
    }

    expect ann.send(finding(manager, a, 1)) fails e and e.kind is :forbidden
    expect page_of(ann, a) == before and lids(manager) == stock_before
  })
}

test "pieces turn up on the page of a booking that's still out, and only once" {
  set_time_limit(2m)
  play(() => {
    weekend = Weekend()
    Weekend { manager, ann, a, .. } = weekend
    tab = manager.open_tab("/bookings/{a}")
    expect not tab.is_visible("Pieces turned up")
    manager.send(weekend.counting(4, to_come: 4, day: 8))
    expect becomes_true(5s, () => tab.is_visible("Pieces turned up"))
    expect not ann.open_tab("/bookings/{a}").is_visible("Pieces turned up")

    tab.click("Pieces turned up")
    expect tab.texts(css("dialog option")) == ["Lid (6 missing)"]
    tab.type("Turned up", "3")
    tab.type("Of those, broken", "1")
    tab.click("Record")
    expect tab.texts(css("tbody td"))[14..21] == ["Lid", "14", "14", "4", "6", "1", "3"]
    expect page_of(ann, a).row.status is :out

    // Another manager records the same lid while the form is open.
    tab.click("Pieces turned up")
    tab.type("Turned up", "1")
    manager.send(finding(manager, a, 1))
    expect becomes_true(5s, () => tab.has_text(css(".history"), "1 × Lid turned up"))
    for _ in 0..2 { tab.click("Record") }
    expect tab.has_text(css("dialog"), "figures have just changed")
    expect lids_of(ann, a) == [14, 4, 7, 1, 2]
  })
}
