import test_tabs { css }
import server/scenarios
import ./helpers { chafers, hand_out, signed_in, stocked }
import ./main { play }

with scenarios

test "the manager adds a part, and its pieces start on the shelf" with test_tabs {
  play(() => {
    tab = signed_in("admin").open_tab("/stock")
    tab.click("Add a part")
    tab.type("Name", "Lid")
    tab.type("Pieces owned", "12")
    tab.click("Add")
    expect tab.texts(css("tbody td")) == ["Lid", "Overnight", "12", "12", "0", "0", "0", "0", ""]
  })
}

test "two parts can't share a name, however it's spelled" {
  play(() => {
    manager = signed_in("admin")
    _ = manager.send(Server.stock.add("Lid", 1, 12))
    expect manager.send(Server.stock.add(" LID", 1, 3)) fails e
      and e.message == "There's already a part called Lid."
  })
}

test "a correction can't take more than there is, or stand in for a loan or a wash" {
  play(() => {
    manager = signed_in("admin")
    lid = manager.send(Server.stock.add("Lid", 1, 12))
    manager.send(Server.stock.correct(lid, :broke, 3))
    manager.send(Server.stock.correct(lid, :scrapped, 1))
    expect manager.send(Server.stock.correct(lid, :repaired, 3)) fails e
      and e.message == "Lid has only 2 counted as broken."
    expect manager.send(Server.stock.correct(lid, :bought, 999_990)) fails e
      and e.message.contains("a million")
    for step in [Step.handed_over, :returned, :not_returned, :washed, :found_broken] {
      expect manager.send(Server.stock.correct(lid, step, 1)) fails e
        and e.message.starts_with("That's recorded by")
    }

    expect manager.send(Server.stock.list())[0].counts
      == Counts { owned: 11, shelved: 9, broken: 2 }
  })
}

test "a part's page records what happened to its pieces, and shows where they are" with test_tabs {
  play(() => {
    manager = signed_in("admin")
    tab = manager.open_tab("/stock/{manager.send(Server.stock.add("Lid", 1, 12))}")
    for (step, count) in [("lost", "5"), ("found", "2"), ("broke", "1")] {
      tab.type("What happened", step)
      tab.type("How many", count)
      tab.click("Record")
    }

    expect tab.texts(css(".places dt"))
      == ["Owned", "Shelved", "Out", "Washing", "Broken", "Missing"]
    expect tab.texts(css(".places dd")) == ["12", "6", "0", "2", "1", "3"]
    expect tab.texts(css(".history strong"))
      == ["Broken in the storeroom: 1", "Found: 2", "Missing from the shelf: 5", "Bought: 12"]

    tab.type("Days to wash", "3")
    tab.click("Save")
    expect manager.send(Server.stock.list())[0].wash_days == 3
  })
}

test "the stock table and its bar show a part's pieces in all five places" with test_tabs {
  play(() => {
    manager = stocked()
    hand_out(manager, manager.send(chafers(4, 1, 1)))
    for (step, count) in [(Step.lost, 5), (:found, 3), (:broke, 1)] {
      manager.send(Server.stock.correct("lid", step, count))
    }

    tab = manager.open_tab("/stock")
    tab.type("Search", "lid")
    expect tab.texts(css("tbody td"))[..8] == ["Lid", "Overnight", "18", "8", "4", "3", "1", "2"]
    piece_width = tab.bounding_box(css(".counts-bar")).width / 18.0
    drawn = ["shelved", "out", "washing", "broken", "missing"].map(
      place => (tab.bounding_box(css(".place-{place}")).width / piece_width).round()
    )
    expect drawn == [8.0, 4.0, 3.0, 1.0, 2.0]
  })
}

test "a part's page lists its latest 50 moves" with test_tabs {
  play(() => {
    manager = stocked()
    for count in 1..=60 { manager.send(Server.stock.correct("lid", :bought, count)) }
    expect manager.open_tab("/stock/lid").texts(css(".history strong"))
      == List.filled_by(50, i => "Bought: {60 - i}")
  })
}
