// Where Enter saves a form, and where it mustn't.
import test_tabs { BrowserTab, css, role }
import server/scenarios { TestClient }
import ./account { joined }
import ./booking_page { page_of }
import ./bookings
import ./catalog { stocked }
import ./loans { hand_out }
import ./main { play }
import ./orders { chafers }

with scenarios, test_tabs

fn enter(tab: BrowserTab, field: Str, text: Str) {
  tab.type(field, text)
  tab.press("enter")
}

fn booked_by(caterer: TestClient) -> List<Text> {
  caterer.send(Server.bookings.current()).map(row => row.sets)
}

test "Enter in Add a set adds a set or does nothing, for a new booking and for a change" {
  play(() => {
    (_, ann) = (stocked(), joined("ann"))
    tab = ann.open_tab("/bookings")
    tab.click("New booking")
    tab.type("Client", "Okafor wedding")
    for name in ["chafing", "plates", "coffee urns"] { enter(tab, "Add a set", name) }
    expect booked_by(ann).is_empty()
    expect tab.texts(css(".form-lines strong")) == ["Chafing dish", "Plates for 25"]
    expect (tab.value("Add a set"), tab.value("Client")) == ("coffee urns", "Okafor wedding")

    enter(tab, "Add a set", "coffee urn")
    tab.press_in("Add a set", "enter")
    expect tab.count(css(".form-lines li")) == 3 and booked_by(ann).is_empty()
    tab.click("Book")
    all_three: List<Text> = ["1 × Chafing dish, 1 × Plates for 25, 1 × Coffee urn"]
    expect booked_by(ann) == all_three

    tab.click("Okafor wedding")
    tab.click("Change")
    tab.type("How many of Chafing dish", "2")
    enter(tab, "Add a set", "coffee urns")
    expect booked_by(ann) == all_three
    expect (tab.value("Add a set"), tab.value("How many of Chafing dish")) == ("coffee urns", "2")
  })
}

test "Enter on a name that no part has doesn't put the set on offer" {
  play(() => {
    manager = stocked()
    (before, tab) = (manager.send(Server.catalog.list()), manager.open_tab("/catalog"))
    tab.click("Add a set")
    tab.type("Name", "Sauce warmer")
    tab.type(role(:field, "Category"), "Buffet")
    for name in ["frame", "burners"] { enter(tab, "Add a part", name) }
    expect manager.send(Server.catalog.list()) == before
    expect (tab.value("Add a part"), tab.value("Pieces of Frame")) == ("burners", "1")
  })
}

test "Enter in a count's field saves nothing, and Enter on its button does" {
  play(() => {
    (manager, ann) = (stocked(), joined("ann"))
    id = ann.send(chafers(14, 1, 1))
    hand_out(manager, id)
    (before, tab) = (page_of(ann, id), manager.open_tab("/desk"))
    tab.click("Count in Wedding")
    enter(tab, "Frame broken", "1")
    expect page_of(ann, id) == before and tab.value("Frame broken") == "1"

    tab.type("Lid back", "12")
    tab.press_in("Send to the wash", "enter")
    after = page_of(ann, id)
    expect after.row.status is :returned
    expect after.packing.map(row => (row.part, row.broken, row.missing))
      == [("Frame", 1, 0), ("Water pan", 0, 0), ("Lid", 0, 2), ("Burner", 0, 0)]
  })
}
