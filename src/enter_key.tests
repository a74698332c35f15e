// Where Enter saves a form, and where it mustn't.
import test_tabs { BrowserTab, css, role }
import server/scenarios { TestClient }
import ./bookings { BookingRow }
import ./catalog { CatalogRow }
import ./helpers { chafers, hand_out, joined, lids_of, page_of, stocked }
import ./main { play }

with scenarios, test_tabs

fn enter(tab: BrowserTab, field: Str, text: Str) {
  tab.type(field, text)
  tab.press("enter")
}

fn booked_by(caterer: TestClient) -> List<Text> {
  caterer.send(Server.bookings.current()).map(row => row.sets)
}

test "Enter in Add a set adds a set or does nothing, for a new booking and for a change" {
  play(() => {
    (_, ann) = (stocked(), joined("ann"))
    tab = ann.open_tab("/bookings")
    tab.click("New booking")
    tab.type("Client", "Okafor wedding")
    for name in ["chafing", "plates", "coffee urns"] { enter(tab, "Add a set", name) }
    expect booked_by(ann).is_empty()
    expect tab.texts(css(".form-lines strong")) == ["Chafing dish", "Plates for 25"]
    expect (tab.value("Add a set"), tab.value("Client")) == ("coffee urns", "Okafor wedding")

    enter(tab, "Add a set", "coffee urn")
    tab.press_in("Add a set", "enter")
    tab.click("Add a set")
    tab.press("enter")
    expect tab.count(css(".form-lines li")) == 3 and booked_by(ann).is_empty()
    tab.click("Book")
    all_three: List<Text> = ["1 × Chafing dish, 1 × Plates for 25, 1 × Coffee urn"]
    expect booked_by(ann) == all_three

    tab.click("Okafor wedding")
    tab.click("Change")
    tab.type("How many of Chafing dish", "2")
    enter(tab, "Add a set", "coffee urns")
    expect booked_by(ann) == all_three
    expect (tab.value("Add a set"), tab.value("How many of Chafing dish")) == ("coffee urns", "2")
  })
}

test "Enter on a name that no part has doesn't put the set on offer" {
  play(() => {
    manager = stocked()
    (before, tab) = (manager.send(Server.catalog.list()), manager.open_tab("/catalog"))
    tab.click("Add a set")
    tab.type("Name", "Sauce warmer")
    tab.type(role(:field, "Category"), "Buffet")
    for name in ["frame", "burners"] { enter(tab, "Add a part", name) }
    expect manager.send(Server.catalog.list()) == before
    expect (tab.value("Add a part"), tab.value("Pieces of Frame")) == ("burners", "1")
  })
}

test "an empty picker highlights nothing until an arrow is pressed" {
  play(() => {
    tab = PickingForm.new_booking.open(stocked())
    tab.click("Add a set")
    for key in ["enter", "down", "down", "enter"] { tab.press(key) }
    expect tab.texts(css(".form-lines strong")) == ["Hot carrier", "Chafing dish"]
  })
}

test "Enter in a count's field saves nothing, and Enter on its button does" {
  play(() => {
    (manager, ann) = (stocked(), joined("ann"))
    id = ann.send(chafers(14, 1, 1))
    hand_out(manager, id)
    (before, tab) = (page_of(ann, id), manager.open_tab("/desk"))
    tab.click("Count in Wedding")
    enter(tab, "Frame broken", "1")
    expect page_of(ann, id) == before and tab.value("Frame broken") == "1"

    tab.type("Lid back", "12")
    tab.press_in("Send to the wash", "enter")
    after = page_of(ann, id)
    expect after.row.status is :returned
    expect after.packing.map(row => (row.part, row.broken, row.missing))
      == [("Frame", 1, 0), ("Water pan", 0, 0), ("Lid", 0, 2), ("Burner", 0, 0)]
  })
}

// A browser sends a form for any of these.
const enter_keys: List<Text> = ["enter", "shift+enter", "ctrl+enter", "alt+enter", "meta+enter"]

// Each form that has a picker, with another of its fields and two things that it can add.
table PickingForm | opener: Str       | picker: Str  | other_field: Str | one: Str      | another: Str {
  new_booking     | "New booking"     | "Add a set"  | "Client"         | "Hot carrier" | "Coffee urn"
  changed_booking | "Change"          | "Add a set"  | "Client"         | "Hot carrier" | "Coffee urn"
  new_set         | "Add a set"       | "Add a part" | "Name"           | "Frame"       | "Tongs"
  changed_set     | "Edit Punch bowl" | "Add a part" | "Name"           | "Frame"       | "Tongs"
}

// It's left ready to save, with `one` added.
fn PickingForm.open(self, manager: TestClient) -> BrowserTab {
  id = manager.send(chafers(1, 2, 2))
  tab = manager.open_tab(match self {
    :new_booking => "/bookings"
    :changed_booking => "/bookings/{id}"
    :new_set | :changed_set => "/catalog"
  })

  tab.click(@opener)
  tab.type(role(:field, @other_field), "Something new")
  if self is :new_set { tab.type(role(:field, "Category"), "Buffet") }
  enter(tab, role(:field, @picker), @one)
  tab
}

test "no Enter in a picker saves its form, whatever it holds, but Enter in another field does" {
  set_time_limit(2m)
  form = each(PickingForm.all)
  play(() => {
    manager = stocked()
    (tab, picker, lines) = (form.open(manager), role(:field, form.picker), css(".form-lines li"))
    (saved, count) = (all_saved(manager), tab.count(lines))
    for key in enter_keys {
      // Nothing is highlighted for any of these. Escape closes the list that the last one opens.
      for typed in ["", "{form.another}s", form.one, form.another] {
        tab.type(picker, typed)
        if tab.is_visible(css("[role=option]")) { tab.press("escape") }
        tab.press(key)
        expect (tab.value(picker), tab.count(lines)) == (typed, count)
      }

      tab.type(picker, form.another)
      tab.press(key)
      expect all_saved(manager) == saved
      if key == "enter" or tab.count(lines) > count { tab.click("Remove {form.another}") }
    }

    // Adding a line may move the focus to its quantity while the key is still down.
    tab.type(picker, form.another)
    tab.key_down("enter")
    tab.key_repeat("enter")
    tab.key_up("enter")
    expect tab.count(lines) == count + 1 and all_saved(manager) == saved

    tab.press_in(role(:field, form.other_field), "enter")
    expect all_saved(manager) != saved
  })
}

fn all_saved(manager: TestClient) -> (List<BookingRow>, List<CatalogRow>) {
  (manager.send(Server.bookings.current()), manager.send(Server.catalog.list()))
}

test "no field of a count saves it, whichever Enter is pressed" {
  set_time_limit(2m)
  play(() => {
    manager = stocked()
    id = manager.send(chafers(14, 1, 1))
    hand_out(manager, id)
    (before, tab) = (page_of(manager, id), manager.open_tab("/bookings/{id}"))
    tab.click("Count the return")
    for (field, text) in [
      ("Lid back", "9"), ("Lid still to come", "4"), ("The rest comes on", "2027-03-03"),
    ] {
      tab.type(field, text)
    }

    fields = ["The rest comes on"] + before.packing.flat_map(row => {
      ["back", "broken", "still to come"].map(column => "{row.part} {column}")
    })

    expect fields.size == tab.count(css("dialog input"))
    typed = fields.map(field => tab.value(field))
    for field in fields {
      for key in enter_keys { tab.press_in(field, key) }
      expect page_of(manager, id) == before
    }

    expect fields.map(field => tab.value(field)) == typed
    tab.press_in("Send to the wash", "space")
    expect lids_of(manager, id) == [14, 4, 9, 0, 1]
  })
}

test "the focus moves to a set that's added to a booking, but not to a part that's added to a set" {
  form = each(PickingForm.all)
  play(() => {
    tab = form.open(stocked())
    expect tab.is_focused(match form {
      :new_booking | :changed_booking => "How many of {form.one}"
      :new_set | :changed_set => "Add a part"
    })
  })
}
