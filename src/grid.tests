import test_tabs { BrowserTab, becomes_true, css, open_blank_tab }
import server/scenarios
import ./helpers { cell_at, chafers, joined, lose, order_of, sign_in_by_form, stocked, week_of }
import ./main { play }
import ./orders

with scenarios, test_tabs

test "each cell shows the complete sets and the scarcest part, and follows others' bookings" {
  play(() => {
    (_, ann, tab) = (stocked(), joined("ann"), joined("bo").open_tab("/"))
    expect week_of(tab, "chafer").all(text => text == "18 Lid")

    // These take 10 of the 22 water pans, and 5 of the 7 urns, which need two days to wash.
    _ = ann.send(Server.orders.book(order_of([(10, "cold"), (5, "coffee")], 3, 4)))
    _ = ann.send(chafers(3, 4, 5))
    expect becomes_true(5s, () => tab.has_text(cell_at("chafer", "2027-03-05"), "15"))
    expect week_of(tab, "chafer")
      == ["18 Lid", "18 Lid", "12 Water pan", "9 Water pan", "15 Lid", "18 Lid", "18 Lid"]
    expect week_of(tab, "coffee") == ["7 Urn", "2 Urn", "2 Urn", "2 Urn", "2 Urn", "7 Urn", "7 Urn"]
    expect week_of(tab, "juice")[..2] == ["6 Glass tank", "5 Tap"]
    expect week_of(tab, "soup")[0] == "4 Soup pot"
  })
}

test "selecting a run of days shows what can be booked for all of them, part by part" {
  play(() => {
    (_, ann) = (stocked(), joined("ann"))
    _ = ann.send(Server.orders.book(order_of([(10, "cold")], 3, 3)))
    _ = ann.send(chafers(3, 4, 4))
    tab = ann.open_tab("/")
    tab.drag(cell_at("chafer", "2027-03-02"), cell_at("chafer", "2027-03-04"))

    expect tab.texts(css(".selection hgroup > *"))
      == ["Chafing dish: 12 free", "Tue 2 Mar to Thu 4 Mar"]
    expect tab.texts(css(".selection dt"))
      == ["1 × Frame", "1 × Water pan", "1 × Lid", "2 × Burner"]
    expect tab.texts(css(".selection dd")) == ["21 free", "12 free", "15 free", "38 free"]
    expect tab.texts(css(".scarcest dt")) == ["1 × Water pan"]
  })
}

test "the grid moves a week at a time, and never into the past" {
  play(() => {
    tab = stocked().open_tab("/?from=2020-01-01")
    expect tab.is_visible("Mon 1 Mar to Sun 14 Mar 2027") and tab.is_disabled("Earlier week")
    tab.click("Later week")
    expect tab.is_visible("Mon 8 Mar to Sun 21 Mar 2027") and tab.is_visible("Sun 21")
    tab.click("Today")
    expect tab.is_visible("Mon 1 Mar to Sun 14 Mar 2027")
  })
}

test "the date box has a label, and the colors a key, on a screen of any width" {
  set_time_limit(2m)
  width = each(320, 390, 1280)
  play(() => {
    tab = stocked().open_tab("/")
    tab.resize(width, 800)
    expect tab.texts(css(".week-buttons label")) == ["Go to"]
    expect tab.texts(css(".legend .badge"))
      == ["3 or fewer", "None left", "More booked than there is"]
    for box in tab.bounding_boxes(css(".week-buttons input, .legend .badge")) {
      expect box.width > 0.0 and box.x + box.width <= F64(width)
    }

    tab.type("Go to", "2027-04-05")
    expect tab.is_visible("Mon 5 Apr to Sun 18 Apr 2027")
  })
}

test "on a phone, the grid has half of the height under a shortage notice of any length" {
  set_time_limit(2m)
  (client, lost) =
    each(("Gala", ["lid"][..]), ("W".repeat(80), ["frame", "water_pan", "lid", "burner"][..]))
  play(() => {
    (manager, ann) = (stocked(), joined("ann"))
    _ = (ann.send(chafers(14, 5, 6, client)), ann.send(chafers(4, 6, 6)))
    lose(manager, 17, lost)

    // A touch screen gets larger controls.
    for (name, has_touch) in [("ann", false), ("admin", true)] {
      tab = open_blank_tab("{name}'s phone")
      if has_touch { tab.add_touch_screen() }
      tab.visit("/")
      tab.resize(390, 800)
      sign_in_by_form(tab, name, "a-password")
      expect tab.is_visible("2 bookings are short in all.")
      expect height_of_grid(tab) >= 400.0
      tab.click(cell_at("chafer", "2027-03-02"))
      expect tab.is_visible("Book the selection") and height_of_grid(tab) >= 400.0
    }
  })
}

// This leaves out what the bar at the bottom covers.
fn height_of_grid(tab: BrowserTab) -> F64 {
  (box, bar) = (tab.bounding_box(css(".pin-first")), tab.bounding_box(css(".selection")))
  min(box.y + box.height, bar.y) - box.y
}

test "the shortcuts move the grid, start a booking, and go only where the person may" {
  play(() => {
    (_, tab) = (stocked(), joined("ann").open_tab("/"))
    for key in ["]", "]", "["] { tab.press(key) }
    expect tab.is_visible("Mon 8 Mar to Sun 21 Mar 2027")
    for key in ["g", "b", "g", "d"] { tab.press(key) }
    expect tab.address() == "/bookings"
    tab.press("?")
    expect tab.is_visible("Make a booking") and not tab.is_visible("Go to the desk")
    for key in ["escape", "n"] { tab.press(key) }
    expect tab.value("Pickup") == "2027-03-01"
  })
}

test "an empty catalog is explained" {
  play(() => {
    expect joined("ann").open_tab("/").is_visible("There's nothing to book yet")
  })
}

test "the shortcut for an earlier week works at the far end of the calendar" {
  play(() => {
    tab = stocked().open_tab("/?from=2031-01-01")
    expect tab.is_visible("Thu 1 Mar to Wed 14 Mar 2029")
    tab.press("[")
    expect tab.is_visible("Thu 22 Feb to Wed 7 Mar 2029")
  })
}

test "the keys for a week do what the buttons do, wherever the grid starts" {
  set_time_limit(2m)
  from = each("", "2020-01-01", "2027-03-04", "2029-02-27", "2029-03-01", "9999-12-31", "soon")
  play(() => {
    manager = stocked()
    (keys, buttons) = (manager.open_tab("/?from={from}"), manager.open_tab("/?from={from}"))
    for key in ["]", "]", "[", "["] {
      keys.press(key)
      buttons.click(if key == "]" { "Later week" } else { "Earlier week" })
      expect keys.texts(css("main > header p")) == buttons.texts(css("main > header p"))
    }
  })
}
