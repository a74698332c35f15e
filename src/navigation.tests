// The links between screens. The navigation bar is at the bottom on a phone.
import test_tabs { css }
import server/scenarios
import ./helpers { chafers, hand_out, id_of, joined, lose, returning, stocked }
import ./loans { Tally }
import ./main { play }
import ./stories { Weekend }

with scenarios, test_tabs

test "Availability opens the grid from each screen, on a phone too" {
  set_time_limit(2m)
  (width, is_manager) = (each(1280, 390), each(false, true))
  play(() => {
    (manager, ann) = (stocked(), joined("ann"))
    var addresses: List<Text> = ["/bookings", "/losses", "/bookings/{ann.send(chafers(1, 2, 2))}"]
    if is_manager { addresses += ["/desk", "/stock", "/catalog", "/people"] }
    tab = (if is_manager { manager } else { ann }).open_tab("/account")
    tab.resize(width, 800)
    for address in addresses {
      tab.visit(address)
      tab.click(css(".shell > header nav a", text: "Availability"))
      expect tab.address() == "/" and tab.is_visible(css(".availability table"))
      expect tab.texts(css(".shell > header nav [aria-current=page]")) == ["Availability"]
    }
  })
}

test "every link has an address, and each of the bar's opens the screen that it names" {
  set_time_limit(5m)
  is_manager = each(false, true)
  play(() => {
    // There's a loss and a shortage, so that every kind of link is drawn.
    (manager, ann) = (stocked(), joined("ann"))
    lent = ann.send(chafers(2, 1, 1, "Rotary"))
    hand_out(manager, lent)
    manager.send(returning(manager, lent, [Tally { part_id: "lid", back: 1 }]))
    (_, short) = (ann.send(chafers(9, 5, 5, "Okafor")), ann.send(chafers(8, 5, 5, "Museum")))
    lose(manager, 3, ["lid"])

    var addresses: List<Text> = [
      "/",
      "/account",
      "/bookings",
      "/bookings/{short}",
      "/losses",
      "/losses/{id_of(manager, "ann")}/lid",
    ]
    if is_manager {
      addresses += ["/desk", "/stock", "/stock/lid", "/catalog", "/people"]
    }

    tab = (if is_manager { manager } else { ann }).open_tab("/")
    for address in addresses {
      tab.visit(address)
      expect tab.count(css(".shell > header nav a")) > 0
        and tab.texts(css("a:not([href^='/'])")).is_empty()
    }

    for section in tab.texts(css(".shell > header nav a")) {
      tab.click(css(".shell > header nav a", text: section))
      expect tab.texts(css(".shell > header nav [aria-current=page]")) == [section]
        and tab.title() == section
    }
  })
}

test "a caterer can't open the manager's screens" {
  play(() => {
    (_, tab) = (stocked(), joined("ann").open_tab("/account"))
    expect tab.texts(css("nav a")) == ["Availability", "Bookings", "Losses"]
    for address in ["/desk", "/stock", "/stock/lid", "/catalog", "/people"] {
      tab.visit(address)
      expect tab.is_visible("Back to the storeroom")
    }
  })
}

test "the manager's seven sections fit a screen of any width" {
  set_time_limit(2m)
  play(() => {
    weekend = Weekend()
    tab = weekend.manager.open_tab("/bookings/{weekend.a}")
    tab.click("Count the return")
    for width in [320, 769, 1152] {
      tab.resize(width, 800)
      expect tab.count(css(".shell nav a")) == 7
      for box in tab.bounding_boxes(css(".shell > header :is(a, button)")) {
        expect box.x + box.width <= F64(width)
      }
    }
  })
}
