import test_tabs { BrowserTab, becomes_true, css, wait }
import server/scenarios { TestClient }
import ./helpers { cell_at, chafers, hand_out, joined, lose, stocked, week_of }
import ./main { play }
import ./stock

with scenarios, test_tabs

// Opens the form from Saturday's cell, and fills it in.
fn asking_for_chafers(caterer: TestClient, quantity: Int) -> BrowserTab {
  tab = caterer.open_tab("/")
  tab.click(cell_at("chafer", "2027-03-06"))
  tab.click("Book the selection")
  tab.type("How many of Chafing dish", "{quantity}")
  tab.type("Client", "Okafor wedding")
  tab
}

test "a caterer books a block of the grid from the keyboard" {
  play(() => {
    (_, tab) = (stocked(), joined("ann").open_tab("/"))
    tab.click(cell_at("chafer", "2027-03-02"))
    for key in ["shift+right", "shift+down", "enter"] { tab.press(key) }
    expect (tab.value("Pickup"), tab.value("Return")) == ("2027-03-02", "2027-03-03")

    tab.type("How many of Chafing dish", "10")
    tab.type("How many of Cold display", "13")
    expect tab.texts(css(".form-lines small"))
      == ["Up to 9, limited by Water pan", "Up to 12, limited by Water pan"]
    expect tab.texts(css(".verdict")) == ["Water pan runs out on Tue 2 Mar: 23 needed, 22 free."]

    tab.type("How many of Cold display", "7")
    expect tab.texts(css(".verdict")) == ["Every part is free from pickup through washing."]
    tab.click("Book")
    expect tab.is_visible("Name the client, in up to 80 characters.")
    tab.type("Client", "Okafor wedding")
    tab.press("enter")
    expect week_of(tab, "chafer")[..4] == ["18 Lid", "5 Water pan", "5 Water pan", "18 Lid"]
  })
}

test "of two who both see enough, the slower is told what ran out, and keeps their form" {
  set_time_limit(2m)
  play(() => {
    _ = stocked()
    (ann, bo) = (asking_for_chafers(joined("ann"), 12), asking_for_chafers(joined("bo"), 10))
    bo.set_network(:late_request(2s))
    bo.click("Book")
    ann.click("Book")
    expect becomes_true(
      10s,
      () => bo.is_visible("Lid runs out on Sat 6 Mar: 10 needed, 6 free. Nothing was saved."),
    )
    expect bo.value("Client") == "Okafor wedding" and week_of(ann, "chafer")[5] == "6 Lid"
  })
}

test "a form that was canceled doesn't leak into the next booking" {
  play(() => {
    (_, tab) = (stocked(), asking_for_chafers(joined("ann"), 4))
    tab.type("Return", "2027-03-08")
    tab.click("Cancel")
    tab.double_click(cell_at("coffee", "2027-03-02"))
    expect tab.texts(css(".form-lines strong")) == ["Coffee urn"]
    expect (tab.value("Return"), tab.value("Client")) == ("2027-03-02", "")
    expect tab.is_focused("How many of Coffee urn")

    tab.click("Remove Coffee urn")
    tab.type("Client", "Rotary")
    tab.click("Book")
    expect tab.has_text(css("dialog"), "Choose from 1 to 40 different sets.")
  })
}

test "a booking whose reply is lost is made once" {
  play(() => {
    (_, tab) = (stocked(), asking_for_chafers(joined("ann"), 4))
    tab.set_network(:lost_reply(1))
    tab.click("Book")
    wait(20s)
    expect week_of(tab, "chafer")[5] == "14 Lid" and not tab.is_visible("Client")
  })
}

test "a caterer is offered only their own clients" {
  play(() => {
    (_, ann, bo) = (stocked(), joined("ann"), joined("bo"))
    for client in ["Rotary", "Museum", "Rotary"] { _ = ann.send(chafers(1, 6, 6, client)) }
    _ = bo.send(chafers(1, 6, 6, "Golf club"))
    expect ann.send(Server.quotes.choices()).clients == ["Museum", "Rotary"]
  })
}

test "a short booking's form says how many sets there are, and isn't green until it's cut to that" {
  play(() => {
    (manager, ann, bo) = (stocked(), joined("ann"), joined("bo"))
    (_, id) = (ann.send(chafers(10, 6, 6)), bo.send(chafers(8, 6, 6)))
    manager.send(Server.stock.correct("lid", :lost, 3))
    tab = bo.open_tab("/bookings/{id}")
    tab.click("Change")
    tab.type("How many of Chafing dish", "7")
    expect tab.texts(css(".form-lines small")) == ["Up to 5, limited by Lid"]
    expect tab.has_text(css(".verdict.warning"), "Lid runs out on Sat 6 Mar: 7 needed, 5 free.")
    tab.type("How many of Chafing dish", "5")
    expect tab.count(css(".verdict.success")) == 1
  })
}

test "the manager is told if an overdue loan's new day runs into another booking" {
  play(() => {
    (manager, ann, bo) = (stocked(), joined("ann"), joined("bo"))
    (late, _) = (ann.send(chafers(12, 1, 1)), bo.send(chafers(10, 4, 4)))
    hand_out(manager, late)
    wait(24h)
    tab = manager.open_tab("/bookings/{late}")
    tab.click("Change")
    tab.type("Return", "2027-03-05")
    expect tab.has_text(css(".verdict.warning"), "Lid runs out on Thu 4 Mar: 12 needed, 8 free.")
    tab.type("Return", "2027-03-03")
    expect tab.count(css(".verdict.success")) == 1
  })
}

test "a short booking's form is red for more than it has, and yellow for what it may keep" {
  play(() => {
    (manager, ann, bo) = (stocked(), joined("ann"), joined("bo"))
    (_, id) = (ann.send(chafers(10, 6, 6)), bo.send(chafers(8, 6, 6)))
    lose(manager, 3, ["lid"])
    tab = bo.open_tab("/bookings/{id}")
    tab.click("Change")
    for (typed, tone, verdict) in [
      ("9", "danger", "Lid runs out on Sat 6 Mar: 9 needed, 8 free."),
      ("8", "warning", "Lid runs out on Sat 6 Mar: 8 needed, 5 free."),
      ("5", "success", "Every part is free from pickup through washing."),
    ] {
      tab.type("How many of Chafing dish", typed)
      expect tab.texts(css(".verdict.{tone} p:last-child")) == [verdict]
      expect tab.texts(css(".form-lines small")) == ["Up to 5, limited by Lid"]
    }
  })
}
