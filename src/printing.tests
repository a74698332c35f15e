// What an open dialog puts on paper. Text that's only covered up would still be in a PDF, so it
// counts here too. test/printed_handover.py reads a real one.
import test_tabs { BrowserTab, css, wait }
import server/scenarios
import ./helpers { chafers, hand_out, id_of, joined, march, returning, stocked }
import ./loans { Tally }
import ./main { play }
import ./people

with scenarios, test_tabs

fn check_prints_only(tab: BrowserTab, dialog: Str) {
  tab.set_printing(true)
  expect tab.texts(css("body")) == tab.texts(dialog)

  // What's merely invisible would leave blank sheets.
  expect tab.bounding_box(css("html")).height <= tab.bounding_box(dialog).height + 1.0
  tab.set_printing(false)
}

test "each dialog prints itself, and nothing of the screen behind it" {
  set_time_limit(2m)
  play(() => {
    (manager, ann, bo) = (stocked(), joined("ann"), joined("bo"))
    (waiting, lent) = (ann.send(chafers(4, 1, 1, "Okafor")), bo.send(chafers(3, 1, 1, "Rotary")))
    hand_out(manager, lent)
    manager.send(
      returning(manager, lent, [Tally { part_id: "lid", back: 1, to_come: 1 }], march(2))
    )
    for day in 2..7 { _ = bo.send(chafers(1, day, day, "Golf club")) }

    tab = manager.open_tab("/")
    for (address, button) in [
      ("/desk", "Hand over Okafor"),
      ("/desk", "Count in Rotary"),
      ("/bookings/{waiting}", "Hand over"),
      ("/bookings/{waiting}", "Change"),
      ("/bookings/{waiting}", "Cancel booking"),
      ("/bookings/{lent}", "Count the return"),
      ("/bookings/{lent}", "Pieces turned up"),
      ("/bookings", "New booking"),
      ("/stock", "Add a part"),
      ("/catalog", "Add a set"),
    ] {
      tab.visit(address)
      tab.click(button)
      check_prints_only(tab, css("dialog"))
    }
  })
}

test "a handover prints alone, even if a new booking was begun while it loaded" {
  play(() => {
    (manager, ann) = (stocked(), joined("ann"))
    _ = ann.send(chafers(4, 1, 1, "Okafor"))
    tab = manager.open_tab("/desk")
    tab.set_network(:offline)
    tab.click("Hand over Okafor")
    tab.press("n")
    tab.set_network(:ok)
    wait(10s)
    expect tab.count(css("dialog")) == 2
    check_prints_only(tab, css(".loan-dialog"))
  })
}

test "once the session has ended, a handover that was open isn't printed" {
  play(() => {
    (manager, ann, di) = (stocked(), joined("ann"), joined("di", :manager))
    _ = ann.send(chafers(4, 1, 1, "Okafor"))
    tab = di.open_tab("/desk")
    tab.click("Hand over Okafor")
    manager.send(Server.people.set_disabled(id_of(manager, "di"), true))
    wait(1m)
    check_prints_only(tab, css(".sign-in-again"))
    expect not tab.title().contains("Okafor")
  })
}
