// The navigation bar, which is at the bottom on a phone.
import test_tabs { css }
import server/scenarios
import ./account { joined }
import ./catalog { stocked }
import ./main { play }
import ./orders { chafers }

with scenarios, test_tabs

test "Availability opens the grid from each screen, on a phone too" {
  set_time_limit(2m)
  (width, is_manager) = (each(1280, 390), each(false, true))
  play(() => {
    (manager, ann) = (stocked(), joined("ann"))
    var addresses: List<Text> = ["/bookings", "/losses", "/bookings/{ann.send(chafers(1, 2, 2))}"]
    if is_manager { addresses += ["/desk", "/stock", "/catalog", "/people"] }
    tab = (if is_manager { manager } else { ann }).open_tab("/account")
    tab.resize(width, 800)
    for address in addresses {
      tab.visit(address)
      tab.click(css("nav a", text: "Availability"))
      expect tab.address() == "/" and tab.is_visible(css(".availability table"))
      expect tab.texts(css("nav [aria-current=page]")) == ["Availability"]
    }
  })
}
