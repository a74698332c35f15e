import test_tabs { css }
import server/scenarios
import ./account { signed_in }
import ./main { play }

with scenarios

test "the manager adds a part, and its pieces start on the shelf" with test_tabs {
  play(() => {
    tab = signed_in("admin").open_tab("/stock")
    tab.click("Add a part")
    tab.type("Name", "Lid")
    tab.type("Pieces owned", "12")
    tab.click("Add")
    expect tab.texts(css("tbody td")) == ["Lid", "Overnight", "12", "12", "0", "0", "0", "0", ""]
  })
}

test "two parts can't share a name, however it's spelled" {
  play(() => {
    manager = signed_in("admin")
    _ = manager.send(Server.stock.add("Lid", 1, 12))
    expect manager.send(Server.stock.add(" LID", 1, 3)) fails e
      and e.message == "There's already a part called Lid."
  })
}
