import test_tabs { css, role }
import server/scenarios
import ./equipment { Portion }
import ./helpers { signed_in, stocked }
import ./main { play }
import ./sample

with scenarios

test "the manager loads the sample, adds a set, and then edits it" with test_tabs {
  play(() => {
    tab = signed_in("admin").open_tab("/catalog")
    tab.click("Load a sample catalog")
    expect tab.is_visible("1 × Frame, 1 × Water pan, 1 × Lid, 2 × Burner")

    tab.click("Add a set")
    tab.type("Name", "Sauce warmer")
    tab.type(role(:field, "Category"), "Buffet")
    for part in ["soup", "burn"] {
      tab.type("Add a part", part)
      tab.press("enter")
    }

    tab.type("Pieces of Burner", "3")
    tab.click("Save")
    expect tab.is_visible("1 × Soup pot, 3 × Burner")

    tab.click("Edit Sauce warmer")
    tab.click("Remove Soup pot")
    tab.click("Save")
    expect tab.count(css("td", text: "3 × Burner")) == 1
  })
}

test "a set needs a name of its own, and parts that exist" {
  play(() => {
    manager = stocked()
    lid = Portion { part_id: "lid", count: 1 }
    twin = SetDetails { name: "chafing DISH", category: "Buffet", contents: [lid] }
    expect manager.send(Server.catalog.add(twin)) fails e
      and e.message == "There's already a set called Chafing dish."

    unknown = SetDetails { ..twin, name: "Wok", contents: [Portion { part_id: "wok", count: 1 }] }
    expect manager.send(Server.catalog.add(unknown)) fails e
      and e.message == "There's no such part."
  })
}

test "the sample isn't loaded over a storeroom that has stock" {
  play(() => {
    expect stocked().send(Server.sample.load()) fails e and e.kind is :invalid
  })
}
