// The part that a refusal names. The sample has 18 lids, 22 water pans, 44 burners and 400 plates.
import random
import test_tabs { css }
import server/scenarios
import ./catalog { SetDetails }
import ./equipment { Portion }
import ./helpers { cancel, chafers, change, joined, order_of, stocked, undo }
import ./main { play }
import ./orders
import ./stock

with scenarios, test_tabs

test "an undoing, an order and a change are refused over the lids, and the form lists all three" {
  play(() => {
    (_, ann, bo) = (stocked(), joined("ann"), joined("bo"))
    canceled = ann.send(chafers(14, 5, 6))
    cancel(ann, canceled)
    _ = bo.send(chafers(10, 5, 6))
    refusal = "Lid runs out on Fri 5 Mar: 14 needed, 8 free. Nothing was saved."
    expect undo(ann, canceled) fails e and e.message == refusal

    tab = ann.open_tab("/bookings")
    tab.click("New booking")
    tab.type("Add a set", "chafing")
    tab.press("enter")
    for (field, text) in [
      ("How many of Chafing dish", "14"),
      ("Return", "2027-03-06"),
      ("Pickup", "2027-03-05"),
      ("Client", "Gala"),
    ] {
      tab.type(field, text)
    }

    tab.click("Book")
    expect tab.is_visible(refusal)
    expect tab.texts(css(".verdict p")) == [
      "Water pan runs out on Fri 5 Mar: 14 needed, 12 free.",
      "Lid runs out on Fri 5 Mar: 14 needed, 8 free.",
      "Burner runs out on Fri 5 Mar: 28 needed, 24 free.",
    ]

    eight = ann.send(chafers(8, 5, 6))
    expect change(ann, eight, order_of([(14, "chafer")], 5, 6)) fails e and e.message == refusal
  })
}

test "the scarcest part has the smallest fraction free, and a tie goes by the alphabet" {
  play(() => {
    (_, ann, bo) = (stocked(), joined("ann"), joined("bo"))
    bos = bo.send(Server.orders.book(order_of([(10, "chafer"), (8, "plates")], 5, 6)))
    anns = Server.orders.book(order_of([(10, "plates"), (14, "chafer")], 5, 6))
    expect ann.send(anns) fails e
      and e.message == "Lid runs out on Fri 5 Mar: 14 needed, 8 free. Nothing was saved."

    change(bo, bos, order_of([(10, "chafer"), (12, "plates")], 5, 6))
    expect ann.send(anns) fails e
      and e.message == "Plate runs out on Fri 5 Mar: 250 needed, 100 free. Nothing was saved."

    change(bo, bos, order_of([(18, "chafer"), (16, "plates")], 5, 6))
    expect ann.send(anns) fails e
      and e.message == "Lid runs out on Fri 5 Mar: 14 needed, 0 free. Nothing was saved."
  })
}

// These are in alphabetical order, which isn't that of their bytes.
const part_names: List<Text> = ["apron", "Basket", "Étagère", "fork", "Jug"]

test "whichever parts are lacking, the refusal names the scarcest, and what it offers does fit" {
  set_time_limit(2m)
  seed = each(0..30)
  play(() => {
    (manager, ann) = (stocked(), joined("ann"))
    var dice = random.new(u64(seed)), contents = List<Portion>()
    var least = 12, expected = "", most = 0
    for name in part_names {
      // There's enough of it for `halves` / 2 sets, and six are wanted.
      (per_set, halves) = (2 + 2 * dice.below(3), 4 + dice.below(5))
      free = per_set * halves / 2
      contents.push(Portion {
        part_id: manager.send(Server.stock.add(name, 1, free)),
        count: per_set,
      })

      if halves < least {
        (least, most) = (halves, free / per_set)
        expected =
          "{name} runs out on Fri 5 Mar: {6 * per_set} needed, {free} free. Nothing was saved."
      }
    }

    dice.shuffle(edit contents)
    set_id =
      manager.send(Server.catalog.add(SetDetails { name: "Picnic", category: "Tables", contents }))
    six = order_of([(6, set_id)], 5, 5)
    expect ann.send(Server.orders.book(six)) fails e and e.message == expected
    id = ann.send(Server.orders.book(order_of([(most, set_id)], 5, 5)))
    expect change(ann, id, six) fails e and e.message == expected
  })
}
