// Whole sets first, and then loose pieces. Ann books before Bo, and today is March 1.
import test_tabs { css }
import server/scenarios { wait }
import ./equipment { Quantity }
import ./helpers { book, hand_out, joined, lose, share_of, short_list, stocked, too_few }
import ./main { play }
import ./stock

with scenarios

test "pans that would have no lids go to a later booking's whole sets" {
  is_in_turn = each(true, false)
  play(() => {
    (manager, ann, bo) = (stocked(), joined("ann"), joined("bo"))
    (a, b) = (book(ann, "A", [(18, "chafer")]), book(bo, "B", [(4, "cold")]))
    lose(manager, 4, ["lid", "water_pan"])
    expect short_list(manager) == ["A: 4 Lid", "A: 4 Water pan"]
    expect too_few(ann, a) == ["14 of 18 Chafing dish"] and too_few(bo, b).is_empty()

    for id in if is_in_turn { [a, b] } else { [b, a] } { hand_out(manager, id) }
    expect share_of(ann, a) == "18 Frame, 14 Water pan, 14 Lid, 36 Burner"
    expect share_of(bo, b) == "4 Water pan, 4 Full pan, 8 Tongs"
  })
}

test "pieces that have gone out aren't shared again" {
  play(() => {
    (manager, ann, bo) = (stocked(), joined("ann"), joined("bo"))
    (a, b) = (book(ann, "A", [(18, "chafer")]), book(bo, "B", [(4, "cold")]))
    lose(manager, 4, ["lid", "water_pan"])
    hand_out(manager, b)
    expect share_of(ann, a) == "18 Frame, 14 Water pan, 14 Lid, 36 Burner"

    manager.send(Server.stock.correct("lid", :bought, 4))
    expect share_of(ann, a) == "18 Frame, 14 Water pan, 18 Lid, 36 Burner"
    expect short_list(manager) == ["A: 4 Water pan"]
    expect too_few(ann, a) == ["14 of 18 Chafing dish"]
  })
}

test "a booking that gets no whole set still gets its loose pieces" {
  play(() => {
    (manager, ann, bo) = (stocked(), joined("ann"), joined("bo"))
    (_, b) = (book(ann, "A", [(18, "chafer")]), book(bo, "B", [(4, "cold")]))
    lose(manager, 4, ["water_pan"])
    expect short_list(manager) == ["B: 4 Water pan"] and too_few(bo, b) == ["0 of 4 Cold display"]
    expect share_of(bo, b) == "0 Water pan, 4 Full pan, 8 Tongs"
  })
}

test "one broken plate doesn't cost a whole crate" {
  play(() => {
    (manager, ann) = (stocked(), joined("ann"))
    a = book(ann, "A", [(16, "plates")])
    manager.send(Server.stock.correct("plate", :broke, 1))
    expect short_list(ann) == ["A: 1 Plate"] and too_few(ann, a) == ["15 of 16 Plates for 25"]
    hand_out(manager, a)
    expect share_of(ann, a) == "399 Plate, 16 Crate"
  })
}

test "a booking's sets are made up in the order that it lists them" {
  plain: (Quantity, Str) = (10, "chafer")
  split: (Quantity, Str) = (8, "split_chafer")
  (items, expected) =
    each(([plain, split], "4 of 8 Split chafing dish"), ([split, plain], "6 of 10 Chafing dish"))
  play(() => {
    (manager, ann) = (stocked(), joined("ann"))
    a = book(ann, "A", items)
    lose(manager, 4, ["lid"])
    expect short_list(ann) == ["A: 4 Lid"] and too_few(ann, a) == [expected]
  })
}

test "a set needs each part through that part's own washing" {
  play(() => {
    (manager, ann, bo) = (stocked(), joined("ann"), joined("bo"))
    (a, _) = (book(ann, "A", [(7, "coffee")], day: 2), book(bo, "B", [(3, "juice")], day: 3))
    lose(manager, 2, ["urn", "tap"])
    expect share_of(ann, a) == "5 Urn, 5 Tap, 7 Drip tray, 7 Burner"
    expect too_few(ann, a) == ["5 of 7 Coffee urn"] and short_list(bo).is_empty()
  })
}

test "the page and the desk name each set that's short, for as long as the booking waits"
    with test_tabs {
  set_time_limit(2m)
  is_collected = each(true, false)
  play(() => {
    (manager, ann) = (stocked(), joined("ann"))
    a = book(ann, "A", [(16, "plates"), (2, "coffee"), (18, "chafer")])
    lose(manager, 4, ["lid", "plate"])
    for tab in [ann.open_tab("/bookings/{a}"), manager.open_tab("/desk")] {
      expect tab.texts(css(".short-sets"))
        == ["Whole sets: 15 of 16 × Plates for 25, 14 of 18 × Chafing dish"]
      tab.close()
    }

    if is_collected { hand_out(manager, a) } else { wait(24h) }
    for tab in [ann.open_tab("/bookings/{a}"), manager.open_tab("/desk")] {
      expect tab.is_visible("A") and tab.count(css(".short-sets")) == 0
    }
  })
}
