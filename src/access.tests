import calls { Edit, Seen }
import server/access_test { Customer }
import server/scenarios { TestClient, anonymous }
import server/two_worlds
import ./bookings
import ./helpers {
  cancel, chafers, change, finding, hand_out, id_of, joined, lose, order_of, page_of, returning,
  short_list, signed_in, stocked, undo, undoing,
}
import ./loans { Tally }
import ./losses
import ./main { play }
import ./order { Order }
import ./orders
import ./people
import ./quotes
import ./shortages
import ./stock

// This fails if a caterer can see or change what's another's, or use what's only for a manager. It
// finds each export by itself.
test "each route keeps users apart" with scenarios {
  set_time_limit(5m)
  access_test.run(play_stocked, set_up_users, [
    :shared("/_calls/account/join"),
    :shared("/_calls/reset/*"),

    // How much is left is everyone's business. The tests below show that these tell no more.
    :shared_reply("/_calls/grid/show"),
    :shared_reply("/_calls/quotes/quote"),
  ])
}

// The test above lets a `:shared` route send anything. This one plays a scene twice, changing only
// a secret, and fails if any route then sends an outsider something different.
test "only a manager can tell what a caterer's email address is" with scenarios {
  set_time_limit(5m)
  two_worlds.run(play, worlds => {
    (admin, bo) = (stocked(), joined("bo"))
    _ = bo.send(chafers(1, 6, 6))
    _ = worlds.secretly_either(
      owner: admin,
      outsiders: [bo, anonymous()],
      () => admin.post_call(Server.people.invite("Ann", "ann@example.com", :caterer)),
      () => admin.post_call(Server.people.invite("Ann", "amy@example.com", :caterer)),
    )
  })
}

test "a caterer can't tell who another's client is, even when they're refused over it"
    with scenarios {
  set_time_limit(5m)
  two_worlds.run(play, worlds => {
    (_, ann, bo) = (stocked(), joined("ann"), joined("bo"))
    _ = worlds.secretly_either(
      owner: ann,
      outsiders: [bo, anonymous()],
      () => ann.post_call(chafers(15, 6, 6, "Okafor wedding")),
      () => ann.post_call(chafers(15, 6, 6, "Rotary lunch")),
    )

    _ = bo.send(chafers(2, 6, 6, "Golf club"))
    expect bo.send(chafers(2, 6, 6, "Golf club")) fails e and e.kind is :invalid
  })
}

test "a caterer can't tell what another's note says, whether it's new or changed" with scenarios {
  set_time_limit(5m)
  is_new = each(true, false)
  two_worlds.run(play, worlds => {
    (manager, ann, bo) = (stocked(), joined("ann"), joined("bo"))
    (golf, plain) = (bo.send(chafers(3, 6, 6, "Golf club")), order_of([(15, "chafer")], 6, 6))
    (first, second) =
      (Order { ..plain, note: "Gate code 4711" }, Order { ..plain, note: "Pays late" })
    if is_new {
      _ = worlds.secretly_either(
        owner: ann,
        outsiders: [bo, anonymous()],
        () => ann.post_call(Server.orders.book(first)),
        () => ann.post_call(Server.orders.book(plain)),
      )
    } else {
      id = ann.send(Server.orders.book(plain))
      _ = worlds.secretly_either(
        owner: ann,
        outsiders: [bo, anonymous()],
        () => ann.post_call(Server.orders.change(id, Edit.of(plain, first))),
        () => ann.post_call(Server.orders.change(id, Edit.of(plain, second))),
      )
    }

    lose_to_the_other_booking(manager, bo, golf)
  })
}

test "a caterer can't tell which of the others made a booking, even when it leaves them short"
    with scenarios {
  set_time_limit(5m)
  two_worlds.run(play, worlds => {
    (manager, ann, bo, cy) = (stocked(), joined("ann"), joined("bo"), joined("cy"))
    golf = bo.send(chafers(3, 6, 6, "Golf club"))
    _ = worlds.secretly_either(
      owner: manager,
      outsiders: [bo, anonymous()],
      () => ann.post_call(chafers(15, 6, 6)),
      () => cy.post_call(chafers(15, 6, 6)),
    )

    lose_to_the_other_booking(manager, bo, golf)
  })
}

// Either way, the grid has two lids fewer.
test "a caterer can't tell whether another broke pieces or lost them" with scenarios {
  set_time_limit(5m)
  two_worlds.run(play, worlds => {
    (manager, ann, bo) = (stocked(), joined("ann"), joined("bo"))
    (ann_id, lent) = (id_of(manager, "ann"), ann.send(chafers(5, 1, 1)))
    hand_out(manager, lent)
    _ = worlds.secretly_either(
      owner: manager,
      outsiders: [bo, anonymous()],
      () => manager.post_call(returning(manager, lent, [
        Tally { part_id: "lid", back: 5, broken: 2 },
      ])),
      () => manager.post_call(returning(manager, lent, [Tally { part_id: "lid", back: 3 }])),
    )

    _ = (bo.send(Server.losses.totals()), bo.send(Server.losses.breakdown(ann_id, "lid")))
  })
}

// Bo has three of Saturday's lids, and one other booking has the rest. This is each way in which
// that booking can affect him.
fn lose_to_the_other_booking(manager: TestClient, bo: TestClient, golf: Str) {
  more = order_of([(4, "chafer")], 6, 6, "Golf club")
  expect bo.send(Server.orders.book(more)) fails e and e.message.contains("0 free")
  expect change(bo, golf, more) fails e and e.message.contains("3 free")
  expect bo.send(Server.quotes.quote(more.terms, golf))?.problems.size == 1

  other = manager.send(Server.bookings.current()).first_where(row => row.id != golf)?.id else never
  expect page_of(bo, other) fails e and e.kind is :not_found
  manager.send(Server.stock.correct("lid", :lost, 2))
  outcome = manager.send(Server.shortages.if_served_first(other))
  manager.send(Server.shortages.serve_first(Seen.of(outcome)))
  expect short_list(bo) == ["Golf club: 2 Lid"]

  expect bo.send(undoing(manager, other)) fails e and e.kind is :not_found
  cancel(bo, golf)
  expect undo(bo, golf) fails e and e.message.contains("3 needed, 1 free")
  manager.send(Server.stock.correct("lid", :found, 2))
  undo(bo, golf)
  lose(manager, 2, ["lid"])
}

// The access test sends each booking many times over, so there has to be enough for them all.
fn play_stocked(scene: fn()) {
  play(() => {
    manager = stocked()
    for part in ["frame", "water_pan", "lid", "burner"] {
      manager.send(Server.stock.correct(part, :bought, 100_000))
    }

    scene()
  })
}

// Even a reply that has nobody's own data in it, such as the grid, isn't for a visitor.
const members_only: Text =
  "/_calls/* except /_calls/account/join /_calls/account/sign_in /_calls/reset/* /_calls/sign_out"

// This is called for each of two users, on one server. If the test can't make an export work, it
// prints a line to add here, and a release waits for that.
fn set_up_users(name: Str) -> Customer {
  (user, signed_out, admin) = (joined(name), joined("old-{name}"), signed_in("admin"))
  expect signed_out.post("/_calls/sign_out", "").status() == 204
  leaver = joined("left-{name}", :manager)
  (user_id, leaver_id) = (id_of(admin, name), id_of(admin, "left-{name}"))
  order = order_of([(2, "chafer")], 1, 2, "{name}'s client")
  id = user.send(Server.orders.book(order))
  _ = user.send(Server.orders.change(id, Edit.of(order, order)))
  cancel(user, user.send(chafers(1, 3, 3, "{name}'s lost client")))
  wavering = user.send(chafers(1, 4, 4, "{name}'s wavering client"))
  cancel(user, wavering)
  undo(user, wavering)
  _ = admin.send(Server.orders.book_for(leaver_id, order))
  _ = user.send(Server.quotes.quote(order.terms, id))
  _ = user.send(Server.losses.breakdown(user_id, "lid"))
  lent = user.send(chafers(3, 1, 1, "{name}'s last client"))
  hand_out(admin, lent)
  admin.send(returning(admin, lent, [Tally { part_id: "lid", back: 0 }]))
  admin.send(finding(admin, lent, 1))
  Customer {
    people: [user],
    staff: [copy admin],  // They may see every user's data.
    staff_only: [
      "/_calls/catalog/*", "/_calls/finds/*", "/_calls/loans/*", "/_calls/orders/book_for",
      "/_calls/people/*", "/_calls/sample/*", "/_calls/shortages/*", "/_calls/stock/*",
      "/_calls/storeroom/set_zone", "/_calls/washing/*",
    ],
    refused: [(signed_out, members_only), (anonymous(), members_only)],
    leavers: [(leaver, admin.new_call(Server.people.set_disabled(leaver_id, true)))],
  }
}
