// These tests break each rule on purpose. The mutations never do, so nothing else would notice if
// a rule were weakened or removed.
import ./counts { Count, Step }
import ./sample_rows {
  anns, client_of, dropped, lent, lid, lids_for, next_turn, overdue, pan, pans, sample_state,
  two_urns, urn, urns,
}

// The name of the rule that stops `user_id` from making this edit, or "" if none does. Meg is the
// manager.
fn broken_by(user_id: Str, make_edit: fn(edit State)) -> Text { broken_on(0, user_id, make_edit) }

fn broken_on(day: Int, user_id: Str, make_edit: fn(edit State)) -> Text {
  broken_from(sample_state(), day, user_id, make_edit)
}

fn broken_from(before: State, day: Int, user_id: Str, make_edit: fn(edit State)) -> Text {
  role: Role = if user_id == "meg" { :manager } else { :caterer }
  var after = copy before
  var tx = saved_state.fake_tx(user_id, Moment.epoch() + 24h * day, role.rank())
  make_edit(edit after)
  saved_state.run_rules(before, after, edit tx)
  if tx.broken_rule is some(rule) { "{rule.text()}" } else { "" }
}

test "only a manager can set someone else's name" {
  expect broken_by(each("ann", "meg"), db => db.names.put("ann", "Ann")) == ""
  expect broken_by("bo", db => db.names.put("ann", "Ann")).contains("someone else's name")
}

// Di has invited Ed. `make_edit` is Meg's, and is given their two ids.
fn broken_with_an_invitation(make_edit: fn(edit State, edit saved_state.Tx, Str, Str)) -> Text {
  var tx = saved_state.fake_tx("meg", Moment.epoch(), Role.manager.rank())
  di = members.add_account(edit tx, "di@example.com", members.no_password(), database).id
  ed = members.add_account(edit tx, "ed@example.com", members.no_password(), database).id
  members.set_role(edit tx, di, Role.manager.rank(), members.allowed_by_app(), database)
  var before = State {}
  before.senders.put(ed, di)
  var after = copy before
  make_edit(edit after, edit tx, di, ed)
  saved_state.run_rules(before, after, edit tx)
  if tx.broken_rule is some(rule) { "{rule.text()}" } else { "" }
}

test "a manager can't be disabled, demoted or removed while an invitation of hers waits" {
  (way, is_withdrawn) = (each(0..3), each(true, false))
  expect broken_with_an_invitation((db, tx, di, ed) => {
    match way {
      0 => members.disable(edit tx, di, members.allowed_by_app(), database)
      1 => members.set_role(edit tx, di, Role.caterer.rank(), members.allowed_by_app(), database)
      else => members.remove_account(edit tx, di, members.allowed_by_app(), database)
    }

    if is_withdrawn {
      members.withdraw_invitation(edit tx, ed, members.allowed_by_app(), database)
      db.senders.remove(ed)
    }
  }) == if is_withdrawn { "" } else { "an invitation only waits while its sender is a manager" }
}

test "a waiting invitation's sender can't be forgotten or made up" {
  expect broken_with_an_invitation((_, _, _, _) => {}) == ""
  expect broken_with_an_invitation((db, _, _, ed) => db.senders.remove(ed)).contains("last sent it")
  expect broken_with_an_invitation((db, _, di, _) => db.senders.put("flo", di))
    .contains("last sent it")
}

test "only a manager changes the storeroom" {
  ladle = Part { name: "Ladle", wash_days: 1 }
  expect broken_by("meg", db => db.parts.put("ladle", ladle)) == ""
  expect broken_by("ann", db => db.parts.put("ladle", ladle)).contains("changes the storeroom")
}

// It's midnight in UTC, so every zone to the west is still on the day before.
test "the date doesn't go back while a booking is open, even if all of them are past due" {
  day = each(0, 7)
  expect broken_on(day, "meg", db => { db.zone = each("Europe/London", "Asia/Tokyo") }) == ""
  expect broken_on(day, "meg", db => { db.zone = "America/Lima" })
    == "the date doesn't go back while a booking is open"
}

test "a caterer only makes, changes and cancels their own bookings" {
  canceled = Booking { ..anns, stage: :canceled }
  expect broken_by(each("ann", "meg"), db => db.bookings.put("first", canceled)) == ""

  (user_id, id, forbidden) = each(
    ("bo", "first", canceled),
    ("bo", "first", lids_for("bo", 6, 5, 6)),
    ("bo", "second", lids_for("ann", 1, 5, 6)),
    ("ann", "first", Booking { ..anns, turn: -1 }),
    ("ann", "first", Booking { ..anns, stage: :out }),
    ("ann", "lent", Booking { ..lent, stage: :returned }),
    ("ann", "overdue", Booking { ..overdue, due: Date.from_day_number(2) }),
  )
  expect broken_by(user_id, db => db.bookings.put(id, forbidden)).contains("their own bookings")
  expect broken_by("bo", db => db.clients.remove("first")).contains("their own bookings")
}

test "a caterer can't add to another's history, or rename a client once the booking is over" {
  line = Event { at: Moment.epoch(), user_id: "ann", text: "Canceled" }
  expect broken_by("ann", db => db.events.put(("first", "2"), line)) == ""
  expect broken_by("bo", db => db.events.put(("first", "2"), line)).contains("their own bookings")
  expect broken_by("ann", db => db.clients.put("lent", client_of("ann"))) == ""
  expect broken_by("ann", db => db.clients.put("dropped", client_of("ann"))).contains("their own")
}

test "a new booking goes last in turn, and can't save a place behind the next one" {
  user_id = each("bo", "meg")
  (turn, expected) = each(
    (-1, "a booking that's new or asks for more goes last"),
    (next_turn - 1, "a booking that's new or asks for more goes last"),
    (next_turn, ""),
    (next_turn + 1, "no turn is after the next booking's"),
  )
  booking = Booking { ..lids_for("bo", 1, 5, 6), turn }
  expect broken_by(user_id, db => db.bookings.put("second", booking)) == expected
}

test "a booking that asks for more goes last too, whoever changes it" {
  user_id = each("ann", "meg")
  more = each(lids_for("ann", 7, 5, 6), lids_for("ann", 6, 4, 6), lids_for("ann", 1, 5, 7))
  expect broken_by(user_id, db => db.bookings.put("first", Booking { ..more, turn: anns.turn }))
    .contains("goes last")
  expect broken_by(user_id, db => db.bookings.put("first", more)).contains("no turn is after")
  expect broken_by(user_id, db => {
    db.bookings.put("first", more)
    db.turns_retaken += 1
  }) == ""
}

test "once a booking is out, only its return day changes" {
  user_id = each("ann", "meg")
  longer = Booking { ..lent, due: Date.from_day_number(3) }
  expect broken_by(user_id, db => db.bookings.put("lent", longer)) == ""
  forbidden = each(
    Booking { ..lent, lines: [pans(4)] },
    Booking { ..lent, lines: [Line { ..pans(3), set_id: "trays" }] },
    Booking { ..lent, pickup: Date.from_day_number(1) },
  )
  expect broken_by(user_id, db => db.bookings.put("lent", forbidden)).contains("what's settled")
}

test "not even the manager gives a booking away, or changes one that's over" {
  (id, forbidden) = each(
    ("first", Booking { ..anns, caterer_id: "bo" }),
    ("first", Booking { ..anns, lines: [pans(1)], stage: :canceled }),
    ("dropped", Booking { ..dropped, due: Date.from_day_number(7) }),
  )
  expect broken_by("meg", db => db.bookings.put(id, forbidden)).contains("what's settled")
}

const brought_back = Booking { ..dropped, stage: :booked, turn: next_turn }

// Ann's canceled booking is saved as `booking`, after enough lids have been bought for it.
fn broken_by_undoing(user_id: Str, booking: Booking, day: Int = 0, lids: Count = 12) -> Text {
  var before = sample_state()
  before.parts.put("lid", lid(Counts { owned: lids, shelved: lids }))
  broken_from(before, day, user_id, db => {
    db.bookings.put("dropped", booking)
    db.turns_retaken += 1
  })
}

test "only its caterer or the manager undoes a cancellation, and only through the return day" {
  user_id = each("ann", "meg")
  expect broken_by_undoing(user_id, brought_back, day: each(0, 6)) == ""
  expect broken_by_undoing(user_id, brought_back, day: 7).contains("after the return day")
  expect broken_by_undoing("bo", brought_back).contains("their own bookings")
}

test "a booking comes back as it was, last in turn, and only if its pieces are free" {
  user_id = each("ann", "meg")
  expect broken_by_undoing(user_id, brought_back, lids: 11).contains("are free")
  (forbidden, rule) = each(
    (Booking { ..brought_back, turn: dropped.turn }, "goes last"),
    (Booking { ..brought_back, due: Date.from_day_number(5) }, "what's settled"),
    (lids_for("ann", 5, 5, 6), "what's settled"),
  )
  expect broken_by_undoing(user_id, forbidden).contains(rule)
}

test "a canceled booking can't go straight out, and a returned one can't be booked again" {
  expect broken_by_undoing("meg", Booking { ..dropped, stage: :out }, day: 5).contains("in order")
  var before = sample_state()
  before.bookings.put("dropped", Booking { ..dropped, stage: :returned })
  (user_id, rule) = each(("meg", "in order"), ("ann", "their own bookings"))
  expect broken_from(before, 0, user_id, db => db.bookings.put("dropped", brought_back))
    .contains(rule)
}

test "sets are only added as the catalog has them" {
  wrong =
    each(Line { ..pans(1), set_id: "lids" }, Line { ..anns.lines[0], quantity: 1, set_id: "wok" })
  booking = Booking { ..lids_for("ann", 1, 5, 6), lines: [wrong] }
  expect broken_by(each("ann", "meg"), db => db.bookings.put("second", booking))
    == "sets are only added as the catalog has them"
}

test "a client belongs to its booking's caterer" {
  expect broken_by("meg", db => db.clients.put("first", client_of("bo"))).contains("client belongs")
}

test "a booking goes through its stages in order" {
  returned = Booking { ..anns, stage: :returned }
  expect broken_by("meg", db => db.bookings.put("first", returned)).contains("in order")
  expect broken_by("meg", db => db.bookings.remove("first")).contains("in order")
}

test "history is never rewritten" {
  expect broken_by("meg", db => db.events.remove(("first", "1"))).contains("never rewritten")
}

test "a booking only takes pieces that are free, counting both its own wash and the other's" {
  fitting = each(lids_for("bo", 4, 5, 6), lids_for("bo", 10, 8, 9), lids_for("bo", 10, 1, 3))
  expect broken_by("bo", db => db.bookings.put("second", fitting)) == ""

  greedy = each(lids_for("bo", 5, 5, 6), lids_for("bo", 5, 7, 9), lids_for("bo", 5, 1, 4))
  expect broken_by(each("bo", "meg"), db => db.bookings.put("second", greedy)).contains("are free")
}

test "the manager can give an overdue loan a day on which its pieces aren't free, but no other loan" {
  (id, loan, expected) =
    each(("overdue", overdue, ""), ("lent", lent, "a booking only takes pieces that are free"))
  expect broken_with_pans_booked("meg", db => {
    db.bookings.put(id, Booking { ..loan, due: Date.from_day_number(5) })
  }) == expected
}

test "a count can give the rest of a loan a day on which it isn't free, but only the manager's" {
  (user_id, expected) = each(("meg", ""), ("ann", "only a manager changes the storeroom"))
  expect broken_with_pans_booked(user_id, db => {
    db.bookings.put("lent", Booking { ..lent, due: Date.from_day_number(5) })
    lose_lent_pans(edit db, 1)
  }) == expected
}

// Bo has booked all ten pans for day 5.
fn broken_with_pans_booked(user_id: Str, make_edit: fn(edit State)) -> Text {
  var before = sample_state()
  before.bookings.insert("pans", Booking { ..lids_for("bo", 1, 5, 5), lines: [pans(10)] })
  broken_from(before, 0, user_id, make_edit)
}

test "the counts agree with the wash and the loans" {
  washing = lid(Counts { owned: 10, shelved: 9, washing: 1 })
  expect broken_by("meg", db => db.parts.put("lid", washing)).contains("in the wash")
  out = lid(Counts { owned: 10, shelved: 9, out: 1 })
  expect broken_by("meg", db => db.parts.put("lid", out)).contains("on a loan")
}

test "a booking isn't returned while any of its pieces are out" {
  back = Booking { ..lent, stage: :returned }
  expect broken_by("meg", db => {
    db.bookings.put("lent", back)
    lose_lent_pans(edit db, 3)
  }) == ""

  expect broken_by("meg", db => {
    db.bookings.put("lent", back)
    lose_lent_pans(edit db, each(0, 2))
  }).contains("loans match its stage")

  expect broken_by("meg", db => lose_lent_pans(edit db, 1)) == ""
  expect broken_by("meg", db => lose_lent_pans(edit db, 3)).contains("once nothing is out")
}

test "what's been counted in stays so, and a loan starts with all of its pieces out" {
  var before = sample_state()
  before.loans.put(("lent", "pan"), Loan {
    part_id: "pan",
    taken: 3,
    out: 1,
    broken: 1,
    returned: 1,
  })

  before.parts.put("pan", pan(Counts { owned: 10, shelved: 7, out: 2, broken: 1 }))
  undone = each(
    Loan { part_id: "pan", taken: 3, out: 2, broken: 1 },
    Loan { part_id: "pan", taken: 3, out: 1, broken: 1, missing: 1 },
    Loan { part_id: "pan", taken: 3, out: 1, returned: 2 },
  )
  expect broken_from(before, 0, "meg", db => db.loans.put(("lent", "pan"), undone))
    == "no piece is counted in twice"
  expect broken_on(5, "meg", db => {
    db.bookings.put("first", Booking { ..anns, stage: :out })
    db.loans.put(("first", "lid"), Loan { part_id: "lid", taken: 6, out: 5, returned: 1 })
  }) == "no piece is counted in twice"
}

fn lose_lent_pans(edit db: State, missing: Count) {
  db.loans.put(("lent", "pan"), Loan { part_id: "pan", taken: 3, out: 3 - missing, missing })
  db.parts.put("pan", pan(Counts { owned: 10, shelved: 6, out: 4 - missing, missing }))
}

test "a booking is handed over on one of its own days" {
  expect broken_on(each(4, 7), "meg", db => {
    db.bookings.put("first", Booking { ..anns, stage: :out })
    lend_lids(edit db, ("first", "lid"))
  }) == "a booking is handed over on one of its days"
}

test "a booking goes out together with a loan of each of its parts" {
  out = Booking { ..anns, stage: :out }
  expect broken_on(5, "meg", db => {
    db.bookings.put("first", out)
    lend_lids(edit db, ("first", "lid"))
  }) == ""

  expect broken_on(5, "meg", db => db.bookings.put("first", out)).contains("loans match its stage")

  id: Text = each("first", "dropped", "nothing")
  expect broken_on(5, "meg", db => lend_lids(edit db, (id, "lid")))
    .contains("loans match its stage")
}

test "a loan is saved under its own part" {
  expect broken_on(5, "meg", db => {
    db.bookings.put("first", Booking { ..anns, stage: :out })
    db.loans.put(("first", "lid"), Loan { part_id: "lid", taken: 0, out: 0 })
    lend_lids(edit db, ("first", "urn"))
  }).contains("loans match its stage")
}

test "nothing is added to a booking that's out" {
  expect broken_by("meg", db => lend_lids(edit db, ("lent", "lid"))).contains("what it was handed")
  expect broken_by("meg", db => {
    db.loans.put(("lent", "pan"), Loan { part_id: "pan", taken: 4, out: 4 })
    db.parts.put("pan", pan(Counts { owned: 10, shelved: 5, out: 5 }))
  }).contains("what it was handed")
}

fn lend_lids(edit db: State, key: (Text, Text)) {
  db.loans.put(key, Loan { part_id: "lid", taken: 6, out: 6 })
  db.parts.put("lid", lid(Counts { owned: 10, shelved: 4, out: 6 }))
}

test "nothing reaches the shelf from a loan, or from being broken or missing" {
  expect broken_by("meg", db => {
    db.bookings.put("lent", Booking { ..lent, stage: :returned })
    db.loans.put(("lent", "pan"), Loan { part_id: "pan", taken: 3, out: 0, returned: 3 })
    db.parts.put("pan", pan(Counts { owned: 10, shelved: 9, out: 1 }))
  }).contains("unwashed")

  dirty = each(Counts { ..urns, shelved: 3, broken: 1 }, Counts { ..urns, shelved: 3, missing: 1 })
  expect broken_by("meg", db => db.parts.put("urn", urn(dirty))).contains("unwashed")
}

test "a load can be shelved, but nothing can slip in with it" {
  (counts, expected) = each(
    (Counts { ..urns, shelved: 4, washing: 0 }, ""),
    (Counts { ..urns, shelved: 5, washing: 0, missing: 1 }, "nothing reaches the shelf unwashed"),
  )
  expect broken_by("meg", db => {
    db.wash.remove("load")
    db.parts.put("urn", urn(counts))
  }) == expected
}

test "a load is due after its part's washing time, and that day doesn't change" {
  ready = each(1, 2, 3)
  expect broken_by("meg", db => {
    db.wash.put("found", two_urns(ready))
    db.parts.put("urn", urn(Counts { ..urns, washing: 4, missing: 0 }))
  }) == if ready == 2 { "" } else { "a load is due after its part's washing time" }

  expect broken_by("meg", db => db.wash.put("load", two_urns(0))).contains("washing time")
}

test "the number owned changes by just what's recorded as bought or given up" {
  (more, fewer) =
    (Counts { ..urns, owned: 10, shelved: 4 }, Counts { ..urns, owned: 6, missing: 0 })
  (counts, part_id, step, count, is_allowed) = each(
    (more, "urn", Step.bought, 2, true),
    (more, "urn", Step.bought, 1, false),
    (more, "urn", Step.found, 2, false),
    (more, "lid", Step.bought, 2, false),
    (urns, "urn", Step.bought, 2, false),
    (fewer, "urn", Step.written_off, 2, true),
    (fewer, "urn", Step.lost, 2, false),
  )
  expect broken_by("meg", db => {
    db.parts.put("urn", urn(counts))
    db.moves.put((part_id, "1"), Move { at: Moment.epoch(), step, count, booking_id: none })
  }) == if is_allowed { "" } else { "only buying and giving up change what's owned" }

  expect broken_by("meg", db => db.parts.put("urn", urn(fewer))).contains("what's owned")
  expect broken_by("meg", db => db.parts.remove("lid")).contains("what's owned")
}
