// These tests break each rule on purpose. The mutations never do, so nothing else would notice if
// a rule were weakened or removed.
import time { Date }
import ./booking { Line }
import ./counts { Counts }
import ./equipment { Portion, Quantity }

// It's day 0. There are ten lids, which take two days to wash, and Ann has six for days 5 and 6.
fn sample_state() -> State {
  var sample = State {}
  sample.parts.insert("lid", lid(Counts { owned: 10, shelved: 10 }))
  sample.bookings.insert("first", anns)
  sample.clients.insert("first", client_of("ann"))
  sample.events.insert(("first", "1"), Event { at: Moment.epoch(), user_id: "ann", text: "Booked" })
  sample
}

const anns = lids_for("ann", 6, 5, 6)

pub fn lid(counts: Counts) -> Part { Part { name: "Lid", wash_days: 2, counts } }

fn client_of(owner: Str) -> Private<Client> { Private(owner, Client { name: "Wedding", note: "" }) }

pub fn lids_for(caterer_id: Str, quantity: Quantity, pickup: Int, due: Int) -> Booking {
  Booking {
    caterer_id,
    pickup: Date.from_day_number(pickup),
    due: Date.from_day_number(due),
    lines: [Line { set_id: "lids", quantity, contents: [Portion { part_id: "lid", count: 1 }] }],
    turn: 0,
  }
}

// The name of the rule that stops `user_id` from making this edit, or "" if none does. Meg is the
// manager.
fn broken_by(user_id: Str, make_edit: fn(edit State)) -> Text {
  before = sample_state()
  role: Role = if user_id == "meg" { :manager } else { :caterer }
  var after = copy before, tx = saved_state.fake_tx(user_id, Moment.epoch(), role.rank())
  make_edit(edit after)
  saved_state.run_rules(before, after, edit tx)
  if tx.broken_rule is some(rule) { "{rule.text()}" } else { "" }
}

test "only a manager can set someone else's name" {
  expect broken_by(each("ann", "meg"), db => db.names.put("ann", "Ann")) == ""
  expect broken_by("bo", db => db.names.put("ann", "Ann")).contains("someone else's name")
}

test "only a manager changes the storeroom" {
  ladle = Part { name: "Ladle", wash_days: 1 }
  expect broken_by("meg", db => db.parts.put("ladle", ladle)) == ""
  expect broken_by("ann", db => db.parts.put("ladle", ladle)).contains("changes the storeroom")
}

test "a caterer only makes, changes and cancels their own bookings" {
  canceled = Booking { ..anns, stage: :canceled }
  expect broken_by(each("ann", "meg"), db => db.bookings.put("first", canceled)) == ""

  (user_id, id, forbidden) = each(
    ("bo", "first", canceled),
    ("bo", "first", lids_for("bo", 6, 5, 6)),
    ("bo", "second", lids_for("ann", 1, 5, 6)),
    ("ann", "first", Booking { ..anns, turn: -1 }),
    ("ann", "first", Booking { ..anns, stage: :out }),
  )
  expect broken_by(user_id, db => db.bookings.put(id, forbidden)).contains("their own bookings")
  expect broken_by("bo", db => db.clients.remove("first")).contains("their own bookings")
}

test "a client belongs to its booking's caterer" {
  expect broken_by("meg", db => db.clients.put("first", client_of("bo"))).contains("client belongs")
}

test "a booking goes through its stages in order" {
  returned = Booking { ..anns, stage: :returned }
  expect broken_by("meg", db => db.bookings.put("first", returned)).contains("in order")
  expect broken_by("meg", db => db.bookings.remove("first")).contains("in order")
}

test "history is never rewritten" {
  expect broken_by("meg", db => db.events.remove(("first", "1"))).contains("never rewritten")
}

test "a booking only takes pieces that are free, counting both its own wash and the other's" {
  fitting = each(lids_for("bo", 4, 5, 6), lids_for("bo", 10, 8, 9), lids_for("bo", 10, 1, 3))
  expect broken_by("bo", db => db.bookings.put("second", fitting)) == ""

  greedy = each(lids_for("bo", 5, 5, 6), lids_for("bo", 5, 7, 9), lids_for("bo", 5, 1, 4))
  expect broken_by(each("bo", "meg"), db => db.bookings.put("second", greedy)).contains("are free")
}

test "the counts agree with the wash and the loans" {
  washing = lid(Counts { owned: 10, shelved: 9, washing: 1 })
  expect broken_by("meg", db => db.parts.put("lid", washing)).contains("in the wash")
  out = lid(Counts { owned: 10, shelved: 9, out: 1 })
  expect broken_by("meg", db => db.parts.put("lid", out)).contains("on a loan")
}
