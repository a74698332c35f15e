// These tests break each rule on purpose. The mutations never do, so nothing else would notice if
// a rule were weakened or removed.
import ./counts { Counts }

fn sample_state() -> State {
  var sample = State {}
  counts = Counts { owned: 10, shelved: 10 }
  sample.parts.insert("lid", Part { name: "Lid", wash_days: 2, counts })
  sample
}

// The name of the rule that stops `user_id` from making this edit, or "" if none does. Meg is the
// manager.
fn broken_by(user_id: Str, make_edit: fn(edit State)) -> Text {
  before = sample_state()
  role: Role = if user_id == "meg" { :manager } else { :caterer }
  var after = copy before, tx = saved_state.fake_tx(user_id, Moment.epoch(), role.rank())
  make_edit(edit after)
  saved_state.run_rules(before, after, edit tx)
  if tx.broken_rule is some(rule) { "{rule.text()}" } else { "" }
}

test "only a manager can set someone else's name" {
  expect broken_by(each("ann", "meg"), db => db.names.put("ann", "Ann")) == ""
  expect broken_by("bo", db => db.names.put("ann", "Ann")).contains("someone else's name")
}

test "only a manager changes the storeroom" {
  ladle = Part { name: "Ladle", wash_days: 1 }
  expect broken_by("meg", db => db.parts.put("ladle", ladle)) == ""
  expect broken_by("ann", db => db.parts.put("ladle", ladle)).contains("changes the storeroom")
}
