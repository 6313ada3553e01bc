// These tests break each rule on purpose. The mutations never do, so nothing else would notice if
// a rule were weakened or removed.

const goth = Village { name: "Goth Sono", district: "Dadu" }

fn sample_state() -> State {
  var sample = State {}
  sample.villages.insert("goth", goth)
  sample
}

// Whether the rules let this user make the edit. Nadia is the coordinator.
fn is_allowed(user_id: Str, make_edit: fn(edit State)) -> Bool {
  role: Role = if user_id == "nadia" { :coordinator } else { :field_worker }
  before = sample_state()
  var after = copy before, tx = saved_state.fake_tx(user_id, Moment.epoch(), role.rank())
  make_edit(edit after)
  saved_state.run_rules(before, after, edit tx)
  tx.broken_rule is none
}

test "only a coordinator sets someone else's name" {
  expect is_allowed(each("asif", "nadia"), db => db.names.put("asif", "Asif"))
  expect not is_allowed("bina", db => db.names.put("asif", "Asif"))
}

test "only a coordinator changes the villages" {
  (id, renamed) = (each("goth", "new"), Village { ..goth, name: "Goth Ali" })
  expect is_allowed("nadia", db => db.villages.put(id, renamed))
  expect not is_allowed("asif", db => db.villages.put(id, renamed))
  expect not is_allowed("asif", db => db.villages.remove("goth"))
}
