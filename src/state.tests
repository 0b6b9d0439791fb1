// These tests break each rule on purpose. The mutations never do, so nothing else would notice if a
// rule were weakened or removed.

fn sample_state() -> State {
  var sample = State {}
  sample.foods.insert("cream", Food { name: "Cream", keeps_days: 3 })
  sample
}

fn is_allowed(user_id: Str, role: Role = :cook, make_edit: fn(edit State)) -> Bool {
  before = sample_state()
  var after = copy before, tx = saved_state.fake_tx(user_id, Moment.epoch(), role.rank())
  make_edit(edit after)
  saved_state.run_rules(before, after, edit tx)
  tx.broken_rule is none
}

test "only a chef can set someone else's name" {
  expect is_allowed("ann", db => db.names.put("ann", "Ann"))
  expect not is_allowed("bo", db => db.names.put("ann", "Ann"))
  expect is_allowed("bo", :chef, db => db.names.put("ann", "Ann"))
}

test "only a chef changes the foods, and none is erased" {
  longer = Food { name: "Cream", keeps_days: 30 }
  expect is_allowed("ann", :chef, db => db.foods.put("cream", longer))
  expect not is_allowed("ann", db => db.foods.put("cream", longer))
  expect not is_allowed("ann", :chef, db => db.foods.remove("cream"))
}
