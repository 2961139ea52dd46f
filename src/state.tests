// These tests break each rule in `State.rules` on purpose. The routes never do, so nothing else
// would notice if a rule were weakened or removed.

// Returns the rule that refuses this edit, if there is one.
fn broken_rule(before: State, user_id: Str, make_edit: fn(edit State)) -> Text? {
  role = if user_id == "manager" { manager_role } else { 0 }
  var after = copy before, tx = saved_state.fake_tx(user_id, Moment.epoch(), role: role)
  make_edit(edit after)
  saved_state.run_rules(before, after, edit tx)
  tx.broken_rule.map(rule => "{rule.text()}")
}

fn add_chargers(edit state: State, count: Int) {
  for i in 0..count { state.chargers.put("bay-{i}", Charger { power_w: 7_000 }) }
}

test "only a manager changes a charger" {
  expect broken_rule(State {}, "manager", state => add_chargers(edit state, 1)) is none
  expect broken_rule(State {}, "ann", state => add_chargers(edit state, 1))
    == "only a manager changes a charger"
}

test "there are at most 100 chargers" {
  expect broken_rule(State {}, "manager", state => add_chargers(edit state, 100)) is none
  expect broken_rule(State {}, "manager", state => add_chargers(edit state, 101))
    == "There are too many chargers."
}
