// These tests break each rule in `State.rules` on purpose. The routes never do, so nothing else
// would notice if a rule were weakened or removed.

// Returns the name of the first rule that `user_id` would break by this edit.
fn broken_rule(before: State, user_id: Str, make_edit: fn(edit State)) -> Text? {
  var after = copy before, tx = saved_state.fake_tx(user_id, Moment.epoch())
  make_edit(edit after)
  saved_state.run_rules(before, after, edit tx)
  tx.broken_rule.map(rule => "{rule.text()}")
}

test "only the administrator gives and takes roles" {
  promoted = Person { name: "Olga", role: :counsel }
  expect broken_rule(State {}, "olga", state => state.people.put("olga", promoted))
    == "only the administrator gives and takes roles"
}
