// These tests break each rule in `State.rules` on purpose. The mutations never do, so nothing else
// would notice if a rule were weakened or removed. The same works for a rule that you add.

// Returns whether the rules let `user_id` make this edit.
fn is_allowed(user_id: Str, role: Role = :player, make_edit: fn(edit State)) -> Bool {
  before = State {}
  var after = copy before, tx = saved_state.fake_tx(user_id, Moment.epoch(), role.rank())
  make_edit(edit after)
  saved_state.run_rules(before, after, edit tx)
  tx.broken_rule is none
}

test "only a coach can change another player" {
  ann = Player { name: "Ann" }
  expect is_allowed("ann", club => club.players.put("ann", ann))
  expect not is_allowed("bo", club => club.players.put("ann", ann))
  expect is_allowed("bo", :coach, club => club.players.put("ann", ann))
}
