// These tests break each rule in `State.rules` on purpose. The routes never do, so nothing else
// would notice if a rule were weakened or removed.

fn is_allowed(user_id: Str, make_edit: fn(edit State)) -> Bool {
  before = State {}
  var after = copy before, tx = saved_state.fake_tx(user_id, Moment.epoch())
  make_edit(edit after)
  saved_state.run_rules(before, after, edit tx)
  tx.broken_rule is none
}

test "a row belongs to the problem that it's filed under" {
  problem = Private("q", Problem { title: "Roads", creator: "ann" })
  expect is_allowed("ann", state => state.problems.put("q", problem))
  expect not is_allowed("ann", state => state.problems.put("p", problem))
}
