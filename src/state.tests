// These tests break each rule in `State.rules` on purpose. The routes never do, so nothing else
// would notice if a rule were weakened or removed.

const roads = Problem { title: "Roads", creator: "ann" }

// Ann sets the problem "p", and Bo tests it.
fn club() -> State {
  var state = State {}
  add_problem(edit state, "p")
  state.roles.put(("p", "bo"), :tester)
  state
}

fn add_problem(edit state: State, id: Str) {
  state.problems.put(id, Private(id, roads))
  state.roles.put((id, "ann"), :setter)
}

fn is_allowed(user_id: Str, make_edit: fn(edit State)) -> Bool {
  before = club()
  var after = copy before, tx = saved_state.fake_tx(user_id, Moment.epoch())
  make_edit(edit after)
  saved_state.run_rules(before, after, edit tx)
  tx.broken_rule is none
}

test "a problem is filed under its own id" {
  expect not is_allowed("ann", state => state.problems.put("p", Private("q", roads)))
}

test "only its setters change a problem or its staff" {
  user = each("ann", "bo", "cy", "")
  renamed = Private("p", Problem { ..roads, title: "Rails" })
  expect is_allowed(user, state => state.problems.put("p", renamed)) == (user == "ann")
  expect is_allowed(user, state => state.roles.put(("p", "bo"), :setter)) == (user == "ann")
}

test "a problem keeps a setter" {
  expect not is_allowed("ann", state => state.roles.remove(("p", "ann")))
  expect not is_allowed("ann", state => state.roles.put(("p", "ann"), :tester))
}

test "a problem has at most 200 staff, and a member at most 1,000 problems" {
  expect is_allowed("ann", state => for i in 2..200 { state.roles.put(("p", "{i}"), :tester) })
  expect not is_allowed("ann", state => for i in 2..201 { state.roles.put(("p", "{i}"), :tester) })
  expect is_allowed("ann", state => for i in 1..1_000 { add_problem(edit state, "{i}") })
  expect not is_allowed("ann", state => for i in 1..1_001 { add_problem(edit state, "{i}") })
}
