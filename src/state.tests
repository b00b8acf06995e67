// These tests break each rule in `State.rules` on purpose. The routes never do, so nothing else
// would notice if a rule were weakened or removed.

const roads = Problem {
  title: "Roads",
  creator: "ann",
  format: Format { source: "line N", revision: 2 },
}

// Ann sets the problem "p", and Bo tests it.
fn club() -> State {
  var state = State {}
  add_problem(edit state, "p")
  state.roles.put(("p", "bo"), :tester)
  state.put_test("p", "0", TestFile("0", 0, "bo", none), "1\n")
  state.last_writes.put(("p", "0"), 5)
  state
}

fn add_problem(edit state: State, id: Str) {
  state.problems.put(id, Private(id, roads))
  state.roles.put((id, "ann"), :setter)
}

fn add_test(edit state: State, name: Str, size: Size = 0) {
  state.tests.put(("p", name), Private("p", TestFile(name, size, "bo", none)))
}

fn is_allowed(
  user_id: Str,
  make_edit: fn(edit State),
  has_recheck: Bool = true,
  arrival: Int? = 6,
) -> Bool {
  before = club()
  var after = copy before, tx = saved_state.fake_tx(user_id, Moment.epoch())
  make_edit(edit after)
  if arrival is some(number) {
    for key in before.tests.all().keys() + after.tests.all().keys() {
      after.last_writes.put(key, number)
    }
  }

  if has_recheck { rechecks.schedule(edit tx, "p", "0", is_hidden: true) }
  saved_state.run_rules(before, after, edit tx)
  tx.broken_rule is none
}

test "a problem is filed under its own id" {
  expect not is_allowed("ann", state => state.problems.put("p", Private("q", roads)))
}

test "only its setters change a problem or its staff" {
  user = each("ann", "bo", "cy", "")
  renamed = Private("p", Problem { ..roads, title: "Rails" })
  expect is_allowed(user, state => state.problems.put("p", renamed)) == (user == "ann")
  expect is_allowed(user, state => state.roles.put(("p", "bo"), :setter)) == (user == "ann")
}

test "a problem keeps a setter" {
  expect not is_allowed("ann", state => state.roles.remove(("p", "ann")))
  expect not is_allowed("ann", state => state.roles.put(("p", "ann"), :tester))
}

test "a problem has at most 200 staff, and a member at most 1,000 problems" {
  expect is_allowed("ann", state => for i in 2..200 { state.roles.put(("p", "{i}"), :tester) })
  expect not is_allowed("ann", state => for i in 2..201 { state.roles.put(("p", "{i}"), :tester) })
  expect is_allowed("ann", state => for i in 1..1_000 { add_problem(edit state, "{i}") })
  expect not is_allowed("ann", state => for i in 1..1_001 { add_problem(edit state, "{i}") })
}

test "a test belongs to the problem that it's filed under" {
  stray = Private("q", TestFile("1", 0, "ann", none))
  expect not is_allowed("ann", state => state.tests.put(("p", "1"), stray))
  expect not is_allowed("ann", state => state.problems.remove("p"))
}

test "only its staff change a problem's tests" {
  user = each("ann", "bo", "cy", "")
  is_staff = user == "ann" or user == "bo"
  expect is_allowed(user, state => add_test(edit state, "1")) == is_staff
  expect is_allowed(user, state => add_test(edit state, "0", 5)) == is_staff
  expect is_allowed(user, state => state.remove_test("p", "0")) == is_staff
}

test "a problem has at most 1,000 tests, and a member at most 20 GiB" {
  expect is_allowed("bo", state => for i in 1..1_000 { add_test(edit state, "{i}") })
  expect not is_allowed("bo", state => for i in 1..1_001 { add_test(edit state, "{i}") })
  expect is_allowed("bo", state => add_test(edit state, "1", 20 << 30))
  expect not is_allowed("bo", state => add_test(edit state, "1", (20 << 30) + 1))
}

test "only a setter shows a test to contestants" {
  user = each("ann", "bo", "")
  var sample = TestFile("0", 0, "bo", none)
  sample.is_hidden = false
  expect is_allowed(user, state => state.tests.put(("p", "0"), Private("p", sample)))
    == (user == "ann")
}

fn set_format(edit state: State, format: Format?) {
  state.problems.put("p", Private("p", Problem { ..roads, format }))
}

test "a changed format gets a later revision" {
  format = Format { source: "line M", revision: each(1, 2, 3) }
  expect is_allowed("ann", state => set_format(edit state, format)) == (format.revision == 3)

  // The next format would start again from 1.
  expect not is_allowed("ann", state => set_format(edit state, none))
}

test "a change queues the rechecks that it needs" {
  format = Format { source: "line M", revision: 3 }
  expect not is_allowed("ann", state => set_format(edit state, format), has_recheck: false)
  expect not is_allowed("ann", state => add_test(edit state, "1"), has_recheck: false)
}

test "a new verdict is for the current format" {
  checked = Format { source: "line N", revision: each(1, 2, 3) }.check_file("1\n")
  row = Private("p", TestFile("0", 0, "bo", checked))
  expect is_allowed(each("ann", ""), state => state.tests.put(("p", "0"), row))
    == (checked.revision == 2)
}

test "a test's bytes change only along with it" {
  chunk = Private("p", copy "2\n".bytes)
  key = each(("p", "0", 0), ("p", "0", 1), ("p", "none", 0))
  expect not is_allowed("ann", state => state.chunks.put(key, chunk))
  expect not is_allowed("ann", state => state.chunks.remove(("p", "0", 0)))
  expect not is_allowed("ann", state => state.tests.remove(("p", "0")))

  file = TestFile(each("0", "new"), 2, "ann", none)
  expect is_allowed("ann", state => state.put_test("p", "0", file, "2\n")) == (file.upload == "new")
}

test "a test is stored or deleted in order of arrival" {
  arrival: Int? = each(none, 4, 5, 6)
  file = TestFile("new", 2, "ann", none)
  expect is_allowed("ann", state => state.put_test("p", "0", file, "2\n"), arrival: arrival)
    == (arrival == 6)
  expect is_allowed("ann", state => state.remove_test("p", "0"), arrival: arrival) == (arrival == 6)
  expect is_allowed("ann", state => add_test(edit state, "1"), arrival: arrival)
    == (arrival is not none)
}

// A `u8` picks one of the unfinished requests, and a Bool one of two tests.
type Turn = arrive | write(u8, Bool) | give_up(u8)

test "a write is refused just when a later one has written its test" (turns: List<Turn>)
    with arrivals.Arrivals = arrivals.Counter() {
  var state = State {}, written = List<(Text, Int)>()
  var unfinished = List.filled_by(4, _ => arrivals.Arrivals.begin())
  for turn in turns {
    match turn {
      :write(pick, is_a) if not unfinished.is_empty() => {
        request = unfinished.remove(pick % unfinished.size)
        name = if is_a { "a" } else { "b" }
        if written.any(it => it.0 == name and it.1 > request.arrival.number) {
          expect state.record_write("p", name, request.arrival) fails error.Error {
            status: 409,
            ..,
          }
        } else {
          state.record_write("p", name, request.arrival)
          written.push((name, request.arrival.number))
        }
      }
      :give_up(pick) if not unfinished.is_empty() => _ = unfinished.remove(pick % unfinished.size)
      else => unfinished.push(arrivals.Arrivals.begin())
    }
  }

  // Nothing is kept for the requests that have finished.
  unfinished.clear()
  state.record_write("p", "c", arrivals.Arrivals.begin().arrival)
  expect state.last_writes.all().keys() == [("p", "c")]
}
