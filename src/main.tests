// These tests run the real server on a simulated network, disk and clock.
import tasks
import server/access_test { Customer }
import server/request_search
import server/scenarios { TestClient, power_loss, start }
import ./scenes/helpers {
  add_tester, await_rechecks, most_n, only, only_here_of_each, problem_with_format,
  problem_without_format, sign_up, with_server,
}

test "the untested extremes follow the tests and the format" with scenarios {
  with_server(() => {
    ann = sign_up("ann")
    expect ann.get("{problem_without_format(ann)}/coverage").status() == 409

    problem = problem_with_format(ann)
    path = "{problem}/coverage"
    _ = ann.put("{problem}/tests/a", "3\n1 1 9\n", :text)
    _ = ann.put("{problem}/tests/b", "1\n5\n", :text)
    _ = ann.put("{problem}/tests/c", "2\n5 5 \n", :text)
    report = ann.get(path)
    expect report.json_at("tests") == `{"accepted":2,"rejected":1,"undecided":0,"pending":0}`
    expect report.json_at("subtasks") == `[{"name":"small","tests":1}]`
    expect report.json_at("untested")
      == `[{"limit":"N <= 2","kind":"maximum","of":"N","subtask":"small","tests":0}]`

    _ = ann.delete("{problem}/tests/b")
    expect ann.get(path).text_at("untested.0.limit") == "1 <= N"

    _ = ann.put("{problem}/format", "line N\nline A[N]\nA <= 9\nN <= 4", :text)
    await_rechecks(ann, problem)
    expect ann.get(path).json_at("untested")
      == `[{"limit":"N <= 4","kind":"maximum","of":"N","tests":0}]`
  })
}

test "coverage shows a kind of query that no accepted test uses" with scenarios {
  with_server(() => {
    ann = sign_up("ann")
    problem = problem_with_format(ann)
    expect ann.get("{problem}/coverage").json_at("options") == "[]"

    // The first test is stored before the format, so it's a recheck that finds its options.
    _ = ann.put("{problem}/tests/a", "5 2\n2 1 5\n2 3 3\n", :text)
    format = "line N Q\nrepeat Q\nchoose\nline 1 I X as update\nline 2 L R as ask\nend\nend\n"
      + "1 <= I <= N\n1 <= X <= 9\n1 <= L <= R <= N\nsum(ask) >= 1\n"
      + "subtask static\nupdate == 0\nend\nsubtask once\ndistinct(I)\nsum(X) <= 9\nend\n"
    expect ann.put("{problem}/format", format + "X <= R", :text).status() == 422
    expect ann.put("{problem}/format", format, :text).status() == 200
    _ = ann.put("{problem}/tests/b", "5 1\n1 2 9\n", :text)
    expect ann.put("{problem}/tests/c", "5 1\n3\n", :text).text_at("verdict.fault")
      == "unknown_option"
    await_rechecks(ann, problem)

    power_loss()
    start([])
    report = ann.get("{problem}/coverage")
    expect report.json_at("options")
      == `[{"line":4,"tag":"1","tests":0},{"line":5,"tag":"2","tests":1}]`
    expect report.json_at("untested").contains(`"X <= 9"`)
  })
}

// One club's unpublished problem, with a setter, a tester, and a tester who will be dismissed.
fn set_up_club(name: Str) -> Customer {
  setter = sign_up(name)
  problem = problem_without_format(setter, "{name}'s problem")
  (tester, spare) =
    (add_tester(setter, problem, "{name}-tester"), add_tester(setter, problem, "{name}-spare"))
  _ = setter.put("{problem}/format", "line N  # by {name}", :text)
  _ = tester.put("{problem}/tests/{name}.in", "{name}\n", :text)
  Customer {
    people: [setter, tester],
    leavers: [(spare, setter.new_request("DELETE", "{problem}/staff/{name}-spare", ""))],
  }
}

test "each route keeps an unpublished problem to its staff" with scenarios {
  set_time_limit(10m)

  // A setter may appoint any member to their own problem, by name.
  access_test.run(with_server, set_up_club, [
    :shared_input("PUT /problems/:id/staff/:name", "name"),
  ])
}

test "no sequence of requests breaks a rule" (seed: request_search.Seed) with scenarios {
  set_time_limit(5m)
  request_search.run(with_server, seed, set_up_club)
}

// Ann is a setter, Bo a tester and Cy a contestant. Each file is one number, and each format is
// `N <= limit`, with a subtask for 1.
type Person = ann | bo | cy
type Slot = a | b
type Small = Int where 1 <= it <= 3

type Move =
  | submit(Person, Slot, Small)
  | delete(Person, Slot)
  | show(Slot)
  | hide(Slot)
  | limit(Small)
  | crash

type Moves = List<Move> where it.size <= 12

data ModelTest { number: Small, submitter: Person, is_hidden: Bool = true }
data Model { limit: Small, tests: Map<Slot, ModelTest> }

fn Model.may_write(self, person: Person, slot: Slot) -> Bool {
  match person {
    :ann => true
    :bo => @tests.get(slot).map(it => it.submitter == :bo and it.is_hidden) else true
    :cy => false
  }
}

// Returns whether the move is allowed.
fn Model.make(edit self, move: Move) -> Bool {
  match move {
    :submit(submitter, slot, number) => {
      if not @may_write(submitter, slot) { return false }
      @tests[slot] = ModelTest { number, submitter }
    }
    :delete(person, slot) =>
      return @may_write(person, slot) and @tests.swap_remove(slot) is not none
    :show(slot) | :hide(slot) => {
      edit stored = @tests.get(slot) else return false
      stored.is_hidden = move is :hide(_)
    }
    :limit(limit) => @limit = limit
    :crash => {}
  }

  true
}

fn make_on_server(move: Move, problem: Str, clients: [TestClient]) -> Bool {
  (ann, tests) = (clients[0], "{problem}/tests")
  reply = match move {
    :submit(by, slot, number) => clients[Int(by)].put("{tests}/{slot.name}", "{number}\n", :text)
    :delete(by, slot) => clients[Int(by)].delete("{tests}/{slot.name}")
    :show(slot) => ann.patch("{tests}/{slot.name}", `{"is_hidden":false}`)
    :hide(slot) => ann.patch("{tests}/{slot.name}", `{"is_hidden":true}`)
    :limit(n) => ann.put("{problem}/format", "line N\nN <= {n}\nsubtask one\nN == 1\nend", :text)
    :crash => {
      power_loss()
      start([])
      return true
    }
  }

  expect reply.status() is 200 | 201 | 204 | 403 | 404
  reply.status() < 400
}

// A verdict may be pending, but it's never an old format's or an old file's.
fn Model.expect_tests(self, problem: Str, client: TestClient, is_staff: Bool) {
  var count = 0
  for slot in Slot.all {
    path = "{problem}/tests/{slot.name}"
    (shown, input) = (client.get(path), client.get("{path}/input"))
    if @tests.get(slot) is some(it) and (is_staff or not it.is_hidden) {
      status = shown.text_at("verdict.status")
      expect status == "pending"
        or status == if it.number <= @limit { "accepted" } else { "rejected" }
      expect input.body == "{it.number}\n"
      count += 1
    } else {
      expect shown.status() == 404 and input.status() == 404
    }
  }

  expect client.get("{problem}/tests").int_at("tests.size") == count
}

fn Model.expect_coverage(self, problem: Str, client: TestClient) {
  await_rechecks(client, problem, 30m)
  (report, numbers) = (client.get("{problem}/coverage"), @tests.values().map(it => it.number))
  expect report.int_at("tests.accepted") == numbers.count(number => number <= @limit)
  expect report.int_at("tests.rejected") == numbers.count(number => number > @limit)
  expect report.int_at("subtasks.0.tests") == numbers.count(number => number == 1)
  expect report.int_at("untested.size") == Int(not numbers.has(@limit))
}

// Call this once no test is pending.
fn Model.expect_only_here(self, problem: Str, client: TestClient) {
  maximum = most_n.replace("100", "{@limit}")
  expect only_here_of_each(client, problem) == Slot.all.filter_map(slot => {
    number = (try @tests.get(slot)).number
    if number > @limit { return "rejected" }
    if @tests.any((other, it) => other != slot and it.number == number) { return only() }
    subtasks = if number == 1 { `{"name":"one","tests":1}` } else { "" }
    if number == @limit { only([maximum], subtasks) } else { only([], subtasks) }
  })
}

test "the server agrees with a plain model of one problem" (moves: Moves) with scenarios {
  set_time_limit(5m)
  with_server(() => {
    ann = sign_up("ann")
    problem = problem_without_format(ann)
    clients = [ann, add_tester(ann, problem, "bo"), sign_up("cy")]
    _ = ann.patch(problem, `{"is_published":true}`)

    var model = Model { limit: 2, tests: Map() }
    opening: List<Move> = [:limit(2), :submit(:bo, :a, 2), :submit(:bo, :b, 3), :show(:a)]
    for move in opening + moves {
      expect make_on_server(move, problem, clients) == model.make(move)
      model.expect_tests(problem, clients[1], is_staff: true)
      model.expect_tests(problem, clients[2], is_staff: false)
      model.expect_coverage(problem, clients[1])
      model.expect_only_here(problem, clients[1])
    }
  })
}

test "a maximum that two limits imply is untested until an accepted test reaches it"
    with scenarios {
  with_server(() => {
    ann = sign_up("ann")
    problem = problem_without_format(ann)
    _ = ann.put("{problem}/format", "line N K\n1 <= N <= 10^5\n1 <= K <= N", :text)
    _ = ann.put("{problem}/tests/a", "1 1\n", :text)
    _ = ann.put("{problem}/tests/b", "100000 1\n", :text)
    missed = `[{"limit":"K <= 100000","kind":"maximum","of":"K","tests":0,"implied":true}]`
    expect ann.get("{problem}/coverage").json_at("untested") == missed

    expect ann.put("{problem}/tests/c", "5 100000\n", :text).text_at("verdict.status") == "rejected"
    expect ann.get("{problem}/coverage").json_at("untested") == missed

    _ = ann.put("{problem}/tests/d", "100000 100000\n", :text)
    report = ann.get("{problem}/coverage")
    expect report.json_at("untested") == "[]"
    expect report.json_at("reached.3") == `{"limit":"K <= N","kind":"maximum","of":"K","tests":2}`
    expect report.json_at("reached.4")
      == `{"limit":"K <= 100000","kind":"maximum","of":"K","tests":1,"implied":true}`
  })
}

const pair_format = "line N K\n1 <= K <= N <= 100\nsubtask small\nN <= 10\nend"

fn problem_with_three_tests(setter: TestClient) -> Text {
  problem = problem_with_format(setter, pair_format)
  for (name, file) in [("a", "1 1\n"), ("b", "100 1\n"), ("c", "50 7\n")] {
    expect setter.put("{problem}/tests/{name}", file, :text).status() == 201
  }

  problem
}

const least_k = `{"limit":"1 <= K","kind":"minimum","of":"K","tests":1}`
const k_at_n = `{"limit":"K <= N","kind":"maximum","of":"K","tests":1}`
const least_n = `{"limit":"1 <= N","kind":"minimum","of":"N","tests":1,"implied":true}`
const small = `{"name":"small","tests":1}`

fn only_in_pairs() -> List<Text> { [only([k_at_n, least_n], small), only([most_n]), only()] }

test "a setter and a tester see what each test alone covers, also after a restart" with scenarios {
  with_server(() => {
    ann = sign_up("ann")
    problem = problem_with_three_tests(ann)
    expect only() == `{"extremes":[],"subtasks":[],"options":[]}`
    expect only_here_of_each(ann, problem) == only_in_pairs()

    power_loss()
    start([])
    expect only_here_of_each(add_tester(ann, problem, "bo"), problem) == only_in_pairs()
  })
}

test "what a test alone covers follows an upload and a deletion" with scenarios {
  with_server(() => {
    ann = sign_up("ann")
    problem = problem_with_three_tests(ann)
    most_k = only([`{"limit":"K <= 100","kind":"maximum","of":"K","tests":1,"implied":true}`])
    expect ann.put("{problem}/tests/d", "100 100\n", :text).json_at("only_here") == most_k
    expect only_here_of_each(ann, problem) == [only([least_n], small), only(), only(), most_k]

    expect ann.delete("{problem}/tests/d").status() == 204
    expect only_here_of_each(ann, problem) == only_in_pairs()
  })
}

test "a test may be alone at a subtask's extreme, and not alone in the subtask" with scenarios {
  with_server(() => {
    ann = sign_up("ann")
    problem = problem_with_three_tests(ann)
    most_small = only([`{"limit":"N <= 10","kind":"maximum","of":"N","subtask":"small","tests":1}`])
    expect ann.put("{problem}/tests/d", "10 10\n", :text).json_at("only_here") == most_small
    expect only_here_of_each(ann, problem) == [only([least_n]), only([most_n]), only(), most_small]
  })
}

test "a rejected test covers nothing, and takes nothing from another" with scenarios {
  with_server(() => {
    ann = sign_up("ann")
    problem = problem_with_three_tests(ann)
    expect not ann.put("{problem}/tests/d", "100 101\n", :text).contains("only_here")
    expect only_here_of_each(ann, problem) == only_in_pairs() + ["rejected"]
  })
}

test "a file that's replaced doesn't count against its replacement" with scenarios {
  with_server(() => {
    ann = sign_up("ann")
    path = "{problem_with_three_tests(ann)}/tests/b"
    expect ann.put(path, "100 1\n", :text).json_at("only_here") == only([most_n])
    expect ann.patch(path, `{"is_hidden":true}`).json_at("only_here") == only([most_n])
    expect ann.put(path, "99 1\n", :text).json_at("only_here") == only()
  })
}

test "what a test alone covers follows a new format" with scenarios {
  with_server(() => {
    ann = sign_up("ann")
    problem = problem_with_three_tests(ann)
    _ = ann.put("{problem}/format", pair_format.replace("100", "50"), :text)
    await_rechecks(ann, problem)
    expect only_here_of_each(ann, problem)
      == [only([least_k, k_at_n, least_n], small), "rejected", only([most_n.replace("100", "50")])]
  })
}

test "a test may be alone in taking an option" with scenarios {
  with_server(() => {
    ann = sign_up("ann")
    problem = problem_without_format(ann)
    format = "line Q\nrepeat Q\nchoose\nline 1 X\nline \"pop\"\nend\nend\nX <= 9"
    _ = ann.put("{problem}/format", format, :text)
    _ = ann.put("{problem}/tests/a", "2\n1 9\npop\n", :text)
    _ = ann.put("{problem}/tests/b", "1\n1 9\n", :text)
    expect only_here_of_each(ann, problem)
      == [only(options: `{"line":5,"tag":"pop","tests":1}`), only()]
  })
}

test "a test that has no format yet covers nothing" with scenarios {
  with_server(() => {
    ann = sign_up("ann")
    problem = problem_without_format(ann)
    expect not ann.put("{problem}/tests/a", "1 1\n", :text).contains("only_here")
    expect only_here_of_each(ann, problem) == ["pending"]
  })
}

test "a contestant isn't told what a sample alone covers" with scenarios {
  with_server(() => {
    (ann, cy) = (sign_up("ann"), sign_up("cy"))
    problem = problem_with_three_tests(ann)
    _ = ann.patch(problem, `{"is_published":true}`)
    expect ann.patch("{problem}/tests/b", `{"is_hidden":false}`).json_at("only_here")
      == only([most_n])
    expect only_here_of_each(ann, problem) == only_in_pairs()
    expect only_here_of_each(cy, problem) == ["accepted"]
  })
}

test "a limit with arithmetic implies no extreme, so a needed test may cover nothing alone"
    with scenarios {
  with_server(() => {
    ann = sign_up("ann")
    problem = problem_without_format(ann)
    _ = ann.put("{problem}/format", "line N K\n2 <= N <= 100\n1 <= K <= N - 1", :text)
    for (name, file) in [("a", "2 1\n"), ("b", "100 1\n"), ("c", "100 99\n")] {
      expect ann.put("{problem}/tests/{name}", file, :text).status() == 201
    }

    report = ann.get("{problem}/coverage")
    expect report.json_at("untested") == "[]" and report.int_at("reached.size") == 4
    expect not report.contains("implied")
    expect ann.get("{problem}/tests/c").json_at("only_here") == only()
  })
}
