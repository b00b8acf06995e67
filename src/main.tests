// These tests run the real server on a simulated network, disk and clock.
import tasks
import server/access_test { Customer }
import server/request_search
import server/scenarios { TestClient, anonymous, power_loss, set_disk_fault, start, wait }
import server/two_worlds
import ./scenes/helpers {
  add_tester, await_rechecks, most_n, only, only_here_of_each, problem_with_format,
  problem_without_format, published_problem_with_sample, settled_status, sign_up, with_server,
}

test "changing a format rechecks every stored test" with scenarios {
  with_server(() => {
    ann = sign_up("ann")
    problem = problem_without_format(ann)
    paths = List.filled_by(4, n => "{problem}/tests/{n}")
    for n, path in paths {
      expect ann.put(path, "{n}\n", :text).text_at("verdict.status") == "pending"
    }

    _ = ann.put("{problem}/format", "line N\nN <= 1", :text)
    expect paths.map(it => settled_status(ann, it))
      == ["accepted", "accepted", "rejected", "rejected"]

    _ = ann.put("{problem}/format", "line N\nN >= 1\nsubtask big\nN == 3\nend", :text)
    expect paths.map(it => settled_status(ann, it))
      == ["rejected", "accepted", "accepted", "accepted"]
    expect ann.get(paths[3]).json_at("verdict.subtasks") == `["big"]`
  })
}

test "whatever fails, a test ends up judged by the format that was saved" with scenarios {
  set_time_limit(5m)
  with_server(() => {
    ann = sign_up("ann")
    problem = problem_with_format(ann)
    _ = ann.put("{problem}/tests/a", "1\n1\n", :text)
    reply = simulate(() => {
      sent = ann.put("{problem}/format", "line N", :text)
      wait(1s)
      sent
    })

    is_changed = ann.get("{problem}/format").body == "line N"
    if reply.end is :status(200) { expect is_changed }
    expect settled_status(ann, "{problem}/tests/a")
      == if is_changed { "rejected" } else { "accepted" }
  })
}

test "when formats and files race, the last file is judged by the last format" with scenarios {
  set_time_limit(5m)
  with_server(() => {
    ann = sign_up("ann")
    problem = problem_with_format(ann)
    (bo, path) = (add_tester(ann, problem, "bo"), "{problem}/tests/a")
    _ = bo.put(path, "7\n", :text)
    statuses = simulate(only: [], () => tasks.map_index(4, n => {
      if n % 2 == 0 {
        ann.put("{problem}/format", "line N\nN == {n}", :text).status()
      } else {
        bo.put(path, "{n}\n", :text).status()
      }
    }))

    expect statuses is [200, 200 | 409, 200, 200 | 409] and settled_status(ann, path) == "rejected"
    (format, input) = (ann.get("{problem}/format").body, ann.get("{path}/input").body)
    expect [1, 3].any(n => input == "{n}\n" and statuses[n] == 200)
    expect ann.get(path).text_at("verdict.message")
      == "expected {format.lines()[1]}, but N is {input.trim()}"
  })
}

test "the untested extremes follow the tests and the format" with scenarios {
  with_server(() => {
    ann = sign_up("ann")
    expect ann.get("{problem_without_format(ann)}/coverage").status() == 409

    problem = problem_with_format(ann)
    path = "{problem}/coverage"
    _ = ann.put("{problem}/tests/a", "3\n1 1 9\n", :text)
    _ = ann.put("{problem}/tests/b", "1\n5\n", :text)
    _ = ann.put("{problem}/tests/c", "2\n5 5 \n", :text)
    report = ann.get(path)
    expect report.json_at("tests") == `{"accepted":2,"rejected":1,"undecided":0,"pending":0}`
    expect report.json_at("subtasks") == `[{"name":"small","tests":1}]`
    expect report.json_at("untested")
      == `[{"limit":"N <= 2","kind":"maximum","of":"N","subtask":"small","tests":0}]`

    _ = ann.delete("{problem}/tests/b")
    expect ann.get(path).text_at("untested.0.limit") == "1 <= N"

    _ = ann.put("{problem}/format", "line N\nline A[N]\nA <= 9\nN <= 4", :text)
    await_rechecks(ann, problem)
    expect ann.get(path).json_at("untested")
      == `[{"limit":"N <= 4","kind":"maximum","of":"N","tests":0}]`
  })
}

test "coverage shows a kind of query that no accepted test uses" with scenarios {
  with_server(() => {
    ann = sign_up("ann")
    problem = problem_with_format(ann)
    expect ann.get("{problem}/coverage").json_at("options") == "[]"

    // The first test is stored before the format, so it's a recheck that finds its options.
    _ = ann.put("{problem}/tests/a", "5 2\n2 1 5\n2 3 3\n", :text)
    format = "line N Q\nrepeat Q\nchoose\nline 1 I X as update\nline 2 L R as ask\nend\nend\n"
      + "1 <= I <= N\n1 <= X <= 9\n1 <= L <= R <= N\nsum(ask) >= 1\n"
      + "subtask static\nupdate == 0\nend\nsubtask once\ndistinct(I)\nsum(X) <= 9\nend\n"
    expect ann.put("{problem}/format", format + "X <= R", :text).status() == 422
    expect ann.put("{problem}/format", format, :text).status() == 200
    _ = ann.put("{problem}/tests/b", "5 1\n1 2 9\n", :text)
    expect ann.put("{problem}/tests/c", "5 1\n3\n", :text).text_at("verdict.fault")
      == "unknown_option"
    await_rechecks(ann, problem)

    power_loss()
    start([])
    report = ann.get("{problem}/coverage")
    expect report.json_at("options")
      == `[{"line":4,"tag":"1","tests":0},{"line":5,"tag":"2","tests":1}]`
    expect report.json_at("untested").contains(`"X <= 9"`)
  })
}

test "a contestant sees a published problem's samples, and no other test" with scenarios {
  with_server(() => {
    (ann, cy) = (sign_up("ann"), sign_up("cy"))
    problem = problem_with_format(ann)
    bo = add_tester(ann, problem, "bo")
    (sample, secret) = ("{problem}/tests/sample", "{problem}/tests/secret")
    for path in [sample, secret] { _ = bo.put(path, "1\n1\n", :text) }
    expect bo.patch(sample, `{"is_hidden":false}`).status() == 403
    expect ann.patch(sample, `{"is_hidden":false}`).status() == 200
    expect cy.get(sample).status() == 404 and cy.get("/published").int_at("problems.size") == 0

    expect ann.patch(problem, `{"is_published":true}`).status() == 200
    expect cy.get("/published").text_at("problems.0.title") == "Roads"
    only_here = ",\"only_here\":{ann.get(sample).json_at("only_here")}"
    expect cy.get("{problem}/tests").json_at("tests")
      == "[{ann.get(sample).body.replace(only_here, "")}]"
    expect cy.get("{sample}/input").body == "1\n1\n"
    expect cy.get(secret).status() == 404 and cy.get("{secret}/input").status() == 404
    expect cy.get("{problem}/coverage").status() == 403 and cy.delete(sample).status() == 403

    // A sample is rechecked like any other test.
    _ = ann.put("{problem}/format", "line N", :text)
    expect settled_status(cy, sample) == "rejected"

    // Nobody has said that the file which replaces a sample may be shown.
    expect bo.put(sample, "2\n", :text).status() == 403
    expect ann.put(sample, "2\n", :text).status() == 200
    expect cy.get("{sample}/input").status() == 404
  })
}

test "a contestant can't tell that there's a hidden test" with scenarios {
  set_time_limit(5m)
  two_worlds.run(with_server, worlds => {
    (ann, cy) = (sign_up("ann"), sign_up("cy"))
    problem = published_problem_with_sample(ann)
    _ = worlds.secretly(
      owner: ann,
      outsiders: [cy, anonymous()],
      () => ann.put("{problem}/tests/secret", "3\n9 9 9\n", :text),
    )
    _ = cy.delete("{problem}/staff/ann")
    _ = anonymous().delete("{problem}/staff/ann")
    worlds.also_get(["{problem}/tests/secret", "{problem}/tests/secret/input"])
  })
}

test "a contestant can't tell a sample that's hidden again or replaced from one that's deleted"
    with scenarios {
  set_time_limit(5m)
  is_replaced = each(false, true)
  two_worlds.run(with_server, worlds => {
    (ann, cy) = (sign_up("ann"), sign_up("cy"))
    problem = published_problem_with_sample(ann)
    sample = "{problem}/tests/sample"
    expect cy.get(sample).status() == 200 and cy.get("{sample}/input").status() == 200
    _ = worlds.secretly_either(
      owner: ann,
      outsiders: [cy],
      () => if is_replaced {
        ann.put(sample, "1\n9\n", :text)
      } else {
        ann.patch(sample, `{"is_hidden":true}`)
      },
      () => ann.delete(sample),
    )
    _ = cy.delete("{problem}/staff/ann")
    worlds.also_get([sample, "{sample}/input"])
  })
}

test "a contestant who watches a sample's recheck can't tell that hidden tests have them too"
    with scenarios {
  set_time_limit(5m)
  two_worlds.run(with_server, worlds => {
    (ann, cy) = (sign_up("ann"), sign_up("cy"))
    problem = published_problem_with_sample(ann)
    _ = worlds.secretly(owner: ann, outsiders: [cy], () => {
      for name in 1..=4 { _ = ann.put("{problem}/tests/{name}", "1\n9\n", :text) }
      ann.put("{problem}/tests/sample2", "1\n9\n", :text)
    })

    // Each recheck now takes a while, as a large file's does. The format rejects only hidden tests.
    set_disk_fault(:slow(1s))
    _ = ann.put("{problem}/format", "line N\nline A\nA < 9", :text)
    for _ in 0..12 {
      _ = cy.get("{problem}/tests")
      wait(700ms)
    }

    set_disk_fault(:ok)
    expect settled_status(cy, "{problem}/tests/sample") == "accepted"
    wait(1m)
    _ = cy.delete("{problem}/staff/ann")
  })
}

test "a test that's unhidden while it's pending stops waiting behind hidden ones" with scenarios {
  with_server(() => {
    ann = sign_up("ann")
    problem = problem_with_format(ann)
    for name in 10..=39 { _ = ann.put("{problem}/tests/{name}", "1\n", :text) }

    set_disk_fault(:slow(1s))
    _ = ann.put("{problem}/format", "line N", :text)
    shown = ann.patch("{problem}/tests/39", `{"is_hidden":false}`)
    expect shown.text_at("verdict.status") == "pending"
    expect settled_status(ann, "{problem}/tests/39") == "accepted"
    expect ann.get("{problem}/coverage").int_at("tests.pending") >= 15
  })
}

// One club's unpublished problem, with a setter, a tester, and a tester who will be dismissed.
fn set_up_club(name: Str) -> Customer {
  setter = sign_up(name)
  problem = problem_without_format(setter, "{name}'s problem")
  (tester, spare) =
    (add_tester(setter, problem, "{name}-tester"), add_tester(setter, problem, "{name}-spare"))
  _ = setter.put("{problem}/format", "line N  # by {name}", :text)
  _ = tester.put("{problem}/tests/{name}.in", "{name}\n", :text)
  Customer {
    people: [setter, tester],
    leavers: [(spare, setter.new_request("DELETE", "{problem}/staff/{name}-spare", ""))],
  }
}

test "each route keeps an unpublished problem to its staff" with scenarios {
  set_time_limit(10m)

  // A setter may appoint any member to their own problem, by name.
  access_test.run(with_server, set_up_club, [
    :shared_input("PUT /problems/:id/staff/:name", "name"),
  ])
}

test "no sequence of requests breaks a rule" (seed: request_search.Seed) with scenarios {
  set_time_limit(5m)
  request_search.run(with_server, seed, set_up_club)
}

test "a file that's being checked as the format changes is checked again" with scenarios {
  set_time_limit(5m)
  with_server(() => {
    ann = sign_up("ann")
    problem = problem_with_format(ann)

    // The file arrives while the new format is still being saved, so it's checked by the old one.
    set_disk_fault(:slow(1s))
    (_, submitted) = tasks.all(
      () => ann.put("{problem}/format", "line N", :text),
      () => {
        wait(300ms)
        ann.put("{problem}/tests/a", "5\n", :text)
      },
    )

    set_disk_fault(:ok)
    expect submitted.text_at("verdict.status") == "pending"
    expect settled_status(ann, "{problem}/tests/a") == "accepted"
  })
}

// Ann is a setter, Bo a tester and Cy a contestant. Each file is one number, and each format is
// `N <= limit`, with a subtask for 1.
type Person = ann | bo | cy
type Slot = a | b
type Small = Int where 1 <= it <= 3

type Move =
  | submit(Person, Slot, Small)
  | delete(Person, Slot)
  | show(Slot)
  | hide(Slot)
  | limit(Small)
  | crash

type Moves = List<Move> where it.size <= 12

data ModelTest { number: Small, submitter: Person, is_hidden: Bool = true }
data Model { limit: Small, tests: Map<Slot, ModelTest> }

fn Model.may_write(self, person: Person, slot: Slot) -> Bool {
  match person {
    :ann => true
    :bo => @tests.get(slot).map(it => it.submitter == :bo and it.is_hidden) else true
    :cy => false
  }
}

// Returns whether the move is allowed.
fn Model.make(edit self, move: Move) -> Bool {
  match move {
    :submit(submitter, slot, number) => {
      if not @may_write(submitter, slot) { return false }
      @tests[slot] = ModelTest { number, submitter }
    }
    :delete(person, slot) =>
      return @may_write(person, slot) and @tests.swap_remove(slot) is not none
    :show(slot) | :hide(slot) => {
      edit stored = @tests.get(slot) else return false
      stored.is_hidden = move is :hide(_)
    }
    :limit(limit) => @limit = limit
    :crash => {}
  }

  true
}

fn make_on_server(move: Move, problem: Str, clients: [TestClient]) -> Bool {
  (ann, tests) = (clients[0], "{problem}/tests")
  reply = match move {
    :submit(by, slot, number) => clients[Int(by)].put("{tests}/{slot.name}", "{number}\n", :text)
    :delete(by, slot) => clients[Int(by)].delete("{tests}/{slot.name}")
    :show(slot) => ann.patch("{tests}/{slot.name}", `{"is_hidden":false}`)
    :hide(slot) => ann.patch("{tests}/{slot.name}", `{"is_hidden":true}`)
    :limit(n) => ann.put("{problem}/format", "line N\nN <= {n}\nsubtask one\nN == 1\nend", :text)
    :crash => {
      power_loss()
      start([])
      return true
    }
  }

  expect reply.status() is 200 | 201 | 204 | 403 | 404
  reply.status() < 400
}

// A verdict may be pending, but it's never an old format's or an old file's.
fn Model.expect_tests(self, problem: Str, client: TestClient, is_staff: Bool) {
  var count = 0
  for slot in Slot.all {
    path = "{problem}/tests/{slot.name}"
    (shown, input) = (client.get(path), client.get("{path}/input"))
    if @tests.get(slot) is some(it) and (is_staff or not it.is_hidden) {
      status = shown.text_at("verdict.status")
      expect status == "pending"
        or status == if it.number <= @limit { "accepted" } else { "rejected" }
      expect input.body == "{it.number}\n"
      count += 1
    } else {
      expect shown.status() == 404 and input.status() == 404
    }
  }

  expect client.get("{problem}/tests").int_at("tests.size") == count
}

fn Model.expect_coverage(self, problem: Str, client: TestClient) {
  await_rechecks(client, problem, 30m)
  (report, numbers) = (client.get("{problem}/coverage"), @tests.values().map(it => it.number))
  expect report.int_at("tests.accepted") == numbers.count(number => number <= @limit)
  expect report.int_at("tests.rejected") == numbers.count(number => number > @limit)
  expect report.int_at("subtasks.0.tests") == numbers.count(number => number == 1)
  expect report.int_at("untested.size") == Int(not numbers.has(@limit))
}

// Call this once no test is pending.
fn Model.expect_only_here(self, problem: Str, client: TestClient) {
  maximum = most_n.replace("100", "{@limit}")
  expect only_here_of_each(client, problem) == Slot.all.filter_map(slot => {
    number = (try @tests.get(slot)).number
    if number > @limit { return "rejected" }
    if @tests.any((other, it) => other != slot and it.number == number) { return only() }
    subtasks = if number == 1 { `{"name":"one","tests":1}` } else { "" }
    if number == @limit { only([maximum], subtasks) } else { only([], subtasks) }
  })
}

test "the server agrees with a plain model of one problem" (moves: Moves) with scenarios {
  set_time_limit(5m)
  with_server(() => {
    ann = sign_up("ann")
    problem = problem_without_format(ann)
    clients = [ann, add_tester(ann, problem, "bo"), sign_up("cy")]
    _ = ann.patch(problem, `{"is_published":true}`)

    var model = Model { limit: 2, tests: Map() }
    opening: List<Move> = [:limit(2), :submit(:bo, :a, 2), :submit(:bo, :b, 3), :show(:a)]
    for move in opening + moves {
      expect make_on_server(move, problem, clients) == model.make(move)
      model.expect_tests(problem, clients[1], is_staff: true)
      model.expect_tests(problem, clients[2], is_staff: false)
      model.expect_coverage(problem, clients[1])
      model.expect_only_here(problem, clients[1])
    }
  })
}

test "while a recheck waits, nobody is shown the old verdict" with scenarios {
  with_server(() => {
    (ann, cy) = (sign_up("ann"), sign_up("cy"))
    problem = published_problem_with_sample(ann)
    set_disk_fault(:slow(1s))
    _ = ann.put("{problem}/format", "line N\nline A\n1 <= N\nA <= 1 / (N - 1)", :text)
    expect cy.get("{problem}/tests").text_at("tests.0.verdict.status") == "pending"
    report = ann.get("{problem}/coverage")
    expect report.json_at("tests") == `{"accepted":0,"rejected":0,"undecided":0,"pending":1}`
    expect report.int_at("reached.size") == 0
    expect only_here_of_each(ann, problem) == ["pending"]

    expect settled_status(cy, "{problem}/tests/sample") == "undecided"
    expect ann.get("{problem}/coverage").int_at("tests.undecided") == 1
    expect only_here_of_each(ann, problem) == ["undecided"]
  })
}

test "a maximum that two limits imply is untested until an accepted test reaches it"
    with scenarios {
  with_server(() => {
    ann = sign_up("ann")
    problem = problem_without_format(ann)
    _ = ann.put("{problem}/format", "line N K\n1 <= N <= 10^5\n1 <= K <= N", :text)
    _ = ann.put("{problem}/tests/a", "1 1\n", :text)
    _ = ann.put("{problem}/tests/b", "100000 1\n", :text)
    missed = `[{"limit":"K <= 100000","kind":"maximum","of":"K","tests":0,"implied":true}]`
    expect ann.get("{problem}/coverage").json_at("untested") == missed

    expect ann.put("{problem}/tests/c", "5 100000\n", :text).text_at("verdict.status") == "rejected"
    expect ann.get("{problem}/coverage").json_at("untested") == missed

    _ = ann.put("{problem}/tests/d", "100000 100000\n", :text)
    report = ann.get("{problem}/coverage")
    expect report.json_at("untested") == "[]"
    expect report.json_at("reached.3") == `{"limit":"K <= N","kind":"maximum","of":"K","tests":2}`
    expect report.json_at("reached.4")
      == `{"limit":"K <= 100000","kind":"maximum","of":"K","tests":1,"implied":true}`
  })
}

const pair_format = "line N K\n1 <= K <= N <= 100\nsubtask small\nN <= 10\nend"

fn problem_with_three_tests(setter: TestClient) -> Text {
  problem = problem_with_format(setter, pair_format)
  for (name, file) in [("a", "1 1\n"), ("b", "100 1\n"), ("c", "50 7\n")] {
    expect setter.put("{problem}/tests/{name}", file, :text).status() == 201
  }

  problem
}

const least_k = `{"limit":"1 <= K","kind":"minimum","of":"K","tests":1}`
const k_at_n = `{"limit":"K <= N","kind":"maximum","of":"K","tests":1}`
const least_n = `{"limit":"1 <= N","kind":"minimum","of":"N","tests":1,"implied":true}`
const small = `{"name":"small","tests":1}`

fn only_in_pairs() -> List<Text> { [only([k_at_n, least_n], small), only([most_n]), only()] }

test "a setter and a tester see what each test alone covers, also after a restart" with scenarios {
  with_server(() => {
    ann = sign_up("ann")
    problem = problem_with_three_tests(ann)
    expect only() == `{"extremes":[],"subtasks":[],"options":[]}`
    expect only_here_of_each(ann, problem) == only_in_pairs()

    power_loss()
    start([])
    expect only_here_of_each(add_tester(ann, problem, "bo"), problem) == only_in_pairs()
  })
}

test "what a test alone covers follows an upload and a deletion" with scenarios {
  with_server(() => {
    ann = sign_up("ann")
    problem = problem_with_three_tests(ann)
    most_k = only([`{"limit":"K <= 100","kind":"maximum","of":"K","tests":1,"implied":true}`])
    expect ann.put("{problem}/tests/d", "100 100\n", :text).json_at("only_here") == most_k
    expect only_here_of_each(ann, problem) == [only([least_n], small), only(), only(), most_k]

    expect ann.delete("{problem}/tests/d").status() == 204
    expect only_here_of_each(ann, problem) == only_in_pairs()
  })
}

test "a test may be alone at a subtask's extreme, and not alone in the subtask" with scenarios {
  with_server(() => {
    ann = sign_up("ann")
    problem = problem_with_three_tests(ann)
    most_small = only([`{"limit":"N <= 10","kind":"maximum","of":"N","subtask":"small","tests":1}`])
    expect ann.put("{problem}/tests/d", "10 10\n", :text).json_at("only_here") == most_small
    expect only_here_of_each(ann, problem) == [only([least_n]), only([most_n]), only(), most_small]
  })
}

test "a rejected test covers nothing, and takes nothing from another" with scenarios {
  with_server(() => {
    ann = sign_up("ann")
    problem = problem_with_three_tests(ann)
    expect not ann.put("{problem}/tests/d", "100 101\n", :text).contains("only_here")
    expect only_here_of_each(ann, problem) == only_in_pairs() + ["rejected"]
  })
}

test "a file that's replaced doesn't count against its replacement" with scenarios {
  with_server(() => {
    ann = sign_up("ann")
    path = "{problem_with_three_tests(ann)}/tests/b"
    expect ann.put(path, "100 1\n", :text).json_at("only_here") == only([most_n])
    expect ann.patch(path, `{"is_hidden":true}`).json_at("only_here") == only([most_n])
    expect ann.put(path, "99 1\n", :text).json_at("only_here") == only()
  })
}

test "what a test alone covers follows a new format" with scenarios {
  with_server(() => {
    ann = sign_up("ann")
    problem = problem_with_three_tests(ann)
    _ = ann.put("{problem}/format", pair_format.replace("100", "50"), :text)
    await_rechecks(ann, problem)
    expect only_here_of_each(ann, problem)
      == [only([least_k, k_at_n, least_n], small), "rejected", only([most_n.replace("100", "50")])]
  })
}

test "a test may be alone in taking an option" with scenarios {
  with_server(() => {
    ann = sign_up("ann")
    problem = problem_without_format(ann)
    format = "line Q\nrepeat Q\nchoose\nline 1 X\nline \"pop\"\nend\nend\nX <= 9"
    _ = ann.put("{problem}/format", format, :text)
    _ = ann.put("{problem}/tests/a", "2\n1 9\npop\n", :text)
    _ = ann.put("{problem}/tests/b", "1\n1 9\n", :text)
    expect only_here_of_each(ann, problem)
      == [only(options: `{"line":5,"tag":"pop","tests":1}`), only()]
  })
}

test "a test that has no format yet covers nothing" with scenarios {
  with_server(() => {
    ann = sign_up("ann")
    problem = problem_without_format(ann)
    expect not ann.put("{problem}/tests/a", "1 1\n", :text).contains("only_here")
    expect only_here_of_each(ann, problem) == ["pending"]
  })
}

test "a contestant isn't told what a sample alone covers" with scenarios {
  with_server(() => {
    (ann, cy) = (sign_up("ann"), sign_up("cy"))
    problem = problem_with_three_tests(ann)
    _ = ann.patch(problem, `{"is_published":true}`)
    expect ann.patch("{problem}/tests/b", `{"is_hidden":false}`).json_at("only_here")
      == only([most_n])
    expect only_here_of_each(ann, problem) == only_in_pairs()
    expect only_here_of_each(cy, problem) == ["accepted"]
  })
}

test "of several uploads that race to an extreme, just one is told that it's alone" with scenarios {
  set_time_limit(5m)
  with_server(() => {
    ann = sign_up("ann")
    problem = problem_without_format(ann)
    _ = ann.put("{problem}/format", "line N\nN <= 100", :text)
    clients = [ann, add_tester(ann, problem, "bo")]
    told = simulate(only: [], () => tasks.map_index(3, n => {
      clients[n % 2].put("{problem}/tests/{n}", "100\n", :text).json_at("only_here")
    }))

    expect told.count(it => it == only([most_n])) == 1 and told.count(it => it == only()) == 2
    expect only_here_of_each(ann, problem) == [only(), only(), only()]
  })
}

test "of racing writes to a test, one that's refused has lost to another, and stores nothing"
    with scenarios {
  set_time_limit(5m)
  with_server(() => {
    (ann, cy) = (sign_up("ann"), sign_up("cy"))
    problem = published_problem_with_sample(ann)
    path = "{problem}/tests/sample"
    statuses = simulate(only: [], () => tasks.map_index(5, n => match n {
      0 | 1 => ann.put(path, "{n}\n", :text).status()
      2 => ann.delete(path).status()
      3 => cy.delete(path).status()
      else => ann.put("{problem}/tests/other", "1\n", :text).status()
    }))

    expect statuses is [200 | 201 | 409, 200 | 201 | 409, 204 | 409, 403, 201]
    input = ann.get("{path}/input")
    if statuses[2] == 204 and not statuses[..2].has(201) {
      expect input.status() == 404
    } else {
      expect [0, 1].any(n => input.body == "{n}\n" and statuses[n] != 409)
    }
  })
}

test "an upload that the disk doesn't take overtakes nothing" with scenarios {
  set_time_limit(5m)
  with_server(() => {
    ann = sign_up("ann")
    path = "{problem_with_format(ann)}/tests/a"
    replies = simulate(only: [:error], () => tasks.map_index(2, n => ann.put(path, "{n}\n", :text)))
    for n, reply in replies {
      if reply.end is :status(409) { expect ann.get("{path}/input").body == "{1 - n}\n" }
    }
  })
}

test "a limit with arithmetic implies no extreme, so a needed test may cover nothing alone"
    with scenarios {
  with_server(() => {
    ann = sign_up("ann")
    problem = problem_without_format(ann)
    _ = ann.put("{problem}/format", "line N K\n2 <= N <= 100\n1 <= K <= N - 1", :text)
    for (name, file) in [("a", "2 1\n"), ("b", "100 1\n"), ("c", "100 99\n")] {
      expect ann.put("{problem}/tests/{name}", file, :text).status() == 201
    }

    report = ann.get("{problem}/coverage")
    expect report.json_at("untested") == "[]" and report.int_at("reached.size") == 4
    expect not report.contains("implied")
    expect ann.get("{problem}/tests/c").json_at("only_here") == only()
  })
}
