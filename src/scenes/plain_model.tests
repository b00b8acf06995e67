// Compares the server with a plain model of one problem, on generated moves.
import tasks
import server/scenarios { TestClient, power_loss, start }
import ./helpers {
  add_tester, await_rechecks, most_n, only, only_here_of_each, problem_without_format, sign_up,
  with_server,
}

// Ann is a setter, Bo a tester and Cy a contestant. Each file is one number, and each format is
// `N <= limit`, with a subtask for 1.
type Person = ann | bo | cy
type Slot = a | b
type Small = Int where 1 <= it <= 3

type Move =
  | submit(Person, Slot, Small)
  | delete(Person, Slot)
  | show(Slot)
  | hide(Slot)
  | limit(Small)
  | crash

type Moves = List<Move> where it.size <= 12

data ModelTest { number: Small, submitter: Person, is_hidden: Bool = true }
data Model { limit: Small, tests: Map<Slot, ModelTest> }

fn Model.may_write(self, person: Person, slot: Slot) -> Bool {
  match person {
    :ann => true
    :bo => @tests.get(slot).map(it => it.submitter == :bo and it.is_hidden) else true
    :cy => false
  }
}

// Returns whether the move is allowed.
fn Model.make(edit self, move: Move) -> Bool {
  match move {
    :submit(submitter, slot, number) => {
      if not @may_write(submitter, slot) { return false }
      @tests[slot] = ModelTest { number, submitter }
    }
    :delete(person, slot) =>
      return @may_write(person, slot) and @tests.swap_remove(slot) is not none
    :show(slot) | :hide(slot) => {
      edit stored = @tests.get(slot) else return false
      stored.is_hidden = move is :hide(_)
    }
    :limit(limit) => @limit = limit
    :crash => {}
  }

  true
}

fn make_on_server(move: Move, problem: Str, clients: [TestClient]) -> Bool {
  (ann, tests) = (clients[0], "{problem}/tests")
  reply = match move {
    :submit(by, slot, number) => clients[Int(by)].put("{tests}/{slot.name}", "{number}\n", :text)
    :delete(by, slot) => clients[Int(by)].delete("{tests}/{slot.name}")
    :show(slot) => ann.patch("{tests}/{slot.name}", `{"is_hidden":false}`)
    :hide(slot) => ann.patch("{tests}/{slot.name}", `{"is_hidden":true}`)
    :limit(n) => ann.put("{problem}/format", "line N\nN <= {n}\nsubtask one\nN == 1\nend", :text)
    :crash => {
      power_loss()
      start([])
      return true
    }
  }

  expect reply.status() is 200 | 201 | 204 | 403 | 404
  reply.status() < 400
}

// A verdict may be pending, but it's never an old format's or an old file's.
fn Model.expect_tests(self, problem: Str, client: TestClient, is_staff: Bool) {
  var count = 0
  for slot in Slot.all {
    path = "{problem}/tests/{slot.name}"
    (shown, input) = (client.get(path), client.get("{path}/input"))
    if @tests.get(slot) is some(it) and (is_staff or not it.is_hidden) {
      status = shown.text_at("verdict.status")
      expect status == "pending"
        or status == if it.number <= @limit { "accepted" } else { "rejected" }
      expect input.body == "{it.number}\n"
      count += 1
    } else {
      expect shown.status() == 404 and input.status() == 404
    }
  }

  expect client.get("{problem}/tests").int_at("tests.size") == count
}

fn Model.expect_coverage(self, problem: Str, client: TestClient) {
  await_rechecks(client, problem, 30m)
  (report, numbers) = (client.get("{problem}/coverage"), @tests.values().map(it => it.number))
  expect report.int_at("tests.accepted") == numbers.count(number => number <= @limit)
  expect report.int_at("tests.rejected") == numbers.count(number => number > @limit)
  expect report.int_at("subtasks.0.tests") == numbers.count(number => number == 1)
  expect report.int_at("untested.size") == Int(not numbers.has(@limit))
}

// Call this once no test is pending.
fn Model.expect_only_here(self, problem: Str, client: TestClient) {
  maximum = most_n.replace("100", "{@limit}")
  expect only_here_of_each(client, problem) == Slot.all.filter_map(slot => {
    number = (try @tests.get(slot)).number
    if number > @limit { return "rejected" }
    if @tests.any((other, it) => other != slot and it.number == number) { return only() }
    subtasks = if number == 1 { `{"name":"one","tests":1}` } else { "" }
    if number == @limit { only([maximum], subtasks) } else { only([], subtasks) }
  })
}

test "the server agrees with a plain model of one problem" (moves: Moves) with scenarios {
  set_time_limit(5m)
  with_server(() => {
    ann = sign_up("ann")
    problem = problem_without_format(ann)
    clients = [ann, add_tester(ann, problem, "bo"), sign_up("cy")]
    _ = ann.patch(problem, `{"is_published":true}`)

    var model = Model { limit: 2, tests: Map() }
    opening: List<Move> = [:limit(2), :submit(:bo, :a, 2), :submit(:bo, :b, 3), :show(:a)]
    for move in opening + moves {
      expect make_on_server(move, problem, clients) == model.make(move)
      model.expect_tests(problem, clients[1], is_staff: true)
      model.expect_tests(problem, clients[2], is_staff: false)
      model.expect_coverage(problem, clients[1])
      model.expect_only_here(problem, clients[1])
    }
  })
}
