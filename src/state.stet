// The stored data, and the rules that every change to it follows.
import error
import server/private_rows { Private }
import server/saved_state { Tx }
import server/store
import ./arrivals { Arrival }
import ./checking/checker
import ./checking/plan { Plan }
import ./rechecks
import ./test_file { Checked, TestFile }

pub type Title = Text where 1 <= it.char_count() <= 200

pub data Problem { title: Title, creator: Text, is_published: Bool = false, format: Format? = none }

// `revision` goes up by one each time that a format is saved. One that was saved before there were
// implied extremes has none, since its stored verdicts don't say which of them they reach.
pub data Format { source: Text, revision: Int, has_implied_extremes: Bool = false }

pub fn Format.to_plan(self) -> Plan {
  plan.compile(@source, @has_implied_extremes) catch _ {
    panic("a format is saved only if it compiles")
  }
}

pub fn Format.check_file(self, input: [u8]) -> Checked {
  Checked { revision: @revision, verdict: checker.check_file(@to_plan(), input) }
}

pub data ProblemIndexes { creator: store.Index<Text>, published: store.Index<Text> }

pub ProblemIndexes is store.Indexes<Text, Private<Problem>> {
  fn add_keys(edit self, id: Text, stored: Private<Problem>) {
    @creator.add(stored.read_for_index(@creator).creator)
    if stored.read_for_index(@published).is_published { @published.add(id) }
  }
}

// A problem's setters and testers are its staff.
pub type Role = setter | tester

pub data RoleIndexes { member: store.Index<Text> }

pub RoleIndexes is store.Indexes<(Text, Text), Role> {
  fn add_keys(edit self, key: (Text, Text), _role: Role) { @member.add(key.1) }
}

pub data TestIndexes { bytes_by_submitter: store.Index<Text> }

pub TestIndexes is store.Indexes<(Text, Text), Private<TestFile>> {
  fn add_keys(edit self, _key: (Text, Text), stored: Private<TestFile>) {
    file = stored.read_for_index(@bytes_by_submitter)
    @bytes_by_submitter.add_amount(file.submitter, file.size)
  }
}

pub data WriteIndexes { arrival: store.Index<Int> }

pub WriteIndexes is store.Indexes<(Text, Text), Int> {
  fn add_keys(edit self, _key: (Text, Text), number: Int) { @arrival.add(number) }
}

// The owner of each `Private` row is its problem's id. Routes look inside one through access.stet.
pub type State {
  pub problems: store.Table<Text, Private<Problem>, store.InMemory, ProblemIndexes> = store.Table(),

  // By problem and member.
  pub roles: store.Table<(Text, Text), Role, store.InMemory, RoleIndexes> = store.Table(),

  // By problem and name.
  pub tests: store.Table<(Text, Text), Private<TestFile>, store.InMemory, TestIndexes> =
    store.Table(),

  // The bytes of each test, by problem, name and position. Together they may not fit in memory.
  pub chunks: store.Table<(Text, Text, Int), Private<List<u8>>, store.OnDisk> = store.Table(),

  // By problem and name, the arrival number of the request that last stored or deleted the test. No
  // request outlasts a restart, so these aren't saved.
  pub last_writes: store.Table<(Text, Text), Int, store.Unsaved, WriteIndexes> = store.Table(),
}

pub State is store.Tables

pub const database = saved_state.Database<State>.new()

pub fn State.role(self, problem: Str, member: Str) -> Role? {
  // The rules and the routes both call this, so they would agree on a mistake in it.
  claim result == @roles.row((problem, member))

  @roles.get((problem, member))
}

// Call this in each change that stores or deletes a test. It fails if one that arrived later has
// already done so.
pub fn State.record_write(edit self, problem: Str, name: Str, arrival: Arrival) {
  if @last_writes.get((problem, name)) is some(last) and last >= arrival.number {
    fail error.conflict("a later request has stored or deleted this test", code: "overtaken")
  }

  // A write matters only while a request that arrived before it is unfinished.
  for key in @last_writes.all_by(it => it.arrival).before(arrival.oldest).keys() {
    @last_writes.remove(key)
  }

  @last_writes.put((problem, name), arrival.number)
}

const chunk_bytes = 64 << 10

pub fn State.put_test(edit self, problem: Str, name: Str, take file: TestFile, input: [u8]) {
  @remove_test(problem, name)
  @tests.insert((problem, name), Private(problem, file))
  for position, chunk in input.chunks(chunk_bytes) {
    invariant every key: (Text, Text, Int) {
      (key.0 == problem and key.1 == name) or identical(@chunks.row(key), (old @chunks).row(key))
    }

    @chunks.put((problem, name, position), Private(problem, copy chunk))
  }
}

pub fn State.remove_test(edit self, problem: Str, name: Str) {
  @tests.remove((problem, name))
  _ = @chunks.remove_range(:under((problem, name)))
}

pub State is saved_state.Stored {
  keeps_members = true
  keeps_jobs = true

  // All are checked on each change. A `keeps_rule` is also proved, for every route and job.
  fn rules(before: State, after: State, edit tx: Tx) {
    // A new table needs rules too.
    State { problems: _, roles: _, tests: _, chunks: _, last_writes: _ } = after

    filed_right =
      tx.keeps_rule("a problem is filed under its own id", is_filed_right(before, after))
    proved require filed_right

    by_setter = tx.keeps_rule(
      "only its setters change a problem or its staff",
      may_change_problems(tx.user_id, before, after),
    )
    proved require by_setter

    in_problem = tx.keeps_rule(
      "a test belongs to the problem that it's filed under",
      keeps_tests_in_problems(before, after),
    )
    proved require in_problem

    by_staff = tx.keeps_rule(
      "only its staff change a problem's tests",
      may_change_tests(tx.user_id, before, after),
    )
    proved require by_staff

    shown_by_setter = tx.keeps_rule(
      "only a setter shows a test to contestants",
      may_show_tests(tx.user_id, before, after),
    )
    proved require shown_by_setter

    revised =
      tx.keeps_rule("a changed format gets a later revision", revises_formats(before, after))
    proved require revised

    current = tx.keeps_rule(
      "a new verdict is for the current format",
      stores_current_verdicts(before, after),
    )
    proved require current

    with_test = tx.keeps_rule(
      "a test's bytes change only along with it",
      keeps_bytes_with_tests(before, after),
    )
    proved require with_test

    in_order = tx.keeps_rule(
      "a test is stored or deleted in order of arrival",
      writes_in_order(before, after),
    )
    proved require in_order

    tx.guard_rule("a change queues the rechecks that it needs", queues_rechecks(before, after, tx))
    refuse_past_limits(before, after, edit tx)
  }
}

// Routes leave these refusals to the store, so a client can meet them, and gets 409.
fn refuse_past_limits(before: State, after: State, edit tx: Tx) {
  State { problems, roles, tests, .. } = after

  has_setter = roles.all_changes(before.roles, ((id, _), _, _) => {
    not problems.has(id) or roles.all().under(id).values().has(:setter)
  })

  tx.guard_rule("a problem keeps a setter", has_setter, message: "A problem needs a setter.")

  few_staff = roles.all_changes(before.roles, ((id, _), _, _) => roles.count_under(id) <= 200)
  tx.guard_rule(
    "a problem's staff is limited",
    few_staff,
    message: "A problem may have at most 200 staff.",
  )

  few_problems = problems.count_by(it => it.creator, tx.user_id) <= 1_000
  tx.guard_rule(
    "a member's problems are limited",
    few_problems,
    message: "You may start at most 1,000 problems.",
  )

  few_tests = tests.all_changes(before.tests, ((id, _), _, _) => tests.count_under(id) <= 1_000)
  tx.guard_rule(
    "a problem's tests are limited",
    few_tests,
    message: "A problem may have at most 1,000 tests.",
  )

  few_bytes = tests.sum_by(it => it.bytes_by_submitter, tx.user_id) <= 20 << 30
  tx.guard_rule(
    "a member's bytes are limited",
    few_bytes,
    message: "You may store at most 20 GiB of tests.",
  )
}

fn is_filed_right(before: State, after: State) -> Bool {
  after.problems.all_changes(before.problems, (id, _, row) => row is none or row?.owner == id)
}

fn may_change_problems(user: Str, before: State, after: State) -> Bool {
  after.problems.all_changes(before.problems, (id, _, _) => may_manage(before, id, user))
    and after.roles.all_changes(before.roles, ((id, _), _, _) => may_manage(before, id, user))
}

fn may_manage(state: State, problem: Str, member: Str) -> Bool {
  not state.problems.has(problem) or state.role(problem, member) == :setter
}

fn keeps_tests_in_problems(before: State, after: State) -> Bool {
  has_problem = after.tests.all_changes(before.tests, ((id, _), _, row) => {
    row is none or (row?.owner == id and after.problems.has(id))
  })

  has_problem and after.problems.all_changes(before.problems, (id, _, row) => {
    row is not none or after.tests.count_under(id) == 0
  })
}

fn may_change_tests(user: Str, before: State, after: State) -> Bool {
  after.tests.all_changes(before.tests, ((id, _), old_row, new_row) => {
    before.role(id, user) is not none or (user == "" and is_recheck(id, old_row, new_row))
  })
}

fn may_show_tests(user: Str, before: State, after: State) -> Bool {
  after.tests.all_changes(before.tests, ((id, _), old_row, new_row) => {
    before.role(id, user) == :setter
      or is_recheck(id, old_row, new_row)
      or not is_sample(id, new_row)
  })
}

// A verdict names its format by revision, so one that was used again would bring old verdicts back.
fn revises_formats(before: State, after: State) -> Bool {
  after.problems.all_changes(before.problems, (id, old_row, new_row) => {
    earlier = opened(id, old_row)?.format else return true
    problem = opened(id, new_row) else return true
    problem.format is some(later) and (later == earlier or later.revision > earlier.revision)
  })
}

fn stores_current_verdicts(before: State, after: State) -> Bool {
  after.tests.all_changes(before.tests, ((id, _), old_row, new_row) => {
    file = opened(id, new_row) else return true
    file.is_unchecked()
      or file.verdict_for(opened(id, after.problems.get(id))?.format?.revision) is not none
      or (opened(id, old_row) is some(earlier) and file.differs_only_in_visibility(earlier))
  })
}

// A verdict names its bytes by `upload`. A test that's removed leaves none for the next of its
// name.
fn keeps_bytes_with_tests(before: State, after: State) -> Bool {
  are_new_uploads = after.chunks.all_changes(before.chunks, ((id, name, _), _, _) => {
    opened(id, after.tests.get((id, name)))?.upload
      != opened(id, before.tests.get((id, name)))?.upload
  })

  are_new_uploads and after.tests.all_changes(before.tests, (key, _, row) => {
    row is not none or after.chunks.count_under(key) == 0
  })
}

fn writes_in_order(before: State, after: State) -> Bool {
  after.tests.all_changes(before.tests, (key, old_row, new_row) => {
    opened(key.0, new_row)?.upload == opened(key.0, old_row)?.upload
      or (after.last_writes.get(key) is some(later)
        and not (before.last_writes.get(key) is some(earlier) and earlier >= later))
  })
}

fn queues_rechecks(before: State, after: State, tx: Tx) -> Bool {
  for_formats = after.problems.all_changes(before.problems, (id, old_row, new_row) => {
    opened(id, new_row)?.format == opened(id, old_row)?.format
      or rechecks.count_waiting(tx, id) >= after.tests.count_under(id)
  })

  for_formats and after.tests.all_changes(before.tests, ((id, _), old_row, new_row) => {
    file = opened(id, new_row) else return true
    not file.is_unchecked()
      or opened(id, old_row)?.upload == file.upload
      or opened(id, after.problems.get(id))?.format is none
      or rechecks.count_waiting(tx, id) > 0
  })
}

fn is_recheck(problem: Str, old_row: Private<TestFile>?, new_row: Private<TestFile>?) -> Bool {
  opened(problem, old_row) is some(earlier)
    and opened(problem, new_row) is some(later)
    and later.differs_only_in_verdict(earlier)
}

fn is_sample(problem: Str, row: Private<TestFile>?) -> Bool {
  opened(problem, row) is some(file) and not file.is_hidden
}

fn opened<T: Copy>(problem: Str, row: Private<T>?) -> T? {
  (try row).read(private_rows.read_as(problem))
}
