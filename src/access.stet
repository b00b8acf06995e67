// Who may do what. Handlers look inside rows only through these functions, and don't test the
// caller themselves.
import error
import settings
import sha256
import server/http
import server/private_rows { Private, Reader }
import server/saved_state { Tx }
import ./checking/verdict { Verdict }
import ./state { Format, Problem, Role, State }
import ./test_file { Checked, TestFile }

// If the club has no key, any member may start a problem.
pub type Club { key: settings.Secret? }

pub fn Club.from_settings() -> Club {
  // `settings.secret` would take an empty variable for one that isn't set, and let everyone in.
  text = Env.get("CLUB_KEY") else return Club { key: none }
  if text == "" { fail settings.invalid("CLUB_KEY", "can't be empty") }
  Club { key: settings.Secret.of(text) }
}

// Fails unless someone who offers this key may start a problem.
pub fn Club.permit_starting(self, offered: Str?) {
  claim succeeds
    == if @key is some(key) { offered is some(it) and it.bytes == key.expose().bytes } else { true }

  key = @key else return
  if offered is some(it) and sha256.constant_time_eq(it, key.expose()) { return }
  fail error.forbidden(code: "wrong_club_key")
}

// Someone who may see a problem. One with no role is a contestant.
pub check Viewer {
  reader: Reader,
  member: Text,
  pub readonly role: Role?,
  pub readonly problem: Problem,
}

// Returns none if there's no such problem, or the caller may not know of it.
pub fn find_viewer(state: State, caller: http.SignedIn<Text>, id: Str) -> Viewer? {
  claim if result is some(found) { found.is_for(state, caller.id, id) }
  claim if result is some(found) and found.role is none { found.problem.is_published }

  viewer_for(state, caller.id, id)
}

// Whether the viewer has what's stored now about this member and this problem.
pub spec fn Viewer.is_for(self, state: State, member: Str, id: Str) -> Bool {
  @reader.owner == id
    and @member == member
    and @role == state.role(id, member)
    and state.problems.row(id)?.read(@reader) == @problem
}

fn viewer_for(state: State, member: Str, id: Str) -> Viewer? {
  reader = private_rows.read_as(id)
  stored = try state.problems.get(id)
  problem = try stored.read(reader)
  role = state.role(id, member)
  if role is none and not problem.is_published { return none }
  Viewer { reader, member, role, problem }
}

pub type Action = see_problem | see_staff | see_coverage | submit | manage

table may(role: Role?, action: Action) -> Bool {
  _             | :see_problem                           => true
  some(:setter) | _                                      => true
  some(:tester) | :see_staff or :see_coverage or :submit => true
  _             | _                                      => false
}

// A problem that the caller may not know of gets 404, as if it didn't exist.
pub fn admit(state: State, caller: http.SignedIn<Text>, id: Str, action: Action) -> Viewer {
  claim if succeeds and action is not :see_problem { state.role(id, caller.id) is not none }
  claim if succeeds and action is :manage { state.role(id, caller.id) == :setter }
  claim if succeeds { result.is_for(state, caller.id, id) }

  permit(find_viewer(state, caller, id), action)
}

// Like `admit`, for the member that a change is made for, who is the one that `State.rules` judges.
pub fn admit_writer(state: State, tx: Tx, id: Str, action: Action) -> Viewer {
  claim if succeeds { result.is_for(state, tx.user_id, id) }

  permit(viewer_for(state, tx.user_id, id), action)
}

fn permit(take found: Viewer?, action: Action) -> Viewer {
  viewer = error.found(found)
  if not may(viewer.role, action) { fail error.forbidden(code: "not_allowed") }
  viewer
}

pub fn Viewer.may(self, action: Action) -> Bool { may(@role, action) }

fn Viewer.read_test(self, stored: Private<TestFile>) -> TestFile? {
  file = try stored.read(@reader)
  if @role is not none or not file.is_hidden { file } else { none }
}

// The problem's test of this name, whoever is asking.
pub spec fn Viewer.stored_test(self, state: State, name: Str) -> TestFile? {
  state.tests.row((@reader.owner, name))?.read(@reader)
}

// Staff get every test, and contestants get every one that isn't hidden.
pub spec fn Viewer.visible_test(self, state: State, name: Str) -> TestFile? {
  file = try @stored_test(state, name)
  if @role is none and file.is_hidden { none } else { file }
}

pub fn Viewer.find_test(self, state: State, name: Str) -> TestFile? {
  claim result == @visible_test(state, name)

  @read_test(try state.tests.get((@reader.owner, name)))
}

// The tests that the viewer may see, in the order of their names.
pub fn Viewer.tests(self, state: State) -> List<(Text, TestFile)> {
  claim every found in result { @visible_test(state, found.0) == found.1 }
  claim every name: Text {
    if @visible_test(state, name) is some(file) { result.has((name, file)) }
  }

  claim every later in 0..result.size {
    every earlier in 0..later { result[earlier].0 < result[later].0 }
  }

  rows = state.tests.all().under(@reader.owner).to_list()
  prove every row in rows { row.0.0 == @reader.owner }
  prove every later in 0..rows.size {
    every earlier in 0..later { rows[earlier].0 != rows[later].0 }
  }

  prove every later in 0..rows.size {
    every earlier in 0..later { rows[earlier].0 < rows[later].0 }
  }

  prove every later in 0..rows.size {
    every earlier in 0..later { rows[earlier].0.1 < rows[later].0.1 }
  }

  rows.filter_map((((_, name), stored)) => (name, try @read_test(stored)))
}

pub fn Viewer.find_input(self, state: State, name: Str) -> List<u8>? {
  claim (result is none) == (@visible_test(state, name) is none)

  _ = try @find_test(state, name)
  read_input(state, @reader, name)
}

fn read_input(state: State, reader: Reader, name: Str) -> List<u8> {
  var input = List<u8>()
  for row in state.chunks.all().under((reader.owner, name)) {
    input.extend(row.value().read(reader) else panic("a chunk belongs to its problem"))
  }

  input
}

// Returns none while the test waits to be checked. package.stet gives routes no other way to a
// verdict, so none can ask for an old format's.
pub fn Viewer.verdict_on(self, file: TestFile) -> Verdict? {
  claim result
    == if @problem.format is some(format) { file.verdict_for(format.revision) } else { none }

  file.verdict_for(@problem.format?.revision)
}

// Fails unless the viewer may delete or replace this test.
pub fn Viewer.permit_removing(self, file: TestFile) {
  if @role is not :setter and (file.submitter != @member or not file.is_hidden) {
    fail error.forbidden(code: "not_allowed")
  }
}

pub data StaleTest { upload: Text, format: Format, input: List<u8> }

// This and `record_recheck` have no caller to ask about, so package.stet lets only rechecks.stet
// use them. It returns none if the test is gone, or needs no recheck.
pub fn find_stale_test(state: State, id: Str, name: Str) -> StaleTest? {
  reader = private_rows.read_as(id)
  format = try read_format(state, reader)
  stored = try state.tests.get((id, name))
  file = try stored.read(reader)
  if file.verdict_for(format.revision) is not none { return none }
  StaleTest { upload: file.upload, format, input: read_input(state, reader, name) }
}

pub fn record_recheck(edit state: State, id: Str, name: Str, upload: Str, checked: Checked) {
  reader = private_rows.read_as(id)
  stored = state.tests.get((id, name)) else return
  var file = copy stored.read(reader) else panic("a test belongs to its problem")
  file.record(upload, checked, read_format(state, reader)?.revision)
  state.tests.put((id, name), Private(id, file))
}

fn read_format(state: State, reader: Reader) -> Format? {
  stored = try state.problems.get(reader.owner)
  (try stored.read(reader)).format
}
