// The routes for a problem's tests.
import error
import json { Json }
import unicode
import server/http { Request, Response, SignedIn }
import server/private_rows { Private }
import server/verbs { Verbs }
import ./access { Viewer }
import ./arrivals { Arrivals }
import ./checking/coverage { Coverage, OnlyHere }
import ./checking/verdict { Doubt, Rejection }
import ./rechecks
import ./reports
import ./state { database, State }
import ./test_file { Checked, TestFile }

// Saving the largest file takes more than the usual CPU time if its lines are very short.
const whole_files = http.Options { max_body: 32 << 20, memory: 2 << 30, cpu: 2s, time_limit: 2m }

pub fn add_routes(edit router: http.Router<Text>) {
  router.read("GET /problems/:id/tests", list)
  router.read("GET /problems/:id/tests/:name", show)
  router.write("PATCH /problems/:id/tests/:name", set_visibility)
  router.write("DELETE /problems/:id/tests/:name", delete)
  router.with(whole_files, group => {
    group.write("PUT /problems/:id/tests/:name", submit)
    group.read("GET /problems/:id/tests/:name/input", download)
  })
}

type TestName = Text where is_test_name(it)

fn is_test_name(name: Str) -> Bool {
  1 <= name.char_count() <= 100
    and not name.starts_with(".")
    and name.chars.all(c => unicode.is_letter(c) or c is '0'..='9' | '.' | '_' | '-')
}

pub data TestView is Json {
  name: Text,
  bytes: Size,
  is_hidden: Bool,
  verdict: VerdictView,
  only_here: OnlyHere?,
}

pub type VerdictView = pending | accepted(Membership) | rejected(Rejection) | undecided(Doubt)
VerdictView is Json { tag = :member("status") }
pub data Membership { subtasks: List<Text> }

fn view_of(viewer: Viewer, name: Str, file: TestFile, covered: Coverage?) -> TestView {
  given = viewer.verdict_on(file)
  shown: VerdictView = match given {
    none => :pending
    some(:accepted(found)) => :accepted(Membership { subtasks: found.subtasks })
    some(:rejected(rejection)) => :rejected(rejection)
    some(:undecided(doubt)) => :undecided(doubt)
  }

  only_here = if given is some(:accepted(found)) { covered?.only_in(found) } else { none }
  TestView { name, bytes: file.size, is_hidden: file.is_hidden, verdict: shown, only_here }
}

// In a change, call this once the file is stored, so that it counts and the one it replaced
// doesn't.
fn view_of_one(state: State, viewer: Viewer, name: Str, file: TestFile) -> TestView {
  is_accepted = viewer.verdict_on(file) is some(:accepted(_))
  view_of(viewer, name, file, if is_accepted { reports.coverage_for(state, viewer) } else { none })
}

pub data TestList is Json { tests: List<TestView> }

// privacy.stet proves that these three say nothing of a hidden test. So put any new logic here, and
// not in their handlers.
pub fn list_for(state: State, caller: SignedIn<Text>, id: Str) -> TestList {
  viewer = access.admit(state, caller, id, :see_problem)
  covered = reports.coverage_for(state, viewer)
  TestList {
    tests: viewer.tests(state).map(((name, file)) => view_of(viewer, name, file, covered)),
  }
}

pub fn test_for(state: State, caller: SignedIn<Text>, id: Str, name: Str) -> TestView {
  viewer = access.admit(state, caller, id, :see_problem)
  view_of_one(state, viewer, name, error.found(viewer.find_test(state, name)))
}

pub fn input_for(state: State, caller: SignedIn<Text>, id: Str, name: Str) -> List<u8> {
  error.found(access.admit(state, caller, id, :see_problem).find_input(state, name))
}

fn list(caller: SignedIn<Text>, request: Request, id: Str) -> TestList {
  database.read(request, state => list_for(state, caller, id))
}

fn show(caller: SignedIn<Text>, request: Request, id: Str, name: TestName) -> TestView {
  database.read(request, state => test_for(state, caller, id, name))
}

fn download(caller: SignedIn<Text>, request: Request, id: Str, name: TestName) -> Response {
  input = database.read(request, state => input_for(state, caller, id, name))
  http.user_file_download("text/plain", name, input)
}

// A rejected file is stored too, since it may be the format that's wrong.
fn submit(
  caller: SignedIn<Text>,
  request: Request,
  id: Str,
  name: TestName,
  body: http.Body,
) -> Response {
  unfinished = Arrivals.begin()  // This has to come before anything that waits.
  format = database.read(request, state => access.admit(state, caller, id, :submit).problem.format)

  // A check can take seconds, so it comes before the change, which other writers wait for.
  checked = request.compute(() => format.map(it => it.check_file(body.bytes)))

  database.write(request, caller, (state, tx) => {
    viewer = access.admit_writer(state, tx, id, :submit)
    state.record_write(id, name, unfinished.arrival)
    replaced = viewer.find_test(state, name)
    if replaced is some(earlier) { viewer.permit_removing(earlier) }
    upload = tx.new_id()
    if replaced?.upload == upload { panic("an id is never given twice") }

    is_current = viewer.problem.format?.revision == checked?.revision
    file = TestFile(upload, body.bytes.size, tx.user_id, if is_current { checked } else { none })
    state.put_test(id, name, file, body.bytes)
    if not is_current { rechecks.schedule(edit tx, id, name, file.is_hidden) }
    http.json_of(if replaced is none { 201 } else { 200 }, view_of_one(state, viewer, name, file))
  })
}

data Visibility is Json { is_hidden: Bool }

fn set_visibility(
  caller: SignedIn<Text>,
  request: Request,
  id: Str,
  name: TestName,
  wanted: Visibility,
) -> Response {
  database.write(request, caller, (state, tx) => {
    viewer = access.admit_writer(state, tx, id, :manage)
    var file = error.found(viewer.find_test(state, name))
    if file.is_hidden and not wanted.is_hidden and viewer.verdict_on(file) is none {
      rechecks.schedule(edit tx, id, name, is_hidden: false)  // It was waiting among hidden tests.
    }

    file.is_hidden = wanted.is_hidden
    state.tests.put((id, name), Private(id, file))
    http.json_of(200, view_of_one(state, viewer, name, file))
  })
}

fn delete(caller: SignedIn<Text>, request: Request, id: Str, name: TestName) -> Response {
  unfinished = Arrivals.begin()
  database.write(request, caller, (state, tx) => {
    viewer = access.admit_writer(state, tx, id, :submit)
    viewer.permit_removing(error.found(viewer.find_test(state, name)))
    state.record_write(id, name, unfinished.arrival)
    state.remove_test(id, name)
    http.empty(204)
  })
}
