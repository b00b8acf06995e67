// Changes a test while an earlier upload of it is being checked. A scene can't arrange that, since
// a check takes no simulated time.
import net
import settings
import tasks
import web
import ./built { Member, Problem }

const graph = "line N M\nrepeat M\nline U V\nend\nsimple(N, U, V)\nconnected(N, U, V)"
const small = "2 1\n1 2\n"

fn published_problem(setter: Member) -> Problem {
  problem = setter.start_problem()
  publish = web.Request { method: "PATCH", body: :json(`{"is_published":true}`) }
  _ = setter.api.request(problem.path, publish)
  problem.save_format(graph)
  problem
}

fn delete_a(problem: Problem) -> u16? {
  problem.member.api.send(problem.test_path("a"), web.Request { method: "DELETE" }).status()
}

// Sends all of an upload of the test a but its last byte, which is LF.
fn begin_upload(problem: Problem, file: Str) -> net.Conn {
  upload = net.connect("127.0.0.1", settings.port("PORT") else panic("PORT isn't set"))
  upload.add("PUT {Str(problem.test_path("a"))} HTTP/1.1\r\nhost: 127.0.0.1\r\n")
  upload.add("authorization: Bearer {problem.member.token}\r\ncontent-length: {file.size}\r\n\r\n")
  upload.add(file[..file.size - 1])
  _ = tasks.sleep(300ms)  // The server reads what's still in the socket.
  upload
}

// Returns once the server has had time to start the check.
fn finish(upload: net.Conn) {
  upload.add("\n")
  _ = tasks.sleep(500ms)
}

fn status_of(upload: net.Conn) -> Int? { (try (try upload.next()).split(' ').get(1)).to_int() }

fn demand_small(problem: Problem) {
  (api, path) = (problem.member.api, problem.test_path("a"))
  if api.get(path).json().at("bytes").int() != small.size
      or api.get("{path}/input").text() != small {
    panic("an earlier upload replaced a later one")
  }

  problem.await_verdict("a", `"status":"accepted"`)
}

// Returns two problems. In the first, the large file's sender hung up.
fn check_correction(ann: Member, big: Str) -> List<Problem> {
  problems: List<Problem> = [published_problem(ann), published_problem(ann)]
  for at, problem in problems {
    upload = begin_upload(problem, big)
    finish(upload)
    if at == 0 { Net.close(upload) }
    corrected = problem.put_test("a", small)
    if corrected is not some(200 | 201) { panic("the correction wasn't stored") }

    // Just one of the two creates the test.
    if at == 1 and status_of(upload) != (if corrected == 201 { 409 } else { 201 }) {
      panic("the earlier upload neither came first nor got 409")
    }
  }

  for problem in problems { demand_small(problem) }
  problems
}

fn check_deletion(ann: Member, big: Str) {
  problem = published_problem(ann)
  problem.add_test("a", small)
  upload = begin_upload(problem, big)
  finish(upload)
  if delete_a(problem) != 204 { panic("the test wasn't deleted") }
  if status_of(upload) is not some(200 | 409) { panic("the earlier upload failed") }
  if ann.api.send(problem.test_path("a"), web.Request {}).status() != 404
      or ann.api.get("{problem.path}/tests").text() != `{"tests":[]}` {
    panic("a deleted test came back")
  }
}

// There's no test to delete yet, so the deletion overtakes nothing.
fn check_early_deletion(ann: Member, good: Str) {
  problem = published_problem(ann)
  upload = begin_upload(problem, good)
  upload.add("\n")
  _ = tasks.sleep(100ms)  // The check has to be still running, even on a fast machine.
  if delete_a(problem) != 404 { panic("a test was deleted before it was stored") }
  if status_of(upload) != 201 { panic("a deletion that was refused stopped an upload") }
  problem.await_verdict("a", `"status":"accepted"`)
}

fn check_other_changes(ann: Member, contestant: Member, big: Str) {
  problem = published_problem(ann)
  problem.add_test("a", small)
  upload = begin_upload(problem, big)
  finish(upload)
  problem.add_test("b", small)
  published_problem(ann).add_test("a", small)
  problem.save_format(graph)
  if delete_a(Problem { ..problem, member: contestant }) != 403 {
    panic("a contestant's deletion wasn't refused")
  }

  if status_of(upload) != 200 { panic("an upload was refused, though nothing overtook it") }
  problem.await_verdict("a", `"rejected","line":2000001,"column":1,`)
}

// An upload that begins first and arrives whole last is the later one.
fn check_slow_sender(ann: Member) {
  problem = published_problem(ann)
  upload = begin_upload(problem, small)
  problem.add_test("a", "1 0\n")
  finish(upload)
  if status_of(upload) != 200 { panic("the later upload was refused") }
  demand_small(problem)
}

fn main() {
  var server = built.start()
  ann = built.join("ann")
  good = "2000000 1999999\n" + built.chain_of_edges(2_000_000)
  big = good + "\n"  // This is rejected, but only at its end.
  corrected = check_correction(ann, big)
  check_deletion(ann, big)
  check_early_deletion(ann, good)
  check_other_changes(ann, built.join("cy"), big)
  check_slow_sender(ann)

  built.kill_and_start(edit server)
  for problem in corrected {
    demand_small(problem)
    if delete_a(problem) != 204 {
      panic("a request from before the restart overtook a new one")
    }
  }

  built.stop(server)
}
