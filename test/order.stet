// Changes a test while an earlier upload of it is being checked. A scene can't arrange that, since
// a check takes no simulated time.
import exec
import json
import net
import settings
import tasks
import web
import ./built { await_verdict, put, start }

const graph = "line N M\nrepeat M\nline U V\nend\nsimple(N, U, V)\nconnected(N, U, V)"
const small = "2 1\n1 2\n"

data Member { api: web.Client, token: Text }

fn join(name: Str) -> Member {
  url = settings.url("URL") else panic("URL isn't set")
  var api = web.Client { site: web.site(url), timeout: 2m }
  body = json.object().put("name", name).put("password", "a long password").finish()
  token = copy api.post("/join", :json(body)).json().at("token").text()
  api.auth = web.bearer_from_secret(token, url)
  Member { api, token }
}

// Returns the id of a new, published problem.
fn Member.set_problem(self) -> Text {
  id = @api.post("/problems", :json(`{"title":"Roads"}`)).json().at("id").text()
  publish = web.Request { method: "PATCH", body: :json(`{"is_published":true}`) }
  _ = @api.request("/problems/{id}", publish)
  if put(@api, "/problems/{id}/format", graph) != 200 { panic("the format was refused") }
  id
}

fn Member.delete_a(self, id: Str) -> u16? {
  @api.send("/problems/{id}/tests/a", web.Request { method: "DELETE" }).status()
}

// Sends all of an upload of the test a but its last byte, which is LF.
fn Member.begin_upload(self, id: Str, file: Str) -> net.Conn {
  upload = net.connect("127.0.0.1", settings.port("PORT") else panic("PORT isn't set"))
  upload.add("PUT /problems/{id}/tests/a HTTP/1.1\r\nhost: 127.0.0.1\r\n")
  upload.add("authorization: Bearer {@token}\r\ncontent-length: {file.size}\r\n\r\n")
  upload.add(file[..file.size - 1])
  _ = tasks.sleep(300ms)  // The server reads what's still in the socket.
  upload
}

// Returns once the server has had time to start the check.
fn finish(upload: net.Conn) {
  upload.add("\n")
  _ = tasks.sleep(500ms)
}

fn status_of(upload: net.Conn) -> Int? { (try (try upload.next()).split(' ').get(1)).to_int() }

fn Member.demand_small(self, id: Str) {
  if @api.get("/problems/{id}/tests/a").json().at("bytes").int() != small.size
      or @api.get("/problems/{id}/tests/a/input").text() != small {
    panic("an earlier upload replaced a later one")
  }

  await_verdict(@api, "/problems/{id}/tests/a", `"status":"accepted"`)
}

// Returns the ids of two problems. In the first, the large file's sender hung up.
fn check_correction(ann: Member, big: Str) -> List<Text> {
  ids: List<Text> = [ann.set_problem(), ann.set_problem()]
  for at, id in ids {
    upload = ann.begin_upload(id, big)
    finish(upload)
    if at == 0 { Net.close(upload) }
    corrected = put(ann.api, "/problems/{id}/tests/a", small)
    if corrected is not some(200 | 201) { panic("the correction wasn't stored") }

    // Just one of the two creates the test.
    if at == 1 and status_of(upload) != (if corrected == 201 { 409 } else { 201 }) {
      panic("the earlier upload neither came first nor got 409")
    }
  }

  for id in ids { ann.demand_small(id) }
  ids
}

fn check_deletion(ann: Member, big: Str) {
  id = ann.set_problem()
  _ = put(ann.api, "/problems/{id}/tests/a", small)
  upload = ann.begin_upload(id, big)
  finish(upload)
  if ann.delete_a(id) != 204 { panic("the test wasn't deleted") }
  if status_of(upload) is not some(200 | 409) { panic("the earlier upload failed") }
  if ann.api.send("/problems/{id}/tests/a", web.Request {}).status() != 404
      or ann.api.get("/problems/{id}/tests").text() != `{"tests":[]}` {
    panic("a deleted test came back")
  }
}

// There's no test to delete yet, so the deletion overtakes nothing.
fn check_early_deletion(ann: Member, path: Str) {
  id = ann.set_problem()
  upload = ann.begin_upload(id, path)
  upload.add("\n")
  _ = tasks.sleep(100ms)  // The check has to be still running, even on a fast machine.
  if ann.delete_a(id) != 404 { panic("a test was deleted before it was stored") }
  if status_of(upload) != 201 { panic("a deletion that was refused stopped an upload") }
  await_verdict(ann.api, "/problems/{id}/tests/a", `"status":"accepted"`)
}

fn check_other_changes(ann: Member, contestant: Member, big: Str) {
  id = ann.set_problem()
  _ = put(ann.api, "/problems/{id}/tests/a", small)
  upload = ann.begin_upload(id, big)
  finish(upload)
  if put(ann.api, "/problems/{id}/tests/b", small) != 201
      or put(ann.api, "/problems/{ann.set_problem()}/tests/a", small) != 201
      or put(ann.api, "/problems/{id}/format", graph) != 200
      or contestant.delete_a(id) != 403 {
    panic("an upload got in the way of another request")
  }

  if status_of(upload) != 200 { panic("an upload was refused, though nothing overtook it") }
  await_verdict(ann.api, "/problems/{id}/tests/a", `"rejected","line":2000001,"column":1,`)
}

// An upload that begins first and arrives whole last is the later one.
fn check_slow_sender(ann: Member) {
  id = ann.set_problem()
  upload = ann.begin_upload(id, small)
  if put(ann.api, "/problems/{id}/tests/a", "1 0\n") != 201 { panic("the test wasn't stored") }
  finish(upload)
  if status_of(upload) != 200 { panic("the later upload was refused") }
  ann.demand_small(id)
}

fn main() {
  var server = start(), path = "2000000 1999999\n"
  for vertex in 1..2_000_000 { path += "{vertex} {vertex + 1}\n" }
  big = path + "\n"

  ann = join("ann")
  corrected = check_correction(ann, big)
  check_deletion(ann, big)
  check_early_deletion(ann, path)
  check_other_changes(ann, join("cy"), big)
  check_slow_sender(ann)

  _ = exec.stop(server, :kill, 0s)
  server = start()
  for id in corrected {
    ann.demand_small(id)
    if ann.delete_a(id) != 204 {
      panic("a request from before the restart overtook a new one")
    }
  }

  if exec.stop(server, :term, 30s) is not :exited(0) { panic("the server didn't stop cleanly") }
}
