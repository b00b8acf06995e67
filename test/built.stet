// Helpers for the scripts, which run the built server on real sockets and a real disk. Each is
// given the program's path in PROGRAM, a free port in PORT, and that port's address in URL.
import exec
import json
import settings
import tasks
import web

// Starts the server, and waits until it says that it's ready.
pub fn start() -> exec.Child {
  program = settings.program("PROGRAM") else panic("PROGRAM isn't set")
  options = exec.Start { output: :pipe, error: :inherit, overrides: exec.any_environment() }
  :started(server) = exec.start(program, options) else panic("the server didn't start")
  if Exec.stream(server, :output)?.next() is none { panic("the server didn't start") }
  server
}

pub fn kill_and_start(edit server: exec.Child) {
  _ = exec.stop(server, :kill, 0s)
  server = start()
}

pub fn stop(server: exec.Child) {
  if exec.stop(server, :term, 30s) is not :exited(0) { panic("the server didn't stop cleanly") }
}

pub data Member { api: web.Client, token: Text }

pub fn join(name: Str) -> Member {
  url = settings.url("URL") else panic("URL isn't set")
  var api = web.Client { site: web.site(url), timeout: 2m }
  body = json.object().put("name", name).put("password", "a long password").finish()
  token = copy api.post("/join", :json(body)).json().at("token").text()
  api.auth = web.bearer_from_secret(token, url)
  Member { api, token }
}

// A problem, and the member who makes the requests about it.
pub data Problem { member: Member, path: Url }

pub fn Member.start_problem(self) -> Problem {
  id = @api.post("/problems", :json(`{"title":"Roads"}`)).json().at("id").text()
  Problem { member: self, path: "/problems/{id}" }
}

pub fn Problem.test_path(self, name: Str) -> Url { "{@path}/tests/{name}" }

pub fn text_upload(text: Str) -> web.Request {
  web.Request { method: "PUT", body: :bytes("text/plain", text) }
}

pub fn Problem.save_format(self, source: Str) {
  status = @member.api.send("{@path}/format", text_upload(source)).status()
  if status != 200 { panic("the format was refused") }
}

pub fn Problem.put_test(self, name: Str, file: Str) -> u16? {
  @member.api.send(@test_path(name), text_upload(file)).status()
}

pub fn Problem.add_test(self, name: Str, file: Str) {
  if @put_test(name, file) != 201 { panic("a new test wasn't stored") }
}

pub fn Problem.await_verdict(self, name: Str, expected: Str) {
  @member.await_rechecks(@test_path(name), expected)
}

// Waits until the reply has the `expected` text, for as long as it says that something is pending.
pub fn Member.await_rechecks(self, path: Url, expected: Str) {
  for _ in 0..600 {
    shown = @api.get(path).lossy_text()
    if shown.contains(expected) { return }
    if not shown.contains("pending") { break }
    _ = tasks.sleep(200ms)
  }

  panic("a test didn't get the verdict that it should")
}

// The edges of a graph that's one path through its vertices, each on its own line.
pub fn chain_of_edges(vertices: Int) -> Text {
  var edges = ""
  for vertex in 1..vertices { edges += "{vertex} {vertex + 1}\n" }
  edges
}
