// Helpers for the scripts, which run the built server on real sockets and a real disk. Each is
// given the program's path in PROGRAM, a free port in PORT, and that port's address in URL.
import exec
import settings
import tasks
import web

// Starts the server, and waits until it says that it's ready.
pub fn start() -> exec.Child {
  program = settings.program("PROGRAM") else panic("PROGRAM isn't set")
  options = exec.Start { output: :pipe, error: :inherit, overrides: exec.any_environment() }
  :started(server) = exec.start(program, options) else panic("the server didn't start")
  if Exec.stream(server, :output)?.next() is none { panic("the server didn't start") }
  server
}

pub fn put(api: web.Client, path: Url, text: Str) -> u16? {
  api.send(path, web.Request { method: "PUT", body: :bytes("text/plain", text) }).status()
}

pub fn await_verdict(api: web.Client, path: Url, expected: Str) {
  for _ in 0..600 {
    shown = api.get(path).lossy_text()
    if shown.contains(expected) { return }
    if not shown.contains("pending") { break }
    _ = tasks.sleep(200ms)
  }

  panic("a test didn't get the verdict that it should")
}
