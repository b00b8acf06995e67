// Runs the largest files through the built server.
import exec
import settings
import web
import ./built { await_verdict, put, start }

const largest_file = 32 << 20

// The most vertices of a path whose file is within that size.
const vertices = 2_235_000

const trees = """
  line N
  repeat N - 1 as i
    line U V
  end
  1 <= U, V <= N
  tree(N, U, V)
  subtask small
    N <= 1000
  end
  subtask path
    U == i
    V == i + 1
    permutation(U)
  end
  """

// Checks the longest word, and the file with the most lines, in a problem of their own.
fn check_words_and_options(api: web.Client) {
  id = api.post("/problems", :json(`{"title":"Words"}`)).json().at("id").text()
  (word, lines) = ("a".repeat(largest_file - 2) + "A\n", "a\n".repeat(largest_file / 2))
  _ = put(api, "/problems/{id}/format", "line S:word\nchars(S, \"a-z\")\nS != \"a\"")
  if put(api, "/problems/{id}/tests/word", word) != 201 { panic("the word wasn't stored") }
  if put(api, "/problems/{id}/tests/lines", lines) != 201 { panic("the lines weren't stored") }
  await_verdict(api, "/problems/{id}/tests/word", `"column":33554431,"fault":"bad_character"`)

  options = "choose\nline \"a\" as ask\nline 2 X\nend"
  _ = put(api, "/problems/{id}/format", "repeat 2^24\n{options}\nend\nsum(ask) == 2^24")
  await_verdict(api, "/problems/{id}/tests/lines", `"status":"accepted"`)
  await_verdict(api, "/problems/{id}/tests/word", `"column":1,"fault":"unknown_option"`)
}

// Checks two files whose first lines miss as many subtasks as a format may have, or all but one.
fn check_missed_subtasks(api: web.Client) {
  id = api.post("/problems", :json(`{"title":"Subtasks"}`)).json().at("id").text()
  var graph = "line N M\nrepeat M\nline U V\nend\nsimple(N, U, V)\nconnected(N, U, V)\n"
  for n in 0..99 { graph += "subtask s{n}\nN <= 10\ntree(N, U, V)\nend\n" }
  _ = put(api, "/problems/{id}/format", graph + "subtask big\ntree(N, U, V)\nend")

  var path = "1000000 999999\n"
  for vertex in 1..1_000_000 { path += "{vertex} {vertex + 1}\n" }
  _ = put(api, "/problems/{id}/tests/path", path)
  await_verdict(api, "/problems/{id}/tests/path", `"status":"accepted","subtasks":["big"]`)

  var square = "line N\nrepeat N\nline A[N]\nend\n1 <= N <= 4000\n0 <= A <= 9\n"
  for n in 0..100 { square += "subtask s{n}\nN <= 10\n0 <= A <= 5\nend\n" }
  _ = put(api, "/problems/{id}/format", square)
  _ = put(api, "/problems/{id}/tests/ones", "4000\n" + "{"1 ".repeat(3_999)}1\n".repeat(4_000))
  await_verdict(api, "/problems/{id}/tests/ones", `"status":"accepted","subtasks":[]`)
}

// Looks for an earlier fault past as many missing blank lines as a file could have, and past more.
fn check_blank_lines(api: web.Client) {
  id = api.post("/problems", :json(`{"title":"Blanks"}`)).json().at("id").text()
  _ = put(api, "/problems/{id}/format", "line N\nrepeat N\nline A[0]\nend\nline B[0]\nsum(B) >= 1")
  _ = put(api, "/problems/{id}/tests/most", "{largest_file}\n")
  await_verdict(api, "/problems/{id}/tests/most", `"line":1,"column":9,"fault":"out_of_range"`)
  _ = put(api, "/problems/{id}/tests/more", "{Int.max_value()}\n")
  await_verdict(api, "/problems/{id}/tests/more", `"line":2,"column":1,"fault":"missing_newline"`)
}

// Fills a problem with 1,000 tests, which all take 7,600 options, reach 900 extremes and are in 100
// subtasks. Only the last reaches `N <= 999`.
fn check_most_tests(api: web.Client) {
  id = api.post("/problems", :json(`{"title":"Many"}`)).json().at("id").text()
  var block = "choose\n", queries = "", subtasks = ""
  for n in 0..100 {
    block += "line {n}\n"
    queries += "{n}\n".repeat(76)
    subtasks += "subtask s{n}\nend\n"
  }

  for n in 0..1_000 {
    if put(api, "/problems/{id}/tests/{n}", "{n} 1\n{queries}") != 201 {
      panic("a test wasn't stored")
    }
  }

  limits = "{"K,".repeat(99)}K <= 1\n".repeat(9) + "N <= 999\n"
  format = "line N K\nrepeat 100\n{"{block}end\n".repeat(76)}end\n{limits}{subtasks}"
  if put(api, "/problems/{id}/format", format) != 200 { panic("the format was refused") }
  await_verdict(api, "/problems/{id}/coverage", `"accepted":1000,`)

  path: Url = "/problems/{id}/tests/999"
  alone = `"only_here":{"extremes":[{"limit":"N <= 999",`
  listed = api.get("/problems/{id}/tests").text()
  if listed.count(`"only_here":{"extremes":[],"subtasks":[],"options":[]}`) != 999 {
    panic("a test is said to cover something alone, and doesn't")
  }

  replies = [
    listed,
    api.get(path).text(),
    api.request(path, web.Request { method: "PATCH", body: :json(`{"is_hidden":true}`) }).text(),
    api.request(path, web.Request { method: "PUT", body: :bytes("text/plain", "999 1\n{queries}") })
      .text(),
  ]

  if not replies.all(it => it.contains(alone)) { panic("the last test's extreme isn't shown") }
}

fn main() {
  url = settings.url("URL") else panic("URL isn't set")
  var api = web.Client { site: web.site(url), timeout: 2m }, server = start()
  joined = api.post("/join", :json(`{"name":"ann","password":"a long password"}`)).json()
  api.auth = web.bearer_from_secret(joined.at("token").text(), url)
  id = api.post("/problems", :json(`{"title":"Trees"}`)).json().at("id").text()
  if put(api, "/problems/{id}/format", trees) != 200 { panic("the format was refused") }

  var path = "{vertices}\n"
  for vertex in 1..vertices { path += "{vertex} {vertex + 1}\n" }
  if put(api, "/problems/{id}/tests/path", path) != 201 { panic("the tree wasn't stored") }
  await_verdict(api, "/problems/{id}/tests/path", `"subtasks":["path"]`)

  // No file has more values than this one, and none may have a byte more.
  count = largest_file / 2
  dense = "1 ".repeat(count - 1) + "2\n"
  if put(api, "/problems/{id}/tests/dense", dense) != 201 { panic("the list wasn't stored") }
  if put(api, "/problems/{id}/tests/over", dense + "\n") != 413 { panic("the limit isn't kept") }

  // The server is killed as the rechecks begin.
  _ = put(api, "/problems/{id}/format", "line A[{count}]\n0 <= A <= 1")
  _ = exec.stop(server, :kill, 0s)
  server = start()
  await_verdict(api, "/problems/{id}/tests/dense", `"line":1,"column":33554431,`)
  await_verdict(api, "/problems/{id}/tests/path", `"line":1,"column":1,`)

  download = api.request("/problems/{id}/tests/path/input", web.Request { max_body: largest_file })
  if download.text() != path { panic("the tree came back changed") }

  check_words_and_options(api)
  check_missed_subtasks(api)
  check_blank_lines(api)
  check_most_tests(api)
  if exec.stop(server, :term, 30s) is not :exited(0) { panic("the server didn't stop cleanly") }
}
