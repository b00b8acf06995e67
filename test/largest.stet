// Runs the largest files through the built server.
import exec
import web
import ./built { Member, chain_of_edges }

const largest_file = 32 << 20

// The most vertices of a path whose file is within that size.
const vertices = 2_235_000

const trees = """
  line N
  repeat N - 1 as i
    line U V
  end
  1 <= U, V <= N
  tree(N, U, V)
  subtask small
    N <= 1000
  end
  subtask path
    U == i
    V == i + 1
    permutation(U)
  end
  """

// Checks the largest tree and the longest list, and then rechecks them across a crash.
fn check_numbers(ann: Member, edit server: exec.Child) {
  problem = ann.start_problem()
  problem.save_format(trees)

  path = "{vertices}\n" + chain_of_edges(vertices)
  problem.add_test("path", path)
  problem.await_verdict("path", `"subtasks":["path"]`)

  // No file has more values than this one, and none may have a byte more.
  count = largest_file / 2
  dense = "1 ".repeat(count - 1) + "2\n"
  problem.add_test("dense", dense)
  if problem.put_test("over", dense + "\n") != 413 { panic("the limit isn't kept") }

  // The server is killed as the rechecks begin.
  problem.save_format("line A[{count}]\n0 <= A <= 1")
  built.kill_and_start(edit server)
  problem.await_verdict("dense", `"line":1,"column":33554431,`)
  problem.await_verdict("path", `"line":1,"column":1,`)

  whole_file = web.Request { max_body: largest_file }
  download = ann.api.request("{problem.test_path("path")}/input", whole_file)
  if download.text() != path { panic("the tree came back changed") }
}

// Checks the longest word, and the file with the most lines.
fn check_words_and_options(ann: Member) {
  problem = ann.start_problem()
  (word, lines) = ("a".repeat(largest_file - 2) + "A\n", "a\n".repeat(largest_file / 2))
  problem.save_format("line S:word\nchars(S, \"a-z\")\nS != \"a\"")
  problem.add_test("word", word)
  problem.add_test("lines", lines)
  problem.await_verdict("word", `"column":33554431,"fault":"bad_character"`)

  options = "choose\nline \"a\" as ask\nline 2 X\nend"
  problem.save_format("repeat 2^24\n{options}\nend\nsum(ask) == 2^24")
  problem.await_verdict("lines", `"status":"accepted"`)
  problem.await_verdict("word", `"column":1,"fault":"unknown_option"`)
}

// Checks two files whose first lines miss as many subtasks as a format may have, or all but one.
fn check_missed_subtasks(ann: Member) {
  problem = ann.start_problem()
  var graph = "line N M\nrepeat M\nline U V\nend\nsimple(N, U, V)\nconnected(N, U, V)\n"
  for n in 0..99 { graph += "subtask s{n}\nN <= 10\ntree(N, U, V)\nend\n" }
  problem.save_format(graph + "subtask big\ntree(N, U, V)\nend")

  problem.add_test("path", "1000000 999999\n" + chain_of_edges(1_000_000))
  problem.await_verdict("path", `"status":"accepted","subtasks":["big"]`)

  var square = "line N\nrepeat N\nline A[N]\nend\n1 <= N <= 4000\n0 <= A <= 9\n"
  for n in 0..100 { square += "subtask s{n}\nN <= 10\n0 <= A <= 5\nend\n" }
  problem.save_format(square)
  problem.add_test("ones", "4000\n" + "{"1 ".repeat(3_999)}1\n".repeat(4_000))
  problem.await_verdict("ones", `"status":"accepted","subtasks":[]`)
}

// Looks for an earlier fault past as many missing blank lines as a file could have, and past more.
fn check_blank_lines(ann: Member) {
  problem = ann.start_problem()
  problem.save_format("line N\nrepeat N\nline A[0]\nend\nline B[0]\nsum(B) >= 1")
  problem.add_test("most", "{largest_file}\n")
  problem.await_verdict("most", `"line":1,"column":9,"fault":"out_of_range"`)
  problem.add_test("more", "{Int.max_value()}\n")
  problem.await_verdict("more", `"line":2,"column":1,"fault":"missing_newline"`)
}

// Fills a problem with 1,000 tests, which all take 7,600 options, reach 900 extremes and are in 100
// subtasks. Only the last reaches `N <= 999`.
fn check_most_tests(ann: Member) {
  problem = ann.start_problem()
  var block = "choose\n", queries = "", subtasks = ""
  for n in 0..100 {
    block += "line {n}\n"
    queries += "{n}\n".repeat(76)
    subtasks += "subtask s{n}\nend\n"
  }

  for n in 0..1_000 { problem.add_test("{n}", "{n} 1\n{queries}") }

  limits = "{"K,".repeat(99)}K <= 1\n".repeat(9) + "N <= 999\n"
  format = "line N K\nrepeat 100\n{"{block}end\n".repeat(76)}end\n{limits}{subtasks}"
  problem.save_format(format)
  ann.await_rechecks("{problem.path}/coverage", `"accepted":1000,`)

  (api, path) = (ann.api, problem.test_path("999"))
  alone = `"only_here":{"extremes":[{"limit":"N <= 999",`
  listed = api.get("{problem.path}/tests").text()
  if listed.count(`"only_here":{"extremes":[],"subtasks":[],"options":[]}`) != 999 {
    panic("a test is said to cover something alone, and doesn't")
  }

  replies = [
    listed,
    api.get(path).text(),
    api.request(path, web.Request { method: "PATCH", body: :json(`{"is_hidden":true}`) }).text(),
    api.request(path, built.text_upload("999 1\n{queries}")).text(),
  ]

  if not replies.all(it => it.contains(alone)) { panic("the last test's extreme isn't shown") }
}

fn main() {
  var server = built.start()
  ann = built.join("ann")
  check_numbers(ann, edit server)
  check_words_and_options(ann)
  check_missed_subtasks(ann)
  check_blank_lines(ann)
  check_most_tests(ann)
  built.stop(server)
}
