// Sets of characters, and the conditions on words.
import ./notation { message_for, summary }

fn members_of(text: Str) -> Text {
  set = set_of(Expression { offset: 0, text, form: :quoted(text) })
  List.filled_by(128, code => u8(code)).filter(c => set.has(c)).utf8_lossy()
}

test "a set has characters and ranges, and a dash that's first or last is itself" {
  expect members_of("x-z.#") == "#.xyz"
  expect members_of("a-c0-2-") == "-012abc"
  expect members_of(each("-a", "a-", "-a-", "a-a-")) == "-a"
  expect members_of(each("-", "--", "---")) == "-"
  expect members_of("+--") == "+,-" and members_of("--/") == "-./"
  expect members_of("^a") == "^a"
  expect members_of("!-~").size == 94
}

test "a range goes forward, and doesn't run on into another" {
  expect members_of(each("z-a", "a-Z", "a--", "0-9b-a", "a-c-e")) fails Mistake { .. }
}

test "a word is any run of visible characters, and is spaced like any value" {
  format = "line S:word K"
  expect summary(format, "{each("a", "!~", "007", "-0", `"#\`, "9".repeat(99))} 1") == "accepted"
  expect summary(format, "ab가 1") == "1:3 stray_character"
  expect summary(format, "abc 01") == "1:5 malformed_number"
  expect summary(format, " abc 1") == "1:1 stray_space"
  expect summary(format, "") == "1:1 missing_value"
  expect summary("line N W[N]:word", "3 a b") == "1:6 missing_value"
}

test "a condition on a length is broken just after the word, unless something is read later" {
  format = `line S:word K; 1 <= K <= len(S) <= 5; chars(S, "a-z")`
  expect summary(format, "ab가 1") == "1:3 stray_character"
  expect summary(format, "abc 01") == "1:5 malformed_number"
  expect summary(format, "abcde 1") == "accepted"
  expect summary(format, "abc 4") == "1:5 out_of_range"
  expect summary(format, "abcdef 1") == "1:7 out_of_range"
  expect summary("line W[3]:word; increasing(len(W))", "ab cd efg") == "1:6 broken_promise"
  expect summary("line W[2]:word; len(W[1]) == 1", "ab c") == "1:5 out_of_range"
}

test "a length can be a size, an index or a term of a sum" {
  expect summary("line S:word A[len(S)]; A[len(S)] == 7", "abc 1 2 7") == "accepted"
  rows = "line W[2]:word; repeat 2 as i; line A[len(W[i])]; end; sum(len(W)) == 3"
  expect summary(rows, "ab c/1 2/3") == "accepted"
  expect summary(rows, "a bc/1 2/3") == "2:2 extra_input"
}

const maze = """
  line N M
  repeat N
    line G:word
  end
  len(G) == M
  chars(G, ".#SE")
  sum(count(G, "S")) == 1
  subtask open
    count(G, "#") == 0
  end
  """

test "a grid is a word inside a repeat" {
  expect summary(maze, "2 3/S.#/..E") == "accepted"
  expect summary(maze, "2 3/S../..E") == "accepted open"
  expect summary(maze, "2 3/S.#/.x") == "3:2 bad_character"
  expect summary(maze, "2 3/S.# /..E") == "2:4 stray_space"
  expect summary(maze, "2 3/S.#/.E") == "3:3 out_of_range"
  expect summary(maze, "2 3/S.#/S.E") == "3:4 out_of_range"
}

test "a subtask's characters reject no file" {
  format = `line W[2]:word; subtask binary; chars(W, "01"); end`
  expect summary(format, "01 10") == "accepted binary"
  expect summary(format, each("21 10", "01 12")) == "accepted"
}

test "an indexed word's bad character is reported where it is" {
  walled = `line N; repeat N; line G:word; end; chars(G[1], "#")`
  expect summary(walled, "2/##/..") == "accepted"
  expect summary(walled, each("2/#./..", "2/#./ ..")) == "2:2 bad_character"
  expect summary(walled, "0") == "undecided"

  picked = `line W[2]:word K; K <= 1; chars(W[K], "a")`
  expect summary(picked, "aa ab 1") == "accepted"
  expect summary(picked, "aa ab 2") == "1:5 bad_character"
}

test "words are compared by how they're spelled" {
  format = `line N; line W[N]:word; chars(W, "a-z0-9-"); distinct(W); W != "enD"; `
    + `subtask agent; W[1] == "007"; end`
  expect summary(format, "4/007 7 -0 end") == "accepted agent"
  expect summary(format, "2/7 007") == "accepted"
  expect summary(format, "3/ab c ab") == "2:6 broken_promise"
  expect summary(format, "2/a enD") == "2:3 out_of_range"
  expect summary(format, "2/a anD") == "2:5 bad_character"
  expect summary("line S:word T:word; S == T", "ab ab") == "accepted"
  expect summary("line S:word T:word; S == T", "ab aB") == "1:4 out_of_range"
  expect summary(`line W[2]:word; "a" == W[1]`, "b a") == "1:4 out_of_range"
}

test "a word and a number are distinct as a pair" {
  format = "repeat 3; line S:word K; end; distinct({each("S, K", "K, S")})"
  expect summary(format, "a 0/a 1/b 0") == "accepted"
  expect summary(format, "a 0/b 1/a 0") == "3:3 broken_promise"
}

test "a fault quotes only the start of a long word" {
  expect message_for(`line S:word; S == "a"`, "b".repeat(5_000))
    == "expected S == \"a\", but S is '{"b".repeat(32)}...'"
}
