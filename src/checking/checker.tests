import ./syntax

fn verdict_on(source: Str, file: [u8]) -> Verdict { check_file(plan.compile(source), file) }

// A verdict in a few words.
fn summary(source: Str, file: [u8]) -> Text {
  match verdict_on(source, file) {
    :accepted(it) => "accepted" + it.subtasks.map(name => " {name}").join("")
    :rejected(it) => "{it.line}:{it.column} {it.fault.name}"
    :undecided(_) => "undecided"
  }
}

test "a list has as many values as an earlier one says" {
  format = "line N\nline A[N]"
  expect summary(format, "3\n1 2 3\n") == "accepted"
  expect summary(format, "3\n1 2\n") == "2:4 missing_value"
  expect summary(format, "3\n1 2 3 4\n") == "2:6 extra_input"
  expect summary(format, "3\n1 2 3 \n") == "2:6 stray_space"
  expect summary(format, "-1\n\n") == "2:1 impossible_size"
  expect summary(format, "9223372036854775807\n1\n") == "2:2 missing_value"
}

test "an empty list keeps its line, and takes no space" {
  expect summary("line N\nline A[N]", "0\n\n") == "accepted"
  expect summary("line N\nline A[N]", "0\n") == "2:1 missing_newline"
  expect summary("line N A[N] X", "0 5\n") == "accepted"
  expect summary("line N A[N]", "0 \n") == "1:2 stray_space"
}

test "blocks nest, and their sizes can use a counter" {
  triangles = "line T\nrepeat T\nline N\nrepeat N as i\nline A[i]\nend\nend"
  expect summary(triangles, "2\n1\n7\n2\n1\n2 3\n") == "accepted"
  expect summary(triangles, "2\n1\n7\n2\n1 2\n3\n") == "5:2 extra_input"
  expect summary(triangles, "2\n1\n7\n") == "4:1 missing_value"
  expect summary(triangles, "0\n1\n") == "2:1 extra_input"
}

test "a size that can't be worked out leaves the file undecided" {
  expect verdict_on("line N A[6 / N]", "0\n")
    == :undecided(Doubt { message: "6 / N can't be worked out for this file: it divides by zero" })
}

test "a limit is broken at the value that breaks it" {
  format = "line N K\nline A[N]\n1 <= K <= N <= 5\n-10^9 <= A <= 10^9"
  expect summary(format, "2 2\n-1000000000 1000000000\n") == "accepted"
  expect summary(format, "6 1\n") == "1:1 out_of_range"
  expect summary(format, "2 1\n5 1000000001\n") == "2:3 out_of_range"
  expect verdict_on(format, "2 3\n1 1\n") == :rejected(Rejection {
    line: 1,
    column: 3,
    fault: :out_of_range,
    message: "expected K <= N, but K is 3 and N is 2",
  })
}

test "the first fault is the earliest in the file, whatever order the limits are in" {
  format = "B <= 5\nline A B\nA <= 5"
  expect summary(format, "6 6\n") == "1:1 out_of_range"
  expect summary(format, "6  1\n") == "1:1 out_of_range"
  expect summary(format, "1  6\n") == "1:3 stray_space"
}

test "a test is in each subtask whose limits all of its values meet" {
  format = """
    line T
    repeat T
      line N
      line A[N as i]
    end
    subtask small
      N <= 2
    end
    subtask identity
      A == i
    end
    subtask all
    end
    """
  expect summary(format, "1\n2\n1 2\n") == "accepted small identity all"
  expect summary(format, "1\n2\n1 3\n") == "accepted small all"
  expect summary(format, "2\n3\n1 2 3\n1\n1\n") == "accepted identity all"
  expect summary(format, "2\n1\n9\n3\n1 2 3\n") == "accepted all"
  expect summary(format, "0\n") == "accepted small identity all"
}

test "a limit that can't be worked out is neither met nor broken" {
  expect summary("line N K\nK <= 2^N % 7", "200 1\n") == "undecided"
  expect summary("line N K\nN % K == 0\n1 <= K", "4 0\n") == "1:3 out_of_range"

  format = "line N K\nsubtask a\nK <= 2^N % 7\nK <= 5\nend"
  expect summary(format, "200 1\n") == "undecided"
  expect summary(format, "200 6\n") == "accepted"
}

const cases = "line T\nrepeat T\nline N\nline A[N]\nend\n"

test "a sum covers the innermost list or repeat, and is judged where that ends" {
  expect summary(cases + "sum(N) <= 3", "2\n1\n5\n2\n5 5\n") == "accepted"
  expect summary(cases + "sum(N * N) <= 4", "2\n1\n5\n2\n5 5\n") == "5:4 out_of_range"
  expect summary(cases + "sum(A) <= 10", "2\n1\n5\n2\n5 5\n") == "accepted"
  expect summary(cases + "sum(A) == 10", "2\n1\n5\n2\n5 5\n") == "3:2 out_of_range"
  expect summary(cases + "sum(sum(A)) == 15", "2\n1\n5\n2\n5 5\n") == "accepted"
  expect summary(cases + "sum(A) == 0", "1\n0\n\n") == "accepted"
}

test "a sum doesn't wrap, or drop a term that it can't work out" {
  expect summary("line A[2]\nsum(A) <= 0", "9223372036854775807 1\n") == "1:22 out_of_range"
  expect summary("line A[2]\nsum(1 / A) <= 5", "0 1\n") == "undecided"
}

test "sizes and limits can index an earlier list" {
  rows = "line N\nline K[N]\nrepeat N as i\nline X[K[i]]\nend"
  expect summary(rows, "2\n2 1\n7 7\n7\n") == "accepted"
  expect summary(rows, "2\n2 1\n7 7\n7 7\n") == "4:2 extra_input"

  ranges = "repeat 2\nline L[2]\nline R[2 as i]\nend\nL[i] <= R[i]"
  expect summary(ranges, "5 6\n5 7\n1 2\n1 2\n") == "accepted"
  expect summary(ranges, "1 2\n1 2\n5 6\n5 5\n") == "4:3 out_of_range"

  expect summary("line A[2] K\nA[K] == 0", "0 0 {each(0, 3)}\n") == "undecided"
}

test "a repeated value is the first fault, though the list goes wrong later too" {
  format = "line N\nline P[N]\npermutation(P)"
  expect summary(format, "3\n3 1 2\n") == "accepted"
  expect summary(format, "3\n1 1  x\n") == "2:3 broken_promise"
  expect summary("line P[3]\npermutation(P + 1)", "2 0 1\n") == "accepted"
}

const edges = "line N M\nrepeat M\nline U V\nend\n"

test "a graph's fault is at the vertex, the edge or the end that shows it" {
  expect summary(edges + "tree(N, U, V)", "1 0\n") == "accepted"
  expect summary(edges + "tree(N, U, V)", "3 2\n4  1\n") == "2:1 broken_promise"
  expect summary(edges + "tree(N, U, V)", "4 3\n1 2\n2 1\n3 4\n") == "3:3 broken_promise"
  expect verdict_on(edges + "connected(N, U, V)", "4 2\n1 2\n3 4\n\n") == :rejected(Rejection {
    line: 3,
    column: 4,
    fault: :broken_promise,
    message: "expected connected(N, U, V), but it's in 2 pieces",
  })
}

test "a tree can be given by each vertex's parent" {
  format = "line N\nline P[N - 1 as i]\ntree(N, P, i + 1)"
  expect summary(format, "4\n3 1 3\n") == "accepted"
  expect summary(format, "4\n3 2 1\n") == "2:3 broken_promise"
}

test "a promise starts afresh in each case, and a subtask needs it in all of them" {
  format = cases + "distinct(A)\nsubtask sorted\nincreasing(A)\nend"
  expect summary(format, "2\n2\n1 2\n2\n1 2\n") == "accepted sorted"
  expect summary(format, "2\n2\n2 1\n2\n1 2\n") == "accepted"
  expect summary(format, "2\n2\n2 1\n2\n2 2\n") == "5:3 broken_promise"
}

test "a promise whose arguments can't be worked out leaves the file undecided" {
  expect summary("line A[2]\ndistinct(A^3)", "9223372036854775807 1\n") == "undecided"
  expect summary(edges + "tree(1 / N, U, V)", "0 0\n") == "undecided"
}

fn message_for(source: Str, file: [u8]) -> Text? {
  if verdict_on(source, file) is :rejected(it) { it.message } else { none }
}

test "of two faults at one place, an inner list's comes first, and then the one written first" {
  expect message_for("line N\nN <= 2\nN <= 1", "3\n") == "expected N <= 2, but N is 3"
  expect message_for(cases + "sum(N) == 0\nsum(A) == 0", "1\n1\n5\n")
    == "expected sum(A) == 0, but sum(A) is 5"
}

test "an empty list's fault is just after the value before it" {
  expect summary("line N\nline A[N]\nsum(A) >= 1", "0\n\n") == "1:2 out_of_range"
}

test "a promise is judged at the ends of 64 bits" {
  (least, greatest) = (Int.min_value(), Int.max_value())
  expect summary("line A[2]\nincreasing(-A)", "0 {least}\n") == "accepted"
  expect summary("line A[2]\nincreasing(-A)", "{least} 0\n") == "1:22 broken_promise"
  expect summary("line P[2]\npermutation(P + 1)", "{greatest} 0 \n") == "1:1 broken_promise"
  expect summary(edges + "tree(N, U + 1, V + 1)", "2 1\n{greatest} 0\n") == "2:1 broken_promise"
}

test "a huge power keeps a valid test out of its own subtask, and no other" {
  format = "line N K\n1 <= N, K <= 10^18\nsubtask brute\nK^N <= 10^6\nend\nsubtask two\nK == 2\nend"
  expect summary(format, each("6 10\n", "1000 1\n")) == "accepted brute"
  expect summary(format, "127 2\n") == "accepted two"
  expect summary(format, "1000000000000000000 1000\n") == "accepted"
}

test "a huge power breaks a main limit in the usual place, unless it's negative" {
  format = "line N K\nK^N <= 10^6"
  expect summary(format, each("127 2\n", "200 -2\n", "127 2 \n")) == "1:5 out_of_range"
  expect summary(format, "201 -2\n") == "accepted"
}

test "a huge power can be joined to other numbers" {
  format = "line N K\n0 <= K <= 2^N - 1\nsubtask s\nK * 2^N <= 10^7\nend"
  expect summary(format, "200 5\n") == "accepted"
  expect summary(format, each("200 0\n", "3 7\n")) == "accepted s"
  expect summary(format, "3 8\n") == "1:3 out_of_range"
}

test "two huge powers aren't guessed at" {
  format = "line N K\n2^N <= 3^K"
  expect verdict_on(format, each("200 200\n", "1000001 1000000\n")) is not :rejected(_)
  expect verdict_on(format, each("400 200\n", "2000000 1000000\n")) is not :accepted(_)
}

test "a huge power is exact where the longest line's other numbers cancel it" {
  (format, least) = ("line A N\n2^N - A{"*A".repeat(243)} == 0", Int.min_value())
  expect summary(format, "{least} {63 * 244}\n") == "accepted"
  expect summary(format, "{least} {each(63 * 244 - 1, 63 * 244 + 1, Int.max_value())}\n")
    == "1:22 out_of_range"
}

test "a power that's known by a bound settles only what's clear of that bound" {
  // With five terms, 2^999 is known to be at least 2^640.
  format = "line N\n2^N + 5 - 2^639 * 2"
  expect message_for("{format} <= 0", "999\n")?.ends_with("is at least 5") == true
  expect summary("{format} <= {each(5, 6, 100)}", "999\n") == "undecided"
}

test "a negative exponent still has no value, and 0^0 is 1" {
  expect summary("line N K\nK^N <= 10^6", "-1 2\n") == "undecided"
  expect summary("line N K\nK^N == 1", "0 0\n") == "accepted"
}

test "a fault's message gives a side's value only if it's short" {
  expect message_for("line N\n2^N <= 9", "127\n") == "expected 2^N <= 9, but 2^N is over 10^38"
  expect message_for("line N\n-2^N > N", "999\n")
    == "expected -2^N > N, but -2^N is under -10^38 and N is 999"
  expect message_for("line N\nmin(2^N, 7) <= 5", "999\n")
    == "expected min(2^N, 7) <= 5, but min(2^N, 7) is 7"
}

test "a word is any run of visible characters, and is spaced like any value" {
  format = "line S:word K"
  expect summary(format, "{each("a", "!~", "007", "-0", `"#\`, "9".repeat(99))} 1\n") == "accepted"
  expect summary(format, "ab가 1\n") == "1:3 stray_character"
  expect summary(format, "abc 01\n") == "1:5 malformed_number"
  expect summary(format, " abc 1\n") == "1:1 stray_space"
  expect summary(format, "\n") == "1:1 missing_value"
  expect summary("line N W[N]:word", "3 a b\n") == "1:6 missing_value"
}

test "a condition on a length is broken just after the word, unless something is read later" {
  format = "line S:word K\n1 <= K <= len(S) <= 5\n" + `chars(S, "a-z")`
  expect summary(format, "ab가 1\n") == "1:3 stray_character"
  expect summary(format, "abc 01\n") == "1:5 malformed_number"
  expect summary(format, "abcde 1\n") == "accepted"
  expect summary(format, "abc 4\n") == "1:5 out_of_range"
  expect summary(format, "abcdef 1\n") == "1:7 out_of_range"
  expect summary("line W[3]:word\nincreasing(len(W))", "ab cd efg\n") == "1:6 broken_promise"
  expect summary("line W[2]:word\nlen(W[1]) == 1", "ab c\n") == "1:5 out_of_range"
}

test "a length can be a size, an index or a term of a sum" {
  expect summary("line S:word A[len(S)]\nA[len(S)] == 7", "abc 1 2 7\n") == "accepted"
  rows = "line W[2]:word\nrepeat 2 as i\nline A[len(W[i])]\nend\nsum(len(W)) == 3"
  expect summary(rows, "ab c\n1 2\n3\n") == "accepted"
  expect summary(rows, "a bc\n1 2\n3\n") == "2:2 extra_input"
}

const maze = """
  line N M
  repeat N
    line G:word
  end
  len(G) == M
  chars(G, ".#SE")
  sum(count(G, "S")) == 1
  subtask open
    count(G, "#") == 0
  end
  """

test "a grid is a word inside a repeat" {
  expect summary(maze, "2 3\nS.#\n..E\n") == "accepted"
  expect summary(maze, "2 3\nS..\n..E\n") == "accepted open"
  expect summary(maze, "2 3\nS.#\n.x\n") == "3:2 bad_character"
  expect summary(maze, "2 3\nS.# \n..E\n") == "2:4 stray_space"
  expect summary(maze, "2 3\nS.#\n.E\n") == "3:3 out_of_range"
  expect summary(maze, "2 3\nS.#\nS.E\n") == "3:4 out_of_range"
}

test "the earliest bad character wins, whichever condition is written first" {
  (lower, early) = (`chars(S, "a-z")`, `chars(S, "a-cA-C")`)
  format = "line S:word\nlen(S) <= 2\n" + each("{lower}\n{early}", "{early}\n{lower}")
  expect summary(format, each("axA\n", "aAx\n", "aA가\n", "aX")) == "1:2 bad_character"
  expect message_for(format, "axA\n") == "expected {early}, but found 'x'"
  expect message_for("line S:word\n{lower}\n{early}", each("X\n", "aX\n"))
    == "expected {lower}, but found 'X'"
}

test "a subtask's characters reject no file" {
  format = "line W[2]:word\nsubtask binary\n" + `chars(W, "01")` + "\nend"
  expect summary(format, "01 10\n") == "accepted binary"
  expect summary(format, each("21 10\n", "01 12\n")) == "accepted"
}

test "an indexed word's bad character is reported where it is" {
  walled = "line N\nrepeat N\nline G:word\nend\n" + `chars(G[1], "#")`
  expect summary(walled, "2\n##\n..\n") == "accepted"
  expect summary(walled, each("2\n#.\n..\n", "2\n#.\n ..\n")) == "2:2 bad_character"
  expect summary(walled, "0\n") == "undecided"

  picked = "line W[2]:word K\nK <= 1\n" + `chars(W[K], "a")`
  expect summary(picked, "aa ab 1\n") == "accepted"
  expect summary(picked, "aa ab 2\n") == "1:5 bad_character"
}

test "words are compared by how they're spelled" {
  format = "line N\nline W[N]:word\nchars(W, \"a-z0-9-\")\ndistinct(W)\nW != \"enD\"\n"
    + "subtask agent\nW[1] == \"007\"\nend"
  expect summary(format, "4\n007 7 -0 end\n") == "accepted agent"
  expect summary(format, "2\n7 007\n") == "accepted"
  expect summary(format, "3\nab c ab\n") == "2:6 broken_promise"
  expect summary(format, "2\na enD\n") == "2:3 out_of_range"
  expect summary(format, "2\na anD\n") == "2:5 bad_character"
  expect summary("line S:word T:word\nS == T", "ab ab\n") == "accepted"
  expect summary("line S:word T:word\nS == T", "ab aB\n") == "1:4 out_of_range"
  expect summary("line W[2]:word\n\"a\" == W[1]", "b a\n") == "1:4 out_of_range"
}

test "a word and a number are distinct as a pair" {
  format = "repeat 3\nline S:word K\nend\ndistinct({each("S, K", "K, S")})"
  expect summary(format, "a 0\na 1\nb 0\n") == "accepted"
  expect summary(format, "a 0\nb 1\na 0\n") == "3:3 broken_promise"
}

test "of two faults at a word's first character, the one that's written first is reported" {
  (lower, other) = (`chars(S, "a-z")`, `S != "X"`)
  expect summary("line S:word\n{lower}\n{other}", "X\n") == "1:1 bad_character"
  expect summary("line S:word\n{other}\n{lower}", "X\n") == "1:1 out_of_range"
}

test "a fault quotes only the start of a long word" {
  expect message_for("line S:word\nS == \"a\"", "b".repeat(5_000))
    == "expected S == \"a\", but S is '{"b".repeat(32)}...'"
}

// A `;` separates the format's lines, and a `/` the file's.
fn brief(source: Str, file: Str) -> Text {
  summary(source.replace(";", "\n"), file.replace("/", "\n") + "\n")
}

test "a stray character comes before a condition that's broken in its column" {
  grid = `line N M; repeat N; line G:word; end; len(G) == M; chars(G, ".#SE")`
  expect brief(grid, "1 3/.{each("가", "\t")}E") == "2:2 stray_character"
  expect brief(grid, "1 3/. E") == "2:2 out_of_range"
  expect brief(grid, "1 3/.E") == "2:3 out_of_range"
  expect brief(grid, "1 3/x가E") == "2:1 bad_character"
  expect brief("line A[2]; sum(A) <= 2", "1 2\r") == "1:4 stray_character"
  expect brief("{edges}connected(N, U, V)", "3 1/1 2\t") == "2:4 stray_character"
}

const two_lists = "line N M; line A[N]; line B[M]"

test "a fault on a blank line doesn't hide an earlier one" {
  expect brief("{two_lists}; sum(B) >= 1", each("0 0", "0 0/ /", "0 0//", "0 0/5"))
    == "1:4 out_of_range"
  expect brief("{two_lists}; sum(B) >= 0", "0 0") == "2:1 missing_newline"
  expect brief("{two_lists}; sum(B) >= 0", "0 0/ /") == "2:1 stray_space"
  expect brief("line N; repeat N as i; line; end; line B[0]; i <= 1; sum(B) >= 1", "2///")
    == "1:2 out_of_range"
}

test "a blank line's fault comes before a condition on a repeat that it's in, and no other" {
  trees = "line T; repeat T; line N; line P[N - 1]; end; sum(N) <= 3"
  expect brief(trees, "2/3/1 1/1") == "5:1 missing_newline"
  expect brief("{trees}; line B[sum(N) - 4]; connected(2, B, B)", "2/3/1 1/1")
    == "4:2 broken_promise"

  rows = "line N; line; repeat N; line B[0]; end; sum(sum(B)) >= 1"
  expect brief(rows, "2/ //") == "1:2 out_of_range"
  expect brief(rows, "2/ / /") == "2:1 stray_space"
}

test "a blank line's fault stands if what follows it is at fault later, or can't be worked out" {
  rest = each("line X", "line S:word", "choose; line 1; end", "line B[1 / N]", "line B[-1]")
  expect brief("line N; line; {rest}; line C[0]; sum(C) >= 1", "0/1/") == "2:1 extra_input"

  endless = plan.compile("line N\nrepeat N\nline\nend")
  expect check_file(endless, "{Int.max_value()}\n", max_effort: 100_000)
    is :rejected(Rejection { line: 2, column: 1, fault: :missing_newline, .. })
}

test "a line takes the option whose tag is spelled like its first value" {
  format = `choose; line 1 A; line -1; line "add" S:word; end`
  expect brief(format, each("1 5", "-1", "add 05")) == "accepted"
  expect brief(format, each("2 5", "01 5", "Add x", "ad", "1x")) == "1:1 unknown_option"
  expect brief(format, "") == "1:1 missing_value"
  expect brief(format, " 1 5") == "1:1 stray_space"
  expect brief(format, "-1 ") == "1:3 stray_space"
  expect brief(format, "1\t5") == "1:2 stray_character"
  expect brief(format, "1 05") == "1:3 malformed_number"
  expect message_for("choose\nline 1\nend", "x".repeat(5_000))
    == "no option here has the tag '{"x".repeat(32)}...'"
}

test "a sum or a promise covers the lines that take its option, in each case by itself" {
  format = `line T; repeat T; line Q; repeat Q; choose; line "push" K A[K]; line "pop";`
    + `line "name" S:word; end; end; end; distinct(S); sum(sum(K)) <= 3`
  file = "2\n2\nname a\npush 2 7 7\n3\npop\nname a\npush 1 5\n"
  expect verdict_on(format.replace(";", "\n"), file)
    is :accepted(verdict.Acceptance { reached: [1], .. })
  expect brief(format, "1/3/name a/pop/name a") == "5:6 broken_promise"
  expect brief(format, "1/1/pop 1") == "3:4 extra_input"
}

test "an option's permutation is as long as the lines that take it" {
  format = "repeat 3; choose; line 1 X; line 2; end; end; permutation(X)"
  expect brief(format, each("1 2/2/1 1", "2/2/2", "1 3/1 1/1 2")) == "accepted"
  expect brief(format, "1 3/1 1/2") == "3:2 broken_promise"
  expect brief(format, "1 1/1 {each(0, 1, 4)}/2") == "2:3 broken_promise"
}

test "a value before the block is a vertex only if the line has the edge" {
  format = "repeat 2; line U; choose; line 1 V; line 2; end; end; tree(2, U, V)"
  expect brief(format, "9/2/1/1 2") == "accepted"
  expect brief(format, "9/1 2/1/2") == "2:3 broken_promise"
  expect brief("repeat 1; choose; line 1 U V; end; end; tree(2, U, V)", "1 9 x")
    == "1:3 broken_promise"
}

test "no name is reserved for words or options" {
  format = "line len word choose; line count[len] chars; choose <= word; count <= len"
  expect brief(format, "2 1 1/1 2 0") == "accepted"
  expect brief(format, "2 1 2/1 2 0") == "1:5 out_of_range"
}

const queries = "line N Q; repeat Q; choose; line 1 I X as update; line 2 L R as ask; end; end;"
  + "1 <= I <= N; 1 <= X <= 9; 1 <= L <= R <= N; sum(ask) >= 1;"
  + "subtask static; update == 0; end; subtask once; distinct(I); sum(X) <= 9; end"

test "query lines are sorted into subtasks by the options that they take" {
  expect brief(queries, "5 3/1 2 9/2 1 5/2 3 3") == "accepted once"
  expect brief(queries, "5 1/2 1 5") == "accepted static once"
  expect brief(queries, "5 3/1 2 4/2 1 5/1 2 4") == "accepted"
  expect brief(queries, each("5 1/3 1 5", "5 1/02 1 5")) == "2:1 unknown_option"
  expect brief(queries, "5 1/2 4") == "2:4 missing_value"
  expect brief(queries, "5 1/1 2 9") == "2:6 out_of_range"
  expect brief("{queries}; sum(X) <= sum(R)", "5 2/1 2 6/2 1 5") == "3:6 out_of_range"
  expect brief("{queries}; {each("X <= R", "X[1] == 1")}", "") fails syntax.Mistake { .. }
}

test "an option's name is a value on every line, which is read at the tag" {
  format = "repeat 2; choose; line 1 X as a; line 2 as b; line 3; end; line C[b]; end"
  expect brief("{format}; a + b == 1; X >= b; b[2] == 1", "1 0//2/7") == "accepted"
  expect brief("{format}; a + b == 1", "1 0//3/") == "3:1 out_of_range"
  expect brief("{format}; a == 0", "1 x") == "1:1 out_of_range"
  expect brief("{format}; b[2] == 1", "2/7/3/") == "3:2 out_of_range"
  expect message_for("choose\nline 1 as a\nline 2 as b\nend\nb == 1\na == 0", "1\n")
    == "expected b == 1, but b is 0"
}

test "a negative size comes before a stray character in its column" {
  expect brief("line N A[N]", "-1\t5") == "1:3 impossible_size"
  expect brief("line N A[N]", "1\t5") == "1:2 stray_character"
}

test "after an entry that can't be worked out, a promise passes over the rest of its list" {
  format = "line N; line A[N]; line B[N]; distinct(A[B])"
  expect brief(format, "3/1 2 3/1 1 4") == "3:3 broken_promise"
  expect brief(format, "3/1 2 3/4 1 1") == "undecided"
}

test "a subtask's index past a short list leaves the file undecided, unless it's missed anyway" {
  format = "line N; line A[N]; subtask s; A[1] < A[2]"
  expect brief("{format}; end", "1/5") == "undecided"
  expect brief("{format}; N >= 2; end", "1/5") == "accepted"
}
