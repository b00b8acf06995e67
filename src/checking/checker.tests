import ./notation { message_for, plan_of, summary, verdict_on }
import ./syntax

test "a list has as many values as an earlier one says" {
  format = "line N; line A[N]"
  expect summary(format, "3/1 2 3") == "accepted"
  expect summary(format, "3/1 2") == "2:4 missing_value"
  expect summary(format, "3/1 2 3 4") == "2:6 extra_input"
  expect summary(format, "3/1 2 3 ") == "2:6 stray_space"
  expect summary(format, "-1/") == "2:1 impossible_size"
  expect summary(format, "9223372036854775807/1") == "2:2 missing_value"
}

test "an empty list keeps its line, and takes no space" {
  expect summary("line N; line A[N]", "0/") == "accepted"
  expect summary("line N; line A[N]", "0") == "2:1 missing_newline"
  expect summary("line N A[N] X", "0 5") == "accepted"
  expect summary("line N A[N]", "0 ") == "1:2 stray_space"
}

test "blocks nest, and their sizes can use a counter" {
  triangles = "line T; repeat T; line N; repeat N as i; line A[i]; end; end"
  expect summary(triangles, "2/1/7/2/1/2 3") == "accepted"
  expect summary(triangles, "2/1/7/2/1 2/3") == "5:2 extra_input"
  expect summary(triangles, "2/1/7") == "4:1 missing_value"
  expect summary(triangles, "0/1") == "2:1 extra_input"
}

test "a size that can't be worked out leaves the file undecided" {
  expect verdict_on("line N A[6 / N]", "0")
    == :undecided(Doubt { message: "6 / N can't be worked out for this file: it divides by zero" })
}

test "a limit is broken at the value that breaks it" {
  format = "line N K; line A[N]; 1 <= K <= N <= 5; -10^9 <= A <= 10^9"
  expect summary(format, "2 2/-1000000000 1000000000") == "accepted"
  expect summary(format, "6 1") == "1:1 out_of_range"
  expect summary(format, "2 1/5 1000000001") == "2:3 out_of_range"
  expect verdict_on(format, "2 3/1 1") == :rejected(Rejection {
    line: 1,
    column: 3,
    fault: :out_of_range,
    message: "expected K <= N, but K is 3 and N is 2",
  })
}

test "the first fault is the earliest in the file, whatever order the limits are in" {
  format = "B <= 5; line A B; A <= 5"
  expect summary(format, "6 6") == "1:1 out_of_range"
  expect summary(format, "6  1") == "1:1 out_of_range"
  expect summary(format, "1  6") == "1:3 stray_space"
}

test "a test is in each subtask whose limits all of its values meet" {
  format = """
    line T
    repeat T
      line N
      line A[N as i]
    end
    subtask small
      N <= 2
    end
    subtask identity
      A == i
    end
    subtask all
    end
    """
  expect summary(format, "1/2/1 2") == "accepted small identity all"
  expect summary(format, "1/2/1 3") == "accepted small all"
  expect summary(format, "2/3/1 2 3/1/1") == "accepted identity all"
  expect summary(format, "2/1/9/3/1 2 3") == "accepted all"
  expect summary(format, "0") == "accepted small identity all"
}

test "a limit that can't be worked out is neither met nor broken" {
  expect summary("line N K; K <= 2^N % 7", "200 1") == "undecided"
  expect summary("line N K; N % K == 0; 1 <= K", "4 0") == "1:3 out_of_range"

  format = "line N K; subtask a; K <= 2^N % 7; K <= 5; end"
  expect summary(format, "200 1") == "undecided"
  expect summary(format, "200 6") == "accepted"
}

const cases = "line T; repeat T; line N; line A[N]; end"

test "a sum covers the innermost list or repeat, and is judged where that ends" {
  expect summary("{cases}; sum(N) <= 3", "2/1/5/2/5 5") == "accepted"
  expect summary("{cases}; sum(N * N) <= 4", "2/1/5/2/5 5") == "5:4 out_of_range"
  expect summary("{cases}; sum(A) <= 10", "2/1/5/2/5 5") == "accepted"
  expect summary("{cases}; sum(A) == 10", "2/1/5/2/5 5") == "3:2 out_of_range"
  expect summary("{cases}; sum(sum(A)) == 15", "2/1/5/2/5 5") == "accepted"
  expect summary("{cases}; sum(A) == 0", "1/0/") == "accepted"
}

test "a sum doesn't wrap, or drop a term that it can't work out" {
  expect summary("line A[2]; sum(A) <= 0", "9223372036854775807 1") == "1:22 out_of_range"
  expect summary("line A[2]; sum(1 / A) <= 5", "0 1") == "undecided"
}

test "sizes and limits can index an earlier list" {
  rows = "line N; line K[N]; repeat N as i; line X[K[i]]; end"
  expect summary(rows, "2/2 1/7 7/7") == "accepted"
  expect summary(rows, "2/2 1/7 7/7 7") == "4:2 extra_input"

  ranges = "repeat 2; line L[2]; line R[2 as i]; end; L[i] <= R[i]"
  expect summary(ranges, "5 6/5 7/1 2/1 2") == "accepted"
  expect summary(ranges, "1 2/1 2/5 6/5 5") == "4:3 out_of_range"

  expect summary("line A[2] K; A[K] == 0", "0 0 {each(0, 3)}") == "undecided"
}

test "a repeated value is the first fault, though the list goes wrong later too" {
  format = "line N; line P[N]; permutation(P)"
  expect summary(format, "3/3 1 2") == "accepted"
  expect summary(format, "3/1 1  x") == "2:3 broken_promise"
  expect summary("line P[3]; permutation(P + 1)", "2 0 1") == "accepted"
}

const edges = "line N M; repeat M; line U V; end"

test "a graph's fault is at the vertex, the edge or the end that shows it" {
  expect summary("{edges}; tree(N, U, V)", "1 0") == "accepted"
  expect summary("{edges}; tree(N, U, V)", "3 2/4  1") == "2:1 broken_promise"
  expect summary("{edges}; tree(N, U, V)", "4 3/1 2/2 1/3 4") == "3:3 broken_promise"
  expect verdict_on("{edges}; connected(N, U, V)", "4 2/1 2/3 4/") == :rejected(Rejection {
    line: 3,
    column: 4,
    fault: :broken_promise,
    message: "expected connected(N, U, V), but it's in 2 pieces",
  })
}

test "a tree can be given by each vertex's parent" {
  format = "line N; line P[N - 1 as i]; tree(N, P, i + 1)"
  expect summary(format, "4/3 1 3") == "accepted"
  expect summary(format, "4/3 2 1") == "2:3 broken_promise"
}

test "a promise starts afresh in each case, and a subtask needs it in all of them" {
  format = "{cases}; distinct(A); subtask sorted; increasing(A); end"
  expect summary(format, "2/2/1 2/2/1 2") == "accepted sorted"
  expect summary(format, "2/2/2 1/2/1 2") == "accepted"
  expect summary(format, "2/2/2 1/2/2 2") == "5:3 broken_promise"
}

test "a promise whose arguments can't be worked out leaves the file undecided" {
  expect summary("line A[2]; distinct(A^3)", "9223372036854775807 1") == "undecided"
  expect summary("{edges}; tree(1 / N, U, V)", "0 0") == "undecided"
}

test "of two faults at one place, an inner list's comes first, and then the one written first" {
  expect message_for("line N; N <= 2; N <= 1", "3") == "expected N <= 2, but N is 3"
  expect message_for("{cases}; sum(N) == 0; sum(A) == 0", "1/1/5")
    == "expected sum(A) == 0, but sum(A) is 5"
}

test "an empty list's fault is just after the value before it" {
  expect summary("line N; line A[N]; sum(A) >= 1", "0/") == "1:2 out_of_range"
}

test "a promise is judged at the ends of 64 bits" {
  (least, greatest) = (Int.min_value(), Int.max_value())
  expect summary("line A[2]; increasing(-A)", "0 {least}") == "accepted"
  expect summary("line A[2]; increasing(-A)", "{least} 0") == "1:22 broken_promise"
  expect summary("line P[2]; permutation(P + 1)", "{greatest} 0 ") == "1:1 broken_promise"
  expect summary("{edges}; tree(N, U + 1, V + 1)", "2 1/{greatest} 0") == "2:1 broken_promise"
}

test "a huge power keeps a valid test out of its own subtask, and no other" {
  format = "line N K; 1 <= N, K <= 10^18; subtask brute; K^N <= 10^6; end; subtask two; K == 2; end"
  expect summary(format, each("6 10", "1000 1")) == "accepted brute"
  expect summary(format, "127 2") == "accepted two"
  expect summary(format, "1000000000000000000 1000") == "accepted"
}

test "a huge power breaks a main limit in the usual place, unless it's negative" {
  format = "line N K; K^N <= 10^6"
  expect summary(format, each("127 2", "200 -2", "127 2 ")) == "1:5 out_of_range"
  expect summary(format, "201 -2") == "accepted"
}

test "a huge power can be joined to other numbers" {
  format = "line N K; 0 <= K <= 2^N - 1; subtask s; K * 2^N <= 10^7; end"
  expect summary(format, "200 5") == "accepted"
  expect summary(format, each("200 0", "3 7")) == "accepted s"
  expect summary(format, "3 8") == "1:3 out_of_range"
}

test "two huge powers aren't guessed at" {
  format = "line N K; 2^N <= 3^K"
  expect verdict_on(format, each("200 200", "1000001 1000000")) is not :rejected(_)
  expect verdict_on(format, each("400 200", "2000000 1000000")) is not :accepted(_)
}

test "a huge power is exact where the longest line's other numbers cancel it" {
  (format, least) = ("line A N; 2^N - A{"*A".repeat(243)} == 0", Int.min_value())
  expect summary(format, "{least} {63 * 244}") == "accepted"
  expect summary(format, "{least} {each(63 * 244 - 1, 63 * 244 + 1, Int.max_value())}")
    == "1:22 out_of_range"
}

test "a power that's known by a bound settles only what's clear of that bound" {
  // With five terms, 2^999 is known to be at least 2^640.
  format = "line N; 2^N + 5 - 2^639 * 2"
  expect message_for("{format} <= 0", "999")?.ends_with("is at least 5") == true
  expect summary("{format} <= {each(5, 6, 100)}", "999") == "undecided"
}

test "a negative exponent still has no value, and 0^0 is 1" {
  expect summary("line N K; K^N <= 10^6", "-1 2") == "undecided"
  expect summary("line N K; K^N == 1", "0 0") == "accepted"
}

test "a fault's message gives a side's value only if it's short" {
  expect message_for("line N; 2^N <= 9", "127") == "expected 2^N <= 9, but 2^N is over 10^38"
  expect message_for("line N; -2^N > N", "999")
    == "expected -2^N > N, but -2^N is under -10^38 and N is 999"
  expect message_for("line N; min(2^N, 7) <= 5", "999")
    == "expected min(2^N, 7) <= 5, but min(2^N, 7) is 7"
}

test "a word is any run of visible characters, and is spaced like any value" {
  format = "line S:word K"
  expect summary(format, "{each("a", "!~", "007", "-0", `"#\`, "9".repeat(99))} 1") == "accepted"
  expect summary(format, "ab가 1") == "1:3 stray_character"
  expect summary(format, "abc 01") == "1:5 malformed_number"
  expect summary(format, " abc 1") == "1:1 stray_space"
  expect summary(format, "") == "1:1 missing_value"
  expect summary("line N W[N]:word", "3 a b") == "1:6 missing_value"
}

test "a condition on a length is broken just after the word, unless something is read later" {
  format = `line S:word K; 1 <= K <= len(S) <= 5; chars(S, "a-z")`
  expect summary(format, "ab가 1") == "1:3 stray_character"
  expect summary(format, "abc 01") == "1:5 malformed_number"
  expect summary(format, "abcde 1") == "accepted"
  expect summary(format, "abc 4") == "1:5 out_of_range"
  expect summary(format, "abcdef 1") == "1:7 out_of_range"
  expect summary("line W[3]:word; increasing(len(W))", "ab cd efg") == "1:6 broken_promise"
  expect summary("line W[2]:word; len(W[1]) == 1", "ab c") == "1:5 out_of_range"
}

test "a length can be a size, an index or a term of a sum" {
  expect summary("line S:word A[len(S)]; A[len(S)] == 7", "abc 1 2 7") == "accepted"
  rows = "line W[2]:word; repeat 2 as i; line A[len(W[i])]; end; sum(len(W)) == 3"
  expect summary(rows, "ab c/1 2/3") == "accepted"
  expect summary(rows, "a bc/1 2/3") == "2:2 extra_input"
}

const maze = """
  line N M
  repeat N
    line G:word
  end
  len(G) == M
  chars(G, ".#SE")
  sum(count(G, "S")) == 1
  subtask open
    count(G, "#") == 0
  end
  """

test "a grid is a word inside a repeat" {
  expect summary(maze, "2 3/S.#/..E") == "accepted"
  expect summary(maze, "2 3/S../..E") == "accepted open"
  expect summary(maze, "2 3/S.#/.x") == "3:2 bad_character"
  expect summary(maze, "2 3/S.# /..E") == "2:4 stray_space"
  expect summary(maze, "2 3/S.#/.E") == "3:3 out_of_range"
  expect summary(maze, "2 3/S.#/S.E") == "3:4 out_of_range"
}

test "the earliest bad character wins, whichever condition is written first" {
  (lower, early) = (`chars(S, "a-z")`, `chars(S, "a-cA-C")`)
  format = "line S:word; len(S) <= 2; " + each("{lower}; {early}", "{early}; {lower}")
  expect summary(format, each("axA", "aAx", "aA가")) == "1:2 bad_character"
  expect check_file(plan_of(format), "aX")  // This file has no LF.
    is :rejected(Rejection { line: 1, column: 2, fault: :bad_character, .. })
  expect message_for(format, "axA") == "expected {early}, but found 'x'"
  expect message_for("line S:word; {lower}; {early}", each("X", "aX"))
    == "expected {lower}, but found 'X'"
}

test "a subtask's characters reject no file" {
  format = `line W[2]:word; subtask binary; chars(W, "01"); end`
  expect summary(format, "01 10") == "accepted binary"
  expect summary(format, each("21 10", "01 12")) == "accepted"
}

test "an indexed word's bad character is reported where it is" {
  walled = `line N; repeat N; line G:word; end; chars(G[1], "#")`
  expect summary(walled, "2/##/..") == "accepted"
  expect summary(walled, each("2/#./..", "2/#./ ..")) == "2:2 bad_character"
  expect summary(walled, "0") == "undecided"

  picked = `line W[2]:word K; K <= 1; chars(W[K], "a")`
  expect summary(picked, "aa ab 1") == "accepted"
  expect summary(picked, "aa ab 2") == "1:5 bad_character"
}

test "words are compared by how they're spelled" {
  format = `line N; line W[N]:word; chars(W, "a-z0-9-"); distinct(W); W != "enD"; `
    + `subtask agent; W[1] == "007"; end`
  expect summary(format, "4/007 7 -0 end") == "accepted agent"
  expect summary(format, "2/7 007") == "accepted"
  expect summary(format, "3/ab c ab") == "2:6 broken_promise"
  expect summary(format, "2/a enD") == "2:3 out_of_range"
  expect summary(format, "2/a anD") == "2:5 bad_character"
  expect summary("line S:word T:word; S == T", "ab ab") == "accepted"
  expect summary("line S:word T:word; S == T", "ab aB") == "1:4 out_of_range"
  expect summary(`line W[2]:word; "a" == W[1]`, "b a") == "1:4 out_of_range"
}

test "a word and a number are distinct as a pair" {
  format = "repeat 3; line S:word K; end; distinct({each("S, K", "K, S")})"
  expect summary(format, "a 0/a 1/b 0") == "accepted"
  expect summary(format, "a 0/b 1/a 0") == "3:3 broken_promise"
}

test "of two faults at a word's first character, the one that's written first is reported" {
  (lower, other) = (`chars(S, "a-z")`, `S != "X"`)
  expect summary("line S:word; {lower}; {other}", "X") == "1:1 bad_character"
  expect summary("line S:word; {other}; {lower}", "X") == "1:1 out_of_range"
}

test "a fault quotes only the start of a long word" {
  expect message_for(`line S:word; S == "a"`, "b".repeat(5_000))
    == "expected S == \"a\", but S is '{"b".repeat(32)}...'"
}

test "a stray character comes before a condition that's broken in its column" {
  grid = `line N M; repeat N; line G:word; end; len(G) == M; chars(G, ".#SE")`
  expect summary(grid, "1 3/.{each("가", "\t")}E") == "2:2 stray_character"
  expect summary(grid, "1 3/. E") == "2:2 out_of_range"
  expect summary(grid, "1 3/.E") == "2:3 out_of_range"
  expect summary(grid, "1 3/x가E") == "2:1 bad_character"
  expect summary("line A[2]; sum(A) <= 2", "1 2\r") == "1:4 stray_character"
  expect summary("{edges}; connected(N, U, V)", "3 1/1 2\t") == "2:4 stray_character"
}

const two_lists = "line N M; line A[N]; line B[M]"

test "a fault on a blank line doesn't hide an earlier one" {
  expect summary("{two_lists}; sum(B) >= 1", each("0 0", "0 0/ /", "0 0//", "0 0/5"))
    == "1:4 out_of_range"
  expect summary("{two_lists}; sum(B) >= 0", "0 0") == "2:1 missing_newline"
  expect summary("{two_lists}; sum(B) >= 0", "0 0/ /") == "2:1 stray_space"
  expect summary("line N; repeat N as i; line; end; line B[0]; i <= 1; sum(B) >= 1", "2///")
    == "1:2 out_of_range"
}

test "a blank line's fault comes before a condition on a repeat that it's in, and no other" {
  trees = "line T; repeat T; line N; line P[N - 1]; end; sum(N) <= 3"
  expect summary(trees, "2/3/1 1/1") == "5:1 missing_newline"
  expect summary("{trees}; line B[sum(N) - 4]; connected(2, B, B)", "2/3/1 1/1")
    == "4:2 broken_promise"

  rows = "line N; line; repeat N; line B[0]; end; sum(sum(B)) >= 1"
  expect summary(rows, "2/ //") == "1:2 out_of_range"
  expect summary(rows, "2/ / /") == "2:1 stray_space"
}

test "a blank line's fault stands if what follows it is at fault later, or can't be worked out" {
  rest = each("line X", "line S:word", "choose; line 1; end", "line B[1 / N]", "line B[-1]")
  expect summary("line N; line; {rest}; line C[0]; sum(C) >= 1", "0/1/") == "2:1 extra_input"

  endless = "line N; repeat N; line; end"
  expect verdict_on(endless, "{Int.max_value()}", max_effort: 100_000)
    is :rejected(Rejection { line: 2, column: 1, fault: :missing_newline, .. })
}

test "a line takes the option whose tag is spelled like its first value" {
  format = `choose; line 1 A; line -1; line "add" S:word; end`
  expect summary(format, each("1 5", "-1", "add 05")) == "accepted"
  expect summary(format, each("2 5", "01 5", "Add x", "ad", "1x")) == "1:1 unknown_option"
  expect summary(format, "") == "1:1 missing_value"
  expect summary(format, " 1 5") == "1:1 stray_space"
  expect summary(format, "-1 ") == "1:3 stray_space"
  expect summary(format, "1\t5") == "1:2 stray_character"
  expect summary(format, "1 05") == "1:3 malformed_number"
  expect message_for("choose; line 1; end", "x".repeat(5_000))
    == "no option here has the tag '{"x".repeat(32)}...'"
}

test "a sum or a promise covers the lines that take its option, in each case by itself" {
  format = `line T; repeat T; line Q; repeat Q; choose; line "push" K A[K]; line "pop"; `
    + `line "name" S:word; end; end; end; distinct(S); sum(sum(K)) <= 3`
  file = "2/2/name a/push 2 7 7/3/pop/name a/push 1 5"
  expect verdict_on(format, file) is :accepted(verdict.Acceptance { reached: [1], .. })
  expect summary(format, "1/3/name a/pop/name a") == "5:6 broken_promise"
  expect summary(format, "1/1/pop 1") == "3:4 extra_input"
}

test "an option's permutation is as long as the lines that take it" {
  format = "repeat 3; choose; line 1 X; line 2; end; end; permutation(X)"
  expect summary(format, each("1 2/2/1 1", "2/2/2", "1 3/1 1/1 2")) == "accepted"
  expect summary(format, "1 3/1 1/2") == "3:2 broken_promise"
  expect summary(format, "1 1/1 {each(0, 1, 4)}/2") == "2:3 broken_promise"
}

test "a value before the block is a vertex only if the line has the edge" {
  format = "repeat 2; line U; choose; line 1 V; line 2; end; end; tree(2, U, V)"
  expect summary(format, "9/2/1/1 2") == "accepted"
  expect summary(format, "9/1 2/1/2") == "2:3 broken_promise"
  expect summary("repeat 1; choose; line 1 U V; end; end; tree(2, U, V)", "1 9 x")
    == "1:3 broken_promise"
}

test "no name is reserved for words or options" {
  format = "line len word choose; line count[len] chars; choose <= word; count <= len"
  expect summary(format, "2 1 1/1 2 0") == "accepted"
  expect summary(format, "2 1 2/1 2 0") == "1:5 out_of_range"
}

const queries = "line N Q; repeat Q; choose; line 1 I X as update; line 2 L R as ask; end; end; "
  + "1 <= I <= N; 1 <= X <= 9; 1 <= L <= R <= N; sum(ask) >= 1; "
  + "subtask static; update == 0; end; subtask once; distinct(I); sum(X) <= 9; end"

test "query lines are sorted into subtasks by the options that they take" {
  expect summary(queries, "5 3/1 2 9/2 1 5/2 3 3") == "accepted once"
  expect summary(queries, "5 1/2 1 5") == "accepted static once"
  expect summary(queries, "5 3/1 2 4/2 1 5/1 2 4") == "accepted"
  expect summary(queries, each("5 1/3 1 5", "5 1/02 1 5")) == "2:1 unknown_option"
  expect summary(queries, "5 1/2 4") == "2:4 missing_value"
  expect summary(queries, "5 1/1 2 9") == "2:6 out_of_range"
  expect summary("{queries}; sum(X) <= sum(R)", "5 2/1 2 6/2 1 5") == "3:6 out_of_range"
  expect summary("{queries}; {each("X <= R", "X[1] == 1")}", "") fails syntax.Mistake { .. }
}

test "an option's name is a value on every line, which is read at the tag" {
  format = "repeat 2; choose; line 1 X as a; line 2 as b; line 3; end; line C[b]; end"
  expect summary("{format}; a + b == 1; X >= b; b[2] == 1", "1 0//2/7") == "accepted"
  expect summary("{format}; a + b == 1", "1 0//3/") == "3:1 out_of_range"
  expect summary("{format}; a == 0", "1 x") == "1:1 out_of_range"
  expect summary("{format}; b[2] == 1", "2/7/3/") == "3:2 out_of_range"
  expect message_for("choose; line 1 as a; line 2 as b; end; b == 1; a == 0", "1")
    == "expected b == 1, but b is 0"
}

test "a negative size comes before a stray character in its column" {
  expect summary("line N A[N]", "-1\t5") == "1:3 impossible_size"
  expect summary("line N A[N]", "1\t5") == "1:2 stray_character"
}

test "after an entry that can't be worked out, a promise passes over the rest of its list" {
  format = "line N; line A[N]; line B[N]; distinct(A[B])"
  expect summary(format, "3/1 2 3/1 1 4") == "3:3 broken_promise"
  expect summary(format, "3/1 2 3/4 1 1") == "undecided"
}

test "a subtask's index past a short list leaves the file undecided, unless it's missed anyway" {
  format = "line N; line A[N]; subtask s; A[1] < A[2]"
  expect summary("{format}; end", "1/5") == "undecided"
  expect summary("{format}; N >= 2; end", "1/5") == "accepted"
}
