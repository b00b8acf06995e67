// Which fault is reported, where a file has several.
import ./checker { check_file }
import ./notation { cases, edges, message_for, plan_of, summary, verdict_on }
import ./verdict { Rejection }

test "the first fault is the earliest in the file, whatever order the limits are in" {
  format = "B <= 5; line A B; A <= 5"
  expect summary(format, "6 6") == "1:1 out_of_range"
  expect summary(format, "6  1") == "1:1 out_of_range"
  expect summary(format, "1  6") == "1:3 stray_space"
}

test "a repeated value is the first fault, though the list goes wrong later too" {
  format = "line N; line P[N]; permutation(P)"
  expect summary(format, "3/3 1 2") == "accepted"
  expect summary(format, "3/1 1  x") == "2:3 broken_promise"
  expect summary("line P[3]; permutation(P + 1)", "2 0 1") == "accepted"
}

test "the earliest bad character wins, whichever condition is written first" {
  (lower, early) = (`chars(S, "a-z")`, `chars(S, "a-cA-C")`)
  format = "line S:word; len(S) <= 2; " + each("{lower}; {early}", "{early}; {lower}")
  expect summary(format, each("axA", "aAx", "aA가")) == "1:2 bad_character"
  expect check_file(plan_of(format), "aX")  // This file has no LF.
    is :rejected(Rejection { line: 1, column: 2, fault: :bad_character, .. })
  expect message_for(format, "axA") == "expected {early}, but found 'x'"
  expect message_for("line S:word; {lower}; {early}", each("X", "aX"))
    == "expected {lower}, but found 'X'"
}

test "of two faults at one place, an inner list's comes first, and then the one written first" {
  expect message_for("line N; N <= 2; N <= 1", "3") == "expected N <= 2, but N is 3"
  expect message_for("{cases}; sum(N) == 0; sum(A) == 0", "1/1/5")
    == "expected sum(A) == 0, but sum(A) is 5"
}

test "of two faults at a word's first character, the one that's written first is reported" {
  (lower, other) = (`chars(S, "a-z")`, `S != "X"`)
  expect summary("line S:word; {lower}; {other}", "X") == "1:1 bad_character"
  expect summary("line S:word; {other}; {lower}", "X") == "1:1 out_of_range"
}

test "a stray character comes before a condition that's broken in its column" {
  grid = `line N M; repeat N; line G:word; end; len(G) == M; chars(G, ".#SE")`
  expect summary(grid, "1 3/.{each("가", "\t")}E") == "2:2 stray_character"
  expect summary(grid, "1 3/. E") == "2:2 out_of_range"
  expect summary(grid, "1 3/.E") == "2:3 out_of_range"
  expect summary(grid, "1 3/x가E") == "2:1 bad_character"
  expect summary("line A[2]; sum(A) <= 2", "1 2\r") == "1:4 stray_character"
  expect summary("{edges}; connected(N, U, V)", "3 1/1 2\t") == "2:4 stray_character"
}

test "a negative size comes before a stray character in its column" {
  expect summary("line N A[N]", "-1\t5") == "1:3 impossible_size"
  expect summary("line N A[N]", "1\t5") == "1:2 stray_character"
}

test "an empty list's fault is just after the value before it" {
  expect summary("line N; line A[N]; sum(A) >= 1", "0/") == "1:2 out_of_range"
}

const two_lists = "line N M; line A[N]; line B[M]"

test "a fault on a blank line doesn't hide an earlier one" {
  expect summary("{two_lists}; sum(B) >= 1", each("0 0", "0 0/ /", "0 0//", "0 0/5"))
    == "1:4 out_of_range"
  expect summary("{two_lists}; sum(B) >= 0", "0 0") == "2:1 missing_newline"
  expect summary("{two_lists}; sum(B) >= 0", "0 0/ /") == "2:1 stray_space"
  expect summary("line N; repeat N as i; line; end; line B[0]; i <= 1; sum(B) >= 1", "2///")
    == "1:2 out_of_range"
}

test "a blank line's fault comes before a condition on a repeat that it's in, and no other" {
  trees = "line T; repeat T; line N; line P[N - 1]; end; sum(N) <= 3"
  expect summary(trees, "2/3/1 1/1") == "5:1 missing_newline"
  expect summary("{trees}; line B[sum(N) - 4]; connected(2, B, B)", "2/3/1 1/1")
    == "4:2 broken_promise"

  rows = "line N; line; repeat N; line B[0]; end; sum(sum(B)) >= 1"
  expect summary(rows, "2/ //") == "1:2 out_of_range"
  expect summary(rows, "2/ / /") == "2:1 stray_space"
}

test "a blank line's fault stands if what follows it is at fault later, or can't be worked out" {
  rest = each("line X", "line S:word", "choose; line 1; end", "line B[1 / N]", "line B[-1]")
  expect summary("line N; line; {rest}; line C[0]; sum(C) >= 1", "0/1/") == "2:1 extra_input"

  endless = "line N; repeat N; line; end"
  expect verdict_on(endless, "{Int.max_value()}", max_effort: 100_000)
    is :rejected(Rejection { line: 2, column: 1, fault: :missing_newline, .. })
}
