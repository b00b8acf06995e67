// Lines that choose among options, and the conditions on their values.
import ./notation { message_for, summary, verdict_on }
import ./syntax
import ./verdict

test "a line takes the option whose tag is spelled like its first value" {
  format = `choose; line 1 A; line -1; line "add" S:word; end`
  expect summary(format, each("1 5", "-1", "add 05")) == "accepted"
  expect summary(format, each("2 5", "01 5", "Add x", "ad", "1x")) == "1:1 unknown_option"
  expect summary(format, "") == "1:1 missing_value"
  expect summary(format, " 1 5") == "1:1 stray_space"
  expect summary(format, "-1 ") == "1:3 stray_space"
  expect summary(format, "1\t5") == "1:2 stray_character"
  expect summary(format, "1 05") == "1:3 malformed_number"
  expect message_for("choose; line 1; end", "x".repeat(5_000))
    == "no option here has the tag '{"x".repeat(32)}...'"
}

test "an option's name is a value on every line, which is read at the tag" {
  format = "repeat 2; choose; line 1 X as a; line 2 as b; line 3; end; line C[b]; end"
  expect summary("{format}; a + b == 1; X >= b; b[2] == 1", "1 0//2/7") == "accepted"
  expect summary("{format}; a + b == 1", "1 0//3/") == "3:1 out_of_range"
  expect summary("{format}; a == 0", "1 x") == "1:1 out_of_range"
  expect summary("{format}; b[2] == 1", "2/7/3/") == "3:2 out_of_range"
  expect message_for("choose; line 1 as a; line 2 as b; end; b == 1; a == 0", "1")
    == "expected b == 1, but b is 0"
}

const queries = "line N Q; repeat Q; choose; line 1 I X as update; line 2 L R as ask; end; end; "
  + "1 <= I <= N; 1 <= X <= 9; 1 <= L <= R <= N; sum(ask) >= 1; "
  + "subtask static; update == 0; end; subtask once; distinct(I); sum(X) <= 9; end"

test "query lines are sorted into subtasks by the options that they take" {
  expect summary(queries, "5 3/1 2 9/2 1 5/2 3 3") == "accepted once"
  expect summary(queries, "5 1/2 1 5") == "accepted static once"
  expect summary(queries, "5 3/1 2 4/2 1 5/1 2 4") == "accepted"
  expect summary(queries, each("5 1/3 1 5", "5 1/02 1 5")) == "2:1 unknown_option"
  expect summary(queries, "5 1/2 4") == "2:4 missing_value"
  expect summary(queries, "5 1/1 2 9") == "2:6 out_of_range"
  expect summary("{queries}; sum(X) <= sum(R)", "5 2/1 2 6/2 1 5") == "3:6 out_of_range"
  expect summary("{queries}; {each("X <= R", "X[1] == 1")}", "") fails syntax.Mistake { .. }
}

test "a sum or a promise covers the lines that take its option, in each case by itself" {
  format = `line T; repeat T; line Q; repeat Q; choose; line "push" K A[K]; line "pop"; `
    + `line "name" S:word; end; end; end; distinct(S); sum(sum(K)) <= 3`
  file = "2/2/name a/push 2 7 7/3/pop/name a/push 1 5"
  expect verdict_on(format, file) is :accepted(verdict.Acceptance { reached: [1], .. })
  expect summary(format, "1/3/name a/pop/name a") == "5:6 broken_promise"
  expect summary(format, "1/1/pop 1") == "3:4 extra_input"
}

test "an option's permutation is as long as the lines that take it" {
  format = "repeat 3; choose; line 1 X; line 2; end; end; permutation(X)"
  expect summary(format, each("1 2/2/1 1", "2/2/2", "1 3/1 1/1 2")) == "accepted"
  expect summary(format, "1 3/1 1/2") == "3:2 broken_promise"
  expect summary(format, "1 1/1 {each(0, 1, 4)}/2") == "2:3 broken_promise"
}

test "a value before the block is a vertex only if the line has the edge" {
  format = "repeat 2; line U; choose; line 1 V; line 2; end; end; tree(2, U, V)"
  expect summary(format, "9/2/1/1 2") == "accepted"
  expect summary(format, "9/1 2/1/2") == "2:3 broken_promise"
  expect summary("repeat 1; choose; line 1 U V; end; end; tree(2, U, V)", "1 9 x")
    == "1:3 broken_promise"
}

test "no name is reserved for words or options" {
  format = "line len word choose; line count[len] chars; choose <= word; count <= len"
  expect summary(format, "2 1 1/1 2 0") == "accepted"
  expect summary(format, "2 1 2/1 2 0") == "1:5 out_of_range"
}
