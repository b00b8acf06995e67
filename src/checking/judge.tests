// Limits, sums and promises, in the main format and in subtasks.
import ./notation { cases, edges, summary, verdict_on }
import ./verdict { Rejection }

test "a limit is broken at the value that breaks it" {
  format = "line N K; line A[N]; 1 <= K <= N <= 5; -10^9 <= A <= 10^9"
  expect summary(format, "2 2/-1000000000 1000000000") == "accepted"
  expect summary(format, "6 1") == "1:1 out_of_range"
  expect summary(format, "2 1/5 1000000001") == "2:3 out_of_range"
  expect verdict_on(format, "2 3/1 1") == :rejected(Rejection {
    line: 1,
    column: 3,
    fault: :out_of_range,
    message: "expected K <= N, but K is 3 and N is 2",
  })
}

test "a test is in each subtask whose limits all of its values meet" {
  format = """
    line T
    repeat T
      line N
      line A[N as i]
    end
    subtask small
      N <= 2
    end
    subtask identity
      A == i
    end
    subtask all
    end
    """
  expect summary(format, "1/2/1 2") == "accepted small identity all"
  expect summary(format, "1/2/1 3") == "accepted small all"
  expect summary(format, "2/3/1 2 3/1/1") == "accepted identity all"
  expect summary(format, "2/1/9/3/1 2 3") == "accepted all"
  expect summary(format, "0") == "accepted small identity all"
}

test "a limit that can't be worked out is neither met nor broken" {
  expect summary("line N K; K <= 2^N % 7", "200 1") == "undecided"
  expect summary("line N K; N % K == 0; 1 <= K", "4 0") == "1:3 out_of_range"

  format = "line N K; subtask a; K <= 2^N % 7; K <= 5; end"
  expect summary(format, "200 1") == "undecided"
  expect summary(format, "200 6") == "accepted"
}

test "a subtask's index past a short list leaves the file undecided, unless it's missed anyway" {
  format = "line N; line A[N]; subtask s; A[1] < A[2]"
  expect summary("{format}; end", "1/5") == "undecided"
  expect summary("{format}; N >= 2; end", "1/5") == "accepted"
}

test "a sum covers the innermost list or repeat, and is judged where that ends" {
  expect summary("{cases}; sum(N) <= 3", "2/1/5/2/5 5") == "accepted"
  expect summary("{cases}; sum(N * N) <= 4", "2/1/5/2/5 5") == "5:4 out_of_range"
  expect summary("{cases}; sum(A) <= 10", "2/1/5/2/5 5") == "accepted"
  expect summary("{cases}; sum(A) == 10", "2/1/5/2/5 5") == "3:2 out_of_range"
  expect summary("{cases}; sum(sum(A)) == 15", "2/1/5/2/5 5") == "accepted"
  expect summary("{cases}; sum(A) == 0", "1/0/") == "accepted"
}

test "a sum doesn't wrap, or drop a term that it can't work out" {
  expect summary("line A[2]; sum(A) <= 0", "9223372036854775807 1") == "1:22 out_of_range"
  expect summary("line A[2]; sum(1 / A) <= 5", "0 1") == "undecided"
}

test "a graph's fault is at the vertex, the edge or the end that shows it" {
  expect summary("{edges}; tree(N, U, V)", "1 0") == "accepted"
  expect summary("{edges}; tree(N, U, V)", "3 2/4  1") == "2:1 broken_promise"
  expect summary("{edges}; tree(N, U, V)", "4 3/1 2/2 1/3 4") == "3:3 broken_promise"
  expect verdict_on("{edges}; connected(N, U, V)", "4 2/1 2/3 4/") == :rejected(Rejection {
    line: 3,
    column: 4,
    fault: :broken_promise,
    message: "expected connected(N, U, V), but it's in 2 pieces",
  })
}

test "a tree can be given by each vertex's parent" {
  format = "line N; line P[N - 1 as i]; tree(N, P, i + 1)"
  expect summary(format, "4/3 1 3") == "accepted"
  expect summary(format, "4/3 2 1") == "2:3 broken_promise"
}

test "a promise starts afresh in each case, and a subtask needs it in all of them" {
  format = "{cases}; distinct(A); subtask sorted; increasing(A); end"
  expect summary(format, "2/2/1 2/2/1 2") == "accepted sorted"
  expect summary(format, "2/2/2 1/2/1 2") == "accepted"
  expect summary(format, "2/2/2 1/2/2 2") == "5:3 broken_promise"
}

test "a promise is judged at the ends of 64 bits" {
  (least, greatest) = (Int.min_value(), Int.max_value())
  expect summary("line A[2]; increasing(-A)", "0 {least}") == "accepted"
  expect summary("line A[2]; increasing(-A)", "{least} 0") == "1:22 broken_promise"
  expect summary("line P[2]; permutation(P + 1)", "{greatest} 0 ") == "1:1 broken_promise"
  expect summary("{edges}; tree(N, U + 1, V + 1)", "2 1/{greatest} 0") == "2:1 broken_promise"
}

test "a promise whose arguments can't be worked out leaves the file undecided" {
  expect summary("line A[2]; distinct(A^3)", "9223372036854775807 1") == "undecided"
  expect summary("{edges}; tree(1 / N, U, V)", "0 0") == "undecided"
}

test "after an entry that can't be worked out, a promise passes over the rest of its list" {
  format = "line N; line A[N]; line B[N]; distinct(A[B])"
  expect summary(format, "3/1 2 3/1 1 4") == "3:3 broken_promise"
  expect summary(format, "3/1 2 3/4 1 1") == "undecided"
}
