// Lines, lists and repeats.
import ./notation { summary, verdict_on }

test "a list has as many values as an earlier one says" {
  format = "line N; line A[N]"
  expect summary(format, "3/1 2 3") == "accepted"
  expect summary(format, "3/1 2") == "2:4 missing_value"
  expect summary(format, "3/1 2 3 4") == "2:6 extra_input"
  expect summary(format, "3/1 2 3 ") == "2:6 stray_space"
  expect summary(format, "-1/") == "2:1 impossible_size"
  expect summary(format, "9223372036854775807/1") == "2:2 missing_value"
}

test "an empty list keeps its line, and takes no space" {
  expect summary("line N; line A[N]", "0/") == "accepted"
  expect summary("line N; line A[N]", "0") == "2:1 missing_newline"
  expect summary("line N A[N] X", "0 5") == "accepted"
  expect summary("line N A[N]", "0 ") == "1:2 stray_space"
}

test "blocks nest, and their sizes can use a counter" {
  triangles = "line T; repeat T; line N; repeat N as i; line A[i]; end; end"
  expect summary(triangles, "2/1/7/2/1/2 3") == "accepted"
  expect summary(triangles, "2/1/7/2/1 2/3") == "5:2 extra_input"
  expect summary(triangles, "2/1/7") == "4:1 missing_value"
  expect summary(triangles, "0/1") == "2:1 extra_input"
}

test "a size that can't be worked out leaves the file undecided" {
  expect verdict_on("line N A[6 / N]", "0")
    == :undecided(Doubt { message: "6 / N can't be worked out for this file: it divides by zero" })
}

test "sizes and limits can index an earlier list" {
  rows = "line N; line K[N]; repeat N as i; line X[K[i]]; end"
  expect summary(rows, "2/2 1/7 7/7") == "accepted"
  expect summary(rows, "2/2 1/7 7/7 7") == "4:2 extra_input"

  ranges = "repeat 2; line L[2]; line R[2 as i]; end; L[i] <= R[i]"
  expect summary(ranges, "5 6/5 7/1 2/1 2") == "accepted"
  expect summary(ranges, "1 2/1 2/5 6/5 5") == "4:3 out_of_range"

  expect summary("line A[2] K; A[K] == 0", "0 0 {each(0, 3)}") == "undecided"
}
