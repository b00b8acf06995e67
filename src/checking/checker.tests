fn verdict_on(source: Str, file: [u8]) -> Verdict { check_file(plan.compile(source), file) }

// A verdict in a few words.
fn outcome(source: Str, file: [u8]) -> Text {
  match verdict_on(source, file) {
    :accepted => "accepted"
    :rejected(it) => "{it.line}:{it.column} {it.fault.name}"
    :undecided(_) => "undecided"
  }
}

test "a list has as many values as an earlier one says" {
  format = "line N\nline A[N]"
  expect outcome(format, "3\n1 2 3\n") == "accepted"
  expect outcome(format, "3\n1 2\n") == "2:4 missing_value"
  expect outcome(format, "3\n1 2 3 4\n") == "2:6 extra_input"
  expect outcome(format, "3\n1 2 3 \n") == "2:6 stray_space"
  expect outcome(format, "-1\n\n") == "2:1 impossible_size"
  expect outcome(format, "9223372036854775807\n1\n") == "2:2 missing_value"
}

test "an empty list keeps its line, and takes no space" {
  expect outcome("line N\nline A[N]", "0\n\n") == "accepted"
  expect outcome("line N\nline A[N]", "0\n") == "2:1 missing_newline"
  expect outcome("line N A[N] X", "0 5\n") == "accepted"
  expect outcome("line N A[N]", "0 \n") == "1:2 stray_space"
}

test "blocks nest, and their sizes can use a counter" {
  triangles = "line T\nrepeat T\nline N\nrepeat N as i\nline A[i]\nend\nend"
  expect outcome(triangles, "2\n1\n7\n2\n1\n2 3\n") == "accepted"
  expect outcome(triangles, "2\n1\n7\n2\n1 2\n3\n") == "5:2 extra_input"
  expect outcome(triangles, "2\n1\n7\n") == "4:1 missing_value"
  expect outcome(triangles, "0\n1\n") == "2:1 extra_input"
}

test "a size that can't be worked out leaves the file undecided" {
  expect verdict_on("line N A[6 / N]", "0\n")
    == :undecided(Doubt { message: "6 / N can't be worked out for this file: it divides by zero" })
}
