const layout = "line N M\nline A[N] K\n"
const signs: List<Text> = ["<=", "<", ">=", ">", "==", "!="]

// Whether the line is either refused, or has the same conditions as `meant`.
fn is_never_misread(line: Str, meant: Str) -> Bool {
  mistake_in(layout + line) is not none
    or plan.compile(layout + line).conditions == plan.compile(layout + meant).conditions
}

// The ways in which a statement puts limits on `subject`.
fn limits_on(subject: Str) -> List<Text> {
  var limits = List<Text>()
  for sign in signs {
    for bound in ["100", "-10^9", "N", "min(N - 1, 5)"] {
      limits.extend(["{subject} {sign} {bound}", "1 {sign} {subject} {sign} {bound}"])
    }
  }

  limits
}

test "a comma between two conditions never changes what they mean" {
  (subject, other) = (each("M", "M, K"), each("K", "sum(A)"))
  for first in limits_on(subject) {
    for second in limits_on(other) {
      (line, meant) = ("{first}, {second}", "{first}\n{second}")
      if subject == "M" { expect mistake_in(layout + meant) is none }
      expect is_never_misread(line, meant)
      expect is_never_misread("subtask a\n{line}\nend", "subtask a\n{meant}\nend")
    }
  }
}

test "a comma inside a number never changes what it means" {
  grouped = each("100,000", "100, 000", "10,0000", "1,0000,0000", "1,00,000")
  (number, sign) = (grouped.replace(",", "").replace(" ", ""), each("<=", "<", ">=", ">", "=="))
  expect is_never_misread("N {sign} {grouped}", "N {sign} {number}")
  expect is_never_misread("{grouped} {sign} N", "{number} {sign} N")
}

// Each place where an expression can be written is at an @.
const places: List<Text> = [
  "K >= @",
  "K >= @ * N",
  "K <= N - @",
  "K != @",
  "@ != K",
  "1 <= @ <= K",
  "K <= (@)",
  "K <= max(@)",
  "A[@] == 1",
  "distinct(A + @)",
  "tree(@, A)",
  "line B[@]",
  "repeat @\nend",
  "choose\nline 1 B[@]\nend",
  "subtask a\nK != @\nend",
]

test "a comma that touches two numbers is a mistake, and any other is read as if it had a space" {
  (head, tail) = each(places).cut('@')
  (start, rest) = ("line X1 값_2\n{layout}{head}", tail else "")
  numbers: List<Text> = ["0", "12", "000", "2345", "00000", "1_000", "1_"]
  values = numbers + ["N", "X1", "값_2", "(3)", "A[1]", `"1,0"`]
  for left in values {
    for right in values + ["-2"] {
      for prefix in ["", "-", "2^"] {
        spaced = mistake_in("{start}{prefix}{left} , {right}{rest}")
        for comma in [",", ", ", " ,"] {
          found = mistake_in("{start}{prefix}{left}{comma}{right}{rest} # 1,0")
          if comma == "," and numbers.has(left) and numbers.has(right) {
            expect found?.offset == start.size + prefix.size
          } else {
            expect found?.message == spaced?.message
          }
        }
      }
    }
  }
}

test "a comma that touches two numbers is reported if the parser gets as far as it" {
  (source, offset) = each(
    ("min(N, 100,000)", 7),
    ("repeat max(1,2)", 11),
    ("subtask a\nline A[max(1,2)]\nend", 21),
    ("N != 99999999999999999999,1", 5),
  )
  expect mistake_in(source) is some(it) and it.offset == offset and it.message.contains("comma")
  expect mistake_in("N <= ) 1,2")?.message == "expected a number or a name"
}

test "a comma between values is allowed wherever it can't be meant otherwise" {
  line = each(
    "1 <= N, M <= 10^5",
    "-10^9 < A, K, M - 1 <= N <= 100",
    "100 >= N, M > 0",
    "-N <= M, K\nM, K <= N",
    "K <= N, 100",
    "A != 0, 1",
  )
  expect mistake_in(layout + line) is none
}

test "a stored format still checks files, though its comma would be refused" {
  stored = Format { source: "line N X Y\n-N <= X, Y <= N", revision: 1 }
  expect mistake_in(stored.source) is not none
  expect stored.check_file("2 -2 2\n").verdict is :accepted(_)
}

test "a stored format's comma still separates two numbers that it touches" {
  stored = Format { source: "line N\nN != 1,2", revision: 1 }
  expect stored.check_file("2\n").verdict is :rejected(_)
  expect stored.check_file("12\n").verdict is :accepted(_)
}

test "a format from before implied extremes lists none, since its verdicts can't reach them" {
  stored = Format { source: "line N K\nK <= N <= 5", revision: 1 }
  expect stored.to_plan().conditions.map(it => it.text) == ["K <= N", "N <= 5"]
}

test "a word may differ from several quoted ones, and can't equal them" {
  expect mistake_in("line S:word T:word\n" + `S, T != "a", "b"`) is none
  expect mistake_in("line S:word\n" + `S == "a", "b"`) is some(Mistake { offset: 22, .. })
}

test "a stored format may have the names that words and options have brought" {
  source = "line len word choose\nline count[len] chars\nchoose <= word\ncount <= len"
  stored = Format { source, revision: 1, has_implied_extremes: each(false, true) }
  expect mistake_in(source) is none
  expect stored.check_file("2 1 1\n1 2 0\n").verdict is :accepted(_)
}

test "a setter is told what's wrong with a word or an option" {
  (source, expected) = each(
    ("line S:word; S == 5", "5 isn't one of the file's words"),
    ("line N; len(N) == 1", "N isn't one of the file's words"),
    (`line S:word; chars(S, "z-a")`, "the range z-a goes backward"),
    (`choose; line 1 A; line "1" B; end`, "this block already has the tag 1"),
    (
      "choose; line 1 A; line 2; end; line C[A]",
      "A has a value only in its own option, so it can't be a size here",
    ),
  )
  expect mistake_in(source.replace(";", "\n"))?.message == expected
}
