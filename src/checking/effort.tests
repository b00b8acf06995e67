// These give a check less effort than it usually has, so that a small file can use it up.
import ./checker { check_file }
import ./plan
import ./shapes
import ./verdict

test "a check that would take too long is undecided, even if it reads nothing" {
  idle = plan.compile("line N\nrepeat N\nend")
  expect check_file(idle, "100\n", max_effort: 1_000) is :accepted(_)
  expect check_file(idle, "1000000000000000000\n", max_effort: 1_000) is :undecided(_)
}

test "working out a size counts as effort, and a promise that's already broken doesn't" {
  slow_size = plan.compile("line N\nrepeat N\nrepeat 0{" + N - N".repeat(20)}\nend\nend")
  expect check_file(slow_size, "100\n", max_effort: 5_000) is :undecided(_)

  promised = plan.compile("line A[100]\nsubtask a\ndistinct(A)\nend")
  expect check_file(promised, "1 ".repeat(99) + "1\n", max_effort: 5_000) is :accepted(_)
}

fn subtasks_of(count: Size, conditions: Str) -> Text {
  List.filled_by(count, at => "subtask s{at}\n{conditions}\nend\n").join("")
}

// The files and the effort are both scaled down, and test/largest.stet has them at full size.
test "a large file isn't too much work for the subtasks that its first line misses" {
  graph = "line N M\nrepeat M\nline U V\nend\n"
    + "simple(N, U, V)\nconnected(N, U, V)\n"
    + subtasks_of(20, "N <= 10\ntree(N, U, V)")
    + "subtask big\ntree(N, U, V)\nend"
  path = "1000 999\n" + List.filled_by(999, at => "{at + 1} {at + 2}\n").join("")
  expect check_file(plan.compile(graph), path, per_file / 1_000)
    is :accepted(verdict.Acceptance { subtasks: ["big"], .. })

  square = "line N\nrepeat N\nline A[N]\nend\n1 <= N <= 4000\n0 <= A <= 9\n"
    + subtasks_of(15, "N <= 10\n0 <= A <= 5")
  ones = "40\n" + "{"1 ".repeat(39)}1\n".repeat(40)
  expect check_file(plan.compile(square), ones, per_file / 10_000)
    is :accepted(verdict.Acceptance { subtasks: [], .. })
}

test "a long sorted list is within the effort that's allowed" {
  // This is ten million values, with the list and the effort both scaled down.
  sorted = plan.compile("line A[1000]\nnondecreasing(A)")
  expect check_file(sorted, "1 ".repeat(999) + "1\n", per_file / 10_000) is :accepted(_)
}

// The lines are as short as they can be on average in 32 MiB that keeps the promise.
fn densest_use(shape: shapes.Shape, count: Size) -> (Text, List<Text>) {
  list = "line A\nend\n1 <= A <= 10^9\n{shape.name}"
  graph = "line U V\nend\n1 <= U, V <= 10^9\n{shape.name}"
  match shape {
    :nondecreasing => ("{list}(A)", List.filled_by(count, _ => "1\n"))
    :distinct | :permutation | :increasing =>
      ("{list}(A - 100_000)", List.filled_by(count, at => "{100_001 + at}\n"))
    :connected => ("{graph}(2, U, V)", List.filled_by(count, _ => "1 2\n"))
    :simple | :tree =>
      ("{graph}({count + 1}, U, V - 100_000)", List.filled_by(count, at => "1 {100_002 + at}\n"))
  }
}

test "no file that may be uploaded is too much work for its limits and one promise" {
  (body, lines) = densest_use(each(shapes.Shape.all), 1_000)
  (format, file) = (plan.compile("repeat {lines.size}\n{body}"), lines.join(""))
  expect check_file(format, file, per_file * file.size / (32 << 20)) is :accepted(_)
}

test "a huge power of every value in a file isn't too much work, but a product of many is" {
  file = "9 ".repeat(999) + "9\n"
  allowed = per_file * file.size / (32 << 20)
  expect check_file(plan.compile("line A[1000]\n1 <= A <= A^99 - 1"), file, allowed) is :accepted(_)

  product = plan.compile("line A\n3^A{"*3^A".repeat(120)} >= 1")
  expect check_file(product, "0\n", allowed) is :accepted(_)
  expect check_file(product, "15000\n", allowed) is :undecided(_)
}

test "implied extremes never make a check too much work" {
  (source, allowed) = ("line N A[N]\n1 <= A <= N <= 3", each(0..100))
  verdicts = [false, true].map(it => check_file(plan.compile(source, it), "3 1 2 3\n", allowed))
  expect (verdicts[0] is :accepted(_)) == (verdicts[1] is :accepted(_))
  if allowed == 99 { expect verdicts[1] is :accepted(_) }
}

test "a long word is counted once for each set, and that counts as effort" {
  file = "a".repeat(40_000) + " 1".repeat(100) + "\n"
  once = "line S:word A[100]\n" + `1 <= A <= count(S, "a") <= 10^5`
  expect check_file(plan.compile(once), file, max_effort: 15_000) is :accepted(_)
  twice = once + ` + count(S, "b")`
  expect check_file(plan.compile(twice), file, max_effort: 15_000) is :undecided(_)
}

test "no list of words that may be uploaded is too much work for ordinary conditions" {
  // Different words have about four characters each in 32 MiB.
  (promise, file) = each(
    ("", "1 ".repeat(999) + "1\n"),
    ("distinct(W)", List.filled_by(1_000, at => "{1_000 + at}").join(" ") + "\n"),
  )
  limits = "1 <= len(W) <= 9\nchars(W, \"0-9\")\ncount(W, \"7\") <= 5\nW != \"0\""
  format = plan.compile("line W[1000]:word\n{limits}\n{promise}")
  expect check_file(format, file, per_file * file.size / (32 << 20)) is :accepted(_)
}
