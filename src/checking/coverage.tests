import ./checker

fn coverage_of(source: Str, files: [Str]) -> Coverage {
  format = plan.compile(source)
  measure(format, files.filter_map(file => {
    if checker.check_file(format, file) is :accepted(found) { found } else { none }
  }))
}

fn untested(source: Str, files: [Str]) -> List<Text> {
  coverage_of(source, files).untested.map(it => "{it.kind.name} of {it.of}: {it.limit}")
}

test "an extreme is untested until an accepted file is exactly at it" {
  format = "line N\nline A[N]\n1 <= N <= 3\n10 > A > 0"
  expect untested(format, []).size == 4
  expect untested(format, ["2\n2 9\n", "1\n5\n", "3\n1 1 1 \n"])
    == ["maximum of N: N <= 3", "minimum of A: A > 0"]
  expect untested(format, ["1\n9\n", "3\n5 1 5\n"]) == []
}

test "a bound may be another value, and a sum may be bounded" {
  format = "line N K\nline A[N]\nN >= K\nsum(A) <= 9\nN != 7"
  expect untested(format, ["2 1\n4 4\n"])
    == ["maximum of K: N >= K", "maximum of sum(A): sum(A) <= 9"]
  expect untested(format, ["2 2\n4 5\n"]) == []
}

test "each part of a min or a max is an extreme of its own" {
  format = "line N M\nmax(1, N - 1) <= M <= min(N * (N - 1) / 2, 1000)"
  expect untested(format, ["2 1\n"]) == ["maximum of M: M <= 1000"]

  // Either part is enough here, so this is one limit.
  expect untested("line N M\nM <= max(N, 5)", ["1 4\n"]) == ["maximum of M: M <= max(N, 5)"]
  expect untested("line N M\nM >= min(N, 5)", ["1 1\n"]) == []
}

test "a subtask's extreme is reached only by a file in that subtask" {
  format = "line N K\nsubtask small\nN <= 5\nK == 1\nend"
  outside = coverage_of(format, ["5 2\n", "4 1\n"])
  expect outside.untested is [ExtremeCount { limit: "N <= 5", subtask: some("small"), .. }]
  expect outside.subtasks == [SubtaskCount { name: "small", tests: 1 }]
  expect coverage_of(format, ["5 1\n", "5 1\n"]).reached is [ExtremeCount { tests: 2, .. }]
}

test "a test with a huge power reaches the extremes that it's at" {
  format = "line N K\n1 <= N, K <= 10^18\nsubtask brute\nK^N <= 10^6\nend\nsubtask two\nK == 2\nend"
  report = coverage_of(format, ["6 10\n", "1000 1\n", "127 2\n", "1000000000000000000 1000\n"])
  expect report.reached.map(it => "{it.limit}: {it.tests}")
    == ["1 <= K: 1", "N <= 10^18: 1", "K^N <= 10^6: 1"]
}

test "a chain of limits implies extremes, and each strict sign tightens them" {
  format = "line N Q\nrepeat Q\nline L R\nend\n1 <= L < R <= N <= 100"
  expect coverage_of(format, []).untested[4..].map(it => it.limit)
    == ["L <= 99", "2 <= R", "R <= 100", "2 <= N"]
  expect untested(format, ["100 2\n1 2\n5 100\n"])
    == ["maximum of L: L <= 99", "minimum of N: 2 <= N"]
}

test "nothing is implied by a subtask, or where a written limit is as tight" {
  format = "line N K\n1 <= N <= 100\n1 <= K <= min(N, 20)\nsubtask s\nN <= 10\nend"
  expect coverage_of(format, []).untested.map(it => it.limit)
    == ["1 <= N", "N <= 100", "1 <= K", "K <= N", "K <= 20", "N <= 10"]
}

test "a value may pass an extreme that's implied through an empty list" {
  expect coverage_of("line N K A[N]\nK <= A <= 100\nsubtask all\nend", ["0 500\n"]) is Coverage {
    untested: [_, _, ExtremeCount { limit: "K <= 100", .. }],
    subtasks: [SubtaskCount { tests: 1, .. }],
    ..,
  }

  // It's still reached if another case is at it.
  cases = "repeat 2\nline N K A[N]\nend\nK <= A <= 100"
  expect coverage_of(cases, ["0 500\n0 100\n", "0 100\n0 500\n"]).reached
    is [ExtremeCount { limit: "K <= 100", tests: 2, .. }]
}

test "each option counts the accepted tests that take it, in any block and however often" {
  format =
    "# 질의\nrepeat 2\nchoose\nline 1\n\nline \"a\\\"\"\nend\nend\nchoose\nline 2\nline 1\nend"
  expect coverage_of(format, ["1\n1\n1\n", "a\"\n1\n1\n", "1\n1\n2 \n"]).options == [
    OptionCount { line: 4, tag: "1", tests: 2 },
    OptionCount { line: 6, tag: `a"`, tests: 1 },
    OptionCount { line: 10, tag: "2", tests: 0 },
    OptionCount { line: 11, tag: "1", tests: 2 },
  ]
}

test "an option that isn't taken reaches no extreme, written or implied" {
  format = "line N\nchoose\nline 1 X\nline 2\nend\n0 <= N <= X"
  expect untested(format, ["0\n2\n"]) == ["minimum of X: N <= X", "minimum of X: 0 <= X"]
  expect untested(format, ["0\n1 0\n"]) == []
}

test "a word's length has extremes" {
  format = "line S:word K\n1 <= K <= len(S) <= 5\n" + `chars(S, "a-z")`
  expect coverage_of(format, ["abcde 1\n"]).untested.map(it => (it.limit, it.implied == true))
    == [("K <= len(S)", false), ("K <= 5", true), ("1 <= len(S)", true)]
}

// What `before` has some test for, and `after` has none for.
fn lost_between(before: Coverage, after: Coverage) -> OnlyHere {
  var options = List<OptionCount>()
  for at, option in before.options {
    if option.tests > 0 and after.options[at].tests == 0 { options.push(option) }
  }

  OnlyHere {
    extremes: before.reached.filter(it => after.untested.has(ExtremeCount { ..it, tests: 0 })),
    subtasks: before.subtasks.filter(it => {
      it.tests > 0 and after.subtasks.has(SubtaskCount { ..it, tests: 0 })
    }),
    options,
  }
}

// The format has a limit that's written twice, and two options with one tag.
const twins = """
  line N
  choose
    line 1
    line 2
  end
  choose
    line 1 K
    line 2
  end
  1 <= K <= N <= 3
  N <= 3
  subtask small
    N <= 2
  end
  subtask one
    N == 1
  end
  """

type Small = Int where 1 <= it <= 3
type Queries = List<(Small, Bool, Small?)> where it.size <= 5

test "what a test alone covers is what coverage loses without it" (queries: Queries) {
  format = plan.compile(twins)
  files = queries.map(((n, is_first, k)) => {
    "{n}\n{2 - Int(is_first)}\n{k.map(it => "1 {it}") else "2"}\n"
  })

  whole = coverage_of(twins, files.map(it => it[..]))
  for at, file in files {
    :accepted(found) = checker.check_file(format, file) else continue
    others = files[..at] + files[at + 1..]
    expect whole.only_in(found) == lost_between(whole, coverage_of(twins, others.map(it => it[..])))
  }
}
