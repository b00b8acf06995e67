// Compares the checker and the coverage report with the slow validator in reference.tests.
import ./checker
import ./coverage
import ./plan { Plan }
import ./reader { FaultKind }
import ./reference { Answer, Reference }
import ./transcript { Cause }

// One format, as each of the two has read it.
pub data Comparison { source: Text, format: Plan, slow: Reference }

pub fn Comparison.new(source: Str) -> Comparison {
  Comparison { source, format: plan.compile(source), slow: Reference(source) }
}

// Expects the checker to give the validator's answer, and returns that. If it `may_give_up`, it can
// leave the file undecided instead.
pub fn Comparison.agreed_answer(self, file: Str, may_give_up: Bool = false) -> Answer {
  answer = @slow.answer(file)
  if answer is :too_long {
    // Each place costs the checker some effort, so it can't reach the end with so little.
    expect checker.check_file(@format, file, max_effort: transcript.max_events) is not :accepted(_)
    return answer
  }

  real = real_answer(@format, file)
  if not (may_give_up and real is :undecided) {
    expect (@source, file, real) == (@source, file, answer)
  }

  answer
}

// What the real checker and the real report say about a file.
fn real_answer(format: Plan, file: Str) -> Answer {
  match checker.check_file(format, file) {
    :undecided(_) => :undecided
    :rejected(it) => :rejected(it.line, it.column, cause_of(it.fault))
    :accepted(it) => {
      report = coverage.measure(format, [it])
      :accepted(it.subtasks, described(report.reached), described(report.untested))
    }
  }
}

pub fn described(extremes: [coverage.ExtremeCount]) -> List<Text> {
  extremes.map(it => "{it.kind.name} of {it.of}: {it.limit} in {it.subtask else ""}").sorted()
}

table cause_of(kind: FaultKind) -> Cause {
  :stray_character                   => :stray
  :stray_space or :extra_input       => :spacing
  :missing_value or :missing_newline => :spacing
  :malformed_number                  => :spelling
  :unknown_option                    => :option
  :oversized_number                  => :oversized
  :impossible_size                   => :size
  :out_of_range                      => :limit
  :bad_character                     => :character
  :broken_promise                    => :promise
}

const forests = """
  line T
  repeat T as t
    line N P[N - 1 as i]
    line K[N]
    repeat N as j
      line W[K[j]]
    end
  end
  1 <= N <= min(4, 5 - t)
  sum(N) <= 7
  tree(N, P, i + 1)
  -100 <= W < 1000
  increasing(W)
  subtask light
    sum(sum(W)) <= 1000
  end
  subtask paths
    permutation(P)
  end
  """

test "the checker agrees on nested cases, and after any one slip in typing them" {
  both = Comparison(forests)
  file = "2\n3 1 1\n2 0 1\n-100 25\n\n999\n2 1\n1 1\n70\n7\n"
  expect both.agreed_answer(file) is :accepted(["light"], [_, _], [_, _, _, _, _])
  for at in 0..=file.size {
    for typed in ["", " ", "\n", "\r", "0", "2", "3", "-"] {
      for resume in at..=min(at + 1, file.size) {
        damaged = "{file[..at]}{typed}{file[resume..]}"
        expect both.agreed_answer(damaged) is not :too_long
      }
    }
  }
}

test "a permutation that's cut short is judged by the length that it should have" {
  expect Comparison("line P[3]\npermutation(P)").agreed_answer("2\n") == :rejected(1, 2, :spacing)
}

test "a loop that reads nothing, and turns for ever, stops both" {
  (source, file) = ("line N\nrepeat N\nrepeat 0\nline A\nend\nend", "{Int.max_value()}\n")
  expect Reference(source).answer(file) == :too_long
  expect checker.check_file(plan.compile(source), file, max_effort: 10_000) is :undecided(_)
}

test "the checker agrees on every promise whose arguments pass 64 bits" {
  promise = each(
    "distinct(U * 10_000_000_000^2)",
    "distinct(U * V, V * 10_000_000_000^2)",
    "permutation(U + 1)",
    "increasing(-U)",
    "nondecreasing(U * V)",
    "simple(10_000_000_000^2, U + 1, -V)",
    "connected(2, U + 1, V + 1)",
    "tree(10_000_000_000^2, U + 1, -V)",
  )
  source = "repeat 2\nline U V\nend\n" + each(promise, "subtask a\n{promise}\nend")
  both = Comparison(source)
  values = [Int.min_value(), -1, 0, 1, Int.max_value()]
  lines = values.flat_map(u => values.map(v => "{u} {v}\n"))
  for file in lines.flat_map(first => lines.map(second => first + second)) {
    expect both.agreed_answer(file) is not :too_long
  }
}
