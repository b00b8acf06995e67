// Refuses a comma that its setter may not mean as one between values. This is only for a new
// format, because one that's already saved has to go on compiling.
import ./syntax { Comparison, Condition, Expression, Mistake, Numeral, Relation }

// Fails with the parser's mistake too. A comma that touches two numbers is reported if the parser
// gets as far as it, and any other comma only if the whole format parses.
pub fn refuse_unclear(source: Str) {
  attempt = syntax.try_parsing(source)
  for numeral in attempt.numerals { refuse_split_number(numeral, source) }
  if attempt.mistake is some(mistake) { fail mistake }

  refuse_among(attempt.outline.conditions)
  for subtask in attempt.outline.subtasks { refuse_among(subtask.conditions) }
}

// Otherwise "N <= 100,000" would mean that N is at most both 100 and 0.
fn refuse_split_number(numeral: Numeral, source: Str) {
  if source.bytes[numeral.end..] is [',', '0'..='9', ..] {
    message = "write a long number as in 100_000, or put a space after a comma between two numbers"
    fail Mistake { offset: numeral.start, message }
  }
}

fn refuse_among(conditions: [Condition]) {
  for at, condition in conditions {
    :compare(first) = condition else continue

    // An expression has its offset, so two sides are equal only where a chain shares one.
    if conditions.get(at + 1) is some(:compare(second)) and second.left == first.right {
      refuse_run_on(first, second.relation)
    }

    if first.relation is not :unequal {
      refuse_several_fixed(first.left)
      refuse_several_fixed(first.right)
    }
  }
}

// Otherwise "N <= 100, M <= 200" would also mean that N is at most M.
fn refuse_run_on(first: Comparison, next: Relation) {
  [_, after_comma, ..] = first.right else return
  is_range =
    first.left.all(is_fixed) and not first.right.any(is_fixed) and go_one_way(first.relation, next)
  if not is_range {
    message = "put each condition on its own line, unless it's a range like 1 <= U, V <= N"
    fail Mistake { offset: after_comma.offset, message }
  }
}

table go_one_way(first: Relation, second: Relation) -> Bool {
  :at_most or :less     | :at_most or :less     => true
  :at_least or :greater | :at_least or :greater => true
  _                     | _                     => false
}

// Otherwise "N <= 100, 000", whose comma has a space, would still mean both N <= 100 and N <= 0.
fn refuse_several_fixed(side: [Expression]) {
  if side.filter(is_fixed) is [_, second, ..] {
    message = "only != takes several fixed values, and a long number is written as in 100_000"
    fail Mistake { offset: second.offset, message }
  }
}

// Whether it's the same for every file.
fn is_fixed(expression: Expression) -> Bool {
  match expression.form {
    :number(_) | :quoted(_) => true
    :name | :element(_, _) => false
    :call(_, arguments) => arguments.all(argument => is_fixed(argument))
    :negative(inner) => is_fixed(inner)
    :binary(_, left, right) => is_fixed(left) and is_fixed(right)
  }
}
