// Writes an expression so that its grouping shows.
fn grouped(expression: Expression) -> Text {
  match expression.form {
    :number(value) => "{value}"
    :name => expression.text
    :element(name, index) => "{name.text}[{grouped(index)}]"
    :call(name, arguments) => "{name.text}({arguments.map(grouped).join(" ")})"
    :negative(inner) => "(- {grouped(inner)})"
    :binary(operator, left, right) => "({operator.name} {grouped(left)} {grouped(right)})"
  }
}

fn expression_in(text: Str) -> Expression {
  var line = Line(text, 0)
  expression = line.expression()
  if not line.is_finished() { fail line.expected("the end") }
  expression
}

test "operators group as they do in mathematics" {
  expect grouped(expression_in("a - b - c")) == "(subtract (subtract a b) c)"
  expect grouped(expression_in("1 + 2 * 10^5")) == "(add 1 (multiply 2 (power 10 5)))"
  expect grouped(expression_in("2^3^4")) == "(power 2 (power 3 4))"
  expect grouped(expression_in("-10^18 + 1")) == "(add (- (power 10 18)) 1)"
  expect grouped(expression_in("N * (N - 1) / 2")) == "(divide (multiply N (subtract N 1)) 2)"
  expect grouped(expression_in("min(길이[i % 2], 100_000)")) == "min(길이[(remainder i 2)] 100000)"
}

test "an expression keeps its text, without a comment that follows it" {
  expect expression_in("  (N - 1) * 2  # 간선의 수").text == "(N - 1) * 2"
}

test "a mistake in an expression is located" {
  expect expression_in("1 +") fails Mistake { offset: 3, message: "expected a number or a name" }
  expect expression_in("(1 2") fails Mistake { offset: 3, message: "expected ')'" }
  expect expression_in("1 + end") fails Mistake { offset: 4, .. }
  expect expression_in("1 + 9223372036854775808") fails Mistake { offset: 4, .. }
  expect expression_in("min(N, 100,000)") fails Mistake { offset: 7, .. }
}

test "the longest line may nest all the way, and a longer one is refused" {
  expect expression_in("-".repeat(499) + "1").text.size == 500
  expect expression_in("-".repeat(500) + "1") fails Mistake { offset: 0, .. }
}
