// Writes an expression so that its grouping shows.
fn grouped(expression: Expression) -> Text {
  match expression.form {
    :number(value) => "{value}"
    :quoted(word) => "<{word}>"
    :name => expression.text
    :element(name, index) => "{name.text}[{grouped(index)}]"
    :call(name, arguments) => "{name.text}({arguments.map(grouped).join(" ")})"
    :negative(inner) => "(- {grouped(inner)})"
    :binary(operator, left, right) => "({operator.name} {grouped(left)} {grouped(right)})"
  }
}

fn expression_in(text: Str) -> Expression {
  var line = Line(text, 0)
  expression = line.expression()
  if not line.is_finished() { fail line.expected("the end") }
  expression
}

test "operators group as they do in mathematics" {
  expect grouped(expression_in("a - b - c")) == "(subtract (subtract a b) c)"
  expect grouped(expression_in("1 + 2 * 10^5")) == "(add 1 (multiply 2 (power 10 5)))"
  expect grouped(expression_in("2^3^4")) == "(power 2 (power 3 4))"
  expect grouped(expression_in("-10^18 + 1")) == "(add (- (power 10 18)) 1)"
  expect grouped(expression_in("N * (N - 1) / 2")) == "(divide (multiply N (subtract N 1)) 2)"
  expect grouped(expression_in("min(길이[i % 2], 100_000)")) == "min(길이[(remainder i 2)] 100000)"
}

test "an expression keeps its text, without a comment that follows it" {
  expect expression_in("  (N - 1) * 2  # 간선의 수").text == "(N - 1) * 2"
}

test "a mistake in an expression is located" {
  expect expression_in("1 +") fails Mistake { offset: 3, message: "expected a number or a name" }
  expect expression_in("(1 2") fails Mistake { offset: 3, message: "expected ')'" }
  expect expression_in("1 + end") fails Mistake { offset: 4, .. }
  expect expression_in("1 + 9223372036854775808") fails Mistake { offset: 4, .. }
}

test "the longest line may nest all the way, and a longer one is refused" {
  expect expression_in("-".repeat(499) + "1").text.size == 500
  expect expression_in("-".repeat(500) + "1") fails Mistake { offset: 0, .. }
}

test "a format has a layout, conditions and subtasks" {
  outline = parse("""
    line N M  # 정점과 간선
    line A[N]
    repeat M as i
      line U V
      1 <= U, V <= N
    end

    subtask 트리
      tree(N, U, V)
    end
    """)
  expect outline.layout is [:line([_, _]), :line([Item { count: some(_), .. }]), :repeat(_, [_])]
  expect outline.conditions is [
    :compare(Comparison { left: [_], relation: :at_most, right: [_, _] }),
    :compare(Comparison { left: [_, _], relation: :at_most, right: [_] }),
  ]
  expect outline.subtasks is [
    Subtask {
      name: Name { text: "트리", .. },
      conditions: [:promise(Call { text: "tree(N, U, V)", .. })],
    },
  ]
}

test "a format may come from a Windows editor" {
  expect parse("\u{feff}line N\r\nlines <= 5\r\n") is Outline { layout: [_], conditions: [_], .. }
}

test "blocks have to be closed, and subtasks stand alone" {
  expect parse("line N\nrepeat N\nline A") fails Mistake { offset: 7, .. }
  expect parse("line N\nend") fails Mistake { offset: 7, .. }
  expect parse("repeat 2\nsubtask a\nend\nend") fails Mistake { offset: 9, .. }
  expect parse("subtask a\nline N\nend") fails Mistake { offset: 10, .. }
  expect parse("subtask a\nrepeat 2\nend\nend") fails Mistake { offset: 10, .. }
  expect parse("subtask\nend") fails Mistake { offset: 7, .. }
  expect parse("repeat 1\n".repeat(16) + "end\n".repeat(16)).layout.size == 1
  expect parse("repeat 1\n".repeat(17) + "end\n".repeat(17)) fails Mistake { offset: 144, .. }
}

test "a line that says nothing, or too much, is refused" {
  expect parse("N") fails Mistake { offset: 1, .. }
  expect parse("N = 5") fails Mistake { offset: 2, .. }
  expect parse("N <= 1e9") fails Mistake { offset: 6, .. }
  expect parse("line N, M") fails Mistake { offset: 6, .. }
}

test "a quotation holds a word's characters, with two escapes and no comment" {
  expect grouped(expression_in(`count(S, "#\"\\,")  # "`)) == `count(S <#"\,>)`
  expect expression_in(each(`""`, `"ab`, `"ab\"`, `"ab\`)) fails Mistake { offset: 0, .. }
  expect expression_in(each(`"a b"`, `"a가"`, `"a\n"`, `"a\-"`)) fails Mistake { offset: 2, .. }
}

test "a choose holds only lines, each with a tag of its own" {
  expect parse("choose # 질의\nline -1 A\nline \"#\"\nline 0#\nend").layout is [
    :choose([
      Option { tag: "-1", items: [_], .. },
      Option { tag: "#", .. },
      Option { tag: "0", .. },
    ]),
  ]
  expect parse(each("choose\nend", "choose\nline 1")) fails Mistake { offset: 0, .. }
  expect parse("choose\nline 1 A\nline \"1\" B\nend") fails Mistake { offset: 21, .. }
  inner = each("repeat 2\nend", "choose\nline 2\nend", "subtask a\nend", "A <= 5")
  expect parse("choose\nline 1 A\n{inner}\nend") fails Mistake { offset: 16, .. }
  expect parse("subtask a\nchoose\nline 1\nend\nend") fails Mistake { offset: 10, .. }
  expect parse("repeat 1\n".repeat(16) + "choose\nline 1\n" + "end\n".repeat(17)).layout.size == 1
}

test "a tag is a quoted word, or an integer in its one spelling" {
  tag = each("", "A", "01", "-0", "+1", "1_000", "1A", "- 1", "1.5", "9223372036854775808", `""`)
  expect parse("choose\nline {tag}\nend") fails Mistake { offset: 12, .. }
  expect parse("line 1 A") fails Mistake { offset: 5, .. }
}

test "only an option has a name, which comes last" {
  expect parse("choose\nline 1 A[2 as i] as 갱신\nend").layout
    is [:choose([Option { items: [_], flag: some(Name { text: "갱신", .. }), .. }])]
  expect parse(
    "choose\nline 1 {each("as", "as a B", "as a as b", "as a:word")}\nend"
  ) fails Mistake { .. }
  expect parse("line A as a") fails Mistake { offset: 7, .. }
}
