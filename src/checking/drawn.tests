// Draws formats, and files for them, and compares the checker with the validator in
// reference.tests.
import random { Rng }
import ./checker
import ./comparison { Comparison }
import ./coverage
import ./plan
import ./reference { Answer, Reference }
import ./transcript { Event, Node, Transcript }

// What can be written at one place in a layout: single values, and lists that have ended. `options`
// has the scope at the end of each option so far.
data Scope {
  values: List<Text> = [],
  lists: List<Text> = [],
  words: List<Text> = [],
  word_lists: List<Text> = [],
  options: List<Scope> = [],
}

// Writes a layout, and a condition for each place in it. Each is valid, so all have to compile. A
// plain layout has no words or options.
type Setter { rng: Rng, is_plain: Bool = true, names: Int = 0, conditions: List<Text> = [] }

fn Setter.one_of(edit self, choices: [Text]) -> Text { choices[@rng.below(choices.size)] }

fn Setter.name(edit self, prefix: Str) -> Text {
  @names += 1
  "{prefix}{@names}"
}

fn Setter.operand(edit self, scope: Scope) -> Text {
  match @rng.below(6) {
    0 if not scope.lists.is_empty() => "{@one_of(scope.lists)}[{@operand(scope)}]"
    1..=3 if not scope.values.is_empty() => @one_of(scope.values)
    else => "{@rng.between(1, 4)}"
  }
}

// An expression that needs `subject`.
fn Setter.term(edit self, subject: Str, scope: Scope) -> Text {
  sign = @one_of(["+", "-", "*", "/", "%"])
  match @rng.below(14) {
    0 => "{@term(subject, scope)} {sign} {@operand(scope)}"
    1 => "{@operand(scope)} {sign} ({@term(subject, scope)})"
    2 => "{@one_of(["min", "max"])}({@operand(scope)}, {@term(subject, scope)})"
    3 => @one_of(["-{subject}", "{subject}^2"])
    else => subject
  }
}

// Brings `value` into scope, and puts a limit on it.
fn Setter.introduce(edit self, value: Str, edit scope: Scope) {
  (near, other) = (@term(value, scope), @operand(scope))
  far = if other.to_int() is none { @term(other, scope) } else { other }
  sign = @one_of(["<=", "<=", ">=", ">=", "<", ">", "==", "!="])
  condition = match @rng.below(6) {
    0 => "0 < {near}, {far} <= {@rng.between(3, 12)}"
    1 | 2 => "{far} {sign} {near}"
    else => "{near} {sign} {far}"
  }

  @conditions.push(condition)
  scope.values.push(value)
}

const sets: List<Text> = [`"a"`, `"a-b"`, `"ab#"`, `"-0-9a-z"`, `"\"-a"`]

const words: List<Text> = [
  "a",
  "a",
  "a",
  "b",
  "aa",
  "ab",
  "ba",
  "A",
  "a#b",
  "bb#",
  "1",
  "01",
  "-",
  `a"`,
]

// Brings `word` into scope with its length and a count, and puts conditions on them.
fn Setter.introduce_word(edit self, word: Str, edit scope: Scope) {
  other = @one_of(scope.words + [`"a"`, `"ab"`, `"A"`])
  sign = @one_of(["==", "!=", "!="])
  @conditions.push(@one_of(["{word} {sign} {other}", "{other} {sign} {word}"]))
  for _ in 0..2 { @conditions.push("chars({word}, {@one_of(sets)})") }
  scope.words.push(word)
  @introduce("len({word})", edit scope)
  @introduce("count({word}, {@one_of(sets)})", edit scope)
}

// Makes a promise about a loop, whose own values are `own`.
fn Setter.promise(edit self, own: [Text], inner: Scope, outer: Scope) -> Text {
  (first, second) = (@one_of(own), @one_of(own + own + inner.values))
  (a, b) = (@term(first, inner), @term(second, inner))
  pair = @one_of(["{a}, {b}", "{b}, {a}"])
  match @rng.below(10) {
    0..=3 => "{@one_of(["distinct", "permutation", "increasing", "nondecreasing"])}({a})"
    4 => "distinct({pair})"
    else => "{@one_of(["simple", "connected", "tree"])}({@operand(outer)}, {pair})"
  }
}

// Returns the loop's count, as in "N as i", and the scope inside it.
fn Setter.open_loop(edit self, outer: Scope) -> (Text, Scope) {
  var count = @operand(outer) + @one_of(["", "", "", " - 1"]), inner = copy outer
  if @rng.chance(0.5) {
    counter = @name("i")
    count += " as {counter}"
    @introduce(counter, edit inner)
  }

  (count, inner)
}

fn Setter.close_loop(edit self, inner: Scope, edit outer: Scope) {
  own = inner.values[outer.values.size..]
  if own.is_empty() { return }

  (promise, summed) = (@promise(own, inner, outer), @one_of(own))
  @conditions.extend([promise, promise])  // There are fewer loops than values.
  names = own.filter(it => not it.contains("(") and not it.contains("["))
  outer.lists.extend(names)
  @introduce("sum({@term(summed, inner)})", edit outer)
  if @rng.choice(names) is some(name) and @rng.chance(0.2) { @introduce("{name}[1]", edit outer) }
  for word in inner.words[outer.words.size..] {
    other = @one_of(inner.words + inner.values)
    @conditions.push("distinct({@one_of([word, "{word}, {other}", "{other}, {word}"])})")
    if word.contains("[") { continue }
    outer.word_lists.push(word)
    index = @one_of(outer.values.filter(it => not it.contains("[")) + ["1", "2"])
    if @rng.chance(0.5) { @introduce_word("{word}[{index}]", edit outer) }
  }
}

// Brings a number or a word into scope, and returns what follows its name in the layout.
fn Setter.declare(edit self, name: Str, edit scope: Scope) -> Text {
  if not @is_plain and @rng.chance(0.4) {
    @introduce_word(name, edit scope)
    return ":word"
  }

  @introduce(name, edit scope)
  if not scope.word_lists.is_empty() and @rng.chance(0.5) {
    @introduce_word("{@one_of(scope.word_lists)}[{name}]", edit scope)
  }

  ""
}

fn Setter.item(edit self, edit scope: Scope) -> Text {
  name = @name("A")
  if @rng.chance(0.6) { return name + @declare(name, edit scope) }

  var (count, inner) = @open_loop(scope)
  kind = @declare(name, edit inner)
  if count.cut_text(" as ").1 is some(counter) {
    edit same_kind = if kind == "" { inner.values } else { inner.words }
    same_kind.push("{name}[{counter}]")
  }

  @close_loop(inner, edit scope)
  "{name}[{count}]{kind}"
}

fn Setter.choice(edit self, edit scope: Scope) -> Text {
  tags = @rng.sample(["1", "2", "-1", `"01"`, `"a"`], @rng.between(1, 3))
  flags = tags.map(_ => if @rng.chance(0.5) { some(@name("f")) } else { none })
  for flag in flags.filter_map(it => it) { @introduce(flag, edit scope) }

  var text = "choose\n"
  for at, tag in tags {
    var inner = copy scope
    text += "line {tag}"
    for _ in 0..@rng.between(0, 2) { text += " {@item(edit inner)}" }
    text += if flags[at] is some(flag) { " as {flag}\n" } else { "\n" }
    scope.options.push(Scope { ..inner, options: [] })
  }

  text + "end\n"
}

// An option's values can be summed and promised over the repeat around them, but not indexed.
fn Setter.close_repeat(edit self, inner: Scope, edit outer: Scope) {
  before = copy outer
  @close_loop(inner, edit outer)
  for option in inner.options[before.options.size..] {
    own = option.values[before.values.size..]
    if own.is_empty() { continue }
    for _ in 0..3 { @conditions.push(@promise(own, option, before)) }
    for word in option.words[before.words.size..] { @conditions.push("distinct({word})") }
    @introduce("sum({@term(@one_of(own), option)})", edit outer)
  }
}

fn Setter.repeat(edit self, edit scope: Scope, body: fn(edit Setter, edit Scope) -> Text) -> Text {
  var (count, inner) = @open_loop(scope)
  text = "repeat {count}\n{body(edit self, edit inner)}end\n"
  @close_repeat(inner, edit scope)
  text
}

fn Setter.layout(edit self, edit scope: Scope, depth: Size) -> Text {
  var text = ""
  for at in 0..@rng.between(1, 1 + depth) {
    if depth > 0 and @rng.chance(if at == 0 { 0.2 } else { 0.6 }) {
      text += @repeat(edit scope, (setter, inner) => setter.layout(edit inner, depth - 1))
    } else if not @is_plain and @rng.chance(if depth == 2 { 0.15 } else { 0.5 }) {
      text += @choice(edit scope)
    } else {
      text += "line"
      for _ in 0..@rng.between(1, 2) { text += " {@item(edit scope)}" }
      text += "\n"
    }
  }

  text
}

fn Setter.some_conditions(edit self, least: Int) -> Text {
  count = min(@rng.between(least, 2), @conditions.size)
  @rng.sample(@conditions, count).map(it => "{it}\n").join("")
}

fn draw_format(seed: u64, is_plain: Bool) -> Text {
  var setter = Setter { rng: random.new(seed), is_plain }, scope = Scope {}
  var text = setter.layout(edit scope, 2) + setter.some_conditions(0)
  for name in ["a", "b", "c"] { text += "subtask {name}\n{setter.some_conditions(1)}end\n" }
  text
}

// Writes a file that follows a layout, until a size is too large or can't be worked out.
type Tester { rng: Rng, written: Transcript, file: Text = "" }

const rare_values = [0, 0, 0, -1, 4, 10, 137, -25, Int.max_value(), Int.min_value()]

fn Tester.follow(edit self, nodes: [Node], turns: [Int]) fails transcript.Unworkable {
  for node in nodes {
    if @file.size > 200 or @written.events.size > transcript.max_events {
      fail transcript.Unworkable {}
    }

    match node {
      :line_end => @file += "\n"
      :value(name) => {
        rare = rare_values[@rng.below(rare_values.size)]
        value = if @rng.chance(0.1) { rare } else { @rng.between(1, 3) }
        @write("{value}")
        @written.events.push(Event { mark: :value(name), turns, offset: 0, value })
      }
      :choose(options) => {
        (mark, taken) = (transcript.Mark.tag(options[0].line), options[@rng.below(options.size)])
        @write(taken.tag)
        @written.events.push(Event { mark, turns, offset: 0, word: taken.tag })
        @follow(transcript.nodes_in(taken), turns)
      }
      :word(name) => {
        word = words[@rng.below(words.size)]
        @write(word)
        @written.events.push(Event { mark: :value(name), turns, offset: 0, word })
      }
      :repeat(count, body) => {
        var turn = 1
        while turn <= @written.work_out(count.size, turns) {
          (mark, inner) = (transcript.Mark.turn(count.size.offset), turns + [turn])
          @written.events.push(Event { mark, turns: inner, offset: 0, value: turn })
          @follow(body, inner)
          turn += 1
        }
      }
    }
  }
}

fn Tester.write(edit self, value: Str) {
  if not @file.is_empty() and not @file.ends_with("\n") { @file += " " }
  @file += value
}

const slips: List<Text> = [
  "", "", " ", "\n", "\r", "\t", "0", "2", "-", "+", "99999999999999999999",
]

fn draw_tidy_file(nodes: [Node], edit rng: Rng) -> Text {
  var tester = Tester { rng: random.new(rng.next()), written: Transcript(nodes) }
  tester.follow(nodes, []) catch _ {}  // A file that stops short is worth checking too.
  tester.file
}

// One file in four has a slip in typing.
fn draw_file(nodes: [Node], edit rng: Rng) -> Text {
  file = draw_tidy_file(nodes, edit rng)
  if rng.chance(0.75) { return file }

  at = rng.between(0, file.size)
  resume = min(at + rng.below(2), file.size)
  "{file[..at]}{slips[rng.below(slips.size)]}{file[resume..]}"
}

// Returns the answers that the two agreed on.
fn compare_on(seed: u64, is_plain: Bool = true) -> List<Answer> {
  var rng = random.new(seed)
  source = draw_format(rng.next(), is_plain)
  compare_files(Comparison(source), edit rng)
}

fn compare_files(both: Comparison, edit rng: Rng) -> List<Answer> {
  answers = List.filled_by(12, _ => both.agreed_answer(draw_file(both.slow.nodes, edit rng)))
  answers.filter(it => it is not :too_long)
}

test "the checker agrees on a drawn format" (seed: u64) {
  for is_plain in [true, false] { _ = compare_on(seed, is_plain) }
}

// The counts show that the drawing hasn't decayed into files that are all rejected at once.
test "the checker agrees on 2,000 formats, whose files get every kind of answer" {
  set_time_limit(120s)
  is_plain = each(true, false)
  answers = List.filled_by(2_000, seed => compare_on(u64(seed), is_plain)).flat_map(it => it)
  expect answers.size >= 23_900
  for cause in transcript.Cause.all {
    if is_plain and cause is :character | :option { continue }
    expect answers.count(it => it is :rejected(_, _, found) and found == cause) >= 20
  }

  for size in 0..=3 {
    expect answers.count(it => it is :accepted(subtasks, _, _) and subtasks.size == size) >= 200
  }

  expect answers.count(it => it is :accepted(_, [_, ..], [_, ..])) >= 1_000
  expect answers.count(it => it is :undecided) >= 100
}

test "the checker agrees on a format with a vast repeat whose body reads nothing" {
  expect compare_on(786_560).has(:rejected(4, 1, :size))
}

// Lines that are mostly blank, and repeats of them, which may be empty too.
fn Setter.sparse_layout(edit self, edit scope: Scope, depth: Size) -> Text {
  var text = ""
  for _ in 0..@rng.between(1, 1 + depth) {
    if depth > 0 and @rng.chance(0.4) {
      text += @repeat(edit scope, (setter, inner) => setter.sparse_layout(edit inner, depth - 1))
    } else if @rng.chance(0.2) {
      text += "line {@item(edit scope)}\n"
    } else {
      name = @name("A")
      text += "line {name}[0]\n"
      @close_loop(Scope { ..scope, values: scope.values + [name] }, edit scope)
    }
  }

  text
}

// Leaves out some of the blank lines, or puts something on them.
fn spoil_blank_lines(file: Str, edit rng: Rng) -> Text {
  blanks: List<Text> = ["\n", "\n", "\n", "\n", "", "", " \n", "\r\n", "1\n"]
  var spoiled = ""
  for line in file.lines() {
    spoiled += if line.is_empty() { blanks[rng.below(blanks.size)] } else { "{line}\n" }
  }

  spoiled
}

test "the checker agrees on the first fault of files whose blank lines are wrong" {
  set_time_limit(120s)
  var rng = random.new(1), after_value = 0, at_line_start = 0
  for round in 0..2_000 {
    var setter = Setter { rng: random.new(rng.next()), is_plain: round % 2 == 0 }, scope = Scope {}
    var source = "line {setter.item(edit scope)}\n{setter.sparse_layout(edit scope, 2)}"
    source += setter.some_conditions(1) + setter.some_conditions(0)
    both = Comparison(source)
    for _ in 0..4 {
      tidy = draw_tidy_file(both.slow.nodes, edit rng)
      file = spoil_blank_lines(tidy, edit rng)
      answer = both.agreed_answer(file)
      if file != tidy and answer is :rejected(_, column, _) {
        if column == 1 { at_line_start += 1 } else { after_value += 1 }
      }
    }
  }

  expect after_value >= 1_000 and at_line_start >= 1_000
}

// The least effort with which the file is accepted.
fn effort_for(format: plan.Plan, file: Str) -> Int {
  var too_little = 0, enough = 1 << 20
  expect checker.check_file(format, file, enough) is :accepted(_)
  while enough - too_little > 1 {
    middle = (too_little + enough) / 2
    if checker.check_file(format, file, middle) is :accepted(_) {
      enough = middle
    } else {
      too_little = middle
    }
  }

  enough
}

fn effort_for_second_case(source: Str, case: Str) -> Int {
  format = plan.compile(source)
  effort_for(format, "2\n{case}{case}") - effort_for(format, "1\n{case}")
}

test "once a case has missed a subtask, the next takes just the work that it would without it" {
  set_time_limit(120s)
  var rng = random.new(1), compared = 0
  for round in 0..1_000 {
    blocks =
      draw_format(rng.next(), is_plain: round % 2 == 0).split_text("subtask ").map(it => copy it)
    (main, subtasks) = ("line T\nrepeat T\n{blocks[0]}end\n", blocks[1..])
    source = main + subtasks.map(it => "subtask {it}").join("")
    case = draw_file(Reference(blocks[0]).nodes, edit rng)
    :accepted(found) = checker.check_file(plan.compile(source), "1\n{case}", 100_000) else continue

    met = subtasks.filter(it => found.subtasks.has(it.cut('\n').0))
    without = main + met.map(it => "subtask {it}").join("")
    expect (source, case, effort_for_second_case(source, case))
      == (source, case, effort_for_second_case(without, case))
    if met.size < subtasks.size { compared += 1 }
  }

  expect compared >= 200
}

// Mostly bare names, with fixed numbers, and things that look like either but don't count.
fn Setter.chain_term(edit self) -> Text {
  match @rng.below(10) {
    0 => @one_of(["i", "j", "A[j]", "L + 0", "-M", "min(M, 3)", "max(1, K)", "10^40"])
    1..=3 => @one_of(["0", "1", "2", "3", "2^2", "-1", "10"])
    4..=6 if not @is_plain => @one_of(["len(S)", "len(S)", "f", "X", `count(S, "a")`])
    else => @one_of(["N", "K", "M", "L", "A"])
  }
}

fn Setter.chain(edit self) -> Text {
  var text = @chain_term()
  for _ in 0..@rng.between(1, 3) {
    text += " {@one_of(["<=", "<=", "<=", ">=", ">=", ">=", "<", ">", "==", "!="])} {@chain_term()}"
  }

  // Most of a file's values are from 1 to 3, so these ends make extremes that it can reach.
  @one_of(["{text}\n", "1 <= {text} <= 3\n"])
}

test "the checker agrees on the extremes that 3,000 formats' chains of limits imply" {
  set_time_limit(120s)
  (is_plain, line) = each(
    (true, "line L A[K - 1 as j]"),
    (false, "choose\nline 1 L X S:word A[K - 1 as j] as f\nline 2\nend"),
  )
  var setter = Setter { rng: random.new(1), is_plain }, reached = 0, missed = 0
  for round in 0..3_000 {
    var source = "line N K M\nrepeat N as i\n{line}\nend\n"
    for _ in 0..=round % 4 { source += setter.chain() }
    source += "subtask a\n{setter.chain()}end\n"

    // Many of these formats accept no file, but they still have a report.
    both = Comparison(source)
    listed = coverage.measure(both.format, []).untested.filter(it => it.implied == true)
    implied = both.slow.implied.map(it => it.description).sorted()
    expect (source, comparison.described(listed)) == (source, implied)

    for answer in compare_files(both, edit setter.rng) {
      :accepted(_, at, short_of) = answer else continue
      reached += implied.count(it => at.has(it))
      missed += implied.count(it => short_of.has(it))
    }
  }

  expect reached >= 100 and missed >= 100
}
