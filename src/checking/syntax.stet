// Parses the text of a format. README.md describes the language, and plan.stet gives it a meaning.
import scan { Scanner }
import unicode

// What is wrong with a format. `offset` counts bytes from the start of its text.
pub data Mistake { offset: Size, message: Text }

// The conditions are those outside any subtask. Where one is written doesn't change what it means.
pub data Outline {
  layout: List<Part> = [],
  conditions: List<Condition> = [],
  subtasks: List<Subtask> = [],
}

pub type Part = line(List<Item>) | repeat(Count, List<Part>) | choose(List<Option>)

// One `line` of a `choose`, with its number in the format. The tag has no quotes, and `flag` is the
// name after `as`.
pub data Option { line: Int, tag: Text, items: List<Item>, flag: Name? }

// A value on a line, or with a count, a list of them. A value that isn't a word is a number.
pub data Item { name: Name, count: Count?, is_word: Bool = false }

// As in `N - 1 as i`.
pub data Count { size: Expression, counter: Name? }

pub type Condition = compare(Comparison) | promise(Call) | chars(Call)

// In `1 <= U, V`, the right side has two expressions. A chain makes one Comparison for each sign.
pub data Comparison { left: List<Expression>, relation: Relation, right: List<Expression> }

// A symbol comes before any that it starts with.
pub table Relation | symbol: Str {
  at_most          | "<="
  at_least         | ">="
  less             | "<"
  greater          | ">"
  equal            | "=="
  unequal          | "!="
}

// As in `tree(N, U, V)` or `chars(S, "a-z")`. The planner checks its arguments.
pub data Call { text: Text, name: Name, arguments: List<Expression> }

pub data Subtask { name: Name, conditions: List<Condition> }

pub data Name { offset: Size, text: Text }

pub data Expression { offset: Size, text: Text, form: Form }

pub type Form =
  | number(Int)
  | quoted(Text)
  | name
  | element(Name, Expression)
  | call(Name, List<Expression>)
  | negative(Expression)
  | binary(Operator, Expression, Expression)

pub type Operator = add | subtract | multiply | divide | remainder | power | least | greatest

// This bounds how deeply an expression can nest.
const max_line_bytes = 500

const max_nested_repeats = 16

const keywords: List<Text> = ["line", "repeat", "as", "subtask", "end"]
const digits_and_underscore = ascii_set("0123456789_")

pub fn parse(source: Str) -> Outline {
  attempt = try_parsing(source)
  if attempt.mistake is some(mistake) { fail mistake }
  attempt.outline
}

// All that was read before the first mistake, if there is one.
pub data Attempt { outline: Outline, numerals: List<Numeral>, mistake: Mistake? }

// Where the digits of a number in an expression are.
pub data Numeral { start: Size, end: Size }

pub fn try_parsing(source: Str) -> Attempt {
  var builder = Builder {}, mistake: Mistake? = none
  builder.add_lines(source) catch found { mistake = found }
  Attempt { outline: builder.outline, numerals: builder.numerals, mistake }
}

// `open` has the blocks that are waiting for their `end`, with the innermost last.
type Builder { outline: Outline = Outline {}, numerals: List<Numeral> = [], open: List<Block> = [] }

data Block { offset: Size, contents: Contents }
type Contents = repeat(Count, List<Part>) | choose(List<Option>) | subtask(Subtask)

fn Builder.add_lines(edit self, source: Str) {
  var start = 0
  for index, text in source.split('\n').list() {
    var line = Line(text, start), mistake: Mistake? = none
    if start == 0 { _ = line.eat("\u{feff}") }  // Some editors begin a file with this.
    if not line.is_finished() {
      @add(edit line, index + 1) catch found { mistake = found }
    }

    @numerals.extend(line.numerals)
    if mistake is some(found) { fail found }
    if not line.is_finished() { fail line.expected("the end of the line") }
    start += text.size + 1
  }

  if @open.last() is some(block) {
    fail Mistake { offset: block.offset, message: "this block has no 'end'" }
  }
}

fn Builder.add(edit self, edit line: Line, line_number: Int) {
  offset = line.offset()
  if line.eat_keyword("end") {
    @end_block(offset)
  } else if edit @open.last() is some(block) and edit block.contents is :choose(options) {
    options.push(line.option(line_number, options))
  } else if line.eat_keyword("line") {
    @add_part(offset, :line(line.items()))
  } else if line.eat_alone("choose") {
    @open.push(Block { offset, contents: :choose([]) })
  } else if line.eat_keyword("repeat") {
    if @open.size == max_nested_repeats {
      fail Mistake { offset, message: "blocks may be nested at most {max_nested_repeats} deep" }
    }

    @open.push(Block { offset, contents: :repeat(line.count(), []) })
  } else if line.eat_keyword("subtask") {
    if not @open.is_empty() {
      fail Mistake { offset, message: "a subtask can't be inside a block" }
    }

    name = line.word()
    if name.text.is_empty() { fail line.expected("the subtask's name") }
    @open.push(Block { offset, contents: :subtask(Subtask { name, conditions: [] }) })
  } else {
    @add_conditions(line.conditions())
  }
}

fn Builder.end_block(edit self, offset: Size) {
  block = @open.pop() else fail Mistake { offset, message: "there's no block to end" }
  match block.contents {
    :repeat(count, body) => @add_part(block.offset, :repeat(count, body))
    :choose([]) => fail Mistake { offset: block.offset, message: "this block has no options" }
    :choose(options) => @add_part(block.offset, :choose(options))
    :subtask(subtask) => @outline.subtasks.push(subtask)
  }
}

fn Builder.add_part(edit self, offset: Size, take added: Part) {
  edit block = @open.last() else return @outline.layout.push(added)
  match edit block.contents {
    :repeat(_, body) => body.push(added)
    :choose(_) => panic("no block is opened inside a choose")
    :subtask(_) => fail Mistake { offset, message: "a subtask may only have conditions" }
  }
}

fn Builder.add_conditions(edit self, take conditions: List<Condition>) {
  if edit @open.last() is some(block) and edit block.contents is :subtask(subtask) {
    subtask.conditions.append(conditions)
  } else {
    @outline.conditions.append(conditions)
  }
}

// One line of a format, which begins at the byte `start` of the whole text.
type Line { input: Scanner, start: Size, numerals: List<Numeral> = [] }

fn Line.new(text: Str, start: Size) -> Line {
  if text.size > max_line_bytes {
    fail Mistake { offset: start, message: "a line may have at most {max_line_bytes} bytes" }
  }

  Line { input: scan.new(text, scan.Comments { line: "#" }), start }
}

// Returns where the next token starts, in the whole text.
fn Line.offset(edit self) -> Size {
  _ = @input.skip_to_token()
  @start + @input.offset()
}

fn Line.expected(edit self, what: Str) -> Mistake {
  Mistake { offset: @offset(), message: "expected {what}" }
}

// Consumes nothing unless the symbol is next, so that an expression's text ends where it does.
fn Line.eat(edit self, symbol: Str) -> Bool {
  var ahead = @input
  if not ahead.eat_token(symbol) { return false }
  @input = ahead
  true
}

fn Line.demand(edit self, symbol: Str) {
  if not @eat(symbol) { fail @expected("'{symbol}'") }
}

fn Line.is_finished(edit self) -> Bool { @input.skip_to_token() is none }

// Reads a run of letters, digits and underscores, which may be empty. Hangul counts as letters.
fn Line.word(edit self) -> Name {
  offset = @offset()
  text = @input.eat_chars_while(c => unicode.is_letter(c) or c is '0'..='9' | '_')
  Name { offset, text }
}

fn Line.name(edit self, what: Str) -> Name {
  name = @word()
  if name.text.is_empty() or name.text[0].is_digit() {
    fail Mistake { offset: name.offset, message: "expected {what}" }
  }

  if keywords.has(name.text) {
    fail Mistake { offset: name.offset, message: "'{name.text}' can't be used as a name" }
  }

  name
}

fn Line.eat_keyword(edit self, keyword: Str) -> Bool {
  var ahead = copy self
  if ahead.word().text != keyword { return false }
  @input = ahead.input
  true
}

// A word that's a keyword only when it's alone on its line can still be a name.
fn Line.eat_alone(edit self, keyword: Str) -> Bool {
  var ahead = copy self
  ahead.eat_keyword(keyword) and ahead.is_finished() and @eat_keyword(keyword)
}

fn Line.option(edit self, line: Int, earlier: [Option]) -> Option {
  if not @eat_keyword("line") {
    fail @expected("'line' or 'end', since this is inside a choose")
  }

  offset = @offset()
  tag = if @eat(`"`) { @rest_of_quotation(offset) } else { @numeric_tag(offset) }
  if earlier.any(it => it.tag == tag) {
    fail Mistake { offset, message: "this block already has the tag {tag}" }
  }

  var items = List<Item>(), flag: Name? = none
  while flag is none and not @is_finished() {
    if @eat_keyword("as") { flag = @name("the option's name") } else { items.push(@item()) }
  }

  Option { line, tag, items, flag }
}

// A tag is matched by its spelling, so `01` or `1_000` could be meant in two ways.
fn Line.numeric_tag(edit self, offset: Size) -> Text {
  text = @input.eat_chars_while(c => not c.is_space() and c != '#')
  if text.to_int() is some(number) and "{number}" == text { return text }
  fail Mistake {
    offset,
    message: "expected a tag: a quoted word, or an integer as a file spells it",
  }
}

fn Line.items(edit self) -> List<Item> {
  var items = List<Item>()
  while not @is_finished() { items.push(@item()) }
  items
}

fn Line.item(edit self) -> Item {
  var item = Item { name: @name("a name"), count: none }
  if @eat("[") {
    item.count = @count()
    @demand("]")
  }

  item.is_word = @eat(":")
  if item.is_word and not @eat_keyword("word") { fail @expected("'word'") }
  item
}

fn Line.count(edit self) -> Count {
  size = @expression()
  Count { size, counter: if @eat_keyword("as") { @name("the counter's name") } else { none } }
}

fn Line.conditions(edit self) -> List<Condition> {
  var left = @expressions(), conditions = List<Condition>()
  while @relation() is some(relation) {
    right = @expressions()
    conditions.push(:compare(Comparison { left, relation, right }))
    left = right
  }

  if not conditions.is_empty() { return conditions }
  if left is [only] and only.form is :call(name, arguments) {
    call = Call { text: only.text, name, arguments }
    return [if name.text == "chars" { :chars(call) } else { :promise(call) }]
  }

  fail @expected("one of <=, <, >=, >, == and !=")
}

fn Line.relation(edit self) -> Relation? {
  for relation in Relation.all {
    if @eat(relation.symbol) { return relation }
  }

  none
}

fn Line.since(self, offset: Size, take form: Form) -> Expression {
  Expression { offset, text: @input.text_since(offset - @start), form }
}

// The operators that are written between two values. The one with more `strength` binds first.
table Infix | symbol: Str | operator: Operator | strength: Int {
  plus      | "+"         | :add               | 1
  minus     | "-"         | :subtract          | 1
  star      | "*"         | :multiply          | 2
  slash     | "/"         | :divide            | 2
  percent   | "%"         | :remainder         | 2
  caret     | "^"         | :power             | 3
}

fn Line.infix(edit self, least_strength: Int) -> Infix? {
  for infix in Infix.all {
    if infix.strength >= least_strength and @eat(infix.symbol) { return infix }
  }

  none
}

fn Line.expression(edit self, least_strength: Int = 1) -> Expression {
  offset = @offset()

  // allow(may-not-terminate): each level consumes a byte, and a line has at most max_line_bytes.
  var left = @operand()
  while @infix(least_strength) is some(infix) {
    // Only powers group from the right.
    right = @expression(if infix is :caret { infix.strength } else { infix.strength + 1 })
    left = @since(offset, :binary(infix.operator, left, right))
  }

  left
}

fn Line.expressions(edit self) -> List<Expression> {
  var found: List<Expression> = [@expression()]
  while @eat(",") { found.push(@expression()) }
  found
}

fn Line.operand(edit self) -> Expression {
  offset = @offset()
  if @eat("(") {
    inner = @expression()
    @demand(")")
    return inner
  }

  form: Form = if @eat("-") {
    :negative(@expression(Infix.caret.strength))
  } else if @input.peek_byte() is some('0'..='9') {
    :number(@number())
  } else if @eat(`"`) {
    :quoted(@rest_of_quotation(offset))
  } else {
    @named_form()
  }

  @since(offset, form)
}

fn Line.named_form(edit self) -> Form {
  name = @name("a number or a name")
  if @eat("(") {
    arguments = @expressions()
    @demand(")")
    :call(name, arguments)
  } else if @eat("[") {
    index = @expression()
    @demand("]")
    :element(name, index)
  } else {
    :name
  }
}

// Returns the word between the quotes, of which the first is at `offset`.
fn Line.rest_of_quotation(edit self, offset: Size) -> Text {
  var word = ""
  while not @input.eat(`"`) {
    at = @start + @input.offset()
    is_escaped = @input.eat(`\`)
    match @input.next() {
      none => fail Mistake { offset, message: "this quotation isn't closed" }
      some(c) if is_escaped and c is not '"' | '\\' => fail Mistake {
        offset: at,
        message: `the only escapes are \" and \\`,
      }
      some(c) if c is '!'..='~' => word.push_char(c)
      else => fail Mistake { offset: at, message: "a word has only the characters from ! to ~" }
    }
  }

  if word.is_empty() {
    fail Mistake { offset, message: "a quotation can't be empty" }
  }

  word
}

fn Line.number(edit self) -> Int {
  offset = @offset()
  text = @input.eat_while(digits_and_underscore).replace("_", "")
  @numerals.push(Numeral { start: offset, end: @start + @input.offset() })
  text.to_int() else fail Mistake { offset, message: "this doesn't fit in a signed 64-bit integer" }
}
