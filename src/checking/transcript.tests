// The first half of a slow validator for any format, which reference.tests completes. It writes
// down all that a file holds, and works out an expression by searching that. It shares only the
// parser with the checker, and keeps no latest value or running total that could go stale.
import big { Integer }
import ./syntax { Count, Expression, Name, Operator, Option, Part }

// A place in a layout. A loop is known by where its size is written, and a choice by its first
// option's line. `after` is just past a word. `bad_blank` is any blank line that's missing or isn't
// empty.
pub type Mark = start | value(Text) | after(Text) | tag(Int) | turn(Size) | end(Size) | bad_blank

// `within` is the innermost loop around the place. `option` is the line of the option that it's in.
// An `as` name has its option's `tag`.
data Place {
  mark: Mark,
  name: Text? = none,
  within: Size? = none,
  option: Int? = none,
  tag: Text? = none,
}

// A visit to a place. `turns` has the counter of each loop around it, outermost first. A turn has
// the `size` of its loop. A turn or an end has the offset where the last value before it ends.
pub data Event {
  mark: Mark,
  turns: List<Int>,
  offset: Size,
  value: Int = 0,
  size: Int = 0,
  word: Text = "",
  values_end: Size? = none,
}

pub type Transcript { places: List<Place>, pub events: List<Event> }

pub data Unworkable {}

// A loop that reads nothing can turn 2^63 times in a short file, which is too many to write down.
pub data TooLong {}
pub const max_events = 1_000

// A layout in which a list is just a loop.
pub type Node =
  | value(Text)
  | word(Text)
  | line_end
  | repeat(Count, List<Node>)
  | choose(List<Option>)

pub fn nodes_of(parts: [Part]) -> List<Node> {
  var nodes = List<Node>()
  for written in parts {
    match written {
      :repeat(count, body) => nodes.push(:repeat(count, nodes_of(body)))
      :choose(options) => nodes.push(:choose(options))
      :line(items) => {
        for item in items {
          value: Node = if item.is_word { :word(item.name.text) } else { :value(item.name.text) }
          nodes.push(if item.count is some(count) { :repeat(count, [value]) } else { value })
        }

        nodes.push(:line_end)
      }
    }
  }

  nodes
}

// The rest of a line that takes the option.
pub fn nodes_in(option: Option) -> List<Node> { nodes_of([:line(option.items)]) }

fn places_in(nodes: [Node], within: Size?) -> List<Place> {
  var places = List<Place>()
  for node in nodes {
    match node {
      :line_end => {}
      :choose(options) => {
        mark = Mark.tag(options[0].line)
        places.append(options.map(it => Place { mark, name: it.flag?.text, within, tag: it.tag }))
        for option in options {
          inner = places_in(nodes_in(option), within)
          places.append(inner.map(it => Place { ..it, option: option.line }))
        }
      }
      :value(name) => places.push(Place { mark: :value(name), name, within })
      :word(name) => {
        places.push(Place { mark: :value(name), name, within })
        places.push(Place { mark: :after(name), within })
      }
      :repeat(count, body) => {
        id = count.size.offset
        places.push(Place { mark: :turn(id), name: count.counter?.text, within: id })
        places.append(places_in(body, id))
        places.push(Place { mark: :end(id), within })
      }
    }
  }

  places
}

pub fn Transcript.new(nodes: [Node]) -> Transcript {
  Transcript {
    places: [Place { mark: :start }] + places_in(nodes, none),
    events: [Event { mark: :start, turns: [], offset: 0 }],
  }
}

fn Transcript.mark_of(self, name: Str) -> Mark {
  @places.first_where(it => it.name == name)?.mark else panic("no such name")
}

pub fn Transcript.loop_around(self, mark: Mark) -> Size? {
  (try @places.first_where(it => it.mark == mark)).within
}

pub fn Transcript.option_around(self, mark: Mark) -> Int? {
  (try @places.first_where(it => it.mark == mark)).option
}

fn Transcript.end_around(self, mark: Mark) -> Mark {
  :end(@loop_around(mark) else panic("it isn't in a loop"))
}

// Where the last thing that these expressions need is read.
pub fn Transcript.last_read(self, expressions: [Expression]) -> Mark {
  needed = expressions.map(expression => match expression.form {
    :number(_) | :quoted(_) => Mark.start
    :name => @mark_of(expression.text)
    :negative(inner) => @last_read([inner])
    :binary(_, left, right) => @last_read([left, right])
    :call(name, arguments) if name.text == "sum" => @end_around(@last_read(arguments))
    :call(Name { text: "len" | "count", .. }, [word, ..]) =>
      @latest([@last_read([word]), :after(name_in(word))])
    :call(_, arguments) => @last_read(arguments)
    :element(name, index) => {
      (list, position) = (@mark_of(name.text), @last_read([index]))
      is_own_counter = index.form is :name and position is :turn(id) and @loop_around(list) == id
      if is_own_counter { list } else { @latest([@end_around(list), position]) }
    }
  })

  @latest(needed)
}

pub fn Transcript.latest(self, marks: [Mark]) -> Mark {
  @places.last_where(it => marks.has(it.mark))?.mark else panic("no such place")
}

// The visits to `mark` in one run of its loop: the run that `turns` is in, or comes after.
pub fn Transcript.run_of(self, mark: Mark, turns: [Int]) -> List<Event> {
  @events.filter(it => it.mark == mark and leads_to(it.turns[..it.turns.size - 1], turns))
}

// Whether the event at `earlier` is inside the run of a loop that the one at `later` is in, or
// ends.
pub fn Transcript.is_in_run(self, earlier: Size, id: Size, later: Size) -> Bool {
  @run_of(:turn(id), @events[later].turns).first() is some(first) and @events[..=earlier].has(first)
}

fn leads_to(outer: [Int], turns: [Int]) -> Bool { turns.first_items(outer.size) == outer }

pub fn name_in(expression: Expression) -> Text {
  if expression.form is :element(name, _) { name.text } else { expression.text }
}

pub fn Transcript.is_word(self, expression: Expression) -> Bool {
  expression.form is :quoted(_) or @places.any(it => it.mark == :after(name_in(expression)))
}

// The visit at which a name's or an element's value was read.
pub fn Transcript.visit(self, expression: Expression, turns: [Int]) -> Event fails Unworkable {
  mark = @mark_of(name_in(expression))
  :element(_, index) = expression.form else {
    return @events.first_where(it => it.mark == mark and leads_to(it.turns, turns))
      else panic("it has no one value here")
  }

  position = @work_out(index, turns)
  for at, event in @run_of(mark, turns) {
    if at + 1 == position { return event }
  }

  fail Unworkable {}
}

pub fn Transcript.spell(self, word: Expression, turns: [Int]) -> Text fails Unworkable {
  if word.form is :quoted(text) { text } else { @visit(word, turns).word }
}

pub fn is_in(c: u8, set: Expression) -> Bool {
  :quoted(text) = set.form else panic("a set is quoted")
  any at in 0..text.size {
    if text[at] == '-' and 0 < at < text.size - 1 {
      text[at - 1] <= c <= text[at + 1]
    } else {
      text[at] == c
    }
  }
}

pub fn Transcript.work_out(self, expression: Expression, turns: [Int]) -> i128 fails Unworkable {
  match expression.form {
    :number(number) => number
    :quoted(_) => panic("a word isn't a number")
    :name | :element(_, _) => {
      event = @visit(expression, turns)
      tag = @places.first_where(it => it.name == name_in(expression))?.tag else return event.value
      Int(event.word == tag)
    }
    :call(Name { text: "len", .. }, [word]) => @spell(word, turns).size
    :call(Name { text: "count", .. }, [word, set]) =>
      @spell(word, turns).bytes.count(c => is_in(c, set))
    :negative(inner) => calculate(:subtract, 0, @work_out(inner, turns))
    :binary(operator, a, b) => calculate(operator, @work_out(a, turns), @work_out(b, turns))
    :call(name, [a, b]) => {
      operator: Operator = if name.text == "min" { :least } else { :greatest }
      calculate(operator, @work_out(a, turns), @work_out(b, turns))
    }
    :call(_, terms) => {
      var total: i128 = 0
      for event in @run_of(@last_read(terms), turns) {
        total = calculate(:add, total, @work_out(terms[0], event.turns))
      }

      total
    }
  }
}

// A limit's side has no bound on its size, but what goes into a power, a division, a sum or an
// index has to fit in 128 bits.
pub fn Transcript.work_out_side(self, side: Expression, turns: [Int]) -> Integer fails Unworkable {
  match side.form {
    :negative(inner) => @work_out_side(inner, turns).neg()
    :binary(:add, a, b) => @work_out_side(a, turns).add(@work_out_side(b, turns))
    :binary(:subtract, a, b) => @work_out_side(a, turns).sub(@work_out_side(b, turns))
    :binary(:multiply, a, b) => @work_out_side(a, turns).mul(@work_out_side(b, turns))
    :binary(:power, a, b) => raise(@work_out(a, turns), @work_out(b, turns))
    :call(name, [a, b]) if name.text != "count" => {
      (first, second) = (@work_out_side(a, turns), @work_out_side(b, turns))
      if (first.compare(second) < 0) == (name.text == "min") { first } else { second }
    }
    else => Integer.from_i128(@work_out(side, turns))
  }
}

// Nothing can write out 2^10^18, so an exponent past this one stands for any that's as odd or even.
// That's right for a limit with one power and up to 15 other numbers of 64 bits.
const max_exact_exponent = 1_000

fn raise(base: i128, exponent: i128) -> Integer {
  if exponent < 0 { fail Unworkable {} }
  Integer.from_i128(base).pow(Size(min(exponent, max_exact_exponent + exponent % 2)))
}

fn calculate(operator: Operator, a: i128, b: i128) -> i128 {
  answer: i128? = match operator {
    :add => a.checked_add(b)
    :subtract => a.checked_sub(b)
    :multiply => a.checked_mul(b)
    :divide => if b == 0 { none } else if b == -1 { a.checked_mul(-1) } else { a.floor_div(b) }
    :remainder => if b == 0 { none } else if b == -1 { 0 } else { a.floor_mod(b) }
    :power => raise(a, b).to_i128()
    :least => if a < b { a } else { b }
    :greatest => if a < b { b } else { a }
  }

  answer else fail Unworkable {}
}

// Why a file isn't accepted. `stray` is a character that no file may have, and `spacing` is any
// other fault between values, or a missing one.
pub type Cause =
  | stray
  | spacing
  | spelling
  | oversized
  | size
  | limit
  | promise
  | character
  | option

pub data Flaw { offset: Size, cause: Cause }

pub data Reading { file: Text, found: Transcript, at: Size = 0, values_end: Size = 0 }

// Reads as far as the file follows the layout, apart from its blank lines, and judges no condition.
pub fn Reading.follow(edit self, nodes: [Node], turns: [Int]) fails Flaw | Unworkable | TooLong {
  for node in nodes {
    match node {
      :line_end if @is_at_line_start() and @file.get(@at) != '\n' => {
        @found.events.push(Event { mark: :bad_blank, turns, offset: @at })
        @at = @file.size - (@file[@at..].cut('\n').1 else "").size
      }
      :line_end => @pass('\n')
      :choose(options) => {
        (offset, word) = @word()
        taken = options.first_where(it => it.tag == word) else fail Flaw { offset, cause: :option }
        @found.events.push(Event { mark: :tag(options[0].line), turns, offset, word })
        @follow(nodes_in(taken), turns)
      }
      :value(name) => {
        (offset, word) = @word()
        @found.events.push(Event {
          mark: :value(name),
          turns,
          offset,
          value: number_in(word, offset),
        })
      }
      :word(name) => {
        (offset, word) = @word()
        @found.events.push(Event { mark: :value(name), turns, offset, word })
        @found.events.push(Event { mark: :after(name), turns, offset: @at })
      }
      :repeat(count, body) => {
        id = count.size.offset
        size = Int.of(@found.work_out(count.size, turns)) else -1
        if size < 0 { fail Flaw { offset: @at, cause: :size } }
        for value in 1..=size {
          if @found.events.size >= max_events { fail TooLong {} }
          inner = turns + [value]
          @found.events.push(Event {
            mark: :turn(id),
            turns: inner,
            offset: @at,
            value,
            size,
            values_end: @values_end,
          })

          @follow(body, inner)
        }

        @found.events.push(Event {
          mark: :end(id),
          turns,
          offset: @values_end,
          values_end: @values_end,
        })
      }
    }
  }
}

fn Reading.is_at_line_start(self) -> Bool { @at == 0 or @file[@at - 1] == '\n' }

fn Reading.pass(edit self, byte: u8) {
  if @file.get(@at) != byte { fail Flaw { offset: @at, cause: :spacing } }
  @at += 1
}

fn Reading.word(edit self) -> (Size, Text) {
  if not @is_at_line_start() { @pass(' ') }
  offset = @at
  while @file.get(@at) is some(33..=126) { @at += 1 }
  word = @file[offset..@at]
  if word.is_empty() { fail Flaw { offset, cause: :spacing } }
  @values_end = @at
  (offset, word)
}

fn number_in(word: Str, offset: Size) -> Int {
  if word.to_int() is some(value) and "{value}" == word { return value }

  digits = word.trim_prefix("-").bytes
  is_number = digits is ['1'..='9', ..] and digits.all(byte => byte.is_digit())
  fail Flaw { offset, cause: if is_number { :oversized } else { :spelling } }
}
