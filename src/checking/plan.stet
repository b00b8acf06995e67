// Turns a format's text into a plan for reading a file in one pass.
part plan_words

import ./formula { Formula }
import ./implied { Implied, Link, Term }
import ./layout { Layout, Point, Slot }
import ./shapes { Shape }
import ./syntax { Count, Expression, Mistake, Name, Operator, Part, Relation }
import ./vast
import ./words { Measure }

// `actions` has a list for each slot. A point's is run whenever the file is read up to there, and
// any other is empty. A quoted word is known by its position in `quotations`.
pub data Plan {
  steps: List<Step>,
  actions: List<List<Action>>,
  conditions: List<Condition>,
  subtasks: List<Text>,
  sum_count: Size,
  quotations: List<Text>,
  options: List<Option>,
  users: Map<Aid, Set<Text?>>,
}

// Something that's kept only for formulas to use: a total, a list that's indexed, or a number about
// a word. `Plan.users` has the subtasks that need it, and none if the main format does.
pub type Aid = sum(Size) | list(Slot) | value(Slot)

pub type Step =
  | line(List<Step>)
  | repeat(Loop, List<Step>)
  | value(Field)
  | word(Field)
  | choose(Choice)

// Reads a tag, and then the branch that `tags` gives the position of. `flags` has the point of
// each `as` name, and its branch's position.
pub data Choice {
  tag: Point,
  flags: List<(Point, Size)>,
  tags: Map<List<u8>, Size> = Map(),
  branches: List<Branch> = [],
}

// `option` is a position in `Plan.options`, which has those of every block as they're written.
pub data Branch { option: Size, steps: List<Step> }
pub data Option { line: Int, tag: Text }

pub data Field { name: Text, point: Point }

// A list on one line, or a block of lines. The value at `start` is its size, and the value at
// `turn` is its counter.
pub data Loop { size: Formula, size_text: Text, start: Point, turn: Point, end: Point }

// A condition with no subtask is one that every file has to meet. An implied extreme is a condition
// that every file does meet, and comes after the written ones.
pub data Condition { text: Text, subtask: Text?, extreme: Extreme? = none }

// Each inequality declares one. `K <= N` is a maximum of K, if K is read after N.
pub data Extreme { kind: ExtremeKind, of: Text, is_implied: Bool = false }
pub type ExtremeKind = minimum | maximum

// A promise or an implied extreme is known by its position in `Plan.conditions`, and a sum by its
// position in `Memory.sums`.
pub type Action =
  | compare(Limit)
  | look_for_extreme(Size, i128)
  | begin_promise(Size, Shape, Formula)
  | check_vertex(Size, Formula)
  | add_entry(Size, Formula, Formula)
  | finish_promise(Size)
  | clear_list(Slot)
  | add_to_list(Slot)
  | clear_sum(Size)
  | add_to_sum(Size, Formula)
  | number_word
  | measure(Slot, Measure, AsciiSet)
  | check_characters(List<CharacterCheck>)  // main conditions, or else just one of a subtask's

// `condition` is a position in `Plan.conditions`.
pub data Limit { condition: Size, left: Side, relation: Relation, right: Side }
pub data Side { text: Text, formula: Formula, is_word: Bool }

// A `chars` condition. `only_at` is an index and a loop's turn, which have to be equal for it to
// apply.
pub data CharacterCheck {
  condition: Size,
  first_outside: Formula,
  only_at: (Formula, Point)? = none,
}

const max_conditions = 1_000
const max_subtasks = 100
const max_subtask_name = 40  // Each accepted test stores its subtasks' names.

pub fn compile(source: Str, has_implied_extremes: Bool = true) -> Plan {
  outline = syntax.parse(source)
  var planner = Planner {}
  steps = planner.add_parts(outline.layout)
  planner.add_conditions(outline.conditions)
  for subtask in outline.subtasks { planner.add_subtask(subtask) }
  if has_implied_extremes { planner.add_implied_extremes() }
  planner.actions.grow_to(planner.layout.slot_count(), [])
  Plan {
    steps,
    actions: planner.actions,
    conditions: planner.conditions,
    subtasks: planner.subtasks,
    sum_count: planner.sum_count,
    quotations: planner.quotations.keys(),
    options: planner.options,
    users: planner.users,
  }
}

type Planner {
  layout: Layout = Layout(),
  actions: List<List<Action>> = [],
  conditions: List<Condition> = [],
  links: List<Link> = [],
  subtasks: List<Text> = [],
  open_subtask: Text? = none,
  options: List<Option> = [],
  users: Map<Aid, Set<Text?>> = Map(),
  measures: Map<(Point, Measure, Text), Slot> = Map(),  // by the word, and the set as it's written
  quotations: Map<Text, Size> = Map(),
  sum_count: Size = 0,
}

fn Planner.actions_at(edit self, point: Point) -> edit List<Action> {
  @actions.grow_to(point + 1, [])
  @actions[point]
}

// Returns true the first time, when the caller has to add the actions that keep the aid.
fn Planner.need(edit self, aid: Aid) -> Bool {
  is_first = not @users.has(aid)
  _ = @users.get_or_insert(aid, Set()).add(@open_subtask)
  is_first
}

fn Planner.add_parts(edit self, parts: [Part]) -> List<Step> {
  var steps = List<Step>()
  for written in parts {
    steps.push(match written {
      :line(items) => :line(@add_items(items))
      :choose(options) => :line([:choose(@add_choice(options))])
      :repeat(count, body) => {
        opened = @begin_loop(count)
        inner = @add_parts(body)
        :repeat(@end_loop(opened), inner)
      }
    })
  }

  steps
}

// A line arrives only at the points of the option that it takes, so no other's actions are run.
fn Planner.add_choice(edit self, options: [syntax.Option]) -> Choice {
  var flags = List<(Point, Size)>()
  for at, option in options {
    if option.flag is some(name) { flags.push((@layout.declare(name), at)) }
  }

  var choice = Choice { tag: @layout.add_tag(flags.map(it => it.0)), flags }
  for at, option in options {
    @layout.begin_option(@options.size)
    choice.tags[option.tag.bytes] = at
    choice.branches.push(Branch { option: @options.size, steps: @add_items(option.items) })
    @options.push(Option { line: option.line, tag: option.tag })
    @layout.end_option()
  }

  choice
}

fn Planner.add_items(edit self, items: [syntax.Item]) -> List<Step> {
  var steps = List<Step>()
  for item in items {
    if item.count is some(count) {
      opened = @begin_loop(count)
      element = @add_field(item)
      steps.push(:repeat(@end_loop(opened), [element]))
    } else {
      steps.push(@add_field(item))
    }
  }

  steps
}

fn Planner.add_field(edit self, item: syntax.Item) -> Step {
  if item.is_word {
    :word(Field { name: item.name.text, point: @layout.declare_word(item.name) })
  } else {
    :value(Field { name: item.name.text, point: @layout.declare(item.name) })
  }
}

data OpenLoop { size: Formula, size_text: Text, start: Point, turn: Point }

fn Planner.begin_loop(edit self, count: Count) -> OpenLoop {
  size = @resolve(count.size)
  start = @layout.add_point()
  if @layout.leaves_option(size.ready, start) {
    message = "{count.size.text} has a value only in its own option, so it can't be a size here"
    fail Mistake { offset: count.size.offset, message }
  }

  if not @layout.is_current(size.ready, start) {
    message = "a size has to be one number, but {count.size.text} has many values here"
    fail Mistake { offset: count.size.offset, message }
  }

  turn = @layout.begin_loop(start, count.counter)
  OpenLoop { size: size.formula, size_text: count.size.text, start, turn }
}

fn Planner.end_loop(edit self, take opened: OpenLoop) -> Loop {
  OpenLoop { size, size_text, start, turn } = take opened
  Loop { size, size_text, start, turn, end: @layout.end_loop() }
}

fn Planner.add_subtask(edit self, subtask: syntax.Subtask) {
  Name { offset, text } = subtask.name
  if @subtasks.has(text) {
    fail Mistake { offset, message: "there's already a subtask {text}" }
  }

  if text.char_count() > max_subtask_name {
    fail Mistake { offset, message: "a subtask's name has at most {max_subtask_name} characters" }
  }

  if @subtasks.size == max_subtasks {
    fail Mistake { offset, message: "a format may have at most {max_subtasks} subtasks" }
  }

  @subtasks.push(text)
  @open_subtask = text
  @add_conditions(subtask.conditions)
  @open_subtask = none
}

fn Planner.add_conditions(edit self, conditions: [syntax.Condition]) {
  for condition in conditions {
    match condition {
      :compare(comparison) => for left in comparison.left {
        for right in comparison.right { @add_limits(left, comparison.relation, right) }
      }
      :promise(promise) if promise.name.text == "chars" => @add_chars(promise)
      :promise(promise) => @add_promise(promise)
    }
  }
}

fn Planner.add_condition(edit self, take condition: Condition, offset: Size) -> Size {
  if @conditions.size == max_conditions {
    fail Mistake { offset, message: "a format may have at most {max_conditions} conditions" }
  }

  @conditions.push(condition)
  @conditions.size - 1
}

// `M <= min(a, b)` is made into two limits. As one, a tiny test that reached a would hide that no
// test reaches b.
fn Planner.add_limits(edit self, a: Expression, relation: Relation, b: Expression) {
  bound = bound_on_left(relation) else return @add_limit(a, relation, b)
  (left_function, right_function) = if bound is :maximum { ("max", "min") } else { ("min", "max") }
  for left in arguments_of(left_function, a) {
    for right in arguments_of(right_function, b) { @add_limit(left, relation, right) }
  }
}

// Takes apart nested calls of `function`. Any other expression is returned alone.
fn arguments_of(function: Str, expression: Expression) -> List<Expression> {
  if expression.form is :call(name, [a, b]) and name.text == function {
    arguments_of(function, a) + arguments_of(function, b)
  } else {
    [expression]
  }
}

table bound_on_left(relation: Relation) -> ExtremeKind? {
  :at_most or :less     => :maximum
  :at_least or :greater => :minimum
  :equal or :unequal    => none
}

// The side that's read later is the one that's bounded.
fn extreme_of(left: Str, relation: Relation, right: Str, is_right_later: Bool) -> Extreme? {
  kind = try bound_on_left(relation)
  if not is_right_later { return Extreme { kind, of: left } }
  Extreme { kind: if kind is :maximum { :minimum } else { :maximum }, of: right }
}

// A limit is judged as soon as both of its sides are known.
fn Planner.add_limit(edit self, a: Expression, relation: Relation, b: Expression) {
  is_word = relation is :equal | :unequal and (@is_word(a) or @is_word(b))
  (left, right) = if is_word {
    (@resolve_word(a), @resolve_word(b))
  } else {
    (@resolve(a, may_be_vast: true), @resolve(b, may_be_vast: true))
  }

  ready = @layout.meeting_point(left.ready, right.ready, a.offset)
  text = "{a.text} {relation.symbol} {b.text}"
  extreme = extreme_of(a.text, relation, b.text, right.ready > left.ready)
  condition = @add_condition(Condition { text, subtask: @open_subtask, extreme }, a.offset)
  @actions_at(ready).push(:compare(Limit {
    condition,
    left: Side { text: a.text, formula: left.formula, is_word },
    relation,
    right: Side { text: b.text, formula: right.formula, is_word },
  }))

  if @open_subtask is none
      and @term_of(a, left.formula) is some(one)
      and @term_of(b, right.formula) is some(other)
      and implied.link(one, relation, other) is some(link) {
    @links.push(link)
  }
}

fn Planner.term_of(self, written: Expression, side: Formula) -> Term? {
  match side {
    :constant(number) => :fixed(number)
    :value(point) if written.form is :name and not @layout.is_counter(point) =>
      :value(Field { name: written.text, point })
    :value(point)
      if written.form is :call(Name { text: "len", .. }, [word]) and word.form is :name =>
        :value(Field { name: "len({word.text})", point })
    else => none
  }
}

// These don't count toward `max_conditions`.
fn Planner.add_implied_extremes(edit self) {
  for Implied { of, kind, number } in implied.find_extremes(@links, @layout.slot_count()) {
    text = if kind is :maximum { "{of.name} <= {number}" } else { "{number} <= {of.name}" }
    extreme = Extreme { kind, of: of.name, is_implied: true }
    @actions_at(of.point).push(:look_for_extreme(@conditions.size, number))
    @conditions.push(Condition { text, subtask: none, extreme })
  }
}

// A promise starts afresh with each run of the innermost loop around its entries.
fn Planner.add_promise(edit self, promise: syntax.Promise) {
  offset = promise.name.offset
  shape = shape_of(promise)
  entry = if shape.is_graph() { promise.arguments[1..] } else { promise.arguments[..] }
  first = @resolve_entry(shape, entry[0])
  second = if entry is [_, written] { @resolve_entry(shape, written) } else { constant(0) }
  ready = @layout.meeting_point(first.ready, second.ready, offset)
  (start, end) = @layout.whole_loop_around(ready, entry[0].text, entry[0].offset)
  size = if shape.is_graph() {
    @vertex_count(promise.arguments[0], start)
  } else {
    Formula.value(start)
  }

  condition = @add_condition(Condition { text: promise.text, subtask: @open_subtask }, offset)
  @actions_at(start).push(:begin_promise(condition, shape, size))
  @actions_at(ready).push(:add_entry(condition, first.formula, second.formula))
  @actions_at(end).push(:finish_promise(condition))

  // An edge's earlier end can be at fault before its later one is read, but not before it's known
  // that the line has an edge.
  for vertex in [first, second] {
    if shape.is_graph()
        and start < vertex.ready < ready
        and @layout.option_around(vertex.ready) == @layout.option_around(ready) {
      @actions_at(vertex.ready).push(:check_vertex(condition, vertex.formula))
    }
  }
}

fn Planner.resolve_entry(edit self, shape: Shape, written: Expression) -> Resolved {
  if shape is :distinct and @is_word(written) { @resolve_word(written) } else { @resolve(written) }
}

fn shape_of(promise: syntax.Promise) -> Shape {
  offset = promise.name.offset
  shape = Shape.from_name(promise.name.text) else {
    names = Shape.all.map(it => it.name).join(", ")
    fail Mistake {
      offset,
      message: "expected a comparison, chars, or one of these promises: {names}",
    }
  }

  if not shapes.takes(shape, promise.arguments.size) {
    fail Mistake { offset, message: "expected {shape.usage}" }
  }

  shape
}

fn Planner.vertex_count(edit self, written: Expression, edges_start: Point) -> Formula {
  count = @resolve(written)
  if count.ready > edges_start or not @layout.is_current(count.ready, edges_start) {
    message = "the number of vertices has to be one number that's known before the edges"
    fail Mistake { offset: written.offset, message }
  }

  count.formula
}

// `ready` is the point at which the last thing that the formula needs has been read.
data Resolved { formula: Formula, ready: Point }

fn constant(number: i128) -> Resolved {
  Resolved { formula: :constant(number), ready: layout.start_of_file }
}

// `may_be_vast` is for the parts of a limit that vast.stet can work out past 128 bits.
fn Planner.resolve(edit self, expression: Expression, may_be_vast: Bool = false) -> Resolved {
  offset = expression.offset
  match expression.form {
    :number(number) => constant(number)
    :quoted(_) => fail not_a_number(expression)
    :name | :element(_, _) => {
      if @is_word(expression) { fail not_a_number(expression) }

      // allow(may-not-terminate): each call is given a smaller part of the expression.
      source = @source_of(expression)
      @value_from(source, source.point)
    }
    :call(name, arguments) => @resolve_call(name, arguments, may_be_vast)
    :negative(inner) => {
      operand = @resolve(inner, may_be_vast)
      @combine(:subtract, constant(0), operand, offset, may_be_vast)
    }
    :binary(operator, left, right) => @resolve_binary(operator, left, right, offset, may_be_vast)
  }
}

// A value that's read at `point`. It's the latest one there, unless it has an index.
data Source { point: Point, index: Resolved?, ready: Point }

// `written` is a name or an element.
fn Planner.source_of(edit self, written: Expression) -> Source {
  :element(name, written_index) = written.form
    else return @latest_at(@layout.point_of(Name { offset: written.offset, text: written.text }))

  point = @layout.point_of(name)
  index = @resolve(written_index)

  // With the counter of its own loop, A[i] is just A.
  if @layout.loop_around(point) is some(around) and index.formula == :value(around.turn) {
    return @latest_at(point)
  }

  (_, end) = @layout.whole_loop_around(point, name.text, name.offset)
  if @layout.leaves_option(point, end) {
    message = "{name.text} can't be indexed, since only the lines that take its option have it"
    fail Mistake { offset: name.offset, message }
  }

  Source { point, ready: @layout.meeting_point(end, index.ready, name.offset), index }
}

fn Planner.latest_at(self, point: Point) -> Source {
  Source { point, index: none, ready: @layout.ready_at(point) }
}

// `kept_at` is the source's own point, or a slot that holds a number about it, such as its length.
fn Planner.value_from(edit self, source: Source, kept_at: Slot) -> Resolved {
  index = source.index else return Resolved { formula: :value(kept_at), ready: source.ready }
  if @need(:list(kept_at)) {
    start =
      @layout.loop_around(source.point)?.start else panic("only a value in a loop has an index")
    @actions_at(start).push(:clear_list(kept_at))
    @actions_at(source.point).push(:add_to_list(kept_at))
  }

  Resolved { formula: :element(kept_at, index.formula), ready: source.ready }
}

fn Planner.resolve_sum(edit self, written_term: Expression) -> Resolved {
  term = @resolve(written_term)
  (start, end) = @layout.whole_loop_around(term.ready, written_term.text, written_term.offset)
  sum = @sum_count
  @sum_count += 1
  _ = @need(:sum(sum))
  @actions_at(start).push(:clear_sum(sum))
  @actions_at(term.ready).push(:add_to_sum(sum, term.formula))
  Resolved { formula: :sum(sum), ready: end }
}

fn Planner.resolve_call(
  edit self,
  name: Name,
  arguments: [Expression],
  may_be_vast: Bool,
) -> Resolved {
  match (name.text[..], arguments) {
    ("min", [a, b]) => @resolve_binary(:least, a, b, name.offset, may_be_vast)
    ("max", [a, b]) => @resolve_binary(:greatest, a, b, name.offset, may_be_vast)
    ("sum", [term]) => @resolve_sum(term)
    ("len", [word]) => @resolve_length(word)
    ("count", [word, set]) => @resolve_count(word, set)
    else => {
      message = `expected min(a, b), max(a, b), sum(a), len(S) or count(S, "a-z")`
      fail Mistake { offset: name.offset, message }
    }
  }
}

fn Planner.resolve_binary(
  edit self,
  operator: Operator,
  a: Expression,
  b: Expression,
  offset: Size,
  may_be_vast: Bool,
) -> Resolved {
  takes_vast = may_be_vast and vast.can_join(operator)
  (left, right) = (@resolve(a, takes_vast), @resolve(b, takes_vast))
  @combine(operator, left, right, offset, may_be_vast)
}

fn Planner.combine(
  self,
  operator: Operator,
  take left: Resolved,
  take right: Resolved,
  offset: Size,
  may_be_vast: Bool,
) -> Resolved {
  ready = @layout.meeting_point(left.ready, right.ready, offset)
  whole = Resolved { formula: :binary(operator, left.formula, right.formula), ready }
  :binary(_, :constant(a), :constant(b)) = whole.formula else return whole
  number = formula.apply(operator, a, b) catch trouble {
    if trouble is :overflow and may_be_vast { return whole }
    fail Mistake { offset, message: "this can't be worked out: {trouble.description}" }
  }

  constant(number)
}
