// Plans a format's limits, promises and subtasks.
part of plan

const max_conditions = 1_000
const max_subtasks = 100
const max_subtask_name = 40  // Each accepted test stores its subtasks' names.

// The conditions so far. `links` has the main limits that can imply extremes.
type Conditions {
  all: List<Condition> = [],
  subtasks: List<Text> = [],
  open_subtask: Text? = none,
  links: List<Link> = [],
}

// Adds one to the open subtask, or else to the main format, and returns its position.
fn Conditions.add(edit self, take text: Text, offset: Size, take extreme: Extreme? = none) -> Size {
  if @all.size == max_conditions {
    fail Mistake { offset, message: "a format may have at most {max_conditions} conditions" }
  }

  @all.push(Condition { text, subtask: @open_subtask, extreme })
  @all.size - 1
}

fn Conditions.begin_subtask(edit self, name: Name) {
  Name { offset, text } = name
  if @subtasks.has(text) {
    fail Mistake { offset, message: "there's already a subtask {text}" }
  }

  if text.char_count() > max_subtask_name {
    fail Mistake { offset, message: "a subtask's name has at most {max_subtask_name} characters" }
  }

  if @subtasks.size == max_subtasks {
    fail Mistake { offset, message: "a format may have at most {max_subtasks} subtasks" }
  }

  @subtasks.push(text)
  @open_subtask = text
}

fn Planner.add_subtask(edit self, subtask: syntax.Subtask) {
  @conditions.begin_subtask(subtask.name)
  @add_conditions(subtask.conditions)
  @conditions.open_subtask = none
}

fn Planner.add_conditions(edit self, conditions: [syntax.Condition]) {
  for condition in conditions {
    match condition {
      :compare(comparison) => for left in comparison.left {
        for right in comparison.right { @add_limits(left, comparison.relation, right) }
      }
      :chars(call) => @add_chars(call)
      :promise(promise) => @add_promise(promise)
    }
  }
}

// `M <= min(a, b)` is made into two limits. As one, a tiny test that reached a would hide that no
// test reaches b.
fn Planner.add_limits(edit self, a: Expression, relation: Relation, b: Expression) {
  bound = bound_on_left(relation) else return @add_limit(a, relation, b)
  (left_function, right_function) = if bound is :maximum { ("max", "min") } else { ("min", "max") }
  for left in arguments_of(left_function, a) {
    for right in arguments_of(right_function, b) { @add_limit(left, relation, right) }
  }
}

// Takes apart nested calls of `function`. Any other expression is returned alone.
fn arguments_of(function: Str, expression: Expression) -> List<Expression> {
  if expression.form is :call(name, [a, b]) and name.text == function {
    arguments_of(function, a) + arguments_of(function, b)
  } else {
    [expression]
  }
}

table bound_on_left(relation: Relation) -> ExtremeKind? {
  :at_most or :less     => :maximum
  :at_least or :greater => :minimum
  :equal or :unequal    => none
}

// The side that's read later is the one that's bounded.
fn extreme_of(left: Str, relation: Relation, right: Str, is_right_later: Bool) -> Extreme? {
  kind = try bound_on_left(relation)
  if not is_right_later { return Extreme { kind, of: left } }
  Extreme { kind: if kind is :maximum { :minimum } else { :maximum }, of: right }
}

// A limit is judged as soon as both of its sides are known.
fn Planner.add_limit(edit self, a: Expression, relation: Relation, b: Expression) {
  is_word = relation is :equal | :unequal and (@is_word(a) or @is_word(b))
  (left, right) = if is_word {
    (@resolve_word(a), @resolve_word(b))
  } else {
    (@resolve(a, may_be_vast: true), @resolve(b, may_be_vast: true))
  }

  ready = @layout.meeting_point(left.ready, right.ready, a.offset)
  text = "{a.text} {relation.symbol} {b.text}"
  extreme = extreme_of(a.text, relation, b.text, right.ready > left.ready)
  condition = @conditions.add(text, a.offset, extreme)
  @actions_at(ready).push(:compare(Limit {
    condition,
    left: Side { text: a.text, formula: left.formula, is_word },
    relation,
    right: Side { text: b.text, formula: right.formula, is_word },
  }))

  if @conditions.open_subtask is none
      and @term_of(a, left.formula) is some(one)
      and @term_of(b, right.formula) is some(other)
      and implied.link(one, relation, other) is some(link) {
    @conditions.links.push(link)
  }
}

fn Planner.term_of(self, written: Expression, side: Formula) -> Term? {
  match side {
    :constant(number) => :fixed(number)
    :value(point) if written.form is :name and not @layout.is_counter(point) =>
      :value(Field { name: written.text, point })
    :value(point)
      if written.form is :call(Name { text: "len", .. }, [word]) and word.form is :name =>
        :value(Field { name: "len({word.text})", point })
    else => none
  }
}

// These don't count toward `max_conditions`.
fn Planner.add_implied_extremes(edit self) {
  for Implied { of, kind, number } in implied.find_extremes(
    @conditions.links,
    @layout.slot_count(),
  ) {
    text = if kind is :maximum { "{of.name} <= {number}" } else { "{number} <= {of.name}" }
    extreme = Extreme { kind, of: of.name, is_implied: true }
    @actions_at(of.point).push(:look_for_extreme(@conditions.all.size, number))
    @conditions.all.push(Condition { text, subtask: none, extreme })
  }
}

// A promise starts afresh with each run of the innermost loop around its entries.
fn Planner.add_promise(edit self, promise: syntax.Call) {
  offset = promise.name.offset
  shape = shape_of(promise)
  entry = if shape.is_graph() { promise.arguments[1..] } else { promise.arguments[..] }
  first = @resolve_entry(shape, entry[0])
  second = if entry is [_, written] { @resolve_entry(shape, written) } else { constant(0) }
  ready = @layout.meeting_point(first.ready, second.ready, offset)
  (start, end) = @layout.whole_loop_around(ready, entry[0].text, entry[0].offset)
  size = if shape.is_graph() {
    @vertex_count(promise.arguments[0], start)
  } else {
    Formula.value(start)
  }

  condition = @conditions.add(promise.text, offset)
  @actions_at(start).push(:begin_promise(condition, shape, size))
  @actions_at(ready).push(:add_entry(condition, first.formula, second.formula))
  @actions_at(end).push(:finish_promise(condition))

  // An edge's earlier end can be at fault before its later one is read, but not before it's known
  // that the line has an edge.
  for vertex in [first, second] {
    if shape.is_graph()
        and start < vertex.ready < ready
        and @layout.option_around(vertex.ready) == @layout.option_around(ready) {
      @actions_at(vertex.ready).push(:check_vertex(condition, vertex.formula))
    }
  }
}

fn Planner.resolve_entry(edit self, shape: Shape, written: Expression) -> Resolved {
  if shape is :distinct and @is_word(written) { @resolve_word(written) } else { @resolve(written) }
}

fn shape_of(promise: syntax.Call) -> Shape {
  offset = promise.name.offset
  shape = Shape.from_name(promise.name.text) else {
    names = Shape.all.map(it => it.name).join(", ")
    fail Mistake {
      offset,
      message: "expected a comparison, chars, or one of these promises: {names}",
    }
  }

  if not shapes.takes(shape, promise.arguments.size) {
    fail Mistake { offset, message: "expected {shape.usage}" }
  }

  shape
}

fn Planner.vertex_count(edit self, written: Expression, edges_start: Point) -> Formula {
  count = @resolve(written)
  if count.ready > edges_start or not @layout.is_current(count.ready, edges_start) {
    message = "the number of vertices has to be one number that's known before the edges"
    fail Mistake { offset: written.offset, message }
  }

  count.formula
}
