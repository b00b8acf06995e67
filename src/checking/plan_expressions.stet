// Turns a format's expressions into formulas, and plans the actions that keep what those need.
part of plan

// What the formulas so far need to have kept. `users` and `quotations` are as in `Plan`.
type Aids {
  users: Map<Aid, Set<Text?>> = Map(),
  sum_count: Size = 0,
  measures: Map<(Point, Measure, Text), Slot> = Map(),  // by the word, and the set as it's written
  quotations: Map<Text, Size> = Map(),
}

// Returns true the first time, when the caller has to add the actions that keep the aid.
fn Planner.need(edit self, aid: Aid) -> Bool {
  is_first = not @aids.users.has(aid)
  _ = @aids.users.get_or_insert(aid, Set()).add(@conditions.open_subtask)
  is_first
}

// `ready` is the point at which the last thing that the formula needs has been read.
data Resolved { formula: Formula, ready: Point }

fn constant(number: i128) -> Resolved {
  Resolved { formula: :constant(number), ready: layout.start_of_file }
}

// `may_be_vast` is for the parts of a limit that vast.stet can work out past 128 bits.
fn Planner.resolve(edit self, expression: Expression, may_be_vast: Bool = false) -> Resolved {
  offset = expression.offset
  match expression.form {
    :number(number) => constant(number)
    :quoted(_) => fail not_a_number(expression)
    :name | :element(_, _) => {
      if @is_word(expression) { fail not_a_number(expression) }

      // allow(may-not-terminate): each call is given a smaller part of the expression.
      source = @source_of(expression)
      @value_from(source, source.point)
    }
    :call(name, arguments) => @resolve_call(name, arguments, may_be_vast)
    :negative(inner) => {
      operand = @resolve(inner, may_be_vast)
      @combine(:subtract, constant(0), operand, offset, may_be_vast)
    }
    :binary(operator, left, right) => @resolve_binary(operator, left, right, offset, may_be_vast)
  }
}

// A value that's read at `point`. It's the latest one there, unless it has an index.
data Source { point: Point, index: Resolved?, ready: Point }

// `written` is a name or an element.
fn Planner.source_of(edit self, written: Expression) -> Source {
  :element(name, written_index) = written.form
    else return @latest_at(@layout.point_of(Name { offset: written.offset, text: written.text }))

  point = @layout.point_of(name)
  index = @resolve(written_index)

  // With the counter of its own loop, A[i] is just A.
  if @layout.loop_around(point) is some(around) and index.formula == :value(around.turn) {
    return @latest_at(point)
  }

  (_, end) = @layout.whole_loop_around(point, name.text, name.offset)
  if @layout.leaves_option(point, end) {
    message = "{name.text} can't be indexed, since only the lines that take its option have it"
    fail Mistake { offset: name.offset, message }
  }

  Source { point, ready: @layout.meeting_point(end, index.ready, name.offset), index }
}

fn Planner.latest_at(self, point: Point) -> Source {
  Source { point, index: none, ready: @layout.ready_at(point) }
}

// `kept_at` is the source's own point, or a slot that holds a number about it, such as its length.
fn Planner.value_from(edit self, source: Source, kept_at: Slot) -> Resolved {
  index = source.index else return Resolved { formula: :value(kept_at), ready: source.ready }
  if @need(:list(kept_at)) {
    start =
      @layout.loop_around(source.point)?.start else panic("only a value in a loop has an index")
    @actions_at(start).push(:clear_list(kept_at))
    @actions_at(source.point).push(:add_to_list(kept_at))
  }

  Resolved { formula: :element(kept_at, index.formula), ready: source.ready }
}

fn Planner.resolve_sum(edit self, written_term: Expression) -> Resolved {
  term = @resolve(written_term)
  (start, end) = @layout.whole_loop_around(term.ready, written_term.text, written_term.offset)
  sum = @aids.sum_count
  @aids.sum_count += 1
  _ = @need(:sum(sum))
  @actions_at(start).push(:clear_sum(sum))
  @actions_at(term.ready).push(:add_to_sum(sum, term.formula))
  Resolved { formula: :sum(sum), ready: end }
}

fn Planner.resolve_call(
  edit self,
  name: Name,
  arguments: [Expression],
  may_be_vast: Bool,
) -> Resolved {
  match (name.text[..], arguments) {
    ("min", [a, b]) => @resolve_binary(:least, a, b, name.offset, may_be_vast)
    ("max", [a, b]) => @resolve_binary(:greatest, a, b, name.offset, may_be_vast)
    ("sum", [term]) => @resolve_sum(term)
    ("len", [word]) => @resolve_length(word)
    ("count", [word, set]) => @resolve_count(word, set)
    else => {
      message = `expected min(a, b), max(a, b), sum(a), len(S) or count(S, "a-z")`
      fail Mistake { offset: name.offset, message }
    }
  }
}

fn Planner.resolve_binary(
  edit self,
  operator: Operator,
  a: Expression,
  b: Expression,
  offset: Size,
  may_be_vast: Bool,
) -> Resolved {
  takes_vast = may_be_vast and vast.can_join(operator)
  (left, right) = (@resolve(a, takes_vast), @resolve(b, takes_vast))
  @combine(operator, left, right, offset, may_be_vast)
}

fn Planner.combine(
  self,
  operator: Operator,
  take left: Resolved,
  take right: Resolved,
  offset: Size,
  may_be_vast: Bool,
) -> Resolved {
  ready = @layout.meeting_point(left.ready, right.ready, offset)
  whole = Resolved { formula: :binary(operator, left.formula, right.formula), ready }
  :binary(_, :constant(a), :constant(b)) = whole.formula else return whole
  number = formula.apply(operator, a, b) catch trouble {
    if trouble is :overflow and may_be_vast { return whole }
    fail Mistake { offset, message: "this can't be worked out: {trouble.description}" }
  }

  constant(number)
}
