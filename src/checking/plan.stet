// Turns a format's text into a plan for reading a file in one pass. This file has the plan and its
// steps, and the parts add the actions.
part plan_conditions, plan_expressions, plan_words

import ./formula { Formula }
import ./implied { Implied, Link, Term }
import ./layout { Layout, Point, Slot }
import ./shapes { Shape }
import ./syntax { Count, Expression, Mistake, Name, Operator, Part, Relation }
import ./vast
import ./words { Measure }

// `actions` has a list for each slot. A point's is run whenever the file is read up to there, and
// any other is empty. A quoted word is known by its position in `quotations`.
pub data Plan {
  steps: List<Step>,
  actions: List<List<Action>>,
  conditions: List<Condition>,
  subtasks: List<Text>,
  sum_count: Size,
  quotations: List<Text>,
  options: List<Option>,
  users: Map<Aid, Set<Text?>>,
}

// Something that's kept only for formulas to use: a total, a list that's indexed, or a number about
// a word. Each has at least one user in `Plan.users`. A user is written as in `Condition.subtask`,
// so it's a subtask's name, or the value `none` for the main format.
pub type Aid = sum(Size) | list(Slot) | value(Slot)

pub type Step =
  | line(List<Step>)
  | repeat(Loop, List<Step>)
  | value(Field)
  | word(Field)
  | choose(Choice)

// Reads a tag, and then the branch that `tags` gives the position of. `flags` has the point of
// each `as` name, and its branch's position.
pub data Choice {
  tag: Point,
  flags: List<(Point, Size)>,
  tags: Map<List<u8>, Size> = Map(),
  branches: List<Branch> = [],
}

// `option` is a position in `Plan.options`, which has those of every block as they're written.
pub data Branch { option: Size, steps: List<Step> }
pub data Option { line: Int, tag: Text }

pub data Field { name: Text, point: Point }

// A list on one line, or a block of lines. The value at `start` is its size, and the value at
// `turn` is its counter.
pub data Loop { size: Formula, size_text: Text, start: Point, turn: Point, end: Point }

// A condition with no subtask is one that every file has to meet. An implied extreme is a condition
// that every file does meet, and comes after the written ones.
pub data Condition { text: Text, subtask: Text?, extreme: Extreme? = none }

// Each inequality declares one. `K <= N` is a maximum of K, if K is read after N.
pub data Extreme { kind: ExtremeKind, of: Text, is_implied: Bool = false }
pub type ExtremeKind = minimum | maximum

// A promise or an implied extreme is known by its position in `Plan.conditions`, and a sum by its
// position in `Memory.sums`.
pub type Action =
  | compare(Limit)
  | look_for_extreme(Size, i128)
  | begin_promise(Size, Shape, Formula)
  | check_vertex(Size, Formula)
  | add_entry(Size, Formula, Formula)
  | finish_promise(Size)
  | clear_list(Slot)
  | add_to_list(Slot)
  | clear_sum(Size)
  | add_to_sum(Size, Formula)
  | number_word
  | measure(Slot, Measure, AsciiSet)
  | check_characters(List<CharacterCheck>)  // main conditions, or else just one of a subtask's

// `condition` is a position in `Plan.conditions`.
pub data Limit { condition: Size, left: Side, relation: Relation, right: Side }
pub data Side { text: Text, formula: Formula, is_word: Bool }

// A `chars` condition. `only_at` is an index and a loop's turn, which have to be equal for it to
// apply.
pub data CharacterCheck {
  condition: Size,
  first_outside: Formula,
  only_at: (Formula, Point)? = none,
}

pub fn compile(source: Str, has_implied_extremes: Bool = true) -> Plan {
  outline = syntax.parse(source)
  var planner = Planner {}
  steps = planner.add_parts(outline.layout)
  planner.add_conditions(outline.conditions)
  for subtask in outline.subtasks { planner.add_subtask(subtask) }
  if has_implied_extremes { planner.add_implied_extremes() }
  planner.actions.grow_to(planner.layout.slot_count(), [])
  Plan {
    steps,
    actions: planner.actions,
    conditions: planner.conditions.all,
    subtasks: planner.conditions.subtasks,
    sum_count: planner.aids.sum_count,
    quotations: planner.aids.quotations.keys(),
    options: planner.options,
    users: planner.aids.users,
  }
}

type Planner {
  layout: Layout = Layout(),
  options: List<Option> = [],
  conditions: Conditions = Conditions {},
  aids: Aids = Aids {},
  actions: List<List<Action>> = [],
}

fn Planner.actions_at(edit self, point: Point) -> edit List<Action> {
  @actions.grow_to(point + 1, [])
  @actions[point]
}

fn Planner.add_parts(edit self, parts: [Part]) -> List<Step> {
  var steps = List<Step>()
  for written in parts {
    steps.push(match written {
      :line(items) => :line(@add_items(items))
      :choose(options) => :line([:choose(@add_choice(options))])
      :repeat(count, body) => {
        opened = @begin_loop(count)
        inner = @add_parts(body)
        :repeat(@end_loop(opened), inner)
      }
    })
  }

  steps
}

// A line arrives only at the points of the option that it takes, so no other's actions are run.
fn Planner.add_choice(edit self, options: [syntax.Option]) -> Choice {
  var flags = List<(Point, Size)>()
  for at, option in options {
    if option.flag is some(name) { flags.push((@layout.declare(name), at)) }
  }

  var choice = Choice { tag: @layout.add_tag(flags.map(it => it.0)), flags }
  for at, option in options {
    @layout.begin_option(@options.size)
    choice.tags[option.tag.bytes] = at
    choice.branches.push(Branch { option: @options.size, steps: @add_items(option.items) })
    @options.push(Option { line: option.line, tag: option.tag })
    @layout.end_option()
  }

  choice
}

fn Planner.add_items(edit self, items: [syntax.Item]) -> List<Step> {
  var steps = List<Step>()
  for item in items {
    if item.count is some(count) {
      opened = @begin_loop(count)
      element = @add_field(item)
      steps.push(:repeat(@end_loop(opened), [element]))
    } else {
      steps.push(@add_field(item))
    }
  }

  steps
}

fn Planner.add_field(edit self, item: syntax.Item) -> Step {
  if item.is_word {
    :word(Field { name: item.name.text, point: @layout.declare_word(item.name) })
  } else {
    :value(Field { name: item.name.text, point: @layout.declare(item.name) })
  }
}

data OpenLoop { size: Formula, size_text: Text, start: Point, turn: Point }

fn Planner.begin_loop(edit self, count: Count) -> OpenLoop {
  size = @resolve(count.size)
  start = @layout.add_point()
  if @layout.leaves_option(size.ready, start) {
    message = "{count.size.text} has a value only in its own option, so it can't be a size here"
    fail Mistake { offset: count.size.offset, message }
  }

  if not @layout.is_current(size.ready, start) {
    message = "a size has to be one number, but {count.size.text} has many values here"
    fail Mistake { offset: count.size.offset, message }
  }

  turn = @layout.begin_loop(start, count.counter)
  OpenLoop { size: size.formula, size_text: count.size.text, start, turn }
}

fn Planner.end_loop(edit self, take opened: OpenLoop) -> Loop {
  OpenLoop { size, size_text, start, turn } = take opened
  Loop { size, size_text, start, turn, end: @layout.end_loop() }
}
