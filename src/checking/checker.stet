// Checks a file against a plan. It reads from start to end, and reads no value after a fault.
import ./agenda { Agenda }
import ./effort { Budget }
import ./first_fault { LoopStart, Ranking }
import ./formula { Formula, Memory, Sum, Trouble }
import ./outcomes { Outcome }
import ./plan { Action, CharacterCheck, Choice, Limit, Loop, Plan, Point, Step }
import ./reader { Fault, Reader }
import ./shapes { Breach, Watcher }
import ./vast
import ./verdict { Doubt, Rejection, Verdict }
import ./words { Measure, Spellings }

pub fn check_file(format: Plan, file: [u8], max_effort: Int = effort.per_file) -> Verdict {
  // Whatever the format, no file is accepted with a stray space or character. Unless the format has
  // words, none is accepted with anything but good numbers.
  spec is_numeric = has_only_numbers(format.steps)
  claim if result is :accepted(_) {
    reader.is_tidy(file, file.size, is_numeric) and file.last() != ' '
  }

  // Nor does one of those come before the place where a file is rejected.
  claim if result is :rejected(found) { passes_no_slip(found, file, is_numeric) }

  // No condition is blamed where there's a stray character.
  claim if result is :rejected(found) { hides_no_stray(found, file) }

  var run = Run {
    input: Reader(file),
    memory: Memory {
      values: List.filled(format.actions.size, 0),
      lists: List.filled(format.actions.size, List<Int>()),
      sums: List.filled(format.sum_count, Sum.total(0)),
    },
    spellings: Spellings(format.quotations),
    outcomes: List.filled(format.conditions.size, Outcome.kept),
    watchers: List.filled(format.conditions.size, none),
    is_taken: List.filled(format.options.size, false),
    agenda: Agenda(format),
    budget: Budget { left: max_effort },
  }

  var last: Fault? = none, doubt: Doubt? = none
  run.read_file(format) catch e {
    match e {
      Fault(it) => last = it
      Doubt(it) => doubt = it
    }
  }

  if run.ranking.first(last, run.input) is some(fault) { return :rejected(locate(fault, file)) }
  if doubt is some(it) { return :undecided(it) }
  outcomes.conclude(format, run.outcomes, run.is_taken)
}

spec fn has_only_numbers(steps: [Step]) -> Bool {
  every step in steps {
    match step {
      :line(inner) | :repeat(_, inner) => has_only_numbers(inner)
      :value(_) => true
      :word(_) => false
      :choose(choice) => (every tag, _ in choice.tags { reader.is_number(tag) })
        and every branch in choice.branches { has_only_numbers(branch.steps) }
    }
  }
}

spec fn passes_no_slip(found: Rejection, file: [u8], is_numeric: Bool) -> Bool {
  any offset in 0..=file.size {
    reader.is_tidy(file, offset, is_numeric)
      and reader.is_position(file, offset, found.line, found.column)
  }
}

spec fn hides_no_stray(found: Rejection, file: [u8]) -> Bool {
  if found.fault is not :out_of_range | :broken_promise | :bad_character { return true }
  any offset in 0..=file.size {
    file.get(offset) is none | some('\n' | ' '..='~')
      and reader.is_position(file, offset, found.line, found.column)
  }
}

fn locate(fault: Fault, file: [u8]) -> Rejection {
  claim every is_numeric: Bool {
    if reader.is_tidy(file, fault.offset, is_numeric) { passes_no_slip(result, file, is_numeric) }
  }

  position = reader.position_of(file, fault.offset)
  Rejection {
    line: position.line,
    column: position.column,
    fault: fault.kind,
    message: fault.message,
  }
}

// Each condition has an outcome, and a promise has a watcher while its list is being read.
type Run {
  input: Reader,
  memory: Memory,
  spellings: Spellings,
  outcomes: List<Outcome>,
  watchers: List<Watcher?>,
  is_taken: List<Bool>,  // for each option, by any line so far
  agenda: Agenda,
  budget: Budget,
  ranking: Ranking = Ranking(),
}

fn Run.read_file(edit self, format: Plan) {
  claim @input.file == old @input.file
  spec is_numeric = has_only_numbers(format.steps)
  claim if (old @input).is_tidy(is_numeric) {
    (if succeeds { @input.offset == @input.file.size })
      and if fails Fault(it) {
        reader.is_tidy(@input.file, it.offset, is_numeric)
      } else {
        @input.is_tidy(is_numeric)
      }
  }

  @arrive(format, plan.start_of_file, 0)
  @read_steps(format, format.steps)
  @input.end_file()
}

fn Run.read_steps(edit self, format: Plan, steps: [Step]) {
  claim @input.file == old @input.file
  spec is_numeric = has_only_numbers(format.steps)
  claim if (old @input).is_tidy(is_numeric) and (not is_numeric or has_only_numbers(steps)) {
    if fails Fault(it) {
      reader.is_tidy(@input.file, it.offset, is_numeric)
    } else {
      @input.is_tidy(is_numeric)
    }
  }

  for step in steps {
    if step is :value(_) | :word(_) | :choose(_) { @ranking.begin_value(@input) }
    match step {
      :line(items) => {
        @read_steps(format, items)
        @ranking.end_line(edit @input, edit @budget)
      }
      :repeat(repeat, body) => @read_loop(format, repeat, body)
      :value(field) => {
        token = @input.number(field.name)
        @memory.values[field.point] = token.value
        @arrive(format, field.point, token.offset)
      }
      :word(field) => {
        start = @input.word(field.name)
        @memory.values[plan.end_of_word(field.point)] = @input.offset - start
        @arrive(format, field.point, start)
        @arrive(format, plan.end_of_word(field.point), @input.offset)
      }
      :choose(choice) => {
        taken = @read_tag(format, choice)
        @read_steps(format, choice.branches[taken].steps)
      }
    }
  }
}

// Returns the position of the branch that this line takes.
fn Run.read_tag(edit self, format: Plan, choice: Choice) -> Size {
  // It's the one whose tag is the whole of the line's first value. Any other value is at fault.
  claim if reader.value_start(@input.file, old @input.offset) is some(first) {
    match choice.tags.get(reader.word_at(@input.file, first)) {
      some(branch) => if succeeds { result == branch }
      none => fails Fault(fault) and fault.offset == first
    }
  }

  start = @input.word("a tag")
  tag = @input.file[start..@input.offset]
  taken = choice.tags.get(tag) else {
    message = "no option here has the tag {reader.excerpt(tag)}"
    fail Fault { offset: start, kind: :unknown_option, message }
  }

  @is_taken[choice.branches[taken].option] = true
  for (flag, branch) in choice.flags {
    @memory.values[flag] = Int(branch == taken)
    @arrive(format, flag, start)
  }

  @arrive(format, choice.tag, start)
  taken
}

fn Run.read_loop(edit self, format: Plan, repeat: Loop, body: [Step]) {
  claim @input.file == old @input.file
  spec is_numeric = has_only_numbers(format.steps)
  claim if (old @input).is_tidy(is_numeric) and (not is_numeric or has_only_numbers(body)) {
    if fails Fault(it) {
      reader.is_tidy(@input.file, it.offset, is_numeric)
    } else {
      @input.is_tidy(is_numeric)
    }
  }

  @budget.spend(effort.of_formula(repeat.size))
  size = @size_of(repeat)
  began = @ranking.begin_loop()
  @memory.values[repeat.start] = size
  @arrive(format, repeat.start, @input.offset)
  for done in 0..size {
    @memory.values[repeat.turn] = done + 1
    @arrive(format, repeat.turn, @input.offset)
    @read_steps(format, body)
  }

  @arrive(format, repeat.end, @input.end_of_last_value, whole_of: began)
}

fn Run.size_of(self, repeat: Loop) -> Int {
  claim match repeat.size.value_in(@memory) {
    some(exact) if 0 <= exact <= Int.max_value() => succeeds and result == exact
    some(_) => fails Fault { kind: :impossible_size, .. }
    none => fails Doubt
  }

  size = repeat.size.evaluate(@memory) catch trouble {
    fail verdict.doubt_about(repeat.size_text, trouble)
  }

  if size < 0 or size > Int.max_value() {
    message = "{repeat.size_text} is {size}, which can't be a size"
    fail Fault { offset: @input.offset, kind: :impossible_size, message }
  }

  Int(size)
}

// Runs a point's actions. A fault that they find is reported at `offset`, unless it's a bad
// character before there. `whole_of` is given at the end of a loop. This is inline because most
// points have no actions.
inline fn Run.arrive(
  edit self,
  format: Plan,
  point: Point,
  offset: Size,
  whole_of: LoopStart? = none,
) {
  claim identical(@input, old @input)
  claim if fails Fault(fault) {
    fault.offset == offset or (fault.kind is :bad_character and fault.offset < offset)
  }

  @budget.spend(@agenda.effort_at(point))
  if @agenda.next_action(point, 0) is not none { @run_actions(format, point, offset, whole_of) }
}

fn Run.run_actions(edit self, format: Plan, point: Point, offset: Size, whole_of: LoopStart?) {
  actions = format.actions[point]
  var from: Size = 0
  while @agenda.next_action(point, from) is some(at) {
    from = at + 1
    @act(format, actions[at], point, offset) catch Fault(fault) {
      @ranking.weigh(fault, whole_of, @input, edit @budget)
    }
  }
}

inline fn Run.act(edit self, format: Plan, action: Action, point: Point, offset: Size) {
  claim identical(@input, old @input)
  claim if fails Fault(fault) {
    fault.offset == offset or (fault.kind is :bad_character and fault.offset < offset)
  }

  match action {
    :compare(limit) => @judge_limit(format, limit, offset)
    :look_for_extreme(condition, number) => @look_for_extreme(condition, point, number)
    :begin_promise(condition, shape, size) => @begin_promise(condition, shape, size)
    :check_vertex(condition, vertex) => @watch(format, condition, offset, (watcher, memory) => {
      watcher.demand_in_range(vertex.evaluate(memory))
    })
    :add_entry(condition, a, b) => {
      if @watchers[condition] is some(watcher) { @budget.spend(effort.of_entry(watcher.shape)) }
      @watch(format, condition, offset, (watcher, memory) => {
        watcher.add(a.evaluate(memory), b.evaluate(memory))
      })
    }
    :finish_promise(condition) => {
      @watch(format, condition, offset, (watcher, _) => watcher.finish())
      @watchers[condition] = none
    }
    :clear_list(list) => @memory.lists[list].clear()
    :add_to_list(list) => @memory.lists[list].push(@memory.values[list])
    :clear_sum(slot) => @memory.sums[slot] = :total(0)
    :add_to_sum(slot, term) => @memory.add_to_sum(slot, term)
    :number_word => @memory.values[point] = @spellings.number_of(@input.file[offset..@input.offset])
    :measure(kept_at, measure, set) => @measure_word(kept_at, measure, set, offset)
    :check_characters(checks) => @check_characters(format, checks, offset)
  }
}

// The word has just been read, from `start`.
fn Run.measure_word(edit self, kept_at: Point, measure: Measure, set: AsciiSet, start: Size) {
  @budget.spend(effort.of_measure(@input.offset - start))
  @memory.values[kept_at] = measure.of(@input.file[start..@input.offset], start, set)
}

// Looks no further than `offset`, since another fault may come before a character that's past it.
fn Run.check_characters(edit self, format: Plan, checks: [CharacterCheck], offset: Size) {
  var earliest: Fault? = none
  for wanted in checks {
    found = first_outside(wanted, @memory) catch trouble {
      @record(wanted.condition, :unknown(trouble))
      continue
    }

    if found > offset { continue }
    condition = format.conditions[wanted.condition]
    if condition.subtask is not none {
      @miss(format, wanted.condition)
    } else if found < (earliest?.offset else words.nowhere) {
      message = "expected {condition.text}, but found '{Char(@input.file[found])}'"
      earliest = Fault { offset: found, kind: :bad_character, message }
    }
  }

  if earliest is some(fault) { fail fault }
}

fn first_outside(wanted: CharacterCheck, memory: Memory) -> Int {
  if wanted.only_at is some((index, turn)) and index.evaluate(memory) != memory.values[turn] {
    return words.nowhere
  }

  Int(wanted.first_outside.evaluate(memory))
}

fn Run.judge_limit(edit self, format: Plan, limit: Limit, offset: Size) {
  require limit.condition < @outcomes.size
  spec at = limit.condition
  claim @memory == old @memory and @outcomes == (old @outcomes).with_item_at(at, @outcomes[at])

  // A limit may be left open only if a side has no value within 128 bits. Otherwise it's judged on
  // its sides' true values, however large, and rejects the file only if it's a main one.
  spec is_short = limit.left.formula.value_in(old @memory) is not none
    and limit.right.formula.value_in(old @memory) is not none
  claim (not is_short and fails Doubt)
    or (not is_short and succeeds and outcomes.is_left_open((old @outcomes)[at], @outcomes[at]))
    or match true_outcome_of(limit, @memory) {
      none => false
      some(:broken) if format.conditions[at].subtask is none => fails Fault {
        kind: :out_of_range,
        ..,
      }
      some(exact) => succeeds and @outcomes[at] == (old @outcomes)[at].and_then(exact)
    }

  (a, b) = (limit.left.formula, limit.right.formula)
  var outcome = outcomes.compare(
    a.evaluate(@memory),
    limit.relation,
    b.evaluate(@memory),
  ) catch trouble {
    :unknown(trouble)
  }

  // Longer numbers are a few times slower, so they're used only where they're needed.
  if outcome is :unknown(:overflow) {
    @budget.spend(effort.of_vast_limit(a, b))
    outcome = outcomes.compare(vast.lead(a, b, @memory), limit.relation, 0) catch trouble {
      :unknown(trouble)
    }
  }

  condition = format.conditions[limit.condition]
  if outcome is :broken and condition.subtask is none {
    message = explain(condition.text, limit, @memory, @spellings)
    fail Fault { offset, kind: :out_of_range, message }
  }

  if outcome is :broken {
    @miss(format, limit.condition)
  } else {
    @record(limit.condition, outcome)
  }
}

spec fn true_outcome_of(limit: Limit, memory: Memory) -> Outcome? {
  left = try limit.left.formula.true_value_in(memory)
  outcomes.true_outcome(left, limit.relation, try limit.right.formula.true_value_in(memory))
}

fn explain(expected: Str, broken: Limit, memory: Memory, spellings: Spellings) -> Text {
  (a, b) = vast.evaluate_sides(broken.left.formula, broken.right.formula, memory) catch _ {
    panic("a limit is broken only if its sides can be worked out")
  }

  var message = "expected {expected}", joint = ", but"
  for (side, value) in [(broken.left, a), (broken.right, b)] {
    if side.formula is :constant(_) { continue }
    shown = if side.is_word {
      number = side.formula.evaluate(memory) catch _ { panic("it has just been worked out") }
      reader.excerpt(spellings.word_of(Size(number)))
    } else {
      value.describe()
    }

    message += "{joint} {side.text} is {shown}"
    joint = " and"
  }

  message
}

// An implied extreme can't be broken. With `K <= A <= 100`, K may be 500 if the list A is empty.
fn Run.look_for_extreme(edit self, condition: Size, point: Point, number: i128) {
  require condition < @outcomes.size
  claim @outcomes == (old @outcomes).with_item_at(condition, @outcomes[condition])
  claim if outcomes.is_met((old @outcomes)[condition]) {
    @outcomes[condition]
      == if @memory.values[point] == number { :reached } else { (old @outcomes)[condition] }
  }

  if @memory.values[point] == number { @record(condition, :reached) }
}

fn Run.begin_promise(edit self, condition: Size, shape: shapes.Shape, size: Formula) {
  count = size.evaluate(@memory) catch trouble { return @record(condition, :unknown(trouble)) }

  @watchers[condition] = Watcher(shape, count)
}

// Takes one step of a promise. Once a step has failed, the rest of that list is passed over.
fn Run.watch(
  edit self,
  format: Plan,
  condition: Size,
  offset: Size,
  step: fn(edit Watcher, Memory) fails Breach | Trouble,
) {
  edit watcher = @watchers[condition] else return
  step(edit watcher, @memory) catch e {
    @watchers[condition] = none
    match e {
      Trouble(trouble) => @record(condition, :unknown(trouble))
      Breach(breach) => {
        promise = format.conditions[condition]
        if promise.subtask is none {
          message = "expected {promise.text}, but {breach.reason}"
          fail Fault { offset, kind: :broken_promise, message }
        }

        @miss(format, condition)
      }
    }
  }
}

fn Run.record(edit self, condition: Size, outcome: Outcome) {
  @outcomes[condition] = @outcomes[condition].and_then(outcome)
}

// The file has broken a subtask's condition, so nothing more about that subtask matters.
fn Run.miss(edit self, format: Plan, condition: Size) {
  @record(condition, :broken)
  name = format.conditions[condition].subtask else panic("to break a main condition is a fault")
  @agenda.drop_subtask(format, name)
}
