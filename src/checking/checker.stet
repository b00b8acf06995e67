// Checks a file against a plan. It walks the layout from start to end, has a `Judge` run the
// actions at each point, and leaves it to a `Ranking` to say which fault is first.
import ./effort { Budget }
import ./first_fault { LoopStart, Ranking }
import ./judge { Judge }
import ./layout { Point }
import ./outcomes
import ./plan { Choice, Loop, Plan, Step }
import ./reader { Fault, Reader }
import ./verdict { Doubt, Rejection, Verdict }

pub fn check_file(format: Plan, file: [u8], max_effort: Int = effort.per_file) -> Verdict {
  // Whatever the format, no file is accepted with a stray space or character. Unless the format has
  // words, none is accepted with anything but good numbers.
  spec is_numeric = has_only_numbers(format.steps)
  claim if result is :accepted(_) {
    reader.is_tidy(file, file.size, is_numeric) and file.last() != ' '
  }

  // Nor does one of those come before the place where a file is rejected.
  claim if result is :rejected(found) { passes_no_slip(found, file, is_numeric) }

  // No condition is blamed where there's a stray character.
  claim if result is :rejected(found) { hides_no_stray(found, file) }

  var run = Run {
    input: Reader(file),
    is_taken: List.filled(format.options.size, false),
    judge: Judge(format),
    budget: Budget { left: max_effort },
  }

  var last: Fault? = none, doubt: Doubt? = none
  run.read_file(format) catch e {
    match e {
      Fault(it) => last = it
      Doubt(it) => doubt = it
    }
  }

  if run.ranking.first(last, run.input) is some(fault) { return :rejected(locate(fault, file)) }
  if doubt is some(it) { return :undecided(it) }
  outcomes.conclude(format, run.judge.outcomes, run.is_taken)
}

spec fn has_only_numbers(steps: [Step]) -> Bool {
  every step in steps {
    match step {
      :line(inner) | :repeat(_, inner) => has_only_numbers(inner)
      :value(_) => true
      :word(_) => false
      :choose(choice) => (every tag, _ in choice.tags { reader.is_number(tag) })
        and every branch in choice.branches { has_only_numbers(branch.steps) }
    }
  }
}

spec fn passes_no_slip(found: Rejection, file: [u8], is_numeric: Bool) -> Bool {
  any offset in 0..=file.size {
    reader.is_tidy(file, offset, is_numeric)
      and reader.is_position(file, offset, found.line, found.column)
  }
}

spec fn hides_no_stray(found: Rejection, file: [u8]) -> Bool {
  if found.fault is not :out_of_range | :broken_promise | :bad_character { return true }
  any offset in 0..=file.size {
    file.get(offset) is none | some('\n' | ' '..='~')
      and reader.is_position(file, offset, found.line, found.column)
  }
}

fn locate(fault: Fault, file: [u8]) -> Rejection {
  claim every is_numeric: Bool {
    if reader.is_tidy(file, fault.offset, is_numeric) { passes_no_slip(result, file, is_numeric) }
  }

  position = reader.position_of(file, fault.offset)
  Rejection {
    line: position.line,
    column: position.column,
    fault: fault.kind,
    message: fault.message,
  }
}

// One pass over a file.
type Run {
  input: Reader,
  is_taken: List<Bool>,  // for each option, by any line so far
  judge: Judge,
  budget: Budget,
  ranking: Ranking = Ranking(),
}

fn Run.read_file(edit self, format: Plan) {
  claim @input.file == old @input.file
  spec is_numeric = has_only_numbers(format.steps)
  claim if (old @input).is_tidy(is_numeric) {
    (if succeeds { @input.offset == @input.file.size })
      and if fails Fault(it) {
        reader.is_tidy(@input.file, it.offset, is_numeric)
      } else {
        @input.is_tidy(is_numeric)
      }
  }

  @arrive(format, layout.start_of_file, 0)
  @read_steps(format, format.steps)
  @input.end_file()
}

fn Run.read_steps(edit self, format: Plan, steps: [Step]) {
  claim @input.file == old @input.file
  spec is_numeric = has_only_numbers(format.steps)
  claim if (old @input).is_tidy(is_numeric) and (not is_numeric or has_only_numbers(steps)) {
    if fails Fault(it) {
      reader.is_tidy(@input.file, it.offset, is_numeric)
    } else {
      @input.is_tidy(is_numeric)
    }
  }

  for step in steps {
    match step {
      :line(items) => {
        @read_steps(format, items)
        @ranking.end_line(edit @input, edit @budget)
      }
      :repeat(repeat, body) => @read_loop(format, repeat, body)
      :value(field) => {
        @ranking.begin_value(@input)
        token = @input.number(field.name)
        @judge.store(field.point, token.value)
        @arrive(format, field.point, token.offset)
      }
      :word(field) => {
        @ranking.begin_value(@input)
        start = @input.word(field.name)
        @judge.store(layout.end_of_word(field.point), @input.offset - start)
        @arrive(format, field.point, start)
        @arrive(format, layout.end_of_word(field.point), @input.offset)
      }
      :choose(choice) => {
        @ranking.begin_value(@input)
        taken = @read_tag(format, choice)
        @read_steps(format, choice.branches[taken].steps)
      }
    }
  }
}

// Returns the position of the branch that this line takes.
fn Run.read_tag(edit self, format: Plan, choice: Choice) -> Size {
  // It's the one whose tag is the whole of the line's first value. Any other value is at fault.
  claim if reader.value_start(@input.file, old @input.offset) is some(first) {
    match choice.tags.get(reader.word_at(@input.file, first)) {
      some(branch) => if succeeds { result == branch }
      none => fails Fault(fault) and fault.offset == first
    }
  }

  start = @input.word("a tag")
  tag = @input.file[start..@input.offset]
  taken = choice.tags.get(tag) else {
    message = "no option here has the tag {reader.excerpt(tag)}"
    fail Fault { offset: start, kind: :unknown_option, message }
  }

  @is_taken[choice.branches[taken].option] = true
  for (flag, branch) in choice.flags {
    @judge.store(flag, Int(branch == taken))
    @arrive(format, flag, start)
  }

  @arrive(format, choice.tag, start)
  taken
}

fn Run.read_loop(edit self, format: Plan, repeat: Loop, body: [Step]) {
  claim @input.file == old @input.file
  spec is_numeric = has_only_numbers(format.steps)
  claim if (old @input).is_tidy(is_numeric) and (not is_numeric or has_only_numbers(body)) {
    if fails Fault(it) {
      reader.is_tidy(@input.file, it.offset, is_numeric)
    } else {
      @input.is_tidy(is_numeric)
    }
  }

  @budget.spend(effort.of_formula(repeat.size))
  size = @size_of(repeat)
  began = @ranking.begin_loop()
  @judge.store(repeat.start, size)
  @arrive(format, repeat.start, @input.offset)
  for done in 0..size {
    @judge.store(repeat.turn, done + 1)
    @arrive(format, repeat.turn, @input.offset)
    @read_steps(format, body)
  }

  @arrive(format, repeat.end, @input.end_of_last_value, whole_of: began)
}

fn Run.size_of(self, repeat: Loop) -> Int {
  claim match repeat.size.value_in(@judge.memory) {
    some(exact) if 0 <= exact <= Int.max_value() => succeeds and result == exact
    some(_) => fails Fault { kind: :impossible_size, .. }
    none => fails Doubt
  }

  size = repeat.size.evaluate(@judge.memory) catch trouble {
    fail verdict.doubt_about(repeat.size_text, trouble)
  }

  if size < 0 or size > Int.max_value() {
    message = "{repeat.size_text} is {size}, which can't be a size"
    fail Fault { offset: @input.offset, kind: :impossible_size, message }
  }

  Int(size)
}

// Runs a point's actions. A fault that they find is reported at `offset`, unless it's a bad
// character before there. `whole_of` is given at the end of a loop. This is inline because most
// points have no actions.
inline fn Run.arrive(
  edit self,
  format: Plan,
  point: Point,
  offset: Size,
  whole_of: LoopStart? = none,
) {
  claim identical(@input, old @input)
  claim if fails Fault(fault) {
    fault.offset == offset or (fault.kind is :bad_character and fault.offset < offset)
  }

  @budget.spend(@judge.agenda.effort_at(point))
  if @judge.agenda.next_action(point, 0) is not none {
    @run_actions(format, point, offset, whole_of)
  }
}

fn Run.run_actions(edit self, format: Plan, point: Point, offset: Size, whole_of: LoopStart?) {
  actions = format.actions[point]
  var from: Size = 0
  while @judge.agenda.next_action(point, from) is some(at) {
    from = at + 1
    @judge.act(format, actions[at], point, offset, @input, edit @budget) catch Fault(fault) {
      @ranking.weigh(fault, whole_of, @input, edit @budget)
    }
  }
}
