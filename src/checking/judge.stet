// Runs a plan's actions on the values that a check has read, and keeps each condition's outcome.
import ./agenda { Agenda }
import ./effort { Budget }
import ./formula { Formula, Memory, Sum, Trouble }
import ./layout { Point, Slot }
import ./outcomes { Outcome }
import ./plan { Action, CharacterCheck, Limit, Plan }
import ./reader { Fault, Reader }
import ./shapes { Breach, Watcher }
import ./vast
import ./verdict { Doubt }
import ./words { Spellings }

// Each condition has an outcome, and a promise has a watcher while its list is being read.
pub type Judge {
  pub readonly memory: Memory,
  pub readonly outcomes: List<Outcome>,
  pub readonly agenda: Agenda,
  spellings: Spellings,
  watchers: List<Watcher?>,
}

pub fn Judge.new(format: Plan) -> Judge {
  Judge {
    memory: Memory {
      values: List.filled(format.actions.size, 0),
      lists: List.filled(format.actions.size, List<Int>()),
      sums: List.filled(format.sum_count, Sum.total(0)),
    },
    outcomes: List.filled(format.conditions.size, Outcome.kept),
    agenda: Agenda(format),
    spellings: Spellings(format.quotations),
    watchers: List.filled(format.conditions.size, none),
  }
}

pub fn Judge.store(edit self, slot: Slot, value: Int) { @memory.values[slot] = value }

// Runs one action of `point`, which is at `offset` in the file. It fails if the file breaks a main
// condition.
pub inline fn Judge.act(
  edit self,
  format: Plan,
  action: Action,
  point: Point,
  offset: Size,
  input: Reader,
  edit budget: Budget,
) {
  from input

  claim if fails Fault(fault) {
    fault.offset == offset or (fault.kind is :bad_character and fault.offset < offset)
  }

  match action {
    :compare(limit) => @judge_limit(format, limit, offset, edit budget)
    :look_for_extreme(condition, number) => @look_for_extreme(condition, point, number)
    :begin_promise(condition, shape, size) => @begin_promise(condition, shape, size)
    :check_vertex(condition, vertex) => @watch(format, condition, offset, (watcher, memory) => {
      watcher.demand_in_range(vertex.evaluate(memory))
    })
    :add_entry(condition, a, b) => {
      if @watchers[condition] is some(watcher) { budget.spend(effort.of_entry(watcher.shape)) }
      @watch(format, condition, offset, (watcher, memory) => {
        watcher.add(a.evaluate(memory), b.evaluate(memory))
      })
    }
    :finish_promise(condition) => {
      @watch(format, condition, offset, (watcher, _) => watcher.finish())
      @watchers[condition] = none
    }
    :clear_list(list) => @memory.lists[list].clear()
    :add_to_list(list) => @memory.lists[list].push(@memory.values[list])
    :clear_sum(sum) => @memory.sums[sum] = :total(0)
    :add_to_sum(sum, term) => @memory.add_to_sum(sum, term)
    :number_word => @store(point, @spellings.number_of(input.file[offset..input.offset]))
    :measure(kept_at, measure, set) => {
      budget.spend(effort.of_measure(input.offset - offset))
      @store(kept_at, measure.of(input.file[offset..input.offset], offset, set))
    }
    :check_characters(checks) => @check_characters(format, checks, offset, input.file)
  }
}

// Blames the check with the earliest bad character. It looks no further than `offset`, since
// another fault may come before a character that's past it.
fn Judge.check_characters(
  edit self,
  format: Plan,
  checks: [CharacterCheck],
  offset: Size,
  file: [u8],
) {
  var earliest: (Size, Size)? = none  // where it is, and its condition
  for wanted in checks {
    found = first_outside(wanted, @memory) catch trouble {
      @record(wanted.condition, :unknown(trouble))
      continue
    }

    if found > offset { continue }
    if found < (earliest?.0 else words.nowhere) { earliest = (found, wanted.condition) }
  }

  (at, condition) = earliest else return
  @break_condition(format, condition, (text, _) => {
    message = "expected {text}, but found '{Char(file[at])}'"
    Fault { offset: at, kind: :bad_character, message }
  })
}

fn first_outside(wanted: CharacterCheck, memory: Memory) -> Int {
  if wanted.only_at is some((index, turn)) and index.evaluate(memory) != memory.values[turn] {
    return words.nowhere
  }

  Int(wanted.first_outside.evaluate(memory))
}

fn Judge.judge_limit(edit self, format: Plan, limit: Limit, offset: Size, edit budget: Budget) {
  require limit.condition < @outcomes.size
  spec at = limit.condition
  claim @memory == old @memory and @outcomes == (old @outcomes).with_item_at(at, @outcomes[at])

  // A limit may be left open only if a side has no value within 128 bits. Otherwise it's judged on
  // its sides' true values, however large, and rejects the file only if it's a main one.
  spec is_short = limit.left.formula.value_in(old @memory) is not none
    and limit.right.formula.value_in(old @memory) is not none
  claim (not is_short and fails Doubt)
    or (not is_short and succeeds and outcomes.is_left_open((old @outcomes)[at], @outcomes[at]))
    or match true_outcome_of(limit, @memory) {
      none => false
      some(:broken) if format.conditions[at].subtask is none => fails Fault {
        kind: :out_of_range,
        ..,
      }
      some(exact) => succeeds and @outcomes[at] == (old @outcomes)[at].and_then(exact)
    }

  (a, b) = (limit.left.formula, limit.right.formula)
  var outcome = outcomes.compare(
    a.evaluate(@memory),
    limit.relation,
    b.evaluate(@memory),
  ) catch trouble {
    :unknown(trouble)
  }

  // Longer numbers are a few times slower, so they're used only where they're needed.
  if outcome is :unknown(:overflow) {
    budget.spend(effort.of_vast_limit(a, b))
    outcome = outcomes.compare(vast.lead(a, b, @memory), limit.relation, 0) catch trouble {
      :unknown(trouble)
    }
  }

  if outcome is not :broken { return @record(limit.condition, outcome) }
  @break_condition(format, limit.condition, (text, it) => {
    Fault { offset, kind: :out_of_range, message: explain(text, limit, it.memory, it.spellings) }
  })
}

spec fn true_outcome_of(limit: Limit, memory: Memory) -> Outcome? {
  left = try limit.left.formula.true_value_in(memory)
  outcomes.true_outcome(left, limit.relation, try limit.right.formula.true_value_in(memory))
}

fn explain(expected: Str, broken: Limit, memory: Memory, spellings: Spellings) -> Text {
  (a, b) = vast.evaluate_sides(broken.left.formula, broken.right.formula, memory) catch _ {
    panic("a limit is broken only if its sides can be worked out")
  }

  var message = "expected {expected}", joint = ", but"
  for (side, value) in [(broken.left, a), (broken.right, b)] {
    if side.formula is :constant(_) { continue }
    shown = if side.is_word {
      number = side.formula.evaluate(memory) catch _ { panic("it has just been worked out") }
      reader.excerpt(spellings.word_of(Size(number)))
    } else {
      value.describe()
    }

    message += "{joint} {side.text} is {shown}"
    joint = " and"
  }

  message
}

// An implied extreme can't be broken. With `K <= A <= 100`, K may be 500 if the list A is empty.
fn Judge.look_for_extreme(edit self, condition: Size, point: Point, number: i128) {
  require condition < @outcomes.size
  claim @outcomes == (old @outcomes).with_item_at(condition, @outcomes[condition])
  claim if outcomes.is_met((old @outcomes)[condition]) {
    @outcomes[condition]
      == if @memory.values[point] == number { :reached } else { (old @outcomes)[condition] }
  }

  if @memory.values[point] == number { @record(condition, :reached) }
}

fn Judge.begin_promise(edit self, condition: Size, shape: shapes.Shape, size: Formula) {
  count = size.evaluate(@memory) catch trouble { return @record(condition, :unknown(trouble)) }

  @watchers[condition] = Watcher(shape, count)
}

// Takes one step of a promise. Once a step has failed, the rest of that list is passed over.
fn Judge.watch(
  edit self,
  format: Plan,
  condition: Size,
  offset: Size,
  step: fn(edit Watcher, Memory) fails Breach | Trouble,
) {
  edit watcher = @watchers[condition] else return
  step(edit watcher, @memory) catch e {
    @watchers[condition] = none
    match e {
      Trouble(trouble) => @record(condition, :unknown(trouble))
      Breach(breach) => @break_condition(format, condition, (text, _) => {
        Fault { offset, kind: :broken_promise, message: "expected {text}, but {breach.reason}" }
      })
    }
  }
}

fn Judge.record(edit self, condition: Size, outcome: Outcome) {
  @outcomes[condition] = @outcomes[condition].and_then(outcome)
}

// To break a main condition is a fault, which `describe` makes from the condition's text. To break
// a subtask's only misses that subtask, and then nothing more about it matters.
fn Judge.break_condition(
  edit self,
  format: Plan,
  condition: Size,
  describe: fn(Str, Judge) -> Fault,
) {
  broken = format.conditions[condition]
  subtask = broken.subtask else fail describe(broken.text, self)
  @record(condition, :broken)
  @agenda.drop_subtask(format, subtask)
}
