// Finds which of a format's minimums and maximums its tests reach, and which options they take.
import json { Json }
import ./plan { ExtremeKind, Plan }
import ./verdict { Acceptance }

pub data Coverage {
  untested: List<ExtremeCount>,
  reached: List<ExtremeCount>,
  subtasks: List<SubtaskCount>,
  options: List<OptionCount>,
}

// `tests` is how many reach the extreme, are in the subtask, or take the option.
pub data ExtremeCount {
  condition: Size = 0,  // its position in `Plan.conditions`
  limit: Text,
  kind: ExtremeKind,
  of: Text,
  subtask: Text?,
  tests: Int,
  implied: Bool?,  // true, or else left out
}

pub ExtremeCount is Json { skip condition }

pub data SubtaskCount { name: Text, tests: Int }
pub data OptionCount { line: Int, tag: Text, tests: Int }

pub fn measure(format: Plan, accepted: [Acceptance]) -> Coverage {
  // No extreme that the tests miss goes unreported, and nothing else is reported as untested.
  claim every at in 0..format.conditions.size {
    is_missed(format, accepted, at) == result.untested.any(found => found.condition == at)
  }

  // Every other extreme is reported as reached.
  claim every at, condition in format.conditions {
    (condition.extreme is not none and not is_missed(format, accepted, at))
      == result.reached.any(found => found.condition == at)
  }

  // Each is listed once, as the format declares it, with the number of tests that reach it.
  claim every found in result.untested { is_true(found, format, accepted) }
  claim every found in result.reached { is_true(found, format, accepted) }
  claim is_in_order(result.untested) and is_in_order(result.reached)

  // Each subtask is listed with the number of tests that are in it.
  claim result.subtasks.map(subtask => subtask.name) == format.subtasks
  claim every subtask in result.subtasks {
    subtask.tests == accepted.count(file => file.subtasks.has(subtask.name))
  }

  // Each option is listed in order, with the number of tests that take it.
  claim result.options.size == format.options.size
  claim every at, option in result.options {
    (option.line, option.tag) == (format.options[at].line, format.options[at].tag)
      and option.tests == accepted.count(file => file.options.has(at))
  }

  extremes = count_extremes(format, accepted)
  taking = count_files(accepted, :options, format.options.size)
  Coverage {
    untested: extremes.filter(extreme => extreme.tests == 0),
    reached: extremes.filter(extreme => extreme.tests > 0),
    subtasks: format.subtasks.map(name => {
      SubtaskCount { name, tests: accepted.count(found => found.subtasks.has(name)) }
    }),
    options: List.filled_by(format.options.size, at => {
      OptionCount { line: format.options[at].line, tag: format.options[at].tag, tests: taking[at] }
    }),
  }
}

// The entries of a `Coverage` that have one test to thank.
pub data OnlyHere {
  extremes: List<ExtremeCount>,
  subtasks: List<SubtaskCount>,
  options: List<OptionCount>,
}

// `file` has to be one of those that were measured.
pub fn Coverage.only_in(self, file: Acceptance) -> OnlyHere {
  claim result.extremes == @reached.filter(it => it.tests == 1 and file.reached.has(it.condition))
  claim result.subtasks == @subtasks.filter(it => it.tests == 1 and file.subtasks.has(it.name))
  claim result.options
    == @options_where(@options.size, at => @options[at].tests == 1 and file.options.has(at))

  (reached, is_taken) = (Set.of(file.reached), marked(file.options, @options.size))
  var options = List<OptionCount>()
  for at, option in @options {
    invariant options == @options_where(at, it => @options[it].tests == 1 and file.options.has(it))

    if option.tests == 1 and is_taken[at] { options.push(option) }
  }

  OnlyHere {
    extremes: @reached.filter(it => it.tests == 1 and reached.has(it.condition)),
    subtasks: @subtasks.filter(it => it.tests == 1 and file.subtasks.has(it.name)),
    options,
  }
}

spec fn Coverage.options_where(self, end: Int, is_wanted: fn(Int) -> Bool) -> [OptionCount] {
  range_list(0, min(end, @options.size)).filter(is_wanted).map(at => @options[at])
}

// What a test alone covers is exactly what the report loses if just that test is deleted.
pub proof fn only_here_is_what_is_lost(
  format: Plan,
  accepted: [Acceptance],
  gone: Size,
  others: [Acceptance],
) {
  require gone < accepted.size and identical(others, accepted[..gone] + accepted[gone + 1..])

  spec before = measure(format, accepted)
  spec after = measure(format, others)
  spec alone = before.only_in(accepted[gone])

  claim alone.extremes
    == before.reached.filter(it => after.untested.any(lost => lost.condition == it.condition))
  claim alone.subtasks == before.subtasks.filter(it => {
    it.tests > 0 and after.subtasks.any(lost => lost.name == it.name and lost.tests == 0)
  })

  claim alone.options == before.options_where(before.options.size, at => {
    before.options[at].tests > 0 and after.options[at].tests == 0
  })

  spec file = accepted[gone]

  filter_same(
    before.reached,
    it => it.tests == 1 and file.reached.has(it.condition),
    it => after.untested.any(lost => lost.condition == it.condition),
  )

  prove every it in before.subtasks {
    (it.tests == 1 and file.subtasks.has(it.name))
      == (it.tests > 0 and after.subtasks.any(lost => lost.name == it.name and lost.tests == 0))
  }

  prove every at in 0..before.options.size {
    (before.options[at].tests == 1 and file.options.has(at))
      == (before.options[at].tests > 0 and after.options[at].tests == 0)
  }
}

spec fn is_missed(format: Plan, accepted: [Acceptance], at: Size) -> Bool {
  format.conditions.get(at) is some(condition)
    and condition.extreme is not none
    and every file in accepted { not file.reached.has(at) }
}

fn count_extremes(format: Plan, accepted: [Acceptance]) -> List<ExtremeCount> {
  claim every count in result { is_true(count, format, accepted) }
  claim is_in_order(result)
  claim every at in 0..format.conditions.size {
    if format.conditions[at].extreme is not none { result.any(count => count.condition == at) }
  }

  tests = count_files(accepted, :reached, format.conditions.size)
  var counts = List<ExtremeCount>()
  for at, condition in format.conditions {
    extreme = condition.extreme else continue
    counts.push(ExtremeCount {
      condition: at,
      limit: condition.text,
      kind: extreme.kind,
      of: extreme.of,
      subtask: condition.subtask,
      tests: tests[at],
      implied: if extreme.is_implied { true } else { none },
    })
  }

  counts
}

// The two lists of positions that an accepted file has.
type Credit = reached | options

fn Credit.of(self, file: Acceptance) -> [Size] {
  match self {
    :reached => file.reached
    :options => file.options
  }
}

// How many files reach each condition, or take each option. Searching each file's list for each one
// takes too long, since a format can have thousands of either.
fn count_files(accepted: [Acceptance], credit: Credit, size: Size) -> List<Int> {
  claim result.size == size
  claim every at in 0..size {
    result[at] == accepted.count(file => credit.of(file).has(at))
  }

  var counts = List.filled(size, 0)
  for found in accepted {
    is_credited = marked(credit.of(found), size)
    counts = List.filled_by(size, at => counts[at] + Int(is_credited[at]))
  }

  counts
}

// This is several times as fast as a Set, which matters since other writers wait for an upload's
// reply to be made.
fn marked(positions: [Size], size: Size) -> List<Bool> {
  claim result.size == size
  claim every at in 0..size { result[at] == positions.has(at) }

  var marks = List.filled(size, false)
  for at in positions {
    if at < size { marks[at] = true }
  }

  marks
}

spec fn is_true(count: ExtremeCount, format: Plan, accepted: [Acceptance]) -> Bool {
  format.conditions.get(count.condition) is some(condition)
    and condition.extreme is some(extreme)
    and (count.limit, count.subtask) == (condition.text, condition.subtask)
    and (count.kind, count.of) == (extreme.kind, extreme.of)
    and (count.implied == true) == extreme.is_implied
    and count.tests == accepted.count(file => file.reached.has(count.condition))
}

spec fn is_in_order(counts: [ExtremeCount]) -> Bool {
  every later in 0..counts.size {
    every earlier in 0..later { counts[earlier].condition < counts[later].condition }
  }
}
