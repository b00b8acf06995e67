// Finds which of a format's minimums and maximums its tests reach.
import json { Json }
import ./plan { ExtremeKind, Plan }
import ./verdict { Acceptance }

pub data Coverage {
  untested: List<ExtremeCount>,
  reached: List<ExtremeCount>,
  subtasks: List<SubtaskCount>,
}

// `tests` is how many reach the extreme, or are in the subtask.
pub data ExtremeCount {
  condition: Size = 0,  // its position in `Plan.conditions`
  limit: Text,
  kind: ExtremeKind,
  of: Text,
  subtask: Text?,
  tests: Int,
  implied: Bool?,  // true, or else left out
}

pub ExtremeCount is Json { skip condition }

pub data SubtaskCount { name: Text, tests: Int }

pub fn measure(format: Plan, accepted: [Acceptance]) -> Coverage {
  // No extreme that the tests miss goes unreported, and nothing else is reported as untested.
  claim every at in 0..format.conditions.size {
    is_missed(format, accepted, at) == result.untested.any(found => found.condition == at)
  }

  // Every other extreme is reported as reached.
  claim every at, condition in format.conditions {
    (condition.extreme is not none and not is_missed(format, accepted, at))
      == result.reached.any(found => found.condition == at)
  }

  // Each is listed once, as the format declares it, with the number of tests that reach it.
  claim every found in result.untested { is_true(found, format, accepted) }
  claim every found in result.reached { is_true(found, format, accepted) }
  claim is_in_order(result.untested) and is_in_order(result.reached)

  // Each subtask is listed with the number of tests that are in it.
  claim result.subtasks.map(subtask => subtask.name) == format.subtasks
  claim every subtask in result.subtasks {
    subtask.tests == accepted.count(file => file.subtasks.has(subtask.name))
  }

  extremes = count_extremes(format, accepted)
  Coverage {
    untested: extremes.filter(extreme => extreme.tests == 0),
    reached: extremes.filter(extreme => extreme.tests > 0),
    subtasks: format.subtasks.map(name => {
      SubtaskCount { name, tests: accepted.count(found => found.subtasks.has(name)) }
    }),
  }
}

spec fn is_missed(format: Plan, accepted: [Acceptance], at: Size) -> Bool {
  format.conditions.get(at) is some(condition)
    and condition.extreme is not none
    and every file in accepted { not file.reached.has(at) }
}

fn count_extremes(format: Plan, accepted: [Acceptance]) -> List<ExtremeCount> {
  claim every count in result { is_true(count, format, accepted) }
  claim is_in_order(result)
  claim every at in 0..format.conditions.size {
    if format.conditions[at].extreme is not none { result.any(count => count.condition == at) }
  }

  tests = count_reaching(accepted, format.conditions.size)
  var counts = List<ExtremeCount>()
  for at, condition in format.conditions {
    extreme = condition.extreme else continue
    counts.push(ExtremeCount {
      condition: at,
      limit: condition.text,
      kind: extreme.kind,
      of: extreme.of,
      subtask: condition.subtask,
      tests: tests[at],
      implied: if extreme.is_implied { true } else { none },
    })
  }

  counts
}

// How many files reach each condition. Searching each file's list for each one takes too long,
// since a format can imply 2,000 extremes.
fn count_reaching(accepted: [Acceptance], conditions: Size) -> List<Int> {
  claim result.size == conditions
  claim every at in 0..conditions { result[at] == accepted.count(file => file.reached.has(at)) }

  var counts = List.filled(conditions, 0)
  for found in accepted {
    reached = Set.of(found.reached)
    counts = List.filled_by(conditions, at => counts[at] + Int(reached.has(at)))
  }

  counts
}

spec fn is_true(count: ExtremeCount, format: Plan, accepted: [Acceptance]) -> Bool {
  format.conditions.get(count.condition) is some(condition)
    and condition.extreme is some(extreme)
    and (count.limit, count.subtask) == (condition.text, condition.subtask)
    and (count.kind, count.of) == (extreme.kind, extreme.of)
    and (count.implied == true) == extreme.is_implied
    and count.tests == accepted.count(file => file.reached.has(count.condition))
}

spec fn is_in_order(counts: [ExtremeCount]) -> Bool {
  every later in 0..counts.size {
    every earlier in 0..later { counts[earlier].condition < counts[later].condition }
  }
}
