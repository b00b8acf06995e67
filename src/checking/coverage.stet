// Finds which of a format's minimums and maximums its tests reach.
import json { Json }
import ./plan { ExtremeKind, Plan }
import ./verdict { Acceptance }

pub data Coverage {
  untested: List<ExtremeCount>,
  reached: List<ExtremeCount>,
  subtasks: List<SubtaskCount>,
}

// `tests` is how many reach the extreme, or are in the subtask.
pub data ExtremeCount {
  condition: Size = 0,  // its position in `Plan.conditions`
  limit: Text,
  kind: ExtremeKind,
  of: Text,
  subtask: Text?,
  tests: Int,
}

pub ExtremeCount is Json { skip condition }

pub data SubtaskCount { name: Text, tests: Int }

pub fn measure(format: Plan, accepted: [Acceptance]) -> Coverage {
  // No extreme that the tests miss goes unreported, and nothing else is reported as untested.
  claim every at in 0..format.conditions.size {
    is_missed(format, accepted, at) == result.untested.any(found => found.condition == at)
  }

  claim every found in result.untested { is_labeled(found, format) }

  extremes = count_extremes(format, accepted)
  Coverage {
    untested: extremes.filter(extreme => extreme.tests == 0),
    reached: extremes.filter(extreme => extreme.tests > 0),
    subtasks: format.subtasks.map(name => {
      SubtaskCount { name, tests: accepted.count(found => found.subtasks.has(name)) }
    }),
  }
}

spec fn is_missed(format: Plan, accepted: [Acceptance], at: Size) -> Bool {
  format.conditions.get(at) is some(condition)
    and condition.extreme is not none
    and every file in accepted { not file.reached.has(at) }
}

fn count_extremes(format: Plan, accepted: [Acceptance]) -> List<ExtremeCount> {
  claim every count in result { is_true(count, format, accepted) }
  claim every at in 0..format.conditions.size {
    if format.conditions[at].extreme is not none { result.any(count => count.condition == at) }
  }

  var counts = List<ExtremeCount>()
  for at, condition in format.conditions {
    extreme = condition.extreme else continue
    counts.push(ExtremeCount {
      condition: at,
      limit: condition.text,
      kind: extreme.kind,
      of: extreme.of,
      subtask: condition.subtask,
      tests: accepted.count(found => found.reached.has(at)),
    })
  }

  counts
}

spec fn is_true(count: ExtremeCount, format: Plan, accepted: [Acceptance]) -> Bool {
  (count.tests == 0) == is_missed(format, accepted, count.condition) and is_labeled(count, format)
}

spec fn is_labeled(count: ExtremeCount, format: Plan) -> Bool {
  format.conditions.get(count.condition) is some(condition)
    and count.limit == condition.text
    and count.subtask == condition.subtask
}
