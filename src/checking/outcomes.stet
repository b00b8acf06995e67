// How each of a format's conditions fares in a file, and the verdict that follows from that.
import ./formula { Trouble }
import ./plan { Condition, Plan }
import ./syntax { Relation }
import ./verdict { Acceptance, Verdict }

// A condition is judged once for each value that it's about. `reached` means that it was kept with
// nothing to spare. Over a whole file, the outcome with the highest `rank` stands.
pub type Outcome = kept | reached | unknown(Trouble) | broken

table rank(outcome: Outcome) -> Int {
  :kept       => 0
  :reached    => 1
  :unknown(_) => 2
  :broken     => 3
}

pub fn Outcome.and_then(self, next: Outcome) -> Outcome {
  claim is_met(result) == (is_met(self) and is_met(next))
  claim (result is :broken) == (self is :broken or next is :broken)
  claim if is_met(result) {
    (result is :reached) == (self is :reached or next is :reached)
  }

  if rank(next) > rank(self) { next } else { self }
}

pub spec fn is_met(outcome: Outcome) -> Bool { outcome is :kept | :reached }

pub spec fn holds(a: Int, relation: Relation, b: Int) -> Bool {
  match relation {
    :at_most => a <= b
    :at_least => a >= b
    :less => a < b
    :greater => a > b
    :equal => a == b
    :unequal => a != b
  }
}

// How a limit fares in mathematics, where numbers have no limit.
pub spec fn true_outcome(a: Int, relation: Relation, b: Int) -> Outcome {
  if not holds(a, relation, b) { return :broken }

  // An extreme is reached only by a value that couldn't go one step further.
  has_room = holds(a - 1, relation, b) and holds(a + 1, relation, b)
  if relation is :equal | :unequal or has_room { :kept } else { :reached }
}

// Whether a judgment has left a condition neither met nor newly broken.
pub spec fn is_left_open(before: Outcome, after: Outcome) -> Bool {
  not is_met(after) and (after is :broken) == (before is :broken)
}

pub fn compare(a: i128, relation: Relation, b: i128) -> Outcome {
  claim result == true_outcome(a, relation, b)

  match relation {
    :at_most => if a > b { :broken } else if a == b { :reached } else { :kept }
    :at_least => if a < b { :broken } else if a == b { :reached } else { :kept }
    :less => if a >= b { :broken } else if a + 1 == b { :reached } else { :kept }
    :greater => if a <= b { :broken } else if a - 1 == b { :reached } else { :kept }
    :equal => if a == b { :kept } else { :broken }
    :unequal => if a != b { :kept } else { :broken }
  }
}

// The verdict on a file that was read to its end with no fault. `is_taken` has an item for each
// option.
pub fn conclude(format: Plan, outcomes: [Outcome], is_taken: [Bool]) -> Verdict {
  require outcomes.size == format.conditions.size
  require not misses(format.conditions, outcomes, none)
  claim if result is :accepted(_) { meets(format.conditions, outcomes, none) }

  // A test belongs to exactly those subtasks whose limits it meets.
  claim if result is :accepted(found) {
    every name: Text {
      found.subtasks.has(name)
        == (format.subtasks.has(name) and meets(format.conditions, outcomes, name))
    }
  }

  // It reaches exactly the limits that it meets with nothing to spare, in the subtasks that it's
  // in.
  claim if result is :accepted(found) {
    every at: Size {
      found.reached.has(at)
        == (outcomes.get(at) is some(:reached)
          and meets(format.conditions, outcomes, format.conditions[at].subtask))
    }
  }

  // It's credited with exactly the options that it takes.
  claim if result is :accepted(found) {
    every at: Size { found.options.has(at) == (is_taken.get(at) == true) }
  }

  claim if outcomes.all(outcome => outcome is not :unknown(_)) { result is :accepted(_) }
  claim result is not :rejected(_)

  // A condition that's unknown doesn't matter in a subtask that the file has missed anyway.
  for at, condition in format.conditions {
    if outcomes[at] is :unknown(trouble)
        and not misses(format.conditions, outcomes, condition.subtask) {
      return :undecided(verdict.doubt_about(condition.text, trouble))
    }
  }

  :accepted(Acceptance {
    subtasks: format.subtasks.filter(name => not misses(format.conditions, outcomes, name)),
    reached: reached_limits(format.conditions, outcomes),
    options: List.filled_by(is_taken.size, at => Size(at)).filter(at => is_taken[at]),
  })
}

fn reached_limits(conditions: [Condition], outcomes: [Outcome]) -> List<Size> {
  require outcomes.size == conditions.size
  claim every at in result { at < conditions.size }
  claim every at in 0..conditions.size {
    result.has(at)
      == (outcomes[at] is :reached and not misses(conditions, outcomes, conditions[at].subtask))
  }

  List.filled_by(conditions.size, at => Size(at)).filter(at => {
    outcomes[at] is :reached and not misses(conditions, outcomes, conditions[at].subtask)
  })
}

spec fn meets(conditions: [Condition], outcomes: [Outcome], subtask: Text?) -> Bool {
  every at in 0..conditions.size {
    if conditions[at].subtask == subtask { outcomes.get(at) is some(:kept | :reached) }
  }
}

fn misses(conditions: [Condition], outcomes: [Outcome], subtask: Text?) -> Bool {
  require outcomes.size == conditions.size

  any at in 0..conditions.size {
    outcomes[at] is :broken and conditions[at].subtask == subtask
  }
}
