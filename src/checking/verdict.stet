// What checking a file finds.
import ./formula { Trouble }
import ./reader { FaultKind }

// A file is undecided if the format can't be worked out for it. That's for a setter to mend.
pub type Verdict = accepted(Acceptance) | rejected(Rejection) | undecided(Doubt)

// `reached` has the position in `Plan.conditions` of each limit that the file meets with nothing to
// spare. A subtask's limit counts only if the file is in that subtask. `options` has the position
// in `Plan.options` of each one that the file takes.
pub data Acceptance { subtasks: List<Text>, reached: List<Size>, options: List<Size> = [] }

pub data Rejection { line: Int, column: Int, fault: FaultKind, message: Text }

pub data Doubt { message: Text }

pub fn doubt_about(text: Str, trouble: Trouble) -> Doubt {
  Doubt { message: "{text} can't be worked out for this file: {trouble.description}" }
}
