// What checking a file finds.
import ./reader { FaultKind }

// A file is undecided if the format can't be worked out for it. That's for a setter to mend.
pub type Verdict = accepted | rejected(Rejection) | undecided(Doubt)

pub data Rejection { line: Int, column: Int, fault: FaultKind, message: Text }

pub data Doubt { message: Text }
