// How the checker's examples are written. A `; ` separates a format's lines, and a `/` a file's.
// Each file ends with LF.
import ./checker
import ./effort
import ./plan { Plan }
import ./verdict { Verdict }

pub fn plan_of(source: Str) -> Plan { plan.compile(source.replace("; ", "\n")) }

pub fn verdict_on(source: Str, file: Str, max_effort: Int = effort.per_file) -> Verdict {
  checker.check_file(plan_of(source), file.replace("/", "\n") + "\n", max_effort)
}

// A verdict in a few words.
pub fn summary(source: Str, file: Str) -> Text {
  match verdict_on(source, file) {
    :accepted(it) => "accepted" + it.subtasks.map(name => " {name}").join("")
    :rejected(it) => "{it.line}:{it.column} {it.fault.name}"
    :undecided(_) => "undecided"
  }
}

pub fn message_for(source: Str, file: Str) -> Text? {
  if verdict_on(source, file) is :rejected(it) { it.message } else { none }
}

// Two layouts that many examples add conditions to.
pub const cases = "line T; repeat T; line N; line A[N]; end"
pub const edges = "line N M; repeat M; line U V; end"
