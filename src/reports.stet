// The route that says what a problem's tests leave untested.
import error
import json { Json }
import server/http { Request, SignedIn }
import server/verbs { Verbs }
import ./access
import ./checking/coverage { ExtremeCount, SubtaskCount }
import ./checking/verdict { Acceptance }
import ./state { database }

pub fn add_routes(edit router: http.Router<Text>) {
  router.read("GET /problems/:id/coverage", show)
}

// Only accepted tests reach anything, so a report isn't final while some are pending.
data Report is Json {
  revision: Int,
  tests: Tally,
  subtasks: List<SubtaskCount>,
  untested: List<ExtremeCount>,
  reached: List<ExtremeCount>,
}

data Tally { accepted: Int = 0, rejected: Int = 0, undecided: Int = 0, pending: Int = 0 }

fn show(caller: SignedIn<Text>, request: Request, id: Str) -> Report {
  database.read(request, state => {
    viewer = access.admit(state, caller, id, :see_coverage)
    format = viewer.problem.format
      else fail error.conflict("the problem has no format yet", code: "no_format")

    var tests = Tally {}, accepted = List<Acceptance>()
    for (_, file) in viewer.tests(state) {
      match viewer.verdict_on(file) {
        some(:accepted(found)) => accepted.push(found)
        some(:rejected(_)) => tests.rejected += 1
        some(:undecided(_)) => tests.undecided += 1
        none => tests.pending += 1
      }
    }

    tests.accepted = accepted.size
    coverage.Coverage { subtasks, untested, reached } = coverage.measure(format.to_plan(), accepted)
    Report { revision: format.revision, tests, subtasks, untested, reached }
  })
}
