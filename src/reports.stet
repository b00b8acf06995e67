// What a problem's tests cover, and the route that says what they leave untested.
import error
import json { Json }
import server/http { Request, SignedIn }
import server/verbs { Verbs }
import ./access { Viewer }
import ./checking/coverage { Coverage, ExtremeCount, OptionCount, SubtaskCount }
import ./checking/plan { Plan }
import ./checking/verdict { Acceptance, Verdict }
import ./state { database, Format, State }
import ./test_file { TestFile }

pub fn add_routes(edit router: http.Router<Text>) {
  router.read("GET /problems/:id/coverage", show)
}

// Only accepted tests reach anything, so a report isn't final while some are pending.
data Report is Json {
  revision: Int,
  tests: Tally,
  subtasks: List<SubtaskCount>,
  untested: List<ExtremeCount>,
  reached: List<ExtremeCount>,
  options: List<OptionCount>,
}

data Tally { accepted: Int = 0, rejected: Int = 0, undecided: Int = 0, pending: Int = 0 }

fn show(caller: SignedIn<Text>, request: Request, id: Str) -> Report {
  database.read(request, state => {
    viewer = access.admit(state, caller, id, :see_coverage)
    format = viewer.problem.format
      else fail error.conflict("the problem has no format yet", code: "no_format")

    report_on(state, viewer, format)
  })
}

fn report_on(state: State, viewer: Viewer, format: Format) -> Report {
  proved require viewer.role is not none and viewer.problem.format == format

  // An extreme is untested exactly when no stored test reaches it, whether hidden or not.
  claim every at, condition in format.to_plan().conditions {
    result.untested.any(found => found.condition == at)
      == (condition.extreme is not none and every name: Text {
        not reaches(viewer.stored_test(state, name)?.verdict_for(format.revision), at)
      })
  }

  (tests, covered) = survey(viewer.tests(state), viewer, format.to_plan())
  Coverage { subtasks, untested, reached, options } = take covered
  Report { revision: format.revision, tests, subtasks, untested, reached, options }
}

// Returns none if there's no format yet, or if the viewer is a contestant, whom it would tell of
// hidden tests.
pub fn coverage_for(state: State, viewer: Viewer) -> Coverage? {
  claim (result is none) == (viewer.role is none or viewer.problem.format is none)

  if not viewer.may(:see_coverage) { return none }
  format = try viewer.problem.format
  survey(viewer.tests(state), viewer, format.to_plan()).1
}

// The report and `only_here` have to count the same verdicts, so both come from here. It's one
// pass because a verdict can be large, and each list of them would be another copy.
fn survey(files: [(Text, TestFile)], viewer: Viewer, format: Plan) -> (Tally, Coverage) {
  claim identical(result.1, coverage.measure(format, accepted_among(files, viewer)))

  var tests = Tally {}, accepted = List<Acceptance>()
  for at, (_, file) in files {
    invariant identical(accepted, accepted_among(files[..at], viewer))

    match viewer.verdict_on(file) {
      some(:accepted(found)) => accepted.push(found)
      some(:rejected(_)) => tests.rejected += 1
      some(:undecided(_)) => tests.undecided += 1
      none => tests.pending += 1
    }
  }

  tests.accepted = accepted.size
  (tests, coverage.measure(format, accepted))
}

spec fn accepted_among(files: [(Text, TestFile)], viewer: Viewer) -> List<Acceptance> {
  files.filter_map(((_, file)) => {
    if viewer.verdict_on(file) is some(:accepted(found)) { found } else { none }
  })
}

spec fn reaches(given: Verdict?, condition: Size) -> Bool {
  given is some(:accepted(found)) and found.reached.has(condition)
}
