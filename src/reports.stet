// What a problem's tests cover, and the route that says what they leave untested.
import error
import json { Json }
import server/http { Request, SignedIn }
import server/verbs { Verbs }
import ./access { Viewer }
import ./checking/coverage { Coverage, ExtremeCount, OptionCount, SubtaskCount }
import ./checking/verdict { Acceptance, Verdict }
import ./state { database, Format, State }

pub fn add_routes(edit router: http.Router<Text>) {
  router.read("GET /problems/:id/coverage", show)
}

// Only accepted tests reach anything, so a report isn't final while some are pending.
data Report is Json {
  revision: Int,
  tests: Tally,
  subtasks: List<SubtaskCount>,
  untested: List<ExtremeCount>,
  reached: List<ExtremeCount>,
  options: List<OptionCount>,
}

data Tally { accepted: Int, rejected: Int, undecided: Int, pending: Int }

fn show(caller: SignedIn<Text>, request: Request, id: Str) -> Report {
  database.read(request, state => {
    viewer = access.admit(state, caller, id, :see_coverage)
    format = viewer.problem.format
      else fail error.conflict("the problem has no format yet", code: "no_format")

    report_on(state, viewer, format)
  })
}

fn report_on(state: State, viewer: Viewer, format: Format) -> Report {
  proved require viewer.role is not none and viewer.problem.format == format

  // An extreme is untested exactly when no stored test reaches it, whether hidden or not.
  claim every at, condition in format.to_plan().conditions {
    result.untested.any(found => found.condition == at)
      == (condition.extreme is not none and every name: Text {
        not reaches(viewer.stored_test(state, name)?.verdict_for(format.revision), at)
      })
  }

  (tests, Coverage { subtasks, untested, reached, options }) = survey(state, viewer, format)
  Report { revision: format.revision, tests, subtasks, untested, reached, options }
}

// Returns none if there's no format yet, or if the viewer is a contestant, whom it would tell of
// hidden tests.
pub fn coverage_for(state: State, viewer: Viewer) -> Coverage? {
  claim (result is none) == (viewer.role is none or viewer.problem.format is none)

  if not viewer.may(:see_coverage) { return none }
  survey(state, viewer, try viewer.problem.format).1
}

// The report and `only_here` have to count the same tests, so both come from here. It's inline
// so that the proof of `report_on` can see into it.
inline fn survey(state: State, viewer: Viewer, format: Format) -> (Tally, Coverage) {
  verdicts = viewer.tests(state).map(((_, file)) => viewer.verdict_on(file))
  accepted = verdicts.filter_map(it => acceptance_in(it))
  tests = Tally {
    accepted: accepted.size,
    rejected: verdicts.count(it => it is some(:rejected(_))),
    undecided: verdicts.count(it => it is some(:undecided(_))),
    pending: verdicts.count(it => it is none),
  }

  (tests, coverage.measure(format.to_plan(), accepted))
}

fn acceptance_in(given: Verdict?) -> Acceptance? {
  if given is some(:accepted(found)) { found } else { none }
}

spec fn reaches(given: Verdict?, condition: Size) -> Bool {
  given is some(:accepted(found)) and found.reached.has(condition)
}
