// The routes for a problem's input format.
import error
import json { Json }
import scan
import server/http { Request, Response, SignedIn }
import server/private_rows { Private }
import server/verbs { Verbs }
import ./access
import ./checking/commas
import ./checking/plan
import ./checking/syntax { Mistake }
import ./rechecks
import ./state { database, Format }

pub fn add_routes(edit router: http.Router<Text>) {
  router.read("GET /problems/:id/format", show)
  router.write("PUT /problems/:id/format", save)
}

fn show(caller: SignedIn<Text>, request: Request, id: Str) -> Response {
  format =
    database.read(request, state => access.admit(state, caller, id, :see_problem).problem.format)
  http.text(200, error.found(format).source)
}

data Saved is Json { revision: Int }
data MistakeView is Json { error: Text, message: Text, line: Int, column: Int }

fn save(caller: SignedIn<Text>, request: Request, id: Str, body: http.Body) -> Response {
  database.read(request, state => { _ = access.admit(state, caller, id, :manage) })
  source = body.bytes.utf8() else fail error.bad_request("a format has to be UTF-8 text")
  if request.compute(() => mistake_in(source)) is some(mistake) {
    scan.Position { line, column } = scan.position(source, mistake.offset)
    view = MistakeView { error: "bad_format", message: mistake.message, line, column }
    return http.json(422, json.encode(view))
  }

  database.write(request, caller, (state, tx) => {
    viewer = access.admit_writer(state, tx, id, :manage)
    var problem = viewer.problem
    revision = (problem.format?.revision else 0) + 1
    problem.format = Format { source, revision, has_implied_extremes: true }
    state.problems.put(id, Private(id, problem))
    rechecks.schedule_all(edit tx, id, viewer.tests(state))
    http.json_of(200, Saved { revision })
  })
}

fn mistake_in(source: Str) -> Mistake? {
  commas.refuse_unclear(source) catch mistake { return mistake }
  _ = plan.compile(source) catch mistake { return mistake }
  none
}
