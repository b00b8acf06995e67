// The routes for problems.
import error
import json { Json }
import settings
import server/http { Created, Reply, Request, Response, SignedIn }
import server/private_rows { Private }
import server/verbs { Verbs }
import ./access { Club, Viewer }
import ./state { database, Problem, Role, Title }

pub fn add_routes(edit router: http.Router<Text>) {
  router.write("POST /problems", create)
  router.read("GET /problems", list)
  router.read("GET /published", list_published)
  router.read("GET /problems/:id", show)
  router.write("PATCH /problems/:id", change)
  router.write("DELETE /problems/:id", delete)
}

data ProblemView is Json { id: Text, title: Text, is_published: Bool, role: Role?, revision: Int? }

fn view_of(id: Str, viewer: Viewer) -> ProblemView {
  ProblemView {
    id,
    title: viewer.problem.title,
    is_published: viewer.problem.is_published,
    role: viewer.role,
    revision: viewer.problem.format?.revision,
  }
}

// A club with no key ignores `club_key`, so it may be any JSON.
data NewProblem is Json { title: Title, club_key: json.Tree? }

fn create(caller: SignedIn<Text>, request: Request, new: NewProblem) -> Response {
  settings.Given<Club>.get().permit_starting(new.club_key?.as_text())
  database.write(request, caller, (state, tx) => {
    id = tx.new_id()
    state.problems.insert(id, Private(id, Problem { title: new.title, creator: tx.user_id }))
    state.roles.insert((id, tx.user_id), :setter)
    Created(view_of(id, access.admit_writer(state, tx, id, :see_problem))).respond()
  })
}

type PageSize = Int where 1 <= it <= 200
data Wanted is http.Query { from: Text = "", limit: PageSize = 50 }
data ProblemPage is Json { problems: List<ProblemView>, next: Text? }

// Lists the problems that the caller works on, newest first.
fn list(caller: SignedIn<Text>, request: Request, wanted: Wanted) -> ProblemPage {
  database.read(request, state => {
    rows = state.roles.all_with_key(it => it.member, caller.id).reversed()
    page = rows.page(wanted.from, wanted.limit, ((id, _), _) => {
      view_of(id, try access.find_viewer(state, caller, id))
    })

    ProblemPage { problems: page.items, next: page.next }
  })
}

fn list_published(caller: SignedIn<Text>, request: Request, wanted: Wanted) -> ProblemPage {
  database.read(request, state => {
    rows = state.problems.all_by(it => it.published).reversed()
    page = rows.page(wanted.from, wanted.limit, (id, _) => {
      view_of(id, try access.find_viewer(state, caller, id))
    })

    ProblemPage { problems: page.items, next: page.next }
  })
}

fn show(caller: SignedIn<Text>, request: Request, id: Str) -> ProblemView {
  database.read(request, state => view_of(id, access.admit(state, caller, id, :see_problem)))
}

data Changes is Json { title: Title?, is_published: Bool? }

fn change(caller: SignedIn<Text>, request: Request, id: Str, changes: Changes) -> Response {
  database.write(request, caller, (state, tx) => {
    var problem = access.admit_writer(state, tx, id, :manage).problem
    if changes.title is some(title) { problem.title = title }
    if changes.is_published is some(is_published) { problem.is_published = is_published }
    state.problems.put(id, Private(id, problem))
    http.json_of(200, view_of(id, access.admit_writer(state, tx, id, :see_problem)))
  })
}

fn delete(caller: SignedIn<Text>, request: Request, id: Str) -> Response {
  database.write(request, caller, (state, tx) => {
    _ = access.admit_writer(state, tx, id, :manage)
    if state.tests.count_under(id) > 0 {
      fail error.conflict("delete the problem's tests first", code: "has_tests")
    }

    state.problems.remove(id)
    _ = state.roles.remove_range(:under(id))
    http.empty(204)
  })
}
