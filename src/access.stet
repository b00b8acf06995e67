// Who may do what. Handlers look inside rows only through these functions, and don't test the
// caller themselves.
import error
import server/http
import server/private_rows { Reader }
import ./state { Problem, Role, State }

// Someone who may see a problem.
pub check Viewer { reader: Reader, pub readonly role: Role, pub readonly problem: Problem }

// Returns none if there's no such problem, or the caller may not know of it.
pub fn find_viewer(state: State, caller: http.SignedIn<Text>, id: Str) -> Viewer? {
  claim if result is some(found) {
    found.reader.owner == id and some(found.role) == state.role(id, caller.id)
  }

  reader = private_rows.read_as(id)
  stored = try state.problems.get(id)
  problem = try stored.read(reader)
  Viewer { reader, role: try state.role(id, caller.id), problem }
}

pub type Action = see_problem | see_staff | manage

table may(role: Role, action: Action) -> Bool {
  :setter | _                          => true
  :tester | :see_problem or :see_staff => true
  _       | _                          => false
}

// A problem that the caller may not know of gets 404, as if it didn't exist.
pub fn admit(state: State, caller: http.SignedIn<Text>, id: Str, action: Action) -> Viewer {
  viewer = error.found(find_viewer(state, caller, id))
  if not may(viewer.role, action) { fail error.forbidden(code: "not_allowed") }
  viewer
}
