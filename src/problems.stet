// The routes for problems.
import json { Json }
import server/http { Created, Reply, Request, Response, SignedIn }
import server/private_rows { Private }
import server/verbs { Verbs }
import ./state { database, Problem, Title }

pub fn add_routes(edit router: http.Router<Text>) { router.write("POST /problems", create) }

data ProblemView is Json { id: Text, title: Text }

data NewProblem is Json { title: Title }

fn create(caller: SignedIn<Text>, request: Request, new: NewProblem) -> Response {
  database.write(request, caller, (state, tx) => {
    id = tx.new_id()
    state.problems.insert(id, Private(id, Problem { title: new.title, creator: tx.user_id }))
    Created(ProblemView { id, title: new.title }).respond()
  })
}
