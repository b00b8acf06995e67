// The routes by which setters choose a problem's setters and testers.
import error
import json { Json }
import server/http { Request, Response, SignedIn }
import server/verbs { Verbs }
import ./access
import ./state { database, Role }

pub fn add_routes(edit router: http.Router<Text>) {
  router.read("GET /problems/:id/staff", list)
  router.write("PUT /problems/:id/staff/:name", appoint)
  router.write("DELETE /problems/:id/staff/:name", dismiss)
}

data StaffView is Json { name: Text, role: Role }
data StaffList is Json { staff: List<StaffView> }

fn list(caller: SignedIn<Text>, request: Request, id: Str) -> StaffList {
  roles = database.read(request, state => {
    _ = access.admit(state, caller, id, :see_staff)
    state.roles.all().under(id).to_list()
  })

  members = database.members()
  staff = roles.map((((_, member_id), role)) => {
    member = members.get(member_id) else panic("an account is never removed")
    StaffView { name: member.name, role }
  })

  StaffList { staff }
}

data Appointment is Json { role: Role }

fn appoint(
  caller: SignedIn<Text>,
  request: Request,
  id: Str,
  name: Str,
  wanted: Appointment,
) -> Response {
  database.write(request, caller, (state, tx) => {
    _ = access.admit_writer(state, tx, id, :manage)
    member = error.found(tx.members.by_name(name))
    if state.role(id, member.id) == :setter and wanted.role is :tester {
      tx.withhold_stored_responses(member.id)
    }

    state.roles.put((id, member.id), wanted.role)
    http.json_of(200, StaffView { name: member.name, role: wanted.role })
  })
}

fn dismiss(caller: SignedIn<Text>, request: Request, id: Str, name: Str) -> Response {
  database.write(request, caller, (state, tx) => {
    _ = access.admit_writer(state, tx, id, :manage)
    member = error.found(tx.members.by_name(name))
    _ = error.found(state.role(id, member.id))
    state.roles.remove((id, member.id))

    // Otherwise they could read an old reply again, by repeating its idempotency key.
    tx.withhold_stored_responses(member.id)
    http.empty(204)
  })
}
