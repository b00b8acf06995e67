// A service that checks a contest's test files against each problem's input format.

import cores
import settings
import system
import server/auth
import server/config
import server/http
import server/members
import server/private_rows
import server/saved_state
import server/saved_state_disk
import ./access
import ./accounts
import ./arrivals { Arrivals }
import ./formats
import ./privacy
import ./problems
import ./rechecks
import ./reports
import ./staff
import ./state { database }
import ./submissions

// Nothing else can look inside a stored row.
claim never uses private_rows.read_as except [
  access.find_viewer,
  access.admit_writer,
  access.find_stale_test,
  access.record_recheck,
  state.State.rules,
]

fn add_routes(edit router: http.Router<Text>) {
  accounts.add_routes(edit router)
  problems.add_routes(edit router)
  staff.add_routes(edit router)
  formats.add_routes(edit router)
  submissions.add_routes(edit router)
  reports.add_routes(edit router)
  rechecks.add_workers(edit router)
  router.health("/healthz", () => true)
}

fn sign_in(request: http.SignInRequest) -> auth.SignIn<Text> {
  members.identify_caller(request, database.members())
}

// HOSTS lists the names that the server answers to, DATA is the folder for its data, and CLUB_KEY
// is what a member needs to start a problem.
fn main() {
  system.private_file_modes()  // so that this machine's other users can't read what it saves
  host = settings.host("HOST") else "127.0.0.1"
  port = settings.port("PORT") else 8080
  club = access.Club.from_settings()

  http_config = http.Config {
    max_body: 65_536,
    // A repeated upload's `only_here` may have all of a format's limits.
    max_kept_response: 4 << 20,
    logged_params: ["id"],  // The log shows each write's :id, so it mustn't be a secret.
  }

  // Check the settings first, since opening the data may upgrade it, and that can't be undone.
  http_config.validate(host)
  with saved_state.Store = saved_state_disk.open(database),
      settings.Given = settings.give(club),
      Arrivals = arrivals.Counter() {
    cores.each(config.core_count(port), _ => {
      http.serve(
        host,
        port,
        http_config,
        sign_in,
        http.coded_errors,
        add_routes,
        store: database.upkeep(),
      )
    })
  }
}
