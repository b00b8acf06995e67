// Checks stored tests again when their problem's format changes. Each recheck is a job that's saved
// in the same change as the format, so a crash can't lose one.
import cores
import error
import json { Json }
import tasks
import server/http
import server/jobs
import server/saved_state { Tx }
import server/store
import ./access
import ./state { database, State }
import ./test_file { Checked }

data Recheck { problem: Text, name: Text }
Recheck is Json { is_saved = true }

data Rechecks {}

Rechecks is jobs.Queue {
  name = "rechecks"
  Value = Recheck
}

pub fn add_worker(edit router: http.Router<Text>) {
  router.background(() => {
    options = jobs.Options {
      give_up: :not_ever,
      max_concurrent: 2,
      try_timeout: 10m,
      limits: tasks.Limits { cpu: :total(2m) },
    }

    Rechecks {}.run(database, :exact, check_again, save, options)
  })
}

pub fn schedule(edit tx: Tx, problem: Str, name: Str) {
  Rechecks {}.add(edit tx, problem, Recheck { problem, name })
}

// The new jobs take the place of any that an earlier format left waiting.
pub fn schedule_all(state: State, edit tx: Tx, problem: Str) {
  Rechecks {}.remove_for(edit tx, problem)
  for (_, name) in state.tests.all().under(problem).keys() { schedule(edit tx, problem, name) }
}

pub fn count_waiting(tx: Tx, problem: Str) -> Int { Rechecks {}.count_for(tx, problem) }

data Finding { upload: Text, checked: Checked }

fn check_again(job: jobs.Job<Recheck>) -> Finding? {
  Recheck { problem, name } = job.value
  stale =
    try store.read_state(database.state(), state => access.find_stale_test(state, problem, name))
  checked = cores.compute(() => stale.format.check_file(stale.input))
    else fail error.unavailable("the recheck was interrupted")

  Finding { upload: stale.upload, checked }
}

fn save(edit state: State, edit _tx: Tx, recheck: Recheck, finding: Finding?) {
  if finding is some(found) {
    access.record_recheck(edit state, recheck.problem, recheck.name, found.upload, found.checked)
  }
}
