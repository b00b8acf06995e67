// Checks stored tests again when their problem's format changes. Each recheck is a job that's saved
// in the same change as the format, so a crash can't lose one.
import cores
import error
import json { Json }
import tasks
import server/http
import server/jobs
import server/saved_state { Tx }
import server/store
import ./access
import ./state { database, State }
import ./test_file { Checked, TestFile }

data Recheck { problem: Text, name: Text }
Recheck is Json { is_saved = true }

data Rechecks {}

Rechecks is jobs.Queue {
  name = "rechecks"
  Value = Recheck
}

// Contestants can see how long a sample is pending, so it mustn't wait behind hidden tests.
data SampleRechecks {}

SampleRechecks is jobs.Queue {
  name = "sample_rechecks"
  Value = Recheck
}

pub fn add_workers(edit router: http.Router<Text>) {
  router.background(() => Rechecks {}.run(database, :exact, check_again, save, options()))
  router.background(() => SampleRechecks {}.run(database, :exact, check_again, save, options()))
}

fn options() -> jobs.Options {
  jobs.Options {
    give_up: :not_ever,
    max_concurrent: 2,
    try_timeout: 10m,
    limits: tasks.Limits { cpu: :total(2m) },
  }
}

pub fn schedule(edit tx: Tx, problem: Str, name: Str, is_hidden: Bool) {
  if is_hidden {
    Rechecks {}.add(edit tx, problem, Recheck { problem, name })
  } else {
    SampleRechecks {}.add(edit tx, problem, Recheck { problem, name })
  }
}

// The new jobs take the place of any that an earlier format left waiting.
pub fn schedule_all(edit tx: Tx, problem: Str, tests: [(Text, TestFile)]) {
  Rechecks {}.remove_for(edit tx, problem)
  SampleRechecks {}.remove_for(edit tx, problem)
  for (name, file) in tests { schedule(edit tx, problem, name, file.is_hidden) }
}

pub fn count_waiting(tx: Tx, problem: Str) -> Int {
  Rechecks {}.count_for(tx, problem) + SampleRechecks {}.count_for(tx, problem)
}

data Finding { upload: Text, checked: Checked }

fn check_again(job: jobs.Job<Recheck>) -> Finding? {
  Recheck { problem, name } = job.value
  stale =
    try store.read_state(database.state(), state => access.find_stale_test(state, problem, name))
  checked = cores.compute(() => stale.format.check_file(stale.input))
    else fail error.unavailable("the recheck was interrupted")

  Finding { upload: stale.upload, checked }
}

fn save(edit state: State, edit _tx: Tx, recheck: Recheck, finding: Finding?) {
  if finding is some(found) {
    access.record_recheck(edit state, recheck.problem, recheck.name, found.upload, found.checked)
  }
}
