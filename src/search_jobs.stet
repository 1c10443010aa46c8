// Runs the searches in the background. Each is a saved job, so that it outlives a restart. A job
// waits in the work queue, where teams take turns with a fixed number of workers.
import cores
import error
import fnv
import json { Json }
import runtime
import tasks
import server/http
import server/jobs
import server/private_rows { Private }
import server/saved_state { Tx }
import server/store
import server/work_queue
import ./access { Viewer }
import ./encoding { Width }
import ./fit { Fit }
import ./state { database, State }
import ./turns
import ./field { Field }

pub data Wanted { team_id: Text, field_name: Text, width: Width }
pub Wanted is Json { is_saved = true }

// A fit, and the revision of the field that it's for.
pub data Answer { revision: Text, fit: Fit }

data Searches {}

Searches is jobs.Queue {
  name = "searches"
  Value = Wanted
}

// An answer is none if the fit is no longer waiting.
pub locked port Workers = work_queue.Queue<Wanted, Answer?>

// How many jobs may be in the work queue at once. The others wait their turn in the store.
const max_in_line = 512

pub fn new_queue() -> work_queue.Queue<Wanted, Answer?> { work_queue.new(max_in_line, reserve: 0) }

pub fn start(edit router: http.Router<Text>) {
  worker_count = max(cores.count() - 1, 1)  // The other core is left for requests.
  router.background(() => run_workers(worker_count, search))
  router.background(() => run_jobs(worker_count))
}

fn run_workers(worker_count: Int, work: concurrent fn(Wanted) -> Answer? fails error.Error) {
  tasks.each_index(worker_count, _ => work_queue.worker(Workers, wanted => {
    turns.Lines.begin_first(wanted.team_id)
    work(wanted)
  }))
}

fn run_jobs(worker_count: Int) {
  Searches {}.run(database, :exact, wait_for_worker, save_answer, jobs.Options {
    give_up: :not_ever,
    max_concurrent: max_in_line,
    max_concurrent_per_owner: worker_count,
    try_timeout: forever,
  })
}

// Every field is saved here, so that no fit is left waiting without a search.
pub fn save_field(edit state: State, edit tx: Tx, viewer: Viewer, name: Str, field: Field) {
  team_id = viewer.team_id()
  add_searches(edit tx, team_id, name, viewer.field(state, name), field)
  state.fields.put((team_id, name), Private(team_id, field))
}

// Starts a search for each fit that has begun to wait. One that was already waiting has a job,
// which will see the change.
fn add_searches(edit tx: Tx, team_id: Str, name: Str, earlier: Field?, field: Field) {
  for width, progress in field.fits {
    if progress is :waiting and earlier?.is_waiting(width) != true {
      add(edit tx, Wanted { team_id, field_name: name, width })
    }
  }
}

fn add(edit tx: Tx, wanted: Wanted) { Searches {}.add(edit tx, wanted.team_id, wanted) }

// A deleted fit leaves its job behind until its turn, so a team can have more jobs than fits.
pub fn refuse_if_backlogged(tx: Tx, team_id: Str) {
  if Searches {}.count_for(tx, team_id) >= 100_000 {
    fail error.new(429, "the team has too many searches waiting")
  }
}

fn wait_for_worker(job: jobs.Job<Wanted>) -> Answer? {
  // The queue knows a tenant by a number, which mustn't be 0.
  runtime.set_tenant(Int(fnv.hash_64(job.value.team_id) >> 2) + 1)
  _place = turns.wait_to_be_first(job.value.team_id, job.idempotency_key)
  work_queue.call(Workers, job.value)
}

fn search(wanted: Wanted) -> Answer? {
  (revision, range, samples) = try store.read_state(database.state(), state => {
    viewer = access.searcher_for(wanted.team_id)
    field = try viewer.field(state, wanted.field_name)
    if not field.is_waiting(wanted.width) { return none }
    (field.revision, field.range, Frozen.of(viewer.samples(state, wanted.field_name, field)))
  })

  found = cores.compute(() => fit.best_fit(samples, wanted.width, range))
    else fail error.unavailable("the server is stopping")

  Answer { revision, fit: found }
}

fn save_answer(edit state: State, edit tx: Tx, wanted: Wanted, answer: Answer?) {
  Answer { revision, fit: found } = answer else return
  viewer = access.searcher_for(wanted.team_id)
  var field = viewer.field(state, wanted.field_name) else return
  field.record(revision, found)

  // If the samples or the range changed during the search, its answer is of no use.
  if field.is_waiting(wanted.width) { return add(edit tx, wanted) }
  save_field(edit state, edit tx, viewer, wanted.field_name, field)
}
