import sim
import server/rules
import server/scenarios
import ./field { Field }
import ./range { Range }

const wanted = Wanted { team_id: "red", field_name: "volts", width: 8 }

test "saving a field starts a search for just the fits that have begun to wait" {
  var state = State {}, tx = saved_state.fake_tx("ann", Moment.epoch())
  var field = Field.with_samples(none, [1, 2], "old")
  field.fits[2] = :done(fit.best_fit([1, 2], 2))
  field.fits[8] = :waiting

  // The fit at 8 bits waits from the first save, and the one at 2 from the last.
  uploaded = Field.with_samples(field, [3], "new")
  for (saved, job_count) in [(field, 1), (field, 1), (uploaded, 2)] {
    save_field(edit state, edit tx, access.searcher_for("red"), "volts", saved)
    expect access.searcher_for("red").field(state, "volts") == saved
    expect Searches {}.count_for(tx, "red") == job_count
  }
}

// Saves an answer for `revision`, when the field is at the revision "new" and waits for a fit.
// Returns whether the fit is still waiting, and how many jobs were added.
fn after_saving(revision: Str) -> (Bool, Int) {
  var state = State {}, tx = saved_state.fake_tx("", Moment.epoch())
  var field = Field.with_samples(none, [1, 2], "new")
  field.fits[8] = :waiting
  state.fields.put(("red", "volts"), Private("red", field))

  save_answer(edit state, edit tx, wanted, Answer { revision, fit: fit.best_fit([1, 2], 8) })
  saved = access.searcher_for("red").field(state, "volts") else panic("the field is gone")
  (saved.is_waiting(8), Searches {}.count_for(tx, "red"))
}

test "an answer for the current history is kept" { expect after_saving("new") == (false, 0) }

test "if samples came during a search, its answer is dropped and it's run again" {
  expect after_saving("old") == (true, 1)
}

test "if the range changed during a search, its answer is dropped, even if the range has come back" {
  var state = State {}, tx = saved_state.fake_tx("", Moment.epoch())
  var field = Field.with_samples(none, [1, 2], "old")
  field.fits[8] = :waiting
  field = field.with_range(Range { low: 0, high: 9 }, "newer")
  if each(false, true) { field = field.with_range(none, "newest") }
  state.fields.put(("red", "volts"), Private("red", field))

  save_answer(edit state, edit tx, wanted, Answer { revision: "old", fit: fit.best_fit([1, 2], 8) })
  expect access.searcher_for("red").field(state, "volts") == field
  expect Searches {}.count_for(tx, "red") == 1
}

test "an answer doesn't bring back a field that was deleted during its search" {
  var state = State {}, tx = saved_state.fake_tx("", Moment.epoch())
  save_answer(edit state, edit tx, wanted, Answer { revision: "old", fit: fit.best_fit([1, 2], 8) })
  expect state.fields.size() == 0 and Searches {}.count_for(tx, "red") == 0
}

test "a team is refused another search once it has 100,000, and other teams aren't" {
  set_time_limit(120s)
  var tx = saved_state.fake_tx("ann", Moment.epoch())
  for _ in 0..99_999 { add(edit tx, wanted) }
  expect refuse_if_backlogged(tx, "red") succeeds

  add(edit tx, wanted)
  expect refuse_if_backlogged(tx, "red") fails error.Error { status: 429, .. }
  expect refuse_if_backlogged(tx, "blue") succeeds
}

// The tests below run the real jobs and work queue, with searches that only take simulated time.

// The team of each search, in the order that they began.
shared type SearchLog { teams: List<Text> = [] }

fn SearchLog.add(edit self, team_id: Str) { @teams.push(team_id) }
fn SearchLog.teams(self) -> List<Text> { @teams }

shared port Begun = SearchLog { add, teams }

// Takes 5 to 15 seconds. The first search of the team "unlucky" panics.
fn fake_search(job: Wanted) -> Answer? {
  Begun.add(job.team_id)
  begun = Begun.teams()
  if job.team_id == "unlucky" and begun.count(id => id == "unlucky") == 1 { panic("bad luck") }
  _ = tasks.sleep(5s + 1s * (begun.size * 7 % 11))
  none
}

fn with_workers(worker_count: Int, steps: concurrent fn() fails error.Error) {
  _ = tasks.race(
    () => steps(),
    () => run_jobs(worker_count),
    () => run_workers(worker_count, fake_search),
  )
}

fn ask_for_fits(team_id: Str, count: Int) {
  database.change(rules.no_caller(), (_, tx) => {
    for number in 0..count {
      add(edit tx, Wanted { team_id, field_name: "f{number}", width: 8 })
    }
  })
}

with Workers = new_queue(), turns.Lines = turns.TeamLines(), Begun = SearchLog {}

test "a newcomer waits for at most one search of each busy team"
    with scenarios, saved_state.Store = database.open() {
  set_time_limit(120s)

  // The last has more jobs under way than `max_in_line`.
  (worker_count, busy_teams) = each((1, 1), (1, 10), (2, 10), (3, 2), (3, 30), (7, 30), (7, 80))
  with_workers(worker_count, () => {
    for team in 0..busy_teams { ask_for_fits("busy{team}", 30) }

    for newcomer in ["ann", "bo", "cy"] {
      _ = tasks.sleep(17500ms)
      asked_at = Begun.teams().size
      ask_for_fits(newcomer, 1)
      while not Begun.teams().has(newcomer) { _ = tasks.sleep(10s) }

      since = Begun.teams()[asked_at..]
      ahead = since[..since.find(newcomer) else panic("it has begun")]
      expect Set.of(ahead).size == ahead.size
    }
  })
}

test "a team with no search running goes ahead of teams that have some"
    with scenarios, saved_state.Store = database.open() {
  with_workers(15, () => {
    for team in 0..4 { ask_for_fits("busy{team}", 100) }

    _ = tasks.sleep(30500ms)
    asked_at = Begun.teams().size
    ask_for_fits("ann", 1)
    _ = tasks.sleep(30s)

    // The queue gives every other turn to its oldest job.
    expect Begun.teams()[asked_at..asked_at + 2].has("ann")
  })
}

test "busy teams share the workers, and each search is run once"
    with scenarios, saved_state.Store = database.open() {
  (worker_count, teams) = (each(1, 3, 7), ["red", "green", "blue", "gold"])
  with_workers(worker_count, () => {
    for team in teams { ask_for_fits(team, 20) }

    while Begun.teams().size < 40 { _ = tasks.sleep(5s) }
    for team in teams { expect Begun.teams().count(id => id == team) >= 7 }

    _ = tasks.sleep(11m)
    for team in teams { expect Begun.teams().count(id => id == team) == 20 }
  })
}

test "a team that's alone has every worker" with scenarios, saved_state.Store = database.open() {
  worker_count = each(1, 3, 7)
  with_workers(worker_count, () => {
    ask_for_fits("red", 20)
    _ = tasks.sleep(4s)
    expect Begun.teams().size == worker_count
  })
}

test "a search that's stopped is tried again, and doesn't hold up the rest"
    with scenarios, saved_state.Store = database.open() {
  sim.allow_panics(1)
  with_workers(each(1, 3), () => {
    ask_for_fits("unlucky", 5)
    _ = tasks.sleep(2m)
    expect Begun.teams().size == 6
  })
}
