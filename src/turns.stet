// Lets each team have one search waiting in the work queue. The queue gives every other turn to its
// oldest job, so if busy teams had several there, a newcomer would wait for several of each.
import error
import tasks

const moved_up = tasks.Notify.new()

// The jobs of each team that haven't begun, oldest first. Only the first may be in the work queue.
pub type TeamLines { jobs: Map<Text, List<Text>> = Map() }

pub fn TeamLines.new() -> TeamLines { TeamLines {} }

pub locked port Lines = TeamLines { join, is_first, begin_first, leave }

// However its job ends, it leaves the line, so that it can't hold up the team's others.
pub unique type Place { team_id: Text, job_id: Text } cleanup Lines.leave(team_id, job_id)

// Waits until none of the team's older jobs is still waiting for a worker.
pub fn wait_to_be_first(team_id: Str, job_id: Str) -> Place {
  place = Lines.join(team_id, job_id)
  if not moved_up.wait_until(forever, () => Lines.is_first(team_id, job_id)) {
    fail error.unavailable("the server is stopping")
  }

  place
}

fn TeamLines.join(edit self, team_id: Str, job_id: Str) -> Place {
  @jobs.get_or_insert(team_id, []).push(job_id)
  Place { team_id, job_id }
}

fn TeamLines.is_first(self, team_id: Str, job_id: Str) -> Bool {
  @jobs.get(team_id)?.first() == job_id
}

// A worker calls this as it takes one of the team's jobs.
fn TeamLines.begin_first(edit self, team_id: Str) {
  if @jobs.get(team_id)?.first() is some(job_id) { @leave(team_id, job_id) }
}

fn TeamLines.leave(edit self, team_id: Str, job_id: Str) {
  edit line = @jobs.get(team_id) else return
  line.retain(id => id != job_id)
  if line.is_empty() { _ = @jobs.swap_remove(team_id) }
  moved_up.wake_all()
}
