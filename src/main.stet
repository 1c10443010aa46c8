// A service that finds the scale and offset with which a telemetry field's samples best fit a bit
// width. NOTES.md has the rules that must always hold, and README.md says what checks each of them.

import cores
import settings
import system
import server/auth
import server/config
import server/http
import server/members
import server/private_rows
import server/saved_state
import ./access
import ./accounts
import ./fields
import ./fits
import ./privacy
import ./search_jobs
import ./state { database }
import ./teams
import ./turns
import ./upgrade

// Only these functions can open a team's rows.
claim never uses private_rows.read_as except [
  access.searcher_for,
  access.viewer_for,
  access.writer_for,
  state.State.admit,
  state.State.is_member,
  state.State.leave_all_teams,
  state.State.rules,
]

fn add_routes(edit router: http.Router<Text>) {
  accounts.add_routes(edit router)
  teams.add_routes(edit router)
  fields.add_routes(edit router)
  fits.add_routes(edit router)
  search_jobs.start(edit router)
  router.health("/healthz", () => true)
}

fn sign_in(request: http.SignInRequest) -> auth.SignIn<Text> {
  members.identify_caller(request, database.members())
}

// HOSTS lists the names that the server answers to, and DATA is the folder for its data.
fn main() {
  system.private_file_modes()  // so that this machine's other users can't read what it saves
  host = settings.host("HOST") else "127.0.0.1"
  port = settings.port("PORT") else 8080

  http_config = http.Config { max_body: 65_536, logged_params: ["team", "member"] }

  // Check the settings first, since opening the data may upgrade it, and that can't be undone.
  http_config.validate(host)
  with saved_state.Store = database.open(),
      search_jobs.Workers = search_jobs.new_queue(),
      turns.Lines = turns.TeamLines() {
    upgrade.replace_fits_lacking_margin()

    // Up to four cores serve requests. They share what's provided above, and each has its own
    // copy of anything that's created inside this call.
    cores.each(config.core_count(port), _ => {
      http.serve(
        host,
        port,
        http_config,
        sign_in,
        http.coded_errors,
        add_routes,
        store: database.upkeep(),
      )
    })
  }
}
