// Signing up, logging in and leaving.
import server/account
import server/http { Anyone, NoLimit, Request, Response, SignedIn }
import server/members
import server/saved_state { Tx }
import server/verbs { Verbs }
import ./state { database, State }

pub fn add_routes(edit router: http.Router<Text>) {
  router.write("POST /logout", log_out)

  // These hash a password, so they get a longer time limit.
  router.with(members.slow, group => {
    group.write("POST /join", join)
    group.write("POST /login", log_in)
    group.write("DELETE /me", leave)
  })

  // This forgets a removed account's stored replies, and finishes what an earlier release began.
  members.on_removed(edit router, database, finish_leaving)
}

// The library makes this change for the account that was removed.
fn finish_leaving(edit state: State, edit tx: Tx, account_id: Str) {
  if tx.user_id != account_id { panic("a cleanup is made for the removed account") }
  state.leave_all_teams(tx)
}

// server/members limits the rate of these two itself.
fn join(_: Anyone<NoLimit>, request: Request) -> Response {
  members.sign_up_by_name(request, database)
}

fn log_in(_: Anyone<NoLimit>, request: Request) -> Response {
  members.log_in_by_name(request, database)
}

fn log_out(caller: SignedIn<Text>, request: Request) -> Response {
  members.log_out(request, caller, database)
}

// Ten minutes after logging in, a member has to send their password to do this. The account leaves
// its teams in the same change, so that no later call finds it there.
fn leave(caller: SignedIn<Text>, request: Request) -> Response {
  password = account.password_if_sent(request)
  members.confirm_caller(request, caller, password, database, grace: 600s)
  database.write(request, caller, (state, tx) => {
    state.leave_all_teams(tx)
    members.remove_account(edit tx, caller.id, members.as_self(), database)
    http.empty(204)
  })
}
