// The routes for teams and their members.
import codec
import error
import json { Json }
import sha256
import server/http { Created, Reply, Request, Response, SignedIn }
import server/private_rows { Private }
import server/verbs { Verbs }
import ./access
import ./state { database, Invitation, State, Team, TeamName }

const max_members = 200  // An open invitation holds a place.
const invitation_lifetime = 168h

pub fn add_routes(edit router: http.Router<Text>) {
  router.write("POST /teams", create)
  router.read("GET /teams", list)
  router.write("DELETE /teams/:team", delete)
  router.read("GET /teams/:team/members", list_members)
  router.write("POST /teams/:team/invitations", invite)
  router.write("POST /teams/:team/members", join)
  router.write("DELETE /teams/:team/members/:member", remove_member)
}

data NewTeam is Json { name: TeamName }
pub data TeamView is Json { id: Text, name: Text }

fn create(caller: SignedIn<Text>, request: Request, new: NewTeam) -> Response {
  database.write(request, caller, (state, tx) => {
    id = tx.new_id()
    team = Team { name: new.name, creator: tx.user_id, members: [tx.user_id] }
    state.teams.insert(id, Private(id, team))
    Created(TeamView { id, name: new.name }).respond()
  })
}

pub data TeamList is Json { teams: List<TeamView> }

fn list(caller: SignedIn<Text>, request: Request) -> TeamList {
  database.read(request, state => list_reply(state, caller))
}

pub fn list_reply(state: State, caller: SignedIn<Text>) -> TeamList {
  TeamList {
    teams: state.teams_of(caller.id)
      .map(id => TeamView { id, name: access.viewer_for(state, caller, id).team(state).name }),
  }
}

fn delete(caller: SignedIn<Text>, request: Request, team: Str) -> Response {
  database.write(request, caller, (state, tx) => {
    state.remove_team(access.writer_for(state, tx, team).team_id())
    http.empty(204)
  })
}

data MemberView is Json { id: Text, name: Text }
data MemberList is Json { members: List<MemberView> }

fn list_members(caller: SignedIn<Text>, request: Request, team: Str) -> MemberList {
  ids = database.read(request, state => member_ids(state, caller, team))
  accounts = database.members()

  // An account may have been deleted since the ids were read.
  MemberList { members: ids.filter_map(id => MemberView { id, name: (try accounts.get(id)).name }) }
}

pub fn member_ids(state: State, caller: SignedIn<Text>, team: Str) -> List<Text> {
  access.viewer_for(state, caller, team).team(state).members
}

data Code is Json { code: Text }

fn Code.hash(self) -> Text { codec.hex(sha256.sha256(@code)) }

fn invite(caller: SignedIn<Text>, request: Request, team: Str) -> Response {
  database.write(request, caller, (state, tx) => {
    var row = access.writer_for(state, tx, team).team(state)
    row.invitations.retain(invitation => tx.now < invitation.expires)
    if row.members.size + row.invitations.size >= max_members {
      fail error.conflict("a team can have at most {max_members} members and invitations")
    }

    code = Code { code: codec.hex(Random.bytes(16)) }
    row.invitations.push(Invitation {
      code_hash: code.hash(),
      expires: tx.now + invitation_lifetime,
    })

    state.teams.put(team, Private(team, row))
    tx.mark_response_secret()
    Created(code).respond()
  })
}

fn join(caller: SignedIn<Text>, request: Request, team: Str, code: Code) -> Response {
  database.write(request, caller, (state, tx) => {
    if state.is_member(team, tx.user_id) { fail error.conflict("you're already in the team") }
    if not state.admit(team, code.hash(), tx) { fail error.not_found() }
    Created(TeamView { id: team, name: access.writer_for(state, tx, team).team(state).name })
      .respond()
  })
}

fn remove_member(caller: SignedIn<Text>, request: Request, team: Str, member: Str) -> Response {
  database.write(request, caller, (state, tx) => {
    row = access.writer_for(state, tx, team).team(state)
    if not row.members.has(member) { fail error.not_found() }
    if row.members.size == 1 {
      fail error.conflict("the last member can only delete the team")
    }

    state.teams.put(team, Private(team, row.without(member)))
    tx.withhold_stored_responses(member)
    http.empty(204)
  })
}
