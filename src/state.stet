// The stored data. Rows are kept in memory, and each change is synced to a log on disk before its
// response is sent. Every change has to pass the rules in state_rules.stet.
part state_rules

import server/private_rows { Private, Reader }
import server/saved_state { Tx }
import server/store
import ./encoding { Encoding, Width }
import ./field { Field, Progress }
import ./fit { Fit }
import ./numbers { Sample, sample_limit }

pub const batch_size = 4_096

pub type TeamName = Text where 1 <= it.size <= 200

// `creator` and `members` are account ids. The creator only matters to the limit on teams.
pub data Team {
  name: TeamName,
  creator: Text,
  members: List<Text>,
  invitations: List<Invitation> = [],
}

pub data Invitation { code_hash: Text, expires: Moment }

// This also withdraws every invitation, since whoever leaves may know their codes.
pub fn Team.without(self, member: Str) -> Team {
  Team { ..self, members: @members.filter(id => id != member), invitations: [] }
}

pub data TeamIndexes { creator: store.Index<Text>, member: store.Index<Text> }

pub TeamIndexes is store.Indexes<Text, Private<Team>> {
  fn add_keys(edit self, _id: Text, stored: Private<Team>) {
    claim every id: Text {
      @member.has(id) == ((old @member).has(id) or stored.read_for_index(@member).members.has(id))
    }

    @creator.add(stored.read_for_index(@creator).creator)
    for member in stored.read_for_index(@member).members { @member.add(member) }
  }
}

pub data FieldIndexes { samples_of_team: store.Index<Text> }

pub FieldIndexes is store.Indexes<(Text, Text), Private<Field>> {
  fn add_keys(edit self, key: (Text, Text), stored: Private<Field>) {
    @samples_of_team.add_amount(key.0, stored.read_for_index(@samples_of_team).sample_count)
  }
}

// Every row is private to its team, whose id begins its key. To look inside one, use access.stet.
pub type State {
  pub teams: store.Table<Text, Private<Team>, store.InMemory, TeamIndexes> = store.Table(),

  // By team and name.
  pub fields: store.Table<(Text, Text), Private<Field>, store.InMemory, FieldIndexes> =
    store.Table(),

  // The samples, by team, field name and position. Only a field's last batch may be short, so many
  // small uploads don't make more rows than one change can delete.
  pub batches: store.Table<(Text, Text, Int), Private<List<Sample>>> = store.Table(),
}

pub State is store.Tables

pub const database = saved_state.Database<State>.new()

pub fn State.is_member(self, team_id: Str, user_id: Str) -> Bool {
  // The rules and the routes both call this, so only this claim would notice a mistake in it.
  claim result
    == (@teams.row(team_id)?.read(private_rows.read_as(team_id)) is some(row)
      and row.members.has(user_id))

  stored = @teams.get(team_id) else return false
  stored.read(private_rows.read_as(team_id)) is some(team) and team.members.has(user_id)
}

// Returns the ids of a user's teams.
pub fn State.teams_of(self, user_id: Str) -> List<Text> {
  @teams.all_with_key(it => it.member, user_id).keys()
}

// Adds a member to a team, and uses up their invitation. Returns false if there's no such
// invitation, or it has expired.
pub fn State.admit(edit self, team_id: Str, code_hash: Str, tx: Tx) -> Bool {
  stored = @teams.get(team_id) else return false
  var team: Team = stored.read(private_rows.read_as(team_id)) else panic("a team owns its own row")
  at = team.invitations.find_where(it => it.code_hash == code_hash and tx.now < it.expires)
    else return false

  _ = team.invitations.remove(at)
  team.members.push(tx.user_id)
  @teams.put(team_id, Private(team_id, team))
  true
}

pub fn State.remove_team(edit self, team_id: Str) {
  State { teams: _, fields: _, batches: _ } = self  // A new table won't compile until it's listed.
  @teams.remove(team_id)
  _ = @fields.remove_range(:under(team_id))
  _ = @batches.remove_range(:under(team_id))
}

pub fn State.remove_field(edit self, team_id: Str, name: Str) {
  @fields.remove((team_id, name))
  _ = @batches.remove_range(:under((team_id, name)))
}

// Takes the user that a change is made for out of their teams. A team with nobody else is deleted.
pub fn State.leave_all_teams(edit self, tx: Tx) {
  for (team_id, stored) in @teams.all_with_key(it => it.member, tx.user_id).to_list() {
    team = stored.read(private_rows.read_as(team_id)) else panic("a team owns its own row")
    if not team.members.has(tx.user_id) { panic("the index lists a team by its members") }
    if team.members.size == 1 {
      @remove_team(team_id)
    } else {
      @teams.put(team_id, Private(team_id, team.without(tx.user_id)))
    }
  }
}
