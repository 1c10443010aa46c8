// The stored data, and the rules that it follows. Rows are kept in memory, and each change is
// synced to a log on disk before its response is sent.
import server/private_rows { Private, Reader }
import server/saved_state { Tx }
import server/store
import ./encoding { Encoding }
import ./field { Field }
import ./numbers { Sample, sample_limit }

pub const max_samples_per_field = 1_000_000
pub const batch_size = 4_096

pub type TeamName = Text where 1 <= it.size <= 200

// `creator` and `members` are account ids. The creator only matters to the limit on teams.
pub data Team {
  name: TeamName,
  creator: Text,
  members: List<Text>,
  invitations: List<Invitation> = [],
}

pub data Invitation { code_hash: Text, expires: Moment }

// This also withdraws every invitation, since whoever leaves may know their codes.
pub fn Team.without(self, member: Str) -> Team {
  Team { ..self, members: @members.filter(id => id != member), invitations: [] }
}

pub data TeamIndexes { creator: store.Index<Text>, member: store.Index<Text> }

pub TeamIndexes is store.Indexes<Text, Private<Team>> {
  fn add_keys(edit self, _id: Text, stored: Private<Team>) {
    claim every id: Text {
      @member.has(id) == ((old @member).has(id) or stored.read_for_index(@member).members.has(id))
    }

    @creator.add(stored.read_for_index(@creator).creator)
    for member in stored.read_for_index(@member).members { @member.add(member) }
  }
}

pub data FieldIndexes { samples_of_team: store.Index<Text> }

pub FieldIndexes is store.Indexes<(Text, Text), Private<Field>> {
  fn add_keys(edit self, key: (Text, Text), stored: Private<Field>) {
    @samples_of_team.add_amount(key.0, stored.read_for_index(@samples_of_team).sample_count)
  }
}

// Every row is private to its team, whose id begins its key. To look inside one, use access.stet.
pub type State {
  pub teams: store.Table<Text, Private<Team>, store.InMemory, TeamIndexes> = store.Table(),

  // By team and name.
  pub fields: store.Table<(Text, Text), Private<Field>, store.InMemory, FieldIndexes> =
    store.Table(),

  // The samples, by team, field name and position. Only a field's last batch may be short, so many
  // small uploads don't make more rows than one change can delete.
  pub batches: store.Table<(Text, Text, Int), Private<List<Sample>>> = store.Table(),
}

pub State is store.Tables

pub const database = saved_state.Database<State>.new()

pub fn State.is_member(self, team_id: Str, user_id: Str) -> Bool {
  // The rules and the routes both call this, so only this claim would notice a mistake in it.
  claim result
    == (@teams.row(team_id)?.read(private_rows.read_as(team_id)) is some(row)
      and row.members.has(user_id))

  stored = @teams.get(team_id) else return false
  stored.read(private_rows.read_as(team_id)) is some(team) and team.members.has(user_id)
}

// Returns the ids of a user's teams.
pub fn State.teams_of(self, user_id: Str) -> List<Text> {
  @teams.all_with_key(it => it.member, user_id).keys()
}

// Adds a member to a team, and uses up their invitation. Returns false if there's no such
// invitation, or it has expired.
pub fn State.admit(edit self, team_id: Str, code_hash: Str, tx: Tx) -> Bool {
  stored = @teams.get(team_id) else return false
  var team: Team = stored.read(private_rows.read_as(team_id)) else panic("a team owns its own row")
  at = team.invitations.find_where(it => it.code_hash == code_hash and tx.now < it.expires)
    else return false

  _ = team.invitations.remove(at)
  team.members.push(tx.user_id)
  @teams.put(team_id, Private(team_id, team))
  true
}

pub fn State.remove_team(edit self, team_id: Str) {
  State { teams: _, fields: _, batches: _ } = self  // A new table won't compile until it's listed.
  @teams.remove(team_id)
  _ = @fields.remove_range(:under(team_id))
  _ = @batches.remove_range(:under(team_id))
}

pub fn State.remove_field(edit self, team_id: Str, name: Str) {
  @fields.remove((team_id, name))
  _ = @batches.remove_range(:under((team_id, name)))
}

// Takes a removed account out of its teams, and deletes any team that has nobody else. Call it in a
// change that's made for that member.
pub fn State.remove_member(edit self, edit tx: Tx, _member_id: Str) {
  for (team_id, stored) in @teams.all_with_key(it => it.member, tx.user_id).to_list() {
    team = stored.read(private_rows.read_as(team_id)) else panic("a team owns its own row")
    if not team.members.has(tx.user_id) { panic("the index lists a team by its members") }
    if team.members.size == 1 {
      @remove_team(team_id)
    } else {
      @teams.put(team_id, Private(team_id, team.without(tx.user_id)))
    }
  }
}

// Whether all that has changed is that `user_id` has become a member, for one invitation.
fn is_joining(before: Team, after: Team, user_id: Text) -> Bool {
  after == Team { ..before, members: before.members + [user_id], invitations: after.invitations }
    and after.invitations.size == before.invitations.size - 1
    and after.invitations.all(invitation => before.invitations.has(invitation))
}

// Whether a user may save this row under a team's id, or with none, remove one.
fn State.may_save<T>(self, team_id: Str, user_id: Str, row: Private<T>?) -> Bool {
  @is_member(team_id, user_id)
    and (if row is some(stored) { stored.owner == team_id } else { true })
}

fn only_finishes_fits(before: Field, after: Field) -> Bool {
  after == Field { ..before, fits: after.fits }
    and after.fits.size == before.fits.size
    and after.fits.all(
      (width, progress) => before.is_waiting(width) or before.fits.get(width) == progress
    )
}

fn only_withdraws_unsafe_fits(before: Field, after: Field) -> Bool {
  after == Field { ..before, fits: after.fits }
    and after.fits.size == before.fits.size
    and after.fits.all((width, progress) => {
      before.fits.get(width) == progress or (progress is :waiting and before.lacks_margin(width))
    })
}

fn State.field(self, reader: Reader, name: Str) -> Field? {
  @fields.get((reader.owner, name))?.read(reader)
}

fn extends(batch: List<Sample>?, earlier: List<Sample>?) -> Bool {
  samples = batch else return false
  start = earlier else return true
  samples.first_items(start.size) == start
}

// Whether a field's count, lowest and highest are those of its batches, of which only the last may
// be short. The batches that were already full can't have changed, so `earlier` stands for them.
fn State.describes_samples(self, reader: Reader, name: Str, earlier: Field?, field: Field) -> Bool {
  first = (earlier?.sample_count else 0) / batch_size
  var count = first * batch_size
  var low: i128 = earlier?.low else sample_limit, high: i128 = earlier?.high else -sample_limit
  for position in first..@batches.count_under((reader.owner, name)) {
    stored = @batches.get((reader.owner, name, position)) else return false
    batch = stored.read(reader) else return false
    if count != position * batch_size or batch.size > batch_size { return false }
    count += batch.size
    low = min(low, batch.min() else return false)
    high = max(high, batch.max() else return false)
  }

  field.sample_count == count and field.low == low and field.high == high
}

// Measures an encoding against a field's stored samples. Returns none if one would need clamping.
fn State.worst_error(self, reader: Reader, name: Str, encoding: Encoding) -> i128? {
  var worst: i128 = 0
  for row in @batches.all().under((reader.owner, name)) {
    batch = try row.value().read(reader)
    if batch.is_empty() { return none }
    worst = max(worst, try encoding.worst_error(batch))
  }

  worst
}

pub State is saved_state.Stored {
  keeps_members = true
  keeps_jobs = true

  // This runs after every change, whichever route or job made it. If a rule is broken, nothing is
  // saved. A rule with a message is one that a request may break, and gets 409 with that text.
  fn rules(before: State, after: State, edit tx: Tx) {
    State { teams, fields, batches } = after  // A new table won't compile until it's listed here.

    by_members = teams.all_changes(before.teams, (id, old_row, new_row) => {
      reader = private_rows.read_as(id)
      old_team = old_row?.read(reader) else return after.is_member(id, tx.user_id)
      old_team.members.has(tx.user_id)
        or (new_row?.read(reader) is some(new_team) and is_joining(old_team, new_team, tx.user_id))
    })

    kept_by_members =
      tx.keeps_rule("only its members can change a team, or someone who's invited", by_members)
    proved require kept_by_members

    own_fields = fields.all_changes(before.fields, ((team_id, _), old_row, new_row) => {
      reader = private_rows.read_as(team_id)
      before.may_save(team_id, tx.user_id, new_row)
        or (tx.user_id == ""
          and old_row?.read(reader) is some(old_field)
          and new_row?.read(reader) is some(new_field)
          and (only_finishes_fits(old_field, new_field)
            or only_withdraws_unsafe_fits(old_field, new_field)))
    })

    own_batches = batches.all_changes(before.batches, ((team_id, _, _), _, row) => {
      before.may_save(team_id, tx.user_id, row)
    })

    kept_own_rows = tx.keeps_rule(
      "only its members and its searches can change a team's fields",
      own_fields and own_batches,
    )
    proved require kept_own_rows

    // Rounding keeps samples in order, so a fit that holds these two holds all that are between.
    no_overflow = fields.all_changes(before.fields, ((team_id, _), _, row) => {
      field = row?.read(private_rows.read_as(team_id)) else return true
      field.fits.all((width, progress) => match progress {
        :waiting => true
        :done(fit) => fit.encoding.width == width
          and fit.encoding.worst_error([field.low, field.high]) is not none
      })
    })

    tx.guard_rule("a fit holds its field's lowest and highest samples", no_overflow)

    ranges_held = fields.all_changes(before.fields, ((team_id, _), _, row) => {
      field = row?.read(private_rows.read_as(team_id)) else return true
      field.fits.all((width, progress) => match progress {
        :waiting => true
        :done(fit) => fit.encoding.holds(field.extent(width))
      })
    })

    tx.guard_rule("a fit holds its field's range and margin", ranges_held)

    // A fit may hold the new range too, and yet not be the best one for it.
    fits_follow_range = fields.all_changes(before.fields, ((team_id, _), old_row, new_row) => {
      reader = private_rows.read_as(team_id)
      earlier = old_row?.read(reader) else return true
      field = new_row?.read(reader) else return true
      field.range == earlier.range or field.fits.all((_, progress) => progress is :waiting)
    })

    kept_fits_follow_range =
      tx.keeps_rule("a change of range withdraws its fits", fits_follow_range)
    proved require kept_fits_follow_range

    no_stale_fits = batches.all_changes(before.batches, ((team_id, name, _), _, _) => {
      field = fields.get((team_id, name))?.read(private_rows.read_as(team_id)) else return true
      field.fits.all((_, progress) => progress is :waiting)
    })

    kept_no_stale_fits = tx.keeps_rule("a change to a history withdraws its fits", no_stale_fits)
    proved require kept_no_stale_fits

    samples_stay = batches.all_changes(
      before.batches,
      ((team_id, name, position), old_row, new_row) => {
        reader = private_rows.read_as(team_id)
        field = after.field(reader, name) else return new_row is none
        earlier = before.field(reader, name) else return true
        field.revision != earlier.revision
          and position >= earlier.sample_count / batch_size
          and extends(new_row?.read(reader), old_row?.read(reader))
      },
    )

    tx.guard_rule("a history only grows, and then has a new revision", samples_stay)

    summaries_match = fields.all_changes(before.fields, ((team_id, name), old_row, new_row) => {
      reader = private_rows.read_as(team_id)
      field = new_row?.read(reader) else return batches.count_under((team_id, name)) == 0
      after.describes_samples(reader, name, old_row?.read(reader), field)
    })

    tx.guard_rule("a field's count, lowest and highest are those of its samples", summaries_match)

    // A search may have been given the wrong samples, or its answer saved under the wrong field.
    true_errors = fields.all_changes(before.fields, ((team_id, name), old_row, new_row) => {
      reader = private_rows.read_as(team_id)
      field = new_row?.read(reader) else return true
      earlier = old_row?.read(reader)
      field.fits.all((width, progress) => {
        :done(fit) = progress else return true
        earlier?.fits.get(width) == progress
          or (after.worst_error(reader, name, fit.encoding) == fit.worst_error
            and 2 * fit.worst_error < fit.encoding.scale)
      })
    })

    tx.guard_rule(
      "a fit's worst error is that of the stored samples, and under half a step",
      true_errors,
    )

    few_fields = fields.all_changes(
      before.fields,
      ((team_id, _), _, _) => fields.count_under(team_id) <= 1_000,
    )
    tx.guard_rule(
      "a team's fields are limited",
      few_fields,
      message: "A team can have at most 1,000 fields.",
    )

    short_histories = fields.all_changes(before.fields, ((team_id, _), _, row) => {
      (row?.read(private_rows.read_as(team_id))?.sample_count else 0) <= max_samples_per_field
        and fields.sum_by(it => it.samples_of_team, team_id) <= 20_000_000
    })

    tx.guard_rule(
      "a team's samples are limited",
      short_histories,
      message: "A field can have at most 1,000,000 samples, and a team 20,000,000.",
    )

    // Each team has its own quotas and its own turns with the workers.
    created = teams.count_by(it => it.creator, tx.user_id)
    tx.guard_rule(
      "an account has made at most 10 teams",
      created <= 10,
      message: "You can make at most 10 teams.",
    )
  }
}
