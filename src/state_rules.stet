// The rules that every change to the stored data has to pass. `State.rules` lists them, and each
// has a function below, in the same order. A rule that's proved needs its function to be `inline`.
part of state

pub State is saved_state.Stored {
  keeps_members = true
  keeps_jobs = true

  // This runs after every change, whichever route or job made it. If a rule is broken, nothing is
  // saved. A rule with a message is one that a request may break, and gets 409 with that text.
  fn rules(before: State, after: State, edit tx: Tx) {
    // A new table won't compile until it's listed.
    State { teams: _, fields: _, batches: _ } = after

    kept_by_members = tx.keeps_rule(
      "only its members can change a team, or someone who's invited",
      may_change_teams(before, after, tx.user_id),
    )
    proved require kept_by_members

    kept_own_rows = tx.keeps_rule(
      "only its members and its searches can change a team's fields",
      may_change_fields(before, after, tx.user_id)
        and may_change_batches(before, after, tx.user_id),
    )
    proved require kept_own_rows

    tx.guard_rule("a fit is saved under its own width", widths_match(before, after))
    tx.guard_rule("a fit holds its field's range and margin", fits_hold_extents(before, after))

    kept_fits_follow_range =
      tx.keeps_rule("a change of range withdraws its fits", fits_follow_ranges(before, after))
    proved require kept_fits_follow_range

    kept_no_stale_fits = tx.keeps_rule(
      "a change to a history withdraws its fits",
      fits_follow_histories(before, after),
    )
    proved require kept_no_stale_fits

    tx.guard_rule(
      "a history only grows, and then has a new revision",
      histories_only_grow(before, after),
    )

    tx.guard_rule(
      "a field's count, lowest and highest are those of its samples",
      summaries_are_true(before, after),
    )

    tx.guard_rule(
      "a fit's worst error is that of the stored samples, and under half a step",
      errors_are_true(before, after),
    )

    tx.guard_rule(
      "a team's fields are limited",
      fields_are_within_limit(before, after),
      message: "A team can have at most 1,000 fields.",
    )

    tx.guard_rule(
      "a team's samples are limited",
      samples_are_within_limits(before, after),
      message: "A field can have at most 1,000,000 samples, and a team 20,000,000.",
    )

    tx.guard_rule(
      "an account has made at most 10 teams",
      teams_are_within_limit(after, tx.user_id),
      message: "You can make at most 10 teams.",
    )
  }
}

// A message has to be written out, so those above repeat these numbers.
const max_fields_per_team = 1_000
pub const max_samples_per_field = 1_000_000
const max_samples_per_team = 20_000_000
const max_teams_per_creator = 10

// Whether `rule(reader, name, earlier, field)` holds for each field that was added, edited or
// removed. `earlier` is none for a new field, and `field` is none for a removed one.
inline fn all_field_changes(
  before: State,
  after: State,
  rule: fn(Reader, Str, read Field?, read Field?) -> Bool,
) -> Bool {
  after.fields.all_changes(before.fields, ((team_id, name), old_row, new_row) => {
    reader = private_rows.read_as(team_id)
    rule(reader, name, old_row?.read(reader), new_row?.read(reader))
  })
}

// Whether `rule(field, width, fit)` holds for each finished fit of a field that was added or
// edited.
fn all_saved_fits(before: State, after: State, rule: fn(Field, Width, Fit) -> Bool) -> Bool {
  all_field_changes(before, after, (_, _, _, saved) => {
    field = saved else return true
    field.fits.all((width, progress) => {
      :done(fit) = progress else return true
      rule(field, width, fit)
    })
  })
}

fn State.field(self, reader: Reader, name: Str) -> Field? {
  @fields.get((reader.owner, name))?.read(reader)
}

inline fn may_change_teams(before: State, after: State, user_id: Text) -> Bool {
  after.teams.all_changes(before.teams, (id, old_row, new_row) => {
    reader = private_rows.read_as(id)
    old_team = old_row?.read(reader) else return after.is_member(id, user_id)
    old_team.members.has(user_id)
      or (new_row?.read(reader) is some(new_team) and is_joining(old_team, new_team, user_id))
  })
}

// Whether all that has changed is that `user_id` has become a member, for one invitation.
fn is_joining(before: Team, after: Team, user_id: Text) -> Bool {
  after == Team { ..before, members: before.members + [user_id], invitations: after.invitations }
    and after.invitations.size == before.invitations.size - 1
    and after.invitations.all(invitation => before.invitations.has(invitation))
}

// The server's own changes have no user. A search may only finish fits, and upgrade.stet may only
// withdraw those that lack the margin.
inline fn may_change_fields(before: State, after: State, user_id: Str) -> Bool {
  after.fields.all_changes(before.fields, ((team_id, _), old_row, new_row) => {
    reader = private_rows.read_as(team_id)
    before.may_save(team_id, user_id, new_row)
      or (user_id == ""
        and old_row?.read(reader) is some(earlier)
        and new_row?.read(reader) is some(field)
        and (only_finishes_fits(earlier, field)
          or only_withdraws_fits_lacking_margin(earlier, field)))
  })
}

inline fn may_change_batches(before: State, after: State, user_id: Str) -> Bool {
  after.batches.all_changes(before.batches, ((team_id, _, _), _, row) => {
    before.may_save(team_id, user_id, row)
  })
}

// Whether a user may save this row under a team's id, or with none, remove one.
fn State.may_save<T>(self, team_id: Str, user_id: Str, row: Private<T>?) -> Bool {
  @is_member(team_id, user_id)
    and (if row is some(stored) { stored.owner == team_id } else { true })
}

fn only_finishes_fits(earlier: Field, field: Field) -> Bool {
  only_changes_fits(earlier, field, (width, _) => earlier.is_waiting(width))
}

pub fn only_withdraws_fits_lacking_margin(earlier: Field, field: Field) -> Bool {
  only_changes_fits(earlier, field, (width, progress) => {
    progress is :waiting
      and earlier.fits.get(width) is some(:done(fit))
      and not fit.encoding.holds(earlier.extent(width))
  })
}

// Whether a field is as it was, apart from the progress of fits for which `may_become` is true.
inline fn only_changes_fits(
  earlier: Field,
  field: Field,
  may_become: fn(Width, Progress) -> Bool,
) -> Bool {
  field == Field { ..earlier, fits: field.fits }
    and field.fits.size == earlier.fits.size
    and field.fits.all((width, progress) => {
      earlier.fits.get(width) == progress or may_become(width, progress)
    })
}

fn widths_match(before: State, after: State) -> Bool {
  all_saved_fits(before, after, (_, width, fit) => fit.encoding.width == width)
}

// The extent includes the field's lowest and highest samples, and so all that are between.
fn fits_hold_extents(before: State, after: State) -> Bool {
  all_saved_fits(before, after, (field, width, fit) => fit.encoding.holds(field.extent(width)))
}

// A fit may hold the new range too, and yet not be the best one for it.
inline fn fits_follow_ranges(before: State, after: State) -> Bool {
  all_field_changes(before, after, (_, _, old_field, new_field) => {
    earlier = old_field else return true
    field = new_field else return true
    field.range == earlier.range or field.fits.all((_, progress) => progress is :waiting)
  })
}

inline fn fits_follow_histories(before: State, after: State) -> Bool {
  after.batches.all_changes(before.batches, ((team_id, name, _), _, _) => {
    field = after.field(private_rows.read_as(team_id), name) else return true
    field.fits.all((_, progress) => progress is :waiting)
  })
}

fn histories_only_grow(before: State, after: State) -> Bool {
  after.batches.all_changes(before.batches, ((team_id, name, position), old_row, new_row) => {
    reader = private_rows.read_as(team_id)
    field = after.field(reader, name) else return new_row is none
    earlier = before.field(reader, name) else return true
    field.revision != earlier.revision
      and position >= earlier.sample_count / batch_size
      and extends(new_row?.read(reader), old_row?.read(reader))
  })
}

fn extends(batch: List<Sample>?, earlier: List<Sample>?) -> Bool {
  samples = batch else return false
  start = earlier else return true
  samples.first_items(start.size) == start
}

fn summaries_are_true(before: State, after: State) -> Bool {
  all_field_changes(before, after, (reader, name, earlier, saved) => {
    field = saved else return after.batches.count_under((reader.owner, name)) == 0
    after.describes_samples(reader, name, earlier, field)
  })
}

// Whether a field's count, lowest and highest are those of its batches, of which only the last may
// be short. The batches that were already full can't have changed, so `earlier` stands for them.
fn State.describes_samples(self, reader: Reader, name: Str, earlier: Field?, field: Field) -> Bool {
  first = (earlier?.sample_count else 0) / batch_size
  var count = first * batch_size
  var low: i128 = earlier?.low else sample_limit, high: i128 = earlier?.high else -sample_limit
  for position in first..@batches.count_under((reader.owner, name)) {
    stored = @batches.get((reader.owner, name, position)) else return false
    batch = stored.read(reader) else return false
    if count != position * batch_size or batch.size > batch_size { return false }
    count += batch.size
    low = min(low, batch.min() else return false)
    high = max(high, batch.max() else return false)
  }

  field.sample_count == count and field.low == low and field.high == high
}

// A search may have been given the wrong samples, or its answer saved under the wrong field.
fn errors_are_true(before: State, after: State) -> Bool {
  all_field_changes(before, after, (reader, name, earlier, saved) => {
    field = saved else return true
    field.fits.all((width, progress) => {
      :done(fit) = progress else return true
      earlier?.fits.get(width) == progress
        or (after.worst_error(reader, name, fit.encoding) == fit.worst_error
          and 2 * fit.worst_error < fit.encoding.scale)
    })
  })
}

// Measures an encoding against a field's stored samples. Returns none if one would need clamping.
fn State.worst_error(self, reader: Reader, name: Str, encoding: Encoding) -> i128? {
  var worst: i128 = 0
  for row in @batches.all().under((reader.owner, name)) {
    batch = try row.value().read(reader)
    if batch.is_empty() { return none }
    worst = max(worst, try encoding.worst_error(batch))
  }

  worst
}

fn fields_are_within_limit(before: State, after: State) -> Bool {
  all_field_changes(before, after, (reader, _, _, _) => {
    after.fields.count_under(reader.owner) <= max_fields_per_team
  })
}

fn samples_are_within_limits(before: State, after: State) -> Bool {
  all_field_changes(before, after, (reader, _, _, field) => {
    (field?.sample_count else 0) <= max_samples_per_field
      and after.fields.sum_by(it => it.samples_of_team, reader.owner) <= max_samples_per_team
  })
}

// Each team has its own quotas and its own turns with the workers.
fn teams_are_within_limit(after: State, user_id: Str) -> Bool {
  after.teams.count_by(it => it.creator, user_id) <= max_teams_per_creator
}
