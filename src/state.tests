// These tests break each rule in `State.rules` on purpose. The routes never do, so nothing else
// would notice if a rule were weakened or removed.
import ./encoding { Scale }
import ./range { Range }
import ./upgrade

fn put_team(edit state: State, id: Str, members: [Text]) {
  state.teams.put(id, Private(id, Team { name: id, creator: members[0], members }))
}

// Saves a history in full batches, with a field that describes it.
fn put_field(edit state: State, team_id: Str, name: Str, samples: [Sample]) {
  state.fields.put(
    (team_id, name),
    Private(team_id, Field.with_samples(none, samples, "{samples.size}")),
  )
  for position, batch in samples.chunks(batch_size).list() {
    state.batches.put((team_id, name, position), Private(team_id, copy batch))
  }
}

fn change_volts(edit state: State, change: fn(edit Field)) {
  var field = state.field(private_rows.read_as("red"), "volts") else panic("there's such a field")
  change(edit field)
  state.fields.put(("red", "volts"), Private("red", field))
}

// Returns the first rule that `user_id` would break by this edit, starting from a State in which
// Ann is alone in the team "red", which has the field "volts" with this history.
fn broken_rule(user_id: Str, history: [Sample], make_edit: fn(edit State)) -> Text? {
  var before = State {}
  put_team(edit before, "red", ["ann"])
  put_field(edit before, "red", "volts", history)
  var after = copy before, tx = saved_state.fake_tx(user_id, Moment.epoch())
  make_edit(edit after)
  saved_state.run_rules(before, after, edit tx)
  tx.broken_rule.map(rule => "{rule.text()}")
}

fn is_allowed(user_id: Str, make_edit: fn(edit State)) -> Bool {
  broken_rule(user_id, [0], make_edit) is none
}

// Naming the rule keeps a test from passing because some other rule is broken too.
fn breaks(rule: Str, user_id: Str, make_edit: fn(edit State)) -> Bool {
  broken_rule(user_id, [0], make_edit) == rule
}

test "only its members can change a team" {
  rule = "only its members can change a team, or someone who's invited"
  expect is_allowed("ann", state => state.remove_team("red"))
  expect breaks(rule, "bo", state => state.remove_team("red"))
  expect breaks(rule, "bo", state => put_team(edit state, "red", ["ann", "bo"]))
  expect breaks(rule, "bo", state => put_team(edit state, "blue", ["ann"]))
}

test "an outsider can only join, and only by using up an invitation" {
  invitation = Invitation { code_hash: "", expires: Moment.epoch() }
  team = Team { name: "red", creator: "ann", members: ["ann"], invitations: [invitation] }
  joined = Team { ..team, members: ["ann", "bo"], invitations: [] }
  expect is_joining(team, joined, "bo")
  expect not is_joining(team, joined, "cy")
  expect not is_joining(team, Team { ..joined, invitations: [invitation] }, "bo")
  expect not is_joining(team, Team { ..joined, name: "mine" }, "bo")
}

const own_fields = "only its members and its searches can change a team's fields"

test "only its members can change a team's fields" {
  expect is_allowed("ann", state => state.remove_field("red", "volts"))
  expect breaks(own_fields, "bo", state => state.fields.remove(("red", "volts")))
  expect breaks(own_fields, "bo", state => state.batches.remove(("red", "volts", 0)))
  expect breaks(own_fields, "ann", state => {
    state.batches.put(("red", "volts", 0), Private("blue", [0]))
  })
}

test "a search can only finish a fit that's waiting" {
  before = Field {
    revision: "a",
    sample_count: 1,
    low: 0,
    high: 0,
    fits: Map.of_pairs([(Width(8), Progress.waiting)]),
  }

  var after = copy before
  after.record("a", fit.best_fit([0], 8))
  expect only_finishes_fits(before, after)
  expect not only_finishes_fits(after, before)
  expect not only_finishes_fits(before, Field { ..after, high: 1 })
  expect not only_finishes_fits(before, Field { ..after, range: Range { low: 0, high: 1 } })
  expect not only_finishes_fits(before, Field { ..after, fits: Map() })
  expect breaks(own_fields, "", state => state.fields.remove(("red", "volts")))
}

test "an upgrade can only withdraw a fit that lacks the margin" {
  samples: List<Sample> = [0, numbers.one]
  tight = Fit {
    encoding: Encoding { width: 1, scale: numbers.one, offset: 1 - numbers.one / 2 },
    worst_error: numbers.one / 2 - 1,
    lower_bound: 0,
  }

  var before = Field.with_samples(none, samples, "a")
  before.fits[1] = :done(tight)
  before.fits[2] = :done(fit.best_fit(samples, 2))

  after = upgrade.withdraw_fits_lacking_margin(before)
  expect after.is_waiting(1) and only_withdraws_fits_lacking_margin(before, after)
  expect not only_withdraws_fits_lacking_margin(before, Field { ..after, high: 1 })
  expect not only_withdraws_fits_lacking_margin(before, Field { ..after, fits: Map() })
  var changed = copy after
  changed.fits[1] = :done(fit.best_fit(samples, 1))
  expect not only_withdraws_fits_lacking_margin(before, changed)
  changed = after
  changed.fits[2] = :waiting
  expect not only_withdraws_fits_lacking_margin(before, changed)
}

// Gives "volts" a one-bit fit for the samples 0 and 1.
fn put_fit(edit state: State, width: Width = 1) {
  change_volts(edit state, field => field.fits[width] = :done(fit.best_fit([0, 1], 1)))
}

test "a fit is saved under its own width" {
  expect broken_rule("ann", [0, 1], state => put_fit(edit state, width: 2))
    == "a fit is saved under its own width"
}

const holds_extent = "a fit holds its field's range and margin"

test "a fit holds its field's lowest and highest samples" {
  expect broken_rule("ann", [0, 1], state => put_fit(edit state)) is none
  expect broken_rule("ann", [0, each(-1, 2)], state => put_fit(edit state)) == holds_extent
}

test "a change to a history withdraws its fits" {
  expect breaks("a change to a history withdraws its fits", "ann", state => {
    put_field(edit state, "red", "volts", [0, 1])
    put_fit(edit state)
  })
}

// Returns the rule that's broken by giving "volts" this range, and a fit with the steps 0 and 1.
fn saving_range(low: Sample, high: Sample) -> Text? {
  broken_rule("ann", [0, 1], state => {
    change_volts(edit state, field => field = field.with_range(Range { low, high }, "new"))
    put_fit(edit state)
  })
}

test "a fit holds its field's range" {
  expect saving_range(each(-1, 0), 2) == holds_extent
  expect saving_range(-1, 1) == holds_extent
}

test "a change of range withdraws its fits, even those that hold it" {
  expect saving_range(0, 1) == "a change of range withdraws its fits"
}

fn count_up(size: Size) -> List<Sample> { List.filled_by(size, at => Sample(at)) }

const true_error = "a fit's worst error is that of the stored samples, and under half a step"

// Returns the rule that's broken by saving a two-bit fit with the offset 0.
fn saving_fit(history: [Sample], scale: Scale, worst_error: i128) -> Text? {
  found = Fit { encoding: Encoding { width: 2, scale, offset: 0 }, worst_error, lower_bound: 0 }
  broken_rule(
    "ann",
    history,
    state => change_volts(edit state, field => field.fits[2] = :done(found)),
  )
}

test "a fit's worst error is that of the farthest sample, whichever batch it's in" {
  var history = List.filled(2 * batch_size + 2, Sample(30))
  history[0] = 0
  history[each(1, batch_size, 2 * batch_size + 1)] = 13
  expect saving_fit(history, scale: 10, worst_error: 3) is none
  expect saving_fit(history, scale: 10, worst_error: each(0, 2, 4)) == true_error
}

test "a fit holds the margin, though its field has no range" {
  (scale, half) = (2_000_001, 1_000_000)
  expect saving_fit([3 - half, 3 * half], scale, worst_error: half - 1) is none
  expect saving_fit([2 - half, 3 * half], scale, worst_error: half - 1) == holds_extent
}

test "a fit can't leave a sample halfway between two steps" {
  expect saving_fit([0, 5, 22], scale: 11, worst_error: 5) is none
  expect saving_fit([0, 5, 20], scale: 10, worst_error: 5) == true_error
}

test "a history may grow by any amount" {
  size = each(1, batch_size - 1, batch_size, batch_size + 1)
  longer = count_up(size + each(1, 2, batch_size))
  expect broken_rule("ann", count_up(size), state => put_field(edit state, "red", "volts", longer))
    is none
}

test "a stored sample can't be changed, lost or left without its field" {
  rule = "a history only grows, and then has a new revision"
  expect breaks(rule, "ann", state => put_field(edit state, "red", "volts", [1, 0]))
  expect breaks(rule, "ann", state => state.batches.put(("red", "volts", 0), Private("red", [
    0, 0,
  ])))
  expect breaks(rule, "ann", state => state.batches.put(("red", "amps", 0), Private("red", [0])))
  expect breaks(rule, "ann", state => {
    change_volts(edit state, field => field.revision = "new")
    state.batches.remove(("red", "volts", 0))
  })

  expect rule == broken_rule("ann", count_up(batch_size + 1), state => {
    put_field(edit state, "red", "volts", count_up(batch_size + 2))
    state.batches.put(("red", "volts", 0), Private("red", count_up(batch_size) + [-1]))
  })
}

const true_summary = "a field's count, lowest and highest are those of its samples"

test "a field can't misstate its samples" {
  (name, error) = (each("volts", "amps"), each(-1, 1))
  (count, low, high) = each((3 + error, -5, 5), (3, -5 + error, 5), (3, -5, 5 + error))
  expect breaks(true_summary, "ann", state => {
    put_field(edit state, "red", name, [0, 5, -5])
    state.fields.put(("red", name), Private("red", Field {
      revision: "new",
      sample_count: count,
      low,
      high,
    }))
  })
}

test "a field can't leave its samples behind, or have a gap in them" {
  expect breaks(true_summary, "ann", state => state.fields.remove(("red", "volts")))
  expect breaks(true_summary, "ann", state => {
    change_volts(edit state, field => field = Field.with_samples(field, [0], "new"))
    state.batches.put(("red", "volts", each(1, 2)), Private("red", [0]))
  })
}

test "a team's fields and samples are limited" {
  set_time_limit(120s)
  too_many_fields = "A team can have at most 1,000 fields."
  too_many_samples = "A field can have at most 1,000,000 samples, and a team 20,000,000."
  for (fields, samples, refusal) in [
    (999, 1, none),
    (1_000, 1, some(too_many_fields)),
    (1, 1_000_000, none),
    (1, 1_000_001, some(too_many_samples)),
    (19, 1_000_000, none),
    (20, 1_000_000, some(too_many_samples)),
  ] {
    history = List.filled(samples, Sample(0))
    expect refusal == broken_rule(
      "ann",
      [0],
      state => for i in 0..fields { put_field(edit state, "red", "f{i}", history) },
    )
  }
}

test "a removed account leaves its teams, and a team with nobody else is deleted" {
  var state = State {}
  put_team(edit state, "red", ["ann"])
  put_team(edit state, "blue", ["ann", "bo"])
  for team_id in ["red", "blue"] { put_field(edit state, team_id, "volts", [0]) }

  state.leave_all_teams(saved_state.fake_tx("ann", Moment.epoch()))
  expect state.fields.all().keys() == [("blue", "volts")] and state.batches.size() == 1
  expect state.teams.all().keys() == ["blue"]
  expect state.is_member("blue", "bo") and not state.is_member("blue", "ann")
}
