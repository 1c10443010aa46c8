// These tests break each rule in `State.rules` on purpose. The routes never do, so nothing else
// would notice if a rule were weakened or removed.
import ./encoding { Width }
import ./field { Progress }
import ./fit

fn put_team(edit state: State, id: Str, members: [Text]) {
  state.teams.put(id, Private(id, Team { name: id, creator: members[0], members }))
}

fn put_field(edit state: State, team_id: Str, name: Str, sample_count: Size = 1) {
  state.fields.put((team_id, name), Private(team_id, Field {
    revision: name,
    sample_count,
    low: 0,
    high: 0,
  }))

  state.batches.put((team_id, name, 0), Private(team_id, [0]))
}

// Returns whether the rules let `user_id` make this edit, starting from a State in which Ann is
// alone in the team "red", which has the field "volts".
fn is_allowed(user_id: Str, make_edit: fn(edit State)) -> Bool {
  var before = State {}
  put_team(edit before, "red", ["ann"])
  put_field(edit before, "red", "volts")
  var after = copy before, tx = saved_state.fake_tx(user_id, Moment.epoch())
  make_edit(edit after)
  saved_state.run_rules(before, after, edit tx)
  tx.broken_rule is none
}

test "only its members can change a team" {
  expect is_allowed("ann", state => state.remove_team("red"))
  expect not is_allowed("bo", state => state.remove_team("red"))
  expect not is_allowed("bo", state => put_team(edit state, "red", ["ann", "bo"]))
  expect not is_allowed("bo", state => put_team(edit state, "blue", ["ann"]))
}

test "an outsider can only join, and only by using up an invitation" {
  invitation = Invitation { code_hash: "", expires: Moment.epoch() }
  team = Team { name: "red", creator: "ann", members: ["ann"], invitations: [invitation] }
  joined = Team { ..team, members: ["ann", "bo"], invitations: [] }
  expect is_joining(team, joined, "bo")
  expect not is_joining(team, joined, "cy")
  expect not is_joining(team, Team { ..joined, invitations: [invitation] }, "bo")
  expect not is_joining(team, Team { ..joined, name: "mine" }, "bo")
}

test "only its members can change a team's fields" {
  expect is_allowed("ann", state => state.remove_field("red", "volts"))
  expect not is_allowed("bo", state => state.fields.remove(("red", "volts")))
  expect not is_allowed("bo", state => state.batches.remove(("red", "volts", 0)))
  expect not is_allowed("ann", state => state.batches.put(("red", "volts", 0), Private("blue", [
    0,
  ])))
}

test "a search can only finish a fit that's waiting" {
  before = Field {
    revision: "a",
    sample_count: 1,
    low: 0,
    high: 0,
    fits: Map.of_pairs([(Width(8), Progress.waiting)]),
  }

  var after = copy before
  after.record("a", fit.best_fit([0], 8))
  expect only_finishes_fits(before, after)
  expect not only_finishes_fits(after, before)
  expect not only_finishes_fits(before, Field { ..after, high: 1 })
  expect not only_finishes_fits(before, Field { ..after, fits: Map() })
  expect not is_allowed("", state => state.fields.remove(("red", "volts")))
}

// Gives "volts" the range from 0 to `high`, and a fit for the samples 0 and 1.
fn put_fit(edit state: State, high: Sample, width: Width = 1) {
  fits = Map.of_pairs([(width, Progress.done(fit.best_fit([0, 1], 1)))])
  state.fields.put(("red", "volts"), Private("red", Field {
    revision: "a",
    sample_count: 2,
    low: 0,
    high,
    fits,
  }))
}

test "a fit holds its field's lowest and highest samples, at its own width" {
  expect is_allowed("ann", state => put_fit(edit state, high: 1))
  expect not is_allowed("ann", state => put_fit(edit state, high: 2))
  expect not is_allowed("ann", state => put_fit(edit state, high: 1, width: 2))
}

test "a change to a history withdraws its fits" {
  expect not is_allowed("ann", state => {
    put_fit(edit state, high: 1)
    state.batches.insert(("red", "volts", 1), Private("red", [1]))
  })
}

test "a team's fields and samples are limited" {
  for (fields, samples, is_within) in [
    (999, 1, true),
    (1_000, 1, false),
    (1, 1_000_000, true),
    (1, 1_000_001, false),
    (19, 1_000_000, true),
    (20, 1_000_000, false),
  ] {
    expect is_within == is_allowed(
      "ann",
      state => for i in 0..fields { put_field(edit state, "red", "f{i}", samples) },
    )
  }
}

test "a removed account leaves its teams, and a team with nobody else is deleted" {
  var state = State {}, tx = saved_state.fake_tx("ann", Moment.epoch())
  put_team(edit state, "red", ["ann"])
  put_team(edit state, "blue", ["ann", "bo"])
  for team_id in ["red", "blue"] { put_field(edit state, team_id, "volts") }

  state.remove_member(edit tx, "ann")
  expect state.fields.all().keys() == [("blue", "volts")] and state.batches.size() == 1
  expect state.teams.all().keys() == ["blue"]
  expect state.is_member("blue", "bo") and not state.is_member("blue", "ann")
}
