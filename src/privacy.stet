// Proves that no GET reveals anything about a team that its caller isn't in. Nothing calls this
// code. Each GET's handler only passes its inputs to a function that's named here, so add a proof
// for each new one.
import error
import server/http { SignedIn }
import server/private_rows
import ./access
import ./encoding { Width }
import ./fields
import ./fits
import ./shortening { Digits }
import ./state { State }
import ./teams

// This doesn't call `State.is_member`, or a mistake there would change the rule along with the
// code.
spec fn is_in(state: State, team_id: Str, user_id: Text) -> Bool {
  state.teams.row(team_id) is some(row)
    and row.read(private_rows.read_as(row.owner)) is some(team)
    and team.members.has(user_id)
}

// Whether two states have the same rows for each of a user's teams. They may differ in any other
// way, such as in which other teams there are.
spec fn agree_for(user_id: Text, one: State, other: State) -> Bool {
  every team_id: Text {
    if is_in(one, team_id, user_id) or is_in(other, team_id, user_id) {
      identical(one.teams.row(team_id), other.teams.row(team_id)) and every name: Text {
        identical(one.fields.row((team_id, name)), other.fields.row((team_id, name)))
      }
    }
  }
}

// Likewise for their samples, which only a shortened sheet reads.
spec fn samples_agree_for(user_id: Text, one: State, other: State) -> Bool {
  every team_id: Text, name: Text, position: Int {
    if is_in(one, team_id, user_id) {
      identical(
        one.batches.row((team_id, name, position)),
        other.batches.row((team_id, name, position)),
      )
    }
  }
}

// A refusal could give something away too, so those are compared as well.
type Outcome<T> = replied(T) | refused(error.Error)

fn outcome<T>(reply: fn() -> T fails error.Error) -> Outcome<T> {
  :replied(reply() catch refusal { return :refused(refusal) })
}

pub fn members_are_private(
  one: State,
  other: State,
  caller: SignedIn<Text>,
  team: Text,
) -> ProofOnly<Bool> fails nothing {
  proved require agree_for(caller.id, one, other)
  claim result

  first = outcome(() => teams.member_ids(one, caller, team))
  second = outcome(() => teams.member_ids(other, caller, team))
  proof_only(identical(first, second))
}

pub fn field_is_private(
  one: State,
  other: State,
  caller: SignedIn<Text>,
  team: Text,
  name: Text,
) -> ProofOnly<Bool> fails nothing {
  proved require agree_for(caller.id, one, other)
  claim result

  first = outcome(() => fields.show_reply(one, caller, team, name))
  second = outcome(() => fields.show_reply(other, caller, team, name))
  proof_only(identical(first, second))
}

pub fn fit_is_private(
  one: State,
  other: State,
  caller: SignedIn<Text>,
  team: Text,
  name: Text,
  width: Width,
) -> ProofOnly<Bool> fails nothing {
  proved require agree_for(caller.id, one, other)
  claim result

  first = outcome(() => fits.show_reply(one, caller, team, name, width))
  second = outcome(() => fits.show_reply(other, caller, team, name, width))
  proof_only(identical(first, second))
}

pub fn field_list_is_private(
  one: State,
  other: State,
  caller: SignedIn<Text>,
  team: Text,
) -> ProofOnly<Bool> fails nothing {
  proved require agree_for(caller.id, one, other)
  claim result

  compare_fields(one, other, caller, team)
  first = outcome(() => fields.list_reply(one, caller, team))
  second = outcome(() => fields.list_reply(other, caller, team))
  proof_only(identical(first, second))
}

pub fn sheet_is_private(
  one: State,
  other: State,
  caller: SignedIn<Text>,
  team: Text,
  width: Width?,
  digits: Digits?,
) -> ProofOnly<Bool> fails nothing {
  proved require agree_for(caller.id, one, other)
  proved require digits is none or samples_agree_for(caller.id, one, other)
  claim result

  compare_fields(one, other, caller, team)
  if digits is not none { compare_samples(one, other, caller, team) }
  first = outcome(() => fits.download_reply(one, caller, team, width, digits))
  second = outcome(() => fits.download_reply(other, caller, team, width, digits))
  proof_only(identical(first, second))
}

pub fn team_list_is_private(one: State, other: State, caller: SignedIn<Text>) -> ProofOnly<Bool>
    fails nothing {
  proved require agree_for(caller.id, one, other)
  claim result

  (ids, other_ids) = (one.teams_of(caller.id), other.teams_of(caller.id))
  prove every id: Text { ids.has(id) == is_in(one, id, caller.id) }
  prove every id: Text { other_ids.has(id) == is_in(other, id, caller.id) }
  prove every i in 1..ids.size { ids[i - 1] < ids[i] }
  prove every i in 1..other_ids.size { other_ids[i - 1] < other_ids[i] }
  proof same_members_sorted(ids, other_ids, (a, b) => a < b)
  first = outcome(() => teams.list_reply(one, caller))
  second = outcome(() => teams.list_reply(other, caller))
  proof_only(identical(first, second))
}

// A step of two proofs above: a member is given the same list of fields in both states.
inline fn compare_fields(one: State, other: State, caller: SignedIn<Text>, team: Text) {
  proved require agree_for(caller.id, one, other)
  claim if access.viewer_for(one, caller, team) returns member {
    identical(member.fields(one), member.fields(other))
  }

  viewer = access.viewer_for(one, caller, team) catch _ { return }
  (keys, other_keys) = (viewer.field_keys(one), viewer.field_keys(other))
  prove every key in keys { other_keys.has(key) }
  prove every key in other_keys { keys.has(key) }
  proof same_members_sorted(keys, other_keys, (a, b) => a < b)
  (listed, other_listed) = (viewer.fields(one), viewer.fields(other))
  prove listed.size == other_listed.size
}

// Likewise, a member is given the same samples for each field.
inline fn compare_samples(one: State, other: State, caller: SignedIn<Text>, team: Text) {
  proved require samples_agree_for(caller.id, one, other)
  claim if access.viewer_for(one, caller, team) returns member {
    every name: Text, count: Int {
      member.first_batches(one, name, count) == member.first_batches(other, name, count)
    }
  }

  viewer = access.viewer_for(one, caller, team) catch _ { return }
  prove every name: Text, count: Int {
    viewer.first_batches(one, name, count) == viewer.first_batches(other, name, count)
  } by {
    same_samples(one, other, viewer, name, count)
  }
}

proof fn same_samples(one: State, other: State, viewer: access.Viewer, name: Text, count: Int) {
  require every position: Int {
    identical(
      one.batches.row((viewer.team_id(), name, position)),
      other.batches.row((viewer.team_id(), name, position)),
    )
  }

  claim viewer.first_batches(one, name, count) == viewer.first_batches(other, name, count)

  if count > 0 { same_samples(one, other, viewer, name, count - 1) }
}
