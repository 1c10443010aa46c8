// Who may do what. Every member of a team may do anything with its rows, and to anyone else the
// team doesn't exist. Handlers look inside rows only through these functions.
import error
import server/http
import server/private_rows { Private, Reader }
import server/saved_state { Tx }
import ./field { Field }
import ./numbers { Sample }
import ./state { batch_size, State, Team }

// The right to read one team's rows. It can't be saved, so each read or change makes its own.
pub check Viewer { reader: Reader }

pub fn viewer_for(state: State, caller: http.SignedIn<Text>, team_id: Str) -> Viewer {
  claim succeeds == state.is_member(team_id, caller.id)
  claim if succeeds { result.reader.owner == team_id }

  if not state.is_member(team_id, caller.id) { fail error.not_found() }
  Viewer { reader: private_rows.read_as(team_id) }
}

// Like `viewer_for`, for whoever a change is made for.
pub fn writer_for(state: State, tx: Tx, team_id: Str) -> Viewer {
  claim succeeds == state.is_member(team_id, tx.user_id)
  claim if succeeds { result.reader.owner == team_id }

  if not state.is_member(team_id, tx.user_id) { fail error.not_found() }
  Viewer { reader: private_rows.read_as(team_id) }
}

// A search or an upgrade has no caller, and works for the team itself. package.stet keeps this from
// the routes.
pub fn searcher_for(team_id: Str) -> Viewer { Viewer { reader: private_rows.read_as(team_id) } }

pub fn Viewer.team_id(self) -> Str { @reader.owner }

// Returns a row that was found under the key of the viewer's team.
fn Viewer.open<T: Copy + Owned>(self, stored: Private<T>) -> T {
  stored.read(@reader) else panic("a row belongs to the team in its key")
}

pub fn Viewer.team(self, state: State) -> Team { @open(error.found(state.teams.get(@team_id()))) }

pub fn Viewer.field(self, state: State, name: Str) -> Field? {
  @open(try state.fields.get((@team_id(), name)))
}

// Returns the team's fields in the order of their names.
pub fn Viewer.fields(self, state: State) -> List<(Text, Field)> {
  @field_keys(state).map(((_, name)) => (name, @field(state, name) else panic("a key has a row")))
}

pub fn Viewer.field_keys(self, state: State) -> List<(Text, Text)> {
  state.fields.keys_in(:under(@team_id()))
}

pub fn Viewer.batch(self, state: State, name: Str, position: Int) -> List<Sample>? {
  @open(try state.batches.get((@team_id(), name, position)))
}

// Returns the whole history of `field`, which has that name.
pub fn Viewer.samples(self, state: State, name: Str, field: Field) -> List<Sample> {
  claim result == @first_batches(state, name, field.sample_count.ceil_div(batch_size))

  var samples = List<Sample>()
  for position in 0..field.sample_count.ceil_div(batch_size) {
    invariant samples == @first_batches(state, name, position)

    samples.append(@batch(state, name, position) else panic("a field counts its stored samples"))
  }

  samples
}

pub spec fn Viewer.first_batches(self, state: State, name: Str, count: Int) -> [Sample] {
  if count <= 0 or count > Int.max_value() { return [] }
  @first_batches(state, name, count - 1)
    + (state.batches.row((@team_id(), name, count - 1))?.read(@reader) else [])
}
