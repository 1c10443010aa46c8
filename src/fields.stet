// The routes for a team's fields, and their samples and ranges.
import error
import format { Flat }
import json { Json }
import multipart
import server/http { Created, Reply, Request, Response, SignedIn }
import server/private_rows { Private }
import server/verbs { Verbs }
import ./access { Viewer }
import ./field { Field, FieldName }
import ./fits { FitView }
import ./history_file
import ./numbers { Sample }
import ./range { Range }
import ./search_jobs
import ./state { batch_size, database, State, max_samples_per_field }

// This has room for a whole field of the longest samples, or of floats printed to every digit.
const upload_limits = http.Options { max_body: 48 << 20, cpu: 2s }

pub fn add_routes(edit router: http.Router<Text>) {
  router.read("GET /teams/:team/fields", list)
  router.read("GET /teams/:team/fields/:name", show)
  router.write("DELETE /teams/:team/fields/:name", delete)
  router.with(upload_limits, group => group.write("POST /teams/:team/fields/:name/samples", upload))
  router.write("PUT /teams/:team/fields/:name/range", set_range)
  router.write("DELETE /teams/:team/fields/:name/range", remove_range)
}

// Numbers are sent as text, since many readers of JSON would round them.
pub data FieldView is Json {
  name: Text,
  samples: Int,
  min: Text,
  max: Text,
  range: RangeText?,
  fits: List<FitView>,
}

pub data RangeText is Json { min: Text, max: Text }

fn view(name: Str, field: Field) -> FieldView {
  FieldView {
    name,
    samples: field.sample_count,
    min: numbers.text_of(field.low),
    max: numbers.text_of(field.high),
    range: field.range.map(range => RangeText {
      min: numbers.text_of(range.low),
      max: numbers.text_of(range.high),
    }),
    fits: field.sorted_fits().map(((width, progress)) => fits.view(width, progress)),
  }
}

pub data FieldList is Json { fields: List<FieldView> }

fn list(caller: SignedIn<Text>, request: Request, team: Str) -> FieldList {
  database.read(request, state => list_reply(state, caller, team))
}

pub fn list_reply(state: State, caller: SignedIn<Text>, team: Str) -> FieldList {
  fields = access.viewer_for(state, caller, team).fields(state)
  FieldList { fields: fields.map(((name, field)) => view(name, field)) }
}

fn show(caller: SignedIn<Text>, request: Request, team: Str, name: Str) -> FieldView {
  database.read(request, state => show_reply(state, caller, team, name))
}

pub fn show_reply(state: State, caller: SignedIn<Text>, team: Str, name: Str) -> FieldView {
  view(name, error.found(access.viewer_for(state, caller, team).field(state, name)))
}

fn delete(caller: SignedIn<Text>, request: Request, team: Str, name: Str) -> Response {
  database.write(request, caller, (state, tx) => {
    _ = error.found(access.writer_for(state, tx, team).field(state, name))
    state.remove_field(team, name)
    http.empty(204)
  })
}

data Uploaded is Json { field: Flat<FieldView>, rounded: Int }

// Adds samples to the end of a field's history, and makes the field if it's new. Its fits are
// withdrawn, and searched for again.
fn upload(
  caller: SignedIn<Text>,
  request: Request,
  team: Str,
  name: Str,
  form: multipart.Form,
) -> Response {
  _ = access.viewer_for(database.state(), caller, team)  // A stranger's file isn't worth reading.
  _ = error.check_field(
    "name",
    FieldName.of(name),
    "must begin with a letter or _, and have at most 100 letters, digits, _, - and .",
  )
  file = form.file("samples") else fail error.bad_request("send a file in the form field `samples`")
  if form.files.size > 1 or not form.fields.get_all("samples").is_empty() {
    fail error.bad_request("send all of the samples in one file")
  }

  parsed = request.compute(() => Frozen.of(history_file.read(file.content, max_samples_per_field)))

  database.write(request, caller, (state, tx) => {
    viewer = access.writer_for(state, tx, team)
    earlier = viewer.field(state, name)
    updated = Field.with_samples(earlier, parsed.samples, tx.new_id())
    append_samples(edit state, viewer, name, earlier?.sample_count else 0, parsed.samples)
    search_jobs.save_field(edit state, edit tx, viewer, name, updated)
    Created(Uploaded { field: Flat(view(name, updated)), rounded: parsed.rounded }).respond()
  })
}

// Fills up the field's last batch, and then adds more. `stored` is how many samples it has so far.
fn append_samples(edit state: State, viewer: Viewer, name: Str, stored: Size, samples: [Sample]) {
  team = viewer.team_id()
  var position = stored / batch_size, unsaved = viewer.batch(state, name, position) else []
  unsaved.extend(samples)
  for batch in unsaved.chunks(batch_size) {
    state.batches.put((team, name, position), Private(team, copy batch))
    position += 1
  }
}

fn set_range(
  caller: SignedIn<Text>,
  request: Request,
  team: Str,
  name: Str,
  ends: RangeText,
) -> Response {
  database.write(request, caller, (state, tx) => {
    viewer = access.writer_for(state, tx, team)
    earlier = error.found(viewer.field(state, name))
    updated = earlier.with_range(read_range(ends), tx.new_id())
    search_jobs.save_field(edit state, edit tx, viewer, name, updated)
    http.json_of(200, view(name, updated))
  })
}

fn remove_range(caller: SignedIn<Text>, request: Request, team: Str, name: Str) -> Response {
  database.write(request, caller, (state, tx) => {
    viewer = access.writer_for(state, tx, team)
    earlier = error.found(viewer.field(state, name))
    _ = error.found(earlier.range)
    updated = earlier.with_range(none, tx.new_id())
    search_jobs.save_field(edit state, edit tx, viewer, name, updated)
    http.empty(204)
  })
}

fn read_range(ends: RangeText) -> Range {
  (low, high) = (read_end("min", ends.min), read_end("max", ends.max))
  if low >= high {
    fail error.bad_request("min must be below max", code: "bad_range")
  }

  Range { low, high }
}

// Unlike a sample, an end is never rounded, as a fit might then miss the value that was written.
fn read_end(label: Literal, text: Str) -> Sample {
  reading = numbers.read_sample(text) catch misreading {
    fail error.bad_request("{label} {misreading.advice}", code: "bad_range")
  }

  if reading.is_rounded {
    fail error.bad_request("{label} has more than 21 places", code: "bad_range")
  }

  reading.sample
}
