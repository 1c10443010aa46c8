// The routes that ask for fits, show them and download them.
import csv
import error
import json { Json }
import server/http { Request, Response, SignedIn }
import server/sheets
import server/verbs { Verbs }
import ./access
import ./encoding { Width }
import ./field { Field, Progress }
import ./numbers { Sample }
import ./range { Range }
import ./search_jobs
import ./shortening { Digits }
import ./state { database, State }

pub fn add_routes(edit router: http.Router<Text>) {
  router.write("POST /teams/:team/fields/:name/fits", ask)
  router.read("GET /teams/:team/fields/:name/fits/:width", show)
  router.write("DELETE /teams/:team/fields/:name/fits/:width", delete)
  router.read("GET /teams/:team/fits.csv", download)
}

type Status = waiting | done

// A fit that's waiting has only its width and status.
pub data FitView is Json {
  width: Int,
  status: Status,
  scale: Text? = none,
  offset: Text? = none,
  worst_error: Text? = none,
  optimal: Bool? = none,
  error_lower_bound: Text? = none,
}

pub fn view(width: Width, progress: Progress) -> FitView {
  match progress {
    :waiting => FitView { width, status: :waiting }
    :done(fit) => FitView {
      width,
      status: :done,
      scale: numbers.text_of(fit.encoding.scale),
      offset: numbers.text_of(fit.encoding.offset),
      worst_error: numbers.text_of(fit.worst_error),
      optimal: fit.is_optimal(),
      error_lower_bound: numbers.text_of(fit.lower_bound),
    }
  }
}

data NewFit is Json { width: Width }

// Asking again for the same width starts no new search.
fn ask(caller: SignedIn<Text>, request: Request, team: Str, name: Str, new: NewFit) -> Response {
  database.write(request, caller, (state, tx) => {
    viewer = access.writer_for(state, tx, team)
    var field = error.found(viewer.field(state, name))
    if not field.fits.has(new.width) {
      search_jobs.refuse_if_backlogged(tx, team)
      field.fits[new.width] = :waiting
      search_jobs.save_field(edit state, edit tx, viewer, name, field)
    }

    status: u16 = if field.is_waiting(new.width) { 202 } else { 200 }
    http.json_of(status, view(new.width, field.fits[new.width]))
  })
}

fn show(caller: SignedIn<Text>, request: Request, team: Str, name: Str, width: Width) -> FitView {
  database.read(request, state => show_reply(state, caller, team, name, width))
}

pub fn show_reply(
  state: State,
  caller: SignedIn<Text>,
  team: Str,
  name: Str,
  width: Width,
) -> FitView {
  field = error.found(access.viewer_for(state, caller, team).field(state, name))
  view(width, error.found(field.fits.get(width)))
}

fn delete(
  caller: SignedIn<Text>,
  request: Request,
  team: Str,
  name: Str,
  width: Width,
) -> Response {
  database.write(request, caller, (state, tx) => {
    viewer = access.writer_for(state, tx, team)
    var field = error.found(viewer.field(state, name))
    _ = error.found(field.fits.swap_remove(width))
    search_jobs.save_field(edit state, edit tx, viewer, name, field)
    http.empty(204)
  })
}

// `digits` is `some(none)` if it's sent empty.
data SheetQuery is http.Query { width: Width?, digits: Digits?? }

const columns: List<Text> = [
  "field", "width", "status", "scale", "offset", "worst_error", "optimal", "error_lower_bound",
  "range_min", "range_max",
]

fn download(caller: SignedIn<Text>, request: Request, team: Str, query: SheetQuery) -> Response {
  digits = if query.digits is some(sent) {
    some(error.check_field("digits", sent, "must be 1 to 17"))
  } else {
    none
  }

  database.read(request, state => download_reply(state, caller, team, query.width, digits))
}

pub fn download_reply(
  state: State,
  caller: SignedIn<Text>,
  team: Str,
  only_width: Width?,
  digits: Digits?,
) -> Response {
  viewer = access.viewer_for(state, caller, team)
  fields = viewer.fields(state)
  wanted = digits else return sheet_of(fields, only_width)
  short_fields = fields.map(((name, field)) => {
    (name, shortened(field, viewer.samples(state, name, field), only_width, wanted))
  })

  sheet_of(short_fields, only_width)
}

// Each fit takes a pass over the samples, so those that the sheet leaves out are skipped.
fn shortened(field: Field, samples: [Sample], only_width: Width?, digits: Digits) -> Field {
  var short = copy field
  for width, progress in field.fits {
    if progress is :done(full) and (only_width is none or only_width == width) {
      short.fits[width] = :done(shortening.shorten(full, digits, field, samples))
    }
  }

  short
}

// A fit that's waiting has a row with no numbers, so that a field can't go missing unnoticed.
fn sheet_of(fields: [(Text, Field)], only_width: Width?) -> Response {
  // No cell can be a formula, as a field's name begins with a letter or an underscore.
  var sheet = csv.Writer.for_programs(',')
  sheet.write_row(columns)
  for (name, field) in fields {
    for (width, progress) in field.sorted_fits() {
      if only_width is none or only_width == width {
        sheet.write_row(view(width, progress).cells(name, field.range))
      }
    }
  }

  sheets.download("fits.csv", sheet)
}

fn FitView.cells(self, field_name: Str, range: Range?) -> List<Text> {
  [
    field_name,
    "{@width}",
    @status.name,
    @scale else "",
    @offset else "",
    @worst_error else "",
    @optimal.map(optimal => "{optimal}") else "",
    @error_lower_bound else "",
    range.map(it => numbers.text_of(it.low)) else "",
    range.map(it => numbers.text_of(it.high)) else "",
  ]
}
