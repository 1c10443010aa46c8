// The routes that ask for fits and show them.
import error
import json { Json }
import server/http { Request, Response, SignedIn }
import server/private_rows { Private }
import server/verbs { Verbs }
import ./access
import ./encoding { Width }
import ./field { Progress }
import ./numbers
import ./searches { Wanted }
import ./state { database }

pub fn add_routes(edit router: http.Router<Text>) {
  router.write("POST /teams/:team/fields/:name/fits", ask)
  router.read("GET /teams/:team/fields/:name/fits/:width", show)
  router.write("DELETE /teams/:team/fields/:name/fits/:width", delete)
}

type Status = waiting | done

// A fit that's waiting has only its width and status.
pub data FitView is Json {
  width: Int,
  status: Status,
  scale: Text? = none,
  offset: Text? = none,
  worst_error: Text? = none,
  optimal: Bool? = none,
  error_lower_bound: Text? = none,
}

pub fn view(width: Width, progress: Progress) -> FitView {
  match progress {
    :waiting => FitView { width, status: :waiting }
    :done(fit) => FitView {
      width,
      status: :done,
      scale: numbers.text_of(fit.encoding.scale),
      offset: numbers.text_of(fit.encoding.offset),
      worst_error: numbers.text_of(fit.worst_error),
      optimal: fit.is_optimal(),
      error_lower_bound: numbers.text_of(fit.lower_bound),
    }
  }
}

data NewFit is Json { width: Width }

// Asking again for the same width starts no new search.
fn ask(caller: SignedIn<Text>, request: Request, team: Str, name: Str, new: NewFit) -> Response {
  database.write(request, caller, (state, tx) => {
    var field = error.found(access.writer_for(state, tx, team).field(state, name))
    if not field.fits.has(new.width) {
      searches.refuse_if_backlogged(tx, team)
      field.fits[new.width] = :waiting
      state.fields.put((team, name), Private(team, field))
      searches.add(edit tx, Wanted { team_id: team, field_name: name, width: new.width })
    }

    status: u16 = if field.is_waiting(new.width) { 202 } else { 200 }
    http.json_of(status, view(new.width, field.fits[new.width]))
  })
}

fn show(caller: SignedIn<Text>, request: Request, team: Str, name: Str, width: Width) -> FitView {
  database.read(request, state => {
    field = error.found(access.viewer_for(state, caller, team).field(state, name))
    view(width, error.found(field.fits.get(width)))
  })
}

fn delete(
  caller: SignedIn<Text>,
  request: Request,
  team: Str,
  name: Str,
  width: Width,
) -> Response {
  database.write(request, caller, (state, tx) => {
    var field = error.found(access.writer_for(state, tx, team).field(state, name))
    _ = error.found(field.fits.swap_remove(width))
    state.fields.put((team, name), Private(team, field))
    http.empty(204)
  })
}
