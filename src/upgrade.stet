// Upgrades the data of releases from before the margin. Only a fit that one of those saved can lack
// the margin, and each that does is withdrawn and searched for again.
import server/rules
import ./access
import ./encoding { Width }
import ./field { Field, Progress }
import ./search_jobs
import ./state { database, only_withdraws_fits_lacking_margin, State }

// Call this before serving, so that none of those fits is ever shown.
pub fn replace_fits_lacking_margin() {
  for (team_id, name) in database.state().fields.all().keys() {
    field = stored_field(database.state(), team_id, name)
    if not field.fits.any((width, _) => lacks_margin(field, width)) { continue }
    database.change(rules.no_caller(), (state, tx) => {
      tx.allow_when_full()
      updated = withdraw_fits_lacking_margin(stored_field(state, team_id, name))
      search_jobs.save_field(edit state, edit tx, access.searcher_for(team_id), name, updated)
    })
  }
}

fn stored_field(state: State, team_id: Str, name: Str) -> Field {
  access.searcher_for(team_id).field(state, name) else panic("a key has a row")
}

fn lacks_margin(field: Field, width: Width) -> Bool {
  field.fits.get(width) is some(:done(fit)) and not fit.encoding.holds(field.extent(width))
}

// Returns the field with each fit that lacks the margin waiting again.
pub fn withdraw_fits_lacking_margin(field: Field) -> Field {
  claim identical(result, Field { ..field, fits: result.fits })
    and result.fits.size == field.fits.size
  claim every width, progress in result.fits {
    if lacks_margin(field, width) {
      progress is :waiting
    } else {
      field.fits.get(width) == progress
    }
  }

  // So the store's rules allow it.
  claim if only_withdraws_fits_lacking_margin(field, result) returns is_allowed { is_allowed }

  Field {
    ..field,
    fits: Map.of(field.fits.keys(), width => {
      (width, if lacks_margin(field, width) { Progress.waiting } else { field.fits[width] })
    }),
  }
}
