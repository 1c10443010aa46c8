import ./field { Field }

const wanted = Wanted { team_id: "red", field_name: "volts", width: 8 }

// Saves an answer for `revision`, when the field is at the revision "new" and waits for a fit.
// Returns whether the fit is still waiting, and how many jobs were added.
fn after_saving(revision: Str) -> (Bool, Int) {
  var state = State {}, tx = saved_state.fake_tx("", Moment.epoch())
  var field = Field.with_samples(none, [1, 2], "new")
  field.fits[8] = :waiting
  state.fields.put(("red", "volts"), Private("red", field))

  save(edit state, edit tx, wanted, Answer { revision, fit: fit.best_fit([1, 2], 8) })
  saved = access.searcher_for("red").field(state, "volts") else panic("the field is gone")
  (saved.is_waiting(8), Searches {}.count_for(tx, "red"))
}

test "an answer for the current history is kept" { expect after_saving("new") == (false, 0) }

test "if samples came during a search, its answer is dropped and it's run again" {
  expect after_saving("old") == (true, 1)
}

test "an answer doesn't bring back a field that was deleted during its search" {
  var state = State {}, tx = saved_state.fake_tx("", Moment.epoch())
  save(edit state, edit tx, wanted, Answer { revision: "old", fit: fit.best_fit([1, 2], 8) })
  expect state.fields.size() == 0 and Searches {}.count_for(tx, "red") == 0
}
