import server/saved_state
import ./state { Team }

test "however uploads are cut, the history is kept in order and in full batches" {
  var state = State {}, history = List<Sample>()
  state.teams.put("red", Private("red", Team { name: "red", creator: "ann", members: ["ann"] }))
  viewer = access.writer_for(state, saved_state.fake_tx("ann", Moment.epoch()), "red")
  for size in [1, each(1, batch_size - 2, batch_size - 1, batch_size, 2 * batch_size), 1, 1] {
    samples: List<Sample> = List.filled_by(size, at => Sample(history.size + at))
    append_samples(edit state, viewer, "volts", history.size, samples)
    history.extend(samples)
    field = Field { revision: "", sample_count: history.size, low: 0, high: 0 }
    expect viewer.samples(state, "volts", field) == history
    expect state.batches.size() == history.size.ceil_div(batch_size)
  }
}
