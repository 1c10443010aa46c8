// Fits samples that are written as a user would, and returns the scale, offset and worst error.
fn fit_of(history: Str, width: Width) -> Text {
  fit = best_fit(
    history.words().map(word => numbers.read_sample(word) catch _ { panic("bad sample") }),
    width,
  )
  [fit.encoding.scale, fit.encoding.offset, fit.worst_error].map(n => numbers.text_of(n)).join(" ")
}

test "samples on a grid are encoded exactly, by the coarsest scale that can" {
  expect fit_of("3.3 3.05 3.15 3.3", each(3, 32)) == "0.05 3.05 0"
  expect fit_of("-40 125", 1) == "165 -40 0"
}

test "a constant field has a scale of one" { expect fit_of("-7.5 -7.5", each(1, 32)) == "1 -7.5 0" }

test "the most extreme samples fit at every width" {
  most = numbers.sample_limit - 1
  samples: List<Sample> = [most, -most, 1 - most, 0, most - 3]
  width = Width.of(each(1..33)) else panic("that's a width")
  fit = best_fit(samples, width)
  expect fit.encoding.worst_error(samples) == fit.worst_error
}

test "any history has a fit, with no sample halfway between steps" (
  first: Sample,
  rest: List<Sample>,
  width: Width,
) {
  fit = best_fit([first] + rest, width)
  expect 2 * fit.worst_error < fit.encoding.scale
}
