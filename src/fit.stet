// Chooses the scale and offset for a history.
import ./encoding { Encoding, Width, holds_all, is_worst_error, largest_code }
import ./numbers { Sample }
import ./search

// No encoding of the same width has a worst error under `lower_bound`.
pub data Fit { encoding: Encoding, worst_error: i128, lower_bound: i128 }
  where 0 <= lower_bound <= worst_error

pub fn Fit.is_optimal(self) -> Bool { @lower_bound == @worst_error }

// A search stops after this much work, which takes several seconds.
const usual_work = 250_000_000

// Returns the fit with the least worst error, or if `work` runs out, the best that was found.
pub fn best_fit(samples: [Sample], width: Width, work: Size = usual_work) -> Fit {
  require not samples.is_empty()
  claim result.encoding.width == width
  claim holds_all(result.encoding, samples)
  claim is_worst_error(result.encoding, samples, result.worst_error)

  // The error is under half a step, so no sample is halfway between two.
  claim 2 * result.worst_error < result.encoding.scale

  // A huge scale would meet all of those and tell the receiver nothing. So the error is also never
  // more than if the range were cut into equal parts, give or take a unit.
  claim any low in samples {
    any high in samples { 2 * (result.worst_error - 1) * (1 << width) < high - low }
  }

  low = samples.min() else panic("there are samples")
  high = samples.max() else panic("there are samples")
  if exact_encoding(samples, low, high, width) is some(exact) {
    if exact.worst_error(samples) != 0 { panic("an exact encoding has no error") }
    return Fit { encoding: exact, worst_error: 0, lower_bound: 0 }
  }

  even = even_encoding(low, high, width)
  even_error = even.worst_error(samples) else panic("an even encoding holds its range")
  outcome = search.improve(samples.sorted(), largest_code(width), even_error, work)
  found = outcome.better
    else return Fit { encoding: even, worst_error: even_error, lower_bound: outcome.lower_bound }

  // The search isn't proved, so what it finds is measured against every sample.
  better = Encoding { width, scale: found.scale, offset: found.offset }
  worst_error = better.worst_error(samples) else panic("the search's fit needs clamping")
  if worst_error != found.worst_error or worst_error >= even_error {
    panic("the search misjudged its fit")
  }

  proof encoding.close_fit_has_no_tie(better, low, high, worst_error)
  Fit { encoding: better, worst_error, lower_bound: outcome.lower_bound }
}

// Returns the coarsest encoding that has no error, if the width has room for one.
fn exact_encoding(samples: [Sample], low: Sample, high: Sample, width: Width) -> Encoding? {
  if low == high { return Encoding { width, scale: numbers.one, offset: low } }

  var scale = high - low
  for sample in samples { scale = greatest_common_divisor(sample - low, scale) }

  if (high - low) / scale > largest_code(width) { return none }
  Encoding { width, scale, offset: low }
}

fn greatest_common_divisor(first: i128, second: i128) -> i128 {
  var a = first, b = second
  while b != 0 { (a, b) = (b, a % b) }

  a
}

// Cuts the range into equal parts, one for each code, with a step in the middle of each. The scale
// is odd, so that no sample is exactly halfway between two steps.
fn even_encoding(low: Sample, high: Sample, width: Width) -> Encoding {
  proved require low <= high
  claim result.width == width and result.scale % 2 == 1
  claim every sample: Sample {
    if low <= sample <= high {
      0 <= encoding.nearest_code(result, sample) <= (1 << width) - 1
    }
  }

  claim (result.scale - 2) * (1 << width) <= high - low

  part = (high - low) / (1 << width) + 1
  half = part / 2
  Encoding { width, scale: 2 * half + 1, offset: low + half }
}
