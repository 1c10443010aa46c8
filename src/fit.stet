// Chooses the scale and offset for a history.
part lemmas/fit

import ./encoding { Encoding, Width, holds_all, is_worst_error, largest_code }
import ./numbers { Sample, sample_limit }
import ./range { Range }
import ./rival { Rival, is_lower_bound }
import ./search

// No encoding of the same width has a worst error under `lower_bound`.
pub data Fit { encoding: Encoding, worst_error: i128, lower_bound: i128 }
  where 0 <= lower_bound <= worst_error

pub fn Fit.is_optimal(self) -> Bool { @lower_bound == @worst_error }

// A search stops after this much work, which takes several seconds.
const usual_work = 250_000_000

// Returns the fit with the least worst error, or if `work` runs out, the best that was found.
pub fn best_fit(samples: [Sample], width: Width, work: Size = usual_work) -> Fit {
  require 1 <= samples.size <= search.max_samples

  // A fit is always found.
  claim never panics
  claim terminates

  claim result.encoding.width == width
  claim holds_all(result.encoding, samples)
  claim is_worst_error(result.encoding, samples, result.worst_error)

  // The error is under half a step, so no sample is halfway between two.
  claim 2 * result.worst_error < result.encoding.scale

  // A huge scale would meet all of those and tell the receiver nothing. So the error is also never
  // more than if the range were cut into equal parts, give or take a unit.
  claim any low in samples {
    any high in samples { 2 * (result.worst_error - 1) * (1 << width) < high - low }
  }

  // No scale and offset gets under the lower bound, or beats a fit that's called optimal.
  claim is_lower_bound(result.lower_bound, samples, none, (1 << width) - 1)
  claim if result.is_optimal() {
    is_lower_bound(result.worst_error, samples, none, (1 << width) - 1)
  }

  // So if the width can hold the samples exactly, the fit does.
  claim result.worst_error == 0 or result.lower_bound >= 1

  low = samples.min() else panic("there are samples")
  high = samples.max() else panic("there are samples")
  if exact_encoding(samples, low, high, width) is some(exact) {
    return Fit { encoding: exact, worst_error: 0, lower_bound: 0 }
  }

  even = even_encoding(low, high, width)
  even_error = even.worst_error(samples) else panic("an even encoding holds its range")
  proof is_a_rival(even, samples, even_error)
  sorted = samples.sorted()
  proof order_is_ignored(samples, sorted, largest_code(width))
  prove 2 * (even_error - 1) * (1 << width) < high - low
  outcome = search.improve(sorted, Range { low, high }, largest_code(width), even_error, work)
  found = outcome.better
    else return Fit { encoding: even, worst_error: even_error, lower_bound: outcome.lower_bound }

  better = Encoding { width, scale: found.scale, offset: found.offset }
  prove found.as_rival().covers(samples, largest_code(width))
  prove 2 * found.worst_error * (1 << width) < high - low
  proof rounding_finds_the_codes(better, samples, low, high, found.worst_error)
  worst_error = better.worst_error(samples) else panic("the search's fit needs no clamping")
  proof is_a_rival(better, samples, worst_error)
  Fit { encoding: better, worst_error, lower_bound: outcome.lower_bound }
}

// Returns the coarsest encoding that has no error, if the width has room for one.
fn exact_encoding(samples: [Sample], low: Sample, high: Sample, width: Width) -> Encoding? {
  proved require samples.has(low) and samples.has(high)
  proved require every sample in samples { low <= sample <= high }
  claim never panics
  claim terminates
  claim if result is some(exact) {
    exact.width == width and holds_all(exact, samples) and is_worst_error(exact, samples, 0)
  } else {
    low < high and is_lower_bound(1, samples, none, (1 << width) - 1)
  }

  if low == high { return Encoding { width, scale: numbers.one, offset: low } }

  var scale = high - low
  for at, sample in samples {
    invariant 1 <= scale <= high - low

    // The steps that suit the samples so far are just those that divide `scale`.
    invariant every divisor in 1..=2 * sample_limit {
      divides(divisor, scale)
        == (divides(divisor, high - low) and is_grid_of(divisor, low, samples[..at]))
    }

    scale = greatest_common_divisor(sample - low, scale)
  }

  if (high - low) / scale > largest_code(width) {
    proof no_grid_has_room(samples, low, high, scale, largest_code(width))
    return none
  }

  exact = Encoding { width, scale, offset: low }
  proof grid_is_exact(exact, samples, high)
  exact
}

fn greatest_common_divisor(first: i128, second: i128) -> i128 {
  proved require first >= 0 and 1 <= second <= 2 * sample_limit
  claim never panics
  claim terminates
  claim 1 <= result <= second
  claim every divisor in 1..=2 * sample_limit {
    divides(divisor, result) == (divides(divisor, first) and divides(divisor, second))
  }

  var a = first, b = second
  while b != 0 {
    invariant a >= 0 and 0 <= b <= second and (b == second or 1 <= a <= second)
    invariant every divisor in 1..=2 * sample_limit {
      (divides(divisor, a) and divides(divisor, b))
        == (divides(divisor, first) and divides(divisor, second))
    }

    decreases b

    prove every divisor in 1..=2 * sample_limit {
      if divides(divisor, b) { divides(divisor, a) == divides(divisor, a % b) }
    }

    (a, b) = (b, a % b)
  }

  a
}

// Cuts the range into equal parts, one for each code, with a step in the middle of each. The scale
// is odd, so that no sample is exactly halfway between two steps.
fn even_encoding(low: Sample, high: Sample, width: Width) -> Encoding {
  proved require low <= high
  claim result.width == width and result.scale % 2 == 1
  claim every sample: Sample {
    if low <= sample <= high {
      0 <= encoding.nearest_code(result, sample) <= (1 << width) - 1
    }
  }

  claim (result.scale - 2) * (1 << width) <= high - low

  part = (high - low) / (1 << width) + 1
  half = part / 2
  Encoding { width, scale: 2 * half + 1, offset: low + half }
}
