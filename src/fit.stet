// Chooses the scale and offset for a history.
part lemmas/fit

import ./direction
import ./encoding {
  Encoding, Scale, Width, error_of, holds_all, holds_extent, holds_value, is_worst_error,
  largest_code,
}
import ./extent { Extent, coarser_holds_too, held_has_room }
import ./numbers { Sample, sample_limit }
import ./range { Range }
import ./rival { Rival, is_lower_bound }
import ./search

// No encoding of the same width that holds the extent has a worst error under `lower_bound`.
pub data Fit { encoding: Encoding, worst_error: i128, lower_bound: i128 }
  where 0 <= lower_bound <= worst_error

pub fn Fit.is_optimal(self) -> Bool { @lower_bound == @worst_error }

// A search stops after this much work. That takes 3 to 40 seconds, depending on the history, or up
// to half as long again with a range.
const usual_work = 250_000_000

// Returns the fit with the least worst error, of those that hold the extent: the samples, any range
// and the margin. If `work` runs out, it's the best that was found.
pub fn best_fit(
  samples: [Sample],
  width: Width,
  range: Range? = none,
  work: Size = usual_work,
) -> Fit {
  require 1 <= samples.size <= search.max_samples

  // A fit is always found.
  claim never panics
  claim terminates

  spec extent = Extent(samples.min() else 0, samples.max() else 0, range, width)
  claim result.encoding.width == width
  claim holds_all(result.encoding, samples) and holds_extent(result.encoding, extent)
  claim if range is some(declared) {
    every value in declared.low..=declared.high { holds_value(result.encoding, value) }
  }

  claim is_worst_error(result.encoding, samples, result.worst_error)

  // The error is under half a step, so no sample is halfway between two.
  claim 2 * result.worst_error < result.encoding.scale

  // A huge scale would meet all of those and tell the receiver nothing. So the error is also never
  // more than if the extent were cut into equal parts, give or take a unit.
  claim 2 * (result.worst_error - 1) * (1 << width) < extent.high - extent.low

  // A range says that other readings will come. So an exact fit spends about half of the codes or
  // more on the extent, unless half of its scale would need another place.
  claim if range is not none and result.worst_error == 0 and samples.min() != samples.max() {
    result.encoding.scale % 2 == 1
      or result.encoding.scale * ((1 << width) - 1) <= 2 * (extent.high - extent.low)
  }

  // No scale and offset that holds the extent gets under the lower bound, or beats a fit that's
  // called optimal.
  claim is_lower_bound(result.lower_bound, samples, extent, (1 << width) - 1)
  claim if result.is_optimal() {
    is_lower_bound(result.worst_error, samples, extent, (1 << width) - 1)
  }

  // So if any encoding that holds the extent is exact, the fit is.
  claim result.worst_error == 0 or result.lower_bound >= 1

  low = samples.min() else panic("there are samples")
  high = samples.max() else panic("there are samples")
  extent = Extent(low, high, range, width)
  exact = exact_encoding(samples, low, high, extent, width, has_range: range is not none)
    else return best_inexact_fit(samples, low, high, extent, width, work)

  Fit { encoding: exact, worst_error: 0, lower_bound: 0 }
}

// Returns an encoding with no error, if any holds the extent. There are usually many, and these are
// the rules for choosing one:
//
//                  With no range            With a range
//   Equal samples  a scale of 1             the finest scale
//   Any others     the coarsest scale       the coarsest, halved for as long as it can be
//
// At that scale, it has the highest offset that holds the extent.
fn exact_encoding(
  samples: [Sample],
  low: Sample,
  high: Sample,
  extent: Extent,
  width: Width,
  has_range: Bool,
) -> Encoding? {
  proved require are_ends_of(low, high, samples) and extent.low <= low and high <= extent.high
  proved require has_range or low < high or extent.low == extent.high
  claim never panics
  claim terminates
  claim if result is some(exact) {
    exact.width == width and holds_extent(exact, extent) and is_worst_error(exact, samples, 0)
  } else {
    low < high and is_lower_bound(1, samples, extent, (1 << width) - 1)
  }

  claim if result is some(exact) and has_range and low < high {
    exact.scale % 2 == 1 or exact.scale * ((1 << width) - 1) <= 2 * (extent.high - extent.low)
  }

  if low == high {
    if has_range { return one_code_encoding(low, high, extent, width) }
    return Encoding { width, scale: numbers.one, offset: low }
  }

  coarsest = try coarsest_exact(samples, low, high, extent, width)
  if has_range { finest_half(coarsest, extent) } else { coarsest }
}

// Returns the coarsest encoding that has no error, if it can hold the extent. If not, none can.
fn coarsest_exact(
  samples: [Sample],
  low: Sample,
  high: Sample,
  extent: Extent,
  width: Width,
) -> Encoding? {
  proved require are_ends_of(low, high, samples) and low < high
  claim never panics
  claim terminates
  claim if result is some(exact) {
    exact.width == width and holds_extent(exact, extent) and is_worst_error(exact, samples, 0)
  } else {
    is_lower_bound(1, samples, extent, (1 << width) - 1)
  }

  var scale = high - low
  for at, sample in samples {
    // The steps that suit the samples so far are just those that divide `scale`.
    invariant every divisor in 1..=2 * sample_limit {
      divides(divisor, scale)
        == (divides(divisor, high - low) and is_grid_of(divisor, low, samples[..at]))
    }

    scale = greatest_common_divisor(sample - low, scale)
  }

  coarsest = Encoding { width, scale, offset: low }
  exact = coarsest.moved_to_hold(extent) else {
    proof no_grid_has_room(samples, low, high, extent, scale, largest_code(width))
    return none
  }

  proof grid_is_exact(coarsest, samples)
  exact
}

fn greatest_common_divisor(first: i128, second: i128) -> i128 {
  proved require first >= 0 and 1 <= second <= 2 * sample_limit
  claim never panics
  claim terminates
  claim 1 <= result <= second
  claim every divisor in 1..=2 * sample_limit {
    divides(divisor, result) == (divides(divisor, first) and divides(divisor, second))
  }

  var a = first, b = second
  while b != 0 {
    invariant a >= 0 and 0 <= b <= second and (b == second or 1 <= a <= second)
    invariant every divisor in 1..=2 * sample_limit {
      (divides(divisor, a) and divides(divisor, b))
        == (divides(divisor, first) and divides(divisor, second))
    }

    decreases b

    prove every divisor in 1..=2 * sample_limit {
      if divides(divisor, b) { divides(divisor, a) == divides(divisor, a % b) }
    }

    (a, b) = (b, a % b)
  }

  a
}

// Halves the scale for as long as it can hold the extent. That only adds steps between the others.
fn finest_half(coarse: Encoding, extent: Extent) -> Encoding {
  proved require holds_extent(coarse, extent)
  claim never panics
  claim terminates
  claim result.width == coarse.width and holds_extent(result, extent)
  claim every sample: Sample {
    if error_of(coarse, sample) == 0 { error_of(result, sample) == 0 }
  }

  claim result.scale % 2 == 1
    or result.scale * ((1 << coarse.width) - 1) <= 2 * (extent.high - extent.low)

  var fine = coarse
  while fine.scale % 2 == 0 {
    invariant fine.width == coarse.width and holds_extent(fine, extent)
    invariant every sample: Sample {
      if error_of(coarse, sample) == 0 { error_of(fine, sample) == 0 }
    }

    decreases fine.scale

    half = Encoding { ..fine, scale: fine.scale / 2 }
    prove every sample: Sample {
      if error_of(fine, sample) == 0 { error_of(half, sample) == 0 }
    } by {
      steps_are_kept(fine, half, sample)
    }

    fine = half.moved_to_hold(extent) else break
  }

  fine
}

// Searches for the least error, when no fit is exact. A tie goes to one code for all of the
// samples, then to equal parts, and then to whatever the search finds first.
fn best_inexact_fit(
  samples: [Sample],
  low: Sample,
  high: Sample,
  extent: Extent,
  width: Width,
  work: Size,
) -> Fit {
  proved require samples.size <= search.max_samples and are_ends_of(low, high, samples)
  proved require extent.low <= low < high <= extent.high
  proved require is_lower_bound(1, samples, extent, (1 << width) - 1)
  claim never panics
  claim terminates
  claim result.encoding.width == width and holds_extent(result.encoding, extent)
  claim is_worst_error(result.encoding, samples, result.worst_error)
  claim 2 * result.worst_error < result.encoding.scale
  claim 2 * (result.worst_error - 1) * (1 << width) < extent.high - extent.low
  claim is_lower_bound(result.lower_bound, samples, extent, (1 << width) - 1)
  claim result.lower_bound >= 1

  // The search only has to beat the better of two plain encodings.
  var plain = even_encoding(extent, width)
  var plain_error = plain.worst_error(samples) else panic("an even encoding holds its extent")
  if (high - low + 1) / 2 <= plain_error {
    plain = one_code_encoding(low, high, extent, width)
    plain_error = plain.worst_error(samples) else panic("one code holds the samples")
  }

  proof is_a_rival(plain, samples, extent, plain_error)
  sorted = samples.sorted()
  proof order_is_ignored(samples, sorted, largest_code(width))
  prove 2 * (plain_error - 1) * (1 << width) < extent.high - extent.low
  outcome = direction.improve(sorted, extent, largest_code(width), plain_error, work)
  found = outcome.better
    else return Fit { encoding: plain, worst_error: plain_error, lower_bound: outcome.lower_bound }

  unmoved = Encoding { width, scale: found.scale, offset: found.offset }
  proof rounding_finds_the_codes(unmoved, samples, extent, found.worst_error)
  better = unmoved.moved_to_hold(extent) else panic("the search's fit has room for the extent")
  worst_error = better.worst_error(samples) else panic("the search's fit needs no clamping")
  proof is_a_rival(better, samples, extent, worst_error)
  Fit { encoding: better, worst_error, lower_bound: outcome.lower_bound }
}

// Cuts the extent into equal parts, one for each code, with a step in the middle of each. The scale
// is odd, so that no sample is exactly halfway between two steps.
fn even_encoding(extent: Extent, width: Width) -> Encoding {
  claim result.width == width and result.scale % 2 == 1 and holds_extent(result, extent)
  claim (result.scale - 2) * (1 << width) <= extent.high - extent.low

  part = extent.span() / (1 << width) + 1
  half = part / 2
  Encoding { width, scale: 2 * half + 1, offset: extent.low + half }
}

// Gives one code to all from `low` to `high`, with a step in the middle of them, and the finest
// scale that then holds the extent. A coarser scale never needs more codes, so a binary search
// finds it.
fn one_code_encoding(low: Sample, high: Sample, extent: Extent, width: Width) -> Encoding {
  proved require extent.low <= low <= high <= extent.high
  claim never panics
  claim terminates
  claim result.width == width and holds_extent(result, extent)
  claim 2 * ((high - low + 1) / 2) < result.scale
  claim every sample in low..=high { error_of(result, sample) <= (high - low + 1) / 2 }

  error = (high - low + 1) / 2
  var scale = 2 * error + 1, limit = extent.span() + 2
  spec below = if 2 * (low + (high - low) / 2 - extent.low) < limit { 0 } else { 1 }
  proof held_has_room(extent, limit, low + (high - low) / 2, largest_code(width), below)
  while scale < limit {
    invariant extent.has_room(limit, low + (high - low) / 2, largest_code(width))
      or extent.has_room(limit, high - (high - low) / 2, largest_code(width))

    middle = scale + (limit - scale) / 2
    if centered(low, high, extent, width, middle) is none {
      scale = middle + 1
    } else {
      limit = middle
    }
  }

  centered(low, high, extent, width, scale) else panic("two codes can span the whole extent")
}

// Returns the highest offset that holds the extent with a step in the middle of `low` and `high`.
// They have two middles if they're an odd number of units apart.
fn centered(low: Sample, high: Sample, extent: Extent, width: Width, scale: Scale) -> Encoding? {
  proved require low <= high
  claim never panics
  claim (result is not none)
    == (extent.has_room(scale, low + (high - low) / 2, largest_code(width))
      or extent.has_room(scale, high - (high - low) / 2, largest_code(width)))
  claim if result is some(found) {
    found.width == width and found.scale == scale and holds_extent(found, extent)
  }

  claim if result is some(found) {
    every sample in low..=high { error_of(found, sample) <= (high - low + 1) / 2 }
  }

  half = (high - low) / 2
  lower = Encoding { width, scale, offset: low + half }.moved_to_hold(extent)
  upper = Encoding { width, scale, offset: high - half }.moved_to_hold(extent) else return lower
  if lower is some(other) and other.offset > upper.offset { other } else { upper }
}
