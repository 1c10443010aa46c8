// Facts that the proofs in fit.stet use.
part of fit

spec fn are_ends_of(low: Sample, high: Sample, samples: [Sample]) -> Bool {
  samples.has(low) and samples.has(high) and every sample in samples { low <= sample <= high }
}

spec fn divides(divisor: Int, number: Int) -> Bool {
  divisor >= 1 and number.floor_mod(divisor) == 0
}

spec fn is_grid_of(step: Int, low: Int, samples: [Sample]) -> Bool {
  every sample in samples { divides(step, sample - low) }
}

// A rival with no error puts the samples on a grid, whose step divides the coarsest one's.
proof fn no_grid_has_room(
  samples: [Sample],
  low: Sample,
  high: Sample,
  extent: Extent,
  coarsest: Int,
  largest_code: Int,
) {
  require samples.has(low) and samples.has(high) and low < high
  require coarsest >= 1 and not extent.has_room(coarsest, low, largest_code) and largest_code >= 1
  require every step in 1..=2 * sample_limit {
    if is_grid_of(step, low, samples) { divides(step, coarsest) }
  }

  claim is_lower_bound(1, samples, extent, largest_code)

  prove every rival: Rival {
    every first in 0..=largest_code {
      every last in 0..=largest_code {
        if rival.covers(samples, largest_code)
            and rival.holds(extent, largest_code, 0)
            and rival.is_near(low, first)
            and rival.is_near(high, last) {
          rival.error >= 1
        }
      }
    }
  } by {
    if rival.error == 0 {
      prove is_grid_of(rival.scale, low, samples)
      coarser_holds_too(extent, rival.scale, coarsest, low, largest_code, first)
    }
  }
}

proof fn grid_is_exact(exact: Encoding, samples: [Sample]) {
  require samples.size >= 1 and is_grid_of(exact.scale, exact.offset, samples)
  claim is_worst_error(exact, samples, 0)
}

proof fn steps_are_kept(whole: Encoding, half: Encoding, sample: Int) {
  require whole.scale == 2 * half.scale and whole.offset == half.offset
  claim if error_of(whole, sample) == 0 { error_of(half, sample) == 0 }

  if error_of(whole, sample) == 0 {
    prove sample == half.offset + 2 * encoding.nearest_code(whole, sample) * half.scale
  }
}

spec fn rival_of(chosen: Encoding, error: Int) -> Rival {
  Rival { scale: chosen.scale, offset: chosen.offset, error }
}

// An encoding that has been measured is one of the rivals, so a lower bound applies to it.
proof fn is_a_rival(chosen: Encoding, samples: [Sample], extent: Extent, worst: Int) {
  require holds_all(chosen, samples) and is_worst_error(chosen, samples, worst)
  require holds_extent(chosen, extent)
  claim rival_of(chosen, worst).holds(extent, (1 << chosen.width) - 1, 0)
  claim rival_of(chosen, worst).covers(samples, (1 << chosen.width) - 1)

  prove every sample in samples {
    rival_of(chosen, worst).is_near(sample, encoding.nearest_code(chosen, sample))
  }
}

proof fn order_is_ignored(samples: [Sample], sorted: [Sample], largest_code: Int) {
  require is_permutation(sorted, samples)
  claim every rival: Rival {
    rival.covers(sorted, largest_code) == rival.covers(samples, largest_code)
  }
}

// An error that beats cutting the extent into equal parts is under half a step. So the codes that
// keep within it are the ones that rounding gives.
proof fn rounding_finds_the_codes(chosen: Encoding, samples: [Sample], extent: Extent, error: Int) {
  spec largest = (1 << chosen.width) - 1

  require direction.has_steps_near(rival_of(chosen, error), samples, largest)
  require extent.has_room(chosen.scale, chosen.offset, largest)
  require 2 * error * (1 << chosen.width) < extent.high - extent.low

  claim 2 * error < chosen.scale
  claim every sample in samples { error_of(chosen, sample) <= error }
}
