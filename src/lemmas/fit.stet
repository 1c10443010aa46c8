// Facts that the proofs in fit.stet use.
part of fit

spec fn divides(divisor: Int, number: Int) -> Bool {
  divisor >= 1 and number.floor_mod(divisor) == 0
}

spec fn is_grid_of(step: Int, low: Int, samples: [Sample]) -> Bool {
  every sample in samples { divides(step, sample - low) }
}

// A rival with no error puts the samples on a grid, whose step divides the coarsest one's.
proof fn no_grid_has_room(
  samples: [Sample],
  low: Sample,
  high: Sample,
  coarsest: Int,
  largest_code: Int,
) {
  require samples.has(low) and samples.has(high) and low < high
  require coarsest >= 1 and (high - low) / coarsest > largest_code and largest_code >= 1
  require every step in 1..=2 * sample_limit {
    if is_grid_of(step, low, samples) { divides(step, coarsest) }
  }

  claim is_lower_bound(1, samples, none, largest_code)

  prove every rival: Rival {
    every first in 0..=largest_code {
      every last in 0..=largest_code {
        if rival.covers(samples, largest_code)
            and rival.is_near(low, first)
            and rival.is_near(high, last) {
          rival.error >= 1
        }
      }
    }
  } by {
    if rival.error == 0 {
      prove every sample in samples {
        every code in 0..=largest_code {
          if rival.is_near(sample, code) { divides(rival.scale, sample - low) }
        }
      }

      prove is_grid_of(rival.scale, low, samples)
      prove high - low == (last - first) * rival.scale
    }
  }
}

proof fn grid_is_exact(exact: Encoding, samples: [Sample], high: Sample) {
  require samples.size >= 1 and every sample in samples { exact.offset <= sample <= high }
  require is_grid_of(exact.scale, exact.offset, samples)
  require (high - exact.offset) / exact.scale < 1 << exact.width
  claim holds_all(exact, samples) and is_worst_error(exact, samples, 0)
}

spec fn rival_of(chosen: Encoding, error: Int) -> Rival {
  Rival { scale: chosen.scale, offset: chosen.offset, error }
}

// An encoding that has been measured is one of the rivals, so a lower bound applies to it.
proof fn is_a_rival(chosen: Encoding, samples: [Sample], worst: Int) {
  require holds_all(chosen, samples) and is_worst_error(chosen, samples, worst)
  claim rival_of(chosen, worst).covers(samples, (1 << chosen.width) - 1)

  prove every sample in samples {
    rival_of(chosen, worst).is_near(sample, encoding.nearest_code(chosen, sample))
  }
}

proof fn order_is_ignored(samples: [Sample], sorted: [Sample], largest_code: Int) {
  require is_permutation(sorted, samples)
  claim every rival: Rival {
    rival.covers(sorted, largest_code) == rival.covers(samples, largest_code)
  }
}

// An error that beats cutting the range into equal parts is under half a step. So the codes that
// keep within it are the ones that rounding gives.
proof fn rounding_finds_the_codes(
  chosen: Encoding,
  samples: [Sample],
  low: Sample,
  high: Sample,
  error: Int,
) {
  spec largest = (1 << chosen.width) - 1
  spec found = rival_of(chosen, error)

  require found.covers(samples, largest) and samples.has(low) and samples.has(high)
  require 2 * error * (1 << chosen.width) < high - low

  claim 2 * error < chosen.scale and holds_all(chosen, samples)
  claim every sample in samples { encoding.error_of(chosen, sample) <= error }

  prove every first in 0..=largest {
    every last in 0..=largest {
      if found.is_near(low, first) and found.is_near(high, last) { 2 * error < chosen.scale }
    }
  }

  prove 2 * error < chosen.scale
}
