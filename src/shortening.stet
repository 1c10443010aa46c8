// Rounds a fit's scale and offset for people to read. What's left is another fit, which may
// overflow and has an error of its own.
import ./encoding { Encoding, Width, holds_extent, holds_value, is_worst_error }
import ./extent { Extent }
import ./field { Field }
import ./fit { Fit }
import ./numbers { Sample, round_to_digits }
import ./rival { is_lower_bound }
import ./search

pub type Digits = Int where 1 <= it <= 17

// No scale or offset has more significant digits than this.
const all_digits = 37

spec fn has_ends_of(field: Field, samples: [Sample]) -> Bool {
  samples.has(field.low)
    and samples.has(field.high)
    and every sample in samples { field.low <= sample <= field.high }
}

// Whether no sample and no value in the range or the margin overflows, whichever way a tie is
// rounded.
spec fn never_overflows(encoding: Encoding, field: Field, samples: [Sample]) -> Bool {
  (every sample in samples { holds_value(encoding, sample) })
    and (if field.range is some(range) {
      every value in range.low..=range.high { holds_value(encoding, value) }
    } else {
      true
    })
    and holds_extent(encoding, field.extent(encoding.width))
}

// Whether all that a row of the sheet says of this fit is true.
spec fn is_true(fit: Fit, field: Field, samples: [Sample]) -> Bool {
  largest_code = (1 << fit.encoding.width) - 1
  never_overflows(fit.encoding, field, samples)
    and is_worst_error(fit.encoding, samples, fit.worst_error)
    and 2 * fit.worst_error <= fit.encoding.scale
    and is_lower_bound(fit.lower_bound, samples, field.extent(fit.encoding.width), largest_code)
}

// Returns one of a field's fits with `digits` significant digits, or as few more as it takes not to
// overflow. `samples` is the field's whole history.
pub fn shorten(full: Fit, digits: Digits, field: Field, samples: [Sample]) -> Fit {
  require not samples.is_empty()
  claim result.encoding.width == full.encoding.width and result.lower_bound == full.lower_bound
  claim if has_ends_of(field, samples) and is_true(full, field, samples) {
    is_true(result, field, samples)
  }

  // It only departs from the digits that were asked for if they would overflow.
  claim if holds_extent(rounded(full.encoding, digits), field.extent(full.encoding.width)) {
    result.encoding == rounded(full.encoding, digits)
  }

  claim if rounded(full.encoding, digits) == full.encoding
      and has_ends_of(field, samples)
      and never_overflows(full.encoding, field, samples) {
    result == full
  }

  short = shortest_holding(full.encoding, digits, field.extent(full.encoding.width))
  if short == full.encoding { return full }
  worst_error = short.worst_error(samples) else panic("no sample is outside its field's ends")
  Fit { encoding: short, worst_error, lower_bound: full.lower_bound }
}

fn shortest_holding(full: Encoding, digits: Digits, extent: Extent) -> Encoding {
  claim result.width == full.width
  claim result == full or holds_extent(result, extent)
  claim if holds_extent(rounded(full, digits), extent) { result == rounded(full, digits) }

  for kept in digits..all_digits {
    invariant kept == digits or not holds_extent(rounded(full, digits), extent)

    short = rounded(full, kept)
    if short.holds(extent) { return short }
  }

  full
}

fn rounded(full: Encoding, digits: Int) -> Encoding {
  Encoding {
    ..full,
    scale: round_to_digits(full.scale, digits),
    offset: round_to_digits(full.offset, digits),
  }
}

// The fitter's answer is what `shorten` needs to be given.
pub proof fn best_fit_is_true(field: Field, samples: [Sample], width: Width, work: Size) {
  require 1 <= samples.size <= search.max_samples and has_ends_of(field, samples)
  claim if fit.best_fit(samples, width, field.range, work) returns found {
    is_true(found, field, samples)
  }
}
