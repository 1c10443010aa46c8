// Rounds a fit's scale and offset for people to read. What's left is another fit, which may
// overflow and has an error of its own.
import ./encoding { Encoding }
import ./field { Field }
import ./fit { Fit }
import ./numbers { Sample, round_to_digits }

pub type Digits = Int where 1 <= it <= 17

// No scale or offset has more significant digits than this.
const all_digits = 37

// Returns one of a field's fits with `digits` significant digits, or as few more as it takes not to
// overflow. `samples` is the field's whole history.
pub fn shorten(full: Fit, digits: Digits, field: Field, samples: [Sample]) -> Fit {
  require not samples.is_empty()

  short = shortest_holding(full.encoding, digits, field)
  if short == full.encoding { return full }
  worst_error = short.worst_error(samples) else panic("no sample is outside its field's ends")
  Fit { encoding: short, worst_error, lower_bound: full.lower_bound }
}

fn shortest_holding(full: Encoding, digits: Digits, field: Field) -> Encoding {
  for kept in digits..all_digits {
    short = rounded(full, kept)
    if holds_field(short, field) { return short }
  }

  full
}

fn rounded(full: Encoding, digits: Int) -> Encoding {
  Encoding {
    ..full,
    scale: round_to_digits(full.scale, digits),
    offset: round_to_digits(full.offset, digits),
  }
}

// Rounding keeps samples in order, so only the lowest and highest need to be tried.
fn holds_field(short: Encoding, field: Field) -> Bool {
  short.holds_from(field.low, field.high)
    and (if field.range is some(range) { short.holds(range) } else { true })
}
