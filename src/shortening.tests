import random
import ./firmware
import ./range { Range }
import ./written { range_of, samples_of }

fn field_of(samples: [Sample], range: Range?) -> Field {
  Field { ..Field.with_samples(none, samples, ""), range }
}

// Returns the scale, offset, worst error and lower bound of a history's best fit, once shortened.
fn shortened(history: Str, width: Width, digits: Digits, ends: Str = "") -> Text {
  samples = samples_of(history)
  range = range_of(ends)
  short = shorten(fit.best_fit(samples, width, range), digits, field_of(samples, range), samples)
  [short.encoding.scale, short.encoding.offset, short.worst_error, short.lower_bound]
    .map(units => numbers.text_of(units))
    .join(" ")
}

test "a shortened fit has an error of its own, and the same lower bound" {
  history = "0 0.2 9.9 10.1 19.8 20 29.7 29.9"
  expect shortened(history, 2, digits: 2) == "9.9 0.1 0.1 0.1"
  expect shortened(history, 2, digits: 1) == "10 0.1 0.4 0.1"
}

test "a fit keeps more digits if a sample would overflow" {
  expect shortened("1234", 2, digits: each(1, 2, 3)) == "1 1234 0 0"
  expect shortened("1234", 3, digits: each(1, 2, 3)) == "1 1230 0 0"
  expect shortened("1234", 8, digits: 1) == "1 1000 0 0"
  expect shortened("1678.25", 32, digits: 1) == "1 1678 0.25 0"
}

test "a fit keeps more digits if its range would overflow" {
  expect shortened("5", 2, digits: 1, "2.1 7.9") == "2 3 0 0"
  expect shortened("5", 2, digits: 1, "1.6 8.4") == "2.3 2.7 0 0"

  // With 2.4 and 2.6, the low end would have too little margin.
  expect shortened("5", 2, digits: 2, "1.400001 8.6") == "2.40001 2.59999 0 0"

  // Here the margin's own end would be halfway to code -1.
  expect shortened("5", 2, digits: each(1, 2, 17), "1.4000086 8.6")
    == "2.400000000000000000001 2.599999999999999999999 0 0"
}

test "a sample may be halfway between two codes, but not halfway to one that the width lacks" {
  expect shortened("14.5", 3, digits: 1) == "1 10 0.5 0"
  expect shortened("13.5", 2, digits: 1) == "1 13.5 0 0"
  expect shortened("19.5", 32, digits: each(1, 2)) == "1 19.5 0 0"
}

test "a fit keeps over 17 digits if it needs them" {
  sample = "99999999999999.999999999999999999998"
  expect shortened("{sample} 99999999999999.999999999999999999999", 1, digits: each(1, 17))
    == "0.000000000000000000001 {sample} 0 0"
}

// The rest is a slow model for small numbers. It follows README.md and NOTES.md, and shares
// nothing with the code.
fn round_by_text(number: Int, digits: Int) -> Int {
  text = "{number.abs()}"
  if text.size <= digits { return number }
  kept = text[..digits].to_int() else panic("those are digits")
  (dropped, half) = (text[digits..], "5".pad_end(text.size - digits, '0'))
  goes_up = dropped > half or (dropped == half and kept % 2 == 1)
  number.sign() * (if goes_up { kept + 1 } else { kept }) * 10.pow(dropped.size)
}

// Returns none if firmware could give the value a code that the width doesn't have.
fn error_by_trial(value: Int, scale: Int, offset: Int, width: Int) -> Int? {
  distances = List.filled_by(2.pow(width) + 2, at => (value - offset - (at - 1) * scale).abs())
  least = distances.min() else panic("there are codes")
  if distances.first() == least or distances.last() == least { none } else { least }
}

test "random fits are shortened as the model says" {
  var rng = random.new(1), lengthened = 0, worsened = 0
  size = each(1, 100_000)  // The smaller numbers have no margin.
  for _ in 0..3_000 {
    (start, span) = (rng.below(4_000 * size) - 2_000 * size, 1 + rng.below(1_500 * size))
    history = List.filled_by(2 + rng.below(5), _ => start + rng.below(span))
    low = start + rng.below(span) - span / 2
    ends: List<Int> = if rng.below(2) == 0 or history.min() == history.max() {
      [low, low + span]
    } else {
      []
    }

    (width, digits) = (1 + rng.below(5), 1 + rng.below(3))

    samples: List<Sample> = history.map(sample => Sample(sample))
    range = if ends is [from, to] { some(Range { low: from, high: to }) } else { none }
    full = fit.best_fit(samples, width, range, work: rng.below(2_000))
    short = shorten(full, digits, field_of(samples, range), samples)

    (least, most) = ((history + ends).min() else never, (history + ends).max() else never)
    margin = min(max(least.abs(), most.abs()) / 1_000_000, (most - least) / 4 / 2.pow(width))
    for kept in digits..11 {
      scale = round_by_text(Int(full.encoding.scale), kept)
      offset = round_by_text(Int(full.encoding.offset), kept)
      if (history + ends + [least - margin, most + margin]).any(
        it => error_by_trial(it, scale, offset, width) is none
      ) {
        expect kept < 10
        lengthened += 1
        continue
      }

      worst = history.filter_map(it => error_by_trial(it, scale, offset, width)).max()
      expect short.encoding == Encoding { width, scale, offset }
      expect worst == Int(short.worst_error) and short.lower_bound == full.lower_bound
      break
    }

    if short.worst_error > full.worst_error { worsened += 1 }
  }

  expect lengthened > 300 and worsened > 300
}

test "any fit can be shortened" (first: Sample, rest: List<Sample>, width: Width, digits: Digits) {
  samples: List<Sample> = [first] + rest
  full = fit.best_fit(samples, width, work: 2_000)
  short = shorten(full, digits, field_of(samples, none), samples)
  expect short.encoding.worst_error(samples) == short.worst_error
}

// This knows nothing of margins but README.md's word on which fields are fit for which floats.
test "no fit or shortened row overflows in floats that are precise enough for its field" {
  set_time_limit(120s)
  var rng = random.new(2), tried = 0, overflowed = 0
  for _ in 0..3_000 {
    unit = numbers.one / 10.pow(13) * 10.pow(rng.below(17))
    (span, start) = (1 + rng.below(10.pow(1 + rng.below(5))), 10.pow(rng.below(11)))
    first = rng.below(2 * start) - start
    samples: List<Sample> =
      List.filled_by(1 + rng.below(12), _ => Sample((first + rng.below(span + 1)) * unit))
    range = if rng.below(3) == 0 {
      none
    } else {
      some(Range { low: (first - rng.below(2 * span)) * unit, high: (first + span) * unit })
    }

    (width, digits) = (1 + rng.below(1 + rng.below(32)), 1 + rng.below(17))
    full = fit.best_fit(samples, width, range, work: 2_000)
    short = shorten(full, digits, field_of(samples, range), samples)

    values: List<Sample> = samples + (if range is some(it) { [it.low, it.high] } else { [] })
    (low, high) = (values.min() else never, values.max() else never)
    (part, magnitude) = ((high - low) >> width, max(-low, high))
    for row in [full.encoding, short.encoding] {
      (scale, offset) = (numbers.text_of(row.scale), numbers.text_of(row.offset))
      var codes = List<F64>()
      for value in values.map(it => numbers.text_of(it)) {
        if part > magnitude / 250_000 { codes += firmware.codes_in_f32(value, scale, offset) }
        if part > max(magnitude / 10.pow(14), 100) {
          codes += firmware.codes_in_f64(value, scale, offset)
        }
      }

      if not codes.is_empty() { tried += 1 }
      if codes.any(code => code < 0.0 or code >= F64(1 << width)) { overflowed += 1 }
    }
  }

  expect overflowed == 0
  expect tried > 4_000
}
