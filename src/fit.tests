import random
import ./written { range_of, samples_of }

// Fits samples that are written as a user would, and returns the scale, offset and worst error.
fn fit_of(history: Str, width: Width, range: Str = "") -> Text {
  fit = best_fit(samples_of(history), width, range_of(range))
  expect fit.is_optimal()
  [fit.encoding.scale, fit.encoding.offset, fit.worst_error].map(n => numbers.text_of(n)).join(" ")
}

test "with no range, samples on a grid are encoded exactly, by the coarsest scale that can" {
  expect fit_of("3.3 3.05 3.15 3.3", each(3, 32)) == "0.05 3.05 0"
  expect fit_of("-40 125", 1) == "165 -40 0"
}

test "a grid that takes every code leaves room for the margin" {
  expect fit_of(List.filled_by(256, at => "{at}").join(" "), 8) == "1 0 0"
  expect fit_of(List.filled_by(4, at => "10000000000000{at}").join(" "), 2) == "1 100000000000000 0"
}

test "with no range, a constant field has a scale of one" {
  expect fit_of("-7.5 -7.5", each(1, 32)) == "1 -7.5 0"
}

test "the most extreme samples fit at every width" {
  most = numbers.sample_limit - 1
  samples: List<Sample> = [most, -most, 1 - most, 0, most - 3]
  width = Width.of(each(1..33)) else panic("that's a width")
  fit = best_fit(samples, width, work: 20_000)
  expect fit.encoding.worst_error(samples) == fit.worst_error
}

test "any history has a fit, with no sample halfway between steps" (
  first: Sample,
  rest: List<Sample>,
  width: Width,
) {
  fit = best_fit([first] + rest, width, work: 5_000)
  expect 2 * fit.worst_error < fit.encoding.scale
}

// The least worst error of any scale and offset, found by trying them all. It's written from the
// spec, and shares nothing with the code.
fn least_error_by_trial(samples: [Int], width: Int) -> Int {
  (low, high) = (samples.min() else panic("no samples"), samples.max() else panic("no samples"))
  span = high - low
  var least = span
  for scale in 1..=2 * span {
    // An offset over `low + least` is too far from the lowest sample. One that's a step or more
    // under `low` only wastes the first code.
    for offset in low - scale..=low + least {
      var worst = 0
      for sample in samples {
        code = (2 * (sample - offset) + scale).floor_div(2 * scale)
        error = if 0 <= code < 2.pow(width) { (sample - offset - code * scale).abs() } else { span }
        worst = max(worst, error)
        if worst >= least { break }
      }

      least = min(least, worst)
    }
  }

  least
}

fn expect_least_error(samples: [Int], width: Width, cut_short_at: Size) {
  least = least_error_by_trial(samples, width)
  history: List<Sample> = samples.map(sample => Sample(sample))
  fit = best_fit(history, width)
  expect fit.worst_error == least and fit.is_optimal()
  expect 2 * fit.worst_error < fit.encoding.scale

  hurried = best_fit(history, width, work: cut_short_at)
  expect hurried.lower_bound <= least <= hurried.worst_error
}

test "no scale and offset beats the fit, for every small history" {
  for bits in 1..1 << 12 {
    samples: List<Int> =
      [0] + List.filled_by(12, at => at + 1).filter(at => (bits >> (at - 1)) % 2 == 1)
    for width in 1..=3 { expect_least_error(samples, width, cut_short_at: bits % 20) }
  }
}

test "no scale and offset beats the fit, for random histories" {
  set_time_limit(120s)
  var rng = random.new(1)
  for _ in 0..600 {
    (span, grid) = (2 + rng.below(400), 1 + rng.below(60))
    noise = 1 + rng.below(grid)
    samples =
      List.filled_by(2 + rng.below(30), _ => rng.below(span) / grid * grid + rng.below(noise) - 200)
    expect_least_error(samples, 1 + rng.below(6), cut_short_at: rng.below(1_000))
  }
}

test "clusters are fitted much better than equal parts would fit them" {
  expect fit_of("0 0.2 9.9 10.1 19.8 20 29.7 29.9", 2) == "9.9 0.1 0.1"
}

// A 12-bit converter's steps of 3.3 / 4096 V, which were logged to six places.
test "a converter's own step is found, even with bits to spare" {
  var rng = random.new(2)
  samples: List<Sample> = List.filled_by(300, _ => {
    Sample(i128((rng.below(4096) * 3_300_000 + 2048) / 4096) * (numbers.one / 1_000_000))
  })

  fit = best_fit(samples, Width(each(12, 14)))
  expect fit.is_optimal()
  expect numbers.text_of(fit.encoding.scale).starts_with("0.00080566")
  expect fit.worst_error <= numbers.one / 2_000_000
}

test "a 16-bit converter's step is found when its readings are logged to every digit" {
  set_time_limit(120s)
  samples: List<Sample> = List.filled_by(65_536, code => {
    Sample(i128(code) * 3_300_000_000_000_000 / 65_535 * 1_000_000)  // Volts, to 15 places.
  })

  fit = best_fit(samples, 16)
  expect fit.is_optimal()

  // Half of the readings' last place, and a little for rounding the step to 21 places.
  expect fit.worst_error <= 500_000 + 65_536 / 4
}

// 2,000 readings from the code `first` up, worked out in floats and printed to every digit.
fn converter_log(first: Int, volts: F64, bits: Int) -> List<Sample> {
  samples_of(
    List.filled_by(2_000, at => "{F64(first + at) * volts / F64((1 << bits) - 1)}").join(" ")
  )
}

test "a dropout doesn't hide a converter's step" {
  set_time_limit(120s)
  marked = best_fit(
    converter_log(30_000, 3.3, 16) + samples_of(each("9999", "-9999")),
    28,
    work: 40_000_000,
  )
  expect marked.is_optimal() and marked.worst_error < numbers.one / 10.pow(13)

  zeroed = best_fit(converter_log(16_000_000, 5.0, 24) + samples_of("0"), 24, work: 40_000_000)
  expect zeroed.is_optimal() and zeroed.worst_error < numbers.one / 10.pow(14)
}

test "a search that runs out of work says so" {
  var rng = random.new(3)
  samples: List<Sample> = List.filled_by(50, _ => Sample(rng.below(1 << 60)))
  expect not best_fit(samples, 32, work: 10_000).is_optimal()
}

// A search that overflowed would leave its fit waiting for good.
test "tight clusters beside huge outliers are fitted at any width" {
  set_time_limit(120s)
  var rng = random.new(4)
  for _ in 0..1_500 {
    samples: List<Sample> = List.filled_by(3 + rng.below(8), _ => {
      size = i128(rng.below(10.pow(rng.below(19)))) * 10.pow(rng.below(19)) + rng.below(3)
      Sample(if rng.below(4) == 0 { -size } else { size })
    })

    fit = best_fit(samples, Width(1 + rng.below(32)), work: 3_000)
    expect 2 * fit.worst_error < fit.encoding.scale
  }
}

// The tests above have histories that span a few hundred units. Those below are of a real size.

// Returns a number from 0 to `limit - 1`, with every digit drawn at random.
fn draw(edit rng: random.Rng, limit: i128) -> i128 {
  ((i128(rng.below(1 << 60)) << 60) + rng.below(1 << 60)) % limit
}

// The least worst error for three samples in rising order, found by trying every pair of codes for
// the upper two. With the codes chosen, the offsets that the samples ask for are closest together
// at a scale that's next to one where two of them are equal.
fn least_error_of_three(samples: [Sample], width: Width) -> i128 {
  (middle, top) = (samples[1] - samples[0], samples[2] - samples[0])
  var least = top
  for top_code in 1..2.pow(width) {
    for middle_code in 0..=top_code {
      for (rise, steps) in [
        (top, top_code),
        (middle, max(middle_code, 1)),
        (top - middle, max(top_code - middle_code, 1)),
      ] {
        for scale in [rise / steps, rise / steps + 1] {
          (second, third) = (middle - middle_code * scale, top - top_code * scale)
          least = min(least, (max(0, max(second, third)) - min(0, min(second, third)) + 1) / 2)
        }
      }
    }
  }

  least
}

test "no choice of codes beats the fit, for three readings at 8 bits" {
  set_time_limit(120s)
  var rng = random.new(5)
  for _ in 0..20 {
    samples: List<Sample> =
      List.filled_by(3, _ => Sample(draw(edit rng, 50 * numbers.one) - 10 * numbers.one))
    least = least_error_of_three(samples.sorted(), 8)
    fit = best_fit(samples, 8)
    expect fit.worst_error == least and fit.is_optimal()

    hurried = best_fit(samples, 8, work: rng.below(1_000))
    expect hurried.lower_bound <= least <= hurried.worst_error
  }
}

// A scale and offset that the search isn't told. Readings are made from them, and then disturbed by
// up to `noise`.
data Hidden { scale: i128, offset: i128, noise: i128 }

// `halvings` is the fewest and the most times that the scale is halved to give the noise.
fn draw_hidden(edit rng: random.Rng, width: Int, halvings: (Int, Int)) -> Hidden {
  scale = (numbers.one + draw(edit rng, 400 * numbers.one)) >> width
  offset = draw(edit rng, 100 * numbers.one) - 50 * numbers.one
  (least, most) = halvings
  Hidden { scale, offset, noise: scale >> (least + rng.below(most - least + 1)) }
}

// Draws `count` readings, from among `codes` codes that begin at `first`.
fn Hidden.readings(
  self,
  edit rng: random.Rng,
  count: Size,
  codes: Int,
  first: Int = 0,
) -> List<Sample> {
  List.filled_by(count, _ => {
    step = @offset + (first + rng.below(codes)) * @scale
    Sample(step + draw(edit rng, 2 * @noise + 1) - @noise)
  })
}

test "a hidden encoding never beats the lower bound, at 8 to 24 bits" {
  set_time_limit(120s)
  var rng = random.new(6), settled = 0
  for width in 8..=24 {
    for _ in 0..6 {
      hidden = draw_hidden(edit rng, width, halvings: (2, 31))
      count = 5 + rng.below(60)
      samples = hidden.readings(edit rng, count, codes: 1 << width)
      fit = best_fit(samples, width, work: 100_000)
      expect fit.lower_bound <= hidden.noise

      // The same history upside down has the same least error, but is searched from its other end.
      mirrored = best_fit(samples.map(sample => Sample(-sample)), width, work: 100_000)
      expect fit.lower_bound <= mirrored.worst_error and mirrored.lower_bound <= fit.worst_error
      if fit.is_optimal() { settled += 1 }
    }
  }

  expect settled >= 50  // A search that always gave up would pass the rest.
}

// The claims let a search give up whenever it likes. If the work of following the right codes grew
// faster than the history, it would give up on any long one, and return little more than equal
// parts.
test "a hidden encoding is matched with work that's in proportion to the history" {
  set_time_limit(120s)
  var rng = random.new(7)
  for _ in 0..16 {
    (count, spare_bits) = (3_000 + rng.below(3_000), rng.below(3))
    bits = 11 + rng.below(7)

    // With much more noise than this, equal parts would be as good as the hidden encoding.
    hidden = draw_hidden(edit rng, bits, halvings: (spare_bits + 3, spare_bits + 47))
    samples = hidden.readings(edit rng, count, codes: 1 << bits)
    fit = best_fit(samples, Width(bits + spare_bits), work: 100 * count)
    expect fit.worst_error <= hidden.noise and fit.is_optimal()
  }
}

// The log's readings are close together, and the stray one is up to the whole width away. It may be
// off the grid, and is logged several times, as a dropout is.
test "a stray reading hides no hidden encoding, whichever side it's on" {
  set_time_limit(120s)
  var rng = random.new(12)
  side = each(1, -1)
  for _ in 0..40 {
    (width, count) = (20 + rng.below(13), 200 + rng.below(1_000))
    hidden = draw_hidden(edit rng, width, halvings: (10, 29))
    Hidden { scale, offset, noise } = hidden
    log: List<Sample> = hidden.readings(edit rng, count, codes: 2_000)
      .map(it => Sample(offset + side * (it - offset)))

    (steps, miss) = ((1 << (width - 1)) >> rng.below(6), rng.below(2) * draw(edit rng, scale))
    stray = List.filled(1 + rng.below(20), Sample(offset + side * (steps * scale + miss)))
    fit = best_fit(log + stray, width, work: 10_000_000)

    // To reach the stray reading, the scale may have to stretch by a step in all of those.
    expect fit.is_optimal() and fit.worst_error <= noise + 2_000 * miss / steps + 2_000
  }
}

// The tests below are of fields that have a range.

test "an exact fit has the highest offset that holds the range" {
  expect fit_of("20 20.5 21 22", 9, each("-40 125", "-40.2 125.2")) == "0.5 -40 0"
  expect fit_of("20 20.5 21 22", 9, "-40.25 125") == "0.5 -40.5 0"  // -40.25 would be a tie.
  expect fit_of("0 1 2", 2, "-0.4 3.4") == "1 0 0"
}

test "with a range, an exact fit's scale is halved for as long as it holds everything" {
  expect fit_of("0 100", 16, "0 100") == "0.0030517578125 0 0"
  expect fit_of("0 100", 8, "40 60") == "0.78125 0 0"
  expect fit_of("20 20.5 21 22", 12, "-40 125") == "0.0625 -40 0"
  expect fit_of("0 100", each(8, 16)) == "100 0 0"
}

test "halving stops at 21 places" {
  expect fit_of("0 3e-21", 8, "0 3e-21") == "0.000000000000000000003 0 0"
  expect fit_of("0 1", 32, "0 1") == "0.000000476837158203125 0 0"
}

test "a fit gives up as little as it can to hold the range" {
  expect fit_of("0 1 2", 2, "0 4") == "1.2000016 -0.200001599999999999999 0.200001600000000000001"

  clusters = "0 0.2 9.9 10.1 19.8 20 29.7 29.9"
  expect fit_of(clusters, 2, each("5 6", "-4 34")) == "9.9 0.1 0.1"
  expect fit_of(clusters, 2, "0 36") == "10.525018 -0.837526999999999999999 1.037527000000000000001"
}

test "a fit that gives the samples one code doesn't waste the width" {
  finest = "3.333340000000000000001 1.666659999999999999999"
  expect fit_of("4.9 5.1", 2, "0 10") == "{finest} 0.1"
  expect fit_of("5", 2, "0 10") == "{finest} 0"
}

// The codes that a value may get, if a tie is rounded down and if it's rounded up.
fn codes_by_trial(value: Int, scale: Int, offset: Int) -> [Int; 2] {
  [
    (2 * (value - offset) - scale).ceil_div(2 * scale),
    (2 * (value - offset) + scale).floor_div(2 * scale),
  ]
}

data Trial { scale: Int, offset: Int, error: Int, has_one_code: Bool }

// Measures a scale and offset, unless it leaves a sample on a tie or fails to hold something.
fn trial(samples: [Int], ends: [Int], width: Int, scale: Int, offset: Int) -> Trial? {
  for value in ends {
    if codes_by_trial(value, scale, offset).any(code => code < 0 or code >= 2.pow(width)) {
      return none
    }
  }

  var error = 0, has_one_code = true
  for sample in samples {
    [down, up] = codes_by_trial(sample, scale, offset)
    if down != up or up < 0 or up >= 2.pow(width) { return none }
    error = max(error, (sample - offset - up * scale).abs())
    if up != codes_by_trial(samples[0], scale, offset)[1] { has_one_code = false }
  }

  Trial { scale, offset, error, has_one_code }
}

// How far a fit has to reach beyond the lowest and highest of the samples and the range's ends.
fn margin_of(low: i128, high: i128, width: Int) -> i128 {
  min(max(low.abs(), high.abs()) / 1_000_000, (high - low) / 4 / 2.pow(width))
}

fn with_margin(values: [Int], width: Int) -> [Int; 2] {
  (low, high) = (values.min() else panic("no samples"), values.max() else panic("no samples"))
  margin = Int(margin_of(low, high, width))
  [low - margin, high + margin]
}

// Every scale and offset that holds the ends with the least error, found by trying them all. It
// follows README.md and NOTES.md, and shares nothing with the code.
fn best_by_trial(samples: [Int], ends: [Int], width: Int) -> List<Trial> {
  (low, high) = (ends[0], ends[1])
  var best = List<Trial>()
  for scale in 1..=2 * (high - low) + 2 {
    for offset in low - scale..=low + scale {
      tried = trial(samples, ends, width, scale, offset) else continue
      if best.first() is some(first) and tried.error != first.error {
        if tried.error > first.error { continue }
        best.clear()
      }

      best.push(tried)
    }
  }

  best
}

fn expect_best_in_range(samples: [Int], low: Int, high: Int, width: Width, cut_short_at: Size) {
  ends = with_margin(samples + [low, high], width)
  best = best_by_trial(samples, ends, width)
  history: List<Sample> = samples.map(sample => Sample(sample))
  fit = best_fit(history, width, Range { low, high })
  (scale, offset) = (Int(fit.encoding.scale), Int(fit.encoding.offset))
  chosen = trial(samples, ends, width, scale, offset) else panic("the fit doesn't hold")
  expect chosen.error == best[0].error and fit.worst_error == chosen.error and fit.is_optimal()
  if chosen.has_one_code {
    expect best.filter(it => it.has_one_code).min_by(it => (it.scale, -it.offset)) == chosen
  } else if chosen.error == 0 {
    var halved = best.map(it => it.scale).max() else panic("the fit is one of them")
    while best.any(it => 2 * it.scale == halved) { halved /= 2 }

    expect best.filter(it => it.scale == halved).max_by(it => it.offset) == chosen
  }

  hurried = best_fit(history, width, Range { low, high }, work: cut_short_at)
  expect hurried.lower_bound <= chosen.error <= hurried.worst_error
  expect hurried.encoding.holds(Extent { low: ends[0], high: ends[1] })
}

test "no scale and offset that holds the range beats the fit, for every small history" {
  set_time_limit(120s)
  for bits in 0..1 << 6 {
    samples: List<Int> =
      [0] + List.filled_by(6, at => at + 1).filter(at => (bits >> (at - 1)) % 2 == 1)
    for low in -7..=2 {
      for high in low + 1..=12 {
        for width in 1..=3 {
          expect_best_in_range(samples, low, high, width, cut_short_at: bits % 20)
        }
      }
    }
  }
}

test "no scale and offset that holds the range beats the fit, for random histories" {
  set_time_limit(120s)
  var rng = random.new(8)

  // These give no margin, one that goes by the magnitude, and one that goes by the width.
  start = each(0, 2_000_000, -1_000_000_000)
  for _ in 0..600 {
    (span, grid, beyond) = (2 + rng.below(200), 1 + rng.below(40), 1 + rng.below(100))
    noise = 1 + rng.below(grid)
    samples = List.filled_by(1 + rng.below(12), _ => {
      start + rng.below(span) / grid * grid + rng.below(noise)
    })

    low = start + span / 4 - rng.below(span / 4 + beyond)
    high = start + span - span / 4 + rng.below(span / 4 + beyond)
    expect_best_in_range(samples, low, high, 1 + rng.below(5), cut_short_at: rng.below(1_000))
  }
}

test "no scale and offset that holds the margin beats the fit, with no range" {
  set_time_limit(120s)
  var rng = random.new(11)
  for _ in 0..600 {
    (start, span, width) = (10.pow(6 + rng.below(3)), 2 + rng.below(200), 1 + rng.below(4))
    samples = [start, start + span] + List.filled_by(rng.below(30), _ => start + rng.below(span))
    ends = with_margin(samples, width)
    fit = best_fit(samples.map(sample => Sample(sample)), width)
    chosen = trial(samples, ends, width, Int(fit.encoding.scale), Int(fit.encoding.offset))
    expect chosen?.error == best_by_trial(samples, ends, width)[0].error and fit.is_optimal()
  }
}

test "a range between the lowest and highest samples only changes an exact fit's scale" (
  ends: Range,
  rest: List<Sample>,
  width: Width,
) {
  samples = [ends.low, ends.high] + rest
  (ranged, plain) =
    (best_fit(samples, width, ends, work: 5_000), best_fit(samples, width, work: 5_000))
  if plain.worst_error > 0 {
    expect ranged == plain
  } else {
    expect ranged.worst_error == 0 and plain.encoding.scale % ranged.encoding.scale == 0
  }
}

test "the most extreme ranges are held at every width" {
  most = numbers.sample_limit - 1
  width = Width.of(each(1..33)) else panic("that's a width")
  histories: List<List<Sample>> = [
    [0],
    [most],
    [-most],
    [0, 1, 3],
    [most, most - 3],
    [-most, 7, most / 3],
  ]
  for samples in histories {
    for (low, high) in [(-most, most), (-most, 1 - most), (most - 1, most)] {
      fit = best_fit(samples, width, Range { low, high }, work: 20_000)
      expect fit.encoding.holds(
        Extent(samples.min() else never, samples.max() else never, Range { low, high }, width)
      )
      expect fit.encoding.worst_error(samples) == fit.worst_error
    }
  }
}

// Most ways of placing the first few samples leave no room for the range. A search that only found
// that out at the last sample would run out of work.
test "a long history of noise is settled at a few bits, with a range as without" {
  set_time_limit(120s)
  var rng = random.new(9)
  samples: List<Sample> =
    List.filled_by(10_000, _ => Sample(draw(edit rng, 2 * numbers.one) - numbers.one))
  expect best_fit(samples, Width(each(2, 4)), range_of(each("", "-2 2")), work: 2_000_000)
    .is_optimal()
}

test "a converter's own step is found if it can hold the range, even only just" {
  set_time_limit(120s)
  samples: List<Sample> = List.filled_by(20_000, at => {
    Sample(i128(((1_500 + at / 20) * 3_300_000 + 2048) / 4096) * (numbers.one / 1_000_000))
  })

  fit = best_fit(samples, Width(each(12, 16)), range_of(each("0.1 3.2", "-0.000399 3.299593")))
  expect fit.is_optimal() and fit.worst_error <= numbers.one / 2_000_000
}

test "a dropout doesn't hide a converter's step from a field that has a range" {
  set_time_limit(120s)
  samples = converter_log(30_000, 3.3, 16) + samples_of("-9999")
  fit = best_fit(samples, 28, range_of("0 3.3"), work: 40_000_000)
  expect fit.is_optimal() and fit.worst_error < numbers.one / 10.pow(13)

  [low, high] = samples_of("-9999 3.3") else never
  margin = margin_of(low, high, 28)
  expect fit.encoding.holds(Extent { low: low - margin, high: high + margin })
}

// The readings only use some of the hidden encoding's codes, and the range and its margin take all
// that it holds.
test "a hidden encoding is matched when the range leaves it no room at all" {
  set_time_limit(120s)
  var rng = random.new(10)
  for width in 4..=20 {
    for _ in 0..3 {
      (codes, count) = (1 << width, 100 + rng.below(1_000))
      hidden = draw_hidden(edit rng, width, halvings: (3, 42))
      first = rng.below(codes / 2)
      samples = hidden.readings(edit rng, count, codes / 2, first)

      Hidden { scale, offset, noise } = hidden
      (low, high) = (offset - (scale - 1) / 2, offset + (codes - 1) * scale + (scale - 1) / 2)

      // The margin depends on the range that it leaves, so close in on it.
      var margin: i128 = 0
      for _ in 0..21 { margin = margin_of(low + margin, high - margin, width) }

      fit = best_fit(
        samples,
        width,
        Range { low: low + margin, high: high - margin },
        work: 2_000_000,
      )
      expect fit.is_optimal() and fit.worst_error <= noise
      expect fit.encoding.holds(Extent { low, high })
    }
  }
}
