// A field's *extent* is all that a fit must hold: the samples, any range, and a margin beyond them
// for firmware that computes in floats. So it's the extent that an encoding is tested against.
part lemmas/extent

import ./encoding { Width }
import ./numbers { Sample, sample_limit }
import ./range { Range }

// A margin can take an end a little past the largest sample.
const end_limit = sample_limit + sample_limit / 1_000_000
pub type End = i128 where -end_limit < it < end_limit

// Both ends are included.
pub data Extent { low: End, high: End } where low <= high

// `low` and `high` are a field's lowest and highest samples.
pub fn Extent.new(low: Sample, high: Sample, range: Range?, width: Width) -> Extent {
  require low <= high

  // It reaches equally far beyond the least and the most of the samples and the range's ends.
  spec least = min(low, range?.low else low)
  spec most = max(high, range?.high else high)
  claim result.low <= least and least - result.low == result.high - most

  // That's as far as both limits allow. A float's error goes by its magnitude, but the margin
  // mustn't take up more than part of a step.
  claim every distance: Int {
    (most + distance <= result.high)
      == (1_000_000 * distance <= max(least.abs(), most.abs())
        and 4 * distance * (1 << width) <= most - least)
  }

  (lowest, highest) = (min(low, range?.low else low), max(high, range?.high else high))
  margin = min(max(-lowest, highest) / 1_000_000, (highest - lowest) / (4 << width))
  Extent { low: lowest - margin, high: highest + margin }
}

pub fn Extent.span(self) -> i128 { @high - @low }

pub spec fn Extent.includes(self, samples: [Sample]) -> Bool {
  every sample in samples { @low <= sample <= @high }
}

// How far a value can be from its step without being halfway to the next.
pub fn reach(scale: i128) -> i128 { (scale - 1) / 2 }

// How many steps there have to be on one side of a step, to reach a value that's `distance` away.
pub spec fn steps_for(distance: Int, scale: Int) -> Int {
  if scale >= 1 { (2 * distance + scale).floor_div(2 * scale) } else { 0 }
}

// Whether there are enough codes to hold the extent, if one of them decodes to `step`.
pub spec fn Extent.has_room(self, scale: Int, step: Int, largest_code: Int) -> Bool {
  steps_for(step - @low, scale) + steps_for(@high - step, scale) <= largest_code
}

// Whether the codes reach so far that it doesn't matter where their steps fall.
pub fn Extent.has_room_anywhere(self, scale: i128, largest_code: Int) -> Bool {
  (scale.checked_mul(largest_code) else return true) > @span()
}

// Returns the nearest places for a step that leave room for the extent, at or under `step` and at
// or over it. Returns none if the scale is too fine for any.
pub fn Extent.steps_around(self, scale: i128, step: i128, largest_code: Int) -> (i128, i128)? {
  proved require 1 <= scale <= 4 * sample_limit and step.abs() <= 4 * sample_limit
  proved require 1 <= largest_code < 1 << 32
  claim never panics
  claim if result is some((under, over)) {
    step - scale <= under <= step <= over <= step + scale
      and @has_room(scale, under, largest_code)
      and @has_room(scale, over, largest_code)
  }

  claim every other: i128 {
    if @has_room(scale, other, largest_code) {
      result is some((under, over)) and (other <= under or over <= other)
    }
  }

  spec below = -(@low + reach(scale) - step).floor_div(scale)
  proof room_repeats(self, scale, step, largest_code, below)
  if @has_room_anywhere(scale, largest_code) { return (step, step) }

  // The steps can go up by `rise` before the low end needs another, and down from there by `slack`
  // before the high end does.
  slack = scale * largest_code + 2 * reach(scale) - @span()
  prove every other: i128 {
    if @has_room(scale, other, largest_code) { slack >= 0 }
  } by {
    room_needs_slack(self, scale, other, largest_code)
  }

  if slack < 0 { return none }
  rise = (@low + reach(scale) - step).floor_mod(scale)
  proof room_repeats(self, scale, step + rise - scale, largest_code, below - 1)
  prove every other: i128 {
    if step + rise - scale < other <= step + rise {
      @has_room(scale, other, largest_code) == (step + rise - other <= slack)
    }
  } by {
    room_repeats(self, scale, other, largest_code, below)
  }

  if rise <= slack { (step, step) } else { (step + rise - scale, step + rise - slack) }
}
