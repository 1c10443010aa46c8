// How a reading becomes an integer and back, and how far off that leaves it. Every fit that a user
// sees is measured here, whichever way it was found.
import ./extent { End, Extent, reach, room_repeats }
import ./numbers { Sample, sample_limit }

pub type Width = Int where 1 <= it <= 32

// These hold any fit that's worth having, as it has to span little over twice `sample_limit`.
pub type Scale = i128 where 1 <= it <= 4 * sample_limit
pub type Offset = i128 where -4 * sample_limit <= it <= 4 * sample_limit

// The integer `code` stands for `offset + code * scale`.
pub data Encoding { width: Width, scale: Scale, offset: Offset }

pub fn largest_code(width: Width) -> Int { (1 << width) - 1 }

// The number of the step that's nearest to a sample, whether or not the width has room for it.
pub spec fn nearest_code(encoding: Encoding, sample: Int) -> Int {
  (2 * (sample - encoding.offset) + encoding.scale).floor_div(2 * encoding.scale)
}

// The difference between a sample and the decoded value of its encoding.
pub spec fn error_of(encoding: Encoding, sample: Int) -> Int {
  decoded = encoding.offset + nearest_code(encoding, sample) * encoding.scale
  max(sample - decoded, decoded - sample)
}

pub spec fn holds_all(encoding: Encoding, samples: [Sample]) -> Bool {
  every sample in samples {
    0 <= nearest_code(encoding, sample) <= (1 << encoding.width) - 1
  }
}

// Like `nearest_code`, for firmware that rounds a tie down.
pub spec fn nearest_code_below(encoding: Encoding, value: Int) -> Int {
  (2 * (value - encoding.offset) + encoding.scale - 1).floor_div(2 * encoding.scale)
}

// Whether the value gets a code that the width has, whichever way a tie is rounded.
pub spec fn holds_value(encoding: Encoding, value: Int) -> Bool {
  0 <= nearest_code(encoding, value) <= (1 << encoding.width) - 1
    and 0 <= nearest_code_below(encoding, value) <= (1 << encoding.width) - 1
}

// Whether every value in the extent gets a code that the width has, whichever way a tie is rounded.
pub spec fn holds_extent(encoding: Encoding, extent: Extent) -> Bool {
  every value in extent.low..=extent.high { holds_value(encoding, value) }
}

pub spec fn is_worst_error(encoding: Encoding, samples: [Sample], worst: Int) -> Bool {
  (every sample in samples { error_of(encoding, sample) <= worst })
    and (any sample in samples { error_of(encoding, sample) == worst })
}

// Rounds to the nearest step, and up at a tie. Nothing is clamped, so the code may not be one that
// the width has.
pub fn Encoding.encode(self, value: End) -> i128 {
  claim result == nearest_code(self, value)

  (value - @offset + @scale / 2).floor_div(@scale)
}

pub fn Encoding.holds(self, extent: Extent) -> Bool {
  claim never panics
  claim result == holds_extent(self, extent)

  @offset - reach(@scale) <= extent.low and @encode(extent.high) <= largest_code(@width)
}

// Moves the offset by whole steps, which changes no sample's error, to the highest place that holds
// the extent. Returns none if the extent needs more codes than there are.
pub fn Encoding.moved_to_hold(self, extent: Extent) -> Encoding? {
  claim never panics
  claim (result is not none) == extent.has_room(@scale, @offset, (1 << @width) - 1)
  claim if result is some(moved) {
    moved.width == @width and moved.scale == @scale and holds_extent(moved, extent)
  }

  claim if result is some(moved) {
    every sample: Sample { error_of(moved, sample) == error_of(self, sample) }
  }

  steps = (extent.low + reach(@scale) - @offset).floor_div(@scale)
  moved = Encoding { ..self, offset: @offset + steps * @scale }
  proof room_repeats(extent, @scale, @offset, (1 << @width) - 1, -steps)
  if moved.holds(extent) { moved } else { none }
}

// Returns the largest error of any sample, or none if one of them would need clamping.
pub fn Encoding.worst_error(self, samples: [Sample]) -> i128? {
  proved require not samples.is_empty()
  claim never panics
  claim (result is not none) == holds_all(self, samples)
  claim if result is some(worst) { is_worst_error(self, samples, worst) }
  claim if result is some(worst) { 0 <= 2 * worst <= @scale }

  var worst: i128 = 0
  for at, sample in samples {
    invariant if at == 0 { worst == 0 } else { is_worst_error(self, samples[..at], worst) }

    code = @encode(sample)
    if code < 0 or code > largest_code(@width) { return none }
    decoded = @offset + code * @scale
    worst = max(worst, (sample - decoded).abs())
  }

  worst
}

// `nearest_code` deserves its name: no other integer decodes to anything closer.
pub proof fn no_code_is_nearer(encoding: Encoding, sample: Sample, other: Int) {
  spec decoded = encoding.offset + other * encoding.scale
  claim error_of(encoding, sample) <= max(sample - decoded, decoded - sample)
}
