// The offsets that samples ask for, as lines over the scale, and the highest of several such lines.
part lemmas/envelope

import ./numbers { Sample, sample_limit }

pub type Steps = Int where -(1 << 32) <= it <= 1 << 32

// The offset that a placed sample asks for, which depends on the scale.
pub data Line { value: Sample, code: Steps }

pub spec fn Line.height(self, scale: Int) -> Int { @value - scale * @code }

// Whether the height is sure to fit in an i128, with room for a few sums.
pub spec fn Line.is_modest(self, scale: Int) -> Bool {
  -8 * sample_limit <= @height(scale) <= 8 * sample_limit
}

fn Line.at(self, scale: i128) -> i128 { @value - scale * @code }

// The highest of several lines.
pub data Envelope { lines: List<Line> }

pub spec fn highest_of(lines: [Line], scale: Int) -> Int {
  claim every line in lines { line.height(scale) <= result }
  claim lines.is_empty() or any line in lines { line.height(scale) == result }

  last = lines.last() else return 0
  if lines.size == 1 { return last.height(scale) }
  max(highest_of(lines[..lines.size - 1], scale), last.height(scale))
}

pub spec fn Envelope.height(self, scale: Int) -> Int { highest_of(@lines, scale) }

pub spec fn Envelope.is_modest(self, scale: Int) -> Bool {
  @lines.size > 0 and every line in @lines { line.is_modest(scale) }
}

pub fn Envelope.at(self, scale: i128) -> i128 {
  proved require @is_modest(scale)
  claim never panics
  claim result == @height(scale)

  var highest = @lines[0].at(scale)
  for line in @lines[1..] { highest = max(highest, line.at(scale)) }

  highest
}

// The line hasn't limited the scale yet, so its height may be too great for an i128.
pub fn Envelope.hides(self, line: Line, scale: i128) -> Bool {
  proved require @is_modest(scale)
  claim never panics
  claim if result { line.height(scale) <= @height(scale) }

  scale.checked_mul(-line.code) is some(rise) and rise <= @at(scale) - line.value
}

// Adds a line, and drops those that aren't on top at any scale from `from` to `to`. Lines come in
// the order of their codes, so only a line's two neighbors can hide it. A million samples on a grid
// leave a few dozen, and each step of a search looks at all that are left.
pub fn Envelope.add(edit self, added: Line, from: i128, to: i128) {
  proved require 1 <= @lines.size < 1 << 40
  claim never panics
  claim terminates
  claim 1 <= @lines.size <= old @lines.size + 1
  claim every line in @lines { line == added or (old @lines).has(line) }

  // The lines that it drops never mattered.
  claim every scale in from..=to {
    @height(scale) == max((old self).height(scale), added.height(scale))
  }

  @lines.push(added)
  while @lines.size > 1 and @drop_if_hidden(@lines.size - 2, from, to) {}
  while @lines.size > 1 and @drop_if_hidden(0, from, to) {}
}

// Drops a line that's never above both of its neighbors, and returns whether it did.
fn Envelope.drop_if_hidden(edit self, at: Size, from: i128, to: i128) -> Bool {
  proved require at + 1 < @lines.size
  claim never panics
  claim @lines.size == old @lines.size - if result { 1 } else { 0 }
  claim every line in @lines { (old @lines).has(line) }
  claim every scale in from..=to { @height(scale) == (old self).height(scale) }

  above_next = @lines[at].above(@lines[at + 1], Scales { from, to })
  showing = if at > 0 { @lines[at].above(@lines[at - 1], above_next) } else { above_next }
  if showing.from <= showing.to { return false }
  _ = @lines.remove(at)
  true
}

// There are none if `from` is greater.
data Scales { from: i128, to: i128 }

spec fn Scales.has(self, scale: Int) -> Bool { @from <= scale <= @to }

// Returns those of the scales at which this line is above the other.
fn Line.above(self, other: Line, scales: Scales) -> Scales {
  claim never panics
  claim every scale in scales.from..=scales.to {
    result.has(scale) == (@height(scale) > other.height(scale))
  }

  (lead, steps) = (@value - other.value, @code - other.code)
  if steps > 0 {
    return Scales { ..scales, to: min(scales.to, (lead - 1).floor_div(steps)) }
  }

  if steps < 0 {
    return Scales { ..scales, from: max(scales.from, lead.floor_div(steps) + 1) }
  }

  if lead > 0 { scales } else { Scales { from: 1, to: 0 } }
}
