// The offsets that samples ask for, as lines over the scale, and the highest of several such lines.
part lemmas/envelope

import ./numbers { Sample, sample_limit }

pub type Steps = Int where -(1 << 32) <= it <= 1 << 32

// The offset that a placed sample asks for, which depends on the scale.
pub data Line { value: Sample, code: Steps }

pub spec fn Line.height(self, scale: Int) -> Int { @value - scale * @code }

// Whether the height is sure to fit in an i128, with room for a few sums.
pub spec fn Line.is_modest(self, scale: Int) -> Bool {
  -8 * sample_limit <= @height(scale) <= 8 * sample_limit
}

fn Line.at(self, scale: i128) -> i128 { @value - scale * @code }

// The highest of several lines.
pub data Envelope { lines: List<Line> }

pub spec fn highest_of(lines: [Line], scale: Int) -> Int {
  claim every line in lines { line.height(scale) <= result }
  claim lines.is_empty() or any line in lines { line.height(scale) == result }

  last = lines.last() else return 0
  if lines.size == 1 { return last.height(scale) }
  max(highest_of(lines[..lines.size - 1], scale), last.height(scale))
}

pub spec fn Envelope.height(self, scale: Int) -> Int { highest_of(@lines, scale) }

pub spec fn Envelope.is_modest(self, scale: Int) -> Bool {
  @lines.size > 0 and every line in @lines { line.is_modest(scale) }
}

fn Envelope.top(self, scale: i128) -> Line {
  proved require @is_modest(scale)
  claim never panics
  claim @lines.has(result) and result.height(scale) == @height(scale)

  @lines.max_by(line => line.at(scale)) else panic("an envelope always has a line")
}

pub fn Envelope.at(self, scale: i128) -> i128 {
  proved require @is_modest(scale)
  claim never panics
  claim result == @height(scale)

  var highest = @lines[0].at(scale)
  for line in @lines[1..] { highest = max(highest, line.at(scale)) }

  highest
}

// The line hasn't limited the scale yet, so its height may be too great for an i128.
pub fn Envelope.hides(self, line: Line, scale: i128) -> Bool {
  proved require @is_modest(scale)
  claim never panics
  claim if result { line.height(scale) <= @height(scale) }

  scale.checked_mul(-line.code) is some(rise) and rise <= @at(scale) - line.value
}

// Adds a line, and drops those that are hidden at every scale from `from` to `to` by the line
// that's on top at one end. That usually leaves a few, however many samples have been
// placed.
pub fn Envelope.add(edit self, added: Line, from: i128, to: i128) {
  proved require @is_modest(from)
    and @is_modest(to)
    and added.is_modest(from)
    and added.is_modest(to)
  proved require @lines.size < 1 << 40
  claim never panics
  claim 1 <= @lines.size <= old @lines.size + 1
  claim every line in @lines { line == added or (old @lines).has(line) }

  // The lines that it drops never mattered.
  claim every scale in from..=to {
    @height(scale) == max((old self).height(scale), added.height(scale))
  }

  @lines.push(added)
  spec all = @lines
  prove @is_modest(from) and @is_modest(to)
  (first, last) = (@top(from), @top(to))
  prove first.is_modest(to) and last.is_modest(from)
  @lines.retain(line => {
    line == first or line == last or (line.at(to) > first.at(to) and line.at(from) > last.at(from))
  })

  prove every line in @lines { all.has(line) }
  prove every line in all { @lines.has(line) or not line.may_show(first, last, from, to) } by {
    prove line.is_modest(from) and line.is_modest(to)
    prove line.at(to) == line.height(to) and first.at(to) == first.height(to)
    prove line.at(from) == line.height(from) and last.at(from) == last.height(from)
  }

  prove every scale in from..=to { highest_of(all, scale) == @height(scale) } by {
    dropped_lines_are_hidden(all, @lines, first, last, from, to, scale)
  }
}
