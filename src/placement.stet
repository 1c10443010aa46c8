// A choice of codes for the lowest few samples of a history, with every scale that suits it.
//
// A sample that's given a code would be exact at the offset `sample - code * scale`. The *spread*
// of a placement is the distance between the highest and lowest of those offsets, and its worst
// error is half of that, with the offset in the middle. A limit on the spread is a limit on each
// pair of samples, and each pair cuts the range of scales from one side.

// Neighboring samples that get the same code. Only the two ends matter.
pub data Run { low: i128, high: i128 }

// The offset that a placed sample asks for, which depends on the scale.
data Line { value: i128, code: Int }

fn Line.at(self, scale: i128) -> i128 { @value - scale * @code }

// The highest of several lines.
type Envelope { lines: List<Line> }

fn Envelope.top(self, scale: i128) -> Line {
  @lines.max_by(line => line.at(scale)) else panic("an envelope always has a line")
}

fn Envelope.at(self, scale: i128) -> i128 {
  var highest = @lines[0].at(scale)
  for line in @lines[1..] { highest = max(highest, line.at(scale)) }

  highest
}

// The line hasn't limited the scale yet, so its height may be too great for an i128.
fn Envelope.hides(self, line: Line, scale: i128) -> Bool {
  scale.checked_mul(-line.code) is some(rise) and rise <= @at(scale) - line.value
}

// Adds a line, and drops those that are hidden at every scale from `from` to `to` by the line
// that's on top at one end. That usually leaves a few, however many samples have been
// placed.
fn Envelope.add(edit self, added: Line, from: i128, to: i128) {
  @lines.push(added)
  (first, last) = (@top(from), @top(to))
  @lines.retain(line => {
    line == first or line == last or (line.at(to) > first.at(to) and line.at(from) > last.at(from))
  })
}

// The scales from `min_scale` to `max_scale` are those that keep the spread within `max_spread`.
// `lows` holds its lines negated, so that the spread is the sum of the two envelopes.
pub type Placement {
  pub readonly runs_placed: Size,
  pub readonly max_spread: i128,
  last_code: Int,
  min_scale: i128,
  max_scale: i128,
  highs: Envelope,
  lows: Envelope,
}

// Gives the first run the code 0. No run may be wider than `max_spread`.
pub fn Placement.new(first: Run, max_spread: i128, min_scale: i128, max_scale: i128) -> Placement {
  Placement {
    runs_placed: 1,
    max_spread,
    last_code: 0,
    min_scale,
    max_scale,
    highs: Envelope { lines: [Line { value: first.high, code: 0 }] },
    lows: Envelope { lines: [Line { value: -first.low, code: 0 }] },
  }
}

// How many lines it holds, which is what the time and memory that it takes go by.
pub fn Placement.size(self) -> Int { @highs.lines.size + @lows.lines.size }

// Returns the least and the greatest code that the next run could get. If the first is greater, it
// can get none.
pub fn Placement.codes_for(self, run: Run, largest_code: Int) -> (Int, Int) {
  least = ceil_div(run.high - @max_spread + @lows.at(@max_scale), @max_scale)
  greatest = (run.low + @max_spread - @highs.at(@min_scale)).floor_div(@min_scale)
  (Int(least.clamp(@last_code, largest_code + 1)), Int(greatest.clamp(-1, largest_code)))
}

// Gives the next run a code. Returns false if no scale is left, and the placement is then useless.
// The history's highest sample, `end`, still has to get a code that's at most `largest_code`.
pub fn Placement.place(edit self, run: Run, code: Int, end: i128, largest_code: Int) -> Bool {
  require @last_code <= code <= largest_code

  (high, low) = (Line { value: run.high, code }, Line { value: -run.low, code: -code })

  // Most runs lie between the envelopes, and then rule nothing out. A new line has the greatest
  // code, so it only has to be compared at the end of the range where it's highest.
  is_new_high = not @highs.hides(high, @min_scale)
  is_new_low = not @lows.hides(low, @max_scale)
  if not @narrow(high, low) { return false }
  if is_new_high {
    for at in 0..@lows.lines.size {
      if not @narrow(high, @lows.lines[at]) { return false }
    }
  }

  if is_new_low {
    for at in 0..@highs.lines.size {
      if not @narrow(@highs.lines[at], low) { return false }
    }

    if not @narrow(Line { value: end, code: largest_code }, low) { return false }
  }

  if is_new_high { @highs.add(high, @min_scale, @max_scale) }
  if is_new_low { @lows.add(low, @min_scale, @max_scale) }
  @runs_placed += 1
  @last_code = code
  true
}

// Lowers the limit on the spread. Returns false if no scale is left.
pub fn Placement.tighten(edit self, max_spread: i128) -> Bool {
  require max_spread <= @max_spread

  @max_spread = max_spread
  for high in copy @highs.lines {
    for at in 0..@lows.lines.size {
      if not @narrow(high, @lows.lines[at]) { return false }
    }
  }

  true
}

// Keeps the scales at which `high.at(scale) + low.at(scale) <= max_spread`, and returns false if
// there are none.
fn Placement.narrow(edit self, high: Line, low: Line) -> Bool {
  (excess, steps) = (high.value + low.value - @max_spread, high.code + low.code)
  if steps == 0 { return excess <= 0 }
  if steps > 0 {
    @min_scale = max(@min_scale, ceil_div(excess, steps))
  } else {
    @max_scale = min(@max_scale, excess.floor_div(steps))
  }

  @min_scale <= @max_scale
}

fn Placement.spread(self, scale: i128) -> i128 { @highs.at(scale) + @lows.at(scale) }

pub data Solution { scale: i128, offset: i128, worst_error: i128 }

// Returns the scale and offset with the least error for these codes. The spread is convex in the
// scale, so a binary search finds where it stops falling.
pub fn Placement.solve(self) -> Solution {
  var scale = @min_scale, limit = @max_scale
  while scale < limit {
    middle = scale + (limit - scale) / 2
    if @spread(middle + 1) < @spread(middle) { scale = middle + 1 } else { limit = middle }
  }

  worst_error = ceil_div(@spread(scale), 2)
  Solution { scale, offset: worst_error - @lows.at(scale), worst_error }
}

pub fn ceil_div(number: i128, divisor: i128) -> i128 { -(-number).floor_div(divisor) }
