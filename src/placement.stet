// A choice of codes for the lowest few samples of a history, with every scale that suits it.
//
// A sample that's given a code would be exact at the offset `sample - code * scale`. The *spread*
// of a placement is the distance between the highest and lowest of those offsets, and its worst
// error is half of that, with the offset in the middle. A limit on the spread is a limit on each
// pair of samples, and each pair rules out the scales on one side of some point.
part lemmas/placement

import ./envelope { Envelope, Line }
import ./extent { Extent, held_has_room }
import ./numbers { Sample, sample_limit }
import ./rival { Rival }

// Neighboring samples that get the same code. Only the two ends matter.
pub data Run { low: Sample, high: Sample }

// Whether `code` decodes to within the rival's error of both ends.
pub spec fn Run.suits(self, rival: Rival, code: Int) -> Bool {
  rival.offset - rival.error <= @low - code * rival.scale
    and @high - code * rival.scale <= rival.offset + rival.error
}

// The scales from `min_scale` to `max_scale` are those that keep the spread within `max_spread`.
// `lows` holds its lines negated, so that the spread is the sum of the two envelopes.
pub type Placement {
  pub readonly runs_placed: Size,
  pub readonly max_spread: i128,
  pub readonly last_code: Int,
  min_scale: i128,
  max_scale: i128,
  highs: Envelope,
  lows: Envelope,
}

// Whether a rival keeps every placed run within its error, by the codes that were chosen. The
// claims below say how each method changes the set of such rivals.
pub spec fn Placement.allows(self, rival: Rival) -> Bool {
  @has_scale(rival.scale)
    and 2 * rival.error <= @max_spread
    and @highs.height(rival.scale) <= rival.error + rival.offset
    and @lows.height(rival.scale) <= rival.error - rival.offset
}

spec fn Placement.has_scale(self, scale: Int) -> Bool { @min_scale <= scale <= @max_scale }

// This isn't a claim on the type, as it's false of a placement that has no scale left.
pub spec fn Placement.is_valid(self) -> Bool {
  0 <= @max_spread <= 2 * sample_limit
    and @max_spread % 2 == 0
    and @has_modest_lines()
    and (every scale in @min_scale..=@max_scale {
      -sample_limit < @highs.height(scale)
        and -sample_limit < @lows.height(scale)
        and 0 <= @highs.height(scale) + @lows.height(scale) <= @max_spread
    })
}

// What keeps the arithmetic within an i128.
spec fn Placement.has_modest_lines(self) -> Bool {
  1 <= @min_scale <= @max_scale <= 4 * sample_limit
    and 0 <= @last_code < 1 << 32
    and @last_code * @max_scale <= 4 * sample_limit
    and 1 <= @highs.lines.size <= @runs_placed
    and 1 <= @lows.lines.size <= @runs_placed
    and (every line in @highs.lines { 0 <= line.code <= @last_code })
    and (every line in @lows.lines { -@last_code <= line.code <= 0 })
}

// Gives the first run the code 0. No run may be wider than `max_spread`.
pub fn Placement.new(first: Run, max_spread: i128, min_scale: i128, max_scale: i128) -> Placement {
  proved require 0 <= first.high - first.low <= max_spread <= 2 * sample_limit
    and max_spread % 2 == 0
  proved require 1 <= min_scale <= max_scale <= 4 * sample_limit
  claim never panics
  claim result.is_valid()
  claim result.runs_placed == 1 and result.last_code == 0 and result.max_spread == max_spread
  claim every rival: Rival {
    result.allows(rival)
      == (min_scale <= rival.scale <= max_scale
        and 2 * rival.error <= max_spread
        and first.suits(rival, 0))
  }

  Placement {
    runs_placed: 1,
    max_spread,
    last_code: 0,
    min_scale,
    max_scale,
    highs: Envelope { lines: [Line { value: first.high, code: 0 }] },
    lows: Envelope { lines: [Line { value: -first.low, code: 0 }] },
  }
}

// How many lines it holds, which is what the time and memory that it takes go by.
pub fn Placement.size(self) -> Int { @highs.lines.size + @lows.lines.size }

// Returns the least and the greatest code that the next run could get. If the first is greater, it
// can get none.
pub fn Placement.codes_for(self, run: Run, largest_code: Int) -> (Int, Int) {
  proved require @is_valid() and @last_code <= largest_code < 1 << 32
  claim never panics
  claim @last_code <= result.0 and result.1 <= largest_code
  claim every rival: Rival {
    every code in @last_code..=largest_code {
      if @allows(rival) and run.suits(rival, code) { result.0 <= code <= result.1 }
    }
  }

  least = ceil_div(run.high - @max_spread + @lows.at(@max_scale), @max_scale)
  greatest = (run.low + @max_spread - @highs.at(@min_scale)).floor_div(@min_scale)
  prove every rival: Rival {
    every code in @last_code..=largest_code {
      if @allows(rival) and run.suits(rival, code) { least <= code <= greatest }
    }
  } by {
    code_is_in_reach(self, run, rival, code)
  }

  (Int(least.clamp(@last_code, largest_code + 1)), Int(greatest.clamp(-1, largest_code)))
}

// Gives the next run a code. Returns false if no scale is left, and the placement is then useless.
// The history's highest sample, `end`, still has to get a code that's at most `largest_code`.
pub fn Placement.place(edit self, run: Run, code: Int, end: Sample, largest_code: Int) -> Bool {
  require @last_code <= code <= largest_code
  proved require @is_valid() and largest_code < 1 << 32 and @runs_placed < 1 << 40
  claim never panics
  claim if result {
    @is_valid()
      and @runs_placed == old @runs_placed + 1
      and @last_code == code
      and @max_spread == old @max_spread
  }

  // It lets in no rival that misses the run, and shuts out none that could still be completed.
  claim every rival: Rival {
    if result and @allows(rival) { (old self).allows(rival) and run.suits(rival, code) }
  }

  claim every rival: Rival {
    if (old self).allows(rival)
        and run.suits(rival, code)
        and end - largest_code * rival.scale <= rival.offset + rival.error {
      result and @allows(rival)
    }
  }

  (high, low) = (Line { value: run.high, code }, Line { value: -run.low, code: -code })

  // Most runs lie between the envelopes, and then rule nothing out. A new line has the greatest
  // code, so it only has to be compared at the one scale where it's highest against them.
  proof is_modest(self, @min_scale)
  proof is_modest(self, @max_scale)
  is_new_high = not @highs.hides(high, @min_scale)
  is_new_low = not @lows.hides(low, @max_scale)
  prove every scale in @min_scale..=@max_scale {
    (is_new_high or high.height(scale) <= @highs.height(scale))
      and (is_new_low or low.height(scale) <= @lows.height(scale))
  } by {
    envelope.stays_hidden(@highs, high, @min_scale, scale)
    envelope.stays_hidden(@lows, low, @max_scale, scale)
  }

  if not @narrow(high, low) { return false }
  if is_new_high and not @narrow_by_lows(high) { return false }
  if is_new_low {
    if not @narrow_by_highs(low) { return false }
    if not @narrow(Line { value: end, code: largest_code }, low) { return false }
  }

  @add_lines(high, is_new_high, low, is_new_low)
  true
}

// Adds a run's lines, once the scales have been narrowed to suit them.
inline fn Placement.add_lines(
  edit self,
  high: Line,
  is_new_high: Bool,
  low: Line,
  is_new_low: Bool,
) {
  proved require @is_valid() and @runs_placed < 1 << 40
  proved require @last_code <= high.code < 1 << 32 and low.code == -high.code
  proved require every scale in @min_scale..=@max_scale {
    (is_new_high or high.height(scale) <= @highs.height(scale))
      and (is_new_low or low.height(scale) <= @lows.height(scale))
      and max(@highs.height(scale), high.height(scale))
          + max(@lows.height(scale), low.height(scale))
        <= @max_spread
  }

  claim never panics
  claim @runs_placed == old @runs_placed + 1 and @last_code == high.code
  claim @max_spread == old @max_spread
    and @min_scale == old @min_scale
    and @max_scale == old @max_scale
  claim every scale in @min_scale..=@max_scale {
    @highs.height(scale) == max((old @highs).height(scale), high.height(scale))
      and @lows.height(scale) == max((old @lows).height(scale), low.height(scale))
  }

  claim @is_valid()

  prove high.code * @max_scale <= 4 * sample_limit
  if is_new_high { @highs.add(high, @min_scale, @max_scale) }
  if is_new_low { @lows.add(low, @min_scale, @max_scale) }
  @runs_placed += 1
  @last_code = high.code
}

// Lowers the limit on the spread. Returns false if no scale is left.
pub fn Placement.tighten(edit self, max_spread: i128) -> Bool {
  require max_spread <= @max_spread
  proved require @is_valid() and max_spread >= 0 and max_spread % 2 == 0
  claim never panics
  claim @runs_placed == old @runs_placed
    and @last_code == old @last_code
    and @max_spread == max_spread
  claim if result { @is_valid() }
  claim every rival: Rival {
    (result and @allows(rival)) == ((old self).allows(rival) and 2 * rival.error <= max_spread)
  }

  @max_spread = max_spread
  spec before = self
  for at in 0..@highs.lines.size {
    invariant every scale in before.min_scale..=before.max_scale {
      @has_scale(scale) == every i in 0..at {
        @highs.lines[i].height(scale) + @lows.height(scale) <= @max_spread
      }
    }

    if not @narrow_by_lows(@highs.lines[at]) { return false }
  }

  true
}

// Whether it only differs from `before` by having fewer scales, and still has some.
spec fn Placement.is_narrowed_from(self, before: Placement) -> Bool {
  identical(self, Placement { ..before, min_scale: @min_scale, max_scale: @max_scale })
    and before.min_scale <= @min_scale <= @max_scale <= before.max_scale
}

spec fn Placement.can_narrow(self) -> Bool {
  0 <= @max_spread <= 2 * sample_limit and @min_scale <= @max_scale
}

// Keeps the scales at which `high.at(scale) + low.at(scale) <= max_spread`, and returns false if
// there are none.
fn Placement.narrow(edit self, high: Line, low: Line) -> Bool {
  proved require @can_narrow()
  claim never panics
  claim if result { @is_narrowed_from(old self) }
  claim every scale in old @min_scale..=old @max_scale {
    (result and @has_scale(scale)) == (high.height(scale) + low.height(scale) <= old @max_spread)
  }

  (excess, steps) = (high.value + low.value - @max_spread, high.code + low.code)
  if steps == 0 { return excess <= 0 }
  if steps > 0 {
    @min_scale = max(@min_scale, ceil_div(excess, steps))
  } else {
    @max_scale = min(@max_scale, excess.floor_div(steps))
  }

  @min_scale <= @max_scale
}

fn Placement.narrow_by_lows(edit self, high: Line) -> Bool {
  proved require @can_narrow() and @lows.lines.size > 0
  claim never panics
  claim if result { @is_narrowed_from(old self) }
  claim every scale in old @min_scale..=old @max_scale {
    (result and @has_scale(scale))
      == (high.height(scale) + (old @lows).height(scale) <= old @max_spread)
  }

  for at in 0..@lows.lines.size {
    invariant every scale in old @min_scale..=old @max_scale {
      @has_scale(scale) == every i in 0..at {
        high.height(scale) + @lows.lines[i].height(scale) <= @max_spread
      }
    }

    if not @narrow(high, @lows.lines[at]) { return false }
  }

  true
}

fn Placement.narrow_by_highs(edit self, low: Line) -> Bool {
  proved require @can_narrow() and @highs.lines.size > 0
  claim never panics
  claim if result { @is_narrowed_from(old self) }
  claim every scale in old @min_scale..=old @max_scale {
    (result and @has_scale(scale))
      == ((old @highs).height(scale) + low.height(scale) <= old @max_spread)
  }

  for at in 0..@highs.lines.size {
    invariant every scale in old @min_scale..=old @max_scale {
      @has_scale(scale) == every i in 0..at {
        @highs.lines[i].height(scale) + low.height(scale) <= @max_spread
      }
    }

    if not @narrow(@highs.lines[at], low) { return false }
  }

  true
}

spec fn Placement.spread_at(self, scale: Int) -> Int { @highs.height(scale) + @lows.height(scale) }

fn Placement.spread(self, scale: i128) -> i128 {
  proved require @is_valid() and @has_scale(scale)
  claim never panics
  claim result == @spread_at(scale)

  @highs.at(scale) + @lows.at(scale)
}

pub data Solution { scale: i128, offset: i128, worst_error: i128 }

pub spec fn Solution.as_rival(self) -> Rival {
  Rival { scale: @scale, offset: @offset, error: @worst_error }
}

// Whether it's an encoding, and one that holds the extent once its offset is moved by whole steps.
pub spec fn Solution.can_move_to_hold(self, extent: Extent, largest_code: Int) -> Bool {
  1 <= @scale <= 4 * sample_limit
    and -4 * sample_limit <= @offset <= 4 * sample_limit
    and extent.has_room(@scale, @offset, largest_code)
}

// Whether it also keeps every sample within its error.
pub spec fn Solution.is_for(self, samples: [Sample], extent: Extent, largest_code: Int) -> Bool {
  @can_move_to_hold(extent, largest_code) and @as_rival().covers(samples, largest_code)
}

// Whether it allows the rival, and the codes that it hasn't used are enough for that to hold an
// extent.
pub spec fn Placement.allows_holding(
  self,
  rival: Rival,
  extent: Extent,
  largest_code: Int,
) -> Bool {
  @allows(rival)
    and any below in 0..=largest_code - @last_code { rival.holds(extent, largest_code, below) }
}

// Returns the offset with the least error at this scale, of those that leave room for the extent.
// If none does, a finer scale has none either.
fn Placement.solve_at(self, scale: i128, extent: Extent, largest_code: Int) -> Solution? {
  proved require @is_valid() and @has_scale(scale) and 1 <= largest_code < 1 << 32
  claim never panics
  claim if result is some(found) {
    found.scale == scale
      and @allows(found.as_rival())
      and found.can_move_to_hold(extent, largest_code)
  }

  claim every rival: Rival {
    if @allows_holding(rival, extent, largest_code) and rival.scale <= scale {
      result is some(found)
        and (found.worst_error <= rival.error or 2 * found.worst_error <= @spread_at(scale) + 1)
    }
  }

  (highest, lowest) = (@highs.at(scale), -@lows.at(scale))
  prove every rival: Rival {
    every below in 0..=largest_code - @last_code {
      if @allows(rival) and rival.holds(extent, largest_code, below) and rival.scale <= scale {
        any step: i128 {
          extent.has_room(scale, step, largest_code)
            and max(highest - step, step - lowest) <= max(rival.error, (highest - lowest + 1) / 2)
        }
      }
    }
  } by {
    spec error = max(rival.error, (highest - lowest + 1) / 2)
    spec step = min(lowest + error, extent.low + (scale - 1) / 2 + below * scale)
    coarser_has_room(self, rival, extent, largest_code, below, scale, error, step)
  }

  (under, over) = try extent.steps_around(scale, ceil_div(highest + lowest, 2), largest_code)
  offset = if highest - under < over - lowest { under } else { over }
  worst_error = max(highest - offset, offset - lowest)
  if 2 * worst_error > @max_spread { return none }
  Solution { scale, offset, worst_error }
}

// Returns false if no way of placing the rest of the runs could hold the extent.
pub fn Placement.may_hold(self, extent: Extent, largest_code: Int) -> Bool {
  proved require @is_valid() and 1 <= largest_code < 1 << 32
  claim never panics
  claim every rival: Rival {
    if @allows_holding(rival, extent, largest_code) { result }
  }

  extent.has_room_anywhere(@max_scale, largest_code)
    or @solve_at(@max_scale, extent, largest_code) is not none
}

// Returns the scale and offset with the least error for these codes, of those that leave room for
// the extent. The spread is convex in the scale, and what the extent adds to the error only falls
// as the scale grows. So a binary search finds where the error stops falling.
pub fn Placement.solve(self, extent: Extent, largest_code: Int) -> Solution? {
  proved require @is_valid() and 1 <= largest_code < 1 << 32
  claim never panics
  claim terminates
  claim if result is some(found) {
    @allows(found.as_rival())
      and 0 <= 2 * found.worst_error <= @max_spread
      and found.can_move_to_hold(extent, largest_code)
  }

  claim every rival: Rival {
    if @allows_holding(rival, extent, largest_code) {
      result is some(found) and found.worst_error <= rival.error
    }
  }

  var scale = @min_scale, best = try @solve_at(@max_scale, extent, largest_code)
  while scale < best.scale {
    invariant @min_scale <= scale <= best.scale
    invariant @allows(best.as_rival()) and best.can_move_to_hold(extent, largest_code)

    // The finer scales that have been ruled out have no less error than the spread here allows.
    invariant every rival: Rival {
      if @allows_holding(rival, extent, largest_code) and rival.scale < scale {
        @spread_at(scale) <= 2 * rival.error
      }
    }

    // `best` beats the coarser ones, and the rest too unless its own spread is what limits it.
    invariant every rival: Rival {
      if @allows_holding(rival, extent, largest_code) {
        best.worst_error <= rival.error
          or (rival.scale <= best.scale and 2 * best.worst_error <= @spread_at(best.scale) + 1)
      }
    }

    middle = scale + (best.scale - scale) / 2
    proof spread_is_convex(self, middle)
    next_spread = @spread(middle + 1)
    if next_spread >= @spread(middle)
        and @solve_at(middle, extent, largest_code) is some(finer)
        and 2 * finer.worst_error <= next_spread + 1 {
      best = finer
    } else {
      scale = middle + 1
    }
  }

  best
}

pub fn ceil_div(number: i128, divisor: i128) -> i128 { -(-number).floor_div(divisor) }
