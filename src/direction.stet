// Chooses which end of a history to search from. A search works up from the lowest sample, and has
// to try every code for each of the first few, until they've settled the scale. A stray reading
// below the rest can leave it millions to try, so such a history is searched upside down.
part lemmas/direction

import ./extent { Extent }
import ./numbers { Sample, sample_limit }
import ./placement { Solution }
import ./rival { Rival, is_lower_bound }
import ./search { Outcome, is_rising, max_samples, span_of }

// Like `search.improve`, except that the offset that's found may be the step of the highest sample.
pub fn improve(
  take samples: List<Sample>,
  extent: Extent,
  largest_code: Int,
  error_to_beat: i128,
  work: Size,
) -> Outcome {
  proved require 2 <= samples.size <= max_samples and 1 <= largest_code < 1 << 32
  proved require 1 <= error_to_beat <= sample_limit
  proved require 2 * (error_to_beat - 1) * (largest_code + 1) < extent.high - extent.low
  proved require 2 * (error_to_beat - 1) < span_of(samples) and extent.includes(samples)
  proved require is_rising(samples) and is_lower_bound(1, samples, extent, largest_code)
  claim never panics
  claim terminates
  claim result.lower_bound >= 1
    and is_lower_bound(result.lower_bound, old samples, extent, largest_code)
  claim if result.better is some(found) {
    found.worst_error < error_to_beat
      and found.can_move_to_hold(extent, largest_code)
      and has_steps_near(found.as_rival(), old samples, largest_code)
  }

  if not is_quicker_downward(samples, step: extent.span() / (largest_code + 1)) {
    return search.improve(samples, extent, largest_code, error_to_beat, work)
  }

  turn_over(edit samples)
  turned = Extent { low: -extent.high, high: -extent.low }
  proof bounds_turn_over(samples, turned, old samples, extent, largest_code, 1)
  outcome = search.improve(samples, turned, largest_code, error_to_beat, work)
  proof bounds_turn_over(old samples, extent, samples, turned, largest_code, outcome.lower_bound)
  found = outcome.better else return outcome
  proof steps_turn_over(found.as_rival(), samples, old samples, largest_code)
  Outcome { ..outcome, better: Solution { ..found, offset: -found.offset } }
}

// Most histories cost about the same from either end, and those are searched upward, as the other
// end may break a tie another way. `Effort` is only a rough guess, so going down has to look
// clearly quicker: by a factor of 4, which a stray reading far exceeds, and by a thousand codes, as
// fewer take no time to try.
fn is_quicker_downward(samples: [Sample], step: i128) -> Bool {
  proved require samples.size >= 1

  var upward = Effort { last: samples[0] }, downward = Effort { last: samples[samples.size - 1] }
  for sample in samples { upward.add(sample, step) }
  for sample in reverse samples { downward.add(sample, step) }

  4.0 * downward.total + 1_000.0 * F64(step) < upward.total
}

// A guess at the work of searching from one end. A gap between samples has a code to try for each
// step in it, and each sample that's placed leaves about half as many ways to go on.
data Effort { last: Sample, total: F64 = 0.0, ways: F64 = 1.0 }

fn Effort.add(edit self, sample: Sample, step: i128) {
  gap = (sample - @last).abs()
  if gap <= step { return }
  @total += @ways * F64(gap)
  @ways /= 2.0
  @last = sample
}

fn turn_over(edit samples: List<Sample>) {
  claim never panics
  claim terminates
  claim samples.size == old samples.size
  claim every at in 0..samples.size { samples[at] == -(old samples)[samples.size - 1 - at] }

  samples.reverse()
  for edit sample in samples { sample = -sample }
}

// Whether each sample is within the error of a step, on either side of the offset.
pub spec fn has_steps_near(rival: Rival, samples: [Sample], largest_code: Int) -> Bool {
  every sample in samples {
    any code in -largest_code..=largest_code { rival.is_near(sample, code) }
  }
}
