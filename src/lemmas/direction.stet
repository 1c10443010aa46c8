// Facts that the proof in direction.stet uses.
part of direction

proof fn steps_turn_over(rival: Rival, samples: [Sample], opposite: [Sample], largest_code: Int) {
  spec other = Rival { ..rival, offset: -rival.offset }

  require rival.covers(samples, largest_code) and every sample in opposite { samples.has(-sample) }

  claim has_steps_near(other, opposite, largest_code)

  prove every sample in opposite {
    every code in 0..=largest_code {
      if rival.is_near(-sample, code) {
        any back in -largest_code..=largest_code { other.is_near(sample, back) }
      }
    }
  } by {
    prove other.is_near(sample, -code)
  }
}

// An encoding of a history, turned over, is one of its opposite with the same error.
proof fn bounds_turn_over(
  samples: [Sample],
  extent: Extent,
  opposite: [Sample],
  turned: Extent,
  largest_code: Int,
  bound: Int,
) {
  require every sample in opposite { samples.has(-sample) }
  require turned.low == -extent.high and turned.high == -extent.low
  require is_lower_bound(bound, opposite, turned, largest_code)
  claim is_lower_bound(bound, samples, extent, largest_code)

  prove every rival: Rival {
    if rival.covers(samples, largest_code) and rival.holds(extent, largest_code, 0) {
      bound <= rival.error
    }
  } by {
    spec other = Rival { ..rival, offset: -rival.offset - largest_code * rival.scale }
    prove every sample in opposite {
      every code in 0..=largest_code {
        if rival.is_near(-sample, code) {
          any back in 0..=largest_code { other.is_near(sample, back) }
        }
      }
    } by {
      prove other.is_near(sample, largest_code - code)
    }
  }
}
