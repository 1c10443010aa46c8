// Facts that the proofs in placement.stet use.
part of placement

proof fn is_modest(placement: Placement, scale: Int) {
  require placement.has_modest_lines() and placement.has_scale(scale)
  claim placement.highs.is_modest(scale) and placement.lows.is_modest(scale)

  prove every line in placement.highs.lines { line.is_modest(scale) }

  prove every line in placement.lows.lines { line.is_modest(scale) }
}

proof fn code_is_in_reach(placement: Placement, run: Run, rival: Rival, code: Int) {
  require placement.has_modest_lines() and placement.last_code <= code < 1 << 32
  require placement.allows(rival) and run.suits(rival, code)
  claim run.high - placement.max_spread + placement.lows.height(placement.max_scale)
    <= code * placement.max_scale
  claim code * placement.min_scale
    <= run.low + placement.max_spread - placement.highs.height(placement.min_scale)

  envelope.moves_by_at_most(placement.lows, -code, rival.scale, placement.max_scale)
  envelope.moves_by_at_most(placement.highs, code, rival.scale, placement.min_scale)
}

// Whatever error a rival holds the extent with, a coarser scale holds it with no more, unless that
// scale's own spread is too great. `step` is the offset that does.
proof fn coarser_has_room(
  placement: Placement,
  rival: Rival,
  extent: Extent,
  largest_code: Int,
  below: Int,
  scale: Int,
  error: Int,
  step: Int,
) {
  require placement.has_modest_lines() and placement.allows(rival)
  require 0 <= below <= largest_code - placement.last_code
    and rival.holds(extent, largest_code, below)
  require rival.scale <= scale and rival.error <= error and placement.spread_at(scale) <= 2 * error
  require step
    == min(error - placement.lows.height(scale), extent.low + (scale - 1) / 2 + below * scale)
  claim placement.highs.height(scale) - error <= step and extent.has_room(scale, step, largest_code)

  envelope.moves_by_at_most(placement.highs, -below, rival.scale, scale)
  envelope.moves_by_at_most(placement.lows, below - largest_code, rival.scale, scale)
  held_has_room(extent, scale, step, largest_code, below)
}

// If the spread falls from `scale` to the next, it was no less at any smaller scale. If it doesn't,
// it's no less at any larger one than at that next one.
proof fn spread_is_convex(placement: Placement, scale: Int) {
  require placement.has_modest_lines()
  claim every other in placement.min_scale..=placement.max_scale {
    if placement.spread_at(scale + 1) < placement.spread_at(scale) {
      other > scale or placement.spread_at(other) >= placement.spread_at(scale + 1)
    } else {
      other <= scale or placement.spread_at(other) >= placement.spread_at(scale + 1)
    }
  } by {
    envelope.is_convex(placement.highs, scale, other)
    envelope.is_convex(placement.lows, scale, other)
    prove (other - scale) * (placement.spread_at(scale + 1) - placement.spread_at(scale))
      <= placement.spread_at(other) - placement.spread_at(scale)
  }
}
