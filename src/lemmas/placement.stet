// Facts that the proofs in placement.stet use.
part of placement

proof fn is_modest(placement: Placement, scale: Int) {
  require placement.has_modest_lines() and placement.has_scale(scale)
  claim placement.highs.is_modest(scale) and placement.lows.is_modest(scale)

  prove every line in placement.highs.lines { line.is_modest(scale) }

  prove every line in placement.lows.lines { line.is_modest(scale) }
}

proof fn code_is_in_reach(placement: Placement, run: Run, rival: Rival, code: Int) {
  require placement.has_modest_lines() and placement.last_code <= code < 1 << 32
  require placement.allows(rival) and run.suits(rival, code)
  claim run.high - placement.max_spread + placement.lows.height(placement.max_scale)
    <= code * placement.max_scale
  claim code * placement.min_scale
    <= run.low + placement.max_spread - placement.highs.height(placement.min_scale)

  envelope.moves_by_at_most(placement.lows, -code, rival.scale, placement.max_scale)
  envelope.moves_by_at_most(placement.highs, code, rival.scale, placement.min_scale)
}

// If the spread falls from `scale` to the next, it was no less at any smaller scale. If it doesn't,
// it's no less at any larger one.
proof fn spread_is_convex(placement: Placement, scale: Int) {
  require placement.has_modest_lines()
  claim every other in placement.min_scale..=placement.max_scale {
    if placement.spread_at(scale + 1) < placement.spread_at(scale) {
      other > scale or placement.spread_at(other) >= placement.spread_at(scale + 1)
    } else {
      other <= scale or placement.spread_at(other) >= placement.spread_at(scale)
    }
  } by {
    envelope.is_convex(placement.highs, scale, other)
    envelope.is_convex(placement.lows, scale, other)
    prove (other - scale) * (placement.spread_at(scale + 1) - placement.spread_at(scale))
      <= placement.spread_at(other) - placement.spread_at(scale)
  }
}
