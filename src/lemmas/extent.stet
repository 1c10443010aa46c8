// Facts about the room that an extent needs.
part of extent

// Whether the extent is held by this many codes under `step`, and the rest over it.
pub spec fn Extent.is_held(self, scale: Int, step: Int, largest_code: Int, below: Int) -> Bool {
  2 * (step - below * scale - @low) < scale
    and 2 * (@high - step - (largest_code - below) * scale) < scale
}

pub proof fn held_has_room(extent: Extent, scale: Int, step: Int, largest_code: Int, below: Int) {
  require scale >= 1 and extent.is_held(scale, step, largest_code, below)
  claim extent.has_room(scale, step, largest_code)
}

pub proof fn coarser_holds_too(
  extent: Extent,
  finer: Int,
  scale: Int,
  step: Int,
  largest_code: Int,
  below: Int,
) {
  require 1 <= finer <= scale and 0 <= below <= largest_code
  require extent.is_held(finer, step, largest_code, below)
  claim extent.has_room(scale, step, largest_code)

  // The same codes reach at least as far on each side.
  prove below * finer <= below * scale
  prove (largest_code - below) * finer <= (largest_code - below) * scale
}

// The places that have room repeat with the steps. Each stretch of them ends where the low end is
// only just reached.
pub proof fn room_repeats(extent: Extent, scale: Int, step: Int, largest_code: Int, below: Int) {
  spec top = extent.low + (scale - 1) / 2 + below * scale
  spec slack = scale * largest_code + 2 * ((scale - 1) / 2) - (extent.high - extent.low)

  require scale >= 1 and top - scale < step <= top

  claim extent.has_room(scale, step, largest_code) == (top - step <= slack)
}

proof fn room_needs_slack(extent: Extent, scale: Int, step: Int, largest_code: Int) {
  require scale >= 1 and extent.has_room(scale, step, largest_code)
  claim extent.high - extent.low <= scale * largest_code + 2 * ((scale - 1) / 2)
}
