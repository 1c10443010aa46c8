// For proofs only: any scale and offset at all, which the search's answer is compared with.
import ./extent { Extent }
import ./numbers { Sample }

// A scale and offset of any size, and an error that they may or may not keep within.
pub spec data Rival { scale: Int, offset: Int, error: Int }

// Whether `code` decodes to within the error of the sample.
pub spec fn Rival.is_near(self, sample: Int, code: Int) -> Bool {
  @offset - @error <= sample - code * @scale <= @offset + @error
}

// Whether each sample has a code that decodes to within the error, however that code is chosen.
pub spec fn Rival.covers(self, samples: [Sample], largest_code: Int) -> Bool {
  @scale >= 1 and every sample in samples {
    any code in 0..=largest_code { @is_near(sample, code) }
  }
}

// Whether the extent is less than half a step from the codes, if `below` of them are under the
// offset.
pub spec fn Rival.holds(self, extent: Extent, largest_code: Int, below: Int) -> Bool {
  2 * (@offset - below * @scale - extent.low) < @scale
    and 2 * (extent.high - @offset - (largest_code - below) * @scale) < @scale
}

// Whether no scale and offset that holds the extent has a worst error under `bound`.
pub spec fn is_lower_bound(
  bound: Int,
  samples: [Sample],
  extent: Extent,
  largest_code: Int,
) -> Bool {
  every rival: Rival {
    if rival.covers(samples, largest_code) and rival.holds(extent, largest_code, 0) {
      bound <= rival.error
    }
  }
}
