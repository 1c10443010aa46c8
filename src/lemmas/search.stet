// What the search keeps true as it goes, and the facts that its proofs use.
part of search

// Whether it's the same search, with no more work left, and either no news or a better encoding.
spec fn Search.comes_after(self, before: Search) -> Bool {
  @samples == before.samples
    and @extent == before.extent
    and @largest_code == before.largest_code
    and @work_left <= before.work_left
    and (if @error == before.error {
      @better == before.better
    } else {
      @error < before.error and @better is not none
    })
}

spec fn Search.can_pay_to_solve(self) -> Bool { @work_left >= least_work_left + 200 * max_samples }

// Whether the runs are in order, and reach from the first sample to the last with none left out.
spec fn are_runs_of(runs: [Run], samples: [Sample]) -> Bool {
  1 <= runs.size <= samples.size
    and runs[0].low == samples[0]
    and runs[runs.size - 1].high == samples[samples.size - 1]
    and (every j in 0..runs.size {
      every i in 0..=j { runs[i].low <= runs[j].high }
    })
    and (every sample in samples {
      any run in runs { run.low <= sample <= run.high }
    })
}

spec fn suits_all(runs: [Run], rival: Rival, largest_code: Int) -> Bool {
  every run in runs {
    any code in 0..=largest_code { run.suits(rival, code) }
  }
}

// Whether the rival has a code for each run, and holds the extent once it's moved down by whole
// steps.
spec fn is_wanted(rival: Rival, runs: [Run], extent: Extent, largest_code: Int) -> Bool {
  suits_all(runs, rival, largest_code)
    and any below in 0..=largest_code { rival.holds(extent, largest_code, below) }
}

// Whether whatever the placement allows is right for the runs that it has placed.
spec fn is_placing(placement: Placement, runs: [Run], largest_code: Int) -> Bool {
  placement.is_valid()
    and 1 <= placement.runs_placed <= runs.size
    and placement.last_code <= largest_code
    and every rival: Rival {
      if placement.allows(rival) {
        2 * rival.error < rival.scale
          and runs[placement.runs_placed - 1].suits(rival, placement.last_code)
          and suits_all(runs[..placement.runs_placed], rival, largest_code)
      }
    }
}

spec fn Fork.is_open(self, runs: [Run], largest_code: Int) -> Bool {
  is_placing(@placement, runs, largest_code)
    and @placement.runs_placed < runs.size
    and @placement.last_code <= @least <= @greatest <= largest_code
}

spec fn Forks.are_open(self, runs: [Run], largest_code: Int) -> Bool {
  every fork in @stack { fork.is_open(runs, largest_code) }
}

// Whether one of the codes that are still to be tried is the one that the rival gives the next run.
spec fn Fork.leads_to(self, rival: Rival, runs: [Run]) -> Bool {
  @placement.allows(rival)
    and @placement.runs_placed < runs.size
    and any code in @least..=@greatest { runs[@placement.runs_placed].suits(rival, code) }
}

spec fn Forks.lead_to(self, rival: Rival, runs: [Run]) -> Bool {
  any fork in @stack { fork.leads_to(rival, runs) }
}

// A smaller scale wouldn't reach from the lowest sample to the highest, or across the extent, and a
// larger one would step over the samples.
proof fn scales_to_try(search: Search, max_spread: Int, for_samples: Int, for_extent: Int) {
  spec span = span_of(search.samples)
  spec min_scale = max(for_samples, for_extent)

  require 0 <= max_spread <= 2 * (search.error - 1)
  require (for_samples - 1) * search.largest_code
    < span - max_spread
    <= for_samples * search.largest_code
  require for_extent == (search.extent.high - search.extent.low) / (search.largest_code + 1) + 1

  claim max_spread < min_scale and for_samples <= span - max_spread
  claim every rival: Rival {
    if rival.covers(search.samples, search.largest_code)
        and rival.holds(search.extent, search.largest_code, 0)
        and 2 * rival.error <= max_spread {
      min_scale <= rival.scale <= span + max_spread
    }
  }
}

// A rival with room for the extent holds it once it's moved down, and so a lower bound applies to
// it.
proof fn bound_applies(
  bound: Int,
  samples: [Sample],
  extent: Extent,
  largest_code: Int,
  rival: Rival,
) {
  require is_lower_bound(bound, samples, extent, largest_code) and extent.includes(samples)
  require rival.covers(samples, largest_code) and 2 * rival.error < rival.scale
  require extent.has_room(rival.scale, rival.offset, largest_code)
  claim bound <= rival.error

  spec below = steps_for(rival.offset - extent.low, rival.scale)
  spec moved = Rival { ..rival, offset: rival.offset - below * rival.scale }
  prove every sample in samples {
    every code in 0..=largest_code {
      if rival.is_near(sample, code) {
        any more in 0..=largest_code { moved.is_near(sample, more) }
      }
    }
  } by {
    prove moved.is_near(sample, code + below)
  }
}

// A rival that holds the extent has codes left for it, whatever has been placed.
proof fn codes_are_left(placement: Placement, runs: [Run], extent: Extent, largest_code: Int) {
  require is_placing(placement, runs, largest_code)
  require runs[placement.runs_placed - 1].low <= extent.high
  claim every rival: Rival {
    if placement.allows(rival) and is_wanted(rival, runs, extent, largest_code) {
      placement.allows_holding(rival, extent, largest_code)
    }
  }
}

// Moving a rival's offset up to its first code changes none of its errors.
proof fn first_code_may_be_zero(
  runs: [Run],
  extent: Extent,
  largest_code: Int,
  rival: Rival,
  bound: Int,
) {
  require runs.size >= 1 and every run in runs { runs[0].low <= run.high }
  require suits_all(runs, rival, largest_code)
    and rival.holds(extent, largest_code, 0)
    and 2 * rival.error < rival.scale
    and rival.scale >= 1
  require every moved: Rival {
    if moved.scale == rival.scale
        and moved.error == rival.error
        and runs[0].suits(moved, 0)
        and is_wanted(moved, runs, extent, largest_code) {
      bound <= moved.error
    }
  }

  claim bound <= rival.error

  prove every first in 0..=largest_code {
    if runs[0].suits(rival, first) { bound <= rival.error }
  } by {
    spec moved = Rival { ..rival, offset: rival.offset + first * rival.scale }
    prove every run in runs {
      every code in 0..=largest_code {
        if run.suits(rival, code) {
          any less in 0..=largest_code { run.suits(moved, less) }
        }
      }
    } by {
      prove run.suits(moved, code - first)
    }
  }
}
