// The search for an encoding with less error than a given one. It tries every way of giving codes
// to the samples, from the lowest sample up, and drops a way as soon as no scale suits it. Codes
// are counted from the lowest sample's, and those that are left over have to hold the extent.
part lemmas/search

import ./extent { Extent, steps_for }
import ./numbers { Sample, sample_limit }
import ./placement { Placement, Run, Solution, ceil_div }
import ./rival { Rival, is_lower_bound }

// `better` is the best encoding that was found, if any was. None has an error under `lower_bound`.
pub data Outcome { better: Solution?, lower_bound: i128 }

// A small error is much quicker to find or rule out than one that's only just an improvement. So
// the first rounds only look for an error of 1/2 of `error_to_beat`, then 3/4, 7/8 and so on.
const early_rounds = 16

// With more samples than this, the count of work might overflow. A field has far fewer.
pub const max_samples = 1 << 30

// The last step may overdraw the work, by up to the square of a placement's size and a little more.
const least_work_left = -6 * max_samples * max_samples

// `samples` is sorted, and no encoding of it is exact. `work` counts the lines of the placements
// that are looked at, so the same input always gives the same outcome.
//
// `error_to_beat` can't be more than an even encoding of the extent would have. Any smaller error
// is then under half of its scale, so the codes that the search gives are the ones that rounding
// will. Nor can it be more than with one code for all of the samples.
pub fn improve(
  samples: [Sample],
  extent: Extent,
  largest_code: Int,
  error_to_beat: i128,
  work: Size,
) -> Outcome {
  require 2 <= samples.size <= max_samples and 1 <= largest_code < 1 << 32
  require 1 <= error_to_beat <= sample_limit
  proved require 2 * (error_to_beat - 1) * (largest_code + 1) < extent.high - extent.low
  proved require 2 * (error_to_beat - 1) < span_of(samples) and extent.includes(samples)
  proved require is_rising(samples) and is_lower_bound(1, samples, extent, largest_code)
  claim never panics
  claim terminates
  claim result.lower_bound >= 1
    and is_lower_bound(result.lower_bound, samples, extent, largest_code)
  claim if result.better is some(found) {
    found.worst_error < error_to_beat and found.is_for(samples, extent, largest_code)
  }

  var search = Search {
    samples,
    extent,
    largest_code,
    error: error_to_beat,
    work_left: work - work / 8,
    room_check_interval: room_check_interval(extent, samples, largest_code),
  }

  for round in 1..=early_rounds {
    goal = error_to_beat - ceil_div(error_to_beat, 1 << round)
    if search.look_for(goal, :coarse_first) is :out_of_work { break }
  }

  // If that didn't settle it, the rest of the work goes where small gains are easiest to find.
  search.work_left += work / 8
  _ = search.look_for(search.error - 1, :fine_first)
  Outcome { better: search.better, lower_bound: search.lower_bound }
}

// How many runs to place between checks that there's still room for the extent. A check costs about
// as much as placing a run, and only serves to drop a hopeless placement early.
//
// If a range reaches well past the samples, most placements are hopeless, so every run is checked.
// The margin alone is under a quarter of a step, and seldom rules one out. Checking every run then
// makes a search up to twice as slow, while one in 16 costs only a few percent. Another number
// would do, but would change the fit of a search that runs out of work.
fn room_check_interval(extent: Extent, samples: [Sample], largest_code: Int) -> RunCount {
  proved require samples.size >= 1 and 1 <= largest_code < 1 << 32

  beyond = max(samples[0] - extent.low, extent.high - samples[samples.size - 1])
  if beyond > extent.span() / (4 * (largest_code + 1)) { 1 } else { 16 }
}

type RunCount = Int where it >= 1

pub spec fn is_rising(samples: [Sample]) -> Bool {
  every j in 0..samples.size {
    every i in 0..j { samples[i] <= samples[j] }
  }
}

pub spec fn span_of(samples: [Sample]) -> Int { (samples.last() else 0) - (samples.first() else 0) }

// `error` is that of the best encoding so far.
type Search {
  samples: [Sample],
  extent: Extent,
  largest_code: Int,
  error: i128,
  work_left: Int,
  room_check_interval: RunCount,
  better: Solution? = none,
  lower_bound: i128 = 1,
}
  claim 2 <= @samples.size <= max_samples and is_rising(@samples) and 1 <= @largest_code < 1 << 32
  claim 1 <= @lower_bound <= @error <= sample_limit and @work_left >= least_work_left
  claim 2 * (@error - 1) * (@largest_code + 1) < @extent.high - @extent.low
  claim 2 * (@error - 1) < span_of(@samples) and @extent.includes(@samples)
  claim is_lower_bound(@lower_bound, @samples, @extent, @largest_code)
  claim if @better is some(found) {
    found.worst_error == @error and found.is_for(@samples, @extent, @largest_code)
  }

// Which scales to try first.
type Order = coarse_first | fine_first

type Ending = finished | out_of_work

// A placement, and the codes that are still to be tried for its next run.
type Fork { placement: Placement, least: Int, greatest: Int }

fn Fork.has_codes(self) -> Bool { @least <= @greatest }

fn Fork.take_code(edit self, order: Order) -> Int {
  proved require 0 <= @least <= @greatest < 1 << 32

  match order {
    :coarse_first => replace(edit @least, @least + 1)
    :fine_first => replace(edit @greatest, @greatest - 1)
  }
}

// The forks that are still open. Real histories keep few, but one could be made to fill the memory.
type Forks { stack: List<Fork> = [], lines: Int = 0 }
  claim @lines == @stack.sum(fork => fork.placement.size())

const max_open_lines = 1_000_000

fn Forks.push(edit self, take fork: Fork) {
  proved require @lines <= 1 << 40

  if not fork.has_codes() { return }
  @lines += fork.placement.size()
  @stack.push(fork)
}

fn Forks.pop(edit self) -> Fork? {
  fork = try @stack.pop()
  @lines -= fork.placement.size()
  fork
}

// Finds the best encoding whose error is at most `goal`, or else shows that there's none.
fn Search.look_for(edit self, goal: i128, order: Order) -> Ending {
  proved require goal <= sample_limit
  claim never panics
  claim terminates
  claim @comes_after(old self)

  if @lower_bound > goal or @lower_bound == @error { return :finished }

  max_spread = 2 * min(goal, @error - 1)
  span = @samples[@samples.size - 1] - @samples[0]
  for_samples = ceil_div(span - max_spread, @largest_code)
  for_extent = @extent.span() / (@largest_code + 1) + 1
  proof scales_to_try(self, max_spread, for_samples, for_extent)
  min_scale = max(for_samples, for_extent)
  runs = @join_neighbors(min_scale - max_spread)
  if runs.all(run => run.high - run.low <= max_spread) {
    start = Placement(runs[0], max_spread, min_scale, max_scale: span + max_spread)
    if @explore(runs, start, order) is :out_of_work { return :out_of_work }
    prove every rival: Rival {
      if @lower_bound != @error
          and rival.covers(@samples, @largest_code)
          and rival.holds(@extent, @largest_code, 0)
          and 2 * rival.error <= max_spread {
        @error <= rival.error
      }
    } by {
      first_code_may_be_zero(runs, @extent, @largest_code, rival, @error)
    }
  }

  @lower_bound = min(@error, goal + 1)
  :finished
}

// Samples that are closer than `min_gap` can't have different codes, so this joins them in runs.
fn Search.join_neighbors(self, min_gap: i128) -> List<Run> {
  claim never panics
  claim are_runs_of(result, @samples)
  claim result.size == 1 or min_gap <= span_of(@samples)
  claim every rival: Rival {
    if rival.covers(@samples, @largest_code) and min_gap <= rival.scale - 2 * rival.error {
      suits_all(result, rival, @largest_code)
    }
  }

  var runs = List<Run>()
  for at, sample in @samples {
    invariant if at == 0 { runs.is_empty() } else { are_runs_of(runs, @samples[..at]) }
    invariant runs.size <= 1 or min_gap <= span_of(@samples)

    // A rival's codes are at least `min_gap` apart, so it gives one code to a whole run.
    invariant every rival: Rival {
      if rival.covers(@samples, @largest_code) and min_gap <= rival.scale - 2 * rival.error {
        suits_all(runs, rival, @largest_code)
      }
    }

    if edit runs.last() is some(run) and sample - run.high < min_gap {
      run.high = sample
    } else {
      runs.push(Run { low: sample, high: sample })
    }
  }

  runs
}

// Tries every way of placing the rest of the runs, depth first.
fn Search.explore(edit self, runs: [Run], take start: Placement, order: Order) -> Ending {
  proved require are_runs_of(runs, @samples) and runs.size >= 2
  proved require start.runs_placed == 1 and is_placing(start, runs, @largest_code)
  claim never panics
  claim terminates
  claim @comes_after(old self) and @lower_bound == old @lower_bound

  // It misses nothing.
  claim if result is :finished and @lower_bound != @error {
    every rival: Rival {
      if start.allows(rival) and is_wanted(rival, runs, @extent, @largest_code) {
        @error <= rival.error
      }
    }
  }

  var forks = Forks {}
  forks.push(@fork_at(start, runs))
  loop {
    invariant forks.are_open(runs, @largest_code)
    invariant every rival: Rival {
      if (old start).allows(rival)
          and is_wanted(rival, runs, @extent, @largest_code)
          and rival.error < @error {
        forks.lead_to(rival, runs)
      }
    }

    decreases max(@work_left, 0)

    fork = forks.pop() else return :finished
    if @lower_bound == @error { return :finished }
    if @work_left <= 0 or forks.lines > max_open_lines { return :out_of_work }
    @follow(fork, edit forks, runs, order)
  }
}

// Tries one of a fork's codes, and adds the forks that are left to try.
inline fn Search.follow(edit self, take fork: Fork, edit forks: Forks, runs: [Run], order: Order) {
  proved require are_runs_of(runs, @samples) and @work_left > 0 and forks.lines <= max_open_lines
  proved require fork.is_open(runs, @largest_code) and forks.are_open(runs, @largest_code)
  claim never panics
  claim terminates
  claim @comes_after(old self) and @lower_bound == old @lower_bound and @work_left < old @work_left
  claim forks.are_open(runs, @largest_code)
  claim every rival: Rival {
    if is_wanted(rival, runs, @extent, @largest_code)
        and rival.error < @error
        and ((old fork).leads_to(rival, runs) or (old forks).lead_to(rival, runs)) {
      forks.lead_to(rival, runs)
    }
  }

  @work_left -= fork.placement.size()

  // Something better has been found since this fork was made.
  if fork.placement.max_spread > 2 * (@error - 1) {
    prove 0 <= fork.placement.size() <= 2 * max_samples
    @work_left -= fork.placement.size() * fork.placement.size()
    if not fork.placement.tighten(2 * (@error - 1)) { return }
  }

  code = fork.take_code(order)
  if fork.has_codes() { forks.push(fork) }  // Testing first saves a copy.

  @place_next(take fork.placement, code, edit forks, runs)
}

// Gives the next run a code, and then opens a fork for the one after, or keeps the whole placement.
inline fn Search.place_next(
  edit self,
  take next: Placement,
  code: Int,
  edit forks: Forks,
  runs: [Run],
) {
  proved require are_runs_of(runs, @samples) and forks.are_open(runs, @largest_code)
  proved require @can_pay_to_solve() and forks.lines <= 1 << 40
  proved require is_placing(next, runs, @largest_code) and next.runs_placed < runs.size
  proved require next.last_code <= code <= @largest_code and next.max_spread <= 2 * (@error - 1)
  claim never panics
  claim terminates
  claim @comes_after(old self) and @lower_bound == old @lower_bound
  claim forks.are_open(runs, @largest_code)
  claim every rival: Rival {
    if is_wanted(rival, runs, @extent, @largest_code)
        and rival.error < @error
        and (((old next).allows(rival) and runs[(old next).runs_placed].suits(rival, code))
          or (old forks).lead_to(rival, runs)) {
      forks.lead_to(rival, runs)
    }
  }

  if not next.place(runs[next.runs_placed], code, runs[runs.size - 1].high, @largest_code) {
    return
  }

  prove is_placing(next, runs, @largest_code)
  proof codes_are_left(next, runs, @extent, @largest_code)
  if next.runs_placed % @room_check_interval == 0 and not next.may_hold(@extent, @largest_code) {
    return
  }

  if next.runs_placed < runs.size { forks.push(@fork_at(next, runs)) } else { @keep(next) }
}

fn Search.fork_at(self, take placement: Placement, runs: [Run]) -> Fork {
  proved require are_runs_of(runs, @samples)
  proved require is_placing(placement, runs, @largest_code) and placement.runs_placed < runs.size
  claim never panics
  claim identical(result.placement, placement)
  claim if result.has_codes() { result.is_open(runs, @largest_code) }
  claim every rival: Rival {
    if placement.allows(rival) and suits_all(runs, rival, @largest_code) {
      result.leads_to(rival, runs)
    }
  }

  (least, greatest) = placement.codes_for(runs[placement.runs_placed], @largest_code)
  Fork { placement, least, greatest }
}

// A whole placement that can hold the extent is an improvement, as its spread was limited to make
// it one.
fn Search.keep(edit self, whole: Placement) {
  proved require whole.is_valid() and whole.runs_placed <= max_samples and @can_pay_to_solve()
  proved require whole.max_spread <= 2 * (@error - 1)
  proved require every rival: Rival {
    if whole.allows(rival) {
      rival.covers(@samples, @largest_code) and 2 * rival.error < rival.scale
    }
  }

  claim never panics
  claim terminates
  claim @comes_after(old self) and @lower_bound == old @lower_bound
  claim every rival: Rival {
    if whole.allows_holding(rival, @extent, @largest_code) { @error <= rival.error }
  }

  solution = whole.solve(@extent, @largest_code) else return
  proof bound_applies(@lower_bound, @samples, @extent, @largest_code, solution.as_rival())
  @work_left -= 100 * whole.size()
  @error = solution.worst_error
  @better = solution
}
