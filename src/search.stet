// The search for an encoding with less error than a given one. It tries every way of giving codes
// to the samples, from the lowest sample up, and drops a way as soon as no scale suits it.
import ./numbers { Sample }
import ./placement { Placement, Run, Solution, ceil_div }

// `better` is the best encoding that was found, if any was. None has an error under `lower_bound`.
pub data Outcome { better: Solution?, lower_bound: i128 }

// A small error is much quicker to find or rule out than one that's only just an improvement. So
// the first rounds only look for an error of 1/2 of `error_to_beat`, then 3/4, 7/8 and so on.
const early_rounds = 16

// `samples` is sorted, and no encoding of it is exact. `work` counts the lines of the placements
// that are looked at, so the same input always gives the same outcome.
//
// `error_to_beat` can't be more than an even encoding's. Any smaller error is then under half of
// its scale, so the codes that the search gives are the ones that rounding will.
pub fn improve(samples: [Sample], largest_code: Int, error_to_beat: i128, work: Int) -> Outcome {
  require samples.size >= 2 and error_to_beat >= 1
  require 2 * (error_to_beat - 1) * (largest_code + 1) < samples[samples.size - 1] - samples[0]

  var search = Search { samples, largest_code, error: error_to_beat, work_left: work - work / 8 }
  for round in 1..=early_rounds {
    goal = error_to_beat - ceil_div(error_to_beat, 1 << round)
    if search.look_for(goal, :coarse_first) is :out_of_work { break }
  }

  // If that didn't settle it, the rest of the work goes where small gains are easiest to find.
  search.work_left += work / 8
  _ = search.look_for(search.error - 1, :fine_first)
  Outcome { better: search.better, lower_bound: search.lower_bound }
}

// `error` is that of the best encoding so far.
type Search {
  samples: [Sample],
  largest_code: Int,
  error: i128,
  work_left: Int,
  better: Solution? = none,
  lower_bound: i128 = 1,
}

// Which scales to try first.
type Order = coarse_first | fine_first

type Ending = finished | out_of_work

// A placement, and the codes that are still to be tried for its next run.
type Fork { placement: Placement, least: Int, greatest: Int }

fn Fork.has_codes(self) -> Bool { @least <= @greatest }

fn Fork.take_code(edit self, order: Order) -> Int {
  match order {
    :coarse_first => replace(edit @least, @least + 1)
    :fine_first => replace(edit @greatest, @greatest - 1)
  }
}

// The forks that are still open. Real histories keep few, but one could be made to fill the memory.
type Forks { stack: List<Fork> = [], lines: Int = 0 }

const max_open_lines = 1_000_000

fn Forks.push(edit self, take fork: Fork) {
  if not fork.has_codes() { return }
  @lines += fork.placement.size()
  @stack.push(fork)
}

fn Forks.pop(edit self) -> Fork? {
  fork = try @stack.pop()
  @lines -= fork.placement.size()
  fork
}

// Finds the best encoding whose error is at most `goal`, or else shows that there's none.
fn Search.look_for(edit self, goal: i128, order: Order) -> Ending {
  if @lower_bound > goal or @lower_bound == @error { return :finished }

  max_spread = 2 * min(goal, @error - 1)
  span = @samples[@samples.size - 1] - @samples[0]
  min_scale = ceil_div(span - max_spread, @largest_code)
  runs = join_neighbors(@samples, min_scale - max_spread)
  if runs.all(run => run.high - run.low <= max_spread) {
    start = Placement(runs[0], max_spread, min_scale, max_scale: span + max_spread)
    if @explore(runs, start, order) is :out_of_work { return :out_of_work }
  }

  @lower_bound = min(@error, goal + 1)
  :finished
}

// Samples that are closer than `min_gap` can't have different codes, so this joins them in runs.
fn join_neighbors(samples: [Sample], min_gap: i128) -> List<Run> {
  var runs = List<Run>()
  for sample in samples {
    if edit runs.last() is some(run) and sample - run.high < min_gap {
      run.high = sample
    } else {
      runs.push(Run { low: sample, high: sample })
    }
  }

  runs
}

// Tries every way of placing the rest of the runs, depth first.
fn Search.explore(edit self, runs: [Run], take start: Placement, order: Order) -> Ending {
  end = runs[runs.size - 1].high
  var forks = Forks {}
  forks.push(@fork_at(start, runs))

  while forks.pop() is some(popped) {
    var fork = popped
    if @lower_bound == @error { break }
    if @work_left <= 0 or forks.lines > max_open_lines { return :out_of_work }
    @work_left -= fork.placement.size()

    // Something better has been found since this fork was made.
    if fork.placement.max_spread > 2 * (@error - 1) {
      @work_left -= fork.placement.size() * fork.placement.size()
      if not fork.placement.tighten(2 * (@error - 1)) { continue }
    }

    code = fork.take_code(order)
    if fork.has_codes() { forks.push(fork) }  // Testing first saves a copy.

    var next = take fork.placement
    if not next.place(runs[next.runs_placed], code, end, @largest_code) { continue }
    if next.runs_placed < runs.size { forks.push(@fork_at(next, runs)) } else { @keep(next) }
  }

  :finished
}

fn Search.fork_at(self, take placement: Placement, runs: [Run]) -> Fork {
  (least, greatest) = placement.codes_for(runs[placement.runs_placed], @largest_code)
  Fork { placement, least, greatest }
}

// A whole placement is always an improvement, as its spread was limited to make it one.
fn Search.keep(edit self, whole: Placement) {
  solution = whole.solve()
  @work_left -= 100 * whole.size()
  @error = solution.worst_error
  @better = solution
}
