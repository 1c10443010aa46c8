fn point(sample: i128) -> Run { Run { low: sample, high: sample } }

test "a sample's codes are those that some scale allows" {
  var placement = Placement(point(0), max_spread: 2, min_scale: 10, max_scale: 50)
  expect placement.codes_for(point(100), 15) == (2, 10)
  expect placement.codes_for(point(100), 7) == (2, 7)

  expect placement.place(point(100), 4, end: 151, largest_code: 15)
  expect placement.codes_for(point(151), 15) == (6, 6)
  expect placement.place(point(151), 6, end: 151, largest_code: 15)
  expect placement.solve(Extent { low: 0, high: 151 }, 15)
    == Solution { scale: 25, offset: 1, worst_error: 1 }
  expect not placement.tighten(0)
}

test "a code is refused if it leaves no room for the highest sample" {
  var placement = Placement(point(0), max_spread: 2, min_scale: 10, max_scale: 50)
  expect not placement.place(point(100), 10, end: 200, largest_code: 15)
}

type Noise = Int where -30 <= it <= 30

// The lines that an envelope drops must never have mattered.
test "a placement solves to the least error that any scale gives its codes" (noise: List<Noise>) {
  samples: List<Int> = [0] + List.filled_by(noise.size, at => 100 * (at + 1) + noise[at])
  var placement = Placement(point(0), max_spread: 60, min_scale: 1, max_scale: 200)
  for code in 1..samples.size {
    expect placement.place(point(samples[code]), code, end: 0, largest_code: 1 << 20)
  }

  var least_spread = Int.max_value()
  for scale in 1..=200 {
    offsets = List.filled_by(samples.size, code => samples[code] - code * scale)
    least_spread = min(least_spread, (offsets.max() else 0) - (offsets.min() else 0))
  }

  extent = Extent { low: 0, high: 100 * samples.size }
  expect placement.solve(extent, 1 << 20)?.worst_error == least_spread.ceil_div(2)
}

test "a placement gives up some error to hold an extent, if its spread allows" {
  var placement = Placement(point(0), max_spread: 60, min_scale: 1, max_scale: 200)
  for code in 1..=2 {
    expect placement.place(point(100 * code), code, end: 200, largest_code: 3)
  }

  expect placement.solve(Extent { low: -149, high: 249 }, 3)
    == Solution { scale: 100, offset: 0, worst_error: 0 }
  expect placement.solve(Extent { low: 0, high: 400 }, 3)
    == Solution { scale: 120, offset: -19, worst_error: 21 }
  expect placement.solve(Extent { low: 0, high: 500 }, 3) is none
}
