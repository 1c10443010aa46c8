const tens = Encoding { width: 2, scale: 10, offset: -10 }

expect [-16, -15, -6, -5, 4, 24, 25].map(sample => tens.encode(sample)) == [-1, 0, 0, 1, 1, 3, 4]
expect largest_code(1) == 1 and largest_code(32) == 4_294_967_295

test "the worst error is that of the sample farthest from its step" {
  expect tens.worst_error([20, -10, 0]) == 0
  expect tens.worst_error([21, -13, 2]) == 3
  expect tens.worst_error([-15, 24]) == 5
}

test "an encoding that would need clamping is rejected" {
  expect tens.worst_error([0, each(-16, 25)]) is none
}

test "an extent isn't held if an end is halfway to a code that the width doesn't have" {
  expect tens.holds(Extent { low: -14, high: 24 })
  expect not tens.holds(Extent { low: each(-16, -15), high: 24 })
  expect not tens.holds(Extent { low: -14, high: each(25, 26) })

  elevens = Encoding { ..tens, scale: 11 }
  expect elevens.holds(Extent { low: -15, high: 28 })
  expect not elevens.holds(each(Extent { low: -16, high: 28 }, Extent { low: -15, high: 29 }))
}

test "an encoding is moved by whole steps, to the highest offset that holds an extent" {
  expect tens.moved_to_hold(Extent { low: -14, high: 0 }) == tens
  expect tens.moved_to_hold(Extent { low: -15, high: 14 })?.offset == -20
  expect tens.moved_to_hold(Extent { low: 26, high: 30 })?.offset == 30
  expect tens.moved_to_hold(Extent { low: -15, high: 15 }) is none
}
