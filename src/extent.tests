// Whether some offset that's a whole number of steps from `step` leaves both ends short of a tie.
fn has_room_by_trial(extent: Extent, scale: Int, step: Int, largest_code: Int) -> Bool {
  List.filled_by(201, at => step + (at - 100) * scale).any(offset => {
    2 * (offset - extent.low) < scale and 2 * (extent.high - offset - largest_code * scale) < scale
  })
}

test "the steps around a place are the nearest that leave room for the extent" {
  (extent, largest_code) = (Extent { low: -3, high: Sample(each(-2..30)) }, each(1, 3, 7))
  for scale in 1..20 {
    roomy = List
      .filled_by(61, at => at - 30)
      .filter(step => has_room_by_trial(extent, scale, step, largest_code))
    for step in -10..=10 {
      (under, over) = extent.steps_around(scale, step, largest_code) else {
        expect roomy.is_empty()
        continue
      }

      expect roomy.last_where(it => it <= step) == Int(under)
      expect roomy.first_where(it => it >= step) == Int(over)
    }
  }
}

test "the margin is a millionth of the magnitude, or a quarter of an equal part if that's less" {
  one = numbers.one
  margin = one * 9 / 1_000_000
  expect Extent(5 * one, 5 * one, Range { low: one, high: 9 * one }, 2)
    == Extent { low: one - margin, high: 9 * one + margin }
  expect Extent(-9 * one, one, Range { low: 0, high: 1 }, 2)
    == Extent { low: -9 * one - margin, high: one + margin }

  far = one * 10.pow(14)
  expect Extent(far, far + 3 * one, none, 2).low == far - one * 1_875 / 10_000
  expect Extent(0, 1_999_999, none, 2).low == -1
  expect Extent(far, far, none, 2) == Extent { low: far, high: far }
}
