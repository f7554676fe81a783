import ./samples { outlook_of, overshooting }

test "the peak decides how much of a request fits" {
  outlook = overshooting(margin: 2.0)
  expect outlook.is_clear([4.0]) and not outlook.is_clear([4.1])
  expect outlook.largest_fraction([0.0], [8.0], Leeway { ceiling: -2.0, target: -2.0 }) == 0.5
  expect outlook.largest_fraction([0.0], [8.0], Leeway { ceiling: -2.0, target: -6.0 }) == 0.25
  expect outlook.largest_fraction([0.0], [4.0], Leeway { ceiling: -2.0, target: -6.0 }) == 1.0
  expect outlook.worst_point(outlook.forecast.under([8.0]))
    == Breach { limit: outlook.limit, margin: 2.0, predicted: 16.0, samples_ahead: 1 }
}

test "a breach blocks the moves that deepen it, and no others" {
  outlook = outlook_of(Limit.at_least("floor", 0, 0.0), [-1.0, -1.0], [0.0, 1.0])
  expect outlook.allows([0.0], [0.5], 0.0) and not outlook.allows([0.0], [-0.5], 0.0)
  expect outlook.largest_fraction([0.0], [0.5], Leeway { ceiling: 0.0, target: 0.0 }) == 1.0
  expect outlook.largest_fraction([0.0], [-0.5], Leeway { ceiling: 0.0, target: 0.0 }) == 0.0
}
