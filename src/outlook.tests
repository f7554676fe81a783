import ./samples { outlook_of, overshooting }

test "the peak decides whether a command is clear" {
  outlook = overshooting(margin: 2.0)
  expect outlook.is_clear([4.0]) and not outlook.is_clear([4.1])
}

test "a breach blocks the moves that deepen it, and no others" {
  outlook = outlook_of(Limit.at_least("floor", 0, 0.0), [-1.0, -1.0], [0.0, 1.0])
  expect outlook.allows([0.0], [0.5], 0.0) and not outlook.allows([0.0], [-0.5], 0.0)
}
