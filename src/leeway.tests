import ./limit { Limit }
import ./samples { outlook_of, overshooting }

test "the peak decides how much of a request fits" {
  outlook = overshooting(margin: 2.0)
  expect largest_fraction(outlook, [0.0], [8.0], Leeway { ceiling: -2.0, target: -2.0 }) == 0.5
  expect largest_fraction(outlook, [0.0], [8.0], Leeway { ceiling: -2.0, target: -6.0 }) == 0.25
  expect largest_fraction(outlook, [0.0], [4.0], Leeway { ceiling: -2.0, target: -6.0 }) == 1.0
}

test "all of a move that eases a breach fits, and none of one that deepens it" {
  outlook = outlook_of(Limit.at_least("floor", 0, 0.0), [-1.0, -1.0], [0.0, 1.0])
  expect largest_fraction(outlook, [0.0], [0.5], Leeway { ceiling: 0.0, target: 0.0 }) == 1.0
  expect largest_fraction(outlook, [0.0], [-0.5], Leeway { ceiling: 0.0, target: 0.0 }) == 0.0
}
