expect Limit.at_most("hot", 0, 10.0).excess(12.0) == 2.0
expect Limit.at_least("cold", 0, 10.0).excess(12.0) == -2.0
expect Limit.at_most("hot", 0, 10.0).excess(each(F64.nan(), -F64.infinity())) > 0.0

test "a limit that can't be enforced is refused by name" {
  expect check_limits([Limit.at_most("x", 1, 0.0)], 1) fails :no_such_output("x")
  expect check_limits([Limit.at_most("x", 0, F64.nan())], 1) fails :bad_bound("x")
  expect check_limits([Limit.at_most("x", 0, 0.0, each(-1.0, F64.nan()))], 1) fails :bad_margin("x")
}

test "opposite limits have to leave room for their margins" {
  top = Limit.at_most("top", 0, 10.0, min_margin: 4.0)
  expect check_limits([top, Limit.at_least("floor", 0, 0.0, min_margin: 6.0)], 2) succeeds
  expect check_limits([top, Limit.at_least("floor", 0, 0.0, min_margin: 7.0)], 2) fails :no_room(
    "top"
  )
  expect check_limits([top, Limit.at_least("elsewhere", 1, 20.0)], 2) succeeds
}

test "a band reaches to the nearest limit on the other side of the same output" {
  top = Limit.at_most("top", 0, 10.0)
  others = [Limit.at_most("higher", 0, 11.0), Limit.at_least("elsewhere", 1, 9.0)]
  floors = [Limit.at_least("far", 0, -5.0), Limit.at_least("near", 0, 2.0)]
  expect band_width(top, others) == F64.infinity()
  expect band_width(top, others[..] + floors) == 8.0
}

test "the free part of a band ends at whichever opposite margin reaches furthest" {
  top = Limit.at_most("top", 0, 10.0, min_margin: 1.0)
  floors = [Limit.at_least("near", 0, 2.0), Limit.at_least("far", 0, -5.0, min_margin: 9.0)]
  expect free_width(top, floors) == 5.0 and free_width(top, [top]) == F64.infinity()
  expect free_width(Limit.at_most("top", 0, 1.0, 0.9), [Limit.at_least("floor", 0, 0.0, 0.1)])
    == 0.0
}
