import random

expect Limit.at_most("hot", 0, 10.0).excess(12.0) == 2.0
expect Limit.at_least("cold", 0, 10.0).excess(12.0) == -2.0
expect Limit.at_most("hot", 0, 10.0).excess(each(F64.nan(), -F64.infinity())) > 0.0

expect short(0.0) == 0.0
expect short(104.4449) == 104.4
expect short(-0.000123456) == -0.0001235
expect short(101325.4) == 101325.0
expect short(1.23456e-20) == 1.23456e-20

test "a breach is shown with its limit's name" {
  limit = Limit.at_most("hot", 0, 10.0)
  breach = Breach { limit, margin: 0.5, predicted: 12.3456, samples_ahead: 3 }
  expect "{breach}" == "hot: 12.35 in 3 samples (limit 10, margin 0.5)"
}

test "a value that's just past a limit isn't shown as inside it" {
  limit = Limit.at_most("air", 0, 1013.25)
  breach = Breach { limit, margin: 0.0, predicted: 1013.4123, samples_ahead: 0 }
  expect "{breach}" == "air: 1013.4 now (limit 1013.25, margin 0)"
}

test "a value is shown on its own side of a limit and its margin" (seed: u32, side: Side) {
  var rng = random.new(seed)
  bound = (rng.float() - 0.5) * 10.0.powi(rng.below(41) - 20)
  margin = bound.abs() * 10.0.powi(-rng.below(15))
  predicted = bound + 4.0 * (rng.float() - 0.5) * margin
  limit = Limit { name: "x", output: 0, side, bound }
  text = "{Breach { limit, margin, predicted, samples_ahead: 0 }}"
  shown = text.words().get(1)?.to_float() else panic("no value is shown")
  expect shown.is_near(predicted, 1e-3 * predicted.abs())
  for line in [0.0, -margin] {
    expect (limit.excess(shown) > line) == (limit.excess(predicted) > line)
  }
}

test "a limit that can't be enforced is refused by name" {
  expect check_limits([Limit.at_most("x", 1, 0.0)], 1) fails :no_such_output("x")
  expect check_limits([Limit.at_most("x", 0, F64.nan())], 1) fails :bad_bound("x")
  expect check_limits([Limit.at_most("x", 0, 0.0, each(-1.0, F64.nan()))], 1) fails :bad_margin("x")
}

test "opposite limits have to leave room for their margins" {
  top = Limit.at_most("top", 0, 10.0, min_margin: 4.0)
  expect check_limits([top, Limit.at_least("floor", 0, 0.0, min_margin: 6.0)], 2) succeeds
  expect check_limits([top, Limit.at_least("floor", 0, 0.0, min_margin: 7.0)], 2) fails :no_room(
    "top"
  )
  expect check_limits([top, Limit.at_least("elsewhere", 1, 20.0)], 2) succeeds
}

test "a band reaches to the nearest limit on the other side of the same output" {
  top = Limit.at_most("top", 0, 10.0)
  others = [Limit.at_most("higher", 0, 11.0), Limit.at_least("elsewhere", 1, 9.0)]
  floors = [Limit.at_least("far", 0, -5.0), Limit.at_least("near", 0, 2.0)]
  expect band_width(top, others) == F64.infinity()
  expect band_width(top, others[..] + floors) == 8.0
}

test "the free part of a band ends at whichever opposite margin reaches furthest" {
  top = Limit.at_most("top", 0, 10.0, min_margin: 1.0)
  floors = [Limit.at_least("near", 0, 2.0), Limit.at_least("far", 0, -5.0, min_margin: 9.0)]
  expect free_width(top, floors) == 5.0 and free_width(top, [top]) == F64.infinity()
  expect free_width(Limit.at_most("top", 0, 1.0, 0.9), [Limit.at_least("floor", 0, 0.0, 0.1)])
    == 0.0
}
