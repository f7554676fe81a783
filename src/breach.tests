import random
import ./limit { Side }
import ./samples { overshooting }

expect short(0.0) == 0.0
expect short(104.4449) == 104.4
expect short(-0.000123456) == -0.0001235
expect short(101325.4) == 101325.0
expect short(1.23456e-20) == 1.23456e-20

test "a breach is shown with its limit's name" {
  limit = Limit.at_most("hot", 0, 10.0)
  breach = Breach { limit, margin: 0.5, predicted: 12.3456, samples_ahead: 3 }
  expect "{breach}" == "hot: 12.35 in 3 samples (limit 10, margin 0.5)"
}

test "a value that's just past a limit isn't shown as inside it" {
  limit = Limit.at_most("air", 0, 1013.25)
  breach = Breach { limit, margin: 0.0, predicted: 1013.4123, samples_ahead: 0 }
  expect "{breach}" == "air: 1013.4 now (limit 1013.25, margin 0)"
}

test "a value is shown on its own side of a limit and its margin" (seed: u32, side: Side) {
  var rng = random.new(seed)
  bound = (rng.float() - 0.5) * 10.0.powi(rng.below(41) - 20)
  margin = bound.abs() * 10.0.powi(-rng.below(15))
  predicted = bound + 4.0 * (rng.float() - 0.5) * margin
  limit = Limit { name: "x", output: 0, side, bound }
  text = "{Breach { limit, margin, predicted, samples_ahead: 0 }}"
  shown = text.words().get(1)?.to_float() else panic("no value is shown")
  expect shown.is_near(predicted, 1e-3 * predicted.abs())
  for line in [0.0, -margin] {
    expect (limit.excess(shown) > line) == (limit.excess(predicted) > line)
  }
}

test "the worst point of an overshoot is its peak" {
  outlook = overshooting(margin: 2.0)
  expect worst_point(outlook, outlook.forecast.under([8.0]))
    == Breach { limit: outlook.limit, margin: 2.0, predicted: 16.0, samples_ahead: 1 }
}
