// How much room a recovery has when its output's readings disagree.

import governor { Fallback, Governor, Limit, Options }
import ./advice { brief }
import ./plants { Plant, kick }

// It has held `command` for each reading. A step of 1 adds `first` to its output for one sample,
// and then `lasting` for good.
fn after_reading(
  first: F64,
  lasting: F64,
  min_margin: F64,
  command: F64,
  readings: [F64],
) -> Governor {
  model = Plant { ..kick(0.0), c: [[first, lasting - first]] }.model()
  limits = [Limit.at_most("top", 0, 10.0, min_margin)]
  var governor = Governor.new(model, limits, [command], Options { allows_missing_readings: true })
  for reading in readings {
    expect governor.step([command], [reading]).command == [command]
  }

  governor
}

test "ripple doesn't hold a shutdown" {
  (readings, latest) = each(
    ([10.1, 10.3, 10.1, 10.3], 10.1),
    ([11.0, 13.0, 11.0, 13.0], 11.0),
    ([10.3, 10.3, 10.1, 10.3], F64.nan()),
  )

  decision = after_reading(-0.01, 1.0, 1.0, 8.0, readings).step([0.0], [latest])
  expect decision.command == [0.0] and decision.status is :unsafe(_)
}

test "nor does it leave advice stuck" {
  governor = after_reading(-0.01, 1.0, 1.0, 8.0, [10.1, 10.3, 10.1, 10.3])
  expect brief(governor.advise([8.0], [10.1], [Fallback("off", [0.0])]))
    == "full [6.9] by off for top"
}

test "a recovery under ripple doubles the least of its breaches" {
  var governor = after_reading(-0.05, 1.0, 1.0, 8.0, [10.1, 10.3, 10.1, 10.3])
  expect governor.step([0.0], [each(10.1, 10.3)]).command[0].is_near(6.0, 1e-6)
}

test "a glitch that has passed doesn't let a request use up the min_margin" {
  (steady, sent) = each((5.0, 3.0), (8.5, 0.5))
  readings = [steady, each(12.0, 900.0, 0.0, 5.0), steady, steady, steady]
  decision = after_reading(1.0, -1.0, 2.0, 0.0, readings).step([20.0], [steady])
  expect decision.command[0].is_near(sent, 1e-6)
}

test "nor does one add room in its own sample" {
  decision = after_reading(1.0, -1.0, 5.0, 0.0, [4.9]).step([20.0], [5.9])
  expect decision.command[0].is_near(0.1, 1e-6)
}
