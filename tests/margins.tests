// Margins widen when predictions miss, and only then.

import governor { Governor, Limit, Options }
import random
import ./helpers/fixtures { bare_top, top }
import ./helpers/plants { Plant, lag, run, spring }

test "a right model adds no margin, even with a constant offset" {
  var plant = Plant { ..spring(), disturbance: 3.0 }
  var governor = Governor.new(plant.model(), [top], [0.0])
  _ = run(edit governor, edit plant, 20.0, 300)
  expect governor.margins() == [1.0]
  expect plant.measure()[0].is_near(9.0, 1e-6)
}

test "a miss in either direction widens the margin at once, until it's old" {
  var plant = lag()
  var governor =
    Governor.new(plant.model(), [bare_top], [0.0], Options { margin_factor: 2.0, window: 5 })
  _ = run(edit governor, edit plant, 0.0, 10)

  plant.disturbance = each(1.0, -1.0)
  for decision in run(edit governor, edit plant, 20.0, 5).decisions {
    expect decision.limited_by is some(breach) and breach.margin.is_near(2.0, 1e-6)
    expect decision.command[0].is_near(8.0 - plant.disturbance, 1e-6)
  }

  _ = run(edit governor, edit plant, 20.0, 1)
  expect governor.margins() == [0.0]
  expect governor.command()[0].is_near(10.0 - plant.disturbance, 1e-6)
}

test "a miss widens only its own output's margins" {
  plant = Plant { ..lag(), c: [[1.0], [1.0]], d: [[0.0], [0.0]] }
  var governor = Governor.new(plant.model(), [Limit { ..bare_top, output: 1 }, bare_top], [0.0])
  _ = governor.step([0.0], [0.0, 0.0])
  _ = governor.step([0.0], [0.0, 2.0])
  expect governor.margins()[0].is_near(3.0, 1e-6) and governor.margins()[1] == 0.0
}

test "margins protect a noisy process that's stronger than its model" (seed: u8) {
  var plant = Plant { ..spring(), b: [[0.13], [0.0]] }, rng = random.new(seed)
  var governor = Governor.new(spring().model(), [bare_top], [0.0])
  for sample in 0..400 {
    noise = 0.1 * (rng.float() - 0.5)
    plant.apply(governor.step([0.3 * F64(sample)], [plant.measure()[0] + noise]).command)
    expect plant.measure()[0] <= 10.0
  }

  expect plant.measure()[0] > 8.5
}

test "a sensor's overrange reading doesn't let a harmful request through" {
  margin_factor = each(1.0, 1.5)
  reading = each(9.9e37, -9.9e37, F64.max_value())
  var plant = lag()
  var governor = Governor.new(plant.model(), [bare_top], [0.0], Options { margin_factor })
  _ = run(edit governor, edit plant, 5.0, 10)
  decision = governor.step([500.0], [reading])
  expect decision.command == [5.0]
  if reading > 10.0 or margin_factor > 1.0 { expect not decision.is_safe() }
}
