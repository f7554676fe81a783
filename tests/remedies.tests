// What README.md says that the governor can't do, and that the remedy which it gives works.

import governor { Fallback, Governor, Limit, Model, Options }
import math { pi }
import ./helpers/answers { are_near }
import ./helpers/fixtures { bare_top, carrying, missing, off, one_zone, top, two_zones }
import ./helpers/plants { Plant, drum, kick, lag, run }

test "a request that another limit will stop earns a recovery's room, unless it's cut to fit" {
  // Output 0 rests at 12, and output 1 is 12 more than the command.
  var plant = Plant { ..kick(1.001), d: [[0.0], [1.0]], disturbance: 12.0 }
  plant.c.push([0.0, 0.0])
  limits = [bare_top, Limit.at_most("valve", 1, 17.0)]
  var governor = Governor.new(plant.model(), limits, [0.0])

  (request, peak) = each((5000.0, 14.0), (5.0, 12.005))
  outputs = run(edit governor, edit plant, request, 50).outputs
  expect outputs.max() is some(highest) and highest.is_near(peak, 1e-6)
  expect governor.command()[0] <= 5.0
}

test "an output that rests exactly on its margin leaves it after a small bypass" {
  var plant = Plant { ..drum(), state: [9.0, 9.0], command: [9.0] }
  var governor = Governor.new(plant.model(), [top], [9.0])
  _ = run(edit governor, edit plant, 2.0, 100)
  expect governor.command()[0].is_near(9.0, 1e-9)

  for _ in 0..20 {
    governor.bypass([8.9])
    plant.apply([8.9])
  }

  expect run(edit governor, edit plant, 2.0, 60).outputs.all(output => output <= 9.0)
  expect governor.command() == [2.0]
}

// Requests the advised command whenever there is one, and otherwise holds.
fn follow_advice(edit governor: Governor, edit plant: Plant, fallback: Fallback) {
  for _ in 0..200 {
    advice = governor.advise(plant.command, plant.measure(), [fallback])
    plant.apply(governor.step(advice.command() else plant.command, plant.measure()).command)
  }
}

test "an output that kicks hard the wrong way gets stuck at its limit, until a small bypass" {
  var plant = Plant { ..kick(1.25), disturbance: 12.0 }
  var governor = Governor.new(plant.model(), [top], [0.0])
  open = Fallback("open", [100.0])
  follow_advice(edit governor, edit plant, open)
  expect 10.0 < plant.measure()[0] < 10.00001
  expect governor.advise(plant.command, plant.measure(), [open]) is :stuck(_)

  governor.bypass([plant.command[0] + 0.01])
  plant.apply(governor.command())
  follow_advice(edit governor, edit plant, open)
  expect plant.measure()[0].is_near(9.0, 1e-6)
}

test "a command that overflows the model leaves it holding, unless a limit keeps it out" {
  // The only output is the command, and the state is ten times as large.
  model = Model.discrete([[0.8]], [[2.0]], [[0.0]], [[1.0]])
  var open = Governor.new(model, [bare_top], [0.0])
  expect open.step([-1e308], [0.0]).command == [-1e308]
  for _ in 0..200 {
    decision = open.step([0.0], open.command())
    expect decision.command == [-1e308] and decision.status is :unsafe(_)
  }

  var limited = Governor.new(model, [bare_top, Limit.at_least("floor", 0, -10.0)], [0.0])
  expect limited.step([-1e308], [0.0]).command[0].is_near(-10.0, 1e-6)
  expect limited.step([0.0], limited.command()).command == [0.0]
}

test "a min_margin lets a lone limit of 0 see a breach beside a huge model" {
  var governor = Governor.new(lag().model(), [Limit.at_most("top", 0, 0.0, 0.01)], [1e10])
  expect governor.step([1e10], [15.0]).status is :unsafe(_)
}

test "a min_margin ends the false alarms of clustered poles" {
  pole = 0.99
  var plant = Plant {
    a: [
      [4.0 * pole, -6.0 * pole * pole, 4.0 * pole * pole * pole, -pole * pole * pole * pole],
      [1.0, 0.0, 0.0, 0.0],
      [0.0, 1.0, 0.0, 0.0],
      [0.0, 0.0, 1.0, 0.0],
    ],
    b: [[1e-8], [0.0], [0.0], [0.0]],
    c: [[1.0, 0.0, 0.0, 0.0]],
    state: [0.0, 0.0, 0.0, 0.0],
  }

  min_margin = each(0.0, 1e-6)
  var governor = Governor.new(plant.model(), [Limit { ..top, min_margin }], [0.0])
  decisions = run(edit governor, edit plant, 20.0, 200).decisions
  expect decisions.any(decision => decision.status is :unsafe(_)) == (min_margin == 0.0)
  expect governor.command()[0].is_near(10.0, 1e-4)
}

test "a min_margin lets flow be shifted at rest on a limit of 0" {
  mixer = Model.discrete([[0.75]], [[0.25, 0.25, 0.25]], [[1.0]])
  var governor = Governor.new(mixer, [Limit.at_most("total", 0, 0.0, 1e-3)], [0.0, 0.0, 0.0])
  (first, second) = (F64(each(1..=5)) / 3.0, F64(each(1..=5)) / 7.0)
  decision = governor.step([first, second, -first - second], [0.0])
  expect decision.limited_by is none and decision.status is :marginal(_)
}

test "a little room lets a huge flow be shifted" {
  mixer = Model.discrete([[0.75]], [[0.25, 0.25, 0.25]], [[1.0]])
  var governor = Governor.new(mixer, [Limit.at_most("total", 0, 10.0)], [0.0, 0.0, 0.0])
  (first, second) = (F64(each(1..=5)) * 1e6 / 3.0, F64(each(1..=5)) * 1e6 / 7.0)
  expect governor.step([first, second, -first - second], [9.999]).limited_by is none
}

test "a glitch that spans a long dropout is believed, so it's best to hold when a sensor is back" {
  options = Options { window: 5, allows_missing_readings: true }
  var governor = Governor.new(lag().model(), [bare_top], [4.0], options)
  for reading in [4.0, -21.0] { _ = governor.step([4.0], [reading]) }
  for _ in 0..100 { expect governor.step([30.0], [missing]).command == [4.0] }

  var reckless = copy governor
  decision = reckless.step([30.0], [-21.0])
  expect decision.command == [30.0] and decision.is_safe()

  for reading in [-21.0, -21.0, 4.0] { _ = governor.step(governor.command(), [reading]) }
  expect governor.step([30.0], [4.0]).command == [4.0]
}

test "ripple that touches a limit holds a recovery, until a small bypass" {
  var plant = kick(3.0)
  var governor = Governor.new(plant.model(), [top], [0.0])
  nudge = each(0.0, 0.01)
  for sample in 0..100 {
    plant.disturbance = if sample % 2 == 0 { 10.0 } else { 10.2 }
    if sample == 50 {
      governor.bypass([nudge])
      plant.apply([nudge])
    } else {
      _ = run(edit governor, edit plant, 5.0, 1)
    }
  }

  expect governor.command() == [if nudge == 0.0 { 0.0 } else { 5.0 }]
}

test "a restart while the process moves passes a harmful request, unless its commands are replayed" {
  // The process rested at 0, and has had a command of 8 for one sample.
  decision = one_zone(8.0, top, carrying).step([13.0], [4.0])
  expect decision.command == [13.0] and decision.is_safe()

  var replayed = one_zone(0.0, top, carrying)
  replayed.bypass([8.0])
  expect are_near(replayed.step([13.0], [4.0]).command, [9.0])
}

test "a dropout hides the model's own error, unless the min_margin covers it" {
  (min_margin, sent, ending) = each((1.0, 9.0, 10.8), (2.0, 8.0, 9.6))
  var stronger = Plant { a: [[0.5]], b: [[0.6]], c: [[1.0]], state: [0.0] }
  var governor = one_zone(0.0, Limit { ..top, min_margin }, carrying)
  _ = run(edit governor, edit stronger, 0.0, 1)
  for _ in 0..100 {
    decision = governor.step([11.0], [missing])
    expect are_near(decision.command, [sent]) and decision.is_safe()
    stronger.apply(decision.command)
  }

  expect are_near(stronger.measure(), [ending])
}

const low = Limit.at_least("low", 1, 2.0)

// Output 0 has twice read 12, which is past its limit. Output 1 has read 8, and then `reading`.
fn after_other_sensor_reads(reading: F64) -> Governor {
  model = Model.discrete([[0.5]], [[0.5]], [[1.0], [1.0]])
  var governor = Governor.new(model, [top, low], [8.0], carrying)
  for other in [8.0, reading] { _ = governor.step([8.0], [12.0, other]) }
  governor
}

test "a glitch on one sensor blocks backing off for another output, for a whole window" {
  var governor = after_other_sensor_reads(900.0)
  for _ in 0..50 {
    expect governor.advise([5.0], [12.0, 8.0], [off]) is :stuck(_)
    decision = governor.step([5.0], [12.0, 8.0])
    expect decision.command == [8.0] and decision.limited_by?.limit == low
    expect decision.status is :unsafe(_)
  }

  expect governor.step([5.0], [12.0, 8.0]).command == [5.0]
}

test "a glitch that's passed as missing doesn't block backing off" {
  expect after_other_sensor_reads(missing).step([5.0], [12.0, 8.0]).command == [5.0]
}

test "a zone that rides its limit holds every other input, unless it's asked for no more" {
  held = two_zones([9.0, 8.0], carrying).step([11.0, 0.0], [9.0, 8.0])
  expect are_near(held.command, [9.0, 8.0]) and held.limited_by?.limit == top

  passed = two_zones([9.0, 8.0], carrying).step([9.0, 0.0], [9.0, 8.0])
  expect passed.command == [9.0, 0.0] and passed.limited_by is none
}

test "a peak between samples can pass a limit, unless the period is short" {
  (period, sent, peak) = each((2.0, 7.339133, 10.071684), (0.5, 6.961151, 9.552969))
  line = Model.continuous(period, [[0.0, 1.0], [-1.0, -0.6]], [[0.0], [1.0]], [[1.0, 0.0]])
  decision =
    Governor.new(line, [Limit { ..top, min_margin: 0.5 }], [0.0], carrying).step([20.0], [0.0])
  expect are_near(decision.command, [sent]) and decision.is_safe()

  // This is the textbook overshoot for a damping ratio of 0.3.
  overshoot = (-pi * 0.3 / (1.0 - 0.3 * 0.3).sqrt()).exp()
  expect (decision.command[0] * (1.0 + overshoot)).is_near(peak, 1e-6)
}
