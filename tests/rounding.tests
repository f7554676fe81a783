// What's put down to rounding mustn't grow into a real breach, a real miss or a real trim.

import governor { Governor, Limit, Model }
import ./helpers/fixtures { bare_floor, bare_top, carrying, missing, top }
import ./helpers/plants { Plant, lag, run }

// Output 0 is fast, and either rings or doesn't. Output 1 is very slow. Both settle at the command.
fn fast_and_slow(rings: Bool) -> Model {
  if not rings {
    return Model.discrete([[0.1, 0.0], [0.0, 0.999]], [[0.9], [0.001]], [[1.0, 0.0], [0.0, 1.0]])
  }

  Model.discrete(
    [[1.0, -0.3, 0.0], [1.0, 0.0, 0.0], [0.0, 0.0, 0.999]],
    [[0.3], [0.0], [0.001]],
    [[1.0, 0.0, 0.0], [0.0, 0.0, 1.0]],
  )
}

// Output 0 was huge for a moment, and has since come back to 0.
fn after_a_spike(limit: Limit, rings: Bool, spike: F64 = 1e10) -> Governor {
  var governor = Governor.new(fast_and_slow(rings), [limit], [0.0])
  governor.bypass([spike])
  for _ in 0..if rings { 150 } else { 50 } { governor.bypass([0.0]) }
  governor
}

test "a spike that has passed excuses no breach" {
  limit = Limit.at_most("top", 0, each(10.0, 0.0))
  var governor = after_a_spike(limit, each(false, true), each(1e10, -1e30))
  expect governor.step([0.0], [15.0, 0.0]).status is :unsafe(breach) and breach.limit == limit
  expect after_a_spike(limit, false).step([0.0], [limit.bound + 1e-6, 0.0]).status is :unsafe(_)
}

test "a spike that has passed excuses no miss" {
  var governor = after_a_spike(Limit.at_most("top", 0, each(10.0, 0.0)), each(false, true))
  for measured in [-5.0, -4.0] { _ = governor.step([0.0], [measured, 0.0]) }
  expect governor.margins()[0].is_near(1.5, 1e-6)
}

test "an output that's huge right now excuses no breach to come" {
  var plant = Plant { ..lag(), state: [-1e10], command: [-1e10] }
  var governor = Governor.new(plant.model(), [bare_top], plant.command)
  governor.bypass([15.0])
  plant.apply([15.0])
  expect run(edit governor, edit plant, 15.0, 1).decisions[0].status is :unsafe(_)
}

test "a limit of 0 takes its size from the limit opposite" {
  var plant = Plant { ..lag(), state: [1e10], command: [1e10] }
  limits = [bare_floor, bare_top]
  var governor = Governor.new(plant.model(), limits, plant.command)
  governor.bypass([-5.0])
  plant.apply([-5.0])
  expect run(edit governor, edit plant, -5.0, 1).decisions[0].status is :unsafe(breach)
    and breach.limit.name == "floor"
}

test "a limit and a margin near the largest float don't excuse everything" {
  limit = Limit.at_most("top", 0, 1e308, min_margin: 1e308)
  expect Governor.new(lag().model(), [limit], [0.0]).step([0.0], [1.5e308]).status is :unsafe(_)
}

test "a spike that has passed doesn't trim later requests" {
  (bound, rings) = each((10.0, false), (10.0, true), (0.0, false))
  limit = Limit.at_most("top", 0, bound)
  var calm = Governor.new(fast_and_slow(rings), [limit], [0.0])
  due = calm.step([50.0], [-5.0, 0.0]).command[0]
  expect due > 4.0
  expect after_a_spike(limit, rings).step([50.0], [-5.0, 0.0]).command[0].is_near(due, 2e-5)
}

test "an output that's driven straight onto a limit of 0 raises no alarm, even through a delay" {
  pole = each(0.3, 0.8, 0.97)
  var plant = Plant {
    a: [[pole, 0.0, 0.0], [1.0, 0.0, 0.0], [0.0, 1.0, 0.0]],
    b: [[1.0 - pole], [0.0], [0.0]],
    c: [each([1.0, 0.0, 0.0], [0.0, 0.0, 1.0])],
    state: [0.0, 0.0, 0.0],
  }

  var governor = Governor.new(plant.model(), [bare_floor], [0.0])
  _ = run(edit governor, edit plant, 7.3, 30)
  for _ in 0..100 {
    down = run(edit governor, edit plant, -1000.0, 1)
    expect down.decisions[0].is_safe() and down.outputs[0] >= 0.0
  }
}

test "a measured breach is reported, even if the model is so far off that it would be rounded away" {
  var plant = Plant { ..lag(), d: [[each(0.0, 1.0)]] }
  var governor = Governor.new(plant.model(), [bare_top], [0.0])
  governor.bypass([1e20])
  governor.bypass([each(0.0, -1e20)])
  expect governor.step(governor.command(), [15.0]).status is :unsafe(breach)
    and breach.predicted >= 15.0
}

test "an output that comes from very far away is still followed to where it settles" {
  (start, request) = each((-1e10, 10.005), (-1e13, 15.0))
  plant = Plant { ..lag(), state: [start], command: [start] }
  var governor = Governor.new(plant.model(), [bare_top], plant.command)
  decision = governor.step([request], plant.measure())
  expect decision.command[0] <= 10.0
  expect decision.limited_by is some(breach) and breach.predicted.is_near(request, start * -1e-15)
}

test "an output whose terms cancel may rest on a limit of 0" {
  // It's the difference of two lags that are always equal, apart from rounding.
  var plant = Plant {
    a: [[0.8, 0.0], [0.0, 0.8]],
    b: [[0.2], [0.2]],
    c: [[1.0, -1.0]],
    state: [0.0, 0.0],
  }

  var governor = Governor.new(plant.model(), [Limit.at_most("top", 0, 0.0)], [0.0])
  _ = run(edit governor, edit plant, 7.0, 20)
  expect governor.command() == [7.0]
  expect governor.step([7.0], [1e-15]).is_safe() and governor.margins() == [0.0]
  expect governor.step([7.0], [1e-7]).status is :unsafe(_)
}

test "flow can be shifted between two valves while their total is in its margin" {
  mixer = Model.discrete([[0.5]], [[0.5, 0.5]], [[1.0], [0.0]], [[0.0, 0.0], [0.0, 1.0]])
  most = 4.0 + 0.037 * F64(each(0..100))
  limits = [Limit.at_most("total", 0, 10.0, min_margin: 1.0), Limit.at_most("valve", 1, most)]
  var governor = Governor.new(mixer, limits, [6.5, 3.0])
  decision = governor.step([0.5, 9.0], [9.5, 3.0])
  expect most - 1e-7 < decision.command[1] <= most and decision.command.sum().is_near(9.5, 1e-14)
  expect decision.limited_by?.limit == limits[1] and decision.status is :marginal(_)
}

test "flow can be shifted by amounts that floats don't hold exactly" {
  mixer = Model.discrete([[0.5]], [[0.5, 0.5]], [[1.0]])
  var governor = Governor.new(mixer, [Limit.at_most("total", 0, 10.0, min_margin: 1.0)], [6.5, 3.0])
  expect governor.step([6.4, 3.1], [9.5]).command == [6.4, 3.1]
}

test "flow can be shifted among three valves whose total is right on its limit" {
  mixer = Model.discrete([[0.75]], [[0.25, 0.25, 0.25]], [[1.0]])
  var governor = Governor.new(mixer, [Limit.at_most("total", 0, 10.0)], [6.0, 3.0, 1.0])
  (first, second) = (F64(each(0..=5)), F64(each(0..=5)))
  decision = governor.step([first, second, 10.0 - first - second], [10.0])
  expect decision.limited_by is none and decision.is_safe()
}

test "a pump between two tanks can be turned down while their total is in its margin" {
  // The inputs are a feed and the pump, and the outputs are the total and the second tank's level.
  tanks = Model.continuous(
    0.5,
    [[-0.4, 0.1], [0.3, -0.2]],
    [[0.1, -0.1], [0.0, 0.1]],
    [[1.0, 1.0], [0.0, 1.0]],
  )
  limits = [Limit.at_most("total", 0, 10.0, min_margin: 1.0), Limit.at_most("spill", 1, 6.5)]
  var governor = Governor.new(tanks, limits, [9.5, 5.0])
  expect governor.step([9.5, each(4.0, 3.5, 1.0)], [9.5, 6.7]).limited_by is none
}

test "a limit that's tiny beside its output raises no false alarm" {
  pole = each(0.3, 0.8, 0.97)
  var plant = Plant { ..lag(), a: [[pole]], b: [[1.0 - pole]] }
  floor = Limit.at_least("floor", 0, each(-1e-6, -1e-9, -1e-12, -1e-20))
  var governor = Governor.new(plant.model(), [floor], [0.0])
  _ = run(edit governor, edit plant, each(0.37, 1000.1), 100)
  down = run(edit governor, edit plant, -1e6, 100)
  expect down.decisions.all(decision => decision.status is not :unsafe(_))
}

test "pushes that each pass for rounding never add up to a worse status" {
  // The second input does nothing, and keeps each move from being a tiny one.
  model = Model.discrete([[0.0]], [[1.0, 0.0]], [[1.0]])
  (min_margin, start) = each((0.0, 10.0), (1.0, 9.0), (1.0, 10.0))
  var governor = Governor.new(model, [Limit { ..top, min_margin }], [start, 0.0])
  for sample in 0..3000 {
    level = governor.command()[0]
    decision = governor.step([level + 1e-11, F64(sample)], [level])
    expect decision.status is not :unsafe(_) and decision.is_safe() == (start + min_margin == 10.0)
  }
}

test "a push passes for rounding up to a thousandth of it, and no further" {
  // Rounding is a billionth of the output's 12 and the limit's 10.
  model = Model.discrete([[0.0]], [[1.0, 0.0]], [[1.0]])
  (push, passes) = each((2.1e-11, true), (2.3e-11, false))
  var governor = Governor.new(model, [bare_top], [12.0, 0.0])
  expect (governor.step([12.0 + push, 1.0], [12.0]).limited_by is none) == passes
}

test "a lone valve isn't opened past its limit by even the least amount" {
  valve = Model.discrete([[0.0]], [[0.0]], [[0.0]], [[1.0]])
  var governor = Governor.new(valve, [Limit.at_most("open", 0, 0.3)], [0.3])
  expect governor.step([0.1 + 0.2], [0.3]).command == [0.3]
}

test "an overrange reading doesn't make a real push look like rounding" {
  limit = Limit.at_most("top", 0, each(0.0, 10.0))
  var governor = Governor.new(lag().model(), [limit], [-5.0])
  _ = governor.step([-5.0], [-5.0])
  expect governor.step([500.0], [each(9.9e37, -9.9e37)]).command == [-5.0]
}

// Its one reading was at a command of `level`. Since then it has settled at a command of 0.
fn after_shutting(limit: Limit, level: F64, reading: F64) -> Governor {
  var governor = Governor.new(lag().model(), [limit], [level], carrying)
  _ = governor.step([level], [reading])
  for _ in 0..500 { governor.bypass([0.0]) }
  governor
}

test "a carried offset that's only rounding raises no alarm once the output has shrunk" {
  var governor = after_shutting(bare_floor, 5.0, 5.0 - 1e-10)
  expect governor.advise([0.0], [missing], []) is :not_needed
  expect governor.step([0.0], [missing]).is_safe()
  expect governor.step([0.0], [-1e-10]).status is :unsafe(_)
}

test "a carried offset that's more than rounding, or than a millionth of the limit, isn't excused" {
  (bound, level, offset) = each((0.0, 5.0, -1e-8), (-1.0, 1e10, -2.0))
  var governor = after_shutting(Limit.at_least("floor", 0, bound), level, level + offset)
  expect governor.advise([0.0], [missing], []) is :stuck(_)
  expect governor.step([0.0], [missing]).status is :unsafe(_)
}
