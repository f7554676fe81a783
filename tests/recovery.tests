// A governor mustn't trap a process at a limit, or past one, when it's asked to come back.

import governor { Governor, Limit, Model, Options }
import ./helpers/fixtures { bare_floor, bare_top, spring_speed, top }
import ./helpers/plants { Plant, Run, drum, kick, lag, run }

test "a process that's pushed past its limit is reported, and may be backed off" {
  var plant = lag()
  var governor = Governor.new(plant.model(), [bare_top], [0.0])
  _ = run(edit governor, edit plant, 9.0, 100)

  plant.disturbance = 2.0
  held = run(edit governor, edit plant, 9.5, 100)
  expect held.decisions.all(decision => decision.status is :unsafe(_) and decision.command == [9.0])

  backed_off = run(edit governor, edit plant, 4.0, 15).decisions
  expect backed_off[0].command == [4.0] and backed_off[0].limited_by is none
  expect not backed_off[0].is_safe() and backed_off[14].is_safe()
}

test "margins that have grown to overlap still let an output come back to the middle" {
  var plant = lag()
  var governor =
    Governor.new(plant.model(), [bare_top, bare_floor], [0.0], Options { window: 1000 })
  _ = run(edit governor, edit plant, 5.0, 100)

  plant.disturbance = each(20.0, -20.0)
  back = run(edit governor, edit plant, -10.0 * plant.disturbance, 100)
  expect back.outputs[99].is_near(5.0, 1e-6)
  expect back.decisions.all(decision => not decision.is_safe())
}

test "a margin that covers most of a band is kept while another output is in its own" {
  pair =
    Model.discrete([[0.8, 0.0], [0.0, 0.8]], [[0.2, 0.0], [0.0, 0.2]], [[1.0, 0.0], [0.0, 1.0]])
  limits = [bare_top, Limit { ..bare_floor, min_margin: 6.0 }, Limit.at_most("other", 1, 10.0, 1.0)]
  var governor = Governor.new(pair, limits, [8.0, 9.5])
  expect governor.step([0.0, 9.5], [8.0, 9.5]).command[0].is_near(6.0, 1e-6)
}

test "an output in a margin that covers most of its band isn't pushed further in" {
  var governor =
    Governor.new(lag().model(), [Limit { ..bare_top, min_margin: 7.0 }, bare_floor], [3.1])
  expect governor.step([100.0], [3.1]).command == [3.1]
}

test "unequal margins that overlap stop an output where they first met" {
  var plant = lag()
  var governor =
    Governor.new(plant.model(), [Limit { ..bare_top, min_margin: 7.0 }, bare_floor], [0.0])
  _ = run(edit governor, edit plant, 1.0, 100)

  plant.disturbance = -2.0
  _ = run(edit governor, edit plant, 100.0, 10)
  expect (governor.command()[0] + plant.disturbance).is_near(1.5, 1e-6)
}

test "an output that first moves the wrong way can leave its limit, without passing it" {
  var plant = drum()
  var governor = Governor.new(plant.model(), [bare_top], [0.0])
  _ = run(edit governor, edit plant, 20.0, 300)
  back = run(edit governor, edit plant, 2.0, 60)
  expect back.outputs.all(output => output <= 10.0)
  expect back.decisions.all(decision => decision.is_safe())
  expect governor.command() == [2.0]
}

test "an output that first moves the wrong way can leave a margin, by spending some of it" {
  var plant = drum()
  var governor = Governor.new(plant.model(), [top], [0.0])
  _ = run(edit governor, edit plant, 20.0, 300)

  plant.disturbance = each(0.1, 0.9)
  expect run(edit governor, edit plant, -50.0, 48).outputs.all(output => output <= 10.0)
  expect governor.command() == [-50.0]
}

test "a recovery from past a limit at most doubles the breach" {
  var plant = drum()
  var governor = Governor.new(plant.model(), [bare_top], [0.0])
  _ = run(edit governor, edit plant, 20.0, 300)

  plant.disturbance = 1.0
  expect run(edit governor, edit plant, -50.0, 30).outputs.all(output => output <= 12.0)
  expect governor.command() == [-50.0]
}

// Repeats a request to a new governor, whose output starts at `reading` and kicks the wrong way.
fn run_kick(rebound: F64, limit: Limit, reading: F64, request: F64, samples: Size = 1) -> Run {
  var plant = Plant { ..kick(rebound), disturbance: reading }
  var governor = Governor.new(plant.model(), [limit], [0.0])
  run(edit governor, edit plant, request, samples)
}

test "a request that would end a breach may fully double it" {
  (min_margin, reading, due) = each((0.0, 12.0, 2.0), (2.0, 8.5, 0.5), (2.0, 9.5, 0.5))
  decision = run_kick(1.001, Limit { ..bare_top, min_margin }, reading, 5000.0).decisions[0]
  expect decision.command[0].is_near(due, 1e-6)
}

test "a request that eases a breach by more than it swings passes unchanged" {
  decision = run_kick(3.0, bare_top, 12.0, 0.5).decisions[0]
  expect decision.command == [0.5] and decision.limited_by is none and decision.status is :unsafe(_)
}

test "a request that barely eases a breach may barely deepen it" {
  decision = run_kick(1.001, bare_top, 12.0, 5.0).decisions[0]
  expect decision.command[0].is_near(0.005, 1e-6) and decision.fraction.is_near(0.001, 1e-6)
  expect decision.status is :unsafe(_) and decision.limited_by?.limit == bare_top
}

test "a request that barely eases a breach of just the margin may barely deepen it" {
  decision = run_kick(1.001, Limit { ..bare_top, min_margin: 2.0 }, 9.0, 5.0).decisions[0]
  expect decision.command[0].is_near(0.005, 1e-6) and decision.status is :marginal(_)
}

test "a request that eases less than it swings is approached in steps, on either side" {
  (limit, outward) = each((bare_top, 1.0), (Limit { ..bare_floor, bound: -10.0 }, -1.0))
  Run { decisions, outputs } = run_kick(1.25, limit, 12.0 * outward, 4.0 * outward, samples: 200)
  expect decisions[0].command[0].is_near(outward, 1e-6)
  expect outputs.all(output => output * outward <= 13.0)
  expect outputs[199].is_near(11.0 * outward, 1e-6)
  expect decisions[199].command[0].is_near(4.0 * outward, 1e-6)
}

test "a request that does nothing to end a breach may not deepen it" {
  speed = spring_speed(each(0.3, 0.6, 0.9))
  var governor = Governor.new(speed, [top], [0.0])
  expect governor.step([each(100.0, -100.0, 1e9, -1e9)], [each(9.5, 12.0)]).command == [0.0]
}

test "a brief sensor glitch isn't taken for a breach to recover from" {
  var plant = each(lag(), drum())
  var governor = Governor.new(plant.model(), [bare_top, bare_floor], [0.0])
  _ = run(edit governor, edit plant, -500.0, 300)

  // The same glitch comes again while the margins are still wide.
  reading = each(11.0, 30.0, 9.9e37)
  for sample in 0..100 {
    measured = if sample is 0..=2 | 20..=22 { reading } else { plant.measure()[0] }
    plant.apply(governor.step([-500.0], [measured]).command)
    expect 0.0 <= plant.measure()[0] <= 10.0
  }
}

test "only measured samples confirm a jump, however long the overrides around it" {
  var plant = drum()
  var governor = Governor.new(plant.model(), [bare_top], [0.0], Options { window: each(1, 50) })
  _ = run(edit governor, edit plant, 20.0, 300)
  held = governor.command()

  plant.disturbance = 1.0
  (before, between) = (each(0, 2, 1000), each(0, 2, 1000))
  for sample, bypassed in [before, between, between, between] {
    for _ in 0..bypassed {
      governor.bypass(held)
      plant.apply(held)
    }

    _ = run(edit governor, edit plant, -50.0, 1)
    if sample < 3 {
      expect governor.command()[0].is_near(held[0], 1e-6)
      expect Plant { ..plant, disturbance: 0.0 }.measure()[0] <= 10.0
    }
  }

  expect governor.command()[0] < held[0] - 0.1
}
