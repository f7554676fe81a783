// Checks the spec's rules on random plants whose sensors drop out.

import governor { Governor, Limit, Options }
import random
import ./helpers/fixtures { carrying, missing }
import ./helpers/judge as rules { Judge, slack }
import ./helpers/plants { Plant, draw }
import ./helpers/random_plants { Shape, add_state, draw_limits, draw_plant }

// Each output's offset at a step, which is none if its reading was missing, and the offset that it
// was taken to have.
data Sample { number: Int, measured: List<F64?>, assumed: List<F64> }

// Checks each prediction in the window against every real reading since.
fn worst_miss(output: Size, samples: [Sample], oldest: Int) -> F64 {
  var worst = 0.0
  for at, made in samples {
    if made.number < oldest { continue }
    for since in samples[at..] {
      offset = since.measured[output] else continue
      worst = max(worst, (offset - made.assumed[output]).abs())
    }
  }

  worst
}

// While a sensor is out, the spread of its last four readings is a miss too, but that makes the
// margin no wider than it was at the latest of them.
fn due_dropout_margin(limit: Limit, samples: [Sample], now: Int, window: Size) -> F64 {
  margin = limit.min_margin + 1.5 * worst_miss(limit.output, samples, now - window)
  latest =
    samples.find_last_where(sample => sample.measured[limit.output] is not none) else return margin
  if latest == samples.size - 1 { return margin }

  offsets = samples.filter_map(sample => sample.measured[limit.output])
  spread = (offsets.last_items(4).max() else 0.0) - (offsets.last_items(4).min() else 0.0)
  then = due_dropout_margin(limit, samples[..=latest], samples[latest].number, window)
  max(margin, min(limit.min_margin + 1.5 * spread, then))
}

fn check_margins(governor: Governor, limits: [Limit], samples: [Sample], now: Int, window: Size) {
  for i, margin in governor.margins() {
    expect margin.is_near(due_dropout_margin(limits[i], samples, now, window), slack)
  }
}

// Adds its own offset to each output, by way of a state that stays at 1.
fn shifted(take plant: Plant, offsets: [F64]) -> Plant {
  last = plant.a.size
  add_state(edit plant, List.filled(last, 0.0) + [1.0], List.filled(plant.command.size, 0.0))
  plant.state[last] = 1.0
  for output, edit row in plant.c { row[last] = offsets[output] }
  plant
}

fn check_dropouts(seed: u32, shape: Shape, is_disturbed: Bool) {
  var rng = random.new(seed)
  var plant = draw_plant(edit rng, shape).0
  judge = Judge { limits: draw_limits(edit rng, plant), lookahead: shape.lookahead }
  window = 1 + rng.below(6)
  options = Options { window, allows_missing_readings: true }
  var governor = Governor.new(plant.model(), judge.limits, plant.command, options)

  var loads = List.filled(plant.c.size, 0.0), assumed = copy loads
  var is_out = List.filled(plant.c.size, false), samples = List<Sample>()
  for number in 0..24 {
    request = draw(edit rng, plant.command.size, 4.0)
    if is_disturbed and rng.chance(0.2) { loads = draw(edit rng, loads.size, 0.5) }
    if is_disturbed and rng.chance(0.15) {
      governor.bypass(request)
      plant.apply(request)
      check_margins(governor, judge.limits, samples, number, window)
      continue
    }

    measured = List.filled_by(loads.size, i => if is_out[i] { none } else { some(loads[i]) })
    for i, edit offset in assumed { offset = measured[i] else offset }
    samples.push(Sample { number, measured, assumed })

    readings = List.filled_by(loads.size, i => plant.measure()[i] + (measured[i] else missing))
    decision = governor.step(request, readings)
    check_margins(governor, judge.limits, samples, number, window)
    judge.check_rules(shifted(plant, assumed), request, decision, governor.margins())
    expect is_disturbed or decision.is_safe()

    plant.apply(decision.command)
    for edit out in is_out {
      out = rng.chance(if out { 0.8 } else { 0.3 })
    }
  }
}

test "the rules hold while sensors drop out" (seed: u32, shape: Shape, is_disturbed: Bool) {
  set_time_limit(120s)
  check_dropouts(seed, shape, is_disturbed)
}

test "a carried offset's rounding doesn't take a shrinking output past a limit of 0" {
  check_dropouts(255, :fast, is_disturbed: false)
}

test "with no reading missing, allows_missing_readings changes no answer" (seed: u32) {
  var rng = random.new(seed)
  plant = draw_plant(edit rng, :fast).0
  limits = draw_limits(edit rng, plant)
  var strict = Governor.new(plant.model(), limits, plant.command)
  var lenient = Governor.new(plant.model(), limits, plant.command, carrying)
  for _ in 0..16 {
    (request, measured) =
      (draw(edit rng, plant.command.size, 4.0), draw(edit rng, plant.c.size, 0.3))
    expect lenient.advise(request, measured, []) == strict.advise(request, measured, [])
    expect lenient.step(request, measured) == strict.step(request, measured)
  }
}
