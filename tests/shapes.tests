// Checks the spec's rules on random plants of many shapes, with random limits and units.

import governor { Governor }
import random
import ./helpers/judge as rules { Judge, slack }
import ./helpers/plants { draw }
import ./helpers/random_plants { Shape, draw_limits, draw_plant }
import ./helpers/units { draw_units, over, scaled, times }

fn check_shape(shape: Shape, seed: u32, is_disturbed: Bool) {
  var rng = random.new(seed)
  var (plant, flow) = draw_plant(edit rng, shape)
  var request = draw(edit rng, plant.command.size, F64(rng.below(2)))
  for _ in 0..2 * shape.lookahead { plant.apply(request) }

  judge = Judge { limits: draw_limits(edit rng, plant), lookahead: shape.lookahead }
  units = draw_units(edit rng, plant)
  limit_units = judge.limits.map(limit => units.outputs[limit.output])
  limits = List.filled_by(limit_units.size, i => scaled(judge.limits[i], limit_units[i]))
  var governor = Governor.new(units.model(plant, flow), limits, times(request, units.inputs))
  for _ in 0..16 {
    if rng.chance(0.5) { request = draw(edit rng, request.size, 4.0) }
    if is_disturbed and rng.chance(0.15) { plant.disturbance = draw(edit rng, 1, 0.7)[0] }
    if is_disturbed and rng.chance(0.1) {
      governor.bypass(times(request, units.inputs))
      plant.apply(request)
      continue
    }

    seen = governor.step(times(request, units.inputs), times(plant.measure(), units.outputs))
    (decision, margins) = (units.plain_decision(seen), over(governor.margins(), limit_units))
    judge.check_rules(plant, request, decision, margins)
    if not is_disturbed {
      expect decision.is_safe()
      for i, limit in judge.limits { expect margins[i].is_near(limit.min_margin, slack) }
    }

    plant.apply(decision.command)
  }
}

test "the rules hold for fast plants" (seed: u32, is_disturbed: Bool) {
  check_shape(:fast, seed, is_disturbed)
}

test "the rules hold with dead time" (seed: u32, is_disturbed: Bool) {
  check_shape(:dead_time, seed, is_disturbed)
}

test "the rules hold with a slow state" (seed: u32, is_disturbed: Bool) {
  set_time_limit(120s)
  check_shape(:slow_state, seed, is_disturbed)
}

test "the rules hold for continuous models" (seed: u32, is_disturbed: Bool) {
  check_shape(:continuous, seed, is_disturbed)
}
