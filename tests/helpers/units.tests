// Shows a plant to the governor in other units, and converts the answers back.

import governor { Breach, Decision, Limit, Model, Status }
import random { Rng }
import ./plants { Matrix, Plant }
import ./random_plants { Flow }

// The plant is simulated in plain units, and the governor sees each signal and state multiplied by
// one of these. They're powers of two, so converting loses nothing.
pub data Units { states: List<F64>, inputs: List<F64>, outputs: List<F64> }

pub fn draw_units(edit rng: Rng, plant: Plant) -> Units {
  max_power = if rng.chance(0.25) { 0 } else { 60 }
  inputs = draw_powers(edit rng, plant.command.size, max_power)
  outputs = draw_powers(edit rng, plant.c.size, max_power)

  // The worst case has each state in smaller units than those that feed it, so that it looks idle.
  states = if rng.chance(0.5) {
    draw_powers(edit rng, plant.a.size, max_power)
  } else {
    List.filled_by(plant.a.size, i => 1.0.ldexp(-max_power * i))
  }

  Units { states, inputs, outputs }
}

fn draw_powers(edit rng: Rng, count: Size, max_power: Size) -> List<F64> {
  List.filled_by(count, _ => 1.0.ldexp(rng.below(2 * max_power + 1) - max_power))
}

pub fn times(values: [F64], units: [F64]) -> List<F64> {
  List.filled_by(values.size, i => values[i] * units[i])
}

pub fn over(values: [F64], units: [F64]) -> List<F64> {
  times(values, units.map(unit => 1.0 / unit))
}

pub fn rescaled(matrix: Matrix, of_rows: [F64], of_columns: [F64]) -> Matrix {
  List.filled_by(matrix.size, i => over(matrix[i], of_columns).map(entry => entry * of_rows[i]))
}

pub fn Units.model(self, plant: Plant, flow: Flow?) -> Model {
  a = rescaled(flow?.a else plant.a, @states, @states)
  b = rescaled(flow?.b else plant.b, @states, @inputs)
  (c, d) = (rescaled(plant.c, @outputs, @states), rescaled(plant.d, @outputs, @inputs))
  if flow is some(known) {
    Model.continuous(known.period, a, b, c, d)
  } else {
    Model.discrete(a, b, c, d)
  }
}

pub fn scaled(limit: Limit, unit: F64) -> Limit {
  Limit { ..limit, bound: limit.bound * unit, min_margin: limit.min_margin * unit }
}

fn Units.plain_breach(self, breach: Breach) -> Breach {
  unit = @outputs[breach.limit.output]
  limit = scaled(breach.limit, 1.0 / unit)
  Breach { ..breach, limit, margin: breach.margin / unit, predicted: breach.predicted / unit }
}

pub fn Units.plain_decision(self, decision: Decision) -> Decision {
  status: Status = match decision.status {
    :safe => :safe
    :marginal(breach) => :marginal(@plain_breach(breach))
    :unsafe(breach) => :unsafe(@plain_breach(breach))
  }

  limited_by = decision.limited_by.map(breach => @plain_breach(breach))
  Decision { ..decision, command: over(decision.command, @inputs), limited_by, status }
}
