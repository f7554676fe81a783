// Checks the spec's rules on random plants of many shapes, with random limits and units.

import governor { Breach, Decision, Governor, Limit, Model, Status }
import random { Rng }
import ./plants { Plant, draw }
import ./rules { Judge, slack }

type Matrix = List<List<F64>>

// Each shape has a pair of states that usually ring, a lag, and then whatever its name says.
pub table Shape | lookahead: Size {
  fast          | 150
  dead_time     | 160
  slow_state    | 900
  continuous    | 250
}

// A continuous model's matrices a and b, and how long a sample lasts.
pub data Flow { period: F64, a: Matrix, b: Matrix }

fn draw_matrix(edit rng: Rng, rows: Size, columns: Size) -> Matrix {
  List.filled_by(rows, _ => draw(edit rng, columns, 1.0))
}

pub fn draw_plant(edit rng: Rng, shape: Shape) -> (Plant, Flow?) {
  (inputs, outputs) = (1 + rng.below(3), 1 + rng.below(3))
  largest_pole = if rng.chance(0.7) { 0.8 } else { 0.001 }
  (radius, angle) =
    (largest_pole * rng.float(), if rng.chance(0.7) { 3.0 * rng.float() } else { 0.0 })
  (real, imaginary) = (radius * angle.cos(), radius * angle.sin())
  var plant = Plant {
    a: [[real, -imaginary, 0.0], [imaginary, real, 0.0], draw(edit rng, 3, largest_pole)],
    b: draw_matrix(edit rng, 3, inputs),
    c: draw_matrix(edit rng, outputs, 3),
    d: List.filled_by(outputs, _ => draw(edit rng, inputs, F64(rng.below(2)))),
    state: [0.0, 0.0, 0.0],
    command: List.filled(inputs, 0.0),
  }

  match shape {
    :fast => {}
    :dead_time => delay_first_output(edit plant, 1 + rng.below(8))
    :slow_state => add_slow_state(edit rng, edit plant)
    :continuous => {
      flow = draw_flow(edit rng, inputs)
      sample(edit plant, flow)
      return (plant, flow)
    }
  }

  (plant, none)
}

// Adds a state that no output shows yet. `of_states` has a weight for the new state too.
pub fn add_state(edit plant: Plant, take of_states: List<F64>, take of_inputs: List<F64>) {
  for edit row in plant.a { row.push(0.0) }
  for edit row in plant.c { row.push(0.0) }
  plant.a.push(of_states)
  plant.b.push(of_inputs)
  plant.state.push(0.0)
}

fn delay_first_output(edit plant: Plant, samples: Size) {
  for _ in 0..samples {
    add_state(edit plant, plant.c[0] + [0.0], plant.d[0])
    plant.c[0] = List.filled(plant.a.size - 1, 0.0) + [1.0]
    plant.d[0] = List.filled(plant.command.size, 0.0)
  }
}

// It's fed by the fast states, and only some outputs show it.
fn add_slow_state(edit rng: Rng, edit plant: Plant) {
  rate = 0.025 + 0.02 * rng.float()
  add_state(
    edit plant,
    draw(edit rng, 3, rate) + [1.0 - rate],
    List.filled(plant.command.size, 0.0),
  )
  for edit row in plant.c {
    if rng.chance(0.7) { row[3] = draw(edit rng, 1, 2.0)[0] }
  }
}

// The lag may be far faster than a sample.
fn draw_flow(edit rng: Rng, inputs: Size) -> Flow {
  period = 10.0.powi(rng.below(7) - 3)
  (damping, turn, lag) = (0.1 + rng.float(), 2.0 * rng.float(), 0.1 * 200.0.pow(rng.float()))
  a: Matrix = [[-damping, -turn, 0.0], [turn, -damping, 0.0], draw(edit rng, 2, lag) + [-lag]]
  per_period = List.filled(3, 1.0 / period)
  Flow {
    period,
    a: rescaled(a, per_period, List.filled(3, 1.0)),
    b: rescaled(draw_matrix(edit rng, 3, inputs), per_period, List.filled(inputs, 1.0)),
  }
}

// Finds the plant's matrices by integrating from each unit state and input, with no exponential.
fn sample(edit plant: Plant, flow: Flow) {
  for column in 0..3 + plant.command.size {
    unit = List.filled_by(3 + plant.command.size, i => if i == column { 1.0 } else { 0.0 })
    for row, value in integrate(flow, unit[..3], unit[3..]) {
      if column < 3 { plant.a[row][column] = value } else { plant.b[row][column - 3] = value }
    }
  }
}

// This is the Runge-Kutta method of the fourth order, in the short form that a linear system
// allows.
fn integrate(flow: Flow, start: [F64], command: [F64]) -> List<F64> {
  var slopes = Plant { a: flow.a, b: flow.b, c: [], state: start }, state = copy start
  for _ in 0..400 {
    slopes.state = state
    for order in [4.0, 3.0, 2.0, 1.0] {
      slopes.apply(command)
      for i, edit value in slopes.state { value = state[i] + flow.period / 400.0 / order * value }
    }

    state = slopes.state
  }

  state
}

// Each limit starts out kept, though one of 0 may have the output resting right on it.
pub fn draw_limits(edit rng: Rng, plant: Plant) -> List<Limit> {
  List.filled_by(1 + rng.below(4), number => {
    output = rng.below(plant.c.size)
    (value, outward) = (plant.measure()[output], if rng.chance(0.5) { 1.0 } else { -1.0 })
    min_margin = if rng.chance(0.5) { 0.0 } else { 0.3 * rng.float() }
    is_zero = outward * value + min_margin <= 0.0 and rng.chance(0.5)
    bound = if is_zero { 0.0 } else { value + outward * (min_margin + 0.1 + 2.0 * rng.float()) }
    side: governor.Side = if outward > 0.0 { :upper } else { :lower }
    Limit { name: "{number}", output, side, bound, min_margin }
  })
}

// The plant is simulated in plain units, and the governor sees each signal and state multiplied by
// one of these. They're powers of two, so converting loses nothing.
pub data Units { states: List<F64>, inputs: List<F64>, outputs: List<F64> }

pub fn draw_units(edit rng: Rng, plant: Plant) -> Units {
  max_power = if rng.chance(0.25) { 0 } else { 60 }
  inputs = draw_powers(edit rng, plant.command.size, max_power)
  outputs = draw_powers(edit rng, plant.c.size, max_power)

  // The worst case has each state in smaller units than those that feed it, so that it looks idle.
  states = if rng.chance(0.5) {
    draw_powers(edit rng, plant.a.size, max_power)
  } else {
    List.filled_by(plant.a.size, i => 1.0.ldexp(-max_power * i))
  }

  Units { states, inputs, outputs }
}

fn draw_powers(edit rng: Rng, count: Size, max_power: Size) -> List<F64> {
  List.filled_by(count, _ => 1.0.ldexp(rng.below(2 * max_power + 1) - max_power))
}

pub fn times(values: [F64], units: [F64]) -> List<F64> {
  List.filled_by(values.size, i => values[i] * units[i])
}

pub fn over(values: [F64], units: [F64]) -> List<F64> {
  times(values, units.map(unit => 1.0 / unit))
}

fn rescaled(matrix: Matrix, of_rows: [F64], of_columns: [F64]) -> Matrix {
  List.filled_by(matrix.size, i => over(matrix[i], of_columns).map(entry => entry * of_rows[i]))
}

pub fn Units.model(self, plant: Plant, flow: Flow?) -> Model {
  a = rescaled(flow?.a else plant.a, @states, @states)
  b = rescaled(flow?.b else plant.b, @states, @inputs)
  (c, d) = (rescaled(plant.c, @outputs, @states), rescaled(plant.d, @outputs, @inputs))
  if flow is some(known) {
    Model.continuous(known.period, a, b, c, d)
  } else {
    Model.discrete(a, b, c, d)
  }
}

pub fn scaled(limit: Limit, unit: F64) -> Limit {
  Limit { ..limit, bound: limit.bound * unit, min_margin: limit.min_margin * unit }
}

fn Units.plain_breach(self, breach: Breach) -> Breach {
  unit = @outputs[breach.limit.output]
  limit = scaled(breach.limit, 1.0 / unit)
  Breach { ..breach, limit, margin: breach.margin / unit, predicted: breach.predicted / unit }
}

fn Units.plain_decision(self, decision: Decision) -> Decision {
  status: Status = match decision.status {
    :safe => :safe
    :marginal(breach) => :marginal(@plain_breach(breach))
    :unsafe(breach) => :unsafe(@plain_breach(breach))
  }

  limited_by = decision.limited_by.map(breach => @plain_breach(breach))
  Decision { ..decision, command: over(decision.command, @inputs), limited_by, status }
}

fn check_shape(shape: Shape, seed: u32, is_disturbed: Bool) {
  var rng = random.new(seed)
  var (plant, flow) = draw_plant(edit rng, shape)
  var request = draw(edit rng, plant.command.size, F64(rng.below(2)))
  for _ in 0..2 * shape.lookahead { plant.apply(request) }

  judge = Judge { limits: draw_limits(edit rng, plant), lookahead: shape.lookahead }
  units = draw_units(edit rng, plant)
  limit_units = judge.limits.map(limit => units.outputs[limit.output])
  limits = List.filled_by(limit_units.size, i => scaled(judge.limits[i], limit_units[i]))
  var governor = Governor.new(units.model(plant, flow), limits, times(request, units.inputs))
  for _ in 0..16 {
    if rng.chance(0.5) { request = draw(edit rng, request.size, 4.0) }
    if is_disturbed and rng.chance(0.15) { plant.disturbance = draw(edit rng, 1, 0.7)[0] }
    if is_disturbed and rng.chance(0.1) {
      governor.bypass(times(request, units.inputs))
      plant.apply(request)
      continue
    }

    seen = governor.step(times(request, units.inputs), times(plant.measure(), units.outputs))
    (decision, margins) = (units.plain_decision(seen), over(governor.margins(), limit_units))
    judge.check_rules(plant, request, decision, margins)
    if not is_disturbed {
      expect decision.is_safe()
      for i, limit in judge.limits { expect margins[i].is_near(limit.min_margin, slack) }
    }

    plant.apply(decision.command)
  }
}

test "the rules hold for fast plants" (seed: u32, is_disturbed: Bool) {
  check_shape(:fast, seed, is_disturbed)
}

test "the rules hold with dead time" (seed: u32, is_disturbed: Bool) {
  check_shape(:dead_time, seed, is_disturbed)
}

test "the rules hold with a slow state" (seed: u32, is_disturbed: Bool) {
  set_time_limit(120s)
  check_shape(:slow_state, seed, is_disturbed)
}

test "the rules hold for continuous models" (seed: u32, is_disturbed: Bool) {
  check_shape(:continuous, seed, is_disturbed)
}
