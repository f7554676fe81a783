// Random plants of many shapes, and random limits for them.

import governor { Limit }
import random { Rng }
import ./plants { Matrix, Plant, draw }
import ./units { rescaled }

// Each shape has a pair of states that usually ring, a lag, and then whatever its name says.
pub table Shape | lookahead: Size {
  fast          | 150
  dead_time     | 160
  slow_state    | 900
  continuous    | 250
}

// A continuous model's matrices a and b, and how long a sample lasts.
pub data Flow { period: F64, a: Matrix, b: Matrix }

fn draw_matrix(edit rng: Rng, rows: Size, columns: Size) -> Matrix {
  List.filled_by(rows, _ => draw(edit rng, columns, 1.0))
}

pub fn draw_plant(edit rng: Rng, shape: Shape) -> (Plant, Flow?) {
  (inputs, outputs) = (1 + rng.below(3), 1 + rng.below(3))
  largest_pole = if rng.chance(0.7) { 0.8 } else { 0.001 }
  (radius, angle) =
    (largest_pole * rng.float(), if rng.chance(0.7) { 3.0 * rng.float() } else { 0.0 })
  (real, imaginary) = (radius * angle.cos(), radius * angle.sin())
  var plant = Plant {
    a: [[real, -imaginary, 0.0], [imaginary, real, 0.0], draw(edit rng, 3, largest_pole)],
    b: draw_matrix(edit rng, 3, inputs),
    c: draw_matrix(edit rng, outputs, 3),
    d: List.filled_by(outputs, _ => draw(edit rng, inputs, F64(rng.below(2)))),
    state: [0.0, 0.0, 0.0],
    command: List.filled(inputs, 0.0),
  }

  match shape {
    :fast => {}
    :dead_time => delay_first_output(edit plant, 1 + rng.below(8))
    :slow_state => add_slow_state(edit rng, edit plant)
    :continuous => {
      flow = draw_flow(edit rng, inputs)
      sample(edit plant, flow)
      return (plant, flow)
    }
  }

  (plant, none)
}

// Adds a state that no output shows yet. `of_states` has a weight for the new state too.
pub fn add_state(edit plant: Plant, take of_states: List<F64>, take of_inputs: List<F64>) {
  for edit row in plant.a { row.push(0.0) }
  for edit row in plant.c { row.push(0.0) }
  plant.a.push(of_states)
  plant.b.push(of_inputs)
  plant.state.push(0.0)
}

fn delay_first_output(edit plant: Plant, samples: Size) {
  for _ in 0..samples {
    add_state(edit plant, plant.c[0] + [0.0], plant.d[0])
    plant.c[0] = List.filled(plant.a.size - 1, 0.0) + [1.0]
    plant.d[0] = List.filled(plant.command.size, 0.0)
  }
}

// It's fed by the fast states, and only some outputs show it.
fn add_slow_state(edit rng: Rng, edit plant: Plant) {
  rate = 0.025 + 0.02 * rng.float()
  add_state(
    edit plant,
    draw(edit rng, 3, rate) + [1.0 - rate],
    List.filled(plant.command.size, 0.0),
  )
  for edit row in plant.c {
    if rng.chance(0.7) { row[3] = draw(edit rng, 1, 2.0)[0] }
  }
}

// The lag may be far faster than a sample.
fn draw_flow(edit rng: Rng, inputs: Size) -> Flow {
  period = 10.0.powi(rng.below(7) - 3)
  (damping, turn, lag) = (0.1 + rng.float(), 2.0 * rng.float(), 0.1 * 200.0.pow(rng.float()))
  a: Matrix = [[-damping, -turn, 0.0], [turn, -damping, 0.0], draw(edit rng, 2, lag) + [-lag]]
  per_period = List.filled(3, 1.0 / period)
  Flow {
    period,
    a: rescaled(a, per_period, List.filled(3, 1.0)),
    b: rescaled(draw_matrix(edit rng, 3, inputs), per_period, List.filled(inputs, 1.0)),
  }
}

// Finds the plant's matrices by integrating from each unit state and input, with no exponential.
fn sample(edit plant: Plant, flow: Flow) {
  for column in 0..3 + plant.command.size {
    unit = List.filled_by(3 + plant.command.size, i => if i == column { 1.0 } else { 0.0 })
    for row, value in integrate(flow, unit[..3], unit[3..]) {
      if column < 3 { plant.a[row][column] = value } else { plant.b[row][column - 3] = value }
    }
  }
}

// This is the Runge-Kutta method of the fourth order, in the short form that a linear system
// allows.
fn integrate(flow: Flow, start: [F64], command: [F64]) -> List<F64> {
  var slopes = Plant { a: flow.a, b: flow.b, c: [], state: start }, state = copy start
  for _ in 0..400 {
    slopes.state = state
    for order in [4.0, 3.0, 2.0, 1.0] {
      slopes.apply(command)
      for i, edit value in slopes.state { value = state[i] + flow.period / 400.0 / order * value }
    }

    state = slopes.state
  }

  state
}

// Each limit starts out kept, though one of 0 may have the output resting right on it.
pub fn draw_limits(edit rng: Rng, plant: Plant) -> List<Limit> {
  List.filled_by(1 + rng.below(4), number => {
    output = rng.below(plant.c.size)
    (value, outward) = (plant.measure()[output], if rng.chance(0.5) { 1.0 } else { -1.0 })
    min_margin = if rng.chance(0.5) { 0.0 } else { 0.3 * rng.float() }
    is_zero = outward * value + min_margin <= 0.0 and rng.chance(0.5)
    bound = if is_zero { 0.0 } else { value + outward * (min_margin + 0.1 + 2.0 * rng.float()) }
    side: governor.Side = if outward > 0.0 { :upper } else { :lower }
    Limit { name: "{number}", output, side, bound, min_margin }
  })
}
