// A stable linear model of a process, in discrete time:
//
//     next state = a * state + b * command
//     outputs    = c * state + d * command

import ./matrix { Matrix, all_finite, dot, magnitude }
import ./settling { settled_fraction, settling_samples }

// Each decision takes time and memory in proportion to the horizon.
const default_max_horizon = 1_000_000

pub type Model {
  a: Matrix,
  b: Matrix,
  c: Matrix,
  d: Matrix,
  pub readonly states: Size,
  pub readonly inputs: Size,
  pub readonly outputs: Size,
  // How many samples the model takes to settle, which is how far ahead predictions look.
  pub readonly horizon: Size,
}

pub data Shape { matrix: Text, rows: Size, columns: Size }

pub type ModelError =
  | empty
  | wrong_shape(Shape)
  | not_finite(Text)
  | bad_period
  | unstable
  | too_slow(Size)

pub ModelError is Shown {
  fn text(self) -> Text {
    match self {
      :empty => "a model needs at least one state, one input and one output"
      :wrong_shape(shape) => "matrix {shape.matrix} has to be {shape.rows} by {shape.columns}"
      :not_finite(name) => "matrix {name} has an entry that isn't finite"
      :bad_period => "the sample period has to be finite and above 0"
      :unstable => "the model is unstable"
      :too_slow(samples) =>
        "the model isn't stable, or needs more than max_horizon ({samples} samples) to settle"
    }
  }
}

// Makes a model from matrices that describe one sample. Each is a list of rows. Leave out `d` if
// the command has no instant effect on the outputs.
pub fn Model.discrete(
  take a: Matrix,
  take b: Matrix,
  take c: Matrix,
  take d: Matrix = [],
  max_horizon: Size = default_max_horizon,
) -> Model fails ModelError {
  check_matrices(a, b, c, d)
  (states, inputs, outputs) = (a.size, b[0].size, c.size)
  horizon = settling_samples(a, b, max_horizon)
  if d.is_empty() { d = matrix.zeros(outputs, inputs) }
  Model { a, b, c, d, states, inputs, outputs, horizon }
}

// Makes a model from the differential equation d(state)/dt = a * state + b * command. Each command
// is held for `period`, which is in the same unit as t.
pub fn Model.continuous(
  period: F64,
  a: Matrix,
  b: Matrix,
  take c: Matrix,
  take d: Matrix = [],
  max_horizon: Size = default_max_horizon,
) -> Model fails ModelError {
  if not (period.is_finite() and period > 0.0) { fail :bad_period }
  check_matrices(a, b, c, d)

  // A held command is a state that doesn't change, so one exponential gives both sampled matrices.
  (states, inputs) = (a.size, b[0].size)
  joined = List.filled_by(states, i => a[i] + b[i]) + matrix.zeros(inputs, states + inputs)
  sampled = matrix.exponential(matrix.scaled(joined, period)) else fail :unstable
  sampled_a: Matrix = sampled[..states].map(row => copy row[..states])
  sampled_b: Matrix = sampled[..states].map(row => copy row[states..])
  Model.discrete(sampled_a, sampled_b, c, d, max_horizon)
}

fn check_matrices(a: Matrix, b: Matrix, c: Matrix, d: Matrix) fails ModelError {
  if a.is_empty() or b.is_empty() or b[0].is_empty() or c.is_empty() { fail :empty }
  check_matrix("a", a, a.size, a.size)
  check_matrix("b", b, a.size, b[0].size)
  check_matrix("c", c, c.size, a.size)
  if not d.is_empty() { check_matrix("d", d, c.size, b[0].size) }
}

fn check_matrix(name: Str, entries: Matrix, rows: Size, columns: Size) fails ModelError {
  if entries.size != rows or entries.any(row => row.size != columns) {
    fail :wrong_shape(Shape { matrix: name, rows, columns })
  }

  if not entries.all(row => all_finite(row)) { fail :not_finite(name) }
}

// The fraction of a transient that's left after each sample, on average.
fn Model.decay(self) -> F64 { settled_fraction.pow(1.0 / F64(@horizon)) }

internal fn Model.output(self, output: Size, state: [F64], command: [F64]) -> F64 {
  dot(@c[output], state) + dot(@d[output], command)
}

// The size of the terms that make up an output. They set its rounding error, even if they cancel.
internal fn Model.output_scale(self, output: Size, state: [F64], command: [F64]) -> F64 {
  magnitude(@c[output], state) + magnitude(@d[output], command)
}

internal fn Model.next_state(self, state: [F64], command: [F64]) -> List<F64> {
  List.filled_by(@states, i => dot(@a[i], state) + dot(@b[i], command))
}

// How large each state has lately been, once the model has moved on to `state`. The old sizes fade
// with the slowest transient, or sooner if little of them carries over, as in a fast lag.
internal fn Model.next_scales(self, scales: [F64], state: [F64]) -> List<F64> {
  decay = @decay()
  List.filled_by(
    @states,
    i => max(min(decay * scales[i], magnitude(@a[i], scales)), state[i].abs()),
  )
}

// The state that the model comes to rest in under a constant command. One horizon would leave it a
// trillionth short, which would pass for an offset.
internal fn Model.resting_state(self, command: [F64]) -> List<F64> {
  var state = List.filled(@states, 0.0)
  for _ in 0..2 * @horizon {
    next = @next_state(state, command)
    if next == state { break }
    state = next
  }

  state
}

// Returns each output's values under a constant command, from now to the horizon.
internal fn Model.response(self, start: [F64], command: [F64]) -> List<List<F64>> {
  var paths = matrix.zeros(@outputs, @horizon + 1), state = copy start
  for sample in 0..=@horizon {
    for output in 0..@outputs { paths[output][sample] = @output(output, state, command) }
    state = @next_state(state, command)
  }

  paths
}
