// Simulated processes. They share no code with the package, so they can judge its predictions.

import governor { Decision, Governor, Model }
import random { Rng }

pub type Matrix = List<List<F64>>

pub data Plant {
  a: Matrix,
  b: Matrix,
  c: Matrix,
  d: Matrix = [[0.0]],
  state: List<F64>,
  command: List<F64> = [0.0],
  // This is added to every output, and the model knows nothing of it.
  disturbance: F64 = 0.0,
}

pub fn Plant.model(self) -> Model { Model.discrete(@a, @b, @c, @d) }

pub fn Plant.measure(self) -> List<F64> {
  List.filled_by(@c.size, i => @disturbance + @combine(@c[i], @d[i]))
}

pub fn Plant.apply(edit self, command: [F64]) {
  @command = command
  @state = List.filled_by(@a.size, i => @combine(@a[i], @b[i]))
}

// This adds in another order than the package does, so that the two round differently.
fn Plant.combine(self, of_state: [F64], of_command: [F64]) -> F64 {
  var total = 0.0
  for i, weight in of_command { total = weight.mul_add(@command[i], total) }
  for i, weight in of_state { total = weight.mul_add(@state[i], total) }
  total
}

// The three plants below all settle at their command.

pub fn lag() -> Plant { Plant { a: [[0.8]], b: [[0.2]], c: [[1.0]], state: [0.0] } }

// A step overshoots by about 60%.
pub fn spring() -> Plant {
  Plant { a: [[1.8, -0.9], [1.0, 0.0]], b: [[0.1], [0.0]], c: [[1.0, 0.0]], state: [0.0, 0.0] }
}

// A step first sends the output the wrong way, as it does the level in a boiler's drum.
pub fn drum() -> Plant {
  Plant { a: [[0.8, 0.0], [0.0, 0.5]], b: [[0.2], [0.5]], c: [[2.0, -1.0]], state: [0.0, 0.0] }
}

// This one doesn't. A step of 1 raises its output by 1 for a sample, and by 1 - rebound for good.
pub fn kick(rebound: F64) -> Plant {
  Plant { a: [[0.0, 0.0], [1.0, 0.0]], b: [[1.0], [0.0]], c: [[1.0, -rebound]], state: [0.0, 0.0] }
}

// The decisions of a run, and the output that followed each.
pub data Run { decisions: List<Decision>, outputs: List<F64> }

// Repeats one request to a plant that has one input and one output.
pub fn run(edit governor: Governor, edit plant: Plant, request: F64, samples: Size) -> Run {
  var decisions = List<Decision>(), outputs = List<F64>()
  for _ in 0..samples {
    decision = governor.step([request], plant.measure())
    plant.apply(decision.command)
    decisions.push(decision)
    outputs.push(plant.measure()[0])
  }

  Run { decisions, outputs }
}

// Random numbers from -size to size.
pub fn draw(edit rng: Rng, count: Size, size: F64) -> List<F64> {
  List.filled_by(count, _ => size * (2.0 * rng.float() - 1.0))
}
