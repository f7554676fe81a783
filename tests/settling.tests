// A stable model is accepted, whatever its shape, and its predictions look far enough ahead.

import governor { Governor, Limit, Model }

type Matrix = List<List<F64>>

const top = Limit.at_most("top", 0, 10.0, min_margin: 1.0)

// What a new governor sends for a request, from rest at 0.
fn first_command(model: Model, request: [F64]) -> List<F64> {
  var governor = Governor.new(model, [top], List.filled(model.inputs, 0.0))
  governor.step(request, List.filled(model.outputs, 0.0)).command
}

// Each of its states is coupled to its neighbors.
fn row_of(states: Size, diagonal: F64, coupling: F64) -> Matrix {
  List.filled_by(states, row => List.filled_by(states, column => {
    if column == row { diagonal } else if (column - row).abs() == 1 { coupling } else { 0.0 }
  }))
}

fn feeding_the_first(states: Size, gain: F64) -> Matrix {
  List.filled_by(states, row => List.filled(1, if row == 0 { gain } else { 0.0 }))
}

test "two flows may balance exactly" {
  a: Matrix = [[0.8, 0.0, 0.0], [0.0, 0.8, 0.0], [1.0, -2.0, 0.999]]
  model = Model.discrete(a, [[0.2], [0.1], [0.0]], [[1.0, 0.0, 0.0], [0.0, 0.0, 1.0]])
  expect first_command(model, [11.0])[0].is_near(9.0, 1e-6)
}

test "so they may in a continuous model" {
  a: Matrix = [[-1.0, 0.0, 0.0], [0.0, -1.0, 0.0], [1.0, -2.0, -0.01]]
  b: Matrix = [[1.0, 1.0], [0.5, 0.0], [0.0, 0.0]]
  model = Model.continuous(each(0.1, 0.25, 0.5, 1.0), a, b, [[0.0, 0.0, 1.0]])
  trimmed = first_command(model, [0.0, 1.0])
  expect trimmed[0] == 0.0 and trimmed[1].is_near(0.09, 1e-6)
  expect first_command(model, [5.0, 0.0]) == [5.0, 0.0]
}

test "a row of zones may be too long for a command to reach its end" {
  set_time_limit(120s)
  (a, b) = (row_of(110, 0.9, 0.0001), feeding_the_first(110, 0.1))
  model = Model.discrete(a, b, [[1.0] + List.filled(109, 0.0)], max_horizon: 3000)
  expect first_command(model, [11.0])[0].is_near(8.999991, 1e-6)
}
