// A stable model is accepted, whatever its shape, and its predictions look far enough ahead.

import governor { Governor, Model }
import random { Rng }
import ./helpers/fixtures { top }
import ./helpers/plants { Matrix, Plant, draw }
import ./helpers/units { Units, draw_units }

// What a new governor sends for a request, from rest at 0.
fn first_command(model: Model, request: [F64]) -> List<F64> {
  var governor = Governor.new(model, [top], List.filled(model.inputs, 0.0))
  governor.step(request, List.filled(model.outputs, 0.0)).command
}

// Each of its states is coupled to its neighbors.
fn row_of(states: Size, diagonal: F64, coupling: F64) -> Matrix {
  List.filled_by(states, row => List.filled_by(states, column => {
    if column == row { diagonal } else if (column - row).abs() == 1 { coupling } else { 0.0 }
  }))
}

fn feeding_the_first(states: Size, gain: F64) -> Matrix {
  List.filled_by(states, row => List.filled(1, if row == 0 { gain } else { 0.0 }))
}

test "a model whose two flows balance exactly is accepted" {
  a: Matrix = [[0.8, 0.0, 0.0], [0.0, 0.8, 0.0], [1.0, -2.0, 0.999]]
  model = Model.discrete(a, [[0.2], [0.1], [0.0]], [[1.0, 0.0, 0.0], [0.0, 0.0, 1.0]])
  expect first_command(model, [11.0])[0].is_near(9.0, 1e-6)
}

test "a continuous model whose two flows balance exactly is accepted" {
  a: Matrix = [[-1.0, 0.0, 0.0], [0.0, -1.0, 0.0], [1.0, -2.0, -0.01]]
  b: Matrix = [[1.0, 1.0], [0.5, 0.0], [0.0, 0.0]]
  model = Model.continuous(each(0.1, 0.25, 0.5, 1.0), a, b, [[0.0, 0.0, 1.0]])
  trimmed = first_command(model, [0.0, 1.0])
  expect trimmed[0] == 0.0 and trimmed[1].is_near(0.09, 1e-6)
  expect first_command(model, [5.0, 0.0]) == [5.0, 0.0]
}

test "a row of zones may be too long for a command to reach its end" {
  set_time_limit(120s)
  (a, b) = (row_of(110, 0.9, 0.0001), feeding_the_first(110, 0.1))
  model = Model.discrete(a, b, [[1.0] + List.filled(109, 0.0)], max_horizon: 3000)
  expect first_command(model, [11.0])[0].is_near(8.999991, 1e-6)
}

fn one_of(edit rng: Rng, values: [F64]) -> F64 { values[rng.below(values.size)] }

// A lag, or a pair of states that ring or share a pole.
fn draw_block(edit rng: Rng) -> Matrix {
  pole = one_of(edit rng, [0.0, 0.55, 0.6, 0.99])
  match rng.below(3) {
    0 => [[pole]]
    1 => [[pole, -pole * pole], [1.0, 0.0]]
    else => [[2.0 * pole, -pole * pole], [1.0, 0.0]]
  }
}

// Blocks that feed only later ones, so it's stable. They often come in twins whose flows balance
// in the next block, and some links are so weak that two in a row underflow.
fn draw_cascade(edit rng: Rng, at_least: Size) -> Plant {
  var a = Matrix(), b = Matrix(), feed = List<F64>()
  while a.size < at_least {
    (block, start) = (draw_block(edit rng), a.size)
    input = if start == 0 { 1.0 } else { one_of(edit rng, [0.0, 0.0, 1.0]) }
    var next = List.filled(start, 0.0)
    for (share, weight) in [(1.0, 1.0), (0.5, -2.0)].first_items(1 + rng.below(2)) {
      for at, row in block {
        from = if at == 0 { feed.map(entry => share * entry) } else { List<F64>() }
        a.push(from + List.filled(a.size - at - from.size, 0.0) + row)
        b.push([if at == 0 { share * input } else { 0.0 }])
        next.push(if at == 0 { weight } else { 0.0 })
      }
    }

    // A power of two lets twins cancel exactly.
    link = 1.0.ldexp(if rng.chance(0.7) { 0 } else { -530 })
    feed = next.map(weight => link * weight)
  }

  states = a.size
  for edit row in a { row.grow_to(states, 0.0) }
  c = List.filled_by(
    states,
    row => List.filled(row, 0.0) + [1.0] + List.filled(states - row - 1, 0.0),
  )
  Plant { a, b, c, d: List.filled(states, List.filled(1, 0.0)), state: List.filled(states, 0.0) }
}

// Whether each state has ended its response to a step by the horizon.
fn has_settled(take plant: Plant, horizon: Size) -> Bool {
  var swings = List.filled(plant.a.size, 1e-250)
  for _ in 0..horizon {
    plant.apply([1.0])
    for at, edit swing in swings { swing = max(swing, plant.state[at].abs()) }
  }

  ended = copy plant.state
  for _ in 0..horizon { plant.apply([1.0]) }
  every at, swing in swings { plant.state[at].is_near(ended[at], 1e-8 * swing) }
}

test "any stable cascade is accepted in any units, and has settled by its horizon" (seed: u32) {
  set_time_limit(120s)
  var rng = random.new(seed)
  plant = draw_cascade(edit rng, 3 + rng.below(4))
  expect has_settled(plant, draw_units(edit rng, plant).model(plant, none).horizon)
}

test "a large stable cascade is accepted, and has settled by its horizon" (seed: u32) {
  set_time_limit(120s)
  var rng = random.new(seed)
  plant = draw_cascade(edit rng, 17)

  // Units that shrink from each state to the next would underflow over so many.
  states = plant.a.map(_ => 1.0.ldexp(rng.below(121) - 60))
  units = Units { states, inputs: [1.0], outputs: states }
  expect has_settled(plant, units.model(plant, none).horizon)
}

// How many samples it takes for every starting state to shrink to a trillionth, by following each.
fn plain_horizon(a: Matrix) -> Size {
  var plants = List.filled_by(a.size, start => Plant {
    a,
    b: List.filled(a.size, List.filled(1, 0.0)),
    c: [],
    state: List.filled_by(a.size, at => if at == start { 1.0 } else { 0.0 }),
  })

  var samples = 0
  while any at in 0..a.size { plants.sum(plant => plant.state[at].abs()) > 1e-12 } {
    for edit plant in plants { plant.apply([0.0]) }
    samples += 1
  }

  samples
}

// No input feeds it, so only its powers say when it has settled.
fn unfed(a: Matrix) -> Model {
  Model.discrete(a, feeding_the_first(a.size, 0.0), [List.filled(a.size, 1.0)], max_horizon: 2000)
}

test "a horizon is never longer than following every state would make it, nor much shorter" (
  seed: u32,
) {
  set_time_limit(120s)
  var rng = random.new(seed)
  states = 2 + rng.below(22)
  a = List.filled_by(states, _ => draw(edit rng, states, 0.8 / F64(states + 2).sqrt()))
  (horizon, due) = (unfed(a).horizon, plain_horizon(a))
  expect 0.9 * F64(due) <= F64(horizon) and horizon <= due
}

// The mode is a pattern of a few states. Like their differences, it may not show in their total.
test "one mode that never settles gets a model refused, wherever it hides" (seed: u32) {
  set_time_limit(120s)
  var rng = random.new(seed)
  var a = draw_cascade(edit rng, 3 + rng.below(18)).a
  pattern: List<F64> = [[1.0], [1.0, -1.0], [1.0, -2.0, 1.0]][rng.below(3)]
  (pole, size) = (one_of(edit rng, [1.0, -1.0, 1.001, 1.5]), pattern.sum(x => x * x))
  before = List.filled(a.size, 0.0)
  for edit row in a { row.grow_by(pattern.size, 0.0) }
  for weight in pattern { a.push(before + pattern.map(x => pole * weight * x / size)) }
  expect unfed(a) fails _
}
