// Times making or refusing large models, and exits with 1 if an answer is wrong or slow.

import governor { Governor, Limit, Model, ModelError }

type Matrix = List<List<F64>>

// Each case takes a few seconds at most, so this leaves room for a slow and busy machine.
const time_limit = 60s

fn diagonal(states: Size, entry: F64) -> Matrix {
  List.filled_by(states, row => List.filled_by(states, column => if row == column {
    entry
  } else {
    0.0
  }))
}

// The first cell loses heat at this rate, and no other does.
fn rod(cells: Size, cooling: F64) -> Matrix {
  var a = diagonal(cells, 0.0)
  for cell in 1..cells {
    for (from, to) in [(cell - 1, cell), (cell, cell - 1)] {
      a[from][from] -= 1.0
      a[to][from] = 1.0
    }
  }

  a[0][0] -= cooling
  a
}

// A chain of masses, with their speeds and then their positions. Its powers have entries of both
// signs.
fn springs(masses: Size, friction: F64) -> Matrix {
  (drag, pulls) = (diagonal(masses, -friction), rod(masses, 1.0))
  List.filled_by(masses, row => drag[row] + pulls[row])
    + diagonal(masses, 1.0).map(row => row + List.filled(masses, 0.0))
}

// Fast lags, which underflow long before a block of slow states has settled.
fn lags_beside(lags: Size, slow: Matrix) -> Matrix {
  diagonal(lags, 0.8).map(row => row + List.filled(slow.size, 0.0))
    + slow.map(row => List.filled(lags, 0.0) + row)
}

// The input feeds the first state, and the output is the last.
fn end_to_end(period: F64, a: Matrix) -> Model {
  b = List.filled_by(a.size, row => List.filled(1, if row == 0 { 1.0 } else { 0.0 }))
  Model.continuous(period, a, b, [List.filled(a.size - 1, 0.0) + [1.0]])
}

// The input feeds every state, and the output is the first.
fn side_by_side(a: Matrix) -> Model {
  Model.discrete(a, List.filled(a.size, List.filled(1, 0.2)), [
    [1.0] + List.filled(a.size - 1, 0.0),
  ])
}

fn answer(make: fn() -> Model fails ModelError) -> Text {
  model = make() catch _ { return "refused" }
  var governor = Governor.new(model, [Limit.at_most("top", 0, 10.0, min_margin: 1.0)], [0.0])
  "sends {governor.step([11.0], [0.0]).command[0].round_to(6)}"
}

fn check(name: Str, due: Str, make: fn() -> Model fails ModelError) -> Bool {
  start = Clock.monotonic()
  given = answer(make)
  took = Clock.monotonic() - start
  Console.print("{name}: {given}, in {took}")
  given == due and took < time_limit
}

// Four poles at 0.99, which repeated squaring takes for unstable.
const clustered: Matrix = [
  [3.96, -5.8806, 3.881196, -0.96059601],
  [1.0, 0.0, 0.0, 0.0],
  [0.0, 1.0, 0.0, 0.0],
  [0.0, 0.0, 1.0, 0.0],
]

fn main() -> u8 {
  passes = [
    check("a rod of 10 cells", "sends 9", () => end_to_end(1.0, rod(10, 1.0))),
    check("one that never cools", "refused", () => end_to_end(1.0, rod(10, 0.0))),
    check("a rod of 200 cells", "sends 9", () => end_to_end(4.0, rod(200, 1.0))),
    check("one of 100 that never cools", "refused", () => end_to_end(1.0, rod(100, 0.0))),
    check("one that cools too slowly", "refused", () => end_to_end(1.0, rod(100, 1e-4))),
    check("one that heats itself", "refused", () => end_to_end(1.0, rod(100, -0.02))),
    check("60 springs", "sends 9", () => end_to_end(2.0, springs(60, 0.2))),
    check("50 with no friction", "refused", () => end_to_end(1.0, springs(50, 0.0))),
    check("lags and a slow state", "sends 9", () => side_by_side(lags_beside(100, [[0.999]]))),
    check("lags and clustered poles", "sends 9", () => side_by_side(lags_beside(200, clustered))),
  ]

  if passes.has(false) { 1 } else { 0 }
}
