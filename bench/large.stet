// Times making or refusing large models, and exits with 1 if an answer is wrong or slow.

import governor { Governor, Limit, Model }

type Matrix = List<List<F64>>

// Each case takes a few seconds at most, so this leaves room for a slow and busy machine.
const time_limit = 60s

// The first cell loses heat at this rate, and no other does.
fn rod(cells: Size, cooling: F64) -> Matrix {
  var a = List.filled(cells, List.filled(cells, 0.0))
  for cell in 1..cells {
    for (from, to) in [(cell - 1, cell), (cell, cell - 1)] {
      a[from][from] -= 1.0
      a[to][from] = 1.0
    }
  }

  a[0][0] -= cooling
  a
}

// The input feeds the first state, and the output is the last.
fn end_to_end(period: F64, a: Matrix) -> Model {
  b = List.filled_by(a.size, row => List.filled(1, if row == 0 { 1.0 } else { 0.0 }))
  Model.continuous(period, a, b, [List.filled(a.size - 1, 0.0) + [1.0]])
}

fn answer(period: F64, a: Matrix) -> Text {
  model = end_to_end(period, a) catch _ { return "refused" }
  var governor = Governor.new(model, [Limit.at_most("top", 0, 10.0, min_margin: 1.0)], [0.0])
  "sends {governor.step([11.0], [0.0]).command[0].round_to(6)}"
}

fn check(name: Str, period: F64, a: Matrix, due: Str) -> Bool {
  start = Clock.monotonic()
  given = answer(period, a)
  took = Clock.monotonic() - start
  Console.print("{name}: {given}, in {took}")
  given == due and took < time_limit
}

fn main() -> u8 {
  passes = [
    check("a rod of 10 cells", 1.0, rod(10, 1.0), "sends 9"),
    check("one that never cools", 1.0, rod(10, 0.0), "refused"),
    check("a rod of 200 cells", 4.0, rod(200, 1.0), "sends 9"),
    check("one of 100 that never cools", 1.0, rod(100, 0.0), "refused"),
  ]

  if passes.has(false) { 1 } else { 0 }
}
