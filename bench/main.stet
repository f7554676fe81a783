// Times a decision, and advice, for models of several sizes.

import governor { Fallback, Governor, Limit, Model }

// A chain of lags, whose last four stages at most are its outputs.
fn chain(states: Size, pole: F64) -> Model {
  a = List.filled_by(states, row => List.filled_by(states, column => {
    if column == row { pole } else if column == row - 1 { 1.0 - pole } else { 0.0 }
  }))

  b = List.filled_by(states, row => List.filled(1, if row == 0 { 1.0 - pole } else { 0.0 }))
  c = List.filled_by(
    min(states, 4),
    row => List.filled_by(states, column => if column == states - 1 - row { 1.0 } else { 0.0 }),
  )
  Model.discrete(a, b, c)
}

fn time_decisions(name: Str, model: Model) {
  limits = List.filled_by(model.outputs, output => Limit.at_most("top {output}", output, 1.0))
  measured = List.filled(model.outputs, 0.0)
  var governor = Governor.new(model, limits, [0.0]), trimmed = 0
  start = Clock.monotonic()
  for _ in 0..50 {
    if governor.step([5.0], measured).limited_by is not none { trimmed += 1 }
  }

  each_took = (Clock.monotonic() - start) / 50
  Console.print("{name}: horizon {model.horizon}, {trimmed} trimmed, {each_took.micros()} us each")

  // The first fallback falls short, so both are tried.
  fallbacks = [Fallback("low", [-0.5]), Fallback("lowest", [-5.0])]
  (fresh, breached) = (Governor.new(model, limits, [0.0]), List.filled(model.outputs, 2.0))
  asked = Clock.monotonic()
  var advised = 0
  for _ in 0..50 {
    if fresh.advise([5.0], breached, fallbacks) is :full(_) { advised += 1 }
  }

  Console.print("  {advised} advised, {((Clock.monotonic() - asked) / 50).micros()} us each")
}

fn main() {
  time_decisions("2 states", chain(2, 0.95))
  time_decisions("20 states", chain(20, 0.98))
  time_decisions("100 states", chain(100, 0.9))
  time_decisions(
    "fast and very slow",
    Model.discrete([[0.9, 0.0], [0.0, 0.999972]], [[0.1], [0.000028]], [[1.0, 1.0]]),
  )
}
