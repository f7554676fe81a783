// An operator raises the pressure in a line that rings. The real line responds 5% more strongly
// than its model says, and later gets a surge from upstream.

import governor { Decision, Governor, Limit, Model }

const seconds_per_sample = 0.5

// This stands in for the real process.
data Line { pressure: F64 = 0.0, rate: F64 = 0.0 }

fn Line.run_one_sample(edit self, setpoint: F64) {
  tick = seconds_per_sample / 1000.0
  for _ in 0..1000 {
    @rate += tick * (1.05 * setpoint - @pressure - 0.6 * @rate)
    @pressure += tick * @rate
  }
}

table operator_request(second: Int) -> F64 {
  0..=11  => 8.5
  12..=39 => 12.0
  else    => 5.0
}

fn explain(decision: Decision) -> Text {
  action = if decision.limited_by is some(cause) {
    "trimmed for {cause.limit.name}"
  } else {
    "passed"
  }

  match decision.status {
    :safe => action
    :marginal(_) => "{action}, marginal"
    :unsafe(_) => "{action}, {decision.status}"
  }
}

fn column(value: F64) -> Text { value.to_fixed(2).pad_start(9) }

fn main() {
  // The states are the pressure and its rate of change.
  model =
    Model.continuous(seconds_per_sample, [[0.0, 1.0], [-1.0, -0.6]], [[0.0], [1.0]], [[1.0, 0.0]])

  // No prediction has missed before the first move, so min_margin has to cover that one.
  limits = [Limit.at_most("relief valve", 0, 10.0, min_margin: 0.5)]
  var governor = Governor.new(model, limits, [0.0]), line = Line {}

  Console.print("   second  request  command pressure   margin")
  for sample in 0..=96 {
    second = sample / 2
    request = operator_request(second)
    pressure = line.pressure + if second >= 36 { 1.5 } else { 0.0 }

    decision = governor.step([request], [pressure])
    line.run_one_sample(decision.command[0])

    if sample % 4 == 0 {
      numbers = [F64(second), request, decision.command[0], pressure, governor.margins()[0]].map(
        column
      ).join("")
      Console.print("{numbers}  {explain(decision)}")
    }
  }
}
