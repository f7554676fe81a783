// A move that leaves an output alone is no business of that output's limits, however it rounds.

import governor { Governor, Limit }
import random { Rng }
import ./helpers/plants { Plant, draw }

type Cancels = among_inputs | among_states

// The output's distance outward from its margin, which is 0.5 wide.
table Place  | depth: F64 {
  on_margin  | 0.0
  in_margin  | 0.25
  on_limit   | 0.5
  past_limit | 1.0
}

fn cross(left: [F64], right: [F64]) -> List<F64> {
  List.filled_by(3, i => {
    (next, last) = ((i + 1) % 3, (i + 2) % 3)
    left[next] * right[last] - left[last] * right[next]
  })
}

// Returns three equal lags with one output, and a change of their three inputs that it doesn't
// show.
fn draw_canceling_plant(edit rng: Rng, cancels: Cancels) -> (Plant, List<F64>) {
  pole = 0.9 * rng.float()
  var plant = Plant {
    a: [[pole, 0.0, 0.0], [0.0, pole, 0.0], [0.0, 0.0, pole]],
    b: List.filled_by(3, _ => draw(edit rng, 3, 1.0 - pole)),
    c: [draw(edit rng, 3, 1.0)],
    d: [[0.0, 0.0, 0.0]],
    state: [0.0, 0.0, 0.0],
  }

  match cancels {
    :among_inputs => {
      gains = List.filled_by(3, input => [0, 1, 2].sum(i => plant.c[0][i] * plant.b[i][input]))
      (plant, cross(gains, draw(edit rng, 3, 1.0)))
    }
    :among_states => {
      for i, weight in cross(plant.c[0], draw(edit rng, 3, 1.0 - pole)) { plant.b[i][0] = weight }
      (plant, [1.0, 0.0, 0.0])
    }
  }
}

test "a move that an output doesn't show passes, wherever that output is" (
  seed: u32,
  cancels: Cancels,
  place: Place,
  is_upper: Bool,
) {
  var rng = random.new(seed)
  var (plant, neutral) = draw_canceling_plant(edit rng, cancels)
  start = draw(edit rng, 3, 4.0)
  for _ in 0..400 { plant.apply(start) }

  (value, room) = (plant.measure()[0], 0.5 - place.depth)
  limit = if is_upper {
    Limit.at_most("top", 0, value + room, min_margin: 0.5)
  } else {
    Limit.at_least("floor", 0, value - room, min_margin: 0.5)
  }

  var governor = Governor.new(plant.model(), [limit], start)
  for amount in draw(edit rng, 8, 4.0) {
    request = List.filled_by(3, i => start[i] + amount * neutral[i])
    expect governor.step(request, plant.measure()).command == request
    plant.apply(request)
  }
}
