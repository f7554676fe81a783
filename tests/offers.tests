// Advice where limits compete, and where rounding could decide it.

import governor { Fallback, Governor, Limit, Model }
import ./helpers/answers { brief }
import ./helpers/fixtures { bare_floor, off, spring_speed, top, top2 }
import ./helpers/plants { Plant, drum, run }

// Each output follows the command at once, by its row of gains.
fn instant(gains: List<List<F64>>) -> Model {
  unseen = List.filled(gains.size, List.filled(1, 0.0))
  Model.discrete([[0.0]], [List.filled(gains[0].size, 0.0)], unseen, gains)
}

test "an offer doesn't move if it would deepen a lasting breach" {
  governor = Governor.new(instant([[1.0], [each(-1.0, -1e-6)]]), [top, top2], [8.0])
  expect brief(governor.advise([8.0], [12.0, 9.5], [off])) == "stuck for top"
}

test "an offer goes all the way for a breach that it eases but can't end" {
  governor = Governor.new(instant([[1.0], [each(0.1, 1e-6)]]), [top, top2], [8.0])
  advice = governor.advise([8.0], [12.0, 12.0], [off])
  expect brief(advice) == "partial [0] by off for top2" and advice.command() == [0.0]
}

test "a breach in which the inputs cancel is neither eased nor deepened" {
  (gain, flow) = (F64(each(1..=9)) / 7.0, each(0.3, 1.0, 1.7))
  model = instant([[1.0, 0.0], [gain, gain / flow]])
  shift = Fallback("shift", [0.0, 8.0 * flow])
  advice = Governor.new(model, [top, top2], [8.0, 0.0]).advise([8.0, 0.0], [12.0, 12.0], [shift])
  expect brief(advice) == "partial [5, {(3.0 * flow).round_to(6)}] by shift for top2"
}

test "a fallback doesn't ease a breach of a speed, however far it swings it" {
  speed = spring_speed(each(0.3, 0.6), friction: 2.5)
  far = Fallback("far", [each(1.0, -1.0) * each(1.0, 1e9, 1e15)])
  expect Governor.new(speed, [top], [0.0]).advise([0.0], [12.0], [far]) is :stuck(_)
}

test "of limits that need the same move, the first is named, whatever their sizes" {
  (gain, bound) = (each(0.1, 1.0, 7.0), each(0.0, 10.0, 30.0))
  other = Limit.at_most("other", 1, bound)
  limits = each([top, other], [other, top])
  governor = Governor.new(instant([[1.0], [gain]]), limits, [8.0])
  advice = governor.advise([8.0], [12.0, bound + 3.0 * gain], [off])
  expect brief(advice) == "full [5] by off for {limits[0].name}"
}

test "advice is full if it only just fits before the fallback, or before another limit" {
  flame = Limit.at_least("flame", 1, 4.5, min_margin: 0.5)
  governor = Governor.new(instant([[1.0], [1.0]]), [top, flame], [8.0])
  fallback = Fallback("low", [each(0.0, 5.0)])
  expect brief(governor.advise([8.0], [12.0, 8.0], [fallback])) == "full [5] by low for top"
}

test "the sliver that's left before a limit isn't offered, whether advice or a step left it" {
  (bound, reading) = each((0.0, 2.0), (1.0, 2.0), (1000.0, 1002.0))
  var governor =
    Governor.new(instant([[1.0], [1.0]]), [top, Limit.at_least("shut", 1, bound)], [2.0])
  chill = Fallback("chill", [-5.0])
  advised = governor.advise([2.0], [20.0, reading], [chill]).command() else panic("there's room")
  sent = governor.step([each(advised[0], -5.0)], [20.0, reading]).command
  moved = sent[0] - 2.0
  expect brief(governor.advise(sent, [20.0 + moved, reading + moved], [chill])) == "stuck for top"
}

test "a fallback within rounding of the command offers nothing" {
  governor = Governor.new(instant([[1.0]]), [top], [1e10])
  near = Fallback("near", [each(none, 1e10, 1e10 - 1.0)])
  expect governor.advise([1e10], [12.0], [near]) is :stuck(_)
}

test "a distant fallback gives the same advice, unless its effect overflows" {
  governor = Governor.new(instant([[2.0]]), [top], [8.0])
  (level, due) = each(
    (-1e12, "full [6.5] by far for top"),
    (-1e307, "full [6.5] by far for top"),
    (-1e308, "stuck for top"),
  )
  expect brief(governor.advise([8.0], [12.0], [Fallback("far", [level])])) == due
}

test "an output that first moves the wrong way is led out of a breach, and can then leave its margin" {
  var plant = Plant { ..drum(), state: [8.0, 8.0], command: [8.0], disturbance: 4.0 }
  var governor = Governor.new(plant.model(), [top], [8.0])
  for _ in 0..200 {
    advised = governor.advise([8.0], plant.measure(), [off]).command() else [8.0]
    _ = run(edit governor, edit plant, advised[0], 1)
  }

  expect plant.measure()[0].is_near(9.0, 1e-6)
  _ = run(edit governor, edit plant, 2.0, 100)
  expect governor.command() == [2.0]
}

test "a step's push of mere rounding doesn't call for advice, though it tips an output over" {
  // Rounding is a billionth of the output's 9 and the limit's 10. The miss widens the margin.
  level = 9.0 + 1.9e-8 - 5e-12
  var governor = Governor.new(instant([[1.0, 0.0]]), [top], [level, 0.0])
  _ = governor.step([level, 0.0], [9.5])
  request = [level + 1e-11, 1.0]
  expect governor.advise(request, [level], []) is :not_needed
  expect governor.step(request, [level]).command == request
  expect governor.advise(request, [request[0]], []) is :stuck(_)
}

data Question { request: F64, reading: F64, fallback: F64? }

test "no signal makes advice panic, or pass its fallback" (samples: List<Question>) {
  var governor = Governor.new(drum().model(), [top, bare_floor], [5.0])
  for Question { request, reading, fallback } in samples {
    previous = governor.command()[0]
    end = fallback else previous
    advice = governor.advise([request], [reading], [Fallback("any", [fallback])]) catch _ {
      expect not [request, reading, end].all(value => value.is_finite())
      continue
    }

    if advice.command() is some(command) {
      expect min(previous, end) <= command[0] <= max(previous, end)
    }

    _ = governor.step(advice.command() else [request], [reading])
  }
}
