// When advice is needed.

import governor { Advice, Governor, Limit, Model, Options }
import ./plants { run, spring }

const top = Limit.at_most("top", 0, 10.0, min_margin: 1.0)

fn at_eight(limit: Limit = top, options: Options = Options {}) -> Governor {
  Governor.new(Model.discrete([[0.5]], [[0.5]], [[1.0]]), [limit], [8.0], options)
}

fn ask(governor: Governor, request: F64, reading: F64) -> Advice {
  governor.advise([request], [reading])
}

test "advice isn't needed if the step's own command leaves no lasting breach" {
  (request, reading) = each((4.0, 12.0), (11.0, 9.0), (11.0, 9.0 + 1e-8))
  advice = ask(at_eight(), request, reading)
  expect advice is :not_needed and "{advice}" == "no advice is needed"
}

test "a breach that's just over rounding counts, and is shown with enough digits" {
  expect "{ask(at_eight(), 11.0, 9.0 + 3e-8)}".ends_with(
    "top: 9.00000003 if held (limit 10, min_margin 1)"
  )
}

test "a jump is believed at its fourth reading, however many bypasses and questions come between" {
  var governor = at_eight()
  bypasses = each(0, 10)
  for sample, reading in [8.0, 12.0, 12.0, 12.0] {
    for _ in 0..2 { expect ask(governor, 8.0, reading) is :not_needed }
    _ = governor.step([8.0], [reading])
    if sample == 2 {
      for _ in 0..bypasses { governor.bypass([8.0]) }
    }
  }

  for _ in 0..2 { expect ask(governor, 8.0, 12.0) is :stuck(_) }
  expect governor.margins()[0].is_near(7.0, 1e-6)
}

test "a glitch of three samples needs no advice, on either side and however short the window" {
  limit = each(top, Limit.at_least("floor", 0, 0.0))
  var governor = at_eight(limit, Options { window: each(1, 2, 50) })
  glitch = each(900.0, -900.0, 9.9e37, -9.9e37)
  for reading in [8.0, glitch, glitch, glitch, 8.0, 8.0] {
    expect ask(governor, 8.0, reading) is :not_needed
    _ = governor.step([8.0], [reading])
  }
}

test "an overrange reading doesn't make a lasting breach look like rounding" {
  var governor = at_eight(Limit.at_most("top", 0, 0.0))
  _ = governor.step([8.0], [3.0])
  expect ask(governor, 8.0, 9.9e37) is :stuck(_)
}

test "a passing overshoot needs no advice" {
  var plant = spring()
  var governor = Governor.new(plant.model(), [top], [0.0])
  governor.bypass([8.5])
  plant.apply([8.5])
  for _ in 0..12 {
    expect ask(governor, 8.5, plant.measure()[0]) is :not_needed
    expect run(edit governor, edit plant, 8.5, 1).decisions[0].status is :unsafe(_)
  }
}

test "nor does a speed that rests on a limit of 0" {
  speed = Model.continuous(each(0.3, 0.6), [[0.0, 1.0], [-1.0, -0.6]], [[0.0], [1.0]], [[0.0, 1.0]])
  limit = each(Limit.at_most("rising", 0, 0.0), Limit.at_least("falling", 0, 0.0))
  expect ask(Governor.new(speed, [limit], [8.0]), 8.0, 0.0) is :not_needed
}

test "a request or a measurement is refused as a step would refuse it" {
  governor = at_eight()
  expect governor.advise([1.0, 2.0], []) fails :wrong_size(:request)
  expect governor.advise([1.0], []) fails :wrong_size(:measurement)
  expect ask(governor, F64.infinity(), F64.nan()) fails :not_finite(:request)
  expect ask(governor, 8.0, F64.nan()) fails :not_finite(:measurement)
}
