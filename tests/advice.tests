// When advice is needed, and what it is.

import governor { Advice, Fallback, Governor, Limit, Model, Options }
import ./helpers/answers { brief }
import ./helpers/fixtures { bare_floor, off, one_zone, spring_speed, top, two_zones }
import ./helpers/plants { Plant, run, spring }

const first = Fallback("first", [0.0, none])
const second = Fallback("second", [none, 0.0])
const both = Fallback("both", [0.0, 0.0])

fn ask(governor: Governor, request: F64, reading: F64) -> Advice {
  governor.advise([request], [reading], [off])
}

test "advice goes just far enough, and isn't needed once it's taken" {
  (limit, sign) = each((top, 1.0), (Limit.at_least("top", 0, -10.0, min_margin: 1.0), -1.0))
  var governor = one_zone(8.0 * sign, limit)
  advice = ask(governor, 11.0 * sign, 12.0 * sign)
  expect brief(advice) == "full [{5.0 * sign}] by off for top"
  expect advice is :full(retreat) and retreat.breach.settles_at.is_near(12.0 * sign, 1e-6)

  advised = advice.command() else panic("full advice has a command")
  decision = governor.step(advised, [12.0 * sign])
  expect decision.command == advised and decision.status is :unsafe(_)
  expect ask(governor, 11.0 * sign, 10.5 * sign) is :not_needed
}

test "a request that backs off too little needs advice, and so does a breach of just the margin" {
  expect brief(ask(one_zone(8.0), 7.0, 12.0)) == "full [5] by off for top"
  expect brief(ask(one_zone(8.0), 11.0, 9.5)) == "full [7.5] by off for top"
}

test "advice isn't needed if the step's own command leaves no lasting breach" {
  (request, reading) = each((4.0, 12.0), (11.0, 9.0), (11.0, 9.0 + 1e-8))
  advice = ask(one_zone(8.0), request, reading)
  expect advice is :not_needed and "{advice}" == "no advice is needed"
}

test "a breach that's just over rounding counts, and is shown with enough digits" {
  expect "{ask(one_zone(8.0), 11.0, 9.0 + 3e-8)}".ends_with(
    "top: 9.00000003 if held (limit 10, min_margin 1)"
  )
}

test "a jump is believed at its fourth reading, however many bypasses and questions come between" {
  var governor = one_zone(8.0)
  bypasses = each(0, 10)
  for sample, reading in [8.0, 12.0, 12.0, 12.0] {
    for _ in 0..2 { expect ask(governor, 8.0, reading) is :not_needed }
    _ = governor.step([8.0], [reading])
    if sample == 2 {
      for _ in 0..bypasses { governor.bypass([8.0]) }
    }
  }

  for _ in 0..2 {
    expect brief(ask(governor, 8.0, 12.0)) == "full [5] by off for top"
  }

  expect governor.margins()[0].is_near(7.0, 1e-6)
}

test "a glitch of three samples needs no advice, on either side and however short the window" {
  limit = each(top, bare_floor)
  var governor = one_zone(8.0, limit, Options { window: each(1, 2, 50) })
  glitch = each(900.0, -900.0, 9.9e37, -9.9e37)
  for reading in [8.0, glitch, glitch, glitch, 8.0, 8.0] {
    expect ask(governor, 8.0, reading) is :not_needed
    _ = governor.step([8.0], [reading])
  }
}

test "an overrange reading doesn't make a lasting breach look like rounding" {
  var governor = one_zone(8.0, Limit.at_most("top", 0, 0.0))
  _ = governor.step([8.0], [3.0])
  expect brief(ask(governor, 8.0, 9.9e37)) == "full [5] by off for top"
}

test "a passing overshoot needs no advice" {
  var plant = spring()
  var governor = Governor.new(plant.model(), [top], [0.0])
  governor.bypass([8.5])
  plant.apply([8.5])
  for _ in 0..12 {
    expect ask(governor, 8.5, plant.measure()[0]) is :not_needed
    expect run(edit governor, edit plant, 8.5, 1).decisions[0].status is :unsafe(_)
  }
}

test "a speed that rests on a limit of 0 needs no advice" {
  speed = spring_speed(each(0.3, 0.6))
  limit = each(Limit.at_most("rising", 0, 0.0), Limit.at_least("falling", 0, 0.0))
  expect ask(Governor.new(speed, [limit], [8.0]), 8.0, 0.0) is :not_needed
}

test "a request or a measurement is refused as a step would refuse it" {
  governor = one_zone(8.0)
  expect governor.advise([1.0, 2.0], [], [off]) fails :wrong_size(:request)
  expect governor.advise([1.0], [], [off]) fails :wrong_size(:measurement)
  expect ask(governor, F64.infinity(), F64.nan()) fails :not_finite(:request)
  expect ask(governor, 8.0, F64.nan()) fails :not_finite(:measurement)
}

test "a bad fallback is refused by name, even when no advice is needed" {
  reading = each(12.0, 8.0)
  (misfit, wild) = (Fallback("bad", [0.0, 0.0]), Fallback("bad", [each(F64.nan(), F64.infinity())]))
  expect one_zone(8.0).advise([11.0], [reading], [off, misfit]) fails :bad_size("bad")
  expect one_zone(8.0).advise([11.0], [reading], [off, wild]) fails :bad_level("bad")
  error: governor.FallbackError = each(:bad_size("bad"), :bad_level("bad"))
  expect "{error}".starts_with("fallback 'bad' ")
}

test "the first full offer is advised, or else the first partial one, or else none" {
  (high, simmer, low) = (Fallback("high", [9.0]), Fallback("simmer", [7.0]), Fallback("low", [6.0]))
  breach = "top: 12 if held (limit 10, min_margin 1)"
  full = one_zone(8.0).advise([11.0], [12.0], [low, off, Fallback("chill", [-5.0])])
  expect brief(full) == "full [5] by off for top"
  expect "{full}" == "request [5], toward 'off', to clear {breach}"

  partial = one_zone(8.0).advise([11.0], [12.0], [high, simmer, low])
  expect brief(partial) == "partial [7] by simmer for top"
  expect "{partial}" == "request [7], toward 'simmer', though it won't clear {breach}"

  stuck = one_zone(8.0).advise([11.0], [12.0], List.filled(each(0, 1), high))
  expect stuck.command() is none and "{stuck}" == "stuck, since no fallback helps {breach}"
}

test "a fallback may leave an input as it is" {
  (governor, request) = (two_zones([8.0, 8.0]), [8.0, 8.0])
  all = [first, second, both]
  expect brief(governor.advise(request, [8.0, 12.0], all)) == "full [8, 5] by second for top2"
  expect brief(governor.advise(request, [11.0, 12.0], all)) == "full [5, 5] by both for top2"
  expect brief(governor.advise(request, [11.0, 12.0], [first]))
    == "partial [6, 8] by first for top2"
  expect brief(governor.advise(request, [11.0, 12.0], [])) == "stuck for top"
}

test "an offer stops where it would start another lasting breach" {
  burner = Model.discrete([[0.5]], [[0.5]], [[1.0], [0.0]], [[0.0], [1.0]])
  var governor = Governor.new(burner, [top, Limit.at_least("flame", 1, 6.0, 0.5)], [8.0])
  advice = governor.advise([11.0], [12.0, 8.0], [off])
  expect brief(advice) == "partial [6.5] by off for top"

  _ = governor.step(advice.command() else panic("partial advice has a command"), [12.0, 8.0])
  expect brief(governor.advise([11.0], [11.25, 6.5], [off])) == "stuck for top"
}

test "an offer is passed over if a step would block it, but not if a step would trim it" {
  model = Model.discrete(
    [[0.5, 0.0, 0.0], [0.0, 0.0, 0.0], [0.0, 1.0, 0.0]],
    [[0.5, 0.5], [1.0, 0.0], [0.0, 0.0]],
    [[1.0, 0.0, 0.0], [0.0, -1.0, 1.0]],
  )

  surge = Limit.at_most("surge", 1, 5.0)
  var governor = Governor.new(model, [top, surge], [4.0, 4.0])
  blocked = governor.advise([4.0, 4.0], [12.0, each(5.0, 5.0 - 2.9e-6)], [first, second])
  expect brief(blocked) == "full [4, 1] by second for top"
  barely = governor.advise([4.0, 4.0], [12.0, 5.0 - 3.1e-6], [first, second])
  expect brief(barely) == "full [1, 4] by first for top"

  advice = governor.advise([4.0, 4.0], [12.0, 4.0], [first, second])
  expect brief(advice) == "full [1, 4] by first for top"
  decision = governor.step(advice.command() else panic("full advice has a command"), [12.0, 4.0])
  expect decision.command[0].is_near(3.0, 1e-6) and decision.command[1] == 4.0
  expect decision.limited_by?.limit == surge
}

// A lag behind a dead time, at rest under a command of 20.
fn oven(gain: F64, time_constant: F64, dead_time: Size) -> Plant {
  pole = (-1.0 / time_constant).exp()
  size = dead_time + 1
  var plant = Plant {
    a: List.filled(size, List.filled(size, 0.0)),
    b: List.filled(size, List.filled(1, 0.0)),
    c: [List.filled(dead_time, 0.0) + [1.0]],
    state: List.filled(size, 20.0 * gain),
    command: [20.0],
  }

  plant.a[0][0] = pole
  plant.b[0][0] = gain * (1.0 - pole)
  for state in 1..size { plant.a[state][state - 1] = 1.0 }
  plant
}

test "an oven that's stronger than its model keeps its limit, if the advice is followed" {
  set_time_limit(120s)
  var real = oven(2.3, 50.0, 12)
  limit = Limit.at_most("too hot", 0, 150.0, min_margin: 3.0)
  var governor = Governor.new(oven(2.0, 60.0, 10).model(), [limit], [20.0])
  follows = each(false, true)
  for _ in 0..1500 {
    var request: List<F64> = [100.0]
    if follows {
      request = governor.advise(request, real.measure(), [off]).command() else request
      expect real.measure()[0] <= 150.0
    }

    real.apply(governor.step(request, real.measure()).command)
  }

  ending = real.measure()[0]
  expect if follows { 146.9 <= ending <= 147.0 } else { ending > 161.0 }
}
