// How much room a recovery has when its output's readings disagree.

import governor { Governor, Limit }
import random { Rng }
import ./helpers/answers { brief }
import ./helpers/fixtures { carrying, missing, off, top }
import ./helpers/judge { slack }
import ./helpers/plants { Plant, draw, kick }
import ./helpers/random_plants { draw_plant }

// It has held `command` for each reading. A step of 1 adds `first` to its output for one sample,
// and then `lasting` for good.
fn kick_after(
  first: F64,
  lasting: F64,
  min_margin: F64,
  command: F64,
  readings: [F64],
) -> Governor {
  model = Plant { ..kick(0.0), c: [[first, lasting - first]] }.model()
  limits = [Limit { ..top, min_margin }]
  var governor = Governor.new(model, limits, [command], carrying)
  for reading in readings {
    expect governor.step([command], [reading]).command == [command]
  }

  governor
}

test "ripple doesn't hold a shutdown" {
  (readings, latest) = each(
    ([10.1, 10.3, 10.1, 10.3], 10.1),
    ([11.0, 13.0, 11.0, 13.0], 11.0),
    ([10.3, 10.3, 10.1, 10.3], missing),
  )

  decision = kick_after(-0.01, 1.0, 1.0, 8.0, readings).step([0.0], [latest])
  expect decision.command == [0.0] and decision.status is :unsafe(_)
}

test "ripple doesn't leave advice stuck" {
  governor = kick_after(-0.01, 1.0, 1.0, 8.0, [10.1, 10.3, 10.1, 10.3])
  expect brief(governor.advise([8.0], [10.1], [off])) == "full [6.9] by off for top"
}

test "a recovery under ripple doubles the least of its breaches" {
  var governor = kick_after(-0.05, 1.0, 1.0, 8.0, [10.1, 10.3, 10.1, 10.3])
  expect governor.step([0.0], [each(10.1, 10.3)]).command[0].is_near(6.0, 1e-6)
}

test "a glitch that has passed doesn't let a request use up the min_margin" {
  (steady, sent) = each((5.0, 3.0), (8.5, 0.5))
  readings = [steady, each(12.0, 900.0, 0.0, 5.0), steady, steady, steady]
  decision = kick_after(1.0, -1.0, 2.0, 0.0, readings).step([20.0], [steady])
  expect decision.command[0].is_near(sent, 1e-6)
}

test "a glitch gives a recovery no more room in its own sample" {
  decision = kick_after(1.0, -1.0, 5.0, 0.0, [4.9]).step([20.0], [5.9])
  expect decision.command[0].is_near(0.1, 1e-6)
}

// The furthest that a command pushes a limit's output toward it, from rest at 0.
fn push(take plant: Plant, limit: Limit, command: [F64]) -> F64 {
  var furthest = 0.0
  for _ in 0..150 {
    plant.apply(command)
    furthest = max(furthest, outward(limit) * plant.measure()[limit.output])
  }

  furthest
}

fn outward(limit: Limit) -> F64 {
  if limit.side is :upper { 1.0 } else { -1.0 }
}

// Most are ripple or a small jump from the usual reading, and some are wild or missing.
fn draw_reading(edit rng: Rng, usual: F64) -> F64 {
  match rng.below(8) {
    0 => missing
    1 => draw(edit rng, 1, 1e4)[0] * 1e36.pow(rng.float().powi(2))
    2 => draw(edit rng, 1, 3.0)[0]
    3..=5 => usual + draw(edit rng, 1, 0.1)[0]
    else => usual
  }
}

// This shares no arithmetic with the governor. It asks a new one what each reading alone would
// allow.
fn check_room(seed: u32) {
  var rng = random.new(seed)
  plant = draw_plant(edit rng, :fast).0
  (model, outputs) = (plant.model(), plant.c.size)
  side: governor.Side = if rng.chance(0.5) { :upper } else { :lower }
  limit = Limit {
    name: "one",
    output: 0,
    side,
    bound: F64(rng.below(2)),
    min_margin: F64(rng.below(3)),
  }

  var governor = Governor.new(model, [limit], plant.command, carrying)

  usual = draw(edit rng, 1, 3.0)[0]
  var taken = List<F64>()
  for sample in 0..10 {
    reading = if sample == 0 { usual } else { draw_reading(edit rng, usual) }
    if not reading.is_nan() { taken.push(reading) }
    request = draw(edit rng, plant.command.size, 30.0.pow(rng.float()))
    least = taken.last_items(4)
      .filter(steady => steady.abs() < 10.0)
      .map(steady => {
        var alone = Governor.new(model, [limit], plant.command)
        push(plant, limit, alone.step(request, List.filled(outputs, steady)).command)
      })
      .min()

    var asked = copy governor
    pushed = push(plant, limit, asked.step(request, List.filled(outputs, reading)).command)
    if least is some(room) {
      expect pushed < room + slack

      // A reading that's clear of the min_margin may get less, since a margin has grown over it.
      latest = taken[taken.size - 1]
      is_breach = outward(limit) * (latest - limit.bound) > -limit.min_margin
      if is_breach and latest.abs() < 10.0 { expect pushed > room - slack }
    }

    _ = governor.step(plant.command, List.filled(outputs, reading))
  }
}

test "a recovery has the least room that any of the last four readings would, if it were steady" (
  seed: u32,
) {
  check_room(seed)
}

test "a wild reading doesn't round away the push that it may not make" {
  readings = [5.0, 10.0.powi(each(4..=38))]
  sent = kick_after(1.0, -1e30, 2.0, 0.0, readings).step([3.5], [each(readings[1], missing)])
  expect sent.command[0] <= 3.0
}
