// Checks the spec's rules on random plants of one shape, under any mix of calls.

import governor { Governor, Limit, Options }
import random { Rng }
import ./helpers/judge as rules { Judge, slack }
import ./helpers/plants { Plant, draw }

// It has a ringing pair of poles and a real one, two inputs and two outputs.
fn random_plant(edit rng: Rng) -> Plant {
  (radius, angle) = (0.8 * rng.float(), 3.0 * rng.float())
  (real, imaginary) = (radius * angle.cos(), radius * angle.sin())
  Plant {
    a: [[real, -imaginary, 0.0], [imaginary, real, 0.0], draw(edit rng, 3, 0.8)],
    b: List.filled_by(3, _ => draw(edit rng, 2, 1.0)),
    c: List.filled_by(2, _ => draw(edit rng, 3, 1.0)),
    d: [[0.0, 0.0], draw(edit rng, 2, 1.0)],
    state: [0.0, 0.0, 0.0],
    command: [0.0, 0.0],
  }
}

const limits: List<Limit> = [
  Limit.at_most("first high", 0, 1.0),
  Limit.at_least("first low", 0, -2.0, min_margin: 0.5),
  Limit.at_most("second high", 1, 1.5, min_margin: 0.1),
]

const judge = Judge { limits, lookahead: 150 }

fn check_run(edit rng: Rng, take plant: Plant, is_disturbed: Bool) {
  var request: List<F64> = [0.0, 0.0]
  var governor = Governor.new(plant.model(), limits, request)
  for _ in 0..25 {
    if rng.chance(0.5) { request = draw(edit rng, 2, 4.0) }
    if is_disturbed and rng.chance(0.15) { plant.disturbance = draw(edit rng, 1, 0.7)[0] }

    decision = governor.step(request, plant.measure())
    judge.check_rules(plant, request, decision, governor.margins())
    expect is_disturbed or decision.is_safe()
    plant.apply(decision.command)
  }
}

test "every decision follows the rules" (seed: u32, is_disturbed: Bool) {
  var rng = random.new(seed)
  plant = random_plant(edit rng)
  check_run(edit rng, plant, is_disturbed)
}

// Makes an output end up where it began, whatever the command, but for the share that's `kept`.
fn wash_out(edit plant: Plant, output: Size, kept: F64 = 0.0) {
  for input, unit in [[1.0, 0.0], [0.0, 1.0]] {
    var stepped = copy plant
    for _ in 0..2 * judge.lookahead { stepped.apply(unit) }
    plant.d[output][input] -= (1.0 - kept) * stepped.measure()[output]
  }
}

fn check_washed_out(seed: u32) {
  var rng = random.new(seed)
  var plant = random_plant(edit rng)
  wash_out(edit plant, rng.below(2))
  check_run(edit rng, plant, is_disturbed: true)
}

test "the rules hold for an output that commands only move for a while" (seed: u32) {
  check_washed_out(seed)
}

test "the rules hold for an output that only swings, far inward and a little outward" {
  check_washed_out(3290359772)
}

// Limits on both sides of an output, whose min_margins may take any shares of the band.
fn random_band(edit rng: Rng, output: Size) -> List<Limit> {
  (top, floor) = (2.0 * rng.float(), -2.0 * rng.float())
  (taken, share) = (0.99 * (top - floor) * rng.float(), rng.float())
  [
    Limit.at_most("top {output}", output, top, min_margin: taken * share),
    Limit.at_least("floor {output}", output, floor, min_margin: taken * (1.0 - share)),
  ]
}

test "the rules hold in bands with wide and unequal margins" (seed: u32) {
  var rng = random.new(seed)
  var plant = random_plant(edit rng)
  banded = Judge { ..judge, limits: random_band(edit rng, 0) + random_band(edit rng, 1) }
  var governor = Governor.new(plant.model(), banded.limits, plant.command)
  for _ in 0..16 {
    if rng.chance(0.15) { plant.disturbance = draw(edit rng, 1, 0.7)[0] }
    request = draw(edit rng, 2, 4.0)
    decision = governor.step(request, plant.measure())
    banded.check_rules(plant, request, decision, governor.margins())
    plant.apply(decision.command)
  }
}

// The plant starts disturbed, often into a breach, and requests ease that by anything from a sliver
// to many times its depth.
fn check_recoveries(seed: u32) {
  var rng = random.new(seed)
  var plant = random_plant(edit rng), disturbances = List<F64>()
  for output in 0..2 { wash_out(edit plant, output, kept: 0.001.pow(rng.float())) }
  plant.disturbance = draw(edit rng, 1, 3.0)[0]
  band = random_band(edit rng, rng.below(2))
  banded = Judge { ..judge, limits: if rng.chance(0.5) { band } else { [band[rng.below(2)]] } }
  var governor = Governor.new(plant.model(), banded.limits, plant.command)
  for _ in 0..12 {
    if rng.chance(0.15) { plant.disturbance += draw(edit rng, 1, 0.3)[0] }
    disturbances.push(plant.disturbance)
    request = draw(edit rng, 2, 100.0.pow(rng.float()))
    decision = governor.step(request, plant.measure())
    banded.check_rules(plant, request, decision, governor.margins())
    banded.check_recovery(plant, request, decision, governor.margins(), disturbances.last_items(4))
    plant.apply(decision.command)
  }
}

test "a recovery goes as far as it may, and no further" (seed: u32) { check_recoveries(seed) }

// What the model and the sensors said of each output, at a sample that was governed.
data Reading { modeled: List<F64>, measured: List<F64> }

// `samples` has an entry for every accepted sample so far, which is none if it was bypassed.
fn due_margin(limit: Limit, samples: [Reading?], window: Size, factor: F64) -> F64 {
  now = samples.size - 1
  output = limit.output
  var worst = 0.0
  for made in max(now - window, 0)..=now {
    then = samples[made] else continue
    for checked in made..=now {
      since = samples[checked] else continue
      predicted = then.measured[output] + (since.modeled[output] - then.modeled[output])
      worst = max(worst, (since.measured[output] - predicted).abs())
    }
  }

  limit.min_margin + factor * worst
}

type Call = step | bypass | refused_step | refused_bypass

// Streaks of calls fall on both sides of a window's length, and windows on both sides of a
// glitch's.
type Length = Int where 1 <= it <= 7
type Streaks = List<(Call, Length)> where it.size <= 12

test "a miss counts for its whole window and no longer, whoever chose the commands" (
  seed: u32,
  window: Length,
  streaks: Streaks,
) {
  var rng = random.new(seed)
  var plant = random_plant(edit rng), samples = List<Reading?>()
  margin_factor = 1.0 + rng.float()
  var governor =
    Governor.new(plant.model(), limits, plant.command, Options { margin_factor, window })
  for call in streaks.flat_map(((kind, length)) => List.filled(length, kind)) {
    request = draw(edit rng, 2, 1.0)
    match call {
      :step => {
        modeled = Plant { ..plant, disturbance: 0.0 }.measure()
        plant.disturbance = draw(edit rng, 1, 0.3)[0]
        decision = governor.step(request, plant.measure())
        samples.push(Reading { modeled, measured: plant.measure() })
        due = limits.map(limit => due_margin(limit, samples, window, margin_factor))
        judge.check_rules(plant, request, decision, due)
        plant.apply(decision.command)
      }
      :bypass => {
        governor.bypass(request)
        samples.push(none)
        plant.apply(request)
      }
      :refused_step => expect governor.step(request, [F64.nan(), 0.0]) fails :not_finite(_)
      :refused_bypass => expect governor.bypass([0.0]) fails :wrong_size(_)
    }

    for i, margin in governor.margins() {
      expect margin.is_near(due_margin(limits[i], samples, window, margin_factor), slack)
    }
  }
}
