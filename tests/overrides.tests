// Time goes on during a manual override, so misses grow old, though nothing is measured.

import governor { Decision, Governor, Limit, Options }
import ./helpers/fixtures { bare_top }
import ./helpers/plants { Plant, lag, run }

// Its window is 5, and it has governed a sample for each measurement, with a request of 0.
fn after_measuring(measurements: [F64]) -> Governor {
  var governor = Governor.new(lag().model(), [bare_top], [0.0], Options { window: 5 })
  for measured in measurements { expect governor.step([0.0], [measured]).is_safe() }
  governor
}

fn override(edit governor: Governor, samples: Size) {
  for _ in 0..samples { governor.bypass([0.0]) }
}

fn expect_passed(edit governor: Governor, measured: F64) {
  expect governor.step([7.0], [measured])
    == Decision { command: [7.0], fraction: 1.0, limited_by: none, status: :safe }
  expect governor.margins() == [0.0]
}

fn expect_trimmed(edit governor: Governor, measured: F64, margin: F64, sent: F64) {
  decision = governor.step([7.0], [measured])
  expect governor.margins()[0].is_near(margin, 1e-6) and decision.command[0].is_near(sent, 1e-6)
  expect decision.limited_by?.limit == bare_top and decision.is_safe()
}

test "a miss from before a long override doesn't trim a request" {
  var governor = after_measuring([0.0, 2.0])
  override(edit governor, each(4, 1000))
  expect_passed(edit governor, 2.0)
}

test "a miss from before a short override still trims a request" {
  var governor = after_measuring([0.0, 2.0])
  override(edit governor, 3)
  expect_trimmed(edit governor, 2.0, margin: 3.0, sent: 5.0)
}

test "a prediction is checked across an override only if it's still in the window" {
  var governor = after_measuring([0.0])
  override(edit governor, 4)
  var later = copy governor
  expect_trimmed(edit governor, 2.0, margin: 3.0, sent: 5.0)

  override(edit later, 1)
  expect_passed(edit later, 2.0)
}

test "a margin narrows during an override" {
  var governor = after_measuring([0.0, 2.0])
  for margin in [3.0, 3.0, 3.0, 3.0, 0.0] {
    governor.bypass([0.0])
    expect governor.margins()[0].is_near(margin, 1e-6)
  }
}

test "a refused bypass makes no miss older" {
  var governor = after_measuring([0.0, 2.0])
  for _ in 0..10 {
    expect governor.bypass([F64.nan()]) fails :not_finite(:command)
  }

  expect_trimmed(edit governor, 2.0, margin: 3.0, sent: 5.0)
}

test "after a long override, only new misses count" {
  var governor = after_measuring([0.0, 2.0])
  override(edit governor, 1000)
  expect governor.step([0.0], [2.0]).is_safe()
  expect_trimmed(edit governor, 3.0, margin: 1.5, sent: 5.5)
}

test "an oven's open door is forgotten after an hour by hand" {
  pole = (-1.0 / 60.7).exp()
  var oven = Plant { a: [[pole]], b: [[1.0 - pole]], c: [[1.0]], state: [100.0], command: [100.0] }
  expect governor.default_window(oven.model()) == 419

  var governed = Governor.new(oven.model(), [Limit.at_most("too hot", 0, 150.0)], [100.0])
  for door in [0.0, -25.0, 0.0] {
    oven.disturbance = door
    _ = run(edit governed, edit oven, 100.0, 10)
  }

  expect governed.margins()[0].is_near(37.5, 1e-5)
  for _ in 0..3600 {
    governed.bypass([120.0])
    oven.apply([120.0])
  }

  expect run(edit governed, edit oven, 140.0, 1).decisions[0].command == [140.0]
  expect governed.margins() == [0.0]
}

test "holding for three samples after a long override exposes a glitch, as the README advises" {
  var governor = after_measuring([0.0])
  override(edit governor, 1000)
  (start, length) = (each(0..=3), each(1..=3))
  readings = List.filled_by(4, sample => if start <= sample < start + length { -25.0 } else { 0.0 })
  for reading in readings[..3] { _ = governor.step(governor.command(), [reading]) }
  expect governor.step([50.0], [readings[3]]).command == [0.0]
}
