// With the option on, the model carries an output whose reading is missing.

import governor { Fallback, FallbackError, Governor, Limit, Options, SignalError }
import ./helpers/answers { are_near, brief }
import ./helpers/fixtures { bare_top, carrying, missing, off, one_zone, top, top2, two_zones }
import ./helpers/plants { drum, run }

// It has governed a sample for each reading, with a request of 4.
fn after_reading(readings: [F64], options: Options = carrying) -> Governor {
  var governor = one_zone(4.0, top, options)
  for reading in readings { expect governor.step([4.0], [reading]).command == [4.0] }
  governor
}

test "an output is predicted from the offset of its latest reading, on either side" {
  (limit, sign) = each((top, 1.0), (Limit.at_least("top", 0, -10.0, min_margin: 1.0), -1.0))
  var governor = one_zone(4.0 * sign, limit, carrying)
  _ = governor.step([4.0 * sign], [6.0 * sign])
  decision = governor.step([11.0 * sign], [missing])
  expect are_near(decision.command, [7.0 * sign]) and decision.fraction.is_near(3.0 / 7.0, 1e-6)
  expect decision.is_safe()
  expect decision.limited_by is some(breach)
    and breach.limit == limit
    and breach.predicted.is_near(13.0 * sign, 1e-6)
    and breach.margin == 1.0
}

test "a safe request passes without a reading" {
  decision = after_reading([6.0]).step([6.5], [missing])
  expect decision.command == [6.5] and decision.limited_by is none and decision.is_safe()
}

test "a carried output moves with the model, and that isn't a miss" {
  var governor = one_zone(4.0, top, carrying)
  for (request, reading, sent) in [
    (6.0, 6.0, 6.0),
    (6.0, missing, 6.0),
    (11.0, missing, 7.0),
    (11.0, 8.25, 7.0),
  ] {
    decision = governor.step([request], [reading])
    expect are_near(decision.command, [sent]) and decision.is_safe() and governor.margins() == [1.0]
  }
}

test "a reading that comes back at another offset is a miss, however long it was gone" {
  var governor = after_reading([6.0] + List.filled(each(2, 200), missing))
  expect are_near(governor.step([11.0], [7.0]).command, [4.5])
  expect are_near(governor.margins(), [2.5])
}

test "a miss before the last four readings lasts just its window while readings are missing" {
  var governor = after_reading([6.0, 7.0, 7.0, 7.0, 7.0], Options { ..carrying, window: 6 })
  for margin in [2.5, 2.5, 1.0] {
    _ = governor.step([4.0], [missing])
    expect are_near(governor.margins(), [margin])
  }
}

test "a glitch just before a dropout keeps its margin wide until the sensor is back" {
  var governor = after_reading([4.0, -21.0])
  for _ in 0..each(0, 100) { governor.bypass([4.0]) }
  for _ in 0..200 {
    decision = governor.step([30.0], [missing])
    expect decision.command == [4.0] and decision.status is :marginal(_)
    expect are_near(governor.margins(), [38.5])
  }

  for _ in 0..50 { expect governor.step([30.0], [4.0]).command == [4.0] }
  expect are_near(governor.step([30.0], [4.0]).command, [9.0]) and governor.margins() == [1.0]
}

test "a jump that four readings have confirmed keeps no margin wide in a dropout" {
  (count, sent, margin) = each((4, 7.0, 1.0), (3, 4.0, 4.0))
  var governor = after_reading([4.0] + List.filled(count, 6.0) + List.filled(100, missing))
  decision = governor.step([11.0], [missing])
  expect are_near(decision.command, [sent]) and are_near(governor.margins(), [margin])
  expect decision.is_safe()
}

test "a dropout makes no margin wider than it was at the latest reading" {
  var governor = after_reading([4.0])
  for _ in 0..100 { governor.bypass([4.0]) }
  _ = governor.step([4.0], [6.0])
  decision = governor.step([11.0], [missing])
  expect are_near(decision.command, [7.0]) and decision.is_safe() and governor.margins() == [1.0]
}

test "each zone keeps its own offset and margin" {
  (request, sent, limit) = each(([11.0, 4.0], [6.5, 4.0], top), ([4.0, 11.0], [4.0, 7.0], top2))
  var governor = two_zones([4.0, 4.0], carrying)
  if each(false, true) {
    expect governor.step([4.0, 4.0], [4.0, missing]) fails :never_read(1)
    expect governor.step([4.0, 4.0], [missing, 6.0]) fails :never_read(0)
    expect governor.step([4.0, 4.0], [missing, F64.infinity()]) fails :not_finite(:measurement)
  }

  _ = governor.step([4.0, 4.0], [4.0, 6.0])
  decision = governor.step(request, [5.0, missing])
  expect are_near(governor.margins(), [2.5, 1.0])
  expect are_near(decision.command, sent) and decision.limited_by?.limit == limit
}

test "a carried output sets the status" {
  var governor = one_zone(8.0, top, carrying)
  _ = governor.step([8.0], [12.0])
  decision = governor.step([11.0], [missing])
  expect decision.command == [8.0]
  expect decision.status is :unsafe(breach)
    and breach.limit == top
    and breach.predicted.is_near(12.0, 1e-6)
  expect after_reading([9.5]).step([4.0], [missing]).status is :marginal(_)
}

test "an offset outlasts a long override" {
  var governor = after_reading([6.0])
  for _ in 0..100 { governor.bypass([5.0]) }
  decision = governor.step([11.0], [missing])
  expect are_near(decision.command, [7.0]) and decision.is_safe()
}

test "the first output that has never been read is named" {
  var governor = one_zone(4.0, top, carrying)
  if each(false, true) { governor.bypass([4.0]) }
  expect governor.step([4.0], [missing]) fails :never_read(0)
  expect two_zones([4.0, 4.0], carrying).step([4.0, 4.0], [missing, missing]) fails :never_read(0)
  expect "{SignalError.never_read(1)}"
    == "output 1's reading is missing, and no step has taken one yet"
}

test "a bad signal is refused ahead of an output that has never been read" {
  var governor = each(one_zone(4.0, top, carrying), after_reading([6.0]))
  expect governor.step([4.0], [each(1.0, -1.0) * F64.infinity()]) fails :not_finite(:measurement)
  expect governor.step([F64.nan()], [missing]) fails :not_finite(:request)
  expect governor.step([4.0, 4.0], [missing]) fails :wrong_size(:request)
  expect governor.step([4.0], [missing, missing]) fails :wrong_size(:measurement)
  expect governor.bypass([F64.nan()]) fails :not_finite(:command)
}

test "a missing reading is refused by default" {
  expect after_reading([6.0], Options {}).step([4.0], [missing]) fails :not_finite(:measurement)
}

test "advice goes by the carried offset" {
  var governor = one_zone(8.0, top, carrying)
  _ = governor.step([8.0], [12.0])
  advice = governor.advise([11.0], [missing], [off])
  expect brief(advice) == "full [5] by off for top"
  expect advice is :full(retreat) and retreat.breach.settles_at.is_near(12.0, 1e-6)
}

test "a reading that only advice has seen isn't carried" {
  var governor = one_zone(4.0, top, carrying)
  if each(false, true) { _ = governor.advise([4.0], [6.0], [off]) }
  expect governor.advise([4.0], [missing], [off]) fails :never_read(0)
  expect governor.step([4.0], [missing]) fails :never_read(0)
}

test "advice refuses a bad signal or fallback ahead of an output that has never been read" {
  governor = each(one_zone(4.0, top, carrying), after_reading([6.0]))
  faulty = each(Fallback("bad", [F64.nan()]), Fallback("bad", [0.0, 0.0]))
  expect governor.advise([4.0], [missing], [off, faulty]) fails FallbackError(_)
  expect governor.advise([F64.nan()], [missing], [off]) fails SignalError.not_finite(:request)
  expect governor.advise([4.0], [F64.infinity()], [faulty]) fails SignalError.not_finite(
    :measurement
  )
  expect after_reading([6.0], Options {})
    .advise([4.0], [missing], [off]) fails SignalError.not_finite(:measurement)
}

test "missing readings don't get a glitch backed off, or put off a real jump's fourth reading" {
  gap = List.filled(each(1, 3, 100), missing)
  var governor = after_reading([4.0] + gap + [12.0] + gap + [12.0, 12.0])
  for _ in gap {
    expect governor.advise([4.0], [missing], [off]) is :not_needed
    expect governor.step([4.0], [missing]).status is :unsafe(_)
  }

  expect brief(governor.advise([4.0], [12.0], [off])) == "full [1] by off for top"
  _ = governor.step([4.0], [12.0])
  expect brief(governor.advise([4.0], [missing], [off])) == "full [1] by off for top"
}

test "without readings, a recovery has a jump's room only if real ones confirmed it" {
  var plant = drum()
  var governor = Governor.new(plant.model(), [bare_top], [0.0], carrying)
  _ = run(edit governor, edit plant, 20.0, 300)
  held = governor.command()[0]

  plant.disturbance = 1.0
  readings = each(1..=4)
  _ = run(edit governor, edit plant, held, readings)

  // If the jump was a glitch, the output is right at its limit, and may only leave it slowly.
  plant.disturbance = 0.0
  for _ in 0..100 {
    plant.apply(governor.step([-50.0], [missing]).command)
    if readings < 4 { expect plant.measure()[0] <= 10.0 }
  }

  expect (governor.command() == [-50.0]) == (readings == 4)
}
