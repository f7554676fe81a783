// The terms that the claims are written in. They call none of the code that they judge.

import ./limit { Limit }
import ./outlook { Outlook }
import ./predictor { Forecast }

// How far a value is past a limit. It's negative inside the limit.
pub spec fn past(limit: Limit, value: F64) -> F64 {
  match limit.side {
    :upper => value - limit.bound
    :lower => limit.bound - value
  }
}

// Whether a value is no further past a limit than the allowance. A negative allowance is a margin.
pub spec fn is_within(limit: Limit, value: F64, allowance: F64) -> Bool {
  value.is_finite() and past(limit, value) <= allowance
}

// The same distance, where a prediction that overflowed is past every limit.
pub spec fn excess_of(limit: Limit, value: F64) -> F64 {
  if value.is_finite() { past(limit, value) } else { F64.infinity() }
}

pub spec fn size_of(limit: Limit) -> F64 { max(limit.bound.abs(), limit.min_margin) }

// The output at a coming sample, if `command` is held: its drift, plus each input's step response.
pub spec fn predicted(forecast: Forecast, command: [F64], sample: Int) -> F64 {
  level = command.last() else return forecast.drift.get(sample) else 0.0
  input = command.size - 1
  plus_response(predicted(forecast, command[..input], sample), forecast, input, level, sample)
}

// The same for the command that the process already has, which starts from the measurement.
pub spec fn held(forecast: Forecast, previous: [F64], sample: Int) -> F64 {
  if sample == 0 { forecast.measured } else { predicted(forecast, previous, sample) }
}

// What a change of command adds to the output at a coming sample.
pub spec fn added(forecast: Forecast, from: [F64], to: [F64], sample: Int) -> F64 {
  level = to.last() else return 0.0
  input = to.size - 1
  change = level - (from.get(input) else 0.0)
  plus_response(added(forecast, from, to[..input], sample), forecast, input, change, sample)
}

spec fn plus_response(total: F64, forecast: Forecast, input: Int, step: F64, sample: Int) -> F64 {
  if step == 0.0 { return total }
  response = forecast.step_responses.get(input) else return total
  total + step * (response.get(sample) else 0.0)
}

// Whether a command is predicted to stay inside a limit by its whole margin, at every sample.
pub spec fn clears(outlook: Outlook, command: [F64]) -> Bool {
  every sample in 0..outlook.forecast.drift.size {
    is_within(outlook.limit, predicted(outlook.forecast, command, sample), -outlook.margin)
  }
}

// Whether holding still is predicted to stay within the allowance, at every sample.
pub spec fn holds_within(outlook: Outlook, previous: [F64], allowance: F64) -> Bool {
  every sample in 0..outlook.forecast.drift.size {
    is_within(outlook.limit, held(outlook.forecast, previous, sample), allowance)
  }
}

// Whether holding still would leave the output in the margin, or past the limit, for good.
pub spec fn stays_in_breach(outlook: Outlook, previous: [F64]) -> Bool {
  settled = held(outlook.forecast, previous, outlook.forecast.drift.size - 1)
  not is_within(outlook.limit, settled, -outlook.margin)
}

pub spec fn excess_at(outlook: Outlook, command: [F64], sample: Int) -> F64 {
  excess_of(outlook.limit, predicted(outlook.forecast, command, sample))
}

// The excess that's as much worse than holding would leave for good as the request's is better.
pub spec fn break_even(outlook: Outlook, previous: [F64], request: [F64]) -> F64 {
  last = outlook.forecast.drift.size - 1
  settled = excess_of(outlook.limit, held(outlook.forecast, previous, last))
  settled + (settled - excess_at(outlook, request, last))
}

// The room that a recovery would have at a steady offset. It's the distance from where holding
// would then leave the output to the limit or its min_margin, whichever is nearer.
pub spec fn steady_room(outlook: Outlook, settled: F64, offset: F64) -> F64 {
  shift = offset - outlook.forecast.offset
  steady = settled + if outlook.limit.side is :upper { shift } else { -shift }
  min(steady.abs(), (steady + outlook.limit.min_margin).abs())
}

// The excess that's that much worse than holding would leave for good.
pub spec fn steady_ceiling(outlook: Outlook, previous: [F64], offset: F64) -> F64 {
  last = outlook.forecast.drift.size - 1
  settled = excess_of(outlook.limit, held(outlook.forecast, previous, last))
  settled + steady_room(outlook, settled, offset)
}

// The excess that's halfway between an output's limits, once each is drawn in by its min_margin.
pub spec fn where_margins_met(outlook: Outlook) -> F64 {
  -outlook.limit.min_margin - outlook.free_width / 2.0
}

// How far a move takes the output toward the limit, or further past it.
pub spec fn push_at(outlook: Outlook, previous: [F64], command: [F64], sample: Int) -> F64 {
  change = added(outlook.forecast, previous, command, sample)
  if outlook.limit.side is :upper { change } else { -change }
}

// Whether a move leaves the output under the ceiling at a sample, or else no worse than holding
// does, apart from noise.
pub spec fn spares_at(
  outlook: Outlook,
  previous: [F64],
  command: [F64],
  ceiling: F64,
  sample: Int,
) -> Bool {
  excess = excess_at(outlook, command, sample)
  push = push_at(outlook, previous, command, sample)
  is_noise =
    push <= noise_push(outlook, previous, command) and excess <= noise_ceiling(outlook, previous)
  excess <= ceiling or (excess.is_finite() and (push <= 0.0 or is_noise))
}

// The largest push that's noise, which is at most a thousandth of what's excused in a breach.
pub spec fn noise_push(outlook: Outlook, previous: [F64], command: [F64]) -> F64 {
  if is_tiny_move(previous, command) { return 0.0 }
  1e-3 * min(excused(outlook), outlook.precision.residue + 1e-9 * size_of(outlook.limit))
}

pub spec fn is_tiny_move(previous: [F64], command: [F64]) -> Bool {
  previous.size == command.size
    and every input, level in previous { not ((command[input] - level).abs() > 1e-9 * level.abs()) }
}

// Noise may use only half of what's excused, at a margin or a limit that holding would keep.
pub spec fn noise_ceiling(outlook: Outlook, previous: [F64]) -> F64 {
  excuse = excused(outlook)
  if holds_within(outlook, previous, excuse - outlook.margin) {
    return excuse / 2.0 - outlook.margin
  }

  if holds_within(outlook, previous, excuse) { excuse / 2.0 } else { F64.infinity() }
}

pub spec fn spares(outlook: Outlook, previous: [F64], command: [F64], ceiling: F64) -> Bool {
  every sample in 0..outlook.forecast.drift.size {
    spares_at(outlook, previous, command, ceiling, sample)
  }
}

// How much of a prediction may be rounding.
pub spec fn rounding(outlook: Outlook) -> F64 {
  outlook.precision.of_output + 1e-9 * size_of(outlook.limit)
}

// How much of a breach is put down to rounding, as NOTES.md gives it.
pub spec fn excused(outlook: Outlook) -> F64 {
  size = size_of(outlook.limit)
  min(rounding(outlook), 1e-6 * if size > 0.0 { size } else { outlook.precision.band_width })
}
