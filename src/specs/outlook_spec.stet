// Terms for the claims about outlook.stet. They call none of the code that they judge.

import ../outlook { Outlook }
import ./limit_spec { excess_of, is_within }
import ./predictor_spec { added, held, predicted }
import ./rounding_spec { noise_ceiling, noise_push }

pub spec fn excess_at(outlook: Outlook, command: [F64], sample: Int) -> F64 {
  excess_of(outlook.limit, predicted(outlook.forecast, command, sample))
}

// How far a move takes the output toward the limit, or further past it.
pub spec fn push_at(outlook: Outlook, previous: [F64], command: [F64], sample: Int) -> F64 {
  change = added(outlook.forecast, previous, command, sample)
  if outlook.limit.side is :upper { change } else { -change }
}

// Whether a command is predicted to stay inside a limit by its whole margin, at every sample.
pub spec fn is_clear(outlook: Outlook, command: [F64]) -> Bool {
  every sample in 0..outlook.forecast.drift.size {
    is_within(outlook.limit, predicted(outlook.forecast, command, sample), -outlook.margin)
  }
}

// Whether holding still is predicted to stay within the allowance, at every sample.
pub spec fn holds_within(outlook: Outlook, previous: [F64], allowance: F64) -> Bool {
  every sample in 0..outlook.forecast.drift.size {
    is_within(outlook.limit, held(outlook.forecast, previous, sample), allowance)
  }
}

// Whether holding still would leave the output in the margin, or past the limit, for good.
pub spec fn stays_in_breach(outlook: Outlook, previous: [F64]) -> Bool {
  settled = held(outlook.forecast, previous, outlook.forecast.drift.size - 1)
  not is_within(outlook.limit, settled, -outlook.margin)
}

// Whether a move leaves the output under the ceiling at a sample, or else no worse than holding
// does, apart from noise.
pub spec fn allows_at(
  outlook: Outlook,
  previous: [F64],
  command: [F64],
  ceiling: F64,
  sample: Int,
) -> Bool {
  excess = excess_at(outlook, command, sample)
  push = push_at(outlook, previous, command, sample)
  is_noise =
    push <= noise_push(outlook, previous, command) and excess <= noise_ceiling(outlook, previous)
  excess <= ceiling or (excess.is_finite() and (push <= 0.0 or is_noise))
}

pub spec fn allows(outlook: Outlook, previous: [F64], command: [F64], ceiling: F64) -> Bool {
  every sample in 0..outlook.forecast.drift.size {
    allows_at(outlook, previous, command, ceiling, sample)
  }
}
