// Judges the commands that could be sent at this sample, against one limit and its margin.

import ./limit { Limit }
import ./misses { LastReadings }
import ./predictor { Forecast }
import ./rounding { Noise, Precision }
import ./specs/limit_spec { is_within, size_of }
import ./specs/outlook_spec { allows, excess_at, holds_within, is_clear, push_at }
import ./specs/rounding_spec { tolerance }

pub data Outlook {
  limit: Limit,
  forecast: Forecast,
  margin: F64,
  last_readings: LastReadings,
  precision: Precision,
  // How much the min_margins leave free between this limit and the one opposite, or infinity.
  free_width: F64,
}
  where limit.bound.is_finite()
    and limit.min_margin.is_finite()
    and 0.0 <= limit.min_margin <= margin
    and free_width >= 0.0

// How far past the bound the output is at each coming sample, if `command` is held.
pub fn Outlook.excesses(self, command: [F64]) -> List<F64> {
  claim result.size == @forecast.drift.size
  claim every sample, excess in result { identical(excess, excess_at(self, command, sample)) }

  @forecast.under(command).map(value => @limit.excess(value))
}

pub fn Outlook.settled_excess(self, path: [F64]) -> F64 {
  @limit.excess(path.last() else panic("a forecast is never empty"))
}

pub fn Outlook.settles_clear(self, command: [F64]) -> Bool {
  @settled_excess(@forecast.under(command)) <= @tolerance() - @margin
}

// How much a move adds to each excess.
pub fn Outlook.pushes(self, previous: [F64], command: [F64]) -> List<F64> {
  claim result.size == @forecast.drift.size
  claim every sample, push in result { identical(push, push_at(self, previous, command, sample)) }

  @forecast.effect(previous, command).map(change => @limit.outward(change))
}

fn Outlook.stays_under(self, path: [F64], ceiling: F64) -> Bool {
  claim if ceiling < F64.infinity() {
    result == every value in path { is_within(@limit, value, ceiling) }
  }

  path.all(value => @limit.excess(value) <= ceiling)
}

// Whether a command is predicted to stay inside the limit by the whole margin.
pub fn Outlook.is_clear(self, command: [F64]) -> Bool {
  claim result == is_clear(self, command)

  @stays_under(@forecast.under(command), -@margin)
}

// These two are about holding still. A process may rest right on a limit or a margin, so they
// excuse what is only rounding.
pub fn Outlook.breaks_limit(self, previous: [F64]) -> Bool {
  claim result == not holds_within(self, previous, tolerance(self))

  not @stays_under(@forecast.holding(previous), @tolerance())
}

pub fn Outlook.breaks_margin(self, previous: [F64]) -> Bool {
  claim result == not holds_within(self, previous, tolerance(self) - @margin)

  not @stays_under(@forecast.holding(previous), @tolerance() - @margin)
}

// Whether a move keeps each excess under the ceiling, or else no worse than holding leaves it.
// Without that second case, a breach that no command can reach in time would block every move,
// including the one that ends it.
pub fn Outlook.allows(self, previous: [F64], command: [F64], ceiling: F64) -> Bool {
  claim result == allows(self, previous, command, ceiling)

  pushes = @pushes(previous, command)
  noise = @noise(previous, command)
  for sample, excess in @excesses(command) {
    if not is_harmless(excess, pushes[sample], ceiling, noise) { return false }
  }

  true
}

pub fn is_harmless(excess: F64, push: F64, ceiling: F64, noise: Noise) -> Bool {
  excess <= ceiling or (excess.is_finite() and (push <= 0.0 or noise.excuses(push, excess)))
}

pub fn Outlook.noise(self, previous: [F64], command: [F64]) -> Noise {
  require previous.size == command.size

  claim identical(result.push, rounding_spec.noise_push(self, previous, command))
  claim identical(result.ceiling, rounding_spec.noise_ceiling(self, previous))

  @precision.noise(@limit, previous, command, @kept_margin(previous))
}

// The margin that holding would keep: all of it, 0 for just the limit, or none.
fn Outlook.kept_margin(self, previous: [F64]) -> F64? {
  if not @breaks_margin(previous) { return @margin }
  if @breaks_limit(previous) { none } else { 0.0 }
}

// How much of a breach is excused.
pub fn Outlook.tolerance(self) -> F64 {
  claim identical(result, tolerance(self)) and result.is_finite() and result >= 0.0
  claim if size_of(@limit) > 0.0 { result <= 1e-6 * size_of(@limit) }

  spec size = size_of(@limit)
  prove size.is_finite() and size >= 0.0
  prove if size > 0.0 {
    (1e-6 * size).is_finite()
  } else {
    1e-9 * size == 0.0 and rounding_spec.rounding(self) == @precision.of_output
  }

  @precision.tolerance(@limit)
}
