// What one limit has to say about the commands that could be sent at this sample.

import ./limit { Breach, Limit }
import ./predictor { Forecast, rounding_fraction }

pub data Outlook { limit: Limit, margin: F64, forecast: Forecast }

// How far past the bound the output is at each coming sample, if `command` is held.
pub fn Outlook.excesses(self, command: [F64]) -> List<F64> {
  @forecast.under(command).map(value => @limit.excess(value))
}

// How much a move adds to each excess.
fn Outlook.pushes(self, previous: [F64], command: [F64]) -> List<F64> {
  @forecast.effect(previous, command).map(change => @limit.outward(change))
}

pub fn Outlook.stays_under(self, command: [F64], ceiling: F64) -> Bool {
  @excesses(command).all(excess => excess <= ceiling)
}

// Whether a command is predicted to stay inside the limit by the whole margin.
pub fn Outlook.is_clear(self, command: [F64]) -> Bool { @stays_under(command, -@margin) }

// Whether a move keeps each excess under the ceiling, or else no worse than holding leaves it.
// Without that second case, a breach that no command can reach in time would block every move,
// including the one that ends it.
pub fn Outlook.allows(self, previous: [F64], command: [F64], ceiling: F64) -> Bool {
  pushes = @pushes(previous, command)
  for sample, excess in @excesses(command) {
    if not is_harmless(excess, pushes[sample], ceiling) { return false }
  }

  true
}

fn is_harmless(excess: F64, push: F64, ceiling: F64) -> Bool {
  excess <= ceiling or (push <= 0.0 and excess.is_finite())
}

// The largest fraction of the requested change that `allows` accepts. Where the request would pass
// the ceiling, the fraction stops `clearance` short of it.
pub fn Outlook.largest_fraction(
  self,
  previous: [F64],
  request: [F64],
  ceiling: F64,
  clearance: F64,
) -> F64 {
  held = @excesses(previous)
  pushes = @pushes(previous, request)
  var fraction = 1.0
  for sample, asked in @excesses(request) {
    if is_harmless(asked, pushes[sample], ceiling) { continue }

    // The model is linear, so the excess at each sample is linear in the fraction.
    room = ceiling - clearance - held[sample]
    share = room / pushes[sample]
    if not (share > 0.0) { return 0.0 }
    if share < fraction { fraction = share }
  }

  fraction
}

// How much of an excess may be rounding.
pub fn Outlook.rounding(self) -> F64 {
  @forecast.rounding + rounding_fraction * (@limit.bound.abs() + @limit.min_margin)
}

pub fn Outlook.worst_point(self, command: [F64]) -> Breach {
  path = @forecast.under(command)
  worst = path.find_max_by(value => @limit.excess(value)) else panic("a forecast is never empty")
  Breach { limit: @limit, margin: @margin, predicted: path[worst], samples_ahead: worst }
}
