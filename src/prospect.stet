// Where a command would leave one limit's output, if it were held for good. Unlike an Outlook, this
// ignores passing overshoots, margins that misses have widened, and readings that may be a glitch.

import ./limit { LastingBreach, Limit, max_rounding }
import ./predictor { Forecast, rounding_fraction }

pub data Prospect {
  limit: Limit,
  // What a unit of each input adds to the output for good.
  gains: List<F64>,
  offset: F64,
  // How much of a breach is put down to rounding.
  tolerance: F64,
}

// Goes by the forecast's offset or one of the earlier ones, whichever is kindest to the limit.
pub fn Prospect.new(
  limit: Limit,
  band_width: F64,
  forecast: Forecast,
  earlier_offsets: [F64],
  previous: [F64],
) -> Prospect {
  gains = forecast.step_responses.map(response => response[response.size - 1])
  var offset = forecast.offset
  for earlier in earlier_offsets {
    if limit.excess(settle(earlier, gains, previous))
        < limit.excess(settle(offset, gains, previous)) {
      offset = earlier
    }
  }

  rounding = forecast.rounding_with(offset) + rounding_fraction * limit.size()
  Prospect { limit, gains, offset, tolerance: min(rounding, max_rounding(limit, band_width)) }
}

// This adds in the same order as a forecast does, so that the two agree to the bit.
fn settle(offset: F64, gains: [F64], command: [F64]) -> F64 {
  require gains.size == command.size

  var value = offset
  for input, level in command { value += level * gains[input] }
  value
}

// How far past the limit's min_margin the output would settle. It's negative if it's clear of it.
pub fn Prospect.depth(self, command: [F64]) -> F64 {
  @limit.excess(settle(@offset, @gains, command)) + @limit.min_margin
}

pub fn Prospect.is_breached(self, command: [F64]) -> Bool { @depth(command) > @tolerance }

pub fn Prospect.report(self, previous: [F64]) -> LastingBreach {
  LastingBreach { limit: @limit, settles_at: settle(@offset, @gains, previous) }
}
