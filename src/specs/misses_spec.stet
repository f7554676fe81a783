// The rules about margins and missing readings, for the claims about misses.stet. The terms that
// its type's own claims use are beside that type.

import ../limit { Limit }
import ../misses { Misses, is_miss }
import ../predictor { Forecast }
import ./rounding_spec { is_negligible }

// Rule 6. A margin has room for every miss in the window, on top of the limit's own min_margin.
pub spec fn covers_misses(margin: F64, limit: Limit, misses: Misses) -> Bool {
  limit.min_margin <= margin and every high in misses.all_predictions {
    every low in misses.all_predictions {
      if misses.is_recent(high) and misses.is_recent(low) and is_miss(high, low) {
        limit.min_margin + (high.offset - low.offset) <= margin
      }
    }
  }
}

// Rule 6 again. While a sensor is out, its margin has room for any jump among its last four
// readings that was a miss at the latest of them.
pub spec fn covers_jumps(margin: F64, limit: Limit, misses: Misses) -> Bool {
  every high in misses.last_readings {
    every low in misses.last_readings {
      if misses.is_out()
          and misses.was_recent(high)
          and misses.was_recent(low)
          and is_miss(high, low) {
        limit.min_margin + (high.offset - low.offset) <= margin
      }
    }
  }
}

// Rule 6 again. Only a miss that's still in the window widens a margin, or else such a jump.
pub spec fn forgets_misses(margin: F64, limit: Limit, misses: Misses, factor: F64) -> Bool {
  if misses.jump is some(jump) and margin == limit.min_margin + factor * (jump * (1.0 + 1e-9)) {
    return misses.is_out() and misses.is_within_jumps(jump)
  }

  margin == limit.min_margin or any high in misses.all_predictions {
    any low in misses.all_predictions {
      misses.is_recent(high)
        and misses.is_recent(low)
        and margin == limit.min_margin + factor * ((high.offset - low.offset) * (1.0 + 1e-9))
    }
  }
}

// Rule 13. A step ages an output's misses by a sample, and adds the offset of that output's own
// forecast. A carried offset repeats the latest reading, and isn't counted as another.
spec fn records(
  forecast: Forecast,
  before: Misses,
  after: Misses,
  output: Int,
  limits: [Limit],
) -> Bool {
  added = after.all_predictions.last() else return false
  added.sample == after.now
    and identical(added.offset, forecast.offset)
    and if forecast.is_carried {
      before.leads_to(after, [added], [])
        and before.all_readings.last() is some(latest)
        and added.rounding == latest.rounding
    } else {
      before.leads_to(after, [added], [added])
        and added.rounding <= forecast.rounding()
        and is_negligible(added.rounding, output, limits)
    }
}

pub spec fn records_each(
  forecasts: [Forecast],
  before: [Misses],
  after: [Misses],
  limits: [Limit],
) -> Bool {
  forecasts.size == before.size == after.size and every output, misses in after {
    records(forecasts[output], before[output], misses, output, limits)
  }
}

// Whether each forecast that lacks a reading has the offset of its output's latest one.
pub spec fn carries_the_latest(forecasts: [Forecast], misses: [Misses]) -> Bool {
  forecasts.size == misses.size and every output, forecast in forecasts {
    if forecast.is_carried {
      misses[output].all_readings.last() is some(latest)
        and identical(forecast.offset, latest.offset)
    }
  }
}
