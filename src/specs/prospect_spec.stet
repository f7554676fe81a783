// Terms and rules for the claims about prospect.stet.

import ../limit { Limit }
import ../misses { LastReadings }
import ../predictor { Forecast }
import ../prospect { Prospect }
import ./limit_spec { excess_of, size_of }

// Where an output ends up, if a command is held for good.
pub spec fn settled(offset: F64, gains: [F64], command: [F64]) -> F64 {
  level = command.last() else return offset
  input = command.size - 1
  settled(offset, gains, command[..input]) + level * (gains.get(input) else 0.0)
}

// What a change of command adds to that.
pub spec fn lasting_effect(gains: [F64], from: [F64], to: [F64]) -> F64 {
  level = to.last() else return 0.0
  input = to.size - 1
  change = level - (from.get(input) else 0.0)
  lasting_effect(gains, from, to[..input]) + change * (gains.get(input) else 0.0)
}

pub spec fn lasting_excess(prospect: Prospect, offset: F64, command: [F64]) -> F64 {
  excess_of(prospect.limit, settled(offset, prospect.gains, command))
}

pub spec fn leaves_breach(prospect: Prospect, command: [F64]) -> Bool {
  lasting_excess(prospect, prospect.offset, command) + prospect.limit.min_margin
    > prospect.tolerance
}

pub spec fn leaves_none(prospects: [Prospect], command: [F64]) -> Bool {
  every prospect in prospects { not leaves_breach(prospect, command) }
}

pub spec fn lasting_push(prospect: Prospect, from: [F64], to: [F64]) -> F64 {
  effect = lasting_effect(prospect.gains, from, to)
  if prospect.limit.side is :upper { effect } else { -effect }
}

// Whether a prospect is of this limit and this forecast's gains, and excuses no more than a
// millionth.
pub spec fn is_fair(prospect: Prospect, limit: Limit, forecast: Forecast) -> Bool {
  identical(prospect.limit, limit)
    and prospect.gains.size == forecast.step_responses.size
    and (every input, gain in prospect.gains {
      forecast.step_responses[input].last() is some(last) and identical(gain, last)
    })
    and prospect.tolerance >= 0.0
    and if size_of(limit) > 0.0 { prospect.tolerance <= 1e-6 * size_of(limit) }
}

// Whether a prospect goes by the kindest of its output's last readings.
pub spec fn is_kindest(prospect: Prospect, readings: LastReadings, previous: [F64]) -> Bool {
  least = lasting_excess(prospect, prospect.offset, previous)
  (any reading in readings { identical(prospect.offset, reading.offset) })
    and every reading in readings { least <= lasting_excess(prospect, reading.offset, previous) }
}

// By any one of those readings, holding would keep the limit and its min_margin.
pub spec fn has_good_reading(prospect: Prospect, readings: LastReadings, previous: [F64]) -> Bool {
  any reading in readings {
    lasting_excess(prospect, reading.offset, previous) <= -prospect.limit.min_margin
  }
}

// One such reading is enough, however wild the others are.
pub spec fn trusts_a_good_reading(
  prospect: Prospect,
  readings: LastReadings,
  previous: [F64],
) -> Bool {
  if has_good_reading(prospect, readings, previous) { not leaves_breach(prospect, previous) }
}

pub proof fn the_kindest_is_good(prospect: Prospect, readings: LastReadings, previous: [F64]) {
  require prospect.limit.min_margin.is_finite() and prospect.tolerance >= 0.0
  require is_kindest(prospect, readings, previous)

  claim trusts_a_good_reading(prospect, readings, previous)

  prove if has_good_reading(prospect, readings, previous) {
    lasting_excess(prospect, prospect.offset, previous) <= -prospect.limit.min_margin
  }
}
