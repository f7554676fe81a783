// Terms and rules for the claims about predictor.stet.

import ../misses { Misses }
import ../predictor { Forecast }

// The output at a coming sample, if `command` is held: its drift, plus each input's step response.
pub spec fn predicted(forecast: Forecast, command: [F64], sample: Int) -> F64 {
  level = command.last() else return forecast.drift.get(sample) else 0.0
  input = command.size - 1
  plus_response(predicted(forecast, command[..input], sample), forecast, input, level, sample)
}

// The same for the command that the process already has, which starts from the measurement.
pub spec fn held(forecast: Forecast, previous: [F64], sample: Int) -> F64 {
  if sample == 0 { forecast.measured } else { predicted(forecast, previous, sample) }
}

// What a change of command adds to the output at a coming sample.
pub spec fn added(forecast: Forecast, from: [F64], to: [F64], sample: Int) -> F64 {
  level = to.last() else return 0.0
  input = to.size - 1
  change = level - (from.get(input) else 0.0)
  plus_response(added(forecast, from, to[..input], sample), forecast, input, change, sample)
}

spec fn plus_response(total: F64, forecast: Forecast, input: Int, step: F64, sample: Int) -> F64 {
  if step == 0.0 { return total }
  response = forecast.step_responses.get(input) else return total
  total + step * (response.get(sample) else 0.0)
}

// Rule 13. A forecast starts from its own output's reading. If that's missing, it starts from the
// model's value, shifted by the offset of the latest real reading.
pub spec fn starts_from(forecast: Forecast, reading: F64, modeled: F64, misses: Misses) -> Bool {
  if reading.is_nan() {
    latest = misses.all_readings.last() else return false
    forecast.is_carried
      and identical(forecast.offset, latest.offset)
      and identical(forecast.measured, modeled + latest.offset)
  } else {
    not forecast.is_carried
      and identical(forecast.offset, reading - modeled)
      and identical(forecast.measured, reading)
  }
}
