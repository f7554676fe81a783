// Checks the commands, requests and measurements that a caller passes in.

import ./misses { Misses }
import ./specs/signal_spec { can_carry }

pub type Signal = command | request | measurement

pub type SignalError =
  | wrong_size(Signal)
  | not_finite(Signal)
  // This output's reading is missing, and no step has taken one yet. Outputs count from 0.
  | never_read(Size)

pub SignalError is Shown {
  fn text(self) -> Text {
    match self {
      :wrong_size(:measurement) => "a measurement needs one value for each of the model's outputs"
      :wrong_size(signal) => "a {signal.name} needs one value for each of the model's inputs"
      :not_finite(signal) => "the {signal.name} has a value that isn't finite"
      :never_read(output) => "output {output}'s reading is missing, and no step has taken one yet"
    }
  }
}

pub fn check_signal(signal: Signal, values: [F64], size: Size) fails SignalError {
  if values.size != size { fail :wrong_size(signal) }
  if not values.all(value => value.is_finite()) { fail :not_finite(signal) }
}

pub fn check_measurement(measured: [F64], outputs: Size, allows_missing: Bool) fails SignalError {
  if measured.size != outputs { fail :wrong_size(:measurement) }
  if not measured.all(value => value.is_finite() or (allows_missing and value.is_nan())) {
    fail :not_finite(:measurement)
  }
}

// A missing reading needs an earlier one to carry. This is apart from `check_measurement` because
// every other fault is reported first, including a fallback's, so call it last.
pub fn check_missing_readings(measured: [F64], misses: [Misses]) fails SignalError {
  require measured.size == misses.size

  claim succeeds == can_carry(measured, misses)

  for output, value in measured {
    if value.is_nan() and misses[output].latest() is none { fail :never_read(output) }
  }
}
