// Terms for the claims about signal.stet.

import ../misses { Misses }

pub spec fn is_valid(values: [F64], size: Int) -> Bool {
  values.size == size and every value in values { value.is_finite() }
}

// Whether each output whose reading is missing has had one before.
pub spec fn can_carry(measured: [F64], misses: [Misses]) -> Bool {
  measured.size == misses.size and every output, value in measured {
    if value.is_nan() { not misses[output].all_readings.is_empty() }
  }
}
