// Terms for the claims about rounding.stet. The numbers are written out as NOTES.md gives them, so
// that a slip in one of the code's constants breaks a proof.

import ../limit { Limit }
import ../outlook { Outlook }
import ./limit_spec { is_within, size_of }
import ./outlook_spec { holds_within }

// How much of a prediction may be rounding.
pub spec fn rounding(outlook: Outlook) -> F64 {
  outlook.precision.of_output + 1e-9 * size_of(outlook.limit)
}

// How much of a breach is put down to rounding.
pub spec fn tolerance(outlook: Outlook) -> F64 {
  size = size_of(outlook.limit)
  min(rounding(outlook), 1e-6 * if size > 0.0 { size } else { outlook.precision.band_width })
}

// How far short of its ceiling a trimmed move stops.
pub spec fn shortfall(outlook: Outlook) -> F64 {
  size = size_of(outlook.limit)
  most = 1e-6 * if size > 0.0 { size } else { outlook.precision.band_width }
  outlook.precision.of_output + 1e-9 * size + min(outlook.precision.residue, most)
}

// The largest push that's noise, which is at most a thousandth of what's excused in a breach.
pub spec fn noise_push(outlook: Outlook, previous: [F64], command: [F64]) -> F64 {
  if is_tiny_move(previous, command) { return 0.0 }
  1e-3 * min(tolerance(outlook), outlook.precision.residue + 1e-9 * size_of(outlook.limit))
}

// Noise may use only half of what's excused, at a margin or a limit that holding would keep.
pub spec fn noise_ceiling(outlook: Outlook, previous: [F64]) -> F64 {
  excuse = tolerance(outlook)
  if holds_within(outlook, previous, excuse - outlook.margin) {
    return excuse / 2.0 - outlook.margin
  }

  if holds_within(outlook, previous, excuse) { excuse / 2.0 } else { F64.infinity() }
}

pub spec fn is_tiny_move(previous: [F64], command: [F64]) -> Bool {
  previous.size == command.size
    and every input, level in previous { not ((command[input] - level).abs() > 1e-9 * level.abs()) }
}

// Whatever rounding is taken to be, it never excuses more than a millionth of a limit's size.
pub spec fn is_nearly_kept(limit: Limit, value: F64) -> Bool {
  if size_of(limit) > 0.0 { is_within(limit, value, 1e-6 * size_of(limit)) }
}

// Whether an amount is within a millionth of every limit on an output, apart from those of size 0.
pub spec fn is_negligible(amount: F64, output: Int, limits: [Limit]) -> Bool {
  every limit in limits {
    if limit.output == output and size_of(limit) > 0.0 { amount <= 1e-6 * size_of(limit) }
  }
}
