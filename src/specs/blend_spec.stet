// Terms and rules for the claims about blend.stet.

// Rule 2. Each input lies between its two ends, provided that those are finite.
pub spec fn lies_between(from: [F64], command: [F64], to: [F64]) -> Bool {
  command.size == from.size and command.size == to.size and every i, level in command {
    if from[i].is_finite() and to[i].is_finite() {
      from[i] <= level <= to[i] or to[i] <= level <= from[i]
    }
  }
}

// One input's command, a fraction of the way between two ends.
pub spec fn part_way(from: F64, to: F64, fraction: F64) -> F64 {
  ((1.0 - fraction) * from + fraction * to).max_ignoring_nan(min(from, to))
    .min_ignoring_nan(max(from, to))
}

// That's on the straight line, to within rounding. The prover needs a range for this.
pub proof fn part_way_is_linear(from: F64, to: F64, fraction: F64) {
  require from.abs() <= 1e6, to.abs() <= 1e6, 0.0 <= fraction <= 1.0

  claim (part_way(from, to, fraction) - (from + fraction * (to - from))).abs() <= 1e-7

  line = from + fraction * (to - from)
  mixed = (1.0 - fraction) * from + fraction * to
  prove (mixed - line).abs() <= 1e-8
  prove if from <= to { from - line <= 1e-8 and line - to <= 1e-8 }
  prove if from >= to { to - line <= 1e-8 and line - from <= 1e-8 }
}

pub spec fn is_part_way(from: [F64], command: [F64], to: [F64], fraction: F64) -> Bool {
  from.size == command.size == to.size
    and every i, level in command { identical(level, part_way(from[i], to[i], fraction)) }
}
