// The commands on the straight line between two others.

import ./specs/blend_spec { is_part_way, lies_between }

pub fn blend(from: [F64], to: [F64], fraction: F64) -> List<F64> {
  require from.size == to.size

  claim lies_between(from, result, to)
  claim is_part_way(from, result, to, fraction)

  List.filled_by(to.size, i => part_way(from[i], to[i], fraction))
}

// This form can't overflow as `to - from` can, but rounding may leave it just outside its ends.
fn part_way(from: F64, to: F64, fraction: F64) -> F64 {
  ((1.0 - fraction) * from + fraction * to).max_ignoring_nan(min(from, to))
    .min_ignoring_nan(max(from, to))
}
