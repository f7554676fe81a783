// What's put down to floating-point rounding, and what that excuses.
//
// An output's Scale gives its rounding. A Precision sets that beside one limit, and says how much
// of a breach is excused, which pushes are noise, and how far short a trimmed move stops. The
// functions at the end do the same for misses and moves.

import ./limit as bounds { Limit }
import ./specs/limit_spec { crosses_none, is_enforceable }
import ./specs/rounding_spec { is_negligible }

// This fraction of a number's size may be rounding.
const rounding_fraction = 1e-9

// No more than this fraction of a limit's size is excused, however large its output gets.
const max_excused_fraction = 1e-6

// A push is noise if it's no more than this fraction of the rounding.
const noise_fraction = 1e-3

// Shifting a forecast may round away a push that's this fraction of the shift.
const swamped_fraction = 1e-12

pub type Rounding = F64 where it.is_finite() and it >= 0.0

// How much of a value may be rounding.
pub fn rounding_of(value: F64) -> F64 { rounding_fraction * value.abs() }

// The sizes that set one output's rounding, apart from its offset.
pub data Scale {
  // The model's terms, which count even where they cancel.
  terms: F64,
  // How large those have lately been.
  recent_terms: F64,
  // The model's largest drift, which counts since a command can cancel it.
  peak_drift: F64,
  // The rounding that came with a carried offset.
  inherited: Rounding = 0.0,
}

// How much of a prediction at this offset, or of the offset itself, may be rounding.
pub fn Scale.rounding(self, offset: F64) -> Rounding {
  finite_rounding_of(max(offset.abs() + @terms, @peak_drift)) + @inherited
}

// How much rounding may be left over from when the output was larger. This is a reason to keep away
// from a limit, and never an excuse, since it can be far more than is really left.
pub fn Scale.residue(self) -> Rounding { finite_rounding_of(@recent_terms) }

// A size that overflowed excuses nothing.
fn finite_rounding_of(size: F64) -> Rounding {
  if size.is_finite() { rounding_of(size) + F64.smallest_normal() } else { 0.0 }
}

// An offset that was only rounding when it was read is still rounding once the output has shrunk.
pub fn inherited_rounding(offset: F64, when_read: Rounding) -> Rounding {
  if offset.abs() <= when_read { offset.abs() } else { 0.0 }
}

// How closely an output can be judged against one of its limits.
pub data Precision {
  of_output: Rounding,
  residue: Rounding,
  // The distance to the limit on the output's other side, or infinity.
  band_width: F64,
} where band_width >= 0.0

pub fn Precision.new(scale: Scale, offset: F64, band_width: F64) -> Precision {
  Precision { of_output: scale.rounding(offset), residue: scale.residue(), band_width }
}

// A limit of 0 has no size of its own, so it goes by the distance to the one opposite.
fn max_excused(limit: Limit, band_width: F64) -> F64 {
  max_excused_fraction * if limit.size() > 0.0 { limit.size() } else { band_width }
}

// How much of an excess may be rounding.
pub fn Precision.rounding(self, limit: Limit) -> F64 {
  @of_output + rounding_fraction * limit.size()
}

// How much of a breach is excused, by a step or by advice. Rounding that's large beside the limit
// could hide a real one.
pub fn Precision.tolerance(self, limit: Limit) -> F64 {
  min(@rounding(limit), max_excused(limit, @band_width))
}

// How far short of its ceiling a trimmed move stops.
pub fn Precision.shortfall(self, limit: Limit) -> F64 {
  @rounding(limit) + min(@residue, max_excused(limit, @band_width))
}

// A move that cancels in an output, such as a shift between two valves, seldom does so exactly. So
// a push no larger than this is excused, if it leaves the excess under the ceiling.
pub data Noise { push: F64, ceiling: F64 }

// `kept_margin` is the margin that holding would keep. It's 0 if that would keep just the limit,
// and none if it wouldn't.
pub fn Precision.noise(
  self,
  limit: Limit,
  previous: [F64],
  command: [F64],
  kept_margin: F64?,
) -> Noise {
  // Neither will do alone: the tolerance grows with a wild reading, and the residue with a spike.
  push = noise_fraction * min(@tolerance(limit), @residue + rounding_fraction * limit.size())

  // Such pushes could add up, so they stop well short of making the status any worse.
  ceiling = if kept_margin is some(margin) {
    @tolerance(limit) / 2.0 - margin
  } else {
    F64.infinity()
  }

  // A tiny move has a tiny push without anything having canceled.
  Noise { push: if is_tiny_move(previous, command) { 0.0 } else { push }, ceiling }
}

pub fn Noise.excuses(self, push: F64, excess: F64) -> Bool { push <= @push and excess <= @ceiling }

// Whether a move changes no input by more than rounding.
pub fn is_tiny_move(previous: [F64], command: [F64]) -> Bool {
  require previous.size == command.size

  claim result == rounding_spec.is_tiny_move(previous, command)

  for input, level in previous {
    if (command[input] - level).abs() > rounding_of(level) { return false }
  }

  true
}

// The most of a reading's offset that may be excused in a miss, which has to satisfy every limit on
// its output.
pub fn max_excused_miss(output: Size, limits: [Limit]) -> F64 {
  proved require every limit in limits { is_enforceable(limit) and crosses_none(limit, limits) }

  claim result >= 0.0 and is_negligible(result, output, limits)

  var least = F64.infinity()
  for at, limit in limits {
    invariant least >= 0.0 and is_negligible(least, output, limits[..at])

    if limit.output == output {
      least = min(least, max_excused(limit, bounds.band_width(limit, limits)))
    }
  }

  least
}

// A wild reading shifts a forecast by as much as its miss, and rounds away all the rest of it. So
// the miss has to err on the large side, or a harmful request could seem to fit exactly.
pub fn padded(miss: F64) -> F64 { miss * (1.0 + rounding_fraction) }

// A wild reading also rounds away pushes as large as this, so they mustn't seem to fit.
pub fn swamped_by(shift: F64) -> F64 { swamped_fraction * shift.abs() }
