// A limit on an output, and the band that it makes with the one opposite.

import ./specs/limit_spec { are_enforceable, crosses_none, is_enforceable, past }

pub type Side = upper | lower

pub data Limit {
  name: Text,
  // The output's row in the model's matrix c, counting from 0.
  output: Size,
  side: Side,
  bound: F64,
  // Room to leave even if no prediction has missed, in the output's units.
  min_margin: F64 = 0.0,
}

pub fn Limit.at_most(name: Str, output: Size, bound: F64, min_margin: F64 = 0.0) -> Limit {
  Limit { name, output, side: :upper, bound, min_margin }
}

pub fn Limit.at_least(name: Str, output: Size, bound: F64, min_margin: F64 = 0.0) -> Limit {
  Limit { name, output, side: :lower, bound, min_margin }
}

// How far a value is past the bound. It's negative inside the limit. A prediction that overflowed
// says nothing about the process, so it counts as past every bound.
internal fn Limit.excess(self, value: F64) -> F64 {
  claim identical(result, if value.is_finite() { past(self, value) } else { F64.infinity() })

  if not value.is_finite() { return F64.infinity() }
  if @side is :upper { value - @bound } else { @bound - value }
}

// Measures a change in the output in the direction that this limit guards against.
internal fn Limit.outward(self, change: F64) -> F64 {
  match @side {
    :upper => change
    :lower => -change
  }
}

// Each case holds the limit's name.
pub type LimitError = no_such_output(Text) | bad_bound(Text) | bad_margin(Text) | no_room(Text)

pub LimitError is Shown {
  fn text(self) -> Text {
    match self {
      :no_such_output(name) => "limit '{name}' is on an output that the model doesn't have"
      :bad_bound(name) => "limit '{name}' needs a finite bound"
      :bad_margin(name) => "limit '{name}' needs a finite min_margin of 0 or more"
      :no_room(name) =>
        "no value keeps both limit '{name}' and the one opposite, with their margins"
    }
  }
}

pub fn check_limits(limits: [Limit], outputs: Size) fails LimitError {
  claim if succeeds { are_enforceable(limits, outputs) }

  for at, limit in limits {
    invariant every done in limits[..at] { is_enforceable(done) and done.output < outputs }

    if limit.output >= outputs { fail :no_such_output(limit.name) }
    if not limit.bound.is_finite() { fail :bad_bound(limit.name) }
    if not (limit.min_margin.is_finite() and limit.min_margin >= 0.0) {
      fail :bad_margin(limit.name)
    }
  }

  for limit in limits {
    for other_at, other in limits {
      invariant crosses_none(limit, limits[..other_at])

      if limit.is_opposite(other)
          and -limit.excess(other.bound) < limit.min_margin + other.min_margin {
        fail :no_room(limit.name)
      }
    }
  }
}

// The distance to the nearest limit on the other side of the same output, or infinity.
pub fn band_width(limit: Limit, limits: [Limit]) -> F64 {
  claim if crosses_none(limit, limits) and every other in limits { is_enforceable(other) } {
    result >= 0.0
  }

  widths = limits.filter(other => limit.is_opposite(other)).map(other => -limit.excess(other.bound))
  widths.min() else F64.infinity()
}

// How much of that band the min_margins at its ends leave free, or infinity.
pub fn free_width(limit: Limit, limits: [Limit]) -> F64 {
  claim if is_enforceable(limit) and every other in limits { is_enforceable(other) } {
    result >= 0.0
  }

  // Margins that just fill a band may round to a little more than it.
  widths = limits
    .filter(other => limit.is_opposite(other))
    .map(other => max(-limit.excess(other.bound) - limit.min_margin - other.min_margin, 0.0))
  widths.min() else F64.infinity()
}

// How large the limit is, in its output's units.
internal fn Limit.size(self) -> F64 { max(@bound.abs(), @min_margin) }

fn Limit.is_opposite(self, other: Limit) -> Bool { @output == other.output and @side != other.side }
