// Terms for the claims about limit.stet.

import ../limit { Limit }

// How far a value is past a limit. It's negative inside the limit.
pub spec fn past(limit: Limit, value: F64) -> F64 {
  match limit.side {
    :upper => value - limit.bound
    :lower => limit.bound - value
  }
}

// Whether a value is no further past a limit than the allowance. A negative allowance is a margin.
pub spec fn is_within(limit: Limit, value: F64, allowance: F64) -> Bool {
  value.is_finite() and past(limit, value) <= allowance
}

// The same distance, where a prediction that overflowed is past every limit.
pub spec fn excess_of(limit: Limit, value: F64) -> F64 {
  if value.is_finite() { past(limit, value) } else { F64.infinity() }
}

pub spec fn size_of(limit: Limit) -> F64 { max(limit.bound.abs(), limit.min_margin) }

pub spec fn are_enforceable(limits: [Limit], outputs: Int) -> Bool {
  every limit in limits {
    is_enforceable(limit) and limit.output < outputs and crosses_none(limit, limits)
  }
}

pub spec fn is_enforceable(limit: Limit) -> Bool {
  limit.bound.is_finite() and limit.min_margin.is_finite() and limit.min_margin >= 0.0
}

pub spec fn crosses_none(limit: Limit, others: [Limit]) -> Bool {
  every other in others {
    if other.output == limit.output and other.side != limit.side { past(limit, other.bound) <= 0.0 }
  }
}
