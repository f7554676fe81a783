// Terms and rules for the claims about leeway.stet. First come the bounds that rule 9 puts on a
// recovery, which share no formula with the code. From `due_leeway` on, the code's arithmetic is
// restated exactly, so that rule 4 can say that a move takes all of its room.

import ../leeway { Leeway, Mode }
import ../misses { spread }
import ../outlook { Outlook }
import ./limit_spec { excess_of }
import ./outlook_spec { allows_at, excess_at, push_at, stays_in_breach }
import ./predictor_spec { held }
import ./rounding_spec { shortfall, tolerance }

// The excess that's as much worse than holding would leave for good as the request's is better.
pub spec fn break_even(outlook: Outlook, previous: [F64], request: [F64]) -> F64 {
  last = outlook.forecast.drift.size - 1
  settled = excess_of(outlook.limit, held(outlook.forecast, previous, last))
  settled + (settled - excess_at(outlook, request, last))
}

// The most room that a reading may give a recovery. It's the distance from where holding would
// leave the output at that offset to the limit or its min_margin, whichever is nearer.
pub spec fn room_bound(outlook: Outlook, settled: F64, offset: F64) -> F64 {
  shift = offset - outlook.forecast.offset
  steady = settled + if outlook.limit.side is :upper { shift } else { -shift }
  min(steady.abs(), (steady + outlook.limit.min_margin).abs())
}

// The excess that's that much worse than holding would leave for good.
pub spec fn ceiling_bound(outlook: Outlook, previous: [F64], offset: F64) -> F64 {
  last = outlook.forecast.drift.size - 1
  settled = excess_of(outlook.limit, held(outlook.forecast, previous, last))
  settled + room_bound(outlook, settled, offset)
}

// The excess that's halfway between an output's limits, once each is drawn in by its min_margin.
pub spec fn where_margins_met(outlook: Outlook) -> F64 {
  -outlook.limit.min_margin - outlook.free_width / 2.0
}

// Rule 9, for the ceiling that a move is held to.
pub spec fn bounds_recovery(
  outlook: Outlook,
  previous: [F64],
  request: [F64],
  ceiling: F64,
) -> Bool {
  identical(ceiling, -outlook.margin)
    or ceiling <= where_margins_met(outlook)
    or (stays_in_breach(outlook, previous)
      and ceiling <= break_even(outlook, previous, request)
      and every reading in outlook.last_readings {
        ceiling <= ceiling_bound(outlook, previous, reading.offset)
      })
}

// A move is held to the margin, unless it's a recovery.
pub spec fn due_leeway(outlook: Outlook, previous: [F64], request: [F64], mode: Mode) -> Leeway {
  last = outlook.forecast.drift.size - 1
  settled = excess_of(outlook.limit, held(outlook.forecast, previous, last))
  asked = excess_at(outlook, request, last)
  is_retreat = asked < settled and eases(outlook, previous, request)
  ceiling = if mode is :normal {
    -outlook.margin
  } else {
    recovery_ceiling(outlook, settled, asked, is_retreat)
  }

  usual = ceiling - shortfall(outlook)
  halfway = (settled + ceiling) / 2.0
  Leeway {
    ceiling,
    target: if is_retreat and settled < ceiling { max(usual, halfway) } else { usual },
  }
}

// Whether a move's lasting retreat is over a billionth of its swing, in either direction.
pub spec fn eases(outlook: Outlook, previous: [F64], request: [F64]) -> Bool {
  size = outlook.forecast.drift.size
  every sample in 0..size {
    1e-9 * push_at(outlook, previous, request, sample).abs()
      < -push_at(outlook, previous, request, size - 1)
  }
}

// The readings' spread is taken as given here. It has its own claims, in misses.stet.
spec fn recovery_ceiling(outlook: Outlook, settled: F64, asked: F64, is_retreat: Bool) -> F64 {
  disagreement = spread(outlook.last_readings) * (1.0 + 1e-9)
  middle = -outlook.limit.min_margin - (outlook.free_width / 2.0 + disagreement)
  to_middle = higher(-outlook.margin, middle)
  if not (is_retreat and settled > -outlook.margin) { return to_middle }
  doubled = if settled > tolerance(outlook) {
    2.0 * settled
  } else {
    min(2.0 * settled + outlook.margin, 0.0)
  }

  trusted = min(doubled, settled + least_room(outlook, settled, outlook.last_readings.size))
  higher(to_middle, min(trusted, settled + (settled - asked)))
}

// The least room that any of the first `count` of the last readings gives.
pub spec fn least_room(outlook: Outlook, settled: F64, count: Int) -> F64 {
  if not (1 <= count <= outlook.last_readings.size) { return F64.infinity() }
  reading = outlook.last_readings[count - 1]
  min(least_room(outlook, settled, count - 1), reading_room(outlook, settled, reading.offset))
}

// The room that one reading gives, short of rounding.
pub spec fn reading_room(outlook: Outlook, settled: F64, offset: F64) -> F64 {
  change = offset - outlook.forecast.offset
  shift = if outlook.limit.side is :upper { change } else { -change }
  excess = settled + shift
  to_margin = (excess + outlook.limit.min_margin).abs()
  room = if excess > tolerance(outlook) { excess } else { min(to_margin, -excess) }
  room - 1e-12 * shift.abs()
}

spec fn higher(first: F64, second: F64) -> F64 {
  if second > first { second } else { first }
}

// The fraction of the change that brings the output to the target at one sample.
pub spec fn share_at(
  outlook: Outlook,
  previous: [F64],
  request: [F64],
  target: F64,
  sample: Int,
) -> F64 {
  (target - excess_at(outlook, previous, sample)) / push_at(outlook, previous, request, sample)
}

// Whether a fraction stays within the target wherever the request would do harm. Holding always
// does.
pub spec fn fits(
  outlook: Outlook,
  previous: [F64],
  request: [F64],
  leeway: Leeway,
  fraction: F64,
) -> Bool {
  fraction == 0.0 or every sample in 0..outlook.forecast.drift.size {
    allows_at(outlook, previous, request, leeway.ceiling, sample)
      or fraction <= share_at(outlook, previous, request, leeway.target, sample)
  }
}

// Whether a fraction takes up all of the room, at some sample where the request would do harm.
pub spec fn fills(
  outlook: Outlook,
  previous: [F64],
  request: [F64],
  leeway: Leeway,
  fraction: F64,
) -> Bool {
  any sample in 0..outlook.forecast.drift.size {
    not allows_at(outlook, previous, request, leeway.ceiling, sample)
      and (fraction == 1.0
        or not (fraction < share_at(outlook, previous, request, leeway.target, sample)))
  }
}
