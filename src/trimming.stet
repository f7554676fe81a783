// What it means to send the largest fraction of a change, for the claims of rule 4.

import ./leeway { Leeway, Mode }
import ./misses { spread }
import ./outlook { Outlook }
import ./terms { excess_at, excess_of, excused, held, push_at, size_of, spares, spares_at }

// How far short of its ceiling a trimmed move stops, as NOTES.md gives it.
pub spec fn due_shortfall(outlook: Outlook) -> F64 {
  size = size_of(outlook.limit)
  most = 1e-6 * if size > 0.0 { size } else { outlook.precision.band_width }
  outlook.precision.of_output + 1e-9 * size + min(outlook.precision.residue, most)
}

// A move is held to the margin, unless it's a recovery.
pub spec fn due_leeway(outlook: Outlook, previous: [F64], request: [F64], mode: Mode) -> Leeway {
  last = outlook.forecast.drift.size - 1
  settled = excess_of(outlook.limit, held(outlook.forecast, previous, last))
  asked = excess_at(outlook, request, last)
  is_retreat = asked < settled and eases(outlook, previous, request)
  ceiling = if mode is :normal {
    -outlook.margin
  } else {
    recovery_ceiling(outlook, settled, asked, is_retreat)
  }

  usual = ceiling - due_shortfall(outlook)
  halfway = (settled + ceiling) / 2.0
  Leeway {
    ceiling,
    target: if is_retreat and settled < ceiling { max(usual, halfway) } else { usual },
  }
}

// Whether a move's lasting retreat is over a billionth of its swing, in either direction.
pub spec fn eases(outlook: Outlook, previous: [F64], request: [F64]) -> Bool {
  size = outlook.forecast.drift.size
  every sample in 0..size {
    1e-9 * push_at(outlook, previous, request, sample).abs()
      < -push_at(outlook, previous, request, size - 1)
  }
}

spec fn recovery_ceiling(outlook: Outlook, settled: F64, asked: F64, is_retreat: Bool) -> F64 {
  disagreement = spread(outlook.last_readings) * (1.0 + 1e-9)
  middle = -outlook.limit.min_margin - (outlook.free_width / 2.0 + disagreement)
  to_middle = higher(-outlook.margin, middle)
  if not (is_retreat and settled > -outlook.margin) { return to_middle }
  doubled = if settled > excused(outlook) {
    2.0 * settled
  } else {
    min(2.0 * settled + outlook.margin, 0.0)
  }

  trusted = min(doubled, settled + least_room(outlook, settled, outlook.last_readings.size))
  higher(to_middle, min(trusted, settled + (settled - asked)))
}

// The least room that any of the first `count` of the last readings gives.
pub spec fn least_room(outlook: Outlook, settled: F64, count: Int) -> F64 {
  if not (1 <= count <= outlook.last_readings.size) { return F64.infinity() }
  reading = outlook.last_readings[count - 1]
  min(least_room(outlook, settled, count - 1), due_room(outlook, settled, reading.offset))
}

// The room that one reading gives, short of rounding.
pub spec fn due_room(outlook: Outlook, settled: F64, offset: F64) -> F64 {
  change = offset - outlook.forecast.offset
  shift = if outlook.limit.side is :upper { change } else { -change }
  excess = settled + shift
  to_margin = (excess + outlook.limit.min_margin).abs()
  room = if excess > excused(outlook) { excess } else { min(to_margin, -excess) }
  room - 1e-12 * shift.abs()
}

spec fn higher(first: F64, second: F64) -> F64 {
  if second > first { second } else { first }
}

// The fraction of the change that brings the output to the target at one sample.
pub spec fn share_at(
  outlook: Outlook,
  previous: [F64],
  request: [F64],
  target: F64,
  sample: Int,
) -> F64 {
  (target - excess_at(outlook, previous, sample)) / push_at(outlook, previous, request, sample)
}

// Whether a fraction stays within the target wherever the request would do harm. Holding always
// does.
pub spec fn fits(
  outlook: Outlook,
  previous: [F64],
  request: [F64],
  leeway: Leeway,
  fraction: F64,
) -> Bool {
  fraction == 0.0 or every sample in 0..outlook.forecast.drift.size {
    spares_at(outlook, previous, request, leeway.ceiling, sample)
      or fraction <= share_at(outlook, previous, request, leeway.target, sample)
  }
}

// Whether a fraction takes up all of the room, at some sample where the request would do harm.
pub spec fn fills(
  outlook: Outlook,
  previous: [F64],
  request: [F64],
  leeway: Leeway,
  fraction: F64,
) -> Bool {
  any sample in 0..outlook.forecast.drift.size {
    not spares_at(outlook, previous, request, leeway.ceiling, sample)
      and (fraction == 1.0
        or not (fraction < share_at(outlook, previous, request, leeway.target, sample)))
  }
}

// One input's command, a fraction of the way between two ends.
pub spec fn part_way(from: F64, to: F64, fraction: F64) -> F64 {
  ((1.0 - fraction) * from + fraction * to).max_ignoring_nan(min(from, to))
    .min_ignoring_nan(max(from, to))
}

// That's on the straight line, to within rounding. The prover needs a range for this.
pub proof fn part_way_is_linear(from: F64, to: F64, fraction: F64) {
  require from.abs() <= 1e6, to.abs() <= 1e6, 0.0 <= fraction <= 1.0

  claim (part_way(from, to, fraction) - (from + fraction * (to - from))).abs() <= 1e-7

  line = from + fraction * (to - from)
  mixed = (1.0 - fraction) * from + fraction * to
  prove (mixed - line).abs() <= 1e-8
  prove if from <= to { from - line <= 1e-8 and line - to <= 1e-8 }
  prove if from >= to { to - line <= 1e-8 and line - from <= 1e-8 }
}

pub spec fn is_part_way(from: [F64], command: [F64], to: [F64], fraction: F64) -> Bool {
  from.size == command.size == to.size
    and every i, level in command { identical(level, part_way(from[i], to[i], fraction)) }
}

// Whether `share` is the most that every limit allows, and `tightest` allows no more.
pub spec fn is_largest(
  outlooks: [Outlook],
  tightest: Outlook,
  previous: [F64],
  request: [F64],
  mode: Mode,
  share: F64,
) -> Bool {
  0.0 <= share <= 1.0
    and fills(tightest, previous, request, due_leeway(tightest, previous, request, mode), share)
    and every outlook in outlooks {
      fits(outlook, previous, request, due_leeway(outlook, previous, request, mode), share)
    }
}

// Whether the command for that share would do harm after all, which only rounding can bring about.
pub spec fn misfires(
  outlooks: [Outlook],
  previous: [F64],
  request: [F64],
  mode: Mode,
  share: F64,
) -> Bool {
  any command: List<F64> {
    is_part_way(previous, command, request, share) and any outlook in outlooks {
      not spares(outlook, previous, command, due_leeway(outlook, previous, request, mode).ceiling)
    }
  }
}

// Whether a fraction is the largest share, or else is less because that share misfires.
pub spec fn is_due(
  outlooks: [Outlook],
  tightest: Outlook,
  previous: [F64],
  request: [F64],
  mode: Mode,
  fraction: F64,
) -> Bool {
  is_largest(outlooks, tightest, previous, request, mode, fraction) or any share: F64 {
    is_largest(outlooks, tightest, previous, request, mode, share)
      and misfires(outlooks, previous, request, mode, share)
      and fraction <= share
  }
}
