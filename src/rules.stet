// The rules about a decision, numbered as in NOTES.md, which `decide` and `Governor.step` claim.

import ./breach { Breach }
import ./decision { Decision, Status }
import ./limit { Limit }
import ./misses { Misses, is_miss }
import ./outlook { Outlook }
import ./predictor { Forecast }
import ./rounding { is_negligible }
import ./terms {
  break_even, clears, excess_of, excused, held, holds_within, is_within, size_of, spares,
  stays_in_breach, where_margins_met,
}
import ./trimming { is_due, is_part_way }

// Rule 1.
pub spec fn passes_what_is_safe(outlooks: [Outlook], request: [F64], decision: Decision) -> Bool {
  if every outlook in outlooks { clears(outlook, request) } { decision.limited_by is none }
}

// Rule 2. Each input lies between its two ends, provided that those are finite.
pub spec fn lies_between(from: [F64], command: [F64], to: [F64]) -> Bool {
  command.size == from.size and command.size == to.size and every i, level in command {
    if from[i].is_finite() and to[i].is_finite() {
      from[i] <= level <= to[i] or to[i] <= level <= from[i]
    }
  }
}

// The fraction says how much of the change was sent.
pub spec fn gives_its_fraction(previous: [F64], request: [F64], decision: Decision) -> Bool {
  Decision { command, fraction, .. } = decision
  if decision.limited_by is none { return fraction == 1.0 }
  0.0 <= fraction <= 1.0
    and (is_part_way(previous, command, request, fraction)
      or (fraction == 0.0 and identical(command, previous)))
}

// Rule 3, for holding still. The status hides no breach, and names one that's really predicted.
pub spec fn reports_holding(outlooks: [Outlook], previous: [F64], status: Status) -> Bool {
  keeps_limits = every outlook in outlooks { holds_within(outlook, previous, excused(outlook)) }
  match status {
    :safe => keeps_limits and every outlook in outlooks {
      holds_within(outlook, previous, excused(outlook) - outlook.margin)
    }
    :marginal(breach) => keeps_limits and any outlook in outlooks {
      is_about(breach, outlook)
        and not holds_within(outlook, previous, excused(outlook) - outlook.margin)
    }
    :unsafe(breach) => any outlook in outlooks {
      is_about(breach, outlook) and not holds_within(outlook, previous, excused(outlook))
    }
  }
}

// Rule 3, for a move. One that's labeled safe pushes no output into a margin.
pub spec fn moves_safely(outlooks: [Outlook], previous: [F64], decision: Decision) -> Bool {
  if decision.status is :safe and not identical(decision.command, previous) {
    every outlook in outlooks { spares(outlook, previous, decision.command, -outlook.margin) }
  }
}

// Whatever rounding is taken to be, it never excuses more than a millionth of a limit's size.
pub spec fn is_nearly_kept(limit: Limit, value: F64) -> Bool {
  if size_of(limit) > 0.0 { is_within(limit, value, 1e-6 * size_of(limit)) }
}

// So unless the status is unsafe, every measurement and every prediction nearly keeps its limits.
pub proof fn hides_no_breach(outlooks: [Outlook], previous: [F64], status: Status) {
  require reports_holding(outlooks, previous, status)

  claim every outlook in outlooks {
    every sample in 0..outlook.forecast.drift.size {
      status is :unsafe(_)
        or is_nearly_kept(outlook.limit, held(outlook.forecast, previous, sample))
    }
  }
}

// Rule 4. A trimmed move takes all the room that there is, and the limit that it names has no more.
pub spec fn trims_least(
  outlooks: [Outlook],
  previous: [F64],
  request: [F64],
  decision: Decision,
) -> Bool {
  breach = decision.limited_by else return true
  fraction = decision.fraction
  may_recover = decision.status is not :safe
  any tightest in outlooks {
    is_about(breach, tightest)
      and (is_due(outlooks, tightest, previous, request, :normal, fraction)
        or (may_recover and is_due(outlooks, tightest, previous, request, :recovery, fraction)))
  }
}

// Rule 5.
pub spec fn names_its_cause(outlooks: [Outlook], request: [F64], decision: Decision) -> Bool {
  match decision.limited_by {
    none => identical(decision.command, request)
    some(breach) => any outlook in outlooks {
      is_about(breach, outlook) and not clears(outlook, request)
    }
  }
}

// Rule 6. A margin has room for every miss in the window, on top of the limit's own min_margin.
pub spec fn covers_misses(margin: F64, limit: Limit, misses: Misses) -> Bool {
  limit.min_margin <= margin and every high in misses.all_predictions {
    every low in misses.all_predictions {
      if misses.is_recent(high) and misses.is_recent(low) and is_miss(high, low) {
        limit.min_margin + (high.offset - low.offset) <= margin
      }
    }
  }
}

// Rule 6 again. While a sensor is out, its margin has room for any jump among its last four
// readings that was a miss at the latest of them.
pub spec fn covers_jumps(margin: F64, limit: Limit, misses: Misses) -> Bool {
  every high in misses.last_readings {
    every low in misses.last_readings {
      if misses.is_out()
          and misses.was_recent(high)
          and misses.was_recent(low)
          and is_miss(high, low) {
        limit.min_margin + (high.offset - low.offset) <= margin
      }
    }
  }
}

// Rule 6 again. Only a miss that's still in the window widens a margin, or else such a jump.
pub spec fn forgets_misses(margin: F64, limit: Limit, misses: Misses, factor: F64) -> Bool {
  if misses.jump is some(jump) and margin == limit.min_margin + factor * (jump * (1.0 + 1e-9)) {
    return misses.is_out() and misses.is_within_jumps(jump)
  }

  margin == limit.min_margin or any high in misses.all_predictions {
    any low in misses.all_predictions {
      misses.is_recent(high)
        and misses.is_recent(low)
        and margin == limit.min_margin + factor * ((high.offset - low.offset) * (1.0 + 1e-9))
    }
  }
}

// Rule 7. Whatever the status, no move pushes an output past a limit that holding would keep.
pub spec fn starts_no_breach(outlooks: [Outlook], previous: [F64], command: [F64]) -> Bool {
  identical(command, previous) or every outlook in outlooks {
    if holds_within(outlook, previous, excused(outlook)) { spares(outlook, previous, command, 0.0) }
  }
}

// Rule 8. Whatever the status, no move pushes an output into its min_margin, except on the way out
// of a breach of that same limit's margin that holding would never end.
pub spec fn keeps_min_margins(outlooks: [Outlook], previous: [F64], command: [F64]) -> Bool {
  identical(command, previous) or every outlook in outlooks {
    stays_in_breach(outlook, previous)
      or spares(outlook, previous, command, -outlook.limit.min_margin)
  }
}

// Rule 9. A move goes into a margin only as far as where overlapping margins met, or else past
// where holding would leave a breach, by no more than the whole request would ease that.
pub spec fn costs_no_more_than_it_gains(
  outlooks: [Outlook],
  previous: [F64],
  request: [F64],
  command: [F64],
) -> Bool {
  identical(command, previous) or every outlook in outlooks {
    spares(outlook, previous, command, -outlook.margin)
      or spares(outlook, previous, command, where_margins_met(outlook))
      or (stays_in_breach(outlook, previous)
        and spares(outlook, previous, command, break_even(outlook, previous, request)))
  }
}

// Rule 9, for one of the last four real readings. A move goes into a margin only as far as where
// overlapping margins met, or else by the room that this reading's offset would give.
pub spec fn keeps_to_room(outlook: Outlook, offset: F64, previous: [F64], command: [F64]) -> Bool {
  identical(command, previous)
    or spares(outlook, previous, command, -outlook.margin)
    or spares(outlook, previous, command, where_margins_met(outlook))
    or spares(outlook, previous, command, terms.steady_ceiling(outlook, previous, offset))
}

pub spec fn keeps_to_least_room(outlooks: [Outlook], previous: [F64], command: [F64]) -> Bool {
  every outlook in outlooks {
    every reading in outlook.last_readings {
      keeps_to_room(outlook, reading.offset, previous, command)
    }
  }
}

// Rule 9, for the ceiling that a move is held to.
pub spec fn bounds_recovery(
  outlook: Outlook,
  previous: [F64],
  request: [F64],
  ceiling: F64,
) -> Bool {
  identical(ceiling, -outlook.margin)
    or ceiling <= where_margins_met(outlook)
    or (stays_in_breach(outlook, previous)
      and ceiling <= break_even(outlook, previous, request)
      and every reading in outlook.last_readings {
        ceiling <= terms.steady_ceiling(outlook, previous, reading.offset)
      })
}

// Rule 13. A forecast starts from its own output's reading. If that's missing, it starts from the
// model's value, shifted by the offset of the latest real reading.
pub spec fn starts_from(forecast: Forecast, reading: F64, modeled: F64, misses: Misses) -> Bool {
  if reading.is_nan() {
    latest = misses.all_readings.last() else return false
    forecast.is_carried
      and identical(forecast.offset, latest.offset)
      and identical(forecast.measured, modeled + latest.offset)
  } else {
    not forecast.is_carried
      and identical(forecast.offset, reading - modeled)
      and identical(forecast.measured, reading)
  }
}

// Rule 13. A step ages an output's misses by a sample, and adds the offset of that output's own
// forecast. A carried offset repeats the latest reading, and isn't counted as another.
pub spec fn records(
  forecast: Forecast,
  before: Misses,
  after: Misses,
  output: Int,
  limits: [Limit],
) -> Bool {
  added = after.all_predictions.last() else return false
  added.sample == after.now
    and identical(added.offset, forecast.offset)
    and if forecast.is_carried {
      before.leads_to(after, [added], [])
        and before.all_readings.last() is some(latest)
        and added.rounding == latest.rounding
    } else {
      before.leads_to(after, [added], [added])
        and added.rounding <= forecast.rounding()
        and is_negligible(added.rounding, output, limits)
    }
}

// A breach gives the worst of a path, and the first sample that's as bad, apart from rounding.
pub spec fn gives_the_worst(breach: Breach, outlook: Outlook, path: [F64]) -> Bool {
  worst = excess_of(outlook.limit, breach.predicted)
  nearly = worst - terms.rounding(outlook)
  (any value in path { identical(value, breach.predicted) })
    and (every value in path { excess_of(outlook.limit, value) <= worst })
    and breach.samples_ahead < path.size
    and not (excess_of(outlook.limit, path[breach.samples_ahead]) < nearly)
    and every sample in 0..breach.samples_ahead { excess_of(outlook.limit, path[sample]) < nearly }
}

pub spec fn is_about(breach: Breach, outlook: Outlook) -> Bool {
  identical(breach.limit, outlook.limit) and identical(breach.margin, outlook.margin)
}
