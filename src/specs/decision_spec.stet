// The rules about a decision, numbered as in NOTES.md, for the claims about decision.stet.

import ../decision { Decision, Status }
import ../leeway { Mode }
import ../limit { Limit }
import ../outlook { Outlook }
import ../predictor { Forecast }
import ./blend_spec { is_part_way, lies_between }
import ./breach_spec { is_about }
import ./leeway_spec { break_even, due_leeway, fills, fits, where_margins_met }
import ./outlook_spec { allows, holds_within, is_clear, stays_in_breach }
import ./predictor_spec { held }
import ./rounding_spec { is_nearly_kept, tolerance }

pub spec fn keeps_every_rule(
  outlooks: [Outlook],
  previous: [F64],
  request: [F64],
  decision: Decision,
) -> Bool {
  passes_what_is_safe(outlooks, request, decision)
    and lies_between(previous, decision.command, request)
    and gives_its_fraction(previous, request, decision)
    and reports_holding(outlooks, previous, decision.status)
    and moves_safely(outlooks, previous, decision)
    and trims_least(outlooks, previous, request, decision)
    and names_its_cause(outlooks, request, decision)
    and is_fit_to_send(outlooks, previous, request, decision.command)
}

// Rules 7 to 9, which every command keeps, whatever the status.
pub spec fn is_fit_to_send(
  outlooks: [Outlook],
  previous: [F64],
  request: [F64],
  command: [F64],
) -> Bool {
  starts_no_breach(outlooks, previous, command)
    and keeps_min_margins(outlooks, previous, command)
    and costs_no_more_than_it_gains(outlooks, previous, request, command)
    and keeps_to_least_room(outlooks, previous, command)
}

// Rule 1.
pub spec fn passes_what_is_safe(outlooks: [Outlook], request: [F64], decision: Decision) -> Bool {
  if every outlook in outlooks { is_clear(outlook, request) } { decision.limited_by is none }
}

// The fraction says how much of the change was sent.
pub spec fn gives_its_fraction(previous: [F64], request: [F64], decision: Decision) -> Bool {
  Decision { command, fraction, .. } = decision
  if decision.limited_by is none { return fraction == 1.0 }
  0.0 <= fraction <= 1.0
    and (is_part_way(previous, command, request, fraction)
      or (fraction == 0.0 and identical(command, previous)))
}

// Rule 3, for holding still. The status hides no breach, and names one that's really predicted.
pub spec fn reports_holding(outlooks: [Outlook], previous: [F64], status: Status) -> Bool {
  keeps_limits = every outlook in outlooks { holds_within(outlook, previous, tolerance(outlook)) }
  match status {
    :safe => keeps_limits and every outlook in outlooks {
      holds_within(outlook, previous, tolerance(outlook) - outlook.margin)
    }
    :marginal(breach) => keeps_limits and any outlook in outlooks {
      is_about(breach, outlook)
        and not holds_within(outlook, previous, tolerance(outlook) - outlook.margin)
    }
    :unsafe(breach) => any outlook in outlooks {
      is_about(breach, outlook) and not holds_within(outlook, previous, tolerance(outlook))
    }
  }
}

// Rule 3, for a move. One that's labeled safe pushes no output into a margin.
pub spec fn moves_safely(outlooks: [Outlook], previous: [F64], decision: Decision) -> Bool {
  if decision.status is :safe and not identical(decision.command, previous) {
    every outlook in outlooks { allows(outlook, previous, decision.command, -outlook.margin) }
  }
}

// So unless the status is unsafe, every measurement and every prediction nearly keeps its limits.
pub proof fn hides_no_breach(outlooks: [Outlook], previous: [F64], status: Status) {
  require reports_holding(outlooks, previous, status)

  claim every outlook in outlooks {
    every sample in 0..outlook.forecast.drift.size {
      status is :unsafe(_)
        or is_nearly_kept(outlook.limit, held(outlook.forecast, previous, sample))
    }
  }
}

// The same for just the measurement, which is where holding's prediction starts.
pub proof fn hides_no_measurement(outlooks: [Outlook], previous: [F64], status: Status) {
  require reports_holding(outlooks, previous, status)

  claim every outlook in outlooks {
    status is :unsafe(_)
      or outlook.forecast.drift.is_empty()
      or is_nearly_kept(outlook.limit, outlook.forecast.measured)
  } by {
    prove identical(held(outlook.forecast, previous, 0), outlook.forecast.measured)
  }
}

// Whatever the model says, and whatever came before, a measured breach raises the alarm. So does a
// breach by the value that stands in for a missing reading.
pub spec fn reports_measured_breaches(
  limits: [Limit],
  measured: [F64],
  forecasts: [Forecast],
  status: Status,
) -> Bool {
  status is :unsafe(_) or every limit in limits {
    output = limit.output
    output < min(measured.size, forecasts.size)
      and is_nearly_kept(
        limit,
        if measured[output].is_nan() { forecasts[output].measured } else { measured[output] },
      )
  }
}

// Rule 4. A trimmed move takes all the room that there is, and the limit that it names has no more.
pub spec fn trims_least(
  outlooks: [Outlook],
  previous: [F64],
  request: [F64],
  decision: Decision,
) -> Bool {
  breach = decision.limited_by else return true
  fraction = decision.fraction
  may_recover = decision.status is not :safe
  any tightest in outlooks {
    is_about(breach, tightest)
      and (is_due(outlooks, tightest, previous, request, :normal, fraction)
        or (may_recover and is_due(outlooks, tightest, previous, request, :recovery, fraction)))
  }
}

// Rule 5.
pub spec fn names_its_cause(outlooks: [Outlook], request: [F64], decision: Decision) -> Bool {
  match decision.limited_by {
    none => identical(decision.command, request)
    some(breach) => any outlook in outlooks {
      is_about(breach, outlook) and not is_clear(outlook, request)
    }
  }
}

// Rule 7. Whatever the status, no move pushes an output past a limit that holding would keep.
pub spec fn starts_no_breach(outlooks: [Outlook], previous: [F64], command: [F64]) -> Bool {
  identical(command, previous) or every outlook in outlooks {
    if holds_within(outlook, previous, tolerance(outlook)) {
      allows(outlook, previous, command, 0.0)
    }
  }
}

// Rule 8. Whatever the status, no move pushes an output into its min_margin, except on the way out
// of a breach of that same limit's margin that holding would never end.
pub spec fn keeps_min_margins(outlooks: [Outlook], previous: [F64], command: [F64]) -> Bool {
  identical(command, previous) or every outlook in outlooks {
    stays_in_breach(outlook, previous)
      or allows(outlook, previous, command, -outlook.limit.min_margin)
  }
}

// Rule 9. A move goes into a margin only as far as where overlapping margins met, or else past
// where holding would leave a breach, by no more than the whole request would ease that.
pub spec fn costs_no_more_than_it_gains(
  outlooks: [Outlook],
  previous: [F64],
  request: [F64],
  command: [F64],
) -> Bool {
  identical(command, previous) or every outlook in outlooks {
    allows(outlook, previous, command, -outlook.margin)
      or allows(outlook, previous, command, where_margins_met(outlook))
      or (stays_in_breach(outlook, previous)
        and allows(outlook, previous, command, break_even(outlook, previous, request)))
  }
}

// Rule 9, for one of the last four real readings. A move goes into a margin only as far as where
// overlapping margins met, or else by the room that this reading's offset would give.
pub spec fn keeps_to_room(outlook: Outlook, offset: F64, previous: [F64], command: [F64]) -> Bool {
  identical(command, previous)
    or allows(outlook, previous, command, -outlook.margin)
    or allows(outlook, previous, command, where_margins_met(outlook))
    or allows(outlook, previous, command, leeway_spec.ceiling_bound(outlook, previous, offset))
}

pub spec fn keeps_to_least_room(outlooks: [Outlook], previous: [F64], command: [F64]) -> Bool {
  every outlook in outlooks {
    every reading in outlook.last_readings {
      keeps_to_room(outlook, reading.offset, previous, command)
    }
  }
}

// Whether `share` is the most that every limit allows, and `tightest` allows no more.
pub spec fn is_largest(
  outlooks: [Outlook],
  tightest: Outlook,
  previous: [F64],
  request: [F64],
  mode: Mode,
  share: F64,
) -> Bool {
  0.0 <= share <= 1.0
    and fills(tightest, previous, request, due_leeway(tightest, previous, request, mode), share)
    and every outlook in outlooks {
      fits(outlook, previous, request, due_leeway(outlook, previous, request, mode), share)
    }
}

// Whether the command for that share would do harm after all, which only rounding can bring about.
pub spec fn misfires(
  outlooks: [Outlook],
  previous: [F64],
  request: [F64],
  mode: Mode,
  share: F64,
) -> Bool {
  any command: List<F64> {
    is_part_way(previous, command, request, share) and any outlook in outlooks {
      not allows(outlook, previous, command, due_leeway(outlook, previous, request, mode).ceiling)
    }
  }
}

// Whether a fraction is the largest share, or else is less because that share misfires.
pub spec fn is_due(
  outlooks: [Outlook],
  tightest: Outlook,
  previous: [F64],
  request: [F64],
  mode: Mode,
  fraction: F64,
) -> Bool {
  is_largest(outlooks, tightest, previous, request, mode, fraction) or any share: F64 {
    is_largest(outlooks, tightest, previous, request, mode, share)
      and misfires(outlooks, previous, request, mode, share)
      and fraction <= share
  }
}
