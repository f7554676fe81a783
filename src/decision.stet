// Chooses the command for one sample, and says why.

import ./blend { blend }
import ./breach { Breach, worst_point }
import ./leeway { Leeway, Mode, largest_fraction }
import ./outlook { Outlook }
import ./specs/blend_spec { is_part_way, lies_between }
import ./specs/decision_spec { is_due, is_largest, misfires }
import ./specs/leeway_spec { fills, fits }
import ./specs/outlook_spec { allows, is_clear }

// What is predicted if the previous command is held.
pub type Status =
  // Every output stays inside its limits by their margins, under the new command too.
  | safe
  // An output comes within a margin, though none passes a limit.
  | marginal(Breach)
  // An output passes a limit.
  | unsafe(Breach)

pub Status is Shown {
  fn text(self) -> Text {
    match self {
      :safe => "safe"
      :marginal(breach) => "marginal for {breach}"
      :unsafe(breach) => "unsafe for {breach}"
    }
  }
}

pub data Decision {
  // What to send to the process.
  command: List<F64>,
  // How much of the requested change that is, from 0 to 1.
  fraction: F64,
  // If the command isn't the request: the limit that stopped it, and what the request would do.
  limited_by: Breach?,
  status: Status,
}

pub fn Decision.is_safe(self) -> Bool { @status is :safe }

// How many nearby fractions to try before holding. Each is about as likely to pass as not.
const max_attempts = 24

// Each attempt takes a nudge off the fraction. They grow, since equal ones could all round alike.
const first_nudge = 1e-12
const nudge_growth = 1.3
const max_nudge = 1e-9

// A part of the requested change, and the position of the outlook that stopped it there.
data Move { command: List<F64>, fraction: F64, stopped_by: Size }

pub fn decide(outlooks: [Outlook], previous: [F64], request: [F64]) -> Decision {
  require previous.size == request.size

  claim decision_spec.keeps_every_rule(outlooks, previous, request, result)

  status = status_of_holding(outlooks, previous)
  move = choose_move(outlooks, previous, request, status is :safe)
    else return Decision { command: request, fraction: 1.0, limited_by: none, status }

  tightest = outlooks[move.stopped_by]
  limited_by = worst_point(tightest, tightest.forecast.under(request))
  Decision { command: move.command, fraction: move.fraction, limited_by, status }
}

fn status_of_holding(outlooks: [Outlook], previous: [F64]) -> Status {
  claim decision_spec.reports_holding(outlooks, previous, result)

  for outlook in outlooks {
    if outlook.breaks_limit(previous) {
      return :unsafe(worst_point(outlook, outlook.forecast.holding(previous)))
    }
  }

  for outlook in outlooks {
    if outlook.breaks_margin(previous) {
      return :marginal(worst_point(outlook, outlook.forecast.holding(previous)))
    }
  }

  :safe
}

// Returns none if the whole request may pass.
fn choose_move(outlooks: [Outlook], previous: [F64], request: [F64], is_safe: Bool) -> Move? {
  move = try trim(outlooks, previous, request, :normal)
  if is_safe or outlooks.all(outlook => outlook.settles_clear(move.command)) { return move }
  trim(outlooks, previous, request, :recovery)
}

// Returns the largest move that every limit allows, or none if they allow the whole request.
fn trim(outlooks: [Outlook], previous: [F64], request: [F64], mode: Mode) -> Move? {
  require previous.size == request.size

  claim if result is some(move) {
    move.stopped_by < outlooks.size and not is_clear(outlooks[move.stopped_by], request)
  }

  claim if result is some(move) { lies_between(previous, move.command, request) }
  claim if result is some(move) {
    0.0 <= move.fraction <= 1.0
      and is_due(outlooks, outlooks[move.stopped_by], previous, request, mode, move.fraction)
      and (is_part_way(previous, move.command, request, move.fraction)
        or (move.fraction == 0.0 and identical(move.command, previous)))
  }

  claim {
    sent = if result is some(move) { move.command[..] } else { request }
    decision_spec.is_fit_to_send(outlooks, previous, request, sent)
  }

  claim if mode is :normal {
    every outlook in outlooks {
      match result {
        none => allows(outlook, previous, request, -outlook.margin)
        some(move) => identical(move.command, previous)
          or allows(outlook, previous, move.command, -outlook.margin)
      }
    }
  }

  leeways = outlooks.map(outlook => Leeway(outlook, previous, request, mode))
  var largest = 1.0, tightest: Size? = none
  for index, outlook in outlooks {
    invariant 0.0 <= largest <= 1.0
    invariant match tightest {
      none => largest == 1.0
      some(at) => fills(outlooks[at], previous, request, leeways[at], largest)
    }

    invariant every done in 0..index {
      fits(outlooks[done], previous, request, leeways[done], largest)
    }

    if outlook.allows(previous, request, leeways[index].ceiling) { continue }
    share = largest_fraction(outlook, previous, request, leeways[index])
    if tightest is none or share < largest {
      largest = share
      tightest = index
    }
  }

  if tightest is none {
    prove every index, outlook in outlooks {
      allows(outlook, previous, request, leeways[index].ceiling)
    }
  }

  stopped_by = try tightest
  prove is_largest(outlooks, outlooks[stopped_by], previous, request, mode, largest)

  // The fraction and the blend are both rounded, so it's the command itself that is checked. Inputs
  // that cancel in the request may not quite cancel there, but usually do at a fraction nearby.
  var fraction = largest, nudge = first_nudge
  for attempt in 0..max_attempts {
    invariant 0.0 <= fraction <= largest and 0.0 <= nudge <= max_nudge
    invariant if attempt == 0 {
      identical(fraction, largest)
    } else {
      misfires(outlooks, previous, request, mode, largest)
    }

    command = blend(previous, request, fraction)
    prove is_part_way(previous, command, request, fraction)
    if all_allow(outlooks, leeways, previous, command) {
      proof keeps_rules(outlooks, leeways, previous, request, command)
      return Move { command, fraction, stopped_by }
    }

    fraction *= 1.0 - nudge
    nudge = min(nudge_growth * nudge, max_nudge)
  }

  Move { command: previous, fraction: 0.0, stopped_by }
}

// A command that fits in every leeway keeps the rules that bound those leeways.
proof fn keeps_rules(
  outlooks: [Outlook],
  leeways: [Leeway],
  previous: [F64],
  request: [F64],
  command: [F64],
) {
  require outlooks.size == leeways.size
  require every index, outlook in outlooks {
    allows(outlook, previous, command, leeways[index].ceiling)
      and leeway_spec.bounds_recovery(outlook, previous, request, leeways[index].ceiling)
  }

  claim decision_spec.costs_no_more_than_it_gains(outlooks, previous, request, command)
  claim decision_spec.keeps_to_least_room(outlooks, previous, command)
}

fn all_allow(outlooks: [Outlook], leeways: [Leeway], previous: [F64], command: [F64]) -> Bool {
  require outlooks.size == leeways.size

  claim result == every index, outlook in outlooks {
    allows(outlook, previous, command, leeways[index].ceiling)
  }

  for index, outlook in outlooks {
    if not outlook.allows(previous, command, leeways[index].ceiling) { return false }
  }

  true
}
