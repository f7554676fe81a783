// Chooses the command for one sample, and says why.

import ./limit { Breach }
import ./outlook { Mode, Outlook }

// What is predicted if the previous command is held.
pub type Status =
  // Every output stays inside its limits by their margins, under the new command too.
  | safe
  // An output comes within a margin, though none passes a limit.
  | marginal(Breach)
  // An output passes a limit.
  | unsafe(Breach)

pub data Decision {
  // What to send to the process.
  command: List<F64>,
  // How much of the requested change that is, from 0 to 1.
  fraction: F64,
  // If the command isn't the request: the limit that stopped it, and what the request would do.
  limited_by: Breach?,
  status: Status,
}

pub fn Decision.is_safe(self) -> Bool { @status is :safe }

// A part of the requested change, and the position of the outlook that stopped it there.
data Move { command: List<F64>, fraction: F64, stopped_by: Size }

pub fn decide(outlooks: [Outlook], previous: [F64], request: [F64]) -> Decision {
  require previous.size == request.size

  status = status_of_holding(outlooks, previous)
  move = choose_move(outlooks, previous, request, status is :safe)
    else return Decision { command: request, fraction: 1.0, limited_by: none, status }

  limited_by = outlooks[move.stopped_by].worst_point(request)
  Decision { command: move.command, fraction: move.fraction, limited_by, status }
}

// A process may rest right on a limit, so an excess that is only rounding raises no alarm.
fn status_of_holding(outlooks: [Outlook], previous: [F64]) -> Status {
  for outlook in outlooks {
    if not outlook.stays_under(previous, outlook.rounding()) {
      return :unsafe(outlook.worst_point(previous))
    }
  }

  for outlook in outlooks {
    if not outlook.stays_under(previous, outlook.rounding() - outlook.margin) {
      return :marginal(outlook.worst_point(previous))
    }
  }

  :safe
}

// Returns none if the whole request may pass.
fn choose_move(outlooks: [Outlook], previous: [F64], request: [F64], is_safe: Bool) -> Move? {
  move = try trim(outlooks, previous, request, :normal)
  if is_safe or outlooks.all(outlook => outlook.settles_clear(move.command)) { return move }
  trim(outlooks, previous, request, :recovery)
}

// Returns the largest move that every limit allows, or none if they allow the whole request.
fn trim(outlooks: [Outlook], previous: [F64], request: [F64], mode: Mode) -> Move? {
  leeways = outlooks.map(outlook => outlook.leeway(previous, request, mode))
  var fraction = 1.0, tightest: Size? = none
  for index, outlook in outlooks {
    if outlook.allows(previous, request, leeways[index].ceiling) { continue }
    share = outlook.largest_fraction(previous, request, leeways[index])
    if tightest is none or share < fraction {
      fraction = share
      tightest = index
    }
  }

  stopped_by = try tightest
  command = List.filled_by(request.size, i => blend(previous[i], request[i], fraction))

  // The fraction and the blend were both rounded, so it's the command itself that is checked.
  for index, outlook in outlooks {
    if not outlook.allows(previous, command, leeways[index].ceiling) {
      return Move { command: previous, fraction: 0.0, stopped_by }
    }
  }

  Move { command, fraction, stopped_by }
}

// This form can't overflow as `to - from` can, but rounding may leave it just outside its ends.
fn blend(from: F64, to: F64, fraction: F64) -> F64 {
  ((1.0 - fraction) * from + fraction * to).max_ignoring_nan(min(from, to))
    .min_ignoring_nan(max(from, to))
}
