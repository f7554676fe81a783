// Chooses the command for one sample, and says why.

import ./limit { Breach }
import ./outlook { Mode, Outlook }

// What is predicted if the previous command is held.
pub type Status =
  // Every output stays inside its limits by their margins, under the new command too.
  | safe
  // An output comes within a margin, though none passes a limit.
  | marginal(Breach)
  // An output passes a limit.
  | unsafe(Breach)

pub Status is Shown {
  fn text(self) -> Text {
    match self {
      :safe => "safe"
      :marginal(breach) => "marginal for {breach}"
      :unsafe(breach) => "unsafe for {breach}"
    }
  }
}

pub data Decision {
  // What to send to the process.
  command: List<F64>,
  // How much of the requested change that is, from 0 to 1.
  fraction: F64,
  // If the command isn't the request: the limit that stopped it, and what the request would do.
  limited_by: Breach?,
  status: Status,
}

pub fn Decision.is_safe(self) -> Bool { @status is :safe }

// A part of the requested change, and the position of the outlook that stopped it there.
data Move { command: List<F64>, fraction: F64, stopped_by: Size }

pub fn decide(outlooks: [Outlook], previous: [F64], request: [F64]) -> Decision {
  require previous.size == request.size

  // A request that's predicted to be safe passes unchanged.
  claim if outlooks.all(outlook => outlook.is_clear(request)) { result.limited_by is none }
  claim if result.limited_by is none { identical(result.command, request) }

  // Any other command is on the way to it, and names a limit that the request doesn't clear.
  claim lies_between(previous, result.command, request)
  claim if result.limited_by is some(breach) {
    any outlook in outlooks {
      identical(outlook.limit, breach.limit) and not outlook.is_clear(request)
    }
  }

  // If holding would break a limit or a margin, the command isn't labeled safe.
  claim (result.status is :unsafe(_)) == outlooks.any(outlook => outlook.breaks_limit(previous))
  claim result.is_safe() == outlooks.all(
    outlook => not outlook.breaks_limit(previous) and not outlook.breaks_margin(previous)
  )

  // A move that's labeled safe pushes no output into a margin.
  claim if result.is_safe() {
    identical(result.command, previous)
      or outlooks.all(outlook => outlook.allows(previous, result.command, -outlook.margin))
  }

  status = status_of_holding(outlooks, previous)
  move = choose_move(outlooks, previous, request, status is :safe)
    else return Decision { command: request, fraction: 1.0, limited_by: none, status }

  tightest = outlooks[move.stopped_by]
  limited_by = tightest.worst_point(tightest.forecast.under(request))
  Decision { command: move.command, fraction: move.fraction, limited_by, status }
}

fn status_of_holding(outlooks: [Outlook], previous: [F64]) -> Status {
  claim (result is :unsafe(_)) == outlooks.any(outlook => outlook.breaks_limit(previous))
  claim if result is not :unsafe(_) {
    (result is :marginal(_)) == outlooks.any(outlook => outlook.breaks_margin(previous))
  }

  for outlook in outlooks {
    if outlook.breaks_limit(previous) {
      return :unsafe(outlook.worst_point(outlook.forecast.holding(previous)))
    }
  }

  for outlook in outlooks {
    if outlook.breaks_margin(previous) {
      return :marginal(outlook.worst_point(outlook.forecast.holding(previous)))
    }
  }

  :safe
}

// Returns none if the whole request may pass.
fn choose_move(outlooks: [Outlook], previous: [F64], request: [F64], is_safe: Bool) -> Move? {
  move = try trim(outlooks, previous, request, :normal)
  if is_safe or outlooks.all(outlook => outlook.settles_clear(move.command)) { return move }
  trim(outlooks, previous, request, :recovery)
}

// Returns the largest move that every limit allows, or none if they allow the whole request.
fn trim(outlooks: [Outlook], previous: [F64], request: [F64], mode: Mode) -> Move? {
  require previous.size == request.size

  claim if result is some(move) {
    move.stopped_by < outlooks.size and not outlooks[move.stopped_by].is_clear(request)
  }

  claim if result is some(move) { lies_between(previous, move.command, request) }
  claim if mode is :normal {
    every outlook in outlooks {
      match result {
        none => outlook.allows(previous, request, -outlook.margin)
        some(move) => identical(move.command, previous)
          or outlook.allows(previous, move.command, -outlook.margin)
      }
    }
  }

  leeways = outlooks.map(outlook => outlook.leeway(previous, request, mode))
  var fraction = 1.0, tightest: Size? = none
  for index, outlook in outlooks {
    invariant if tightest is some(at) { at < outlooks.size and not outlooks[at].is_clear(request) }

    if outlook.allows(previous, request, leeways[index].ceiling) { continue }
    share = outlook.largest_fraction(previous, request, leeways[index])
    if tightest is none or share < fraction {
      fraction = share
      tightest = index
    }
  }

  stopped_by = try tightest
  command = List.filled_by(request.size, i => blend(previous[i], request[i], fraction))

  // The fraction and the blend were both rounded, so it's the command itself that is checked.
  for index, outlook in outlooks {
    if not outlook.allows(previous, command, leeways[index].ceiling) {
      return Move { command: previous, fraction: 0.0, stopped_by }
    }
  }

  Move { command, fraction, stopped_by }
}

// This form can't overflow as `to - from` can, but rounding may leave it just outside its ends.
fn blend(from: F64, to: F64, fraction: F64) -> F64 {
  ((1.0 - fraction) * from + fraction * to).max_ignoring_nan(min(from, to))
    .min_ignoring_nan(max(from, to))
}

// Each input lies between its two ends, provided that those are finite.
pub spec fn lies_between(from: [F64], command: [F64], to: [F64]) -> Bool {
  command.size == from.size and command.size == to.size and every i, level in command {
    if from[i].is_finite() and to[i].is_finite() {
      from[i] <= level <= to[i] or to[i] <= level <= from[i]
    }
  }
}
