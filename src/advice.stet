// Says whether to back off from a lasting breach, and how.

import ./breach { LastingBreach, short }
import ./decision { decide }
import ./fallback { Fallback }
import ./offer { Offer, offer_toward }
import ./outlook { Outlook }
import ./prospect { Prospect }
import ./specs/advice_spec { names_a_breach, retreats_safely }
import ./specs/prospect_spec { leaves_breach, leaves_none }

pub type Advice =
  // The command that a step would send leaves no lasting breach.
  | not_needed
  // This command leaves none. The breach is of the limit that needed the longest move.
  | full(Retreat)
  // This command eases a lasting breach. The breach is of the first limit that it leaves in one.
  | partial(Retreat)
  // No fallback helps. This is the first limit that holding would leave in lasting breach.
  | stuck(LastingBreach)

// A command to request in place of yours, on the way to a fallback.
pub data Retreat { command: List<F64>, fallback: Fallback, breach: LastingBreach }

// The command to request, if there is one.
pub fn Advice.command(self) -> List<F64>? {
  match self {
    :full(retreat) | :partial(retreat) => retreat.command
    :not_needed | :stuck(_) => none
  }
}

pub Advice is Shown {
  fn text(self) -> Text {
    match self {
      :not_needed => "no advice is needed"
      :full(retreat) => "{retreat.action()}, to clear {retreat.breach}"
      :partial(retreat) => "{retreat.action()}, though it won't clear {retreat.breach}"
      :stuck(breach) => "stuck, since no fallback helps {breach}"
    }
  }
}

fn Retreat.action(self) -> Text {
  "request {@command.map(level => short(level, 7))}, toward '{@fallback.name}'"
}

// An offer is no use if a step would let through less of it than this.
const least_useful_fraction = 1e-6

// The outlooks are those that a step would now go by.
pub fn advise(
  prospects: [Prospect],
  outlooks: [Outlook],
  previous: [F64],
  request: [F64],
  fallbacks: [Fallback],
) -> Advice {
  claim (result is :not_needed)
    == (leaves_none(prospects, previous)
      or leaves_none(prospects, decide(outlooks, previous, request).command))
  claim retreats_safely(prospects, previous, fallbacks, result)
  claim names_a_breach(prospects, previous, result)

  first = first_breached(prospects, previous) else return :not_needed
  sent = decide(outlooks, previous, request).command
  if first_breached(prospects, sent) is none { return :not_needed }

  var best: Advice = :stuck(prospects[first].report(previous))
  for fallback in fallbacks {
    Offer { command, needed_by } =
      offer_toward(prospects, previous, fallback.command(previous)) else continue
    if decide(outlooks, previous, command).fraction < least_useful_fraction { continue }

    left = first_breached(prospects, command)
    retreat = Retreat { command, fallback, breach: prospects[left else needed_by].report(previous) }
    if left is none { return :full(retreat) }
    if best is :stuck(_) { best = :partial(retreat) }
  }

  best
}

// The position of the first limit that a command leaves in lasting breach.
fn first_breached(prospects: [Prospect], command: [F64]) -> Int? {
  claim match result {
    none => leaves_none(prospects, command)
    some(at) => 0 <= at < prospects.size
      and leaves_breach(prospects[at], command)
      and leaves_none(prospects[..at], command)
  }

  prospects.find_where(prospect => prospect.is_breached(command))
}
