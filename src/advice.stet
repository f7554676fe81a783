// Says whether to back off from a lasting breach, and how.

import ./decision { decide }
import ./limit { LastingBreach }
import ./outlook { Outlook }
import ./prospect { Prospect }

pub type Advice =
  // The command that a step would send leaves no lasting breach.
  | not_needed
  // No fallback helps. This is the first limit that holding would leave in lasting breach.
  | stuck(LastingBreach)

pub Advice is Shown {
  fn text(self) -> Text {
    match self {
      :not_needed => "no advice is needed"
      :stuck(breach) => "stuck, since no fallback helps {breach}"
    }
  }
}

// The outlooks are those that a step would now go by.
pub fn advise(
  prospects: [Prospect],
  outlooks: [Outlook],
  previous: [F64],
  request: [F64],
) -> Advice {
  first = prospects.first_where(prospect => prospect.is_breached(previous)) else return :not_needed
  sent = decide(outlooks, previous, request).command
  if not prospects.any(prospect => prospect.is_breached(sent)) { return :not_needed }

  :stuck(first.report(previous))
}
