// The rules about advice, for the claims about advice.stet, offer.stet and fallback.stet.

import ../advice { Advice }
import ../breach { LastingBreach }
import ../fallback { Fallback }
import ../misses { Misses }
import ../prospect { Prospect }
import ./prospect_spec { has_good_reading, lasting_push, leaves_breach, leaves_none, settled }

pub spec fn is_usable(fallback: Fallback, inputs: Int) -> Bool {
  fallback.levels.size == inputs and every level in fallback.levels {
    if level is some(value) { value.is_finite() }
  }
}

// Each input lies between its two ends, provided that those are finite.
pub spec fn heads_for(fallback: Fallback, previous: [F64], command: [F64]) -> Bool {
  command.size == previous.size == fallback.levels.size and every input, from in previous {
    to = fallback.levels[input] else from
    if from.is_finite() and to.is_finite() {
      from <= command[input] <= to or to <= command[input] <= from
    }
  }
}

// Any lasting breach that a command leaves was there already, and is no deeper, apart from
// rounding.
pub spec fn does_no_harm(prospects: [Prospect], previous: [F64], command: [F64]) -> Bool {
  every prospect in prospects {
    if leaves_breach(prospect, command) {
      leaves_breach(prospect, previous)
        and lasting_push(prospect, previous, command) <= prospect.tolerance
    }
  }
}

// Rule 10, apart from going no further than it takes.
pub spec fn retreats_safely(
  prospects: [Prospect],
  previous: [F64],
  fallbacks: [Fallback],
  advice: Advice,
) -> Bool {
  if advice is :full(retreat) | :partial(retreat) {
    (any fallback in fallbacks { identical(fallback, retreat.fallback) })
      and heads_for(retreat.fallback, previous, retreat.command)
      and does_no_harm(prospects, previous, retreat.command)
      and (advice is :full(_)) == leaves_none(prospects, retreat.command)
  }
}

// Rule 12. There's advice only if some limit has no good reading among its output's last four.
pub spec fn ignores_glitches(
  prospects: [Prospect],
  misses: [Misses],
  previous: [F64],
  advice: Advice,
) -> Bool {
  advice is :not_needed or any prospect in prospects {
    output = prospect.limit.output
    output < misses.size and not has_good_reading(prospect, misses[output].last_readings, previous)
  }
}

// Advice that isn't full names the first limit that it leaves in lasting breach.
pub spec fn names_a_breach(prospects: [Prospect], previous: [F64], advice: Advice) -> Bool {
  match advice {
    :not_needed => true
    :full(retreat) => any prospect in prospects { describes(retreat.breach, prospect, previous) }
    :partial(retreat) => names_the_first(retreat.breach, prospects, previous, retreat.command)
    :stuck(breach) => names_the_first(breach, prospects, previous, previous)
  }
}

spec fn names_the_first(
  breach: LastingBreach,
  prospects: [Prospect],
  previous: [F64],
  command: [F64],
) -> Bool {
  any at, prospect in prospects {
    describes(breach, prospect, previous)
      and leaves_breach(prospect, command)
      and leaves_none(prospects[..at], command)
  }
}

spec fn describes(breach: LastingBreach, prospect: Prospect, previous: [F64]) -> Bool {
  identical(breach.limit, prospect.limit)
    and identical(breach.settles_at, settled(prospect.offset, prospect.gains, previous))
}
