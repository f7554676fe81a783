// Short ways to compare the governor's answers with what's due.

import governor { Advice }

// The advice in a few words, with its command to six places.
pub fn brief(advice: Advice) -> Text {
  match advice {
    :not_needed => "not needed"
    :stuck(breach) => "stuck for {breach.limit.name}"
    :full(retreat) | :partial(retreat) => {
      kind = if advice is :full(_) { "full" } else { "partial" }
      command = retreat.command.map(level => level.round_to(6))
      "{kind} {command} by {retreat.fallback.name} for {retreat.breach.limit.name}"
    }
  }
}

pub fn are_near(values: [F64], due: [F64]) -> Bool {
  values.size == due.size and every at, value in values { value.is_near(due[at], 1e-6) }
}
