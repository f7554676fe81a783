import ./limit { Limit }
import ./samples { outlook_of, overshooting }

test "a safe request passes unchanged, right up to the limit" {
  request = each(-100.0, 0.0, 0.1, 5.0)
  expect decide([overshooting()], [0.0], [request])
    == Decision { command: [request], fraction: 1.0, limited_by: none, status: :safe }
}

test "the limit that stops the change first is named, and not the one that's broken most" {
  steep = outlook_of(Limit.at_most("steep", 1, 7000.0), [0.0], [1000.0])
  decision = decide([steep, overshooting()], [0.0], [8.0])
  expect decision.fraction.is_near(0.625, 1e-8) and 4.9999999 < decision.command[0] < 5.0
  expect decision.limited_by is some(breach)
    and breach.limit.name == "top"
    and breach.predicted == 16.0
  expect decision.is_safe()
}

test "of two limits that tie, the first is named" {
  twin = Outlook { ..overshooting(), limit: Limit.at_most("twin", 0, 10.0) }
  expect decide([twin, overshooting()], [0.0], [8.0]).limited_by?.limit == twin.limit
}

test "holding inside a margin or past a limit is reported, whatever is requested" {
  request = each(0.0, 4.5, 6.0, 9.0)
  outlook = overshooting(margin: 2.0)
  marginal = decide([outlook], [4.5], [request])
  expect marginal.status is :marginal(near) and near.predicted == 9.0
  expect marginal.command == [min(request, 4.5)] and not marginal.is_safe()

  past = decide([outlook], [6.0], [request])
  expect past.status is :unsafe(breach) and breach.predicted == 12.0
  expect "{past.status}" == "unsafe for top: 12 in 1 sample (limit 10, margin 2)"
  expect past.command == [min(request, 6.0)] and not past.is_safe()
}

test "a broken limit is reported ahead of another's margin" {
  broken = outlook_of(Limit.at_least("floor", 1, 0.0), [-1.0], [0.0])
  decision = decide([overshooting(margin: 2.0), broken], [4.5], [4.5])
  expect decision.status is :unsafe(breach) and breach.limit.name == "floor"
}

test "a request whose prediction overflows isn't followed" {
  decision = decide([overshooting()], [1.0], [each(1.7e308, -1.7e308)])
  expect decision.command == [1.0] and decision.limited_by is not none
}

test "a trimmed command that fails the last check isn't sent" {
  // This drift leaves no precision near the limit, and the outlook allows nothing for that.
  coarse = outlook_of(Limit.at_most("top", 0, 10.0), [-1e17], [1.0])
  nudged = decide([coarse], [0.0], [2e17])
  expect 1e17 - 2e5 < nudged.command[0] < 1e17 and nudged.limited_by is not none

  // Floats are 32 apart here, so every nearby fraction gives the request, which is past the limit.
  huge = 1.0.ldexp(57)
  coarser = outlook_of(Limit.at_most("top", 0, 31.9), [-huge], [1.0])
  decision = decide([coarser], [huge], [huge + 32.0])
  expect decision.command == [huge] and decision.fraction == 0.0 and decision.limited_by is not none
}
