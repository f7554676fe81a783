// The main job: passing, trimming and refusing requests.

import governor { Governor, Limit, Model }
import ./helpers/fixtures { bare_floor, bare_top }
import ./helpers/plants { lag, run, spring }

test "a request that would overshoot later is eased in, and arrives" {
  var plant = spring()
  var governor = Governor.new(plant.model(), [bare_top], [0.0])
  eased = run(edit governor, edit plant, 9.0, 200)
  expect eased.decisions[0].limited_by is some(breach)
    and breach.limit == bare_top
    and breach.samples_ahead == 9
    and breach.predicted > 14.0
  expect eased.outputs.all(output => output <= 10.0) and eased.outputs.any(output => output > 9.999)
  expect eased.decisions.all(decision => decision.is_safe())
  expect governor.command() == [9.0]
}

test "resting right on a limit raises no alarm, and doesn't block the way back" {
  var plant = each(lag(), spring())
  var governor = Governor.new(plant.model(), [bare_top, bare_floor], [0.0])
  for request in [0.0, 10.0, 0.0, 50.0, -50.0, 3.0] {
    expect run(edit governor, edit plant, request, 500).decisions
      .all(decision => decision.is_safe())
    expect plant.measure()[0].is_near(request.clamp(0.0, 10.0), 1e-6)
  }
}

test "a limit that only a slow mode would reach is still kept" {
  model = Model.discrete([[0.1, 0.0], [0.0, 0.999]], [[0.9], [0.001]], [[1.0, 1.0]])
  var governor = Governor.new(model, [bare_top], [0.0])
  expect governor.step([9.0], [0.0]).command[0].is_near(5.0, 1e-6)
}

test "with no limits, everything passes" {
  var governor = Governor.new(lag().model(), [], [0.0])
  expect governor.step([1e9], [0.0]).command == [1e9]
}

test "a bad signal is refused, and changes nothing" {
  bad = each(F64.nan(), F64.infinity())
  expect Governor.new(lag().model(), [bare_top], [bad]) fails :not_finite(:command)

  var governor = Governor.new(lag().model(), [bare_top], [1.0])
  var untouched = copy governor
  expect governor.step([bad], [1.0]) fails :not_finite(:request)
  expect governor.step([1.0], [bad]) fails :not_finite(:measurement)
  expect governor.step([], [1.0]) fails :wrong_size(:request)
  expect governor.step([1.0], [1.0, 2.0]) fails :wrong_size(:measurement)
  expect governor.bypass([bad]) fails :not_finite(:command)
  expect governor.step([20.0], [1.0]) == untouched.step([20.0], [1.0])
}

test "after a manual override, the governor knows what's coming" {
  var plant = spring()
  var governor = Governor.new(plant.model(), [bare_top], [0.0])
  for _ in 0..2 {
    governor.bypass([9.0])
    plant.apply([9.0])
  }

  decision = governor.step([9.5], plant.measure())
  expect decision.command == [9.0]
  expect decision.status is :unsafe(breach) and breach.samples_ahead == 7
}

test "a breach that's already as bad as it will get is reported as now" {
  var governor = Governor.new(each(lag(), spring()).model(), [bare_top], [each(3.1, 5.0, 1000.0)])
  decision = governor.step(governor.command(), [12.0])
  expect "{decision.status}" == "unsafe for top: 12 now (limit 10, margin 0)"
}

test "a steady breach of a band of no width, where nothing is excused, is reported as now" {
  limits = [Limit.at_most("top", 0, 0.0), bare_floor]
  var governor = Governor.new(lag().model(), limits, [5.0])
  expect governor.step([5.0], [2.0]).status is :unsafe(breach) and breach.samples_ahead == 0
}
