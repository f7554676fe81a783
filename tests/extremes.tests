// The governor copes with any signal, and with any units.

import governor { Governor, Limit, Model, Options }
import ./helpers/fixtures { bare_top }
import ./helpers/plants { Plant, drum, run, spring }

type Event = step(F64, F64?) | bypass(F64)

test "no signal makes a step panic, overshoot a request, or call a measured breach safe" (
  events: List<Event>,
  rings: Bool,
  allows_missing_readings: Bool,
) {
  plant = if rings { spring() } else { drum() }
  limits = [bare_top, Limit.at_least("floor", 0, -10.0)]
  var governor = Governor.new(plant.model(), limits, [0.0], Options { allows_missing_readings })
  var can_carry = false
  for event in events {
    previous = governor.command()[0]
    match event {
      :bypass(command) => governor.bypass([command]) catch _ { expect not command.is_finite() }
      :step(request, reading) => {
        measured = reading else F64.nan()
        decision = governor.step([request], [measured]) catch _ {
          expect not (request.is_finite()
            and (measured.is_finite() or (can_carry and measured.is_nan())))
          continue
        }

        can_carry = allows_missing_readings
        expect min(previous, request) <= decision.command[0] <= max(previous, request)
        expect 0.0 <= decision.fraction <= 1.0
        if measured.abs() > 10.001 { expect not decision.is_safe() }
      }
    }
  }
}

test "the output's units don't matter" {
  unit = each(1e-20, 1e-6, 1e6, 1e20)
  var plant = Plant { ..spring(), c: [[unit, 0.0]] }
  var governor = Governor.new(plant.model(), [Limit.at_most("top", 0, 10.0 * unit)], [0.0])
  pushed = run(edit governor, edit plant, each(11.0, 1e200), 300)
  expect pushed.outputs.all(output => output <= 10.0 * unit)
  expect pushed.decisions.all(decision => decision.is_safe())
  expect governor.command()[0].is_near(10.0, 1e-6)
}

test "a limit on the command itself lets a valve open and close fully" {
  var plant = Plant { ..spring(), c: [[0.0, 0.0]], d: [[1.0]] }
  limits = [Limit.at_most("open", 0, 100.0), Limit.at_least("shut", 0, 0.0)]
  var governor = Governor.new(plant.model(), limits, [0.0])
  for request in [33.3, 100.0, 0.1, 0.0] {
    expect run(edit governor, edit plant, request, 1).outputs == [request]
  }

  expect 99.999 < run(edit governor, edit plant, 150.0, 1).outputs[0] <= 100.0
}

test "a state in tiny units doesn't hide an overshoot" {
  tiny = each(1e-13, 1e-200)
  model = Model.discrete([[0.0, 0.0], [tiny, 0.0]], [[1.0], [0.0]], [[0.0, 1.0 / tiny]])
  expect model.horizon == 2

  var governor = Governor.new(model, [bare_top], [0.0])
  decision = governor.step([50.0], [0.0])
  expect 9.999999 < decision.command[0] <= 10.0
  expect decision.limited_by is some(breach) and breach.predicted.is_near(50.0, 1e-9)
}

test "a state that another input reaches sooner, in larger units, doesn't hide an overshoot" {
  model = Model.discrete(
    [[0.0, 0.0, 0.0], [1e-13, 0.0, 0.0], [0.0, 1e-13, 0.0]],
    [[1.0, 0.0], [0.0, 1.0], [0.0, 1.0]],
    [[0.0, 0.0, 1e26]],
  )

  var governor = Governor.new(model, [bare_top], [0.0, 0.0])
  expect 9.999999 < governor.step([50.0, 0.0], [0.0]).command[0] <= 10.0
}
