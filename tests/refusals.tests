// How each refusal reads.

import governor { Governor, Limit, Model }
import ./helpers/fixtures { carrying, one_zone, quick_lag, top }

fn refusal<T, E: Shown>(call: fn() -> T fails E) -> Text {
  _ = call() catch e { return "{e}" }
  "nothing was refused"
}

test "a malformed model's refusal says what's wrong with it" {
  expect refusal(() => Model.discrete([], [], []))
    == "a model needs at least one state, one input and one output"
  expect refusal(() => Model.discrete([[0.5]], [[1.0, 2.0]], [[1.0]], [[0.0]]))
    == "matrix d has to be 1 by 2"
  expect refusal(() => Model.discrete([[0.5]], [[F64.nan()]], [[1.0]]))
    == "matrix b has an entry that isn't finite"
  expect refusal(() => Model.continuous(-1.0, [[0.5]], [[0.5]], [[1.0]]))
    == "the sample period has to be finite and above 0"
}

test "the refusal of a model that never settles says so" {
  expect refusal(() => Model.discrete([[-1.5]], [[0.5]], [[1.0]])) == "the model is unstable"
  expect refusal(() => Model.discrete([[1.0]], [[0.5]], [[1.0]]))
    == "the model isn't stable, or needs more than max_horizon (1000000 samples) to settle"
}

test "a limit's refusal names it, and says what's wrong with it" {
  expect refusal(() => one_zone(0.0, Limit { ..top, output: 1 }, carrying))
    == "limit 'top' is on an output that the model doesn't have"
  expect refusal(() => one_zone(0.0, Limit { ..top, bound: F64.nan() }, carrying))
    == "limit 'top' needs a finite bound"
  expect refusal(() => one_zone(0.0, Limit { ..top, min_margin: -1.0 }, carrying))
    == "limit 'top' needs a finite min_margin of 0 or more"

  crowded = [top, Limit.at_least("floor", 0, 9.5)]
  expect refusal(() => Governor.new(quick_lag(), crowded, [0.0], carrying))
    == "no value keeps both limit 'top' and the one opposite, with their margins"
}

test "a signal's refusal names it, and says what's wrong with it" {
  var governor = one_zone(0.0, top, carrying)
  expect refusal(() => governor.step([1.0, 2.0], [0.0]))
    == "a request needs one value for each of the model's inputs"
  expect refusal(() => governor.step([1.0], [0.0, 0.0]))
    == "a measurement needs one value for each of the model's outputs"
  expect refusal(() => governor.bypass([F64.nan()])) == "the command has a value that isn't finite"
}
