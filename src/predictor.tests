import /tests/helpers/fixtures { quick_lag }

test "a process at rest is predicted to stay where it was measured" {
  forecast = Predictor.new(quick_lag(), [10.0]).forecasts([:measured(30.0)])[0]
  expect forecast.offset.is_near(20.0, 1e-10)
  expect forecast.under([10.0]).all(value => value.is_near(30.0, 1e-10))
}

test "a forecast follows the commands that were sent" {
  var predictor = Predictor.new(quick_lag(), [0.0])
  predictor.advance([8.0])
  forecast = predictor.forecasts([:measured(4.0)])[0]
  expect forecast.offset == 0.0
  expect forecast.under([8.0])[..3] == [4.0, 6.0, 7.0]
  expect forecast.under([0.0])[..3] == [4.0, 2.0, 1.0]
}

test "each input reaches each output by its own path" {
  mixer = Model.discrete([[0.0]], [[1.0, 10.0]], [[1.0], [0.0]], [[0.0, 0.0], [0.0, -1.0]])
  forecasts = Predictor.new(mixer, [0.0, 0.0]).forecasts([:measured(0.0), :measured(0.0)])
  expect forecasts.map(forecast => forecast.under([2.0, 3.0])) == [[0.0, 32.0], [-3.0, -3.0]]
}
