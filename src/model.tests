test "a lag closes half of the gap in each sample" {
  model = Model.discrete([[0.5]], [[0.5]], [[1.0], [0.0]], [[0.0], [2.0]])
  paths = model.response([0.0], [8.0])
  expect paths[0][..4] == [0.0, 4.0, 6.0, 7.0]
  expect paths[1].all(value => value == 16.0)
  expect model.resting_state([8.0])[0].is_near(8.0, 1e-10)
  expect model.horizon == 40
}

test "a pure delay settles when its last stage has emptied" {
  delay = Model.discrete([[0.0, 0.0], [1.0, 0.0]], [[1.0], [0.0]], [[0.0, 1.0]])
  expect delay.response([0.0, 0.0], [3.0]) == [[0.0, 0.0, 3.0]]
}

test "a model that grows, integrates or rings forever is refused" {
  expect Model.discrete([[-1.5]], [[1.0]], [[1.0]]) fails :unstable
  expect Model.discrete([[1.0]], [[1.0]], [[1.0]], max_horizon: 500) fails :too_slow(500)
  expect Model.discrete(
    [[0.6, -0.8], [0.8, 0.6]],
    [[1.0], [0.0]],
    [[1.0, 0.0]],
    max_horizon: 500,
  ) fails :too_slow(500)
}

test "four poles at 0.99 are stable, though a state can first grow a millionfold" {
  a: Matrix = [
    [3.96, -5.8806, 3.881196, -0.96059601],
    [1.0, 0.0, 0.0, 0.0],
    [0.0, 1.0, 0.0, 0.0],
    [0.0, 0.0, 1.0, 0.0],
  ]

  slow = Model.discrete(a, [[1e-8], [0.0], [0.0], [0.0]], [[1.0, 0.0, 0.0, 0.0]])
  expect slow.resting_state([1.0])[0].is_near(1.0, 1e-6)
}

test "a malformed matrix is refused by name" {
  expect Model.discrete([], [], []) fails :empty
  expect Model.discrete([[0.5]], [[]], [[1.0]]) fails :empty
  expect Model.discrete([[0.5]], [[F64.nan()]], [[1.0]]) fails :not_finite("b")
  expect Model.discrete([[0.5, 0.0]], [[1.0]], [[1.0]]) fails :wrong_shape(Shape {
    matrix: "a",
    rows: 1,
    columns: 1,
  })

  expect Model.discrete([[0.5]], [[1.0, 2.0]], [[1.0]], [[0.0]]) fails :wrong_shape(Shape {
    matrix: "d",
    rows: 1,
    columns: 2,
  })
}

test "a sampled spring follows the textbook step response" {
  period = each(0.05, 3.0)
  spring = Model.continuous(period, [[0.0, 1.0], [-4.25, -1.0]], [[0.0], [4.25]], [[1.0, 0.0]])
  for sample, position in spring.response([0.0, 0.0], [1.0])[0] {
    t = period * F64(sample)
    expect position.is_near(
      1.0 - (-0.5 * t).exp() * ((2.0 * t).cos() + 0.25 * (2.0 * t).sin()),
      1e-12,
    )
  }
}

test "a very fast mode doesn't blur a slow one" {
  stiff = Model.continuous(0.1, [[-1e12, 0.0], [1.0, -1.0]], [[1e12], [0.0]], [[0.0, 1.0]])
  expect stiff.response([0.0, 0.0], [1.0])[0][10].is_near(1.0 - (-1.0).exp(), 1e-10)
}

test "a continuous model needs a period, and has to be stable" {
  expect Model.continuous(each(0.0, -1.0, F64.nan()), [[-1.0]], [[1.0]], [[1.0]]) fails :bad_period
  expect Model.continuous(each(1.0, 1e300), [[1.0]], [[1.0]], [[1.0]]) fails :unstable
  expect Model.continuous(1.0, [[0.0]], [[1.0]], [[1.0]], max_horizon: 9) fails :too_slow(9)
}

test "a slow chain of lags is followed to its end, whatever its states' units" {
  link = each(1e-3, 1e-30, 1e30)
  a: Matrix = [[0.999, 0.0, 0.0], [link, 0.999, 0.0], [0.0, link, 0.999]]
  chain = Model.discrete(a, [[0.001], [0.0], [0.0]], [[0.0, 0.0, 1e-6 / (link * link)]])
  expect chain.response([0.0, 0.0, 0.0], [1.0])[0][chain.horizon].is_near(1.0, 1e-11)
  expect chain.output(0, chain.resting_state([1.0]), [1.0]).is_near(1.0, 1e-11)
}

test "a state that no command moves still has to be stable, and needn't be more" {
  expect Model.discrete([[0.5, 0.0], [0.0, 1.5]], [[1.0], [0.0]], [[1.0, 1.0]]) fails :unstable

  // The third state is the difference of two that are always equal.
  a: Matrix = [[0.5, 0.0, 0.0], [0.0, 0.5, 0.0], [1.0, -1.0, 0.0]]
  expect Model.discrete(a, [[1.0], [1.0], [0.0]], [[0.0, 0.0, 1.0]]).horizon == 42
}
