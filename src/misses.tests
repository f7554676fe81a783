type Window = Int where 1 <= it <= 5

test "the worst miss is the largest error of any recent prediction" (
  offsets: List<i8>,
  window: Window,
) {
  var misses = Misses.new(window)
  for now, offset in offsets {
    misses.record(F64(offset), 0.0)
    var worst = 0
    for made in max(now - window, 0)..now {
      for checked in made..=now {
        worst = max(worst, (Int(offsets[checked]) - offsets[made]).abs())
      }
    }

    expect misses.worst() == F64(worst)
  }
}

test "rounding isn't a miss" {
  var misses = Misses.new(5)
  misses.record(1e-12, 1e-9)
  misses.record(0.0, 0.0)
  expect misses.worst() == 0.0
}

test "a prediction that had no reading can miss, but confirms no jump" {
  var misses = Misses.new(5)
  for offset in [0.0, 2.0] { misses.record(offset, 0.0) }
  for _ in 0..10 { misses.carry() }
  expect misses.worst() == 2.0 and spread(misses.last_readings) == 2.0

  misses.record(3.0, 0.0)
  expect misses.worst() == 1.0 and spread(misses.last_readings) == 3.0
}
