type Window = Int where 1 <= it <= 5

test "the worst miss is the largest error of any recent prediction" (
  offsets: List<i8>,
  window: Window,
) {
  var misses = Misses.new(window)
  for now, offset in offsets {
    misses.record(F64(offset), 0.0)
    var worst = 0
    for made in max(now - window, 0)..now {
      for checked in made..=now {
        worst = max(worst, (Int(offsets[checked]) - offsets[made]).abs())
      }
    }

    expect misses.worst() == F64(worst)
  }
}

test "rounding isn't a miss" {
  var misses = Misses.new(5)
  misses.record(1e-12, 1e-9)
  misses.record(0.0, 0.0)
  expect misses.worst() == 0.0
}
