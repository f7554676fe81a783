// How far the recent predictions of one output have missed.
//
// A prediction assumes that the output's offset from the model will last. So, given the commands
// that were really sent, its error is just how far the offset has since moved. The spread of the
// recent offsets is then the worst miss at any distance ahead, and catches a slow drift that looks
// harmless from one sample to the next.

import ./rounding { Rounding }

// A jump in the measurements is believed once it has outlasted this many measured samples.
const longest_glitch = 3

// The offset that a step went by, whether it was read at that sample or carried from an earlier
// one. It's only known to within its rounding.
pub data DatedOffset { sample: Int, offset: F64, rounding: Rounding }

// An output's last four real readings, oldest first, or fewer at the start. A glitch can't spoil
// them all, so recoveries, advice and dropouts go by them. Time alone confirms nothing, so they may
// be of any age.
pub type LastReadings = Deque<DatedOffset>

// Every step makes a prediction, and a step whose reading isn't missing also adds it to the
// readings. Each `last_` field keeps the end of an `all_` field, which exists only for the claims.
pub type Misses {
  pub readonly window: Size,
  // The number of the latest sample, whether it was measured or not.
  pub readonly now: Int = 0,
  pub readonly all_predictions: ProofOnly<List<DatedOffset>> = proof_only([]),
  // These cover the window.
  last_predictions: Deque<DatedOffset> = Deque(),
  pub readonly all_readings: ProofOnly<List<DatedOffset>> = proof_only([]),
  pub readonly last_readings: LastReadings = Deque(),
  // While the sensor is out, how much of the carried offset may be a glitch. It's a miss at any
  // age.
  pub readonly jump: F64? = none,
}
  claim every later, prediction in @all_predictions {
    prediction.sample <= @now and every earlier in 0..later {
      @all_predictions[earlier].sample <= prediction.sample - (later - earlier)
    }
  }
  claim every reading in @all_readings {
    any prediction in @all_predictions { identical(prediction, reading) }
  }
  claim is_tail(@last_predictions, @all_predictions) and is_tail(@last_readings, @all_readings)
  claim @last_predictions.size == @all_predictions.size or @last_predictions.size > @window
  claim @last_readings.size == min(@all_readings.size, 4)
  claim (@jump is not none) == @is_out()
  claim if @jump is some(jump) { @covers_jumps(jump) and @is_within_jumps(jump) }

spec fn is_tail(kept: Deque<DatedOffset>, all: [DatedOffset]) -> Bool {
  kept.size <= all.size
    and every at in 0..kept.size { identical(kept[at], all[all.size - kept.size + at]) }
}

pub spec fn Misses.is_recent(self, reading: DatedOffset) -> Bool {
  reading.sample >= @now - @window
}

// Whether a reading was recent when the latest one was taken.
pub spec fn Misses.was_recent(self, reading: DatedOffset) -> Bool {
  @all_readings.last() is some(latest)
    and latest.sample - @window <= reading.sample <= latest.sample
}

// Whether the latest step lacked a reading.
pub spec fn Misses.is_out(self) -> Bool {
  @all_predictions.last() is some(prediction)
    and @all_readings.last() is some(latest)
    and prediction.sample > latest.sample
}

// Whether an amount covers each jump among the last readings that was a miss at the latest of them.
pub spec fn Misses.covers_jumps(self, amount: F64) -> Bool {
  amount >= 0.0 and every high in @last_readings {
    every low in @last_readings {
      if @was_recent(high) and @was_recent(low) and is_miss(high, low) {
        high.offset - low.offset <= amount
      }
    }
  }
}

// Whether it's no more than their spread, or than the worst miss at the latest of them.
pub spec fn Misses.is_within_jumps(self, amount: F64) -> Bool {
  amount == 0.0
    or ((any high in @last_readings {
      any low in @last_readings { amount <= high.offset - low.offset }
    })
      and any high in @all_predictions {
        any low in @all_predictions {
          @was_recent(high) and @was_recent(low) and amount <= high.offset - low.offset
        }
      })
}

// Whether one offset is above another by more than rounding explains.
pub spec fn is_miss(high: DatedOffset, low: DatedOffset) -> Bool {
  high.offset - high.rounding > low.offset + low.rounding
}

// Whether `after` is one sample on from this, and has gained just these predictions and readings.
pub spec fn Misses.leads_to(
  self,
  after: Misses,
  predictions: [DatedOffset],
  readings: [DatedOffset],
) -> Bool {
  after.now == @now + 1
    and after.window == @window
    and identical(after.all_predictions, @all_predictions + predictions)
    and identical(after.all_readings, @all_readings + readings)
}

// Counts the predictions that were made in the last `window` samples.
pub fn Misses.new(window: Size) -> Misses { Misses { window } }

// Moves on to a sample that was measured.
pub fn Misses.record(edit self, offset: F64, rounding: Rounding) {
  claim {
    gained = DatedOffset { sample: @now, offset, rounding }
    (old self).leads_to(self, [gained], [gained])
  }

  @now += 1
  reading = DatedOffset { sample: @now, offset, rounding }
  push(edit @last_predictions, reading, @window)
  push(edit @last_readings, reading, longest_glitch)
  @all_predictions = proof_only(@all_predictions + [reading])
  @all_readings = proof_only(@all_readings + [reading])
  @jump = none
}

// Moves on to a sample whose reading is missing. It's predicted from the latest reading, so it
// shows no miss itself, but the next reading may show that it missed.
pub fn Misses.carry(edit self) {
  claim (old @all_readings).last() is some(latest)
    and (old self).leads_to(self, [DatedOffset { ..latest, sample: @now }], [])

  latest = @latest() else panic("only an output that's been read is carried")
  if @jump is none {
    (disagreement, worst) = (spread(@last_readings), @worst_at(latest.sample))

    // Each of the two covers the jumps, so the lesser does.
    prove @covers_jumps(disagreement) and @covers_jumps(worst)
    @jump = min(disagreement, worst)
  }

  @now += 1
  prediction = DatedOffset { ..latest, sample: @now }
  push(edit @last_predictions, prediction, @window)
  @all_predictions = proof_only(@all_predictions + [prediction])
}

// Adds the newest, and keeps no more than `earlier` of those before it.
fn push(edit kept: Deque<DatedOffset>, newest: DatedOffset, earlier: Size) {
  if kept.size > earlier { kept.pop_front() }
  kept.push_back(newest)
}

// Moves on to a sample that was bypassed. It makes no prediction and no miss.
pub fn Misses.skip(edit self) {
  claim (old self).leads_to(self, [], [])

  @now += 1
}

// The worst miss in the window, or the jump before a dropout if that's worse.
pub fn Misses.worst(self) -> F64 {
  claim result >= 0.0
  claim every high in @all_predictions {
    every low in @all_predictions {
      if @is_recent(high) and @is_recent(low) and is_miss(high, low) {
        high.offset - low.offset <= result
      }
    }
  }

  claim if @is_out() { @covers_jumps(result) }
  claim result == 0.0 or (@jump is some(jump) and result == jump) or any high in @all_predictions {
    any low in @all_predictions {
      @is_recent(high) and @is_recent(low) and result == high.offset - low.offset
    }
  }

  max(@worst_at(@now), @jump else 0.0)
}

// The worst miss in the window that ends at a sample.
fn Misses.worst_at(self, sample: Int) -> F64 {
  proved require every prediction in @all_predictions { prediction.sample <= sample }

  claim result >= 0.0
  claim every high in @all_predictions {
    every low in @all_predictions {
      if high.sample >= sample - @window and low.sample >= sample - @window and is_miss(high, low) {
        high.offset - low.offset <= result
      }
    }
  }

  claim result == 0.0 or any high in @all_predictions {
    any low in @all_predictions {
      high.sample >= sample - @window
        and low.sample >= sample - @window
        and result == high.offset - low.offset
    }
  }

  var first = 0
  while first < @last_predictions.size and @last_predictions[first].sample < sample - @window {
    first += 1
  }

  spread(@last_predictions, first)
}

// The latest real reading, however old it is.
pub fn Misses.latest(self) -> DatedOffset? {
  claim match result {
    none => @all_readings.is_empty()
    some(reading) => @all_readings.last() is some(last) and identical(reading, last)
  }

  @last_readings.last()
}

// How far apart the offsets are, from position `first` on. This is 0 if rounding explains all of
// that, as it does if one value fits them all.
pub fn spread(offsets: Deque<DatedOffset>, first: Size = 0) -> F64 {
  claim result >= 0.0
  claim every high in first..offsets.size {
    every low in first..offsets.size {
      if is_miss(offsets[high], offsets[low]) {
        offsets[high].offset - offsets[low].offset <= result
      }
    }
  }

  claim result == 0.0 or any high in first..offsets.size {
    any low in first..offsets.size { result == offsets[high].offset - offsets[low].offset }
  }

  var lowest = F64.infinity(), highest = -F64.infinity()
  var fits_from = -F64.infinity(), fits_to = F64.infinity()
  for at in first..offsets.size {
    invariant lowest <= fits_to and fits_from <= highest
    invariant lowest == F64.infinity()
      or any low in first..at { identical(lowest, offsets[low].offset) }
    invariant highest == -F64.infinity()
      or any high in first..at { identical(highest, offsets[high].offset) }
    invariant every done in first..at {
      DatedOffset { offset, rounding, .. } = offsets[done]
      not (offset < lowest
        or offset > highest
        or offset - rounding > fits_from
        or offset + rounding < fits_to)
    }

    DatedOffset { offset, rounding, .. } = offsets[at]
    if offset < lowest { lowest = offset }
    if offset > highest { highest = offset }
    if offset - rounding > fits_from { fits_from = offset - rounding }
    if offset + rounding < fits_to { fits_to = offset + rounding }
  }

  prove every high in first..offsets.size {
    every low in first..offsets.size {
      if is_miss(offsets[high], offsets[low]) {
        offsets[high].offset - offsets[low].offset <= highest - lowest
      }
    }
  } by {
    widening(offsets[high].offset, offsets[low].offset, highest, lowest)
  }

  if fits_from <= fits_to { 0.0 } else { highest - lowest }
}

proof fn widening(high: F64, low: F64, highest: F64, lowest: F64) {
  claim if lowest <= low < high <= highest { high - low <= highest - lowest }

  prove if low < high <= highest { high - low <= highest - low }
}
