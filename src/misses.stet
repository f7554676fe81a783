// How far the recent predictions of one output have missed.
//
// A prediction assumes that the output's offset from the model will last. So, given the commands
// that were really sent, its error is just how far the offset has since moved. The spread of the
// recent offsets is then the worst miss at any distance ahead, and catches a slow drift that looks
// harmless from one sample to the next.

import ./predictor { Rounding }

// A jump in the measurements is believed once it has outlasted this many measured samples.
const longest_glitch = 3

pub type Misses {
  pub readonly window: Size,
  // The number of the latest sample, whether it was measured or not.
  pub readonly now: Int = 0,
  // What the latest predictions went by, oldest first. They cover the window.
  predictions: Deque<Reading> = Deque(),
  // The latest of those that were really measured. They're more than a glitch can spoil.
  readings: Deque<Reading> = Deque(),
  // While the sensor is out, how much of the carried offset may be a glitch. It's a miss at any
  // age.
  pub readonly jump: F64? = none,
  // Every prediction and every real reading that there has ever been, for the claims.
  pub readonly history: ProofOnly<List<Reading>> = proof_only([]),
  pub readonly taken: ProofOnly<List<Reading>> = proof_only([]),
}
  claim every later, reading in @history {
    reading.sample <= @now and every earlier in 0..later {
      @history[earlier].sample <= reading.sample - (later - earlier)
    }
  }
  claim every reading in @taken {
    any prediction in @history { identical(prediction, reading) }
  }
  claim is_tail(@predictions, @history) and is_tail(@readings, @taken)
  claim @predictions.size == @history.size or @predictions.size > @window
  claim @readings.size == min(@taken.size, longest_glitch + 1)
  claim (@jump is not none) == @is_out()
  claim if @jump is some(jump) { @covers_jumps(jump) and @is_within_jumps(jump) }

spec fn is_tail(kept: Deque<Reading>, all: [Reading]) -> Bool {
  kept.size <= all.size
    and every at in 0..kept.size { identical(kept[at], all[all.size - kept.size + at]) }
}

// An offset is only known to within its rounding.
pub data Reading { sample: Int, offset: F64, rounding: Rounding }

pub spec fn Misses.is_recent(self, reading: Reading) -> Bool { reading.sample >= @now - @window }

// Whether a reading was recent when the latest one was taken.
pub spec fn Misses.was_recent(self, reading: Reading) -> Bool {
  @taken.last() is some(latest) and latest.sample - @window <= reading.sample <= latest.sample
}

// Whether the latest step lacked a reading.
pub spec fn Misses.is_out(self) -> Bool {
  @history.last() is some(prediction)
    and @taken.last() is some(latest)
    and prediction.sample > latest.sample
}

// The positions of the last four real readings start here.
pub spec fn Misses.last_four(self) -> Int { max(@taken.size - 4, 0) }

// Whether an amount covers each jump among those readings that was a miss at the latest of them.
pub spec fn Misses.covers_jumps(self, amount: F64) -> Bool {
  amount >= 0.0 and every from in @last_four()..@taken.size {
    every to in @last_four()..@taken.size {
      (high, low) = (@taken[from], @taken[to])
      if @was_recent(high) and @was_recent(low) and is_miss(high, low) {
        high.offset - low.offset <= amount
      }
    }
  }
}

// Whether it's no more than their spread, or than the worst miss at the latest of them.
pub spec fn Misses.is_within_jumps(self, amount: F64) -> Bool {
  amount == 0.0
    or ((any from in @last_four()..@taken.size {
      any to in @last_four()..@taken.size { amount <= @taken[from].offset - @taken[to].offset }
    })
      and any high in @history {
        any low in @history {
          @was_recent(high) and @was_recent(low) and amount <= high.offset - low.offset
        }
      })
}

// Whether one offset is above another by more than rounding explains.
pub spec fn is_miss(high: Reading, low: Reading) -> Bool {
  high.offset - high.rounding > low.offset + low.rounding
}

// Whether `after` is one sample on from this, and has gained just these predictions and readings.
pub spec fn Misses.leads_to(
  self,
  after: Misses,
  predictions: [Reading],
  readings: [Reading],
) -> Bool {
  after.now == @now + 1
    and after.window == @window
    and identical(after.history, @history + predictions)
    and identical(after.taken, @taken + readings)
}

// Counts the predictions that were made in the last `window` samples.
pub fn Misses.new(window: Size) -> Misses { Misses { window } }

// Moves on to a sample that was measured.
pub fn Misses.record(edit self, offset: F64, rounding: Rounding) {
  claim {
    gained = Reading { sample: @now, offset, rounding }
    (old self).leads_to(self, [gained], [gained])
  }

  @now += 1
  reading = Reading { sample: @now, offset, rounding }
  push(edit @predictions, reading, @window)
  push(edit @readings, reading, longest_glitch)
  @history = proof_only(@history + [reading])
  @taken = proof_only(@taken + [reading])
  @jump = none
}

// Moves on to a sample whose reading is missing. It's predicted from the latest reading, so it
// shows no miss itself, but the next reading may show that it missed.
pub fn Misses.carry(edit self) {
  claim (old @taken).last() is some(latest)
    and (old self).leads_to(self, [Reading { ..latest, sample: @now }], [])

  latest = @latest() else panic("only an output that's been read is carried")
  @jump = @jump else min(@doubt(), @worst_at(latest.sample))
  @now += 1
  prediction = Reading { ..latest, sample: @now }
  push(edit @predictions, prediction, @window)
  @history = proof_only(@history + [prediction])
}

// Adds the newest, and keeps no more than `earlier` of those before it.
fn push(edit kept: Deque<Reading>, newest: Reading, earlier: Size) {
  if kept.size > earlier { kept.pop_front() }
  kept.push_back(newest)
}

// Moves on to a sample that was bypassed. It makes no prediction and no miss.
pub fn Misses.skip(edit self) {
  claim (old self).leads_to(self, [], [])

  @now += 1
}

// The worst miss in the window, or the jump before a dropout if that's worse.
pub fn Misses.worst(self) -> F64 {
  claim result >= 0.0
  claim every high in @history {
    every low in @history {
      if @is_recent(high) and @is_recent(low) and is_miss(high, low) {
        high.offset - low.offset <= result
      }
    }
  }

  claim if @is_out() { @covers_jumps(result) }
  claim result == 0.0 or (@jump is some(jump) and result == jump) or any high in @history {
    any low in @history {
      @is_recent(high) and @is_recent(low) and result == high.offset - low.offset
    }
  }

  max(@worst_at(@now), @jump else 0.0)
}

// The worst miss in the window that ends at a sample.
fn Misses.worst_at(self, sample: Int) -> F64 {
  proved require every prediction in @history { prediction.sample <= sample }

  claim result >= 0.0
  claim every high in @history {
    every low in @history {
      if high.sample >= sample - @window and low.sample >= sample - @window and is_miss(high, low) {
        high.offset - low.offset <= result
      }
    }
  }

  claim result == 0.0 or any high in @history {
    any low in @history {
      high.sample >= sample - @window
        and low.sample >= sample - @window
        and result == high.offset - low.offset
    }
  }

  var first = 0
  while first < @predictions.size and @predictions[first].sample < sample - @window { first += 1 }
  spread_from(@predictions, first)
}

// How much of the latest offset is too new to tell from a sensor's glitch. Time alone confirms
// nothing, so this counts readings, however old they are.
pub fn Misses.doubt(self) -> F64 { spread_from(@readings, 0) }

// The latest real reading, however old it is.
pub fn Misses.latest(self) -> Reading? {
  claim match result {
    none => @taken.is_empty()
    some(reading) => @taken.last() is some(last) and identical(reading, last)
  }

  @readings.last()
}

// The offsets of the last four real readings, however old they are.
pub fn Misses.offsets(self) -> List<F64> {
  claim @are_last_offsets(result)

  List.filled_by(@readings.size, at => @readings[at].offset)
}

pub spec fn Misses.are_last_offsets(self, offsets: [F64]) -> Bool {
  offsets.size == @taken.size - @last_four() and every at in @last_four()..@taken.size {
    identical(offsets[at - @last_four()], @taken[at].offset)
  }
}

// The earlier offsets that advice goes by. They make four real readings with this sample's, or
// without it if it's missing, and that's more than a glitch can spoil.
pub fn Misses.last_offsets(self, is_missing: Bool) -> List<F64> {
  claim result.size == min(@taken.size, if is_missing { 4 } else { 3 })
  claim every at, offset in result {
    identical(offset, @taken[@taken.size - result.size + at].offset)
  }

  count = if is_missing { @readings.size } else { min(@readings.size, longest_glitch) }
  List.filled_by(count, at => @readings[@readings.size - count + at].offset)
}

// This is 0 if rounding explains all of the spread, as it does if one value fits every reading.
fn spread_from(readings: Deque<Reading>, first: Size) -> F64 {
  claim result >= 0.0
  claim every high in first..readings.size {
    every low in first..readings.size {
      if is_miss(readings[high], readings[low]) {
        readings[high].offset - readings[low].offset <= result
      }
    }
  }

  claim result == 0.0 or any high in first..readings.size {
    any low in first..readings.size { result == readings[high].offset - readings[low].offset }
  }

  var lowest = F64.infinity(), highest = -F64.infinity()
  var fits_from = -F64.infinity(), fits_to = F64.infinity()
  for at in first..readings.size {
    invariant lowest <= fits_to and fits_from <= highest
    invariant lowest == F64.infinity()
      or any low in first..at { identical(lowest, readings[low].offset) }
    invariant highest == -F64.infinity()
      or any high in first..at { identical(highest, readings[high].offset) }
    invariant every done in first..at {
      Reading { offset, rounding, .. } = readings[done]
      not (offset < lowest
        or offset > highest
        or offset - rounding > fits_from
        or offset + rounding < fits_to)
    }

    Reading { offset, rounding, .. } = readings[at]
    if offset < lowest { lowest = offset }
    if offset > highest { highest = offset }
    if offset - rounding > fits_from { fits_from = offset - rounding }
    if offset + rounding < fits_to { fits_to = offset + rounding }
  }

  prove every high in first..readings.size {
    every low in first..readings.size {
      if is_miss(readings[high], readings[low]) {
        readings[high].offset - readings[low].offset <= highest - lowest
      }
    }
  } by {
    widening(readings[high].offset, readings[low].offset, highest, lowest)
  }

  if fits_from <= fits_to { 0.0 } else { highest - lowest }
}

proof fn widening(high: F64, low: F64, highest: F64, lowest: F64) {
  claim if lowest <= low < high <= highest { high - low <= highest - lowest }

  prove if low < high <= highest { high - low <= highest - low }
}
