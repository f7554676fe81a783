// How far the recent predictions of one output have missed.
//
// A prediction assumes that the output's offset from the model will last. So, given the commands
// that were really sent, its error is just how far the offset has since moved. The spread of the
// recent offsets is then the worst miss at any distance ahead, and catches a slow drift that looks
// harmless from one sample to the next.

// A jump in the measurements is believed once it has outlasted this many measured samples.
const longest_glitch = 3

pub type Misses {
  window: Size,
  // The number of the latest sample, whether it was measured or not.
  now: Int = 0,
  // The latest measured samples, oldest first. They cover both the window and a glitch.
  readings: Deque<Reading> = Deque(),
}

data Reading { sample: Int, offset: Offset }

// An offset is only known to within rounding.
data Offset { low: F64, high: F64 }

// Counts the predictions that were made in the last `window` samples.
pub fn Misses.new(window: Size) -> Misses { Misses { window } }

// Moves on to a sample that was measured.
pub fn Misses.record(edit self, offset: F64, rounding: F64) {
  @now += 1
  if @readings.size > max(@window, longest_glitch) { @readings.pop_front() }
  @readings.push_back(Reading {
    sample: @now,
    offset: Offset { low: offset - rounding, high: offset + rounding },
  })
}

// Moves on to a sample that wasn't measured. It makes no prediction and no miss.
pub fn Misses.skip(edit self) { @now += 1 }

pub fn Misses.worst(self) -> F64 {
  var first = 0
  while first < @readings.size and @readings[first].sample < @now - @window { first += 1 }
  @spread_from(first)
}

// How much of the latest offset is too new to tell from a sensor's glitch. Time alone confirms
// nothing, so this counts readings, however old they are.
pub fn Misses.doubt(self) -> F64 { @spread_from(max(@readings.size - longest_glitch - 1, 0)) }

// This is 0 if rounding explains all of the spread, and otherwise errs on the large side.
fn Misses.spread_from(self, first: Size) -> F64 {
  var lowest = F64.infinity(), highest = -F64.infinity()
  var common = Offset { low: -F64.infinity(), high: F64.infinity() }
  for at in first..@readings.size {
    offset = @readings[at].offset
    if offset.low < lowest { lowest = offset.low }
    if offset.high > highest { highest = offset.high }
    if offset.low > common.low { common.low = offset.low }
    if offset.high < common.high { common.high = offset.high }
  }

  if common.low <= common.high { 0.0 } else { highest - lowest }
}
