// How far the recent predictions of one output have missed.
//
// A prediction assumes that the output's offset from the model will last. So, given the commands
// that were really sent, its error is just how far the offset has since moved. The spread of the
// recent offsets is then the worst miss at any distance ahead, and catches a slow drift that looks
// harmless from one sample to the next.

import ./predictor { Rounding }

// A jump in the measurements is believed once it has outlasted this many measured samples.
const longest_glitch = 3

pub type Misses {
  window: Size,
  // The number of the latest sample, whether it was measured or not.
  now: Int = 0,
  // The latest measured samples, oldest first. They cover both the window and a glitch.
  readings: Deque<Reading> = Deque(),
}

// An offset is only known to within its rounding.
data Reading { sample: Int, offset: F64, rounding: Rounding }

// Counts the predictions that were made in the last `window` samples.
pub fn Misses.new(window: Size) -> Misses { Misses { window } }

// Moves on to a sample that was measured.
pub fn Misses.record(edit self, offset: F64, rounding: Rounding) {
  @now += 1
  if @readings.size > max(@window, longest_glitch) { @readings.pop_front() }
  @readings.push_back(Reading { sample: @now, offset, rounding })
}

// Moves on to a sample that wasn't measured. It makes no prediction and no miss.
pub fn Misses.skip(edit self) { @now += 1 }

pub fn Misses.worst(self) -> F64 {
  var first = 0
  while first < @readings.size and @readings[first].sample < @now - @window { first += 1 }
  @spread_from(first)
}

// How much of the latest offset is too new to tell from a sensor's glitch. Time alone confirms
// nothing, so this counts readings, however old they are.
pub fn Misses.doubt(self) -> F64 { @spread_from(max(@readings.size - longest_glitch - 1, 0)) }

// This is 0 if rounding explains all of the spread, as it does if one value fits every reading.
fn Misses.spread_from(self, first: Size) -> F64 {
  claim result >= 0.0

  var lowest = F64.infinity(), highest = -F64.infinity()
  var fits_from = -F64.infinity(), fits_to = F64.infinity()
  for at in first..@readings.size {
    invariant lowest <= fits_to and fits_from <= highest

    Reading { offset, rounding, .. } = @readings[at]
    if offset < lowest { lowest = offset }
    if offset > highest { highest = offset }
    if offset - rounding > fits_from { fits_from = offset - rounding }
    if offset + rounding < fits_to { fits_to = offset + rounding }
  }

  if fits_from <= fits_to { 0.0 } else { highest - lowest }
}
