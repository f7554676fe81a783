// How far the recent predictions of one output have missed.
//
// A prediction assumes that the output's offset from the model will last. So, given the commands
// that were really sent, its error is just how far the offset has since moved. The spread of the
// recent offsets is then the worst miss at any distance ahead, and catches a slow drift that looks
// harmless from one sample to the next.

// A jump in the measurements is believed once it has outlasted this many samples.
const longest_glitch = 3

pub type Misses { window: Size, offsets: Deque<Offset> }

// An offset is only known to within rounding.
data Offset { low: F64, high: F64 }

// Counts the predictions that were made in the last `window` samples.
pub fn Misses.new(window: Size) -> Misses { Misses { window, offsets: Deque() } }

pub fn Misses.record(edit self, offset: F64, rounding: F64) {
  if @offsets.size > max(@window, longest_glitch) { @offsets.pop_front() }
  @offsets.push_back(Offset { low: offset - rounding, high: offset + rounding })
}

pub fn Misses.worst(self) -> F64 { @worst_of_last(@window) }

// How much of the latest offset is too new to tell from a sensor's glitch.
pub fn Misses.doubt(self) -> F64 { @worst_of_last(longest_glitch) }

// This is 0 if rounding explains all of the spread, and otherwise errs on the large side.
fn Misses.worst_of_last(self, samples: Size) -> F64 {
  var lowest = F64.infinity(), highest = -F64.infinity()
  var common = Offset { low: -F64.infinity(), high: F64.infinity() }
  for at in max(@offsets.size - samples - 1, 0)..@offsets.size {
    offset = @offsets[at]
    if offset.low < lowest { lowest = offset.low }
    if offset.high > highest { highest = offset.high }
    if offset.low > common.low { common.low = offset.low }
    if offset.high < common.high { common.high = offset.high }
  }

  if common.low <= common.high { 0.0 } else { highest - lowest }
}
