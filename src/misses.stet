// How far the recent predictions of one output have missed.
//
// A prediction assumes that the output's offset from the model will last. So, given the commands
// that were really sent, its error is just how far the offset has since moved. The spread of the
// recent offsets is then the worst miss at any distance ahead, and catches a slow drift that looks
// harmless from one sample to the next.

pub type Misses { window: Size, offsets: Deque<Offset> }

// An offset is only known to within rounding.
data Offset { low: F64, high: F64 }

// Counts the predictions that were made in the last `window` samples.
pub fn Misses.new(window: Size) -> Misses { Misses { window, offsets: Deque() } }

pub fn Misses.record(edit self, offset: F64, rounding: F64) {
  if @offsets.size > @window { @offsets.pop_front() }
  @offsets.push_back(Offset { low: offset - rounding, high: offset + rounding })
}

// This is 0 if rounding explains all of the spread, and otherwise errs on the large side.
pub fn Misses.worst(self) -> F64 {
  var lowest = F64.infinity(), highest = -F64.infinity()
  var common = Offset { low: -F64.infinity(), high: F64.infinity() }
  for offset in @offsets {
    if offset.low < lowest { lowest = offset.low }
    if offset.high > highest { highest = offset.high }
    if offset.low > common.low { common.low = offset.low }
    if offset.high < common.high { common.high = offset.high }
  }

  if common.low <= common.high { 0.0 } else { highest - lowest }
}
