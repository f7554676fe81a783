// Where a command would leave one limit's output, if it were held for good. Unlike an Outlook, this
// ignores passing overshoots, margins that misses have widened, and readings that may be a glitch.

import ./breach { LastingBreach }
import ./limit { Limit }
import ./matrix
import ./misses { LastReadings }
import ./predictor { Forecast }
import ./rounding { Precision, rounding_of }
import ./specs/limit_spec { excess_of, is_enforceable }
import ./specs/prospect_spec { lasting_push, leaves_breach, settled }

pub data Prospect {
  limit: Limit,
  // What a unit of each input adds to the output for good.
  gains: List<F64>,
  // The most that it adds or takes away meanwhile.
  swings: List<F64>,
  offset: F64,
  // How much of a breach is put down to rounding.
  tolerance: F64,
}

pub type Fraction = F64 where 0.0 <= it <= 1.0

// How much of a move brings an output back to its min_margin, and how much to its target.
pub data Need { to_margin: Fraction, to_target: Fraction }

// Goes by whichever reading is kindest to the limit, and by the latest in a tie.
pub fn Prospect.new(
  limit: Limit,
  band_width: F64,
  forecast: Forecast,
  readings: LastReadings,
  previous: [F64],
) -> Prospect {
  proved require is_enforceable(limit) and band_width >= 0.0 and readings.size > 0

  claim prospect_spec.is_fair(result, limit, forecast)
  claim prospect_spec.is_kindest(result, readings, previous)
  claim prospect_spec.trusts_a_good_reading(result, readings, previous)

  gains = forecast.step_responses.map(response => response[response.size - 1])
  swings = forecast.step_responses.map(response => matrix.peak(response))
  latest = readings.last() else panic("an output that's predicted has been read")
  var offset = latest.offset, least = limit.excess(settle(latest.offset, gains, previous))
  for at, reading in readings {
    invariant identical(least, excess_of(limit, settled(offset, gains, previous)))
    invariant any chosen in readings { identical(offset, chosen.offset) }
    invariant every done in 0..at {
      least <= excess_of(limit, settled(readings[done].offset, gains, previous))
    }

    excess = limit.excess(settle(reading.offset, gains, previous))
    if excess < least { (offset, least) = (reading.offset, excess) }
  }

  tolerance = Precision(forecast.scale, offset, band_width).tolerance(limit)
  prospect = Prospect { limit, gains, swings, offset, tolerance }
  proof prospect_spec.the_kindest_is_good(prospect, readings, previous)
  prospect
}

// This adds in the same order as a forecast does, so that the two agree to the bit.
fn settle(offset: F64, gains: [F64], command: [F64]) -> F64 {
  require gains.size == command.size

  claim identical(result, settled(offset, gains, command))

  var value = offset
  for input, level in command { value += level * gains[input] }
  value
}

// How far past the limit's min_margin the output would settle. It's negative if it's clear of it.
fn Prospect.depth(self, command: [F64]) -> F64 {
  @limit.excess(settle(@offset, @gains, command)) + @limit.min_margin
}

pub fn Prospect.is_breached(self, command: [F64]) -> Bool {
  claim result == leaves_breach(self, command)

  @depth(command) > @tolerance
}

// The depth to aim at. An output that first moves the wrong way could never leave a depth of 0.
fn Prospect.target(self) -> F64 { -@tolerance / 2.0 }

// How much a move adds to the depth. Subtracting depths would lose a small move beside a huge
// offset.
fn Prospect.push(self, from: [F64], to: [F64]) -> F64 {
  claim identical(result, lasting_push(self, from, to))

  var effect = 0.0
  for input, level in to { effect += (level - from[input]) * @gains[input] }

  @limit.outward(effect)
}

// An output that only swings never ends exactly where it began, and nor does one in which the
// inputs cancel. So the easing has to be more than the rounding of those swings too.
pub fn Prospect.eases_breach(self, from: [F64], to: [F64]) -> Bool {
  swing = matrix.magnitude(@swings, List.filled_by(to.size, input => to[input] - from[input]))
  @is_breached(from) and -@push(from, to) > max(@tolerance, rounding_of(swing))
}

pub fn Prospect.starts_breach(self, from: [F64], to: [F64]) -> Bool {
  @is_breached(to) and not @is_breached(from)
}

// Whether a move starts a lasting breach, or deepens one.
pub fn Prospect.is_harmed(self, from: [F64], to: [F64]) -> Bool {
  if @is_breached(from) { not (@push(from, to) <= @tolerance) } else { @is_breached(to) }
}

// How much of a move it takes to end a breach. It's 0 unless the move eases one.
pub fn Prospect.need(self, from: [F64], to: [F64]) -> Need {
  if not @eases_breach(from, to) { return Need { to_margin: 0.0, to_target: 0.0 } }
  (depth, easing) = (@depth(from), -@push(from, to))
  Need { to_margin: share(depth, easing), to_target: share(depth - @target(), easing) }
}

// How much may be made of a move that would start a breach. A trimmed step stops short of a margin
// by up to twice the rounding, and what it leaves isn't room.
pub fn Prospect.room(self, from: [F64], to: [F64]) -> Fraction {
  spare = @target() - @depth(from)
  if spare > 2.0 * @tolerance { share(spare, @push(from, to)) } else { 0.0 }
}

// How much of a move covers a distance, up to all of it. It's 0 if overflow leaves no answer.
fn share(distance: F64, whole: F64) -> Fraction {
  ratio = distance / whole
  if ratio > 0.0 { min(ratio, 1.0) } else { 0.0 }
}

pub fn Prospect.report(self, previous: [F64]) -> LastingBreach {
  LastingBreach { limit: @limit, settles_at: settle(@offset, @gains, previous) }
}
