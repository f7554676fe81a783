// How many samples a model takes to settle.

import random
import ./matrix { Matrix, peak, times }
import ./model { ModelError }

// A model has settled once any starting state has shrunk to this fraction of its size.
pub const settled_fraction = 1e-12

// A command's effect on a state is spent once it has no more than this fraction of it left to come.
const spent_fraction = 1e-10

// A pulse that fades may stick at one of the smallest floats, and never reach 0. This is more than
// that adds to a state in one sample.
const underflow = 1e-315

// Following a start from each state costs the cube of their number, in every sample.
const most_starts = 16

// Follows some starting states until they're negligible. Repeated squaring would be quicker, but
// its rounding makes stable models with clustered poles look unstable.
//
// What looks negligible may only be in small units, which `c` scales up again. So a pulse from each
// input also has to be spent in each state, which is measured against that state's own response.
pub fn settling_samples(a: Matrix, b: Matrix, max_horizon: Size) -> Size fails ModelError {
  late = late_power(a, max_horizon)
  var paths: Matrix = if a.size <= most_starts {
    matrix.identity(a.size)
  } else {
    [slowest_start(late)]
  }

  var pulses = List.filled_by(b[0].size, input => Pulse.new(b.map(row => row[input])))

  // How much each state can gather of an error in every state at every sample.
  var gains = List.filled(a.size, 0.0), sizes = List.filled(a.size, 1.0)
  for samples in 1..=max_horizon {
    matrix.add_scaled(edit gains, sizes, 1.0)
    for edit path in paths { path = times(a, path) }
    for state, edit size in sizes { size = paths.sum(path => path[state].abs()) }

    remaining = peak(sizes)
    if not remaining.is_finite() { fail :unstable }
    if remaining <= settled_fraction {
      for edit pulse in pulses { pulse.follow(a, samples) }
      if pulses.all(pulse => pulse.is_spent(gains)) { return samples }
    }
  }

  fail :too_slow(max_horizon)
}

// Squares `a` for as long as that's neither negligible nor infinite, up to the longest horizon. It
// refuses a model only if the power is too large there for any rounding to explain.
fn late_power(a: Matrix, max_horizon: Size) -> Matrix fails ModelError {
  states = F64(a.size)
  var power = copy a, samples = 1, error = 0.0
  while samples < max_horizon {
    squared = matrix.product(power, power)
    if not (settled_fraction < matrix.norm(squared) < F64.infinity()) { return power }

    size = matrix.norm(power)
    error = (2.0 * size + error) * error + states * F64.epsilon() * size * size
    power = squared
    samples *= 2
  }

  // The diagonal adds up to what's left of the poles, and each would be negligible by now.
  var total = 0.0
  for state, row in power { total += row[state] }
  if total.abs() > states * (settled_fraction + error) { fail :too_slow(max_horizon) }
  power
}

// The start that a power shrinks least, which stands for all the others. The power may be wrong, so
// the start is a little uneven, and then no mode is missing from it.
fn slowest_start(power: Matrix) -> List<F64> {
  largest = power.max_by(row => row.sum(entry => entry.abs())) else panic("a model has a state")
  var rng = random.new(0)
  largest.map(entry => (1.0 - 1e-3 * rng.float()) * if entry < 0.0 { -1.0 } else { 1.0 })
}

// What's left of one input's pulse in each state, and how much there has been before.
type Pulse { samples: Size = 0, left: List<F64>, totals: List<F64> }

fn Pulse.new(take left: List<F64>) -> Pulse { Pulse { totals: List.filled(left.size, 0.0), left } }

fn Pulse.follow(edit self, a: Matrix, samples: Size) {
  while @samples < samples {
    for state, edit total in @totals { total += @left[state].abs() }
    @left = times(a, @left)
    @samples += 1
  }
}

// Whether it would add little to its totals, even if it lasted for as long again. A state whose
// flows balance, or that it never reaches, has nothing but underflow, which doesn't fade.
fn Pulse.is_spent(self, gains: [F64]) -> Bool {
  every state, left in @left {
    F64(@samples) * left.abs() <= spent_fraction * @totals[state]
      or left.abs() <= underflow * gains[state]
  }
}
