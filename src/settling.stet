// How many samples a model takes to settle.

import random
import ./matrix { Matrix, peak, times }
import ./model { ModelError }

// A model has settled once any starting state has shrunk to this fraction of its size.
pub const settled_fraction = 1e-12

// A command's effect on a state is spent once it has no more than this fraction of it left to come.
const spent_fraction = 1e-10

// A pulse that fades may stick at one of the smallest floats, and never reach 0. This is more than
// that adds to a state in one sample.
const underflow = 1e-315

// Following a start from each state costs the cube of their number, in every sample.
const most_starts = 16

// The one start that stands for them all is uneven by up to this fraction.
const unevenness = 1e-3

// Follows some starting states, a sample at a time, until they're negligible.
//
// What looks negligible may only be in small units, which `c` scales up again. So a pulse from each
// input also has to be spent in each state, which is measured against that state's own response.
pub fn settling_samples(a: Matrix, b: Matrix, max_horizon: Size) -> Size fails ModelError {
  power = RoughPower.new(a, max_horizon)
  if power.is_surely_too_slow(max_horizon) { fail :too_slow(max_horizon) }

  var starts = Starts.new(
    if a.size <= most_starts { matrix.identity(a.size) } else { [power.slowest_start()] }
  )

  var pulses = List.filled_by(b[0].size, input => Pulse.new(b.map(row => row[input])))
  for samples in 1..=max_horizon {
    starts.advance(a)
    remaining = peak(starts.left)
    if not remaining.is_finite() { fail :unstable }
    if remaining <= settled_fraction and are_spent(edit pulses, a, samples, starts) {
      return samples
    }
  }

  fail :too_slow(max_horizon)
}

// What `a` does over many samples, by repeated squaring, with a bound on its error. That's quick,
// but its rounding makes stable models with clustered poles look unstable. So it never gives the
// horizon. It only refuses a hopeless model early, and proposes a large model's start.
type RoughPower { entries: Matrix, samples: Int, error: F64 }

// Squares for as long as the power is neither negligible nor infinite, up to the longest horizon.
fn RoughPower.new(a: Matrix, max_horizon: Size) -> RoughPower {
  var entries = copy a, samples = 1, error = 0.0
  while samples < max_horizon {
    squared = matrix.product(entries, entries)
    if not (settled_fraction < matrix.norm(squared) < F64.infinity()) { break }

    size = matrix.norm(entries)
    error = (2.0 * size + error) * error + F64(a.size) * F64.epsilon() * size * size
    entries = squared
    samples *= 2
  }

  RoughPower { entries, samples, error }
}

// Whether it reached the longest horizon, and is too large there for any rounding to explain.
fn RoughPower.is_surely_too_slow(self, max_horizon: Size) -> Bool {
  // The diagonal adds up to what's left of the poles, and each would be negligible by then.
  var total = 0.0
  for state, row in @entries { total += row[state] }
  @samples >= max_horizon and total.abs() > F64(@entries.size) * (settled_fraction + @error)
}

// The start that a power shrinks least, which stands for all the others. The power may be wrong, so
// the start is a little uneven, and then no mode is missing from it.
fn RoughPower.slowest_start(self) -> List<F64> {
  largest = @entries.max_by(row => row.sum(entry => entry.abs())) else panic("a model has a state")
  var rng = random.new(0)
  largest.map(entry => (1.0 - unevenness * rng.float()) * if entry < 0.0 { -1.0 } else { 1.0 })
}

// Where each starting state has got to, how much they leave in each state between them, and how
// much there has been before.
type Starts { paths: Matrix, left: List<F64>, totals: List<F64> }

fn Starts.new(take paths: Matrix) -> Starts {
  states = paths[0].size
  Starts { paths, left: List.filled(states, 1.0), totals: List.filled(states, 0.0) }
}

fn Starts.advance(edit self, a: Matrix) {
  matrix.add_scaled(edit @totals, @left, 1.0)
  for edit path in @paths { path = times(a, path) }
  for state, edit left in @left { left = @paths.sum(path => path[state].abs()) }
}

// The most that a state can have gathered, if every state underflowed in every sample so far.
fn Starts.gathered_underflow(self, state: Size) -> F64 { underflow * @totals[state] }

// What's left of one input's pulse in each state, and how much there has been before.
type Pulse { samples: Size = 0, left: List<F64>, totals: List<F64> }

fn Pulse.new(take left: List<F64>) -> Pulse { Pulse { totals: List.filled(left.size, 0.0), left } }

fn Pulse.follow(edit self, a: Matrix, samples: Size) {
  while @samples < samples {
    for state, edit total in @totals { total += @left[state].abs() }
    @left = times(a, @left)
    @samples += 1
  }
}

// Whether it would add little to its totals, even if it lasted for as long again. A state whose
// flows balance, or that it never reaches, has nothing but underflow, which doesn't fade.
fn Pulse.is_spent(self, starts: Starts) -> Bool {
  every state, left in @left {
    F64(@samples) * left.abs() <= spent_fraction * @totals[state]
      or left.abs() <= starts.gathered_underflow(state)
  }
}

// Pulses only matter once the starts are negligible, so they catch up here.
fn are_spent(edit pulses: [Pulse], a: Matrix, samples: Size, starts: Starts) -> Bool {
  for edit pulse in pulses { pulse.follow(a, samples) }
  pulses.all(pulse => pulse.is_spent(starts))
}
