// What one limit has to say about the commands that could be sent at this sample.

import ./limit { Breach, Limit }
import ./misses { LastReadings, spread }
import ./predictor { Forecast }
import ./rounding { Noise, Precision, padded, rounding_of, swamped_by }
import ./rules { is_about }
import ./terms {
  clears, excess_at, excused, holds_within, is_within, push_at, size_of, spares, spares_at,
  stays_in_breach, where_margins_met,
}
import ./trimming { due_leeway, fills, fits, share_at }

pub data Outlook {
  limit: Limit,
  forecast: Forecast,
  margin: F64,
  last_readings: LastReadings,
  precision: Precision,
  // How much the min_margins leave free between this limit and the one opposite, or infinity.
  free_width: F64,
}
  where limit.bound.is_finite()
    and limit.min_margin.is_finite()
    and 0.0 <= limit.min_margin <= margin
    and free_width >= 0.0

// A move normally keeps every margin. If that would leave an output in breach for good, a recovery
// may go further.
pub type Mode = normal | recovery

// A move may raise an excess as far as the ceiling. One that has to be trimmed aims at the target,
// which is a little lower so that rounding doesn't carry it over.
pub data Leeway { ceiling: F64, target: F64 }

// How far past the bound the output is at each coming sample, if `command` is held.
pub fn Outlook.excesses(self, command: [F64]) -> List<F64> {
  claim result.size == @forecast.drift.size
  claim every sample, excess in result { identical(excess, excess_at(self, command, sample)) }

  @forecast.under(command).map(value => @limit.excess(value))
}

fn Outlook.settled_excess(self, path: [F64]) -> F64 {
  @limit.excess(path.last() else panic("a forecast is never empty"))
}

pub fn Outlook.settles_clear(self, command: [F64]) -> Bool {
  @settled_excess(@forecast.under(command)) <= @tolerance() - @margin
}

// How much a move adds to each excess.
fn Outlook.pushes(self, previous: [F64], command: [F64]) -> List<F64> {
  claim result.size == @forecast.drift.size
  claim every sample, push in result { identical(push, push_at(self, previous, command, sample)) }

  @forecast.effect(previous, command).map(change => @limit.outward(change))
}

fn Outlook.stays_under(self, path: [F64], ceiling: F64) -> Bool {
  claim if ceiling < F64.infinity() {
    result == every value in path { is_within(@limit, value, ceiling) }
  }

  path.all(value => @limit.excess(value) <= ceiling)
}

// Whether a command is predicted to stay inside the limit by the whole margin.
pub fn Outlook.is_clear(self, command: [F64]) -> Bool {
  claim result == clears(self, command)

  @stays_under(@forecast.under(command), -@margin)
}

// These two are about holding still. A process may rest right on a limit or a margin, so they
// excuse what is only rounding.
pub fn Outlook.breaks_limit(self, previous: [F64]) -> Bool {
  claim result == not holds_within(self, previous, excused(self))

  not @stays_under(@forecast.holding(previous), @tolerance())
}

pub fn Outlook.breaks_margin(self, previous: [F64]) -> Bool {
  claim result == not holds_within(self, previous, excused(self) - @margin)

  not @stays_under(@forecast.holding(previous), @tolerance() - @margin)
}

// Whether a move keeps each excess under the ceiling, or else no worse than holding leaves it.
// Without that second case, a breach that no command can reach in time would block every move,
// including the one that ends it.
pub fn Outlook.allows(self, previous: [F64], command: [F64], ceiling: F64) -> Bool {
  claim result == spares(self, previous, command, ceiling)

  pushes = @pushes(previous, command)
  noise = @noise(previous, command)
  for sample, excess in @excesses(command) {
    if not is_harmless(excess, pushes[sample], ceiling, noise) { return false }
  }

  true
}

fn is_harmless(excess: F64, push: F64, ceiling: F64, noise: Noise) -> Bool {
  excess <= ceiling or (excess.is_finite() and (push <= 0.0 or noise.excuses(push, excess)))
}

fn Outlook.noise(self, previous: [F64], command: [F64]) -> Noise {
  require previous.size == command.size

  claim identical(result.push, terms.noise_push(self, previous, command))
  claim identical(result.ceiling, terms.noise_ceiling(self, previous))

  @precision.noise(@limit, previous, command, @kept_margin(previous))
}

// The margin that holding would keep: all of it, 0 for just the limit, or none.
fn Outlook.kept_margin(self, previous: [F64]) -> F64? {
  if not @breaks_margin(previous) { return @margin }
  if @breaks_limit(previous) { none } else { 0.0 }
}

pub fn Outlook.leeway(self, previous: [F64], request: [F64], mode: Mode) -> Leeway {
  claim identical(result, due_leeway(self, previous, request, mode))
  claim identical(result.ceiling, -@margin) or (mode is :recovery and result.ceiling > -@margin)

  // A recovery only goes past a limit that holding would break.
  claim if holds_within(self, previous, excused(self)) { result.ceiling <= 0.0 }

  // It only goes into the min_margin of a limit whose margin holding would never clear.
  claim stays_in_breach(self, previous) or result.ceiling <= -@limit.min_margin

  // Unless margins overlap, it deepens a breach by no more than the request would ease it, or than
  // any one reading would allow.
  claim rules.bounds_recovery(self, previous, request, result.ceiling)

  settled = @settled_excess(@forecast.holding(previous))
  asked = @settled_excess(@forecast.under(request))
  is_retreat = asked < settled and @eases(previous, request)
  ceiling = match mode {
    :normal => -@margin
    :recovery => @recovery_ceiling(settled, asked, is_retreat)
  }

  // Some outputs first move the wrong way. One that has settled on the usual target could never
  // leave it, so a retreat may use half of the room that's left.
  target = ceiling - @precision.shortfall(@limit)
  if is_retreat and settled < ceiling {
    return Leeway { ceiling, target: max(target, (settled + ceiling) / 2.0) }
  }

  Leeway { ceiling, target }
}

// Whether a move brings the output back for good, by more than the rounding of its whole swing.
// An output that only swings, such as a speed, never ends exactly where it began.
fn Outlook.eases(self, previous: [F64], request: [F64]) -> Bool {
  claim result == trimming.eases(self, previous, request)

  pushes = @pushes(previous, request)
  lasting = pushes.last() else panic("a forecast is never empty")
  pushes.all(push => rounding_of(push) < -lasting)
}

// `settled` and `asked` are the excesses that holding and the request would leave for good. A move
// can't be taken back, so it gets no more room than it would whichever reading is the right one.
fn Outlook.recovery_ceiling(self, settled: F64, asked: F64, is_retreat: Bool) -> F64 {
  claim identical(result, -@margin)
    or result <= where_margins_met(self)
    or (settled > -@margin
      and result <= settled + (settled - asked)
      and every reading in @last_readings {
        result <= settled + terms.steady_room(self, settled, reading.offset)
      })

  var ceiling = -@margin

  // Margins that overlap would block moves in both directions, so each stops where they met. They
  // widen equally, so that's the middle of what their min_margins leave free. A glitch could hide
  // where that is, by as much as the readings disagree.
  disagreement = padded(spread(@last_readings))
  middle = -@limit.min_margin - (@free_width / 2.0 + disagreement)
  prove @free_width / 2.0 <= @free_width / 2.0 + disagreement
  prove middle <= where_margins_met(self)
  if middle > ceiling { ceiling = middle }

  // To get past a wrong-way start, a retreat may briefly double the breach that it's easing. If
  // that's only a breach of the margin, it still has to keep the limit.
  if is_retreat and settled > -@margin {
    doubled = if settled > @tolerance() { 2.0 * settled } else { min(2.0 * settled + @margin, 0.0) }
    room = @least_room(settled)
    trusted = min(doubled, settled + room)
    prove every more: F64 {
      if room <= more and not trusted.is_nan() { trusted <= settled + more }
    }

    // Nor may it deepen the breach by more than the request eases it. A glitch shifts both excesses
    // alike, so it adds no room here.
    earned = min(trusted, settled + (settled - asked))
    if earned > ceiling { ceiling = earned }
  }

  ceiling
}

// The least that any recent reading would let a recovery add to the settled excess.
fn Outlook.least_room(self, settled: F64) -> F64 {
  claim identical(result, trimming.least_room(self, settled, @last_readings.size))
  claim result.is_nan() or every reading in @last_readings {
    result <= terms.steady_room(self, settled, reading.offset)
  }

  var least = F64.infinity()
  for reading in @last_readings { least = min(least, @steady_room(settled, reading.offset)) }

  least
}

// The room that there would be if an offset had been steady, with no margin but the min_margin.
fn Outlook.steady_room(self, settled: F64, offset: F64) -> F64 {
  claim identical(result, trimming.due_room(self, settled, offset))
  claim result.is_nan() or result <= terms.steady_room(self, settled, offset)

  shift = @limit.outward(offset - @forecast.offset)
  excess = settled + shift
  room = if excess > @tolerance() {
    excess
  } else {
    min((excess + @limit.min_margin).abs(), -excess)
  }

  room - swamped_by(shift)
}

// The largest fraction of the requested change that fits in the leeway.
pub fn Outlook.largest_fraction(self, previous: [F64], request: [F64], leeway: Leeway) -> F64 {
  claim 0.0 <= result <= 1.0 and fits(self, previous, request, leeway, result)
  claim spares(self, previous, request, leeway.ceiling)
    or fills(self, previous, request, leeway, result)

  held = @excesses(previous)
  pushes = @pushes(previous, request)
  noise = @noise(previous, request)
  var fraction = 1.0
  for sample, asked in @excesses(request) {
    invariant 0.0 < fraction <= 1.0
    invariant every done in 0..sample {
      spares_at(self, previous, request, leeway.ceiling, done)
        or fraction <= share_at(self, previous, request, leeway.target, done)
    }

    invariant fills(self, previous, request, leeway, fraction)
      or (fraction == 1.0
        and every done in 0..sample { spares_at(self, previous, request, leeway.ceiling, done) })

    if is_harmless(asked, pushes[sample], leeway.ceiling, noise) { continue }

    // The model is linear, so the excess at each sample is linear in the fraction.
    room = leeway.target - held[sample]
    share = room / pushes[sample]
    if not (share > 0.0) { return 0.0 }
    if share < fraction { fraction = share }
  }

  fraction
}

// How much of a breach is excused.
pub fn Outlook.tolerance(self) -> F64 {
  claim identical(result, excused(self)) and result.is_finite() and result >= 0.0
  claim if size_of(@limit) > 0.0 { result <= 1e-6 * size_of(@limit) }

  spec size = size_of(@limit)
  prove size.is_finite() and size >= 0.0
  prove if size > 0.0 {
    (1e-6 * size).is_finite()
  } else {
    1e-9 * size == 0.0 and terms.rounding(self) == @precision.of_output
  }

  @precision.tolerance(@limit)
}

pub fn Outlook.worst_point(self, path: [F64]) -> Breach {
  claim is_about(result, self) and rules.gives_the_worst(result, self, path)

  worst = path.find_max_by(value => @limit.excess(value)) else panic("a forecast is never empty")

  // Rounding can put the worst point anywhere on a level stretch, so go by where that begins.
  nearly = @limit.excess(path[worst]) - @precision.rounding(@limit)
  samples_ahead = path[..worst].find_where(value => not (@limit.excess(value) < nearly)) else worst
  Breach { limit: @limit, margin: @margin, predicted: path[worst], samples_ahead }
}
