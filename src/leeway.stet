// How far a move may push one limit's output, and how much of a request fits in that.

import ./misses { spread }
import ./outlook { Outlook, is_harmless }
import ./rounding { padded, rounding_of, swamped_by }
import ./specs/leeway_spec { due_leeway, fills, fits, share_at, where_margins_met }
import ./specs/outlook_spec { allows, allows_at, holds_within, stays_in_breach }
import ./specs/rounding_spec { tolerance }

// A move normally keeps every margin. If that would leave an output in breach for good, a recovery
// may go further.
pub type Mode = normal | recovery

// A move may raise an excess as far as the ceiling. One that has to be trimmed aims at the target,
// which is a little lower so that rounding doesn't carry it over.
pub data Leeway { ceiling: F64, target: F64 }

pub fn Leeway.new(outlook: Outlook, previous: [F64], request: [F64], mode: Mode) -> Leeway {
  claim identical(result, due_leeway(outlook, previous, request, mode))
  claim identical(result.ceiling, -outlook.margin)
    or (mode is :recovery and result.ceiling > -outlook.margin)

  // A recovery only goes past a limit that holding would break.
  claim if holds_within(outlook, previous, tolerance(outlook)) { result.ceiling <= 0.0 }

  // It only goes into the min_margin of a limit whose margin holding would never clear.
  claim stays_in_breach(outlook, previous) or result.ceiling <= -outlook.limit.min_margin

  // Unless margins overlap, it deepens a breach by no more than the request would ease it, or than
  // any one reading would allow.
  claim leeway_spec.bounds_recovery(outlook, previous, request, result.ceiling)

  settled = outlook.settled_excess(outlook.forecast.holding(previous))
  asked = outlook.settled_excess(outlook.forecast.under(request))
  is_retreat = asked < settled and eases(outlook, previous, request)
  ceiling = match mode {
    :normal => -outlook.margin
    :recovery => recovery_ceiling(outlook, settled, asked, is_retreat)
  }

  // Some outputs first move the wrong way. One that has settled on the usual target could never
  // leave it, so a retreat may use half of the room that's left.
  target = ceiling - outlook.precision.shortfall(outlook.limit)
  if is_retreat and settled < ceiling {
    return Leeway { ceiling, target: max(target, (settled + ceiling) / 2.0) }
  }

  Leeway { ceiling, target }
}

// Whether a move brings the output back for good, by more than the rounding of its whole swing.
// An output that only swings, such as a speed, never ends exactly where it began.
fn eases(outlook: Outlook, previous: [F64], request: [F64]) -> Bool {
  claim result == leeway_spec.eases(outlook, previous, request)

  pushes = outlook.pushes(previous, request)
  lasting = pushes.last() else panic("a forecast is never empty")
  pushes.all(push => rounding_of(push) < -lasting)
}

// `settled` and `asked` are the excesses that holding and the request would leave for good. A move
// can't be taken back, so it gets no more room than it would whichever reading is the right one.
fn recovery_ceiling(outlook: Outlook, settled: F64, asked: F64, is_retreat: Bool) -> F64 {
  claim if settled <= tolerance(outlook) { result <= 0.0 }
  claim identical(result, -outlook.margin)
    or result <= where_margins_met(outlook)
    or (settled > -outlook.margin
      and result <= settled + (settled - asked)
      and every reading in outlook.last_readings {
        result <= settled + leeway_spec.room_bound(outlook, settled, reading.offset)
      })

  var ceiling = -outlook.margin

  // Margins that overlap would block moves in both directions, so each stops where they met. They
  // widen equally, so that's the middle of what their min_margins leave free. A glitch could hide
  // where that is, by as much as the readings disagree.
  disagreement = padded(spread(outlook.last_readings))
  middle = -outlook.limit.min_margin - (outlook.free_width / 2.0 + disagreement)
  prove outlook.free_width / 2.0 <= outlook.free_width / 2.0 + disagreement
  prove middle <= where_margins_met(outlook)
  if middle > ceiling { ceiling = middle }

  // To get past a wrong-way start, a retreat may briefly double the breach that it's easing. If
  // that's only a breach of the margin, it still has to keep the limit.
  if is_retreat and settled > -outlook.margin {
    doubled = if settled > outlook.tolerance() {
      2.0 * settled
    } else {
      min(2.0 * settled + outlook.margin, 0.0)
    }

    room = least_room(outlook, settled)
    trusted = min(doubled, settled + room)
    prove every more: F64 {
      if room <= more and not trusted.is_nan() { trusted <= settled + more }
    }

    // Nor may it deepen the breach by more than the request eases it. A glitch shifts both excesses
    // alike, so it adds no room here.
    earned = min(trusted, settled + (settled - asked))
    if earned > ceiling { ceiling = earned }
  }

  ceiling
}

// The least that any recent reading would let a recovery add to the settled excess.
fn least_room(outlook: Outlook, settled: F64) -> F64 {
  claim identical(result, leeway_spec.least_room(outlook, settled, outlook.last_readings.size))
  claim result.is_nan() or every reading in outlook.last_readings {
    result <= leeway_spec.room_bound(outlook, settled, reading.offset)
  }

  var least = F64.infinity()
  for reading in outlook.last_readings {
    least = min(least, reading_room(outlook, settled, reading.offset))
  }

  least
}

// The room that there would be if an offset had been steady, with no margin but the min_margin.
fn reading_room(outlook: Outlook, settled: F64, offset: F64) -> F64 {
  claim identical(result, leeway_spec.reading_room(outlook, settled, offset))
  claim result.is_nan() or result <= leeway_spec.room_bound(outlook, settled, offset)

  shift = outlook.limit.outward(offset - outlook.forecast.offset)
  excess = settled + shift
  room = if excess > outlook.tolerance() {
    excess
  } else {
    min((excess + outlook.limit.min_margin).abs(), -excess)
  }

  room - swamped_by(shift)
}

// The largest fraction of the requested change that fits in the leeway.
pub fn largest_fraction(outlook: Outlook, previous: [F64], request: [F64], leeway: Leeway) -> F64 {
  claim 0.0 <= result <= 1.0 and fits(outlook, previous, request, leeway, result)
  claim allows(outlook, previous, request, leeway.ceiling)
    or fills(outlook, previous, request, leeway, result)

  held = outlook.excesses(previous)
  pushes = outlook.pushes(previous, request)
  noise = outlook.noise(previous, request)
  var fraction = 1.0
  for sample, asked in outlook.excesses(request) {
    invariant 0.0 < fraction <= 1.0
    invariant every done in 0..sample {
      allows_at(outlook, previous, request, leeway.ceiling, done)
        or fraction <= share_at(outlook, previous, request, leeway.target, done)
    }

    invariant fills(outlook, previous, request, leeway, fraction)
      or (fraction == 1.0
        and every done in 0..sample { allows_at(outlook, previous, request, leeway.ceiling, done) })

    if is_harmless(asked, pushes[sample], leeway.ceiling, noise) { continue }

    // The model is linear, so the excess at each sample is linear in the fraction.
    room = leeway.target - held[sample]
    share = room / pushes[sample]
    if not (share > 0.0) { return 0.0 }
    if share < fraction { fraction = share }
  }

  fraction
}
