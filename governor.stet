// Sits between a controller and its process, and trims each command just enough to keep the
// predicted outputs within their limits.

pub module

import ./src/advice
import ./src/breach
import ./src/decision as decisions
import ./src/fallback
import ./src/limit as bounds
import ./src/misses { Misses }
import ./src/model as models
import ./src/outlook { Outlook }
import ./src/predictor { Forecast, Predictor, Source }
import ./src/prospect { Prospect }
import ./src/rounding { Precision, max_excused_miss, padded }
import ./src/signal { check_measurement, check_missing_readings, check_signal }
import ./src/specs/advice_spec
import ./src/specs/decision_spec
import ./src/specs/limit_spec
import ./src/specs/misses_spec { carries_the_latest, records_each }
import ./src/specs/predictor_spec { starts_from }
import ./src/specs/prospect_spec
import ./src/specs/signal_spec { can_carry, is_valid }

pub type Model = models.Model
pub type ModelError = models.ModelError
pub type Shape = models.Shape
pub type Limit = bounds.Limit
pub type Side = bounds.Side
pub type LimitError = bounds.LimitError
pub type Breach = breach.Breach
pub type Decision = decisions.Decision
pub type Status = decisions.Status
pub type Fallback = fallback.Fallback
pub type FallbackError = fallback.FallbackError
pub type Advice = advice.Advice
pub type Retreat = advice.Retreat
pub type LastingBreach = breach.LastingBreach
pub type Signal = signal.Signal
pub type SignalError = signal.SignalError

// A margin narrower than the misses would be broken by the next one like them.
pub type MarginFactor = F64 where it.is_finite() and it >= 1.0
pub type Window = Size where it >= 1

pub data Options {
  // A limit's margin is its min_margin, plus this many times its output's worst recent miss.
  margin_factor: MarginFactor = 1.5,
  // How many samples count as recent, governed or bypassed. None chooses `default_window`.
  window: Window? = none,
  // Whether a NaN in a measurement is a missing reading. The model then carries that output, at the
  // offset of its latest reading, and can't see a new load on it.
  allows_missing_readings: Bool = false,
}

// Long enough for an error in the model to show in full: about seven of its slowest time constants,
// and at least enough samples to see the range of a sensor's noise.
pub fn default_window(model: Model) -> Window { max(model.horizon / 4, 50) }

pub type Governor {
  predictor: Predictor,
  limits: List<Limit>,
  // There's one for each output.
  misses: List<Misses>,
  margin_factor: MarginFactor,
  allows_missing_readings: Bool,
}
  claim @misses.size == @predictor.model.outputs
  claim limit_spec.are_enforceable(@limits, @misses.size)
  claim every method {
    identical(@limits, old @limits)
      and identical(@margin_factor, old @margin_factor)
      and @allows_missing_readings == old @allows_missing_readings
  }

// Starts governing a process that is at rest under `command`.
pub fn Governor.new(
  take model: Model,
  limits: [Limit],
  command: [F64],
  options: Options = Options {},
) -> Governor fails LimitError | SignalError {
  claim if succeeds {
    identical(result.limits, limits)
      and identical(result.margin_factor, options.margin_factor)
      and result.allows_missing_readings == options.allows_missing_readings
      and every misses in result.misses {
        misses.all_predictions.is_empty()
          and misses.all_readings.is_empty()
          and misses.window == (options.window else default_window(model))
      }
  }

  bounds.check_limits(limits, model.outputs)
  check_signal(:command, command, model.inputs)
  misses = List.filled(model.outputs, Misses.new(options.window else default_window(model)))
  predictor = Predictor.new(model, command)
  Options { margin_factor, allows_missing_readings, .. } = options
  Governor { predictor, limits, misses, margin_factor, allows_missing_readings }
}

// Call this once in each sample, with the outputs as they were just measured, and send the
// decision's command to the process. A call that fails changes nothing, so see `bypass`.
pub fn Governor.step(edit self, request: [F64], measured: [F64]) -> Decision fails SignalError {
  claim succeeds == (old self).accepts(request, measured)
  claim if fails { identical(self, old self) }
  claim if succeeds { identical(@command(), result.command) }
  claim if succeeds {
    ahead = (old self).forecasts(measured)
    records_each(ahead, old @misses, @misses, @limits)
      and decision_spec.keeps_every_rule(@outlooks(ahead), (old self).command(), request, result)
      and decision_spec.reports_measured_breaches(@limits, measured, ahead, result.status)
  }

  check_signal(:request, request, @predictor.model.inputs)
  check_measurement(measured, @predictor.model.outputs, @allows_missing_readings)
  check_missing_readings(measured, @misses)

  forecasts = @forecasts(measured)
  @record(forecasts)
  outlooks = @outlooks(forecasts)
  decision = decisions.decide(outlooks, @predictor.command, request)
  proof decision_spec.hides_no_measurement(outlooks, @predictor.command, decision.status)
  @predictor.advance(decision.command)
  decision
}

// Call this before a sample's `step`, to learn whether its request would leave a lasting breach,
// and how far to go toward one of the fallbacks if so. List the best fallback first.
pub fn Governor.advise(self, request: [F64], measured: [F64], fallbacks: [Fallback]) -> Advice
    fails SignalError | FallbackError {
  claim succeeds
    == (@accepts(request, measured)
      and every given in fallbacks { advice_spec.is_usable(given, @predictor.model.inputs) })
  claim if succeeds {
    ahead = @forecasts(measured)
    after = @after_recording(ahead)
    judged = after.prospects(ahead)
    advice_spec.retreats_safely(judged, @command(), fallbacks, result)
      and advice_spec.names_a_breach(judged, @command(), result)
      and advice_spec.ignores_glitches(judged, after.misses, @command(), result)
  }

  check_signal(:request, request, @predictor.model.inputs)
  check_measurement(measured, @predictor.model.outputs, @allows_missing_readings)
  fallback.check_fallbacks(fallbacks, @predictor.model.inputs)
  check_missing_readings(measured, @misses)

  forecasts = @forecasts(measured)
  recorded = @after_recording(forecasts)
  (prospects, outlooks) = (recorded.prospects(forecasts), recorded.outlooks(forecasts))
  advice.advise(prospects, outlooks, @predictor.command, request, fallbacks)
}

// Call this in place of `step` for a sample in which you chose the command yourself, as in a manual
// override or after a refused step. It keeps the model in time with the process, makes earlier
// misses one sample older, and checks no limit.
pub fn Governor.bypass(edit self, command: [F64]) fails SignalError {
  claim succeeds == is_valid(command, old @predictor.model.inputs)
  claim if fails { identical(self, old self) }
  claim if succeeds { identical(@command(), command) }
  claim if succeeds {
    every output, misses in @misses { (old @misses)[output].leads_to(misses, [], []) }
  }

  check_signal(:command, command, @predictor.model.inputs)
  for edit misses in @misses { misses.skip() }
  @predictor.advance(command)
}

// The command that the process was last given.
pub fn Governor.command(self) -> List<F64> { @predictor.command }

// Each limit's current margin, in the order that the limits were given.
pub fn Governor.margins(self) -> List<F64> {
  claim result.size == @limits.size
  claim every at, limit in @limits { identical(result[at], @margin(limit)) }
  claim every at, limit in @limits {
    misses_spec.covers_misses(result[at], limit, @misses[limit.output])
      and misses_spec.covers_jumps(result[at], limit, @misses[limit.output])
      and misses_spec.forgets_misses(result[at], limit, @misses[limit.output], @margin_factor)
  }

  @limits.map(limit => @margin(limit))
}

fn Governor.margin(self, limit: Limit) -> F64 {
  proved require limit.min_margin.is_finite() and limit.min_margin >= 0.0

  claim misses_spec.covers_misses(result, limit, @misses[limit.output])
  claim misses_spec.covers_jumps(result, limit, @misses[limit.output])
  claim misses_spec.forgets_misses(result, limit, @misses[limit.output], @margin_factor)

  misses = @misses[limit.output]
  widening = @margin_factor * padded(misses.worst())
  prove misses.worst() <= widening
  prove if misses.worst() == 0.0 { limit.min_margin + widening == limit.min_margin }
  prove every gap: F64 {
    if gap <= widening { limit.min_margin + gap <= limit.min_margin + widening }
  }

  limit.min_margin + widening
}

fn Governor.forecasts(self, measured: [F64]) -> List<Forecast> {
  proved require can_carry(measured, @misses)

  claim result.size == measured.size
  claim every output, forecast in result {
    forecast.drift.size > 0
      and starts_from(forecast, measured[output], @predictor.modeled(output), @misses[output])
  }

  var sources = measured.map(value => Source.measured(value))
  for output, edit source in sources {
    if measured[output].is_nan() {
      // There's a reading to carry, so this can't panic.
      prove not @misses[output].all_readings.is_empty()
      source = :carried(@misses[output].latest() else panic("missing readings have been checked"))
    }
  }

  @predictor.forecasts(sources)
}

fn Governor.record(edit self, forecasts: [Forecast]) {
  proved require carries_the_latest(forecasts, @misses)

  claim records_each(forecasts, old @misses, @misses, @limits)
  claim identical(@predictor, old @predictor)

  for output, forecast in forecasts {
    if forecast.is_carried {
      @misses[output].carry()
    } else {
      rounding = min(forecast.rounding(), max_excused_miss(output, @limits))
      @misses[output].record(forecast.offset, rounding)
    }
  }
}

// The governor as a step would have it when it decides, with this sample among its readings.
fn Governor.after_recording(self, forecasts: [Forecast]) -> Governor {
  proved require carries_the_latest(forecasts, @misses)

  claim records_each(forecasts, @misses, result.misses, @limits)
  claim identical(result.predictor, @predictor)
    and identical(result.limits, @limits)
    and identical(result.margin_factor, @margin_factor)

  var recorded = copy self
  recorded.record(forecasts)
  recorded
}

fn Governor.outlooks(self, forecasts: [Forecast]) -> List<Outlook> {
  require forecasts.size == @misses.size

  // Every limit is judged, on its own output and by the margin that `margins` reports.
  claim result.size == @limits.size
  claim every at, outlook in result {
    identical(outlook.limit, @limits[at])
      and identical(outlook.forecast, forecasts[outlook.limit.output])
      and identical(outlook.margin, @margin(@limits[at]))
      and identical(outlook.precision.of_output, outlook.forecast.rounding())
      and identical(outlook.precision.residue, outlook.forecast.scale.residue())
      and identical(outlook.last_readings, @misses[outlook.limit.output].last_readings)
  }

  @limits.map(limit => {
    forecast = forecasts[limit.output]
    margin = @margin(limit)
    band_width = bounds.band_width(limit, @limits)
    free_width = bounds.free_width(limit, @limits)

    // An Outlook's own conditions hold, so making one can't panic.
    prove limit.bound.is_finite()
      and limit.min_margin.is_finite()
      and 0.0 <= limit.min_margin <= margin
      and band_width >= 0.0
      and free_width >= 0.0
    Outlook {
      limit,
      margin,
      last_readings: @misses[limit.output].last_readings,
      precision: Precision(forecast.scale, forecast.offset, band_width),
      free_width,
      forecast,
    }
  })
}

fn Governor.prospects(self, forecasts: [Forecast]) -> List<Prospect> {
  require forecasts.size == @misses.size
  proved require every misses in @misses { not misses.all_readings.is_empty() }

  // Every limit is judged, on its own output and by the kindest of that output's last four
  // readings.
  claim result.size == @limits.size
  claim every at, limit in @limits {
    readings = @misses[limit.output].last_readings
    prospect_spec.is_fair(result[at], limit, forecasts[limit.output])
      and prospect_spec.is_kindest(result[at], readings, @command())
      and prospect_spec.trusts_a_good_reading(result[at], readings, @command())
  }

  @limits.map(limit => {
    band_width = bounds.band_width(limit, @limits)
    readings = @misses[limit.output].last_readings
    Prospect.new(limit, band_width, forecasts[limit.output], readings, @predictor.command)
  })
}

spec fn Governor.accepts(self, request: [F64], measured: [F64]) -> Bool {
  is_valid(request, @predictor.model.inputs)
    and can_carry(measured, @misses)
    and every value in measured {
      value.is_finite() or (@allows_missing_readings and value.is_nan())
    }
}
