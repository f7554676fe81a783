// Runs the model beside the process, on the same commands, and predicts where each output is going.
//
// The model is stable, so its state needs no correction. Whatever separates a measurement from the
// model is that output's offset, and a prediction assumes that the latest offset will last.

import ./matrix { add_scaled }
import ./misses { DatedOffset }
import ./model { Model }
import ./terms { added, held, predicted }

// Differences below this fraction of an output's scale are put down to floating-point rounding.
pub const rounding_fraction = 1e-9

pub type Rounding = F64 where it.is_finite() and it >= 0.0

pub type Predictor {
  // Advice copies the governor, and the copy shares this.
  pub readonly model: Frozen<Model>,
  // For each output, how it responds to a unit step in each input.
  step_responses: List<Frozen<List<List<F64>>>>,
  state: List<F64>,
  // How large each state has lately been. Rounding errors fade no faster than the model's own
  // transients do, so they outlast a state that's driven quickly to zero.
  scales: List<F64>,
  // The command that the process was last given.
  pub readonly command: List<F64>,
}

// What a forecast starts from: this sample's reading, or else the offset of an earlier one.
pub type Source = measured(F64) | carried(DatedOffset)

// An offset that was only rounding when it was read is still rounding once the output has shrunk.
fn Source.inherited_rounding(self) -> Rounding {
  :carried(DatedOffset { offset, rounding, .. }) = self else return 0.0
  if offset.abs() <= rounding { offset.abs() } else { 0.0 }
}

// The future of one output, for any command that's held from now on.
pub data Forecast {
  // The output at each sample, starting with this one, if the command were zero.
  drift: List<F64>,
  step_responses: Frozen<List<List<F64>>>,
  // The output at this sample. If its offset is carried, this stands in for the missing reading.
  measured: F64,
  offset: F64,
  is_carried: Bool = false,
  // How much of a prediction or of the offset may be rounding, going by their present sizes.
  rounding: Rounding,
  // How much rounding may be left over from when the output was larger. This is a reason to keep
  // away from a limit, and never an excuse, since it can be far more than is really left.
  residue: Rounding,
  // The sizes behind `rounding`, apart from the offset: the model's terms, and its largest drift.
  scale: F64 = 0.0,
  peak_drift: F64 = 0.0,
  // The part of `rounding` that came with a carried offset.
  inherited: Rounding = 0.0,
}

// Starts with the process at rest under `command`.
pub fn Predictor.new(take model: Model, command: [F64]) -> Predictor {
  by_input =
    matrix.identity(model.inputs).map(unit => model.response(List.filled(model.states, 0.0), unit))
  step_responses =
    List.filled_by(model.outputs, output => Frozen.of(by_input.map(paths => paths[output])))

  state = model.resting_state(command)
  scales = state.map(value => value.abs())
  Predictor { model: Frozen.of(model), step_responses, state, scales, command }
}

// Returns a forecast for each output, given what's known of it just before the next command.
pub fn Predictor.forecasts(self, sources: [Source]) -> List<Forecast> {
  require sources.size == @model.outputs

  claim result.size == sources.size
  claim every output, forecast in result {
    forecast.drift.size > 0 and match sources[output] {
      :measured(value) => not forecast.is_carried
        and identical(forecast.offset, value - @modeled(output))
        and identical(forecast.measured, value)
      :carried(reading) => forecast.is_carried
        and identical(forecast.offset, reading.offset)
        and identical(forecast.measured, @modeled(output) + reading.offset)
    }
  }

  var drifts = @model.response(@state, List.filled(@model.inputs, 0.0))

  // The last sample stands for all later time. What's left of a huge state there is negligible
  // beside that state, but could still hide a breach.
  for edit drift in drifts { drift[@model.horizon] = 0.0 }
  List.filled_by(sources.size, output => {
    (measured, offset) = match sources[output] {
      :measured(value) => (value, value - @modeled(output))
      :carried(reading) => (@modeled(output) + reading.offset, reading.offset)
    }

    scale = @model.output_scale(output, @state, @command)
    peak_drift = matrix.peak(drifts[output])
    inherited = sources[output].inherited_rounding()
    Forecast {
      drift: drifts[output].map(value => value + offset),
      step_responses: @step_responses[output],
      measured,
      offset,
      is_carried: sources[output] is :carried(_),
      rounding: rounding_of(peak_drift, offset.abs() + scale) + inherited,
      residue: rounding_of(0.0, @model.output_scale(output, @scales, @command)),
      scale,
      peak_drift,
      inherited,
    }
  })
}

// The model's value for an output, just before the next command.
pub fn Predictor.modeled(self, output: Size) -> F64 { @model.output(output, @state, @command) }

// The drift counts too, since a command can cancel it. A scale that overflowed excuses nothing.
fn rounding_of(peak_drift: F64, scale: F64) -> Rounding {
  largest = max(scale, peak_drift)
  if largest.is_finite() { rounding_fraction * largest + F64.smallest_normal() } else { 0.0 }
}

// Moves on by one sample, during which the process is given `command`.
pub fn Predictor.advance(edit self, command: [F64]) {
  claim identical(@command, command)

  @state = @model.next_state(@state, command)
  @command = command
  @scales = @model.next_scales(@scales, @state)
}

// What `rounding` would be, if the output had been measured at another offset.
pub fn Forecast.rounding_with(self, offset: F64) -> Rounding {
  rounding_of(@peak_drift, offset.abs() + @scale) + @inherited
}

// The output at each sample from now to the horizon, by when it has settled.
pub fn Forecast.under(self, command: [F64]) -> List<F64> {
  claim result.size == @drift.size
  claim every sample, value in result { identical(value, predicted(self, command, sample)) }

  var path = copy @drift
  for input, level in command { add_scaled(edit path, @step_responses[input], level) }

  path
}

// The same, for the command that the process already has. That path starts at the measurement,
// which is put back in case a much larger model or offset has rounded it away.
pub fn Forecast.holding(self, previous: [F64]) -> List<F64> {
  claim result.size == @drift.size > 0
  claim every sample, value in result { identical(value, held(self, previous, sample)) }

  var path = @under(previous)
  path[0] = @measured
  path
}

// What a change of command adds to the output at each sample. Subtracting one path from another
// wouldn't do, since a wild measurement makes both so large that the change is rounded away.
pub fn Forecast.effect(self, from: [F64], to: [F64]) -> List<F64> {
  claim result.size == @drift.size
  claim every sample, value in result { identical(value, added(self, from, to, sample)) }

  var path = List.filled(@drift.size, 0.0)
  for input, level in to {
    add_scaled(edit path, @step_responses[input], level - from[input])
  }

  path
}
