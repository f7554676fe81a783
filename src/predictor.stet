// Runs the model beside the process, on the same commands, and predicts where each output is going.
//
// The model is stable, so its state needs no correction. Whatever separates a measurement from the
// model is that output's offset, and a prediction assumes that the latest offset will last.

import ./matrix { add_scaled }
import ./misses { DatedOffset }
import ./model { Model }
import ./rounding { Rounding, Scale, inherited_rounding }
import ./specs/predictor_spec { added, held, predicted }

pub type Predictor {
  // Advice copies the governor, and the copy shares this.
  pub readonly model: Frozen<Model>,
  // For each output, how it responds to a unit step in each input.
  step_responses: List<Frozen<List<List<F64>>>>,
  state: List<F64>,
  // How large each state has lately been. Rounding errors fade no faster than the model's own
  // transients do, so they outlast a state that's driven quickly to zero.
  scales: List<F64>,
  // The command that the process was last given.
  pub readonly command: List<F64>,
}

// What a forecast starts from: this sample's reading, or else the offset of an earlier one.
pub type Source = measured(F64) | carried(DatedOffset)

// The future of one output, for any command that's held from now on.
pub data Forecast {
  // The output at each sample, starting with this one, if the command were zero.
  drift: List<F64>,
  step_responses: Frozen<List<List<F64>>>,
  // The output at this sample. If its offset is carried, this stands in for the missing reading.
  measured: F64,
  offset: F64,
  is_carried: Bool = false,
  scale: Scale,
}

// Starts with the process at rest under `command`.
pub fn Predictor.new(take model: Model, command: [F64]) -> Predictor {
  by_input =
    matrix.identity(model.inputs).map(unit => model.response(List.filled(model.states, 0.0), unit))
  step_responses =
    List.filled_by(model.outputs, output => Frozen.of(by_input.map(paths => paths[output])))

  state = model.resting_state(command)
  scales = state.map(value => value.abs())
  Predictor { model: Frozen.of(model), step_responses, state, scales, command }
}

// Returns a forecast for each output, given what's known of it just before the next command.
pub fn Predictor.forecasts(self, sources: [Source]) -> List<Forecast> {
  require sources.size == @model.outputs

  claim result.size == sources.size
  claim every output, forecast in result {
    forecast.drift.size > 0 and match sources[output] {
      :measured(value) => not forecast.is_carried
        and identical(forecast.offset, value - @modeled(output))
        and identical(forecast.measured, value)
      :carried(reading) => forecast.is_carried
        and identical(forecast.offset, reading.offset)
        and identical(forecast.measured, @modeled(output) + reading.offset)
    }
  }

  var drifts = @model.response(@state, List.filled(@model.inputs, 0.0))

  // The last sample stands for all later time. What's left of a huge state there is negligible
  // beside that state, but could still hide a breach.
  for edit drift in drifts { drift[@model.horizon] = 0.0 }
  List.filled_by(sources.size, output => {
    (measured, offset, inherited) = match sources[output] {
      :measured(value) => (value, value - @modeled(output), 0.0)
      :carried(latest) => (
        @modeled(output) + latest.offset,
        latest.offset,
        inherited_rounding(latest.offset, latest.rounding),
      )
    }

    scale = Scale {
      terms: @model.output_scale(output, @state, @command),
      recent_terms: @model.output_scale(output, @scales, @command),
      peak_drift: matrix.peak(drifts[output]),
      inherited,
    }

    Forecast {
      drift: drifts[output].map(value => value + offset),
      step_responses: @step_responses[output],
      measured,
      offset,
      is_carried: sources[output] is :carried(_),
      scale,
    }
  })
}

// The model's value for an output, just before the next command.
pub fn Predictor.modeled(self, output: Size) -> F64 { @model.output(output, @state, @command) }

// Moves on by one sample, during which the process is given `command`.
pub fn Predictor.advance(edit self, command: [F64]) {
  claim identical(@command, command)

  @state = @model.next_state(@state, command)
  @command = command
  @scales = @model.next_scales(@scales, @state)
}

// How much of a prediction or of the offset may be rounding.
pub fn Forecast.rounding(self) -> Rounding { @scale.rounding(@offset) }

// The output at each sample from now to the horizon, by when it has settled.
pub fn Forecast.under(self, command: [F64]) -> List<F64> {
  claim result.size == @drift.size
  claim every sample, value in result { identical(value, predicted(self, command, sample)) }

  var path = copy @drift
  for input, level in command { add_scaled(edit path, @step_responses[input], level) }

  path
}

// The same, for the command that the process already has. That path starts at the measurement,
// which is put back in case a much larger model or offset has rounded it away.
pub fn Forecast.holding(self, previous: [F64]) -> List<F64> {
  claim result.size == @drift.size > 0
  claim every sample, value in result { identical(value, held(self, previous, sample)) }

  var path = @under(previous)
  path[0] = @measured
  path
}

// What a change of command adds to the output at each sample. Subtracting one path from another
// wouldn't do, since a wild measurement makes both so large that the change is rounded away.
pub fn Forecast.effect(self, from: [F64], to: [F64]) -> List<F64> {
  claim result.size == @drift.size
  claim every sample, value in result { identical(value, added(self, from, to, sample)) }

  var path = List.filled(@drift.size, 0.0)
  for input, level in to {
    add_scaled(edit path, @step_responses[input], level - from[input])
  }

  path
}
