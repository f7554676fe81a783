// Sits between a controller and its process, and trims each command just enough to keep the
// predicted outputs within their limits.

pub module

import ./src/decision as decisions
import ./src/limit as bounds
import ./src/model as models
import ./src/outlook { Outlook }
import ./src/predictor { Predictor }

pub type Model = models.Model
pub type ModelError = models.ModelError
pub type Shape = models.Shape
pub type Limit = bounds.Limit
pub type Side = bounds.Side
pub type LimitError = bounds.LimitError
pub type Breach = bounds.Breach
pub type Decision = decisions.Decision
pub type Status = decisions.Status

pub type Signal = command | request | measurement
pub type SignalError = wrong_size(Signal) | not_finite(Signal)

pub SignalError is Shown {
  fn text(self) -> Text {
    match self {
      :wrong_size(:measurement) => "a measurement needs one value for each of the model's outputs"
      :wrong_size(signal) => "a {signal.name} needs one value for each of the model's inputs"
      :not_finite(signal) => "the {signal.name} has a value that isn't finite"
    }
  }
}

pub type Governor { predictor: Predictor, limits: List<Limit> }

// Starts governing a process that is at rest under `command`.
pub fn Governor.new(take model: Model, limits: [Limit], command: [F64]) -> Governor
    fails LimitError | SignalError {
  bounds.check_limits(limits, model.outputs)
  check_signal(:command, command, model.inputs)
  Governor { predictor: Predictor.new(model, command), limits }
}

// The command that the process was last given.
pub fn Governor.command(self) -> List<F64> { @predictor.command }

// Call this once in each sample, with the outputs as they were just measured, and send the
// decision's command to the process. A call that fails changes nothing, so see `bypass`.
pub fn Governor.step(edit self, request: [F64], measured: [F64]) -> Decision fails SignalError {
  check_signal(:request, request, @predictor.model.inputs)
  check_signal(:measurement, measured, @predictor.model.outputs)

  forecasts = @predictor.forecasts(measured)
  outlooks = @limits.map(limit => Outlook {
    limit,
    margin: limit.min_margin,
    forecast: forecasts[limit.output],
  })

  decision = decisions.decide(outlooks, @predictor.command, request)
  @predictor.advance(decision.command)
  decision
}

// Call this in place of `step` for a sample in which you chose the command yourself, as in a manual
// override or while a sensor is out. It keeps the model in time with the process, and checks no
// limit.
pub fn Governor.bypass(edit self, command: [F64]) fails SignalError {
  check_signal(:command, command, @predictor.model.inputs)
  @predictor.advance(command)
}

fn check_signal(signal: Signal, values: [F64], size: Size) fails SignalError {
  if values.size != size { fail :wrong_size(signal) }
  if not values.all(value => value.is_finite()) { fail :not_finite(signal) }
}
