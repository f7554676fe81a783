// A command that the user is willing to back off toward.

import ./specs/advice_spec { is_usable }

// An input whose level is none is left as it is.
pub data Fallback { name: Text, levels: List<F64?> }

pub fn Fallback.new(name: Str, levels: [F64?]) -> Fallback { Fallback { name, levels } }

internal fn Fallback.command(self, previous: [F64]) -> List<F64> {
  require @levels.size == previous.size

  List.filled_by(previous.size, input => @levels[input] else previous[input])
}

// Each case holds the fallback's name.
pub type FallbackError = bad_size(Text) | bad_level(Text)

pub FallbackError is Shown {
  fn text(self) -> Text {
    match self {
      :bad_size(name) => "fallback '{name}' needs a value, or none, for each of the model's inputs"
      :bad_level(name) => "fallback '{name}' has a value that isn't finite"
    }
  }
}

pub fn check_fallbacks(fallbacks: [Fallback], inputs: Size) fails FallbackError {
  claim succeeds == every fallback in fallbacks { is_usable(fallback, inputs) }

  for fallback in fallbacks {
    if fallback.levels.size != inputs { fail :bad_size(fallback.name) }
    if fallback.levels.any(level => level is some(value) and not value.is_finite()) {
      fail :bad_level(fallback.name)
    }
  }
}
