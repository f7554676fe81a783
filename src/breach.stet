// The reports that a prediction breaks a limit, and how they read.

import ./limit { Limit }
import ./outlook { Outlook }
import ./specs/breach_spec { is_about }

// The worst point of a prediction that passes a limit, or comes within its margin.
// `samples_ahead` is when it first gets that bad, apart from rounding.
pub data Breach { limit: Limit, margin: F64, predicted: F64, samples_ahead: Size }

pub fn worst_point(outlook: Outlook, path: [F64]) -> Breach {
  claim is_about(result, outlook) and breach_spec.gives_the_worst(result, outlook, path)

  worst =
    path.find_max_by(value => outlook.limit.excess(value)) else panic("a forecast is never empty")

  // Rounding can put the worst point anywhere on a level stretch, so go by where that begins.
  nearly = outlook.limit.excess(path[worst]) - outlook.precision.rounding(outlook.limit)
  samples_ahead =
    path[..worst].find_where(value => not (outlook.limit.excess(value) < nearly)) else worst
  Breach { limit: outlook.limit, margin: outlook.margin, predicted: path[worst], samples_ahead }
}

pub Breach is Shown {
  fn text(self) -> Text {
    when = if @samples_ahead == 0 {
      "now"
    } else {
      "in {@samples_ahead.with_noun("sample", "samples")}"
    }

    value = shown(@limit, @predicted, @margin)
    "{@limit.name}: {value} {when} (limit {@limit.bound}, margin {short(@margin)})"
  }
}

// Where holding would leave an output for good, which is past a limit or inside its min_margin.
pub data LastingBreach { limit: Limit, settles_at: F64 }

pub LastingBreach is Shown {
  fn text(self) -> Text {
    Limit { name, bound, min_margin, .. } = @limit
    value = shown(@limit, @settles_at, min_margin)
    "{name}: {value} if held (limit {bound}, min_margin {min_margin})"
  }
}

// A prediction, with enough digits to leave it on its own side of the limit and the margin.
fn shown(limit: Limit, predicted: F64, margin: F64) -> F64 {
  excess = limit.excess(predicted)
  for digits in 4..=15 {
    rounded = short(predicted, digits)
    if [0.0, -margin].all(line => (limit.excess(rounded) > line) == (excess > line)) {
      return rounded
    }
  }

  predicted
}

// Rounds to a few significant digits, or to a whole number if that keeps more.
pub fn short(value: F64, digits: Size = 4) -> F64 {
  places = (F64(digits - 1) - value.abs().log10().floor()).to_int(high: 15) else return value
  value.round_to(max(places, 0))
}
