// Hand-made outlooks, for a process with one input.

import ./limit { Limit }
import ./misses { DatedOffset }
import ./outlook { Outlook }
import ./predictor { Forecast }
import ./rounding { Precision, Scale }

// The output at each sample is its drift, plus its gain times the command.
pub fn outlook_of(limit: Limit, drift: [F64], gains: [F64], margin: F64 = 0.0) -> Outlook {
  step_responses: List<List<F64>> = [copy gains]
  forecast = Forecast {
    drift,
    step_responses: Frozen.of(step_responses),
    measured: drift[0],
    offset: 0.0,
    scale: Scale { terms: 0.0, recent_terms: 0.0, peak_drift: 0.0 },
  }

  Outlook {
    limit,
    margin,
    last_readings: Deque.of([DatedOffset { sample: 1, offset: 0.0, rounding: 0.0 }]),
    precision: Precision { of_output: 0.0, residue: 0.0, band_width: F64.infinity() },
    free_width: F64.infinity(),
    forecast,
  }
}

// Starts at 0, peaks at twice the command, and settles at the command. Its limit is 10.
pub fn overshooting(margin: F64 = 0.0) -> Outlook {
  outlook_of(Limit.at_most("top", 0, 10.0), [0.0, 0.0, 0.0], [0.0, 2.0, 1.0], margin)
}
