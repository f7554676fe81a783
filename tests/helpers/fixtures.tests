// The limits, models and governors that many tests start from.

import governor { Fallback, Governor, Limit, Model, Options }
import ./plants { Matrix }

pub const top = Limit.at_most("top", 0, 10.0, min_margin: 1.0)
pub const top2 = Limit { ..top, name: "top2", output: 1 }
pub const bare_top = Limit { ..top, min_margin: 0.0 }
pub const bare_floor = Limit.at_least("floor", 0, 0.0)

pub const off = Fallback("off", [0.0])

pub const missing = F64.nan()
pub const carrying = Options { allows_missing_readings: true }

// It closes half of the gap to its command in each sample.
pub fn quick_lag() -> Model { Model.discrete([[0.5]], [[0.5]], [[1.0]]) }

// Its output is a spring's speed, which settles at 0 whatever the command.
pub fn spring_speed(period: F64, friction: F64 = 0.6) -> Model {
  Model.continuous(period, [[0.0, 1.0], [-1.0, -friction]], [[0.0], [1.0]], [[0.0, 1.0]])
}

// Governs a quick lag that rests at `command`.
pub fn one_zone(command: F64, limit: Limit = top, options: Options = Options {}) -> Governor {
  Governor.new(quick_lag(), [limit], [command], options)
}

// Governs two independent quick lags, under `top` and `top2`.
pub fn two_zones(command: [F64], options: Options = Options {}) -> Governor {
  halves: Matrix = [[0.5, 0.0], [0.0, 0.5]]
  model = Model.discrete(halves, halves, [[1.0, 0.0], [0.0, 1.0]])
  Governor.new(model, [top, top2], command, options)
}
