# Notes

## Open questions
None.

## Rules that must always hold
1. A request that's predicted to keep every limit by its current margin passes unchanged.
2. Every command lies between the previous command and my request.
3. A command that's labeled safe is predicted to keep every limit, however late the overshoot would
   come. If holding still would break one, I'm told, and the command isn't labeled safe.
4. My request is trimmed no more than it has to be.
5. Whenever my request is changed, I'm told a limit or margin that it would have broken.
6. Margins are at least as wide as the recent misses. A miss widens them for the whole window, whoever
   chose the commands meanwhile, and no longer, with one exception. A jump among the last four readings
   that's widening a margin when its sensor drops out keeps widening it until the sensor is back.
7. The governor never sends a command that's predicted to break a limit that holding would keep.
8. It never pushes an output into my `min_margin`, except on the way out of a breach of that same
   limit or its margin.
9. A recovery at most doubles the present breach, and deepens it by no more than my whole request would
   ease it for good. It gets no more room than the least that any of the last four readings would give,
   if it were steady and had no margin but the `min_margin`, so a glitch of up to three samples after a
   good reading adds none. A request that would bring the output back inside its limit and its margin
   gets all of that room. Room is measured from where holding would leave the output for good, afresh at
   each sample and for each limit. Overlapping margins still let an output move to where they met.
10. An advised command lies between the previous command and its fallback, and starts or deepens no
    lasting breach. Full advice leaves none, and moves no further than that takes.
11. Asking for advice, however often, changes nothing in the governor.
12. A glitch of up to three samples, after a good reading, never gets a healthy process backed off.
13. An output whose reading is missing keeps its limits, and is predicted from the offset of its latest
    reading in a step. If it has had none, the call is refused and changes nothing. A missing reading
    changes no other output's offset or margins, and doesn't by itself change the status.
14. A stable model that settles within `max_horizon` samples is accepted, and its predictions look ahead
    until it has settled. An unstable one is refused.

## Other rules

Decisions:
- At sample n, a margin counts the predictions made at sample n - `window` or later, against the readings
  taken since.
- A recovery from a breach of just the margin isn't taken past the limit.
- A recovery's request has to ease the breach for good by over a billionth of how far it would swing the
  output.
- The room that a reading gives a recovery is less by a trillionth of its offset's distance from the
  latest one.
- A move toward where overlapping margins met stops short of there by the spread of the offsets of the
  last four readings.
- An output that first moves the wrong way leaves a limit slowly.
- The status names the first breached limit in the order given, with broken limits ahead of margins.
  `limited_by` names the limit that allows the least, and the first of them in a tie.
- A breach gives the worst value that's predicted, and the first sample that's as bad, apart from
  rounding. The limit may be crossed sooner than that.
- A prediction that overflows counts as breaking its limit.

Rounding:
- Rounding is a billionth of an output's present size and its limit's size. A breach or a miss that small
  isn't counted, unless it's over a millionth of the limit's size. For that millionth, a limit whose size
  is 0 uses the distance to the one opposite. An output's size counts the model's terms and its offset
  from them, even where they cancel.
- A move may push an output by a thousandth of that rounding, even in a margin or past a limit, so
  that flow can be shifted between valves. Such pushes never add up to a worse status. A move that
  changes no input by more than a billionth gets no such allowance. The allowance must not grow.
- A trimmed command stops short by rounding, and by a billionth of the output's recent size, up to
  that same millionth.
- A carried offset that was only rounding when it was read still counts as rounding, however much the
  output shrinks meanwhile.
- A lasting breach's rounding counts the offset that its limit goes by, so a wild reading that's set
  aside excuses nothing.

Advice:
- Advice isn't needed while holding leaves no lasting breach. A step could then start one only by
  rounding, and there would be no limit to name.
- An advised command aims half of a lasting breach's rounding clear of a `min_margin`, since an output
  that rests exactly on one can be trapped there. Limits whose moves differ by less than that are tied.
- A move eases a lasting breach if its lasting effect is over that rounding, and over a billionth of
  how far it would swing the output if no input canceled another.
- An offer doesn't move beyond rounding if it changes no input by more than a billionth, or eases no
  lasting breach, or is stopped by a limit that leaves it no more than twice that limit's rounding.
- A fallback so far off that its effect on an output overflows doesn't ease that output.

Models and refusals:
- A model has settled once any starting state has shrunk to a trillionth, and each command's effect on
  each state is spent. An effect that's no more than underflow could leave, near 1e-315, counts as spent.
- With over 16 states, the starting state that seems to shrink least stands for them all. That may make
  the horizon and the default window a few percent shorter than following each state would. Where
  tightly clustered poles let rounding decide the horizon, it may be a percent or two longer instead.
- A call checks the request, then the measurement, then any fallbacks in order, and reports the first
  fault. An output that has never been read comes last.
- A `margin_factor` or a `window` under 1 is a mistake in the caller's code, and panics.
