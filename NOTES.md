# Notes

## Open questions
None.

## Rules that must always hold
1. A request that's predicted to keep every limit by its current margin passes unchanged.
2. Every command lies between the previous command and my request.
3. A command that's labeled safe is predicted to keep every limit, however late the overshoot would
   come. If holding still would break one, I'm told, and the command isn't labeled safe.
4. My request is trimmed no more than it has to be.
5. Whenever my request is changed, I'm told a limit or margin that it would have broken.
6. Margins are at least as wide as the recent misses. A miss widens them for the whole window and no
   longer, whoever chose the commands meanwhile. Rule 16 is the one exception.
7. The governor never sends a command that's predicted to break a limit that holding would keep.
8. It never pushes an output into my `min_margin`, except on the way out of a breach of that same
   limit or its margin.
9. A request that would bring an output back inside its limit and its margin gets all the room of a
   recovery. That's the least that any of its last four real readings would give, if it were steady and
   had no margin but the `min_margin`, and it at most doubles the present breach.
10. A recovery never deepens a breach by more than my request would ease it for good. That's measured
    from where holding would leave the output for good, and by the whole request, afresh at each
    sample and for each limit. Overlapping margins still let an output move to where they met.
11. An advised command lies between the previous command and its fallback, and starts or deepens no
    lasting breach. Full advice leaves none, and moves no further than that takes.
12. Asking for advice, however often, changes nothing in the governor.
13. A glitch of up to three samples, after a good reading, never gets a healthy process backed off.
14. An output whose reading is missing keeps its limits, and is predicted from the offset of its latest
    reading in a step. If it has had none, the call is refused and changes nothing.
15. A missing reading changes no other output's offset or margins, and doesn't by itself change the
    status.
16. A jump among the last four real readings that's widening a margin when its sensor drops out keeps
    widening it until the sensor is back.
17. A glitch of up to three samples, after a good reading, never gives a recovery more room than that
    good reading would with just the `min_margin`.
18. A model that was accepted once still is, with predictions that look far enough ahead and steps no
    slower. An unstable one is refused.

## Other rules
- A safe request passes when holding isn't safe, but isn't labeled safe. The status reports the limit.
- When no fraction is safe, the harmless part of the request is sent, so that an operator can back
  off. That's as much as starts no breach and deepens none, apart from a recovery.
- A recovery may briefly deepen the breach that it's easing, since some outputs first move the wrong
  way. It keeps rule 10, and at most doubles the breach. It's only for a breach that holding would
  never end, and a breach of just the margin still isn't taken past the limit. The request has to ease
  the breach for good, by over a billionth of how far it would swing the output.
- Rounding is a billionth of an output's present size and its limit's size, which is the larger of the
  bound's magnitude and `min_margin`. A breach or a miss that small isn't counted, unless it's over a
  millionth of the limit's size. A limit whose size is 0 uses the distance to the one opposite. An
  output's size counts the model's terms and its offset from them, even where they cancel.
- A move may push an output by a thousandth of that rounding, even in a margin or past a limit, so
  that flow can be shifted between valves. Such pushes never add up to a worse status. A move that
  changes no input by more than a billionth gets no such allowance. The allowance must not grow.
- A trimmed command stops short by rounding, and by a billionth of the output's recent size, up to
  that same millionth.
- A prediction starts at the current sample, so a measurement past a limit is unsafe at once.
- If an output's margins have grown to overlap, it may still be moved toward where they met. That's
  halfway between its limits, once each is drawn in by its `min_margin`. It stops short of there by the
  spread of its last four real readings.
- A jump in a measurement widens the margins at once, if the step before it is in the window.
  Either way, a recovery still goes by the reading before it until it has outlasted three measured
  samples, in case it's a glitch. Bypassed samples confirm nothing, however many there are.
- The room that a reading gives a recovery is less by a trillionth of its offset's distance from the
  latest one. So there's none while the latest reading is overrange, such as 9.9e37.
- An output that first moves the wrong way leaves a limit slowly.
- The status names the first breached limit in the order given, with broken limits ahead of margins.
  `limited_by` names the limit that allows the least, and the first of them in a tie.
- A breach gives the worst value that's predicted, and the first sample that's as bad, apart from
  rounding. The limit may be crossed sooner than that.
- A constant offset between the model and the measurements isn't a miss, so a model that's linearized
  around an operating point works in absolute units.
- A model has settled once any starting state has shrunk to a trillionth, and each command's effect on
  each state is spent. An effect that's no more than underflow could leave, near 1e-315, counts as spent.
- With over 16 states, the starting state that seems to shrink least stands for them all. That may make
  the horizon and the default window a few percent shorter than following each state would. Where
  tightly clustered poles let rounding decide the horizon, it may be a percent or two longer instead.
- A prediction that overflows counts as breaking its limit.
- A `margin_factor` or a `window` under 1 is a mistake in the caller's code, and panics.
- A lasting breach's rounding counts the offset that its limit goes by, so a wild reading that's set
  aside excuses nothing.
- An advised command aims half of that rounding clear of a `min_margin`, since an output that rests
  exactly on one can be trapped there. Limits whose moves differ by less than that are tied.
- A move eases a lasting breach if its lasting effect is over that rounding, and over a billionth of
  how far it would swing the output if no input canceled another.
- An offer doesn't move beyond rounding if it changes no input by more than a billionth, or eases no
  lasting breach, or is stopped by a limit that leaves it no more than twice that limit's rounding.
- Advice isn't needed while holding leaves no lasting breach. A step could then start one only by
  rounding, and there would be no limit to name.
- A fallback so far off that its effect on an output overflows doesn't ease that output.
- Advice checks the request, then the measurement, then each fallback, and reports the first fault.
  An output that has never been read comes last, there and in a step.
- A step predicts an output whose reading is missing, and that prediction can miss. So a reading that
  comes back at another offset widens the margins, however long it was gone.
- A missing reading confirms no jump, for a recovery or for advice. Both go by the output's last four
  real readings.
- A carried offset that was only rounding when it was read still counts as rounding, however much the
  output shrinks meanwhile.
