# Notes

## Open questions
- **Holding still would break a limit, but the request wouldn't. Is it safe?** The spec says both
  that such a request passes, and that the command is never labeled safe. Both are kept: it passes
  unchanged, and the status reports the limit.
- **What is sent when no fraction is safe?** The spec only says to report it. Always holding would
  stop an operator from turning off an overheating process, so the governor sends as much of the
  request as starts no breach and deepens none, apart from the recovery below.
- **May a breach get worse on the way out of it?** Some outputs first move the wrong way, and would
  otherwise stay in breach for good. If holding would never end a breach, a request that eases it may
  briefly double it. A breach of just the margin still isn't taken past the limit.

## Rules that must always hold
1. A request that's predicted to be safe reaches my process unchanged.
2. Every command lies between the previous command and my request.
3. A command that's labeled safe is predicted to keep every limit, however late the overshoot would
   come. If holding still would break one, I'm told, and the command isn't labeled safe.
4. My request is trimmed no more than it has to be.
5. Whenever my request is changed, I'm told a limit or margin that it would have broken.
6. Margins are at least as wide as the recent misses, and narrow again once those are old.
7. The governor never sends a command that's predicted to break a limit that holding would keep.

## Other rules
- Rounding is a billionth of an output's recent size and its bound. A trimmed command stops that far
  short, and a breach or a miss that small isn't counted.
- A prediction starts at the current sample, so a measurement past a limit is unsafe at once.
- If an output's margins have grown to overlap, it may still be moved toward the middle of its limits.
- A jump in a measurement widens the margins at once, but gives a recovery no extra room until it has
  outlasted three samples, in case it's a glitch.
- An output that first moves the wrong way leaves a limit slowly. If it rests exactly on the limit or
  its margin, every move is predicted to break that, and only `bypass` moves it.
- The status names the first breached limit in the order given, with broken limits ahead of margins.
  `limited_by` names the limit that allows the least, and the first of them in a tie.
- A constant offset between the model and the measurements isn't a miss, so a model that's linearized
  around an operating point works in absolute units.
- A prediction that overflows counts as breaking its limit.
- A `margin_factor` or a `window` under 1 is a mistake in the caller's code, and panics.
