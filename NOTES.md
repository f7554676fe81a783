# Notes

## Open questions
- **Holding still would break a limit, but the request wouldn't. Is it safe?** The spec says both
  that such a request passes, and that the command is never labeled safe. Both are kept: it passes
  unchanged, and the status reports the limit.
- **What is sent when no fraction is safe?** The spec only says to report it. Always holding would
  stop an operator from turning off an overheating process, so the governor sends as much of the
  request as does no harm.

## Rules that must always hold
1. A request that's predicted to be safe reaches my process unchanged.
2. Every command lies between the previous command and my request.
3. A command that's labeled safe is predicted to keep every limit, however late the overshoot would
   come. If holding still would break one, I'm told, and the command isn't labeled safe.
4. My request is trimmed no more than it has to be.
5. Whenever my request is changed, I'm told a limit that it would have broken.
6. Margins are at least as wide as the recent misses, and narrow again once those are old.
7. The governor never sends a command that's predicted to break a limit that holding would keep.
