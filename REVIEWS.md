# Reviews

## 2027-01-08, of 235758e

I called the package from a program that isn't committed. I compared steps, margins, advice and
refusals with my own simulation on 8,293 random plants, with dropouts, loads, bypasses and many ties,
and found no difference. I also tried readings up to 1e308, the oven of the ticket on advice with
outages and sparse readings, springs from 1e-6 to 1e9 rad/s, dead times up to 600 samples, clustered
poles, and large models. Both bugs are in making a model.

### Bugs

**1. A stable model is refused when two of its flows balance exactly.**
- Input: two flows with the same lag, in a ratio of 2 to 1, and a slow state for their imbalance.
  ```stet
  Model.discrete(
    [[0.8, 0.0, 0.0], [0.0, 0.8, 0.0], [1.0, -2.0, 0.999]],
    [[0.2], [0.1], [0.0]],
    [[1.0, 0.0, 0.0], [0.0, 0.0, 1.0]],
  )
  ```
- Right answer: a model. SPEC.md takes a stable linear model, and this one's poles are 0.8, 0.8 and
  0.999, so it settles well within README.md's million samples. With 0.1001 in place of 0.1, it's
  accepted, with a horizon of 30,394.
- What it did: failed with "the model isn't stable, or needs more than max_horizon (1000000 samples)
  to settle". A `max_horizon` of 100 million fails too, so this process can't be governed.
- These are refused in the same way:
  - `Model.continuous` with a = [[-1, 0, 0], [0, -1, 0], [1, -2, -0.01]], b = [[1, 1], [0.5, 0], [0, 0]]
    and c = [[0, 0, 1]], at periods of 0.1, 0.25, 0.5 and 1. With 0.5001 in b, each is accepted.
  - A row of 110 weakly coupled zones, where nothing balances. `a` has 0.9 on its diagonal and 0.0001
    on each side of it, b = [[0.1], [0], …] and c = [[1, 0, …]]. It's refused after 30 s, though 100
    zones are accepted in 0.06 s, with a horizon of 1,826.

**2. A model of 100 to 200 states can take minutes to make or refuse.** This one is minor.
- Input: a heated rod of n cells, by `Model.continuous`. `a` has -2 on its diagonal, 1 on each side of
  it, and -1 as its last entry. The input feeds the first cell, and the output is the last cell.
- Right answer: a governor or a refusal in seconds. With 200 cells, a whole step takes only 0.8 s.
- What it did: with 200 cells and a period of 4, the model and its governor took 99 s to make. With
  100 cells, a period of 1, and -1 as `a`'s first entry too, the rod never cools. It was rightly
  refused, but only after 154 s.

### Gaps for the owner to decide

These follow the rules as written, but could hurt. Unless it says otherwise, each has a = b = [[0.5]]
and c = [[1]], a limit of at most 10 with a `min_margin` of 1, and missing readings allowed.

1. **A dropout hides the model's own error, with no new load and no glitch.** Start at 0, read 0 once,
   and then request 11 with NaNs. A process that's 20% stronger than its model settles at 10.8, and
   every step is labeled safe. The oven, with its sensor out from sample 5, ends at 162 against 150,
   labeled safe and with no advice. With its sensor it stops at 147. README.md's warning names only
   a new load. Should it name this too, or should moves be held back in an outage?
2. **A glitch just before a dropout is believed once the window has passed.** This is the open question
   in NOTES.md. At a command of 4, with readings of 4, -21 and then NaNs, a request of 30 is held 49
   times, and then sent and labeled safe. Advice and recoveries wouldn't trust that one reading.
3. **A real jump just before a dropout gets no advice.** At a command of 8, read 8, 12, 12 and 12, and
   then 1,000 NaNs. The step is unsafe, at 12, but advice still says "no advice is needed", and not even
   that it's stuck. NOTES.md chose this, though the ticket predicts from the latest offset.

These are in README.md with their remedies, and the owner has settled them. Each still happens:
- A first reading of -21, at the start or after 50 bypasses, lets a request of 30 through as safe.
- At a command of 1e10, a reading 5 past a lone limit of 0, or 15 past a band of 1e10 ± 5, is safe.
- With a lasting gain of -0.001, a request of 5000 takes an output from 12 to 14, though another limit
  stops the command at 5.
- An output that first moves the wrong way can't leave if it rests exactly on its margin, and advice
  left one stuck at 10.000004.
- After a bypass at 1e308 overflows the model, it's still unsafe 3,000 samples later.
- A move that cancels in an output is held, at rest on a limit of 0.
- Clustered poles raise false alarms. With six at 0.99, 2,165 of 5,000 steps were unsafe, though the
  exact process kept its limit.

## 2027-01-08, second review, of abb32f5

I looked where the review above didn't, mainly at recoveries under noise and after a glitch, by a caller
that isn't committed. Both bugs are there, and need an output that first moves the wrong way. The
code hasn't changed, so the bugs above are still open.

These showed nothing wrong:
- 5,563 random plants, each with its states rotated or in other units, and with its limits reversed,
  repeated or joined by distant ones. Statuses were the same, and commands and advice to within 0.001.
- Butterworth filters up to order 12 and Padé delays up to order 10, against a 120-digit simulation.
- A run of a million samples, 2,000 limits, 48 zones, and README.md's examples after `stet add`.

### Bugs

**1. A glitch that has passed lets a request use up the whole `min_margin`.**
- Input: a = [[0, 0], [1, 0]], b = [[1], [0]] and c = [[1, -2]], so a step of 1 raises the output by 1
  for one sample, and then leaves it 1 lower. The limit is at most 10, with a `min_margin` of 2. Start
  at a command of 0, with the default options. Five steps request 0, with readings of 5, 12, 5, 5 and 5.
  The sixth requests 20, with a reading of 5.
- Right answer: at most 3, which is what it sends if the 12 is a 5. NOTES.md says that a jump "gives a
  recovery no extra room until it has outlasted three measured samples", and this one lasted for one.
  SPEC.md has a miss widen the margins, so a miss shouldn't bring the output nearer to its limit.
- What it did: sent 5, as marginal with a margin of 12.5, which takes the output right to 10. A process
  that's 20% stronger than its model reaches **11, past the limit**, and only 8.6 without the glitch.
- It still sends 5 when the request comes 50 samples after the glitch. A glitch of 900 gives 5 too, and
  one of 0 gives 4.5.
- A glitch can also add room in its own sample. With a `min_margin` of 5, request 0 at a reading of 4.9,
  and then 20 at a reading of 5.9. It sends 0.4, against 0.1 if the second reading is 4.9 again.

**2. Ripple in the readings holds a shutdown for good, with the output past its limit.**
- Input: the same a and b, with c = [[-0.01, 1.01]], so the gain is 1, and the output first moves the
  wrong way by 1%. The limit is at most 10, with a `min_margin` of 1. Start at a command of 8, with
  readings that alternate between 10.1 and 10.3. Request 8 four times, and then keep requesting 0.
- Right answer: it sends 0, at once or in steps. That ends the breach, and adds only 0.08 for one sample,
  which doesn't double it at either reading. Rule 9 of NOTES.md gives such a request "all the room of a
  recovery". No jump has to be believed for that: with a steady 10.1, or a steady 10.3, it sends 0 at once.
- What it did: sent 8, at a fraction of 0, for all of 100,000 samples. The status was unsafe, and advice
  with a fallback of 0 was "stuck, since no fallback helps". README.md warns of stuck advice only for an
  output that moves the wrong way by more than it gains.
- Readings of 11 and 13 are held as long. So are 10.3, 10.3, 10.1 and 10.3, followed by missing readings.
- Random noise delays it instead. With a standard deviation of 0.1, over 101 runs, a process at 10.1 took
  a median of 29 samples to shut down, and at worst 322. One at 10 took 200, and at worst 1,671.

### Gaps for the owner to decide

These follow the rules as written, but could hurt. Unless it says otherwise, each has a = b = [[0.5]]
and c = [[1]], and a limit of at most 10 with a `min_margin` of 1.

1. **A restart while the process is still moving lets a harmful request through.** The process is at 4,
   on its way to 8. A new governor at a command of 8 sends a request of 13, labeled safe, and the process
   ends at 13. README.md says that `Governor.new` starts at rest. Should it warn of this, and give a remedy?
2. **One glitch on another sensor blocks backing off for a whole window.** With c = [[1], [1]], add a
   limit of at least 2 on output 1. At a command of 8, read [12, 8], [12, 900] and then [12, 8]. A request
   of 5 is held 50 times, and advice is stuck, while output 0 stays at 12. Should a widened margin
   outrank a broken limit?
3. **A zone that rides its limit keeps every other zone from being turned off.** Take two independent
   zones at a command of [9, 8]. A request of [11, 0] still sends [9, 8] after 1,000 samples, since all
   inputs move by the same fraction. Should README.md's "What it can't do" say so?
4. **A peak between samples is missed,** as README.md warns. Its pressure line, with a period of 2, gets
   7.34 for a request of 20, labeled safe, and that peaks at 10.07.
