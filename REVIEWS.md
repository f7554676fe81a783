# Reviews

## 2027-01-08, of 235758e

I called the package from a program that isn't committed. I compared steps, margins, advice and
refusals with my own simulation on 8,293 random plants, with dropouts, loads, bypasses and many ties,
and found no difference. I also tried readings up to 1e308, the oven of the ticket on advice with
outages and sparse readings, springs from 1e-6 to 1e9 rad/s, dead times up to 600 samples, clustered
poles, and large models. Both bugs are in making a model.

### Bugs

**1. A stable model is refused when two of its flows balance exactly.**
- Input: two flows with the same lag, in a ratio of 2 to 1, and a slow state for their imbalance.
  ```stet
  Model.discrete(
    [[0.8, 0.0, 0.0], [0.0, 0.8, 0.0], [1.0, -2.0, 0.999]],
    [[0.2], [0.1], [0.0]],
    [[1.0, 0.0, 0.0], [0.0, 0.0, 1.0]],
  )
  ```
- Right answer: a model. SPEC.md takes a stable linear model, and this one's poles are 0.8, 0.8 and
  0.999, so it settles well within README.md's million samples. With 0.1001 in place of 0.1, it's
  accepted, with a horizon of 30,394.
- What it did: failed with "the model isn't stable, or needs more than max_horizon (1000000 samples)
  to settle". A `max_horizon` of 100 million fails too, so this process can't be governed.
- These are refused in the same way:
  - `Model.continuous` with a = [[-1, 0, 0], [0, -1, 0], [1, -2, -0.01]], b = [[1, 1], [0.5, 0], [0, 0]]
    and c = [[0, 0, 1]], at periods of 0.1, 0.25, 0.5 and 1. With 0.5001 in b, each is accepted.
  - A row of 110 weakly coupled zones, where nothing balances. `a` has 0.9 on its diagonal and 0.0001
    on each side of it, b = [[0.1], [0], …] and c = [[1, 0, …]]. It's refused after 30 s, though 100
    zones are accepted in 0.06 s, with a horizon of 1,826.

**2. A model of 100 to 200 states can take minutes to make or refuse.** This one is minor.
- Input: a heated rod of n cells, by `Model.continuous`. `a` has -2 on its diagonal, 1 on each side of
  it, and -1 as its last entry. The input feeds the first cell, and the output is the last cell.
- Right answer: a governor or a refusal in seconds. With 200 cells, a whole step takes only 0.8 s.
- What it did: with 200 cells and a period of 4, the model and its governor took 99 s to make. With
  100 cells, a period of 1, and -1 as `a`'s first entry too, the rod never cools. It was rightly
  refused, but only after 154 s.

### Gaps for the owner to decide

These follow the rules as written, but could hurt. Unless it says otherwise, each has a = b = [[0.5]]
and c = [[1]], a limit of at most 10 with a `min_margin` of 1, and missing readings allowed.

1. **A dropout hides the model's own error, with no new load and no glitch.** Start at 0, read 0 once,
   and then request 11 with NaNs. A process that's 20% stronger than its model settles at 10.8, and
   every step is labeled safe. The oven, with its sensor out from sample 5, ends at 162 against 150,
   labeled safe and with no advice. With its sensor it stops at 147. README.md's warning names only
   a new load. Should it name this too, or should moves be held back in an outage?
2. **A glitch just before a dropout is believed once the window has passed.** This is the open question
   in NOTES.md. At a command of 4, with readings of 4, -21 and then NaNs, a request of 30 is held 49
   times, and then sent and labeled safe. Advice and recoveries wouldn't trust that one reading.
3. **A real jump just before a dropout gets no advice.** At a command of 8, read 8, 12, 12 and 12, and
   then 1,000 NaNs. The step is unsafe, at 12, but advice still says "no advice is needed", and not even
   that it's stuck. NOTES.md chose this, though the ticket predicts from the latest offset.

These are in README.md with their remedies, and the owner has settled them. Each still happens:
- A first reading of -21, at the start or after 50 bypasses, lets a request of 30 through as safe.
- At a command of 1e10, a reading 5 past a lone limit of 0, or 15 past a band of 1e10 ± 5, is safe.
- With a lasting gain of -0.001, a request of 5000 takes an output from 12 to 14, though another limit
  stops the command at 5.
- An output that first moves the wrong way can't leave if it rests exactly on its margin, and advice
  left one stuck at 10.000004.
- After a bypass at 1e308 overflows the model, it's still unsafe 3,000 samples later.
- A move that cancels in an output is held, at rest on a limit of 0.
- Clustered poles raise false alarms. With six at 0.99, 2,165 of 5,000 steps were unsafe, though the
  exact process kept its limit.
