# governor

A Stet package that sits between a controller and its process, and trims each command just enough
to keep the predicted outputs within their limits. It widens its margins when predictions miss, and
names the limit behind every intervention. If holding isn't enough, it advises how far to back off.

## Using it

Add it with `stet add path/to/this/folder control/governor`, and call `step` once in each sample.

```stet
import control/governor { Governor, Limit, Model }

fn main() {
  // A pressure line that rings, sampled every 0.5 s. The matrices are a, b and c.
  model = Model.continuous(0.5, [[0.0, 1.0], [-1.0, -0.6]], [[0.0], [1.0]], [[1.0, 0.0]])
  limits = [Limit.at_most("relief valve", 0, 10.0, min_margin: 0.5)]  // Output 0 stays under 10.
  var governor = Governor.new(model, limits, [0.0])  // The line is at rest, with a command of 0.

  // A request and a measurement for each sample.
  for (request, pressure) in [(2.0, 0.0), (8.5, 0.23), (8.5, F64.nan()), (8.5, 10.4)] {
    decision = governor.step([request], [pressure]) catch e {
      Console.print("hold: {e}")
      governor.bypass(governor.command())  // The sample still passed, and the model has to know.
      continue
    }

    Console.print("send {decision.command[0].to_fixed(2)}")
    if decision.limited_by is some(cause) { Console.print("  trimmed for {cause}") }
    if not decision.is_safe() { Console.print("  {decision.status}") }
  }
}
```
```text
send 2.00
send 6.98
  trimmed for relief valve: 11.55 in 6 samples (limit 10, margin 0.5117)
hold: the measurement has a value that isn't finite
send 6.98
  trimmed for relief valve: 18.35 in 5 samples (limit 10, margin 11.11)
  unsafe for relief valve: 16.56 in 4 samples (limit 10, margin 11.11)
```
demo/main.stet runs a whole loop against a process that differs from its model.

| Call | What it does |
|-|-|
| `Model.discrete(a, b, c, d)` | Makes a state-space model with any number of inputs and outputs. `d` is optional. It fails unless the model settles within `max_horizon` samples, a million by default. |
| `Model.continuous(period, a, b, c, d)` | The same, from differential equations. |
| `Limit.at_most(name, output, bound)`, `Limit.at_least` | Limits an output, with an optional `min_margin`. To limit a command, make it an output through `d`. |
| `Governor.new(model, limits, command, options)` | Starts with the process at rest. `Options { margin_factor, window, allows_missing_readings }` is optional. |
| `step(request, measured)` | Returns a Decision: the `command` to send, the `fraction` of the change that it is, the limit that it was `limited_by`, and a `status`. |
| `advise(request, measured, fallbacks)` | Returns Advice on how far to back off, and changes nothing. |
| `Fallback(name, levels)` | A command to back off toward. Each input has a value, or `none` to leave it as it is. |
| `bypass(command)` | Records a sample in which you chose the command, as in a manual override. |
| `command()`, `margins()` | The last command, and each limit's margin. |

| Status | If the previous command were held |
|-|-|
| `:safe` | Every limit and margin would be kept, and the new command keeps them too. |
| `:marginal(breach)` | An output would be within a margin. This is routine while an imperfect process rides a limit. |
| `:unsafe(breach)` | An output would be past a limit. Raise an alarm. |

## How it decides

It predicts each output until the model has settled, with the command held, and shifts that
prediction to match the latest measurement. It then sends the largest fraction of the change that
stays inside every limit by its margin. All inputs move by the same fraction.

Some outputs first move the wrong way. So if holding would leave one in breach for good, a request
that eases the breach may deepen it on the way out. Such a recovery may push the output past where
holding would leave it by no more than the whole request would ease it for good, and may at most
double the breach. At 12 against a limit of 10, a request that ends at 11 may pass through 13, and one
that ends at 10 or less may pass through 14.

Readings can't tell a glitch from a real change. So a recovery also gets no more room than the least that
any of the output's last four real readings would give, if its offset were steady and it had no margin
but the `min_margin`. That's the distance from where holding would then leave the output to the limit or
to the `min_margin`, whichever is nearer. Against a limit of 10 with a `min_margin` of 2, a reading of
10.1 gives 0.1, one of 8.5 gives 0.5, and one of 5 gives 3.

A margin is the limit's `min_margin`, plus `margin_factor` (1.5) times the worst error of any
prediction made in the last `window` samples. The default window is about seven of the model's
slowest time constants, and at least 50 samples.

Every accepted sample counts toward the window, governed or bypassed, and a refused call doesn't. At
sample n, a margin counts the predictions made at sample n - `window` or later, against the
measurements taken since. A bypassed sample makes no prediction and no miss, so margins narrow during
an override, and with nothing left to count they're just `min_margin`. The one exception is a jump
just before a dropout, which is described below.

In bench/main.stet, a decision takes about 40 µs for 2 states and a horizon of 600 samples, 0.6 ms
for 20 states and 3,400 samples, and 160 ms for 2 states and a million samples.

A decision's time grows with the horizon and the square of the number of states. Making a large model
with one input, and its governor, takes about as long as three to five decisions. For a rod of 200 cells
and 114,000 samples, a decision takes 2 s. A rod that never cools is refused at once, but some models
have to be followed to `max_horizon` first. That takes 5 s for 100 states that ring forever, and 25 s for
200, so pass a smaller one if you can. bench/large.stet times more of these.

## Backing off

A step only trims your request, so a process that's stronger than its model can settle past a limit.
To bring it back, ask for advice before every step, with your fallbacks, best first. A step may trim an
advised command like any other, so keep asking.

```stet
import control/governor { Fallback, Governor, Limit, Model }

fn main() {
  model = Model.discrete([[0.5]], [[0.5]], [[1.0]])
  var governor = Governor.new(model, [Limit.at_most("top", 0, 10.0, min_margin: 1.0)], [8.0])
  fallbacks = [Fallback("low", [6.0]), Fallback("off", [0.0])]

  request = [11.0]
  for reading in [12.0, 10.5] {
    advice = governor.advise(request, [reading], fallbacks)
    decision = governor.step(advice.command() else request, [reading])
    Console.print("{advice}")
    Console.print("  send {decision.command[0].to_fixed(2)}")
  }
}
```
```text
request [5], toward 'off', to clear top: 12 if held (limit 10, min_margin 1)
  send 5.00
no advice is needed
  send 5.00
```

| Advice | When | The limit that it names |
|-|-|-|
| `:not_needed` | The command that a step would send for your request leaves no lasting breach. | |
| `:full(retreat)` | An offer leaves none. This is the first that does. | The one that needed the longest move, or the first in a tie |
| `:partial(retreat)` | Every offer leaves one. This is the first offer. | The first that's left in lasting breach |
| `:stuck(breach)` | There's no offer. Raise an alarm. | The first that holding leaves in lasting breach |

A retreat has a `command`, its `fallback` and a `breach`. That gives the `limit`, and where its output
`settles_at` under holding. `advise` refuses what `step` would, and any fallback that has the wrong
size or a value that isn't finite. With two fallbacks, it takes about as long as a step.

A command leaves a *lasting breach* if, held for good, it would leave an output past a limit or inside
its `min_margin`, by more than rounding. Passing overshoots and widened margins don't count. Each
limit goes by the offset from the model that's kindest to it, among this measurement and the last
three that steps took. So a glitch of three samples is ignored, and a real jump waits for its fourth
reading, however long you bypass.

Each fallback offers a command on the straight line from the previous command to itself. It goes just
far enough to end every lasting breach that this direction eases, and no further than the fallback. It
stops sooner where it would start another, and doesn't move if it would deepen one. An offer is passed
over if it doesn't move beyond rounding, or if a step would let through less than a millionth of it.

## When a reading is missing

With `allows_missing_readings`, which is off by default, a NaN in a measurement means that this
output's reading is missing. `step` and `advise` both accept it, for any number of outputs and samples.

```stet
import control/governor { Governor, Limit, Model, Options }

fn main() {
  model = Model.discrete([[0.5]], [[0.5]], [[1.0]])
  limits = [Limit.at_most("top", 0, 10.0, min_margin: 1.0)]
  var governor = Governor.new(model, limits, [4.0], Options { allows_missing_readings: true })

  // The output reads 2 above the model, and then its sensor drops out.
  for (request, reading) in [(4.0, 6.0), (11.0, F64.nan())] {
    decision = governor.step([request], [reading])
    Console.print("send {decision.command[0].to_fixed(2)}, {decision.status}")
    if decision.limited_by is some(cause) { Console.print("  trimmed for {cause.limit.name}") }
  }
}
```
```text
send 4.00, safe
send 7.00, safe
  trimmed for top
```

The output is taken to be at the model's value, shifted by the offset that it had at its latest reading
in a step, however long ago that was. Its limits trim requests, set the status and are named as usual.

**The governor can't see a new load on an output while its reading is missing.** The status can stay
safe while the real output passes its limit, and margins narrow as earlier misses grow old. So raise
your own alarm when a sensor stays out, and set `min_margin` to cover what could change meanwhile.

- The latest reading may have been a glitch. So from a step that lacks a reading until one has it again,
  the spread of the offsets of the last four real readings counts as a miss, however old they are. That
  never makes the margin wider than it was at the latest of them.
- The predictions made meanwhile count toward the margins, so a reading that comes back at another
  offset is a miss.
- A missing reading confirms no jump. Advice and recoveries go by the last four real readings, so a jump
  just before a dropout can be unsafe, and yet bring no advice until the sensor is back.
- If no step has taken a reading of that output yet, the call fails with `:never_read(output)`, for the
  first such output, and changes nothing. An infinite reading, a NaN anywhere else and a wrong size are
  still refused, and are reported first.

## What it can't do, and what you can do about it

- **It never backs off by itself,** since a command always lies on the way to the request. Ask for
  advice, and request that. Even so, it doesn't replace a trip or a relief valve.
- **Advice can get stuck just past a limit,** if the output first moves the wrong way by more than it
  gains. A step may only double a breach, so its room runs out as the breach does. `bypass` a small
  step toward the fallback, and then follow the advice again.
- **Limits are checked at the samples,** so sample well above the process's fastest ringing.
- **It has no miss to go by at the start, or after a long override.** Set `min_margin` to cover your
  model's error in that first move.
- **The first reading is believed,** at the start and after a long override, so a glitch there can let
  a harmful request through. At the start, it can bring needless advice too. If your sensor glitches,
  request `command()` for the first three samples, and keep `window` at 3 or more. Add one to both for
  each reading that's missing meanwhile. If the sensor drops out right after that first reading, the
  glitch is believed until it's back.
- **A sensor that fails slowly, or comes back wrong, is believed.** Four wrong readings that agree
  before a dropout widen the margin only for a window. After a dropout as long as the window, even one
  reading that repeats the glitch ends the wide margin, and a second dropout doesn't bring it back.
  Either can let a harmful request through. If a sensor jumps as it fails, request `command()` until
  it has been back for three readings.
- **A glitch of four samples or more is believed,** and gives a recovery the room that it would if it were
  real. If you can tell that a reading is bad, pass it as missing.
- **One reading can take away a recovery's room,** if it's right on the limit or the `min_margin`, or is
  the latest and is overrange. So ripple can still hold an output that first moves the wrong way, if
  one of every four readings touches either, and a recovery that gains no more than it swings can stall
  where one does. `bypass` a small step away. If the sensor drops out after such a reading, the room is
  gone until it's back, so `bypass` the whole move.
- **A request that eases a breach by less than it swings the output may be approached slowly,** and
  never quite reached. For a faster way out, request enough to end the breach, or use `bypass`.
- **A recovery's room goes by the whole request, even if another limit will stop it.** With a lasting
  gain of -0.001, a request of 5000 may take an output from 12 to 14 against a limit of 10, though a
  limit on the command stops it at 5, where it gains only 0.005. So during a breach, request no more
  than your other limits allow. A request of 5 takes that output no further than 12.005.
- **An output that rests exactly on its margin may not spend any of it to leave,** and the same goes
  for a limit with no margin. If it first moves the wrong way, every move is then refused. So don't
  start it there, or request exactly that value. If it's there, `bypass` a small step away, and let it
  settle.
- **A finite command isn't refused for its size.** If one near 1e308 overflows the model, the governor
  holds and reports unsafe until you make a new one. To keep such a request out, limit the command on
  both sides, through `d`. Check what you give to `bypass` yourself.

A limit has no tolerance of its own. Rounding is guessed to be about a billionth of the output's size
and the limit's (see NOTES.md), and that can be wrong either way:
- **A lone limit of 0 can hide a breach** of up to a billionth of the output's present size, or of the
  model's value for it. While its reading is missing, its size at the latest reading counts too. Give
  it a `min_margin`, to say what size of breach matters.
- **Very large numbers can hide a breach, or hold a request.** A reading 15 past a band of 1e10 ± 5 is
  labeled safe. With the model's output at 1e10 and a limit of 10, a request that needs trimming is
  held. Subtract the operating point from your commands, readings and limits.
- **Clustered poles can raise false alarms.** With four at 0.99 in companion form, an exact model rides
  some 5e-8 past a limit of 10, and is reported as unsafe. With a `min_margin` of 1e-6, it keeps the
  limit, and is reported as marginal.
- **A move that leaves an output alone can be blocked,** such as a shift between valves, if everything
  is at rest at 0 on a limit of 0. Give that limit a `min_margin` of about a thousandth of the move.
  The output is then in its margin, so it's reported as marginal.
- **So can such a move that's over some 10,000 times the limit's size,** if the output has no room to
  spare. Bring the output a little clear of its margin first.

## What's proved

The proofs show that the governor acts rightly on its predictions. **That the predictions themselves
are right is only tested.** The rules are written out in src/rules.stet and src/advising.stet.

A reading's *offset* is how far it is from the model's value. A limit's *size* is the larger of its
bound's magnitude and its `min_margin`. Where a rule keeps rounding to a millionth of that size, it
leaves out a limit whose size is 0.

These are proved of `step`, for every call that returns:
- A request that's predicted to keep every limit and margin passes unchanged.
- Each input's command lies between its previous command and its request, at the `fraction` that's
  reported. That's proved to be on the straight line, to within 1e-7, for commands up to a million.
- A command that isn't the request names a limit that the request doesn't clear by its margin.
- A trimmed command takes the largest fraction that every limit allows, short of rounding, and the
  limit that it names allows no more. It takes less only if that command fails the check below.
  No bound is proved on that rounding.
- The status is unsafe exactly when holding still is predicted to break a limit, and safe exactly
  when that keeps every limit and margin. Both excuse rounding (see NOTES.md), which is at most a
  millionth of the limit's size. Holding is predicted to break the limit or margin that it names.
- A measurement that's further past a limit than that millionth is unsafe, whatever the model says
  and whatever came before.

These are proved of the margins, given each reading's offset:
- A margin is at least `min_margin` plus any miss in the window, other than rounding. That's at most
  a millionth of the limit's size for each of the two readings.
- While a sensor is out, the same goes for any jump between two of its last four readings that were
  both in the window at the latest of them.
- Otherwise, only a miss that's still in the window widens a margin, and `step` and `bypass` each count
  as one sample. The miss that a dropout keeps is no more than the spread of those four readings, or
  than the worst miss at the latest of them.

These are proved of a missing reading, given the model's value for each output:
- That output's present value is taken to be the model's, plus the offset of its latest reading in a
  step. The other rules treat that value as a measurement. That its later values are predicted with
  the same offset is only tested.
- Every other output goes by its own reading, and each output's margins go by its own offsets alone.
- A missing reading never counts as a real one.

It's also proved that `step` and `bypass` refuse just the signals that have the wrong size or aren't
finite, except that the option lets a reading be NaN once a step has taken one of that output. A refusal
changes nothing, and no call changes the limits.

Five rules are checked on every call, and it's proved that no move gets past that check:
- A move that's labeled safe pushes no predicted output into a margin.
- No move, even a recovery, pushes a predicted output past a limit that holding would keep.
- No move pushes a predicted output into a limit's `min_margin`, unless holding would leave it in that
  limit's margin, or past it, for good.
- If holding would leave an output in breach for good, no move pushes its prediction past that level
  by more than the whole request would ease it. If margins overlap, it may still go to where they met.
- Nor does a move into a margin push it past that level by more than the room that any one of its last
  four real readings would give, with the same exception.

All five overlook a push of up to a thousandth of the rounding that the status excuses. If a trimmed
command fails the check, the governor tries slightly smaller fractions, and then holds.

These are proved of `advise`. It can't change the governor, which it only reads.
- Each input of an advised command lies between its previous command and one of your fallbacks.
- Full advice leaves no lasting breach. Partial and stuck advice name the first limit that's left in
  one. A named limit comes with where holding would leave its output.
- Each limit goes by the kindest of its output's last four real readings. So there's no advice if, for
  each limit, even one of those readings says that holding would keep its `min_margin`.
- A lasting breach's rounding is at most a millionth of the limit's size.
- It refuses just what `step` would, and the fallbacks that have the wrong size or aren't finite.

That an advised command starts no lasting breach, and deepens none by more than that rounding, is
checked on every call. It's proved that no advice gets past that check.

The rest is only tested:
- That a prediction follows the model and the commands that were sent, is shifted by the output's
  offset, and looks far enough ahead.
- The sampling of continuous models, the test of stability, and how long it takes. With over 16 states,
  that test follows one uneven mix of all the states, and not each of them.
- How large rounding is taken to be below that millionth, or at a limit whose size is 0.
- That the check on each move seldom costs any of it.
- That a margin has all of `margin_factor`, and how long the default window is.
- That a move which isn't labeled safe keeps the rest of each margin.
- When a recovery starts, that it at most doubles a breach, that it takes all the room that it may,
  and that it gets there. The claim about the largest fraction copies the code's arithmetic for that
  room, so tests check it from both sides, against simulation and against each reading alone.
- That a wild reading doesn't round a push out of the prediction that those five rules check.
- Where overlapping margins met, and that a glitch takes no output past there.
- Which fault a refusal reports, and which output it names.
- That carrying an offset makes no new miss until a real reading differs from it, and that a dropout
  keeps all of the miss that it may.
- That you get advice whenever the step would leave a lasting breach.
- That advice is on the straight line and goes just far enough, which fallback it takes, and which
  limit full advice names. That it's stuck only with no offer, and sees what a step would really do.
- That a breach describes the right command's prediction, its text, and which of several the status
  names. It's proved to give the worst point of the prediction that it describes.

Most of those tests compare each decision with plain simulation of random processes. They have one to
three inputs and outputs, dead time, a slow state or a continuous model, and random limits and units.
Advice is compared with a plain adviser on the same processes. Both are also run with sensors that
drop out.
