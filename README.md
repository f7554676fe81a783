# governor

An operator or an untested controller may ask for a change that would overshoot a hard limit several
seconds later. This Stet package sits between that controller and its process. It predicts what each
request would do, and trims it just enough to keep the process within its limits. It leaves more room
when its predictions have been wrong, and it names the limit behind every intervention. It doesn't
replace a trip or a relief valve.

Start with [Using it](#using-it) and [How it decides](#how-it-decides). Before you govern a real process,
read [What it can't do](#what-it-cant-do-and-what-you-can-do-about-it) too. It's proved that the governor
acts rightly on its predictions, but only tested that they're right, as
[What's proved](#whats-proved-and-whats-only-tested) explains.

## Using it

A process has *inputs* that you set, such as valves, and *outputs* that you measure, such as pressures.
Time passes in *samples* of equal length. In each one, you call `step` with a *request*, which is the
value that you want for each input, and a *measurement*, which is a *reading* of each output. It returns
the *command* to send to the process. To *hold* is to keep sending the previous command.

You need a stable linear model of the process. That's four matrices, each given as a list of rows, and
you can leave out `d` if it's all zeros:

    next state = a * state + b * command
    outputs    = c * state + d * command

Make a project and add this package to it:

    stet new line tool empty
    cd line
    stet add path/to/this/folder control/governor

Then put this in src/main.stet, and run it with `stet run`.

```stet
import control/governor { Governor, Limit, Model }

fn main() {
  // A pressure line that rings, sampled every 0.5 s. The matrices are a, b and c. In a continuous
  // model, a and b give the state's rate of change.
  model = Model.continuous(0.5, [[0.0, 1.0], [-1.0, -0.6]], [[0.0], [1.0]], [[1.0, 0.0]])

  // Output 0 has to stay under 10, with at least 0.5 to spare.
  limits = [Limit.at_most("relief valve", 0, 10.0, min_margin: 0.5)]
  var governor = Governor.new(model, limits, [0.0])  // The line is at rest, with a command of 0.

  // A request and a reading for each sample. The third reading is bad, and the last shows a surge.
  for (request, pressure) in [(2.0, 0.0), (8.5, 0.23), (8.5, F64.nan()), (8.5, 10.4)] {
    decision = governor.step([request], [pressure]) catch e {
      Console.print("hold: {e}")
      governor.bypass(governor.command())  // The sample still passed, and the model has to know.
      continue
    }

    Console.print("send {decision.command[0].to_fixed(2)}")
    if decision.limited_by is some(cause) { Console.print("  trimmed for {cause}") }
    if not decision.is_safe() { Console.print("  {decision.status}") }
  }
}
```
```text
send 2.00
send 6.98
  trimmed for relief valve: 11.55 in 6 samples (limit 10, margin 0.5117)
hold: the measurement has a value that isn't finite
send 6.98
  trimmed for relief valve: 18.35 in 5 samples (limit 10, margin 11.11)
  unsafe for relief valve: 16.56 in 4 samples (limit 10, margin 11.11)
```

The request of 2 passes unchanged. One of 8.5 would overshoot to 11.55, so it's trimmed to 6.98. After
the surge, even holding would break the limit, and the governor says so. For a whole loop against a
process that differs from its model, run `stet run demo/main.stet` in this folder.

A limit's *margin* is the room that the governor leaves before it, which is never less than its
`min_margin`. An output is in *breach* if it's within that margin or past the limit. Each decision has
one of three statuses:

| Status | What holding would do |
|-|-|
| `:safe` | It would keep every limit and margin, and the new command keeps them too. |
| `:marginal(breach)` | An output would be within a margin. This is routine while an imperfect process rides a limit. |
| `:unsafe(breach)` | An output would be past a limit, or is now. Raise an alarm. |

| Call | What it does |
|-|-|
| `Model.discrete(a, b, c, d)` | Makes a model. Its *horizon* is how many samples it takes to settle. It fails if that's over `max_horizon`, a million by default. |
| `Model.continuous(period, a, b, c, d)` | Does the same from differential equations, with a sample every `period`. |
| `Limit.at_most(name, output, bound)`, `Limit.at_least` | Limits an output, with an optional `min_margin`. To limit a command, make it an output through `d`. |
| `Governor.new(model, limits, command, options)` | Starts with the process at rest under `command`. `Options { margin_factor, window, allows_missing_readings }` is optional, and is explained below. |
| `step(request, measured)` | Returns a Decision: the `command` to send, the `fraction` of the change that it is, the limit that it was `limited_by`, and a `status`. |
| `bypass(command)` | Records a sample in which you chose the command, as in a manual override. It checks no limit. |
| `advise(request, measured, fallbacks)` | Says how far to [back off](#backing-off), and changes nothing. |
| `command()`, `margins()` | Return the last command, and each limit's margin. |

## How it decides

A reading's *offset* is how far it is from the model's value. The governor predicts each output up to
the horizon, as if the command were held and the latest offset lasted. It then sends the largest fraction
of the requested change that stays inside every limit by its margin. All inputs move by the same fraction.
If no fraction stays inside, it sends as much as starts no breach and deepens none, so that you can still
back off. The status describes holding, so a request can pass without being labeled safe.

A *miss* is the error of a prediction, as a later reading shows it. A margin is the limit's `min_margin`,
plus `margin_factor` (1.5) times the worst miss of any prediction made in the last `window` samples. So a
jump in the readings widens it at once. The default window is about seven of the model's slowest time
constants, and at least 50 samples. A constant offset isn't a miss, so a model that's linearized around an
operating point works in absolute units.

A step or a bypass counts toward the window, and a refused call doesn't. A bypass makes no prediction and no
miss, so margins narrow to `min_margin` during an override, unless a sensor
[jumped and then failed](#when-a-reading-is-missing).

A *glitch* is a few wrong readings, which look just like a real change at first. So several rules below go
by an output's *last four readings*. Those are the last four that steps took, including this sample's,
however old they are. Bypasses and missing readings don't count.

## Backing off

A step only trims your request, so a process that's stronger than its model can settle past a limit. A
command leaves a *lasting breach* if, held for good, it would leave an output past a limit or inside its
`min_margin`, by more than floating-point rounding. Passing overshoots and widened margins don't count.

To end such a breach, ask for advice before every step, and list your *fallbacks*, best first. Each is a
command that you're willing to back off toward, with a value for each input, or `none` to leave it as it
is. A step may trim an advised command like any other, so keep asking.

```stet
import control/governor { Fallback, Governor, Limit, Model }

fn main() {
  model = Model.discrete([[0.5]], [[0.5]], [[1.0]])
  var governor = Governor.new(model, [Limit.at_most("top", 0, 10.0, min_margin: 1.0)], [8.0])
  fallbacks = [Fallback("low", [6.0]), Fallback("off", [0.0])]

  request = [11.0]
  for reading in [12.0, 10.5] {
    advice = governor.advise(request, [reading], fallbacks)
    decision = governor.step(advice.command() else request, [reading])
    Console.print("{advice}")
    Console.print("  send {decision.command[0].to_fixed(2)}")
  }
}
```
```text
request [5], toward 'off', to clear top: 12 if held (limit 10, min_margin 1)
  send 5.00
no advice is needed
  send 5.00
```

Each fallback makes an *offer*, which is a command on the straight line from the previous command to
itself. It goes just far enough to end every lasting breach that this direction eases, and no further than
the fallback. It stops sooner where it would start another, and doesn't move if it would deepen one. An
offer is passed over if it doesn't move beyond rounding, or if a step would let through less than a
millionth of it.

| Advice | When you get it | The limit that it names |
|-|-|-|
| `:not_needed` | The command that a step would send for your request leaves no lasting breach. | |
| `:full(retreat)` | An offer leaves none. This is the first that does. | The one that needed the longest move, or the first in a tie |
| `:partial(retreat)` | Every offer leaves one. This is the first offer. | The first that's left in lasting breach |
| `:stuck(breach)` | There's no offer. Raise an alarm. | The first that holding leaves in lasting breach |

A retreat has a `command`, its `fallback` and a `breach`. That gives the `limit`, and where its output
`settles_at` under holding. `advise` refuses what `step` would, and any fallback that has the wrong
size or a value that isn't finite.

Each limit goes by whichever of the last four readings has the offset that's kindest to it. So advice
ignores a glitch of three samples, and acts on a real jump at its fourth reading.

## When a reading is missing

With `allows_missing_readings`, which is off by default, a NaN in a measurement means that this output's
reading is missing. `step` and `advise` accept such a *dropout* for any number of outputs and samples.
They *carry* the offset of the output's latest reading in a step, so its limits still trim requests, set
the status and are named as usual. **The governor is blind to that output meanwhile,** so see
[the limits on sensors](#sensors).

- If no step has taken a reading of that output yet, the call fails with `:never_read(output)`, for the
  first such output, and changes nothing. An infinite reading, a NaN anywhere else and a wrong size are
  still refused, and are reported first.
- A reading that comes back at another offset is a miss, however long it was gone.
- The latest reading may have been a glitch. So from a step that lacks a reading until one has it again,
  the spread of the last four readings' offsets counts as a miss. That never makes the margin wider than
  it was at the latest of them.

## Getting out of a breach

Some outputs first move the wrong way. So if holding would leave one in breach for good, a request that
eases the breach may deepen it on the way out. That's a *recovery*, and its *room* is how far it may push
the output past where holding would leave it. Three things bound that room:

- It may at most double the breach. At 12 against a limit of 10, no request may pass through more than 14.
- It's no more than the whole request would ease the breach for good. From that 12, a request that ends
  at 11 may pass through 13.
- It's no more than any of the last four readings gives. A reading gives the distance from where holding
  would leave the output at its offset to the limit or to the `min_margin`, whichever is nearer. Against
  a limit of 10 with a `min_margin` of 2, a reading of 10.1 gives 0.1, 8.5 gives 0.5, and 5 gives 3.

The margins on the two sides of an output can also grow until they overlap. It may then still be moved
toward *where they met*, which is halfway between its limits, once each is drawn in by its `min_margin`.

## What it can't do, and what you can do about it

### In everyday use
- **It never backs off by itself,** since a command always lies on the way to the request. Ask for
  advice, and request that. Even so, keep your trip or relief valve.
- **A zone that rides its limit holds every other input too,** since they all move by the same fraction.
  If the first of two heated zones is at its most, 9, a request of [11, 0] doesn't turn off the second.
  Request no more than a zone can have, as [9, 0] does.
- **Limits are checked at the samples,** so a peak between two of them can pass one. Sample well above the
  process's fastest ringing.

### Starting, and overrides
- **A new governor takes the process to be at rest,** so a restart while it's moving can pass a harmful
  request as safe. Start the governor at the command that the process last rested under, and `bypass` each
  command since, once for each sample.
- **It has no miss to go by at the start, or after a long override.** Set `min_margin` to cover your
  model's error in that first move.
- **The first reading is believed,** at the start and after a long override, so a glitch there can let
  a harmful request through. At the start, it can bring needless advice too. If your sensor glitches,
  request `command()` for the first three samples, and keep `window` at 3 or more. Add one to both for
  each reading that's missing meanwhile. If the sensor drops out right after that first reading, the
  glitch is believed until it's back.

### Sensors
- **A dropout hides a new load, and the model's own error too.** The status can stay safe while the real
  output passes its limit, and margins narrow as earlier misses grow old. Raise your own alarm when a
  sensor stays out, and set `min_margin` to cover the model's error and what could change meanwhile.
  Against a limit of 10, a process that's 20% stronger than its model ends at 10.8 with a `min_margin`
  of 1, and at 9.6 with one of 2.
- **A jump just before a dropout can be unsafe, and yet bring no advice** until the sensor is back, since
  a missing reading confirms nothing. Raise your alarm on the status.
- **A glitch on one sensor can block backing off for another output, for a whole window.** It widens its
  own output's margins, and a move may not deepen a breach of those, so advice is stuck too. Pass a reading
  that's plainly bad as missing, or else back off with `bypass`.
- **A glitch of four samples or more is believed,** and gives a recovery the room that it would if it were
  real. If you can tell that a reading is bad, pass it as missing.
- **A sensor that fails slowly, or comes back wrong, is believed.** Four wrong readings that agree
  before a dropout widen the margin only for a window. After a dropout as long as the window, even one
  reading that repeats the glitch ends the wide margin, and a second dropout doesn't bring it back.
  Either can let a harmful request through. If a sensor jumps as it fails, request `command()` until
  it has been back for three readings.

### Outputs that first move the wrong way
- **One that rests exactly on its margin can't leave,** since it may not spend any of it, and the same goes
  for a limit with no margin. So don't start it there, or request exactly that value. If it's there,
  `bypass` a small step away, and let it settle.
- **Advice can get stuck just past a limit,** if the output moves the wrong way by more than it gains.
  A step may only double a breach, so its room runs out as the breach does. `bypass` a small step toward
  the fallback, and then follow the advice again.
- **A request that eases a breach by less than it swings the output may be approached slowly,** and
  never quite reached. For a faster way out, request enough to end the breach, or use `bypass`.
- **One reading can take away a recovery's room,** if it's right on the limit or the `min_margin`, or is
  the latest and is overrange, such as 9.9e37. So ripple can hold the output if one of every four readings
  touches either, and a recovery that gains no more than it swings can stall where one does. `bypass` a
  small step away. If the sensor drops out after such a reading, the room is gone until it's back, so
  `bypass` the whole move.
- **A recovery's room goes by the whole request, even if another limit will stop it.** With a lasting
  gain of -0.001, a request of 5000 may take an output from 12 to 14 against a limit of 10, though a
  limit on the command stops it at 5, where it gains only 0.005. So during a breach, request no more
  than your other limits allow. A request of 5 takes that output no further than 12.005.

### Rounding, and very large numbers
A limit has no tolerance of its own. Its *size* is the larger of its bound's magnitude and its
`min_margin`. Rounding is guessed to be about a billionth of that size and the output's (NOTES.md has the
details), and the guess can be wrong either way.
- **A lone limit of 0 can hide a breach** of up to a billionth of the output's present size, or of the
  model's value for it. While its reading is missing, its size at the latest reading counts too. Give
  it a `min_margin`, to say what size of breach matters.
- **Very large numbers can hide a breach, or hold a request.** A reading 15 past a band of 1e10 ± 5 is
  labeled safe. With the model's output at 1e10 and a limit of 10, a request that needs trimming is
  held. Subtract the operating point from your commands, readings and limits.
- **Clustered poles can raise false alarms.** With four at 0.99 in companion form, an exact model rides
  some 5e-8 past a limit of 10, and is reported as unsafe. With a `min_margin` of 1e-6, it keeps the
  limit, and is reported as marginal.
- **A move that leaves an output alone can be blocked,** such as a shift between valves, if everything
  is at rest at 0 on a limit of 0. Give that limit a `min_margin` of about a thousandth of the move.
  The output is then in its margin, so it's reported as marginal.
- **Such a move can also be blocked if it's over some 10,000 times the limit's size,** and the output has
  no room to spare. Bring the output a little clear of its margin first.
- **A finite command isn't refused for its size.** If one near 1e308 overflows the model, the governor
  holds and reports unsafe until you make a new one. To keep such a request out, limit the command on
  both sides, through `d`. Check what you give to `bypass` yourself.

### Large models
- **A decision's time grows with the horizon and the square of the number of states.** In bench/main.stet,
  it's about 40 µs for 2 states and a horizon of 600 samples, 0.6 ms for 20 states and 3,400 samples, and
  160 ms for 2 states and a million samples. For a rod of 200 cells and 114,000 samples, it's 2 s. Advice
  with two fallbacks takes about as long. Making a large model with one input, and its governor, takes as
  long as three to five decisions.
- **Some models have to be followed to `max_horizon` before they're refused,** though a rod that never cools
  is refused at once. That takes 5 s for 100 states that ring forever, and 25 s for 200, so pass a smaller
  `max_horizon` if you can. bench/large.stet times more of these.

## What's proved, and what's only tested

The proofs show that the governor acts rightly on its predictions. **That the predictions themselves
are right is only tested.** `stet prove --thorough` checks the proofs, whose rules are written out in
src/specs, and `stet test --thorough --scripts` runs the tests. Where a rule keeps rounding to a millionth
of a limit's size, it leaves out a limit whose size is 0.

### Proved
These hold for every call of `step` that returns:
- A request that's predicted to keep every limit and margin passes unchanged.
- Each input's command lies between its previous command and its request, at the `fraction` that's
  reported. That's on the straight line, to within 1e-7, for commands up to a million.
- A command that isn't the request names a limit that the request doesn't clear by its margin.
- A trimmed command takes the largest fraction that every limit allows, short of rounding, and the
  limit that it names allows no more. It takes less only if that command fails the check below.
  No bound is proved on that rounding.
- The status is unsafe exactly when holding is predicted to break a limit, and safe exactly when that
  keeps every limit and margin. Both excuse rounding, which is at most a millionth of the limit's size.
  Holding is predicted to break the limit or margin that the status names.
- A reading that's further past a limit than that millionth is unsafe, whatever the model says and
  whatever came before.

These hold for the margins, given each reading's offset:
- A margin is at least `min_margin` plus any miss in the window, other than rounding. That's at most
  a millionth of the limit's size for each of the two readings.
- During a dropout, the same goes for any jump between two of the last four readings that were both in
  the window at the latest of them.
- Otherwise, only a miss that's still in the window widens a margin, and `step` and `bypass` each count
  as one sample. The miss that a dropout keeps is no more than the spread of those four readings, or
  than the worst miss at the latest of them.

These hold for a missing reading, given the model's value for each output:
- That output's present value is taken to be the model's, plus the carried offset. The other rules treat
  that value as a reading, but it never counts as one of the last four.
- Every other output goes by its own reading, and each output's margins go by its own offsets alone.

These hold for `advise`, which can't change the governor, since it only reads it:
- Each input of an advised command lies between its previous command and one of your fallbacks.
- Full advice leaves no lasting breach. Partial and stuck advice name the first limit that's left in
  one. A named limit comes with where holding would leave its output.
- Each limit goes by the kindest of its output's last four readings. So there's no advice if, for each
  limit, even one of those readings says that holding would keep its `min_margin`.
- A lasting breach's rounding is at most a millionth of the limit's size.

`step`, `bypass` and `advise` refuse just the arguments that have the wrong size or aren't finite, except
that `allows_missing_readings` lets a reading be NaN once a step has taken one of that output. A refusal
changes nothing, and no call changes the limits.

### Checked on every call
The governor checks each move against five rules, and it's proved that no move gets past that check:
- A move that's labeled safe pushes no predicted output into a margin.
- No move, even a recovery, pushes a predicted output past a limit that holding would keep.
- No move pushes a predicted output into a limit's `min_margin`, unless holding would leave it in breach
  of that limit for good.
- If holding would leave an output in breach for good, no move pushes its prediction past that level
  by more than the whole request would ease it. If margins overlap, it may still go to where they met.
- Nor does a move into a margin push it past that level by more than the room that any one of its last
  four readings gives, with the same exception.

All five overlook a push of up to a thousandth of the rounding that the status excuses. If a trimmed
command fails the check, the governor tries slightly smaller fractions, and then holds.

It also checks that an advised command starts no lasting breach, and deepens none by more than rounding.
It's proved that no advice gets past that check.

### Only tested
- A prediction follows the model and the commands that were sent, and looks far enough ahead. It's shifted
  by the output's offset, whether that was read or carried.
- Continuous models are sampled rightly, and the test of stability is right and quick enough. With over 16
  states, that test follows one uneven mix of all the states, and not each of them.
- Rounding has the size that NOTES.md gives, below that millionth and at a limit whose size is 0.
- The check on each move seldom costs any of it, and a wild reading doesn't round a push out of the
  prediction that's checked.
- A margin has all of `margin_factor`, and the default window is as long as it should be.
- A move that isn't labeled safe keeps the rest of each margin.
- A recovery starts when it should, at most doubles a breach, takes all the room that it may, and gets
  there. The claim about the largest fraction copies the code's arithmetic for that room, so tests check
  it from both sides, against simulation and against each reading alone.
- Overlapping margins meet where they should, and a glitch takes no output past there.
- A refusal reports the right fault and names the right output, in the right words.
- Carrying an offset makes no new miss until a real reading differs from it, and a dropout keeps all of
  the miss that it may.
- You get advice whenever the step would leave a lasting breach. It's on the straight line, goes just far
  enough and takes the right fallback, and full advice names the right limit. It's stuck only with no
  offer, and it sees what a step would really do.
- A breach describes the right command's prediction in the right words, and the status names the right
  one of several. It's proved to give the worst point of the prediction that it describes.

Most of those tests compare each decision with plain simulation of random processes. They have one to
three inputs and outputs, dead time, a slow state or a continuous model, and random limits and units.
Advice is compared with a plain adviser on the same processes. Both are also run with sensors that
drop out.
