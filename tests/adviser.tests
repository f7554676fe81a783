// Compares advice with a plain adviser, which follows the README's rules by simulation and search.

import governor { Advice, Fallback, Governor, Limit, Options }
import random { Rng }
import ./helpers/fixtures { missing }
import ./helpers/plants { Plant, draw }
import ./helpers/random_plants { Shape, draw_limits, draw_plant }
import ./helpers/units { Units, draw_units, over, scaled, times }

// This is more than rounding, and far less than any real mistake.
const fine_slack = 1e-7

// A command, and where it would leave each limit's output for good.
data Point { command: List<F64>, levels: List<F64> }

// The plant is linear, so a point on the way between two others needs no simulation.
fn between(from: Point, to: Point, fraction: F64) -> Point {
  Point {
    command: mix(from.command, to.command, fraction),
    levels: mix(from.levels, to.levels, fraction),
  }
}

fn mix(from: [F64], to: [F64], fraction: F64) -> List<F64> {
  List.filled_by(from.size, i => from[i] + fraction * (to[i] - from[i]))
}

// The least fraction at which a test passes, or else 1.
fn search(passes: fn(F64) -> Bool) -> F64 {
  var low = 0.0, high = 1.0
  for _ in 0..50 {
    middle = (low + high) / 2.0
    if passes(middle) { high = middle } else { low = middle }
  }

  high
}

// `offsets` has a list for each sample that a step took, and then one for this sample. A missing
// reading has a NaN.
data Adviser { plant: Plant, shape: Shape, limits: List<Limit>, offsets: List<List<F64>> = [] }

// `named` is the position of a limit.
data Answer { kind: Kind, named: Size = 0, fallback: Text = "", offer: Point? = none }
type Kind = not_needed | full | partial | stuck

fn Adviser.point(self, command: [F64]) -> Point {
  var future = copy @plant
  for _ in 0..2 * @shape.lookahead { future.apply(command) }
  levels = @limits.map(limit => {
    real = @offsets.map(sample => sample[limit.output]).filter(offset => not offset.is_nan())
    offsets = real.last_items(4)
    kindest = if limit.side is :upper { offsets.min() } else { offsets.max() }
    future.measure()[limit.output] + (kindest else panic("this sample has an offset"))
  })

  Point { command, levels }
}

fn Adviser.depth(self, at: Size, point: Point) -> F64 {
  Limit { side, bound, min_margin, .. } = @limits[at]
  min_margin + if side is :upper { point.levels[at] - bound } else { bound - point.levels[at] }
}

// The positions of the limits that are in lasting breach.
fn Adviser.breaches(self, point: Point) -> List<Size> {
  List.filled_by(@limits.size, at => Size(at)).filter(at => @depth(at, point) > fine_slack)
}

// The offer of one fallback, if it moves.
fn Adviser.offer(self, held: Point, fallback: Fallback) -> Answer? {
  end = @point(List.filled_by(held.command.size, i => fallback.levels[i] else held.command[i]))
  var fraction = 0.0, longest: Size = 0
  for at in @breaches(held) {
    change = @depth(at, end) - @depth(at, held)
    if change > fine_slack { return none }
    needed = search(part => @depth(at, between(held, end, part)) <= 0.0)
    if change < -fine_slack and needed > fraction { (fraction, longest) = (needed, at) }
  }

  for at in @breaches(between(held, end, fraction)) {
    if @breaches(held).has(at) { continue }
    if @depth(at, held) > -fine_slack { return none }
    fraction = min(fraction, search(part => @depth(at, between(held, end, part)) > 0.0))
  }

  if fraction == 0.0 { return none }
  offer = between(held, end, fraction)
  match @breaches(offer).first() {
    none => Answer { kind: :full, named: longest, fallback: fallback.name, offer }
    some(named) => Answer { kind: :partial, named, fallback: fallback.name, offer }
  }
}

// `step` gives the command that a step would now send for a request, and its fraction.
fn Adviser.answer(
  self,
  request: [F64],
  fallbacks: [Fallback],
  step: fn([F64]) -> (List<F64>, F64),
) -> Answer {
  if @breaches(@point(step(request).0)).is_empty() { return Answer { kind: :not_needed } }
  held = @point(@plant.command)
  offers = fallbacks
    .filter_map(fallback => @offer(held, fallback))
    .filter(answer => answer.offer is some(offer) and step(offer.command).1 >= 1e-6)
  if offers.first_where(answer => answer.kind is :full) is some(full) { return full }
  offers.first() else Answer { kind: :stuck, named: @breaches(held)[0] }
}

fn Adviser.check(self, advice: Advice, due: Answer, units: Units) {
  (kind, breach) = match advice {
    :not_needed => {
      expect due.kind is :not_needed
      return
    }
    :full(retreat) => (Kind.full, retreat.breach)
    :partial(retreat) => (Kind.partial, retreat.breach)
    :stuck(first) => (Kind.stuck, first)
  }

  expect kind == due.kind and breach.limit.name == @limits[due.named].name
  settles_at = breach.settles_at / units.outputs[breach.limit.output]
  expect settles_at.is_near(@point(@plant.command).levels[due.named], fine_slack)

  if advice is :full(retreat) | :partial(retreat) and due.offer is some(offer) {
    expect retreat.fallback.name == due.fallback

    // An output that barely responds takes a long move to cover its rounding.
    held = @point(@plant.command)
    effects = List.filled_by(@limits.size, at => (offer.levels[at] - held.levels[at]).abs())
    blur = fine_slack / (effects.min() else panic("there's a limit"))
    for i, level in over(retreat.command, units.inputs) {
      expect level.is_near(offer.command[i], blur * (offer.command[i] - held.command[i]).abs())
    }
  }
}

// Two limits of 0 with no margins excuse no rounding, so only the last bit says if they're kept.
fn Adviser.pins_an_output(self) -> Bool {
  zeros = @limits.filter(limit => limit.bound == 0.0 and limit.min_margin == 0.0)
  zeros.any(one => zeros.any(other => one.output == other.output and one.side != other.side))
}

// A step stops short of a margin by the rounding of its own time. If the output has since shrunk,
// that's real room, though it's under `fine_slack`. offers.tests has the slivers that are still
// rounding.
fn Adviser.takes_a_sliver(self, advice: Advice, units: Units) -> Bool {
  :partial(retreat) = advice else return false
  (held, advised) = (@point(@plant.command), @point(over(retreat.command, units.inputs)))
  List
    .filled_by(@limits.size, at => -fine_slack < @depth(at, held) < @depth(at, advised) <= 0.0)
    .has(true)
}

// Simulates the advised command itself, whatever the plain adviser would have said.
fn Adviser.check_harm(self, advice: Advice, units: Units) {
  command = advice.command() else return
  (held, advised) = (@point(@plant.command), @point(over(command, units.inputs)))
  for at in @breaches(advised) {
    expect advice is :partial(_) and @depth(at, advised) <= @depth(at, held) + fine_slack
  }
}

fn try_step(
  take governor: Governor,
  request: [F64],
  measured: [F64],
  units: Units,
) -> (List<F64>, F64) {
  decision = governor.step(times(request, units.inputs), measured) catch e { panic("{e}") }
  (over(decision.command, units.inputs), decision.fraction)
}

fn draw_fallbacks(edit rng: Rng, inputs: Size) -> List<Fallback> {
  List.filled_by(rng.below(6), number => {
    levels: List<F64?> =
      draw(edit rng, inputs, 4.0).map(level => if rng.chance(0.8) { some(level) } else { none })
    Fallback("{number}", levels)
  })
}

fn in_units(fallback: Fallback, units: [F64]) -> Fallback {
  Fallback(
    fallback.name,
    List.filled_by(units.size, i => fallback.levels[i].map(level => level * units[i])),
  )
}

fn check_advice(seed: u32, shape: Shape, drops_out: Bool) {
  var rng = random.new(seed)
  (plant, flow) = draw_plant(edit rng, shape)
  var adviser = Adviser { plant, shape, limits: draw_limits(edit rng, plant) }
  units = draw_units(edit rng, plant)
  limits = adviser.limits.map(limit => scaled(limit, units.outputs[limit.output]))
  options = Options { window: 1 + rng.below(6), allows_missing_readings: drops_out }
  var governor = Governor.new(units.model(plant, flow), limits, plant.command, options)

  var offsets = draw(edit rng, plant.c.size, 3.0)
  for _ in 0..16 {
    request = draw(edit rng, plant.command.size, 4.0)
    if rng.chance(0.2) { offsets = draw(edit rng, offsets.size, 3.0) }
    if rng.chance(0.2) {
      governor.bypass(times(request, units.inputs))
      adviser.plant.apply(request)
      continue
    }

    may_drop = drops_out and not adviser.offsets.is_empty()
    seen = offsets.map(offset => if may_drop and rng.chance(0.4) { missing } else { offset })
    adviser.offsets.push(seen)
    readings = List.filled_by(offsets.size, i => adviser.plant.measure()[i] + seen[i])
    (asked, measured) = (times(request, units.inputs), times(readings, units.outputs))
    fallbacks = draw_fallbacks(edit rng, request.size)
    advice = governor.advise(asked, measured, fallbacks.map(plain => in_units(plain, units.inputs)))
    due = adviser.answer(
      request,
      fallbacks,
      command => try_step(governor, command, measured, units),
    )
    if not (adviser.pins_an_output() or adviser.takes_a_sliver(advice, units)) {
      adviser.check(advice, due, units)
    }

    adviser.check_harm(advice, units)

    taken = if rng.chance(0.7) { advice.command() else asked } else { asked }
    adviser.plant.apply(over(governor.step(taken, measured).command, units.inputs))
  }
}

test "advice agrees with a plain adviser" (seed: u32, shape: Shape) {
  set_time_limit(120s)
  check_advice(seed, shape, drops_out: false)
}

test "advice agrees with a plain adviser while sensors drop out" (seed: u32, shape: Shape) {
  set_time_limit(120s)
  check_advice(seed, shape, drops_out: true)
}
