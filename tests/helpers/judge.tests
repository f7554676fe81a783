// Judges a decision by the spec's rules, by simulating what each command would really do.

import governor { Breach, Decision, Limit }
import ./plants { Plant }

// This is far more than rounding, and far less than any real mistake.
pub const slack = 1e-6

// Two simulations that ought to agree may differ by this much.
const noise = 1e-11

// `lookahead` is how many samples the plant takes to settle. It doesn't come from the package.
pub data Judge { limits: List<Limit>, lookahead: Size }

// The room that a limit would have at each sample from now on.
type Rooms = List<F64>

fn room(limit: Limit, value: F64) -> F64 {
  if limit.side is :upper { limit.bound - value } else { value - limit.bound }
}

fn least(values: [F64]) -> F64 { values.min() else F64.infinity() }

fn settled(rooms: Rooms) -> F64 { rooms[rooms.size - 1] }

// Returns the rooms of each limit, if the command were held.
fn Judge.rooms(self, plant: Plant, command: [F64]) -> List<Rooms> {
  var future = Plant { ..plant, command }, rooms = List.filled(@limits.size, List<F64>())
  for _ in 0..@lookahead {
    outputs = future.measure()
    for i, limit in @limits { rooms[i].push(room(limit, outputs[limit.output])) }
    future.apply(command)
  }

  rooms
}

fn part_way(plant: Plant, request: [F64], fraction: F64) -> List<F64> {
  List.filled_by(request.size, i => plant.command[i] + fraction * (request[i] - plant.command[i]))
}

// How much room the tightest limit has beyond its margin.
fn spare(rooms: [Rooms], margins: [F64]) -> F64 {
  least(List.filled_by(rooms.size, i => least(rooms[i]) - margins[i]))
}

// Checks that a breach gives its limit's margin and worst point, and returns the limit's position.
fn Judge.check_breach(self, breach: Breach, rooms: [Rooms], margins: [F64]) -> Size {
  named = @limits.find(breach.limit) else panic("an unknown limit was named")
  worst = least(rooms[named])
  expect breach.margin.is_near(margins[named], slack)
  expect room(breach.limit, breach.predicted).is_near(worst, slack)
  expect rooms[named][min(breach.samples_ahead, @lookahead - 1)].is_near(worst, slack)
  if rooms[named][0] == worst { expect breach.samples_ahead == 0 }
  named
}

pub fn Judge.check_rules(self, plant: Plant, request: [F64], decision: Decision, margins: [F64]) {
  held = @rooms(plant, plant.command)
  asked = @rooms(plant, request)
  sent = @rooms(plant, decision.command)

  if spare(asked, margins) > slack { expect decision.command == request }
  expect (decision.limited_by is none) == (decision.command == request)

  expect 0.0 <= decision.fraction <= 1.0
  for i, level in part_way(plant, request, decision.fraction) {
    expect decision.command[i].is_near(level, 1e-12)
  }

  @check_status(decision, held, margins)
  if decision.is_safe() { expect spare(sent, margins) > -slack }
  @check_harm(held, asked, sent, margins)

  breach = decision.limited_by else return
  named = @check_breach(breach, asked, margins)
  expect least(asked[named]) < margins[named] + slack
  if decision.is_safe() { expect least(sent[named]).is_near(margins[named], slack) }

  // Whatever the status, any more of the request would start or deepen a breach of that limit.
  expect List
    .filled_by(@lookahead, at => {
      sent[named][at] < margins[named] + slack and asked[named][at] < held[named][at]
    })
    .has(true)

  // If any fraction is safe, then the one that was sent is safe, and no smaller.
  for fraction in [0.1, 0.3, 0.6, 0.9, min(decision.fraction + 0.001, 1.0)] {
    if spare(@rooms(plant, part_way(plant, request, fraction)), margins) > 0.0 {
      expect decision.fraction > fraction - 0.0005 and spare(sent, margins) > -slack
    }
  }
}

fn Judge.check_status(self, decision: Decision, held: [Rooms], margins: [F64]) {
  match decision.status {
    :safe => expect spare(held, margins) > -slack
    :marginal(breach) => {
      named = @check_breach(breach, held, margins)
      expect least(held[named]) < margins[named] and spare(held[..named], margins) > -slack
      expect held.all(rooms => least(rooms) > -slack)
    }
    :unsafe(breach) => {
      named = @check_breach(breach, held, margins)
      expect least(held[named]) < 0.0 and held[..named].all(rooms => least(rooms) > -slack)
    }
  }
}

// A move starts and deepens no breach, unless holding would never end that breach. Even then, it
// breaks no limit that holding would keep, and at most doubles a breach, by no more than the
// request would ease it.
fn Judge.check_harm(self, held: [Rooms], asked: [Rooms], sent: [Rooms], margins: [F64]) {
  for i, rooms in held {
    var floor = @keepable_margin(i, margins)
    if easing(rooms, asked[i]) > noise { floor = min(floor, way_out(rooms, asked[i], margins[i])) }
    for at, before in rooms { expect sent[i][at] > min(before, floor) - slack }
  }
}

// While an output is left in breach, a trimmed move takes all the room that a recovery has, and no
// more. `recent` has the disturbance at each of the last four readings.
pub fn Judge.check_recovery(
  self,
  plant: Plant,
  request: [F64],
  decision: Decision,
  margins: [F64],
  recent: [F64],
) {
  breach = decision.limited_by else return
  sent = @rooms(plant, decision.command)
  if spare(sent.map(rooms => List.filled(1, settled(rooms))), margins) > -slack { return }

  named = @limits.find(breach.limit) else panic("an unknown limit was named")
  (held, asked) = (@rooms(plant, plant.command)[named], @rooms(plant, request)[named])
  doubt = (recent.max() else 0.0) - least(recent)
  var floor = min(margins[named], @keepable_margin(named, margins) + doubt)
  if easing(held, asked).abs() < slack { return }  // It may or may not pass for rounding.
  if easing(held, asked) > 0.0 {
    allowed = recent.map(disturbance => {
      steady = @rooms(Plant { ..plant, disturbance }, plant.command)[named]
      steady_room(settled(steady), breach.limit.min_margin)
    })

    floor = min(floor, max(way_out(held, asked, margins[named]), settled(held) - least(allowed)))
  }

  for at, before in held { expect sent[named][at] > min(before, floor) - slack }
  expect List
    .filled_by(@lookahead, at => sent[named][at] < floor + slack and asked[at] < held[at])
    .has(true)
}

// How much more room the request would leave for good than holding would.
fn easing(held: Rooms, asked: Rooms) -> F64 { settled(asked) - settled(held) }

// The least room that an output may have on its way out of a breach.
fn way_out(held: Rooms, asked: Rooms, margin: F64) -> F64 {
  resting = settled(held)
  doubled = if resting < 0.0 { 2.0 * resting } else { max(2.0 * resting - margin, 0.0) }
  max(doubled, resting - easing(held, asked))
}

// How far an output may be pushed from where it rests, if it has no margin but the min_margin.
fn steady_room(resting: F64, min_margin: F64) -> F64 {
  if resting < 0.0 { return -resting }
  if resting < min_margin { min(min_margin - resting, resting) } else { resting - min_margin }
}

// Two margins that overlap can't both be kept, so each gives up half of the overlap.
fn Judge.keepable_margin(self, at: Size, margins: [F64]) -> F64 {
  limit = @limits[at]
  var overlap = 0.0
  for i, other in @limits {
    if other.output == limit.output and other.side != limit.side {
      overlap = max(overlap, margins[at] + margins[i] - room(limit, other.bound))
    }
  }

  margins[at] - overlap / 2.0
}
