// Solves the arcs from the start through each marked landing. allowed.stet says which routes
// the rules allow, and refusal.stet when a landing is out of reach.
part allowed, leg, plan, race, refusal, route_proofs

import vectors { vec2 }
import ./arc { Arc, gravity, longest_flight }
import ./geometry { Vector, is_normal }
import ./rebound { Impact }
import ./scene { FrameRate, Landing, Pin, Scene, Surface, is_right_side, latest_pin }
import ./timeline { Span, Timeline }

// The flight to one landing, where the ball meets a surface that faces `normal`.
pub data Hop { arc: Arc, frames: HopFrames, normal: Vector, raised: Raise? = none }

// An arc was made `frames` longer, and so higher, than the natural one.
pub data Raise { frames: Int, purpose: Purpose }

// The natural arc hit the scenery that's drawn on `line`, or no lower arc leads to a later landing.
pub type Purpose = to_clear(line: Int) | to_reach(landing: Int)

// There's always a drawing in the air between two marked contacts.
pub type HopFrames = Int where it >= 2

// `landing` is a position in the scene's landings.
pub data OutOfReach { landing: Int, reason: Reason }

// A line is where the scene file draws the scenery that's in the way. `nearest` is a frame that
// the landing could be on, if it weren't pinned to another.
pub type Reason =
  | too_high
  | too_far
  | no_room(line: Int)
  | blocked(line: Int)
  | wrong_frame(nearest: Int)

// How the ball would set off if it were left alone, and the fastest that it may. `normal` is that
// of the surface that it leaves, if any.
data Push { natural: Vector, top_speed: F64, normal: Vector? = none }

pub fn Hop.impact(self) -> Impact { Impact { velocity: @arc.arrival(), normal: @normal } }

// The earliest route that reaches every landing and keeps every pin.
pub fn solve(scene: Scene, start: Vector) -> List<Hop> {
  claim if succeeds {
    result.size == scene.landings.size and is_route(scene, start, result)
  }

  claim if succeeds { is_allowed(scene, start, result) }
  claim if fails OutOfReach(miss) { is_out_of_reach(scene, start, miss) }

  // Most scenes need no planning, and no route is earlier than the direct one.
  direct = direct_route(scene, start)
  if direct.size == scene.landings.size { return direct }

  plan = Plan(scene, start)
  hops = follow(scene, start, plan)
  if hops.size != plan.reached { panic("the ball gets as far as its plan says") }
  landing = scene.landings.get(hops.size) else return hops
  if plan.nearest_frame is some(nearest) {
    fail OutOfReach { landing: hops.size, reason: :wrong_frame(nearest) }
  }

  (from, push) = setting_off(scene, start, hops)
  _ = solve_hop(scene, from, push, landing) catch reason {
    fail OutOfReach { landing: hops.size, reason }
  }

  panic("the plan would have taken this hop")
}

// As far as the ball gets if no arc is raised to help a later one.
pub fn direct_route(scene: Scene, start: Vector) -> List<Hop> { follow(scene, start, none) }

// The way that the landing at `index` faces, on the side that the ball comes to. That depends on
// the start, but not on the arcs, so a landing that's out of reach has one too.
pub fn side_hit(scene: Scene, start: Vector, index: Int) -> Vector {
  var from = start
  for landing in scene.landings[..index] { from = Leg(scene, from, landing).to }
  scene.landings[index].normal(from)
}

// Takes the lowest arcs that keep to the plan, if there is one, until the ball is stuck.
fn follow(scene: Scene, start: Vector, plan: Plan?) -> List<Hop> {
  claim is_route(scene, start, result)
  claim is_allowed(scene, start, result)

  var hops = List<Hop>(), frame = 1
  for index in 0..scene.landings.size {
    // The hops so far keep every rule, and the next sets off on the frame that they end on.
    invariant is_route(scene, start, hops) and is_allowed(scene, start, hops)
    invariant frame == 1 + frames_in(hops)

    (from, push) = setting_off(scene, start, hops)
    hop = next_hop(scene, from, push, index, frame, plan) else break
    proof one_more_hop(scene, start, hops, hop)
    hops.push(hop)
    frame += hop.frames
  }

  hops
}

// The hop to the landing at `index`, for a ball that sets off on `frame`.
fn next_hop(scene: Scene, from: Vector, push: Push, index: Int, frame: Int, plan: Plan?) -> Hop? {
  claim if result is some(found) {
    follows_leg(found, Leg(scene, from, scene.landings[index]))
      and may_fly(scene, from, push, scene.landings[index], found.frames)
      and is_on_time(scene.landings[index], frame + found.frames)
  }

  landing = scene.landings[index]
  leg = Leg(scene, from, landing)
  if landing.pin is some(pin) { return pinned_hop(scene, leg, push, pin - frame) }

  lowest = solve_hop(scene, from, push, landing) catch _ { return none }
  ahead = plan else return lowest
  raise_for_later(scene, leg, push, lowest, ahead.outlook(index, frame), ahead.reached)
}

// Where the ball is after these hops, and how it would go on.
fn setting_off(scene: Scene, start: Vector, hops: [Hop]) -> (Vector, Push) {
  match hops.last() {
    some(last) => (last.arc.to, bounce_push(scene, last.impact()))
    none => (start, first_push(scene, start, scene.landings[0]))
  }
}

fn bounce_push(scene: Scene, impact: Impact) -> Push {
  liveliness = scene.ball.liveliness
  Push {
    natural: impact.rebound(liveliness),
    top_speed: impact.top_speed(liveliness),
    normal: impact.normal,
  }
}

// The ball starts at the top of its arc, or is lobbed if it would then land flatter than 45
// degrees. The thrower has enough strength to spare to lift it by the height of the scene.
fn first_push(scene: Scene, start: Vector, landing: Landing) -> Push {
  to = Leg(scene, start, landing).to
  drop = start.y - to.y
  seconds = (2.0 * max(drop, (to.x - start.x).abs() - drop) / gravity).sqrt()
  natural = Arc { from: start, to, seconds: max(seconds, 2.0 / F64(scene.fps)) }.launch()

  var bounds = scene.bounds()
  bounds.include(start)
  height = bounds.size().y + 2.0 * scene.ball.radius
  Push { natural, top_speed: (natural.length_squared() + 2.0 * gravity * height).sqrt() }
}

// Picks the arc nearest to the natural bounce, and raises it a frame at a time until it's clear.
fn solve_hop(scene: Scene, from: Vector, push: Push, landing: Landing) -> Hop {
  claim if succeeds {
    follows_leg(result, Leg(scene, from, landing))
      and may_fly(scene, from, push, landing, result.frames)
  }

  claim if fails Reason(reason) {
    is_true(reason, scene, from, push, landing) and reason is not :wrong_frame(_)
  }

  leg = Leg(scene, from, landing)
  if scene.obstacle_at(leg.to) is some(surface) { fail Reason.no_room(surface.line) }
  if leg.most_frames(push) is none { fail Reason.too_high }

  choices = leg.choices([push])[0] else fail Reason.too_far
  natural = leg.hop(choices.natural)
  in_the_way = obstacle(scene, natural.arc) else return natural

  for frames in choices.natural + 1..choices.longest + 1 {
    hop = clear_hop(scene, leg, push, frames) else continue
    raised = Raise { frames: frames - natural.frames, purpose: :to_clear(in_the_way.line) }
    return Hop { ..hop, raised }
  }

  prove is_blocked(scene, leg, push, choices.natural, in_the_way.line)
  fail Reason.blocked(in_the_way.line)
}

// Raises the lowest clear arc to a landing until the ball can go on to reach `goal` landings in
// all. `outlook` says how many it can reach by an arc of each number of frames.
fn raise_for_later(
  scene: Scene,
  leg: Leg,
  push: Push,
  lowest: Hop,
  outlook: [Int],
  goal: Int,
) -> Hop {
  frames = lowest.frames + (outlook[lowest.frames..].find(goal) else panic("a plan has a way on"))
  furthest = outlook[lowest.frames..frames].max() else return lowest

  hop = clear_hop(scene, leg, push, frames)
    else panic("a plan has only arcs that the ball can take")
  extra = frames - lowest.frames + (lowest.raised?.frames else 0)
  Hop { ..hop, raised: Raise { frames: extra, purpose: :to_reach(furthest) } }
}

// A pin leaves just one arc, which may be lower than the natural one.
fn pinned_hop(scene: Scene, leg: Leg, push: Push, frames: Int) -> Hop? {
  if scene.obstacle_at(leg.to) is not none { return none }
  clear_hop(scene, leg, push, try HopFrames.of(frames))
}

// The flight that takes this many frames, if it's within the ball's speed and hits nothing.
fn clear_hop(scene: Scene, leg: Leg, push: Push, frames: HopFrames) -> Hop? {
  claim (result is not none)
    == (is_possible(leg, push, frames) and is_clear(scene, leg.arc(frames)))
  claim if result is some(found) { identical(found, leg.hop(frames)) }

  hop = leg.hop(frames)
  is_within_speed =
    frames <= (try leg.most_frames(push)) and hop.arc.launch().length() <= push.top_speed
  if is_within_speed and obstacle(scene, hop.arc) is none { hop } else { none }
}

fn obstacle(scene: Scene, arc: Arc) -> Surface? {
  claim (result is none) == is_clear(scene, arc)
  claim if result is some(surface) { hits_line(scene, arc, surface.line) }

  scene.surfaces.first_where(surface => not arc.clears(surface.segment, scene.ball.clearance()))
}
