// Judges each arc and each refusal by a slow, plain reading of the rules in README.md and
// NOTES.md. Keep it apart from route.stet, even where they look alike.
import random
import vectors { vec2 }
import ./arc { Arc }
import ./geometry { Vector }
import ./route { Hop, Reason }
import ./ruler { distance, earth_gravity }
import ./samples { awkward_scene, course_scene, pinned_scene, random_scene, sample_scenes }
import ./scene { Landing, Scene }
import ./scene_file
import ./solving { Setup }

// The ball has to get from one center to another, and from touching `last_mark` to touching `mark`.
// It would set off at `natural` if left alone.
data Leg {
  from: Vector,
  to: Vector,
  last_mark: Vector?,
  mark: Vector,
  natural: Vector,
  top_speed: F64,
}

// The ball may sink a thousandth of its radius into scenery, and a near thing may count as a hit.
// Between these shares of its radius, an arc can be either kept or rejected.
const surely_hits = 0.9989
const surely_clears = 0.9995

// The ball's center when it touches the mark.
fn target(scene: Scene, landing: Landing, from: Vector) -> Vector {
  span = landing.surface.segment.to - landing.surface.segment.from
  side = vec2(-span.y, span.x) * (scene.ball.radius / span.length())
  is_on_top = landing.surface.kind == :floor and span.x != 0.0
  facing = if is_on_top { side.y } else { side.dot(from - landing.point) }
  if facing < 0.0 { landing.point - side } else { landing.point + side }
}

fn launch_for(from: Vector, to: Vector, seconds: F64) -> Vector {
  vec2(to.x - from.x, to.y - from.y + earth_gravity * seconds * seconds / 2.0) / seconds
}

// The throw is level, or else a lob that lands at 45 degrees. It lasts at least two frames.
fn first_leg(scene: Scene, from: Vector) -> Leg {
  to = target(scene, scene.landings[0], from)
  drop = from.y - to.y
  fall = if (to.x - from.x).abs() <= 2.0 * drop { drop } else { (to.x - from.x).abs() - drop }
  natural = launch_for(from, to, max((2.0 * fall / earth_gravity).sqrt(), 2.0 / F64(scene.fps)))

  var low = from.y, high = from.y
  for surface in scene.surfaces {
    low = min(low, min(surface.segment.from.y, surface.segment.to.y))
    high = max(high, max(surface.segment.from.y, surface.segment.to.y))
  }

  lift = high - low + 2.0 * scene.ball.radius
  Leg {
    from,
    to,
    last_mark: none,
    mark: scene.landings[0].point,
    natural,
    top_speed: (natural.dot(natural) + 2.0 * earth_gravity * lift).sqrt(),
  }
}

fn leg_after(scene: Scene, leg: Leg, frames: Int, index: Int) -> Leg {
  seconds = F64(frames) / F64(scene.fps)
  arrival = launch_for(leg.from, leg.to, seconds) - vec2(0.0, earth_gravity * seconds)
  normal = (leg.to - scene.landings[index - 1].point) / scene.ball.radius
  inward = normal * arrival.dot(normal)
  along = arrival - inward
  Leg {
    from: leg.to,
    to: target(scene, scene.landings[index], leg.to),
    last_mark: leg.mark,
    mark: scene.landings[index].point,
    natural: along - inward * scene.ball.liveliness.pow(0.5),
    top_speed: (along - inward * scene.ball.liveliness.pow(0.25)).length(),
  }
}

fn Leg.launch(self, scene: Scene, frames: Int) -> Vector {
  launch_for(@from, @to, F64(frames) / F64(scene.fps))
}

// How many frames the flight could take.
fn Leg.within_speed(self, scene: Scene) -> List<Int> {
  // None of these scenes has a flight of a minute.
  List
    .filled_by(60 * scene.fps, at => at + 2)
    .filter(frames => @launch(scene, frames).length() <= @top_speed)
}

// The ball would set off into a mark that's overhead, or reach one from the far side.
fn Leg.pierces_ceiling(self, scene: Scene, frames: Int) -> Bool {
  launch = @launch(scene, frames)
  arrival = launch - vec2(0.0, earth_gravity * F64(frames) / F64(scene.fps))
  (@last_mark is some(last) and last.y > @from.y and launch.dot(last - @from) > 0.0)
    or (@mark.y > @to.y and arrival.dot(@mark - @to) < 0.0)
}

// The flights that are within its speed, from the natural arc upward.
fn Leg.choices(self, scene: Scene) -> List<Int> {
  counts = @within_speed(scene)
  natural = counts.filter(frames => not @pierces_ceiling(scene, frames)).min_by(frames => {
    change = @launch(scene, frames) - @natural
    change.x * change.x / 4.0 + change.y * change.y
  }) else return counts

  counts.filter(frames => frames >= natural)
}

// Walks the flight, and returns how near it gets to the scenery on a line of the file, or on any
// line, as a share of the ball's radius.
fn Leg.room(self, scene: Scene, frames: Int, line: Int? = none) -> F64 {
  (launch, seconds) = (@launch(scene, frames), F64(frames) / F64(scene.fps))
  fastest = launch.length() + earth_gravity * seconds
  var time = 0.0, least = room_at(scene, @to, line)
  while time <= seconds and least >= surely_hits {
    center = @from + launch * time - vec2(0.0, earth_gravity * time * time / 2.0)
    room = room_at(scene, center, line)
    least = min(least, room)
    time += max(room - 1.0, 0.01) * scene.ball.radius / fastest
  }

  least
}

fn room_at(scene: Scene, center: Vector, line: Int? = none) -> F64 {
  var least = F64.infinity()
  for surface in scene.surfaces {
    if line is none or line == surface.line {
      least = min(least, distance(surface.segment, center))
    }
  }

  least / scene.ball.radius
}

// Unless it's pinned, the hop is a clear arc from the natural one upward. Unless it's raised for a
// later landing, it's the lowest, and says truly why it was raised.
fn check_hop(scene: Scene, leg: Leg, hop: Hop, is_pinned: Bool) {
  expect (hop.arc.from - leg.from).length() < 1e-9 and (hop.arc.to - leg.to).length() < 1e-9
  if is_pinned {
    expect leg.within_speed(scene).has(hop.frames) and leg.room(scene, hop.frames) >= surely_hits
    expect hop.raised is none
    return
  }

  choices = leg.choices(scene)
  expect choices.has(hop.frames) and leg.room(scene, hop.frames) >= surely_hits
  expect (hop.raised?.frames else 0) == hop.frames - choices[0]

  lower = choices.filter(frames => frames < hop.frames)
  match hop.raised?.purpose {
    some(:to_clear(line)) => {
      expect leg.room(scene, choices[0], line) < surely_clears
      expect lower.all(frames => leg.room(scene, frames) < surely_clears)
    }
    some(:to_reach(_)) => expect lower.any(frames => leg.room(scene, frames) >= surely_hits)
    none => expect lower.is_empty()
  }
}

// Only the program's own check can say which way a near thing goes.
fn Leg.is_clear(self, scene: Scene, frames: Int) -> Bool {
  room = @room(scene, frames)
  if not surely_hits <= room < surely_clears { return room >= surely_clears }
  arc = Arc { from: @from, to: @to, seconds: F64(frames) / F64(scene.fps) }
  scene.surfaces.all(surface => arc.clears(surface.segment, scene.ball.clearance()))
}

// Tries every route. It remembers its answers by the landing that an arc leads to, and the frames
// of the arc before it or of the arc itself.
data Judge {
  scene: Scene,
  start: Vector,
  choices: Map<(Int, Int), List<Int>> = Map(),
  is_clear: Map<(Int, Int), Bool> = Map(),
}

// A route is written as the frames of each of its arcs. These are the arcs that may come next,
// though they needn't keep that landing's pin.
fn Judge.next_arcs(edit self, arcs: [Int]) -> List<Int> {
  var leg = first_leg(@scene, @start)
  for index, frames in arcs { leg = leg_after(@scene, leg, frames, index + 1) }

  key = (arcs.size, arcs.last() else 0)
  if not @choices.has(key) {
    is_pinned = @scene.landings[arcs.size].pin is not none
    @choices[key] = if is_pinned { leg.within_speed(@scene) } else { leg.choices(@scene) }
  }

  var clear = List<Int>()
  for frames in @choices[key] {
    if @is_clear.get_or_insert_by((arcs.size, frames), () => leg.is_clear(@scene, frames)) {
      clear.push(frames)
    }
  }

  clear
}

// The routes that get furthest, of those that begin as one of `routes` does. Both lists are in
// order. Of the routes that end with the same arc, only the earliest is kept, or the earliest for
// each frame if there are pins.
fn Judge.furthest(edit self, routes: [List<Int>]) -> List<List<Int>> {
  landing = copy @scene.landings.get(routes[0].size) else return copy routes
  has_pins = @scene.landings.any(other => other.pin is not none)
  var longer = List<List<Int>>(), seen = Set<(Int, Int)>()
  for arcs in routes {
    for frames in @next_arcs(arcs) {
      frame = 1 + arcs.sum() + frames
      if landing.pin is some(pin) and frame != pin { continue }
      if seen.add((frames, if has_pins { frame } else { 0 })) { longer.push(arcs + [frames]) }
    }
  }

  if longer.is_empty() { copy routes } else { @furthest(longer) }
}

// The frames of each arc of the earliest route that gets furthest, and the landing that it's raised
// to reach, if any.
fn Judge.best_route(edit self) -> List<(Int, Int?)> {
  best = @furthest([[]])[0]
  var arcs = List<(Int, Int?)>()
  for index, frames in best {
    earlier = copy best[..index]
    is_free = @scene.landings[index].pin is none
    lower = @next_arcs(earlier)
      .filter(other => is_free and other < frames)
      .map(other => earlier + [other])
    arcs.push((frames, if lower.is_empty() { none } else { some(@furthest(lower)[0].size) }))
  }

  arcs
}

// The frame that's nearest to the pin of the first landing that's missed, of those that it can be
// on.
fn Judge.frame_to_offer(edit self) -> Int? {
  routes = @furthest([[]])
  pin = try (try @scene.landings.get(routes[0].size)).pin
  var frames = List<Int>()
  for arcs in routes {
    frames.append(@next_arcs(arcs).map(last => 1 + arcs.sum() + last))
  }

  frames.sorted().min_by(frame => (frame - pin).abs())
}

fn check_plan(scene: Scene, start: Vector, hops: [Hop], refusal: Reason?) {
  planned = hops.map(hop => {
    (
      Int(hop.frames),
      if hop.raised?.purpose is some(:to_reach(later)) { some(later) } else { none },
    )
  })

  var judge = Judge { scene, start }
  expect judge.best_route() == planned
  expect judge.frame_to_offer()
    == if refusal is some(:wrong_frame(frame)) { some(frame) } else { none }
}

fn check_refusal(scene: Scene, leg: Leg, reason: Reason) {
  choices = leg.choices(scene)
  highest = leg.from.y + leg.top_speed * leg.top_speed / (2.0 * earth_gravity)
  if reason is not :no_room(_) { expect room_at(scene, leg.to) >= surely_hits }
  match reason {
    :no_room(line) => expect room_at(scene, leg.to, line) < surely_clears
    :too_high => expect highest < leg.to.y
    :wrong_frame(_) => {}  // check_plan judges the frame.
    :too_far => expect highest >= leg.to.y - 1e-9 and choices.is_empty()
    :blocked(line) => {
      expect leg.room(scene, choices[0], line) < surely_clears
      expect choices.all(frames => leg.room(scene, frames) < surely_clears)
    }
  }
}

// Returns the reason for the refusal, if there is one.
fn check_route(text: Str) -> Reason? {
  Setup { scene, start } = Setup(text)
  var refusal: Reason? = none
  hops = route.solve(scene, start) catch miss {
    refusal = miss.reason
    route.solve(Scene { ..scene, landings: copy scene.landings[..miss.landing] }, start)
  }

  check_plan(scene, start, hops, refusal)
  var leg = first_leg(scene, start)
  for index, hop in hops {
    check_hop(scene, leg, hop, scene.landings[index].pin is not none)
    if index + 1 < scene.landings.size { leg = leg_after(scene, leg, hop.frames, index + 1) }
  }

  if refusal is some(reason) { check_refusal(scene, leg, reason) }
  refusal
}

test "the sample scenes get the arcs that the rules call for" {
  for text in sample_scenes() { expect check_route(text) is none }
}

test "a landing is refused only if it's out of reach, and for the reason given" {
  set_time_limit(120s)
  batch = each(0..5)
  var reasons = List<Reason>()
  for seed in batch * 200..batch * 200 + 200 {
    reasons.append([random_scene(seed), awkward_scene(seed)].filter_map(text => check_route(text)))
  }

  // The scenes have to try every reason.
  expect reasons.has(:too_high) and reasons.has(:too_far)
  expect reasons.any(reason => reason is :no_room(_))
    and reasons.any(reason => reason is :blocked(_))
}

test "the earliest route over a course of fences is taken, and each raise names its landing" {
  set_time_limit(120s)
  batch = each(0..5)
  var helped = 0
  for seed in batch * 60..batch * 60 + 60 {
    text = course_scene(seed)
    if check_route(text) is not none { continue }
    Setup { scene, start } = Setup(text)
    if route.direct_route(scene, start).size < scene.landings.size { helped += 1 }
  }

  expect helped > 5
}

test "pins are kept by the earliest route, or refused with the nearest frame that works" {
  set_time_limit(120s)
  batch = each(0..10)
  var drawn = 0, offers = 0
  for seed in batch * 60..batch * 60 + 60 {
    match check_route(pinned_scene(seed)) {
      none => drawn += 1
      some(:wrong_frame(_)) => offers += 1
      some(_) => {}
    }
  }

  expect drawn > 5 and offers > 5
}

// A throw, or a bounce off a small pad, at the middle of a wall that leans at any angle.
fn lone_wall_scene(seed: Int) -> Text {
  var rng = random.new(seed)
  mark = vec2(F64((100 + rng.below(150)) * [1, -1][rng.below(2)]), F64(60 + rng.below(200)))
  angle = F64(15 * rng.below(12)).to_radians()
  half = vec2(angle.cos(), angle.sin()) * 70.0
  (from, to) = (mark - half, mark + half)
  """
    ball 0.{50 + rng.below(50)}
    fps {[12, 24, 60][rng.below(3)]}
    floor -1 0 1 0
    wall {from.x} {from.y} {to.x} {to.y}
    {if rng.below(2) == 0 { "start 0 40" } else { "start 0 400\nland 0" }}
    land {mark.x} {mark.y}
    """
}

// This doesn't ask which arc is the natural one, so it can't share a mistake in that rule.
test "a mark with nothing else in its way is reached, if any flight can reach it" {
  var hit_from_below = 0
  for seed in 0..400 {
    Setup { scene, start } = Setup(lone_wall_scene(seed))
    var leg = first_leg(scene, start)
    if scene.landings.size == 2 {
      drop = route.solve(Scene { ..scene, landings: [scene.landings[0]] }, start)[0]
      leg = leg_after(scene, leg, drop.frames, 1)
    }

    hops = route.solve(scene, start) catch _ {
      expect leg.within_speed(scene).all(frames => leg.room(scene, frames) < surely_clears)
      continue
    }

    if hops[hops.size - 1].normal.y < -0.5 { hit_from_below += 1 }
  }

  expect hit_from_below > 100
}

test "the wall that the ball leaves never keeps it from a mark on the same side" {
  set_time_limit(120s)
  var left_from_below = 0
  for seed in 0..400 {
    text = lone_wall_scene(seed)
    to_wall = Setup(text)
    start = to_wall.start
    hops = to_wall.hops() catch _ { continue }
    last = hops[hops.size - 1]

    // The next mark is on a small shelf, a little below the ball.
    shelf = last.arc.to + vec2(F64(seed % 21 - 10) * 10.0, -F64(30 + seed % 4 * 10))
    scene = scene_file.parse(
      "{text}\nfloor {shelf.x - 1.0} {shelf.y} {shelf.x + 1.0} {shelf.y}\nland {shelf.x} {shelf.y}"
    )

    var leg = first_leg(scene, start)
    for index, hop in hops { leg = leg_after(scene, leg, hop.frames, index + 1) }
    if (leg.to - leg.from).dot(last.normal) <= 0.0 { continue }

    _ = route.solve(scene, start) catch miss {
      // The shelf may have got in the way of an earlier arc.
      if miss.landing < hops.size { continue }
      expect leg.within_speed(scene).all(frames => leg.room(scene, frames) < surely_clears)
      continue
    }

    if last.normal.y < -0.5 { left_from_below += 1 }
  }

  expect left_from_below > 50
}
