import random
import ./ruler { crosses }
import ./samples { awkward_scene, course_scene, pinned_scene, random_scene, room, walled_scene }
import ./scene_file
import ./solving { Setup }

fn hops_of(lines: Str) -> List<route.Hop> { Setup("floor 0 0 900 0\n{lines}").hops() }

expect hops_of("start 7 80\nland 100")[0].arc.from == vec2(7.0, 80.0)

test "the ball keeps its sideways speed through the first bounce" {
  hops = hops_of("land 400\nland {each(280, 400, 520)}")
  expect (hops[0].arc.arrival().x - hops[1].arc.launch().x).abs() < 5.0
}

test "the ball starts higher if a later landing needs it" {
  expect hops_of("land 100\nland 220")[0].arc.from.y == 156.0
  expect hops_of("land 100\nland 220\nwall 160 0 160 150")[0].arc.from.y == 228.0
}

test "the ball starts inside a room" {
  expect hops_of("wall 0 0 0 100 900 100 900 0\nland 30\nland 100")[0].arc.from.y < 100.0
  expect hops_of("wall 900 0 900 300\nland 900 50")[0].arc.from.x < 900.0
}

fn landings_reached(scene: Scene, start: Vector) -> Int {
  Setup { scene, start }.landings_reached()
}

test "no likely start gets further than the one that's chosen" {
  for seed in 0..100 {
    Setup { scene, start: chosen } = Setup(random_scene(seed))
    reached = landings_reached(scene, chosen)
    expect spots_above(scene).all(start => landings_reached(scene, start) <= reached)
  }
}

test "a far mark in a low room doesn't put the start on the roof" {
  expect hops_of("wall 0 0 0 100 900 100 900 0\nland 100\nland 880") fails route.OutOfReach {
    landing: 1,
    ..,
  }
}

test "a wall that's marked twice is reached from inside its room" {
  expect hops_of("wall 0 0 0 300 900 300 900 0\nland 900 100\nland 900 50")[0].arc.from.x < 900.0
}

fn reached_unaided(scene: Scene) -> Int { Setup.of(scene).landings_reached() }

test "the landing that's refused would be refused without the marks and pins that follow it" {
  set_time_limit(120s)
  batch = each(0..5)
  for seed in batch * 100..batch * 100 + 100 {
    for text in [random_scene(seed), awkward_scene(seed), pinned_scene(seed), walled_scene(seed)] {
      scene = scene_file.parse(text)
      reached = reached_unaided(scene)
      if reached == scene.landings.size { continue }
      shorter = scene.cut_short(reached + 1)
      expect reached_unaided(shorter) <= reached
    }
  }
}

fn without_start(text: Str) -> Scene { Scene { ..scene_file.parse(text), start: none } }

test "a scene that needs no planning keeps its start, though an earlier place would now do" {
  Setup { scene, start } = Setup("floor 0 0 900 0\nland 100\nland 220\nland 340\nwall 280 0 280 80")
  expect route.direct_route(scene, start).size == 3
  expect route.race(scene, spots_above(scene)) is some(first) and first.start.y < start.y
}

// Lower is better: it gets further, or has a nearer frame to offer, or needn't raise its first arc.
fn rank(scene: Scene, start: Vector) -> (Int, Int, Int, Bool) {
  hops = route.solve(scene, start) catch miss {
    if miss.reason is :wrong_frame(frame) and scene.landings[miss.landing].pin is some(pin) {
      return (-miss.landing, (frame - pin).abs(), frame, false)
    }

    return (-miss.landing, Int.max_value(), 0, false)
  }

  (-hops.size, 0, 0, hops[0].raised is not none)
}

test "racing the starts together picks as trying each in turn does" {
  set_time_limit(120s)
  batch = each(0..5)
  for seed in batch * 30..batch * 30 + 30 {
    for text in [awkward_scene(seed), course_scene(seed), pinned_scene(seed)] {
      scene = without_start(text)
      starts = places_above(scene)
      winner = route.race(scene, starts) else panic("these scenes have room to start")
      best = starts.min_by(start => rank(scene, start)) else panic("there's a winner")
      expect rank(scene, winner.start) == rank(scene, best)
      expect winner.reached == landings_reached(scene, best)
      if winner.reached == scene.landings.size { expect winner.start == best }
    }
  }
}

fn reaches_on_frame(scene: Scene, landing: Int, frame: Int) -> Bool {
  var moved = copy scene
  moved.landings[landing].pin = frame
  reached_unaided(moved) > landing
}

// If the scene is refused with a frame to offer, its landing has to be reached on that frame.
// Returns the landing and the frame.
fn checked_offer(scene: Scene) -> (Int, Int)? {
  miss = try Setup.of(scene).refusal()
  :wrong_frame(offer) = miss.reason else return none
  expect reaches_on_frame(scene, miss.landing, offer)
  (miss.landing, offer)
}

test "a landing is reached on the frame that its refusal offers, and on none that's nearer" {
  set_time_limit(120s)
  batch = each(0..5)
  var offers = 0
  for seed in batch * 80..batch * 80 + 80 {
    scene = without_start(pinned_scene(seed))
    (landing, offer) = checked_offer(scene) else continue
    pin = scene.landings[landing].pin else panic("only a pin gets an offer")
    gap = (offer - pin).abs()
    first = if offer < pin { offer + 1 } else { max(pin - gap, 1) }
    for frame in first..pin + gap { expect not reaches_on_frame(scene, landing, frame) }
    offers += 1
  }

  expect offers > 5
}

// A nearer frame may work here, from the side that isn't used.
test "whichever side a refusal's frame comes from, the landing is reached on it" {
  set_time_limit(120s)
  batch = each(0..5)
  scenes = List.filled_by(200, at => scene_file.parse(walled_scene(batch * 200 + at)))
  expect scenes.filter_map(scene => checked_offer(scene)).size > 5
}

// For the side of the first mark that `start` is on: whether the ball has floor below it there, and
// whether it has none above. Keep this apart from opening.stet, even where they look alike.
fn surroundings(scene: Scene, start: Vector) -> (Bool, Bool) {
  mark = scene.landings[0]
  center = mark.point + mark.normal(start) * scene.ball.radius
  floors = scene.surfaces.filter(surface => surface.kind == :floor)
  (
    floors.any(floor => crosses(floor.segment, center, center - vec2(0.0, 4096.0))),
    not floors.any(floor => crosses(floor.segment, center, center + vec2(0.0, 4096.0))),
  )
}

fn is_on_closed_side(scene: Scene, start: Vector) -> Bool {
  mark = scene.landings[0]
  surroundings(scene, start) < surroundings(scene, mark.point - mark.normal(start))
}

fn is_offered_a_frame(scene: Scene, start: Vector) -> Bool {
  Setup { scene, start }.refusal()?.reason is some(:wrong_frame(_))
}

test "a wall is hit from its closed side only if that gets past it, and further than the open side" {
  set_time_limit(120s)
  batch = each(0..5)
  var from_open_side = 0, from_closed_side = 0
  for seed in batch * 500..batch * 500 + 500 {
    Setup { scene, start } = Setup(walled_scene(seed))
    reached = landings_reached(scene, start)
    if not is_on_closed_side(scene, start) {
      if reached == scene.landings.size { from_open_side += 1 }
      continue
    }

    // A refusal draws nothing, so it may offer a frame on which the closed side would get further.
    // It may also be of a mark that no place gets to, if the open side has no room for a rival.
    has_offer = is_offered_a_frame(scene, start)
    expect if has_offer { reached >= 1 } else { reached != 1 }
    for rival in spots_above(scene) {
      if is_on_closed_side(scene, rival) or scene.obstacle_at(rival) is not none { continue }
      expect (landings_reached(scene, rival), is_offered_a_frame(scene, rival))
        < (reached, has_offer)
    }

    from_closed_side += 1
  }

  expect from_open_side > 50 and from_closed_side > 5
}

// The ball stays in the room from its first frame to its last.
pub fn expect_inside_room(marks: Str) {
  worked = Setup(room(800) + marks).lesson()
  expect worked.comes_to_rest
  for frame in worked.frames {
    expect 0.0 < frame.motion.center.x < 800.0 and 0.0 < frame.motion.center.y < 300.0
  }
}

test "without a start, a mark just under a room's ceiling is hit from inside" {
  expect_inside_room("land {each(0, 800)},{300 - each(15..=38)}")
}

test "a mark just under a room's ceiling leads on to the floor" {
  expect_inside_room("land 0,270\nland 150")
}

// A closed room of any size, with the only floor. One mark is anywhere on a wall that leaves the
// ball a quarter of its radius to spare, and often just under the ceiling.
test "a mark on the wall of a room is hit from inside, however little room there is above it" {
  set_time_limit(120s)
  batch = each(0..5)
  for seed in batch * 400..batch * 400 + 400 {
    var rng = random.new(seed)
    radius = [0.5, 4.0, 12.0, 20.0, 150.0][rng.below(5)]
    (width, height) = (radius * F64(4 + rng.below(80)), 30.0 + radius * F64(5 + rng.below(30)))
    spare = (height - 2.5 * radius) * rng.float().powi(4)
    Setup { scene, start } = Setup("""
      radius {radius}
      fps {[12, 24, 60][rng.below(3)]}
      floor 0 0 {width} 0
      wall 0 0 0 {height} {width} {height} {width} 0
      land {width * F64(rng.below(2))} {height - 1.25 * radius - spare}
      """)

    expect 0.0 < start.x < width and 0.0 < start.y < height
    expect landings_reached(scene, start) == 1
  }
}
