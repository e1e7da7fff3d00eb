import vectors { vec2 }
import ./route
import ./ruler { crosses, distance, energy }
import ./samples { awkward_scene, ramp_scene, random_scene, trap_scene }
import ./scene_file
import ./solving { Setup }

// The ball comes down at x = 0 from a bounce that lasted one second.
fn settled(lines: Str, sideways: F64 = 100.0) -> Tail {
  impact = Impact { velocity: vec2(sideways, -490.5), normal: vec2(0.0, 1.0) }
  settle(scene_file.parse("{lines}\nland 0 0"), vec2(0.0, 12.0), impact)
}

fn hop_lengths(tail: Tail) -> List<Int> {
  var lengths = List<Int>(), previous = -1
  for at, motion in tail.motions {
    if motion.touch is not :impact(_) { continue }
    lengths.push(at - previous)
    previous = at
  }

  lengths
}

expect hop_lengths(settled("floor -99 0 900 0\nball 0.25")).first_items(3) == [12, 6, 3]

test "on a level floor each hop is shorter than the last, and then the ball rolls to a stop" {
  tail = settled("floor -99 0 9000 0\nball {each(0.0, 0.15, 0.65, 0.99)}\nfps {each(8, 24, 60)}")
  lengths = hop_lengths(tail)
  for at in 1..lengths.size { expect 2 <= lengths[at] < lengths[at - 1] }

  roll = tail.motions[lengths.sum()..]
  expect roll.all(motion => motion.touch is :roll(_) and (motion.center.y - 12.0).abs() < 1e-6)
  expect roll[roll.size - 1].center.x > roll[0].center.x + 12.0
  expect tail.comes_to_rest and roll[roll.size - 1].velocity.length() == 0.0
}

test "a hop's sideways spacing is even, and no wider than the last hop's" {
  motions = settled("floor -99 0 900 0").motions
  for at in 2..motions.size {
    step = motions[at].center.x - motions[at - 1].center.x
    expect 0.0 <= step <= (motions[at - 1].center.x - motions[at - 2].center.x) * 1.001
  }
}

test "the ball comes back off a wall" {
  tail = settled("floor -900 0 60 0\nwall 60 0 60 200")
  expect tail.motions.count(motion => motion.touch is :impact(normal) and normal.x < -0.999999) == 1
  expect tail.comes_to_rest and tail.motions.all(motion => motion.center.x <= 48.001)
}

test "a short floor grips harder, but can't hold a ball that's already past its end" {
  expect settled("floor -99 0 900 0").motions.any(motion => motion.center.x > 200.0)
  expect settled("floor -99 0 200 0").comes_to_rest
  expect not settled("floor -99 0 10 0").comes_to_rest
}

test "a ball settles in a V, and balances on a post" {
  expect settled("floor -99 0 20 0 80 -200 140 300").comes_to_rest
  expect settled("wall 0 -50 0 0", sideways: 0.0).comes_to_rest
}

test "a slope of 1 in 20 holds the ball, and one that's any steeper doesn't" {
  (side, drop) = (each(1.0, -1.0), each(22.5, 25.0, 25.01, 100.0))
  tail = settled("floor {-side} 0 {side} 0 {501.0 * side} {-drop}", sideways: 100.0 * side)
  expect tail.comes_to_rest == (drop <= 25.0)
}

test "a dip holds a ball that only the strongest grip keeps from rolling out of it" {
  tail = settled("floor -9 0 0 0 409 -130 419 -125\nball 0", sideways: 300.0)
  expect tail.comes_to_rest and (tail.motions[tail.motions.size - 1].center.x - 409.0).abs() < 2.0
}

test "the ball doesn't stop while it hangs over the edge of a level floor" {
  var stops = 0
  for length in 1..100 {
    edge = F64(length) / 10.0
    tail = settled("floor -9 0 {edge} 0\nball 0", sideways: 300.0)
    if not tail.comes_to_rest { continue }
    expect tail.motions[tail.motions.size - 1].center.x <= edge + 12.0 / 20.0
    stops += 1
  }

  expect 0 < stops < 99
}

// The scene and its hop to the last mark. It fails if a landing is out of reach.
fn last_hop(text: Str) -> (Scene, route.Hop) {
  setup = Setup(text)
  hops = setup.hops()
  (setup.scene, hops[hops.size - 1])
}

// Follows the ball from the last mark in slow motion, and finds each frame on that path, in order.
fn check_path(scene: Scene, hop: route.Hop, grip: Grip) {
  frames = settle_with(scene, hop.arc.to, hop.impact(), grip).motions
  var center = hop.arc.to, impact = hop.impact(), found = 0, unseen = List<Coast>()
  loop {
    coast = bounce(scene, center, impact, grip)
    for motion in slow_motion(scene, coast) {
      for surface in scene.surfaces {
        expect not crosses(surface.segment, center, motion.center)
        expect distance(surface.segment, motion.center) > 0.998 * scene.ball.radius
      }

      center = motion.center
    }

    // A move's frames are spread over all of its coasts.
    unseen.push(coast)
    if frames[found..].has(coast.end()) {
      for motion in slow_motion(scene, Coast.relabeled_as_run(unseen)) {
        if frames.get(found) is some(frame) and (frame.center - motion.center).length() < 1e-6 {
          found += 1
        }
      }

      unseen.clear()
    }

    :hits(next) = coast.ending else break
    impact = next
  }

  expect found == frames.size
}

fn slow_motion(scene: Scene, coast: Coast) -> List<Motion> {
  coast.frames(frame_count(scene, coast) * 500.ceil_div(scene.fps))
}

test "the ball passes through nothing between two frames, whatever the grip" {
  set_time_limit(120s)
  batch = each(0..10)
  for seed in batch * 30..batch * 30 + 30 {
    for text in [random_scene(seed), awkward_scene(seed), ramp_scene(seed)] {
      (scene, hop) = last_hop(text) catch _ { continue }
      check_path(scene, hop, Grip.all[seed % Grip.all.size])
    }
  }
}

// The ball has only so much height to lose, so this is why the bouncing ends.
test "each bounce after the last mark costs the ball at least a hundredth of a millimeter" {
  set_time_limit(120s)
  batch = each(0..10)
  var bounces = 0
  for seed in batch * 20..batch * 20 + 20 {
    (scene, hop) = last_hop(trap_scene(seed)) catch _ { continue }
    grip = Grip.all[seed % Grip.all.size]
    var coast = bounce(scene, hop.arc.to, hop.impact(), grip)
    while coast.ending is :hits(impact) {
      next = bounce(scene, coast.end().center, impact, grip)
      expect next.ending is not :hits(_) or energy(next.end()) <= energy(coast.end()) - 0.001
      coast = next
      bounces += 1
    }
  }

  expect bounces > 500
}

// Lays the frames beside the ball's real touches. Returns how many of those have no contact frame.
fn check_timing(scene: Scene, hop: route.Hop, grip: Grip) -> Int {
  // How each coast ends, and how long it really takes, in frames.
  var coasts = List<(Motion, F64)>(), coast = bounce(scene, hop.arc.to, hop.impact(), grip)
  loop {
    coasts.push((coast.end(), coast.seconds() * F64(scene.fps)))
    :hits(impact) = coast.ending else break
    coast = bounce(scene, coast.end().center, impact, grip)
  }

  // A touch is seen unless the ones before and after it are both under a frame away.
  frames = settle_with(scene, hop.arc.to, hop.impact(), grip).motions
  var rest = frames[..], real = 0.0, unseen = 0
  for at, (end, time) in coasts {
    real += time
    if at + 2 < coasts.size and time < 1.0 and coasts[at + 1].1 < 1.0 {
      unseen += 1
      continue
    }

    // The move takes its real time, to within a frame.
    count = 1 + (rest.find_where(frame => frame.touch is :impact(_)) else rest.size - 1)
    expect rest[count - 1] == end and real - 0.250001 <= F64(count) < max(real + 0.750001, 1.5)
    rest = rest[count..]
    real = 0.0
  }

  expect rest.is_empty()
  unseen
}

test "after the last mark, touches that come quickly take their real time" {
  set_time_limit(120s)
  batch = each(0..10)
  var unseen = 0
  for seed in batch * 15..batch * 15 + 15 {
    for text in [ramp_scene(seed), trap_scene(seed), awkward_scene(seed)] {
      (scene, hop) = last_hop(text) catch _ { continue }
      unseen += check_timing(scene, hop, Grip.all[seed % Grip.all.size])
    }
  }

  expect unseen > 100
}

test "a lively ball takes its real time to sink into a narrow dip" {
  (scene, hop) = last_hop("ball 0.99\nfloor 0,300 50,0 100,300\nland 20")
  expect Grip.all.map(grip => check_timing(scene, hop, grip)).sum() > 500
}
