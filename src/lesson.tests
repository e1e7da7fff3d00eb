import math { tau }
import vectors { vec2 }
import ./geometry { Segment }
import ./ruler { crosses, earth_gravity, energy, offset_from }
import ./samples {
  awkward_scene, half_second_up, hill_scene, is_in_random_room, pinned_scene, ramp_scene,
  random_scene, sample_scenes,
}
import ./scene_file
import ./solving { Setup }

fn frames_of(lines: Str) -> List<Frame> {
  work_out(scene_file.parse("floor -500 0 2000 0\n{lines}"), half_second_up).frames
}

test "the same spot marked three times gets three contact frames" {
  frames = frames_of("ball 0.25\nland 0\nland 0\nland 0")
  expect [12, 24, 30].map(at => frames[at].landing) == [some(0), some(1), some(2)]
}

test "a fall is spaced by the odd numbers" {
  frames = frames_of("land 60")
  for at in 0..12 {
    fallen = frames[at].motion.center.y - frames[at + 1].motion.center.y
    expect (fallen - F64(2 * at + 1) * 122.625 / 144.0).abs() < 1e-9
  }
}

test "a ball that bounces to the right spins clockwise" {
  frames = frames_of("land 60\nland 150")
  expect frames[12].turn == 0.0 and (frames[18].turn + 2.5).abs() < 1e-9
}

test "a rolling ball turns once for each circumference that it covers" {
  frames = frames_of("ball 0\nland {each(60, -60)}")
  (contact, last) = (frames[12], frames[frames.size - 1])
  rolled = last.motion.center.x - contact.motion.center.x
  expect rolled.abs() > 24.0 and (last.turn - contact.turn + rolled / 12.0).abs() < 1e-9
}

// A polygon that follows the drawn outline.
fn outline(pose: Pose) -> List<Segment> {
  points = List.filled_by(25, at => {
    angle = tau * F64(at) / 24.0
    pose.center
      + vec2(angle.cos() * pose.shape.along, angle.sin() * pose.shape.across).rotate(pose.axis)
  })

  List.filled_by(24, at => Segment { from: points[at], to: points[at + 1] })
}

fn check_poses(scene: Scene, frames: [Frame]) {
  radius = scene.ball.radius
  round_area = 12.0 * (tau / 24.0).sin() * radius * radius
  for frame in frames {
    (edges, center) = (outline(frame.pose), frame.pose.center)
    var area = 0.0
    for edge in edges {
      area += (edge.from - center).cross(edge.to - center) / 2.0

      // The ball may touch scenery, so this looks half a percent inside its outline.
      inner = Segment { from: center.mix(edge.from, 0.995), to: center.mix(edge.to, 0.995) }
      expect scene.surfaces.all(surface => surface.segment.gap(inner) > 0.0)
    }

    expect (area / round_area - 1.0).abs() < 1e-9
    if frame.landing is some(index) {
      expect edges.any(edge => (edge.from - scene.landings[index].point).length() < 1e-6)
    }
  }
}

fn check_energy(frames: [Frame]) {
  var last_energy = F64.infinity()
  for frame in frames {
    if frame.motion.touch is not :impact(_) { continue }
    expect energy(frame.motion) <= last_energy
    last_energy = energy(frame.motion)
  }
}

// Whatever speed the ball has on a frame, it had at the last contact or has gained by falling.
fn check_speeds(frames: [Frame]) {
  var contact: Motion? = none
  for frame in frames {
    motion = frame.motion
    if contact is some(last) {
      fall = last.center.y - motion.center.y

      // After the last mark, a frame's velocity can be a millisecond older than its center.
      slack = 2.0 * earth_gravity * 0.001 * (motion.velocity.length() + 1.0)
      expect motion.velocity.length_squared()
        <= last.velocity.length_squared() + 2.0 * earth_gravity * fall + slack
    }

    if motion.touch is :impact(_) { contact = motion }
  }
}

// The ball's path bows away from the straight line between two frames, most of all in a move that's
// retimed to play a quarter faster. If that's less than its radius, the line can't meet scenery.
// settle.tests follows the path itself, which covers the lower frame rates.
fn check_way_between(scene: Scene, frames: [Frame]) {
  bow = earth_gravity * (1.25 / F64(scene.fps)).powi(2) / 8.0
  if bow >= scene.ball.radius { return }
  for at in 1..frames.size {
    (from, to) = (frames[at - 1].motion.center, frames[at].motion.center)
    expect not scene.surfaces.any(surface => crosses(surface.segment, from, to))
  }
}

// The ball has all but stopped on a slope of 1 in 20 or less, or is caught between two surfaces
// that together push it straight up.
fn is_resting(scene: Scene, motion: Motion) -> Bool {
  offsets = scene.surfaces.map(surface => offset_from(surface.segment, motion.center))
  pushes = offsets.filter(offset => offset.length() <= scene.ball.radius * 1.001)

  // A ball that's still rocking in a dip can end half a millimeter clear of one side.
  rocking = if motion.velocity.length() > 0.0 { 0.05 } else { 0.0 }
  sides = offsets.filter(offset => offset.length() <= scene.ball.radius * 1.001 + rocking)
  (motion.velocity.length() < 1.1 and pushes.any(push => push.x.abs() <= push.y * 0.050001))
    or sides.any(left => sides.any(right => left.x > 0.0 > right.x and left.cross(right) > 0.0))
}

fn check_ending(scene: Scene, lesson: Lesson) {
  last = lesson.frames[lesson.frames.size - 1].motion
  if lesson.comes_to_rest {
    expect is_resting(scene, last)
  } else {
    top = last.center.y + scene.ball.radius
    expect scene.surfaces.all(surface => top < min(surface.segment.from.y, surface.segment.to.y))
    expect last.touch is :air(:flight) and last.velocity.y < 0.0
  }
}

// Returns false if a landing is out of reach.
fn check_rules(text: Str) -> Bool {
  Setup { scene, start } = Setup(text)
  lesson = work_out(scene, start) catch _ { return false }
  expect lesson.frames.filter_map(frame => frame.landing)
    == List.filled_by(scene.landings.size, at => at)
  for index, landing in scene.landings {
    if landing.pin is some(pin) { expect lesson.frames[pin - 1].landing == index }
  }

  check_poses(scene, lesson.frames)
  check_energy(lesson.frames)
  check_speeds(lesson.frames)
  check_way_between(scene, lesson.frames)
  check_ending(scene, lesson)

  // A ball that had gone through the floor or a wall of a closed room would fall out.
  if is_in_random_room(scene, start) { expect lesson.comes_to_rest }

  true
}

test "the rules hold in random scenes, and most can be solved" {
  set_time_limit(120s)
  batch = each(0..10)
  expect List.filled_by(30, at => batch * 30 + at).count(seed => check_rules(random_scene(seed)))
    > 15
}

test "the rules hold in awkward scenes" {
  set_time_limit(120s)
  batch = each(0..30)
  expect List.filled_by(30, at => batch * 30 + at).count(seed => check_rules(awkward_scene(seed)))
    > 5
}

test "the rules hold in scenes with pins" {
  set_time_limit(120s)
  batch = each(0..10)
  expect List.filled_by(40, at => batch * 40 + at).count(seed => check_rules(pinned_scene(seed)))
    > 5
}

test "the rules hold on hillsides" {
  set_time_limit(120s)
  batch = each(0..10)

  // A mark can fall in the hollow between the two pieces, where the ball has no room.
  expect List.filled_by(30, at => batch * 30 + at).count(seed => check_rules(hill_scene(seed)))
    >= 29
}

test "the rules hold on curved ramps" {
  set_time_limit(120s)
  batch = each(0..5)
  for seed in batch * 20..batch * 20 + 20 { expect check_rules(ramp_scene(seed)) }
}

test "the rules hold in the sample scenes" {
  for text in sample_scenes() { expect check_rules(text) }
}

test "a ball that only brushes the tip of a wall gains no speed from it" {
  scenery = "floor 700 10 360 10 360 0 -200 0\nwall 340 40 343 -76"
  expect check_rules("ball 0.48\nradius 2\nfps 1\n{scenery}\nland 340 40")
}

test "a lively ball settles in a shaft that only just fits it" {
  expect check_rules(
    each(
      "ball 0.99\nfloor 0 0 600 0\nwall 100 0 100 200\nwall 123.99 0 123.99 200\nland 111.995",
      "ball 0.9\nradius 100\nfloor 0 0 9000 0\nwall 1000 0 1000 2000\nwall 1199.9 0 1199.9 2000\nland 1099.95",
    )
  )
}
