// Follows a ball that nobody steers, flying or rolling, as far as its next impact.
import vectors { vec2 }
import ./arc { gravity }
import ./geometry { Vector }
import ./pose { Motion }
import ./rebound { Impact }
import ./scene { Ball, Scene, Surface }

pub type Ending = hits(Impact) | rests | falls_out

// The samples run from time 0 to the moment of the ending.
pub type Coast { samples: List<Sample>, pub readonly ending: Ending }

data Sample { time: F64, motion: Motion }

// The surfaces that come within `range` of `center`. A long coast takes millions of steps, and
// these are all that most of them have to look at.
data Vicinity { center: Vector, range: F64, surfaces: List<Surface> }

const longest_step = 0.001  // seconds

// A ball that meets a surface more gently than this just rolls on. It's a drop of 3 mm.
const bump_speed = 25.0

// A hop has to begin at least this fast to be sure of ending in an impact.
pub const least_hop_speed = bump_speed + 2.0 * gravity * longest_step

// The ball is at rest once it has stayed within this many centimeters for this many seconds.
const rest_distance = 0.5
const rest_seconds = 0.5

// `friction` is the share of the ball's weight that drags on it as it rolls.
pub fn Coast.follow(scene: Scene, center: Vector, velocity: Vector, friction: F64) -> Coast {
  bottom = scene.bounds().low.y - 3.0 * scene.ball.radius
  var now = Sample { time: 0.0, motion: Motion { center, velocity, touch: :air(:flight) } }
  var samples: List<Sample> = [now], still_since = now
  var vicinity = Vicinity { center, range: 0.0, surfaces: [] }
  loop {
    vicinity.keep_up(scene, now.motion)
    seconds = safe_step(scene.ball, vicinity.surfaces, now.motion)
    before = now.motion.center
    now = Sample {
      time: now.time + seconds,
      motion: step(scene, vicinity.surfaces, now.motion, seconds, friction),
    }

    samples.push(now)

    motion = now.motion
    if motion.touch is :impact(normal) {
      return Coast { samples, ending: :hits(Impact { velocity: motion.velocity, normal }) }
    }

    if motion.center.y < bottom { return Coast { samples, ending: :falls_out } }
    if (motion.center - still_since.motion.center).length() > rest_distance { still_since = now }

    speed = (motion.center - before).length() / seconds
    if is_at_rest(now.time - still_since.time, speed) { return Coast { samples, ending: :rests } }
  }
}

// A ball that turns back on a gentle slope lingers as long as one that has stopped, so if it's
// still moving it gets time to roll away. One that doesn't is only rattling in a gap.
fn is_at_rest(seconds_still: F64, speed: F64) -> Bool {
  is_moving = speed > rest_distance / rest_seconds
  seconds_still > if is_moving { 3.0 * rest_seconds } else { rest_seconds }
}

// One coast for a run of quick touches, given the coast from each to the next. Every sample but the
// last is relabeled as off the ground in a run, even one where the ball touches or rolls.
pub fn Coast.relabeled_as_run(run: [Coast]) -> Coast {
  require not run.is_empty()

  var samples = List<Sample>(), elapsed = 0.0
  for coast in run {
    for sample in coast.samples[..coast.samples.size - 1] {
      motion = Motion { ..sample.motion, touch: :air(:run) }
      samples.push(Sample { time: elapsed + sample.time, motion })
    }

    elapsed += coast.seconds()
  }

  last = run[run.size - 1]
  samples.push(Sample { time: elapsed, motion: last.end() })
  Coast { samples, ending: last.ending }
}

pub fn Coast.seconds(self) -> F64 { @samples[@samples.size - 1].time }
pub fn Coast.end(self) -> Motion { @samples[@samples.size - 1].motion }
pub fn Coast.has_roll(self) -> Bool { @samples.any(sample => sample.motion.touch is :roll(_)) }

// Spreads `count` frames evenly over the time, so that the last one falls exactly on the ending.
pub fn Coast.frames(self, count: Int) -> List<Motion> {
  require count >= 1

  List.filled_by(count - 1, at => @motion_at(@seconds() * F64(at + 1) / F64(count))) + [@end()]
}

fn Coast.motion_at(self, time: F64) -> Motion {
  next = @samples.partition_point(sample => sample.time <= time)
  (earlier, later) = (@samples[next - 1], @samples[next])
  share = (time - earlier.time) / (later.time - earlier.time)
  Motion { ..earlier.motion, center: earlier.motion.center.mix(later.motion.center, share) }
}

// Moves with the ball, so that it has every surface that the next step could meet, with a step to
// spare.
fn Vicinity.keep_up(edit self, scene: Scene, motion: Motion) {
  stride = top_step_speed(motion) * longest_step
  reach = scene.ball.radius + 2.0 * stride
  if (motion.center - @center).length() + reach <= @range { return }

  (center, range) = (motion.center, reach + scene.ball.radius + 100.0 * stride)
  surfaces = scene.surfaces.filter(surface => surface.segment.distance(center) <= range)
  self = Vicinity { center, range, surfaces }
}

fn top_step_speed(motion: Motion) -> F64 { motion.velocity.length() + gravity * longest_step }

// A step is too short for the ball to sink far into anything, let alone pass through it.
fn safe_step(ball: Ball, nearby: [Surface], motion: Motion) -> F64 {
  var room = F64.infinity()
  for surface in nearby {
    room = min(room, surface.segment.distance(motion.center) - ball.radius)
  }

  min(longest_step, max(room, ball.radius / 16.0) / top_step_speed(motion))
}

fn step(scene: Scene, nearby: [Surface], from: Motion, seconds: F64, friction: F64) -> Motion {
  velocity = from.velocity - vec2(0.0, gravity * seconds)
  center = from.center + (from.velocity + velocity) * (seconds / 2.0)
  var next = Motion { center, velocity, touch: :air(:flight) }
  if not nearby.any(surface => overlaps(scene.ball, center, surface)) { return next }

  // In a corner, being pushed out of one surface can push the ball into another. Each gets its
  // turn, or two walls that passed the ball back and forth would let it sink into the floor.
  for _ in 0..8 {
    overlapped = scene.surfaces.filter(surface => overlaps(scene.ball, next.center, surface))
    if overlapped.is_empty() { return with_impact_speed(from, next) }

    for surface in overlapped.sorted_by(each => each.segment.distance(next.center)) {
      if overlaps(scene.ball, next.center, surface) {
        push_out(edit next, scene.ball, surface, friction)
      }
    }
  }

  if scene.obstacle_at(next.center) is none { return with_impact_speed(from, next) }

  // The ball is wedged in a gap that narrows, and gets no further.
  if next.touch is not :impact(_) { next.velocity = vec2(0.0, 0.0) }
  with_impact_speed(from, Motion { ..next, center: from.center })
}

fn overlaps(ball: Ball, center: Vector, surface: Surface) -> Bool {
  surface.segment.distance(center) < ball.radius - 1e-9
}

fn push_out(edit motion: Motion, ball: Ball, surface: Surface, friction: F64) {
  point = surface.segment.nearest(motion.center)
  normal = (motion.center - point) / (motion.center - point).length()
  motion.center = point + normal * ball.radius
  impact = Impact { velocity: motion.velocity, normal }
  if motion.touch is :impact(_) or impact.speed() <= 0.0 { return }
  if impact.speed() > bump_speed {
    motion.touch = :impact(normal)
  } else {
    motion.velocity = impact.glide_slowed_by(friction * impact.speed())
    motion.touch = :roll(normal)
  }
}

// The ball hits partway through a step, so it takes the speed of the slower end. It also pays for
// any height that it gained by being pushed out, or a lively ball could bounce forever.
fn with_impact_speed(from: Motion, next: Motion) -> Motion {
  if next.touch is not :impact(_) { return next }
  velocity = if from.velocity.length() < next.velocity.length() {
    from.velocity
  } else {
    next.velocity
  }

  most_squared = from.velocity.length_squared() + 2.0 * gravity * (from.center.y - next.center.y)
  if velocity.length_squared() <= most_squared { return Motion { ..next, velocity } }
  Motion { ..next, velocity: velocity.normalize_or_zero() * max(most_squared, 0.0).sqrt() }
}
