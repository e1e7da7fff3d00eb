// After the last marked landing, lets the bounces die into a roll.
import ./arc { Arc }
import ./coast { Coast, least_hop_speed }
import ./geometry { Vector }
import ./pose { Motion }
import ./rebound { Impact }
import ./scene { Scene }

// The frames that follow the last marked contact.
pub data Tail { motions: List<Motion>, comes_to_rest: Bool }

// `skid` says how much sideways speed a bounce takes, of what the ball has over `roll_speed`, which
// is saved for the roll. `friction` says how much the roll drags.
table Grip | skid: F64 | roll_speed: F64 | friction: F64 {
  boards   | 0.6       | 70.0            | 0.04
  asphalt  | 1.2       | 55.0            | 0.04
  carpet   | 2.5       | 42.0            | 0.04
  grass    | 5.0       | 28.0            | 0.04
  sand     | 10.0      | 14.0            | 0.04
  mud      | 20.0      | 0.0             | 0.3
}

// The steepest open slope that the ball may rest on is 1 in 20, with a little over for rounding.
const steepest_rest = 1.0 / 20.0 + 1e-9

// A ball that has stopped is touching any scenery within this many centimeters of it.
const touch_distance = 0.01

// Uses the least grip that brings the ball to rest where it may. If none does, it falls out
// naturally.
pub fn settle(scene: Scene, center: Vector, impact: Impact) -> Tail {
  for grip in Grip.all {
    tail = settle_with(scene, center, impact, grip)
    if not tail.comes_to_rest { continue }

    // Friction holds the ball only on a slope that's no steeper than the friction itself.
    end = tail.motions[tail.motions.size - 1].center
    if grip.friction < steepest_rest or may_rest_at(scene, end) { return tail }
  }

  settle_with(scene, center, impact, :boards)
}

// The ball is on a gentle slope, or is caught between two surfaces that together push it straight
// up. On a corner, the slope is that of the ball's own outline where it touches.
fn may_rest_at(scene: Scene, center: Vector) -> Bool {
  pushes = scene.surfaces
    .map(surface => center - surface.segment.nearest(center))
    .filter(push => push.length() <= scene.ball.radius + touch_distance)
  pushes.any(push => push.x.abs() <= push.y * steepest_rest)
    or pushes.any(left => pushes.any(right => left.x > 0.0 > right.x and left.cross(right) > 0.0))
}

// Fits the coasts to frames. A run of quick ones is one move, or the ball would crawl through them.
fn settle_with(scene: Scene, center: Vector, impact: Impact, grip: Grip) -> Tail {
  var tail = Tail { motions: [], comes_to_rest: false }, run = List<Coast>()
  for coast in Bounces { scene, grip, pending: (center, impact) } {
    if is_quick(scene, coast) {
      run.push(coast)
      continue
    }

    if not run.is_empty() {
      tail.motions.append(frames_of(scene, Coast.relabeled_as_run(run)))
    }

    run.clear()
    tail.motions.append(frames_of(scene, coast))
    tail.comes_to_rest = coast.ending is :rests
  }

  tail
}

// It ends in another touch, less than a frame later. The last coast never does, so no run is left
// unfinished.
fn is_quick(scene: Scene, coast: Coast) -> Bool {
  coast.ending is :hits(_) and coast.seconds() * F64(scene.fps) < 1.0
}

// The coast from each impact to the next, until the ball rests or falls out. They come one at a
// time, since together they can have millions of samples. `pending` is the next impact, with the
// ball's center there.
data Bounces { scene: read Scene, grip: Grip, pending: (Vector, Impact)? }

Bounces is Iterator {
  fn next(edit self) -> Coast? {
    (center, impact) = try @pending.take()
    coast = bounce(@scene, center, impact, @grip)
    if coast.ending is :hits(hit) { @pending = (coast.end().center, hit) }
    coast
  }
}

fn frames_of(scene: Scene, move: Coast) -> List<Motion> { move.frames(frame_count(scene, move)) }

// This mostly rounds up, since a move that's played too fast looks as if it had been pushed.
fn frame_count(scene: Scene, coast: Coast) -> Int {
  frames = (coast.seconds() * F64(scene.fps) - 0.25).ceil()
  max(frames.to_int() else panic("a coast's time is finite"), 1)
}

// A hop onto the same slope is nudged higher or lower, so that it really takes a whole number of
// frames. Any other move keeps its path, and `frame_count` nudges its timing instead.
fn bounce(scene: Scene, center: Vector, impact: Impact, grip: Grip) -> Coast {
  restitution = scene.ball.liveliness.sqrt()
  rebound = impact.speed() * restitution
  glide = skid(impact, grip, restitution)
  natural = Coast.follow(scene, center, glide + lift(impact, rebound), grip.friction)
  :hits(next) = natural.ending else return natural
  if natural.has_roll() or next.normal.dot(impact.normal) < 0.999 { return natural }

  offset = natural.end().center - center
  nudged = whole_frame_rebound(scene, impact, offset, natural.seconds())
  Coast.follow(scene, center, glide + lift(impact, nudged), grip.friction)
}

// A hop that would be too faint to get a contact frame is left out, and the ball rolls instead.
fn lift(impact: Impact, rebound: F64) -> Vector {
  is_faint_hop = impact.normal.y > 0.5 and rebound < least_hop_speed
  if is_faint_hop { Vector.zero() } else { impact.normal * rebound }
}

// A glancing blow takes less off the glide than a square one. A ball that only brushes a mark on
// the very end of a surface can already be moving away from it, and then loses nothing.
fn skid(impact: Impact, grip: Grip, restitution: F64) -> Vector {
  drag = grip.skid * (1.0 - restitution)
  spare = max(impact.glide().length() - grip.roll_speed, 0.0)
  impact.glide_slowed_by(min(spare * drag / (1.0 + drag), max(impact.speed(), 0.0) / 2.0))
}

// The speed off the surface that covers `offset` in the whole number of frames nearest to
// `seconds`, or in fewer if the bounce wouldn't then lose enough. It's 0 once that leaves no frame
// in the air.
fn whole_frame_rebound(scene: Scene, impact: Impact, offset: Vector, seconds: F64) -> F64 {
  var frames = (seconds * F64(scene.fps)).round()
  while frames >= 2.0 {
    arc = Arc { from: Vector.zero(), to: offset, seconds: frames / F64(scene.fps) }
    rebound = arc.launch().dot(impact.normal)
    if rebound <= 0.0 { break }
    if rebound <= impact.top_rebound(scene.ball.liveliness) { return rebound }
    frames -= 1.0
  }

  0.0
}
