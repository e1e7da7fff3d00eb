// Chooses where the ball starts, if the teacher didn't say.
import vectors { vec2 }
import ./arc { gravity }
import ./geometry { Vector }
import ./route { Trial }
import ./scene { Scene }

// Whether an arc may be raised to help a later one.
type Routing = direct | planned

// A first mark on a wall is hit from its open side, unless only the other side leads on. It's none
// if every place that's tried is inside scenery.
pub fn choose_start(scene: Scene) -> Vector? {
  // The teacher's own start is always obeyed.
  claim if scene.start is not none { identical(result, scene.start) }

  if scene.start is not none { return scene.start }
  best = try best_start(scene, none)
  side = open_side(scene) else return best.start
  if is_on_side(scene, best.start, side) { return best.start }

  // A mark that neither side gets to is refused for the open side's reason.
  if not gets_to_first_mark(best) {
    return likely_starts(scene).first_where(start => is_usable(scene, start, side)) else best.start
  }

  open = best_start(scene, side)
  if leads_further(best, open) { best.start } else { open?.start }
}

// It does so on some frame, though that needn't be the mark's pin.
fn gets_to_first_mark(trial: Trial) -> Bool { trial.reached > 0 or trial.nearest_frame is not none }

// The other side gets past landing 1, and further than the open side. If both are refused at the
// same later landing, it's enough that only the other side has a frame to offer for that.
fn leads_further(other: Trial, open: Trial?) -> Bool {
  reached = open?.reached else 0
  if other.reached != reached { return other.reached > max(reached, 1) }
  reached > 0 and other.nearest_frame is not none and open?.nearest_frame is none
}

// The way that the first mark's open side faces. It's none if the mark is on top of a floor, or if
// the two sides are alike.
fn open_side(scene: Scene) -> Vector? {
  mark = scene.landings[0]
  if mark.surface.is_ground() { return none }
  side = mark.normal(mark.point)
  offset = side * scene.ball.radius
  (front, back) = (openness(scene, mark.point + offset), openness(scene, mark.point - offset))
  if front == back { none } else if front > back { side } else { -side }
}

// Floor straight below the ball counts for most, and then having none straight above it.
fn openness(scene: Scene, center: Vector) -> (Bool, Bool) {
  floors = scene.surfaces.filter(surface => surface.kind == :floor).map(floor => floor.segment)
  heights = floors.filter_map(floor => {
    if floor.from.x == center.x { floor.from.y } else { floor.point_at_x(center.x)?.y }
  })

  (heights.any(y => y < center.y), not heights.any(y => y > center.y))
}

fn is_on_side(scene: Scene, start: Vector, side: Vector) -> Bool {
  scene.landings[0].normal(start).dot(side) > 0.0
}

// Of a few likely places, the first from which the ball gets furthest through the landings, and one
// that needs no planning if there is one. They're all on `side` of the first mark, if that's given.
fn best_start(scene: Scene, side: Vector?) -> Trial? {
  if scene.landings.all(landing => landing.pin is none)
      and search(scene, side, :direct) is some(best)
      and best.reached == scene.landings.size {
    return best
  }

  search(scene, side, :planned)
}

fn search(scene: Scene, side: Vector?, routing: Routing) -> Trial? {
  var best = best_of(scene, starts_to_try(scene, side), routing)

  // A later mark can make every likely place a bad one, such as on the roof of a room. So before a
  // landing is given up, this tries the start that it would get if it were the last.
  loop {
    reached = best?.reached else 0
    if reached + 1 >= scene.landings.size { return best }
    shorter = Scene { ..copy scene, landings: copy scene.landings[..reached + 1] }
    start = match routing {
      :direct => search(shorter, side, :direct)?.start
      :planned => best_start(shorter, side)?.start
    }

    rival = best_of(scene, [start else return best], routing) else return best
    if not rival.beats(best else Trial { start: rival.start, reached: 0 }, scene) { return best }
    if rival.reached == reached { return rival }
    best = rival
  }
}

// Of the starts that do best, the first whose first arc isn't raised, or else the first.
fn best_of(scene: Scene, starts: [Vector], routing: Routing) -> Trial? {
  if routing is :planned { return route.race(scene, starts) }
  routes = starts.map(start => route.direct_route(scene, start))
  at = try routes.find_min_by(hops => {
    (-hops.size, hops.size == scene.landings.size and hops[0].raised is not none)
  })

  Trial { start: starts[at], reached: routes[at].size }
}

fn starts_to_try(scene: Scene, side: Vector?) -> List<Vector> {
  likely = likely_starts(scene).filter(start => is_usable(scene, start, side))
  facing = side else return likely
  first_only = Scene { ..copy scene, landings: [scene.landings[0]] }
  if route.race(first_only, likely) is some(best) and gets_to_first_mark(best) { return likely }

  // They're all too high for a mark that's just under a ceiling, or too far out in a narrow room.
  likely + starts_beside(scene, facing).filter(start => is_usable(scene, start, side))
}

fn is_usable(scene: Scene, start: Vector, side: Vector?) -> Bool {
  if side is some(facing) and not is_on_side(scene, start, facing) { return false }
  scene.obstacle_at(start) is none
}

// The height of a drop that suits the ball, and the gaps between the marks.
fn drop_height(scene: Scene) -> F64 {
  var height = 12.0 * scene.ball.radius
  for at in 1..scene.landings.size {
    height = max(height, (scene.landings[at].point - scene.landings[at - 1].point).length())
  }

  height
}

// Places above the first mark.
fn likely_starts(scene: Scene) -> List<Vector> {
  height = drop_height(scene)
  var starts = List<Vector>()
  for run_share in [1.0, 0.3, 0.0, -1.0] {
    for height_share in [1.0, 1.5, 2.5, 4.0, 0.6, 0.3, 0.1] {
      offset = vec2(run_up(scene) * run_share, scene.ball.radius + height * height_share)
      starts.push(scene.landings[0].point + offset)
    }
  }

  starts
}

// Places on one side of a first mark on a wall, down to well below it. A throw from lower or nearer
// needs less room overhead.
fn starts_beside(scene: Scene, side: Vector) -> List<Vector> {
  center = scene.landings[0].point + side * scene.ball.radius
  (outward, height) = (if side.x < 0.0 { -1.0 } else { 1.0 }, drop_height(scene))

  // At a low frame rate, even the shortest throw has to begin this far down to stay below the mark.
  depth = max(height, gravity * (2.0 / F64(scene.fps)).powi(2) / 2.0)
  var starts = List<Vector>()
  for run_share in [0.6, 0.4, 0.25, 0.15, 0.08, 0.03] {
    for height_share in [0.5, 0.15, 0.0, -0.1, -0.25, -0.5, -1.0] {
      starts.push(center + vec2(outward * height * run_share, depth * height_share))
    }
  }

  starts
}

// How far to the right of the first landing to start, so that the ball's sideways speed carries on
// into its second arc. With no second landing, it heads for the middle of the scene.
fn run_up(scene: Scene) -> F64 {
  first = scene.landings[0]
  bounds = scene.bounds()
  inward = if first.point.x <= (bounds.low.x + bounds.high.x) / 2.0 { 1.0 } else { -1.0 }
  var onward = inward * 6.0 * scene.ball.radius
  if scene.landings.get(1) is some(second) {
    // A bounce lasts this many times as long as the fall before it. A dead ball's counts as short.
    time_ratio = max(2.0 * scene.ball.liveliness.sqrt(), 0.5)
    onward = (second.point.x - first.point.x) / time_ratio
  }

  // A wall sends the ball back the way that it came.
  if first.surface.is_ground() { -onward } else { onward }
}
