// Chooses where the ball starts, if the teacher didn't say.
import vectors { vec2 }
import ./geometry { Vector }
import ./route { Trial }
import ./scene { Scene }

// Whether an arc may be raised to help a later one.
type Routing = direct | planned

// Of a few likely places, the first from which the ball gets furthest through the landings, and one
// that needs no planning if there is one. It's none if they're all inside scenery.
pub fn choose_start(scene: Scene) -> Vector? {
  if scene.start is not none { return scene.start }
  if scene.landings.all(landing => landing.pin is none)
      and search(scene, :direct) is some(best)
      and best.reached == scene.landings.size {
    return best.start
  }

  search(scene, :planned)?.start
}

fn search(scene: Scene, routing: Routing) -> Trial? {
  free = likely_starts(scene).filter(start => scene.obstacle_at(start) is none)
  var best = best_of(scene, free, routing)

  // A later mark can make every likely place a bad one, such as on the roof of a room. So before a
  // landing is given up, this tries the start that it would get if it were the last.
  loop {
    reached = best?.reached else 0
    if reached + 1 >= scene.landings.size { return best }
    shorter = Scene { ..copy scene, landings: copy scene.landings[..reached + 1] }
    start = match routing {
      :direct => search(shorter, :direct)?.start
      :planned => choose_start(shorter)
    }

    rival = best_of(scene, [start else return best], routing) else return best
    if not rival.beats(best else Trial { start: rival.start, reached: 0 }, scene) { return best }
    if rival.reached == reached { return rival }
    best = rival
  }
}

// Of the starts that do best, the first whose first arc isn't raised, or else the first.
fn best_of(scene: Scene, starts: [Vector], routing: Routing) -> Trial? {
  if routing is :planned { return route.race(scene, starts) }
  routes = starts.map(start => route.direct_route(scene, start))
  at = try routes.find_min_by(hops => {
    (-hops.size, hops.size == scene.landings.size and hops[0].raised is not none)
  })

  Trial { start: starts[at], reached: routes[at].size }
}

fn likely_starts(scene: Scene) -> List<Vector> {
  var height = 12.0 * scene.ball.radius
  for at in 1..scene.landings.size {
    height = max(height, (scene.landings[at].point - scene.landings[at - 1].point).length())
  }

  var starts = List<Vector>()
  for run_share in [1.0, 0.3, 0.0, -1.0] {
    for height_share in [1.0, 1.5, 2.5, 4.0, 0.6, 0.3, 0.1] {
      offset = vec2(run_up(scene) * run_share, scene.ball.radius + height * height_share)
      starts.push(scene.landings[0].point + offset)
    }
  }

  starts
}

// How far to the right of the first landing to start, so that the ball's sideways speed carries on
// into its second arc. With no second landing, it heads for the middle of the scene.
fn run_up(scene: Scene) -> F64 {
  first = scene.landings[0]
  bounds = scene.bounds()
  inward = if first.point.x <= (bounds.low.x + bounds.high.x) / 2.0 { 1.0 } else { -1.0 }
  var onward = inward * 6.0 * scene.ball.radius
  if scene.landings.get(1) is some(second) {
    // A bounce lasts this many times as long as the fall before it. A dead ball's counts as short.
    time_ratio = max(2.0 * scene.ball.liveliness.sqrt(), 0.5)
    onward = (second.point.x - first.point.x) / time_ratio
  }

  // A wall sends the ball back the way that it came.
  if first.surface.is_ground() { -onward } else { onward }
}
