// The places that are tried as a start, likeliest first.
part of opening

// The places above the first mark that have room for the ball.
fn places_above(scene: Scene) -> List<Vector> { with_room(scene, spots_above(scene)) }

// Those that are on one side of a first mark on a wall. They can all be too high for a mark that's
// just under a ceiling, or too far out in a narrow room, and then places beside it are added.
fn places_on_side(scene: Scene, side: Vector) -> List<Vector> {
  above = places_above(scene).filter(place => is_on_side(scene, place, side))
  if route.any_gets_to_first_mark(scene, above) { return above }
  beside = with_room(scene, spots_beside(scene, side))
  above + beside.filter(place => is_on_side(scene, place, side))
}

fn with_room(scene: Scene, spots: [Vector]) -> List<Vector> {
  spots.filter(spot => scene.obstacle_at(spot) is none)
}

// The height of a drop that suits the ball, and the gaps between the marks.
fn drop_height(scene: Scene) -> F64 {
  var height = 12.0 * scene.ball.radius
  for at in 1..scene.landings.size {
    height = max(height, (scene.landings[at].point - scene.landings[at - 1].point).length())
  }

  height
}

// Above the first mark, whatever scenery is there.
fn spots_above(scene: Scene) -> List<Vector> {
  height = drop_height(scene)
  var spots = List<Vector>()
  for run_share in [1.0, 0.3, 0.0, -1.0] {
    for height_share in [1.0, 1.5, 2.5, 4.0, 0.6, 0.3, 0.1] {
      offset = vec2(run_up(scene) * run_share, scene.ball.radius + height * height_share)
      spots.push(scene.landings[0].point + offset)
    }
  }

  spots
}

// On one side of a first mark on a wall, down to well below it. A throw from lower or nearer
// needs less room overhead.
fn spots_beside(scene: Scene, side: Vector) -> List<Vector> {
  center = scene.landings[0].point + side * scene.ball.radius
  (outward, height) = (if side.x < 0.0 { -1.0 } else { 1.0 }, drop_height(scene))

  // At a low frame rate, even the shortest throw has to begin this far down to stay below the mark.
  depth = max(height, gravity * (2.0 / F64(scene.fps)).powi(2) / 2.0)
  var spots = List<Vector>()
  for run_share in [0.6, 0.4, 0.25, 0.15, 0.08, 0.03] {
    for height_share in [0.5, 0.15, 0.0, -0.1, -0.25, -0.5, -1.0] {
      spots.push(center + vec2(outward * height * run_share, depth * height_share))
    }
  }

  spots
}

// How far to the right of the first landing to start, so that the ball's sideways speed carries on
// into its second arc. With no second landing, it heads for the middle of the scene.
fn run_up(scene: Scene) -> F64 {
  first = scene.landings[0]
  bounds = scene.bounds()
  inward = if first.point.x <= (bounds.low.x + bounds.high.x) / 2.0 { 1.0 } else { -1.0 }
  var onward = inward * 6.0 * scene.ball.radius
  if scene.landings.get(1) is some(second) {
    // A bounce lasts this many times as long as the fall before it. A dead ball's counts as short.
    time_ratio = max(2.0 * scene.ball.liveliness.sqrt(), 0.5)
    onward = (second.point.x - first.point.x) / time_ratio
  }

  // A wall sends the ball back the way that it came.
  if first.surface.is_ground() { -onward } else { onward }
}
