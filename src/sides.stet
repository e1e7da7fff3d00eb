// Tells the open side of a first mark on a wall from its closed side. A side is given by the way
// that it faces.
part of opening

// The open side, if `start` is on the closed one.
fn open_side_away_from(scene: Scene, start: Vector) -> Vector? {
  side = try open_side(scene)
  if is_on_side(scene, start, side) { none } else { side }
}

// It's none if the first mark is on top of a floor, or if its two sides are alike.
fn open_side(scene: Scene) -> Vector? {
  mark = scene.landings[0]
  if mark.surface.is_ground() { return none }
  rightward = mark.surface.segment.normal_toward(vec2(1.0, 0.0))
  offset = rightward * scene.ball.radius
  (right, left) = (openness(scene, mark.point + offset), openness(scene, mark.point - offset))
  if right == left { none } else if right > left { rightward } else { -rightward }
}

// Floor straight below the ball counts for most, and then having none straight above it.
fn openness(scene: Scene, center: Vector) -> (Bool, Bool) {
  floors = scene.surfaces.filter(surface => surface.kind == :floor).map(floor => floor.segment)
  heights = floors.filter_map(floor => {
    if floor.from.x == center.x { floor.from.y } else { floor.point_at_x(center.x)?.y }
  })

  (heights.any(y => y < center.y), not heights.any(y => y > center.y))
}

fn is_on_side(scene: Scene, start: Vector, side: Vector) -> Bool {
  scene.landings[0].normal(start).dot(side) > 0.0
}
