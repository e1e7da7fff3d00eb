// What the teacher sets up: the scenery, the ball and the spots that it must hit.
import vectors { vec2 }
import ./geometry { Bounds, Segment, Vector, is_normal }

// These ranges keep rounding errors far smaller than the smallest ball.
pub type Coordinate = F64 where -100_000.0 <= it <= 100_000.0
pub type Radius = F64 where 0.5 <= it <= 10_000.0

// The share of its height that a ball gets back from a bounce. Near 1, it would never settle.
pub type Liveliness = F64 where 0.0 <= it <= 0.99

pub type FrameRate = Int where 1 <= it <= 240

// Whether every frame has a drawing of its own, or a drawing is normally held for two.
pub type Pace = ones | twos

pub data Ball { radius: Radius = 12.0, liveliness: Liveliness = 0.65 }

pub type Kind = floor | wall

// One straight piece of scenery. `line` is where the scene file draws it.
pub data Surface { kind: Kind, segment: Segment, line: Int } where segment.has_direction()

// The frame that a contact has to be on. The animation begins on frame 1.
pub const latest_pin = 1_000_000
pub type Pin = Int where 1 <= it <= latest_pin

// A marked spot. `point` lies on `surface`.
pub data Landing { point: Vector, surface: Surface, line: Int, pin: Pin? = none }

pub data Scene {
  title: Text = "Bouncing ball",
  ball: Ball = Ball {},
  fps: FrameRate = 24,
  pace: Pace = :ones,
  start: Vector? = none,
  surfaces: List<Surface> = [],
  landings: List<Landing> = [],
}

// Whether this has a top to land on, unlike a wall or the riser of a step.
pub fn Surface.is_ground(self) -> Bool { @kind == :floor and @segment.from.x != @segment.to.x }

// Whether it's a wall that's flatter than 45 degrees, by more than rounding.
pub fn Surface.is_flat_wall(self) -> Bool {
  span = @segment.to - @segment.from
  @kind == :wall and span.y.abs() < span.x.abs() - 1e-9
}

// The side that the ball hits: the top of a floor, or the side of a wall that it comes from.
pub fn Landing.normal(self, coming_from: Vector) -> Vector {
  claim is_normal(@surface.segment.to - @surface.segment.from, result)
  claim is_right_side(self, result, coming_from)

  side = if @surface.is_ground() { vec2(0.0, 1.0) } else { coming_from - @point }
  @surface.segment.normal_toward(side)
}

// It points neither under a floor, nor to the far side of a wall.
pub spec fn is_right_side(landing: Landing, normal: Vector, coming_from: Vector) -> Bool {
  surface = landing.surface
  if surface.kind == :floor and surface.segment.from.x != surface.segment.to.x {
    normal.y >= 0.0
  } else {
    not (normal.dot(coming_from - landing.point) < 0.0)
  }
}

// How near the ball's center may come to a surface. The slack lets a ball touch what it lands on.
pub fn Ball.clearance(self) -> F64 { @radius * 0.999 }

// A surface that's in the way of a round ball at `center`.
pub fn Scene.obstacle_at(self, center: Vector) -> Surface? {
  @surfaces.first_where(surface => surface.segment.distance(center) < @ball.clearance())
}

// The same scene with just its first `count` landings.
pub fn Scene.cut_short(self, count: Int) -> Scene {
  Scene { ..copy self, landings: copy @landings[..count] }
}

// The box around the scenery.
pub fn Scene.bounds(self) -> Bounds {
  corner = @surfaces[0].segment.from
  var bounds = Bounds { low: corner, high: corner }
  for surface in @surfaces {
    bounds.include(surface.segment.from)
    bounds.include(surface.segment.to)
  }

  bounds
}
