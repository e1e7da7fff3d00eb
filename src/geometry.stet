// Points and straight lines in the scene. Lengths are in centimeters, and y points up.
import vectors { Vec2, vec2 }

pub type Vector = Vec2<F64>

pub data Segment { from: Vector, to: Vector }

pub fn Segment.nearest(self, point: Vector) -> Vector {
  span = @to - @from
  if span.length_squared() == 0.0 { return @from }
  @from + span * ((point - @from).dot(span) / span.length_squared()).clamp(0.0, 1.0)
}

pub fn Segment.distance(self, point: Vector) -> F64 { (point - @nearest(point)).length() }

// The shortest distance between the two segments, which is 0 if they cross.
pub fn Segment.gap(self, other: Segment) -> F64 {
  if @separates(other.from, other.to) and other.separates(@from, @to) { return 0.0 }
  min(
    min(@distance(other.from), @distance(other.to)),
    min(other.distance(@from), other.distance(@to)),
  )
}

// Whether the points lie on opposite sides of the endless line through this segment.
fn Segment.separates(self, first: Vector, second: Vector) -> Bool {
  span = @to - @from
  span.cross(first - @from) * span.cross(second - @from) < 0.0
}

// Whether it's neither too short nor too long for its direction to be worked out precisely. No line
// between two of a scene's coordinates is too long.
pub fn Segment.has_direction(self) -> Bool {
  span = @to - @from
  span.length() >= 1e-6 and span.x.abs() <= 1e6 and span.y.abs() <= 1e6
}

// It's 1 long and at right angles to `span`, to 12 digits.
pub spec fn is_normal(span: Vector, normal: Vector) -> Bool {
  (normal.length_squared() - 1.0).abs() <= 1e-12 and normal.dot(span).abs() <= 1e-12 * span.length()
}

// The unit vector at right angles to the segment, on the side that `direction` points to.
pub fn Segment.normal_toward(self, direction: Vector) -> Vector {
  claim if @has_direction() { is_normal(@to - @from, result) }
  claim not (result.dot(direction) < 0.0)
  claim if @has_direction() and identical(direction, vec2(0.0, 1.0)) { result.y >= 0.0 }

  normal = (@to - @from).perpendicular().normalize_or_zero()
  prove if @has_direction() {
    is_normal(@to - @from, normal) and is_normal(@to - @from, -normal)
  } by {
    both_normals(@to - @from)
  }

  prove if @has_direction() { normal.x.abs() <= 2.0 and normal.y.abs() <= 2.0 } by {
    both_normals(@to - @from)
  }

  proof turned_round(normal, direction)
  prove if @has_direction() {
    if normal.dot(vec2(0.0, 1.0)) < 0.0 { (-normal).y >= 0.0 } else { normal.y >= 0.0 }
  } by {
    upward(normal)
  }

  if normal.dot(direction) < 0.0 { -normal } else { normal }
}

proof fn both_normals(span: Vector) {
  require span.length() >= 1e-6, span.x.abs() <= 1e6, span.y.abs() <= 1e6

  spec normal = span.perpendicular().normalize_or_zero()
  claim is_normal(span, normal) and is_normal(span, -normal)
  claim normal.x.abs() <= 2.0 and normal.y.abs() <= 2.0
}

proof fn turned_round(normal: Vector, direction: Vector) {
  claim if normal.dot(direction) < 0.0 { not ((-normal).dot(direction) < 0.0) }
}

proof fn upward(normal: Vector) {
  require normal.x.abs() <= 2.0, normal.y.abs() <= 2.0

  claim if normal.dot(vec2(0.0, 1.0)) < 0.0 { (-normal).y >= 0.0 } else { normal.y >= 0.0 }
}

// The segment's point at `x`, or none if it's upright or doesn't reach that far.
pub fn Segment.point_at_x(self, x: F64) -> Vector? {
  if @from.x == @to.x or x < min(@from.x, @to.x) or x > max(@from.x, @to.x) { return none }
  vec2(x, @from.y + (@to.y - @from.y) * ((x - @from.x) / (@to.x - @from.x)))
}

pub data Bounds { low: Vector, high: Vector }

// Grows to hold a circle.
pub fn Bounds.include(edit self, center: Vector, radius: F64 = 0.0) {
  @low = @low.min(center - vec2(radius, radius))
  @high = @high.max(center + vec2(radius, radius))
}

pub fn Bounds.size(self) -> Vector { @high - @low }
