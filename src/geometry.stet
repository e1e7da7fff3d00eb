// Points and straight lines in the scene. Lengths are in centimeters, and y points up.
import vectors { Vec2, vec2 }

pub type Vector = Vec2<F64>

pub data Segment { from: Vector, to: Vector }

pub fn Segment.nearest(self, point: Vector) -> Vector {
  span = @to - @from
  if span.length_squared() == 0.0 { return @from }
  @from + span * ((point - @from).dot(span) / span.length_squared()).clamp(0.0, 1.0)
}

pub fn Segment.distance(self, point: Vector) -> F64 { (point - @nearest(point)).length() }

// The shortest distance between the two segments, which is 0 if they cross.
pub fn Segment.gap(self, other: Segment) -> F64 {
  if @separates(other.from, other.to) and other.separates(@from, @to) { return 0.0 }
  min(
    min(@distance(other.from), @distance(other.to)),
    min(other.distance(@from), other.distance(@to)),
  )
}

// Whether the points lie on opposite sides of the endless line through this segment.
fn Segment.separates(self, first: Vector, second: Vector) -> Bool {
  span = @to - @from
  span.cross(first - @from) * span.cross(second - @from) < 0.0
}

// The unit vector at right angles to the segment, on the side that `direction` points to.
pub fn Segment.normal_toward(self, direction: Vector) -> Vector {
  normal = (@to - @from).perpendicular().normalize_or_zero()
  if normal.dot(direction) < 0.0 { -normal } else { normal }
}

// The segment's point at `x`, or none if it's upright or doesn't reach that far.
pub fn Segment.point_at_x(self, x: F64) -> Vector? {
  if @from.x == @to.x or x < min(@from.x, @to.x) or x > max(@from.x, @to.x) { return none }
  vec2(x, @from.y + (@to.y - @from.y) * ((x - @from.x) / (@to.x - @from.x)))
}

pub data Bounds { low: Vector, high: Vector }

// Grows to hold a circle.
pub fn Bounds.include(edit self, center: Vector, radius: F64 = 0.0) {
  @low = @low.min(center - vec2(radius, radius))
  @high = @high.max(center + vec2(radius, radius))
}

pub fn Bounds.size(self) -> Vector { @high - @low }
