// Measurements for the other tests. They share no code with geometry.stet or arc.stet, so that a
// slip there can't hide itself.
import vectors { vec2 }
import ./geometry { Segment, Vector }
import ./pose { Motion }

pub const earth_gravity = 981.0

// The ball's energy, as the height that it could reach.
pub fn energy(motion: Motion) -> F64 {
  motion.center.y + motion.velocity.length_squared() / (2.0 * earth_gravity)
}

// The shortest way from the segment to the point.
pub fn offset_from(segment: Segment, point: Vector) -> Vector {
  span = segment.to - segment.from
  if (point - segment.from).dot(span) <= 0.0 { return point - segment.from }
  if (point - segment.to).dot(span) >= 0.0 { return point - segment.to }
  span.perpendicular() * (span.cross(point - segment.from) / span.length_squared())
}

pub fn distance(segment: Segment, point: Vector) -> F64 { offset_from(segment, point).length() }

// Whether the straight way from one point to the other meets the segment.
pub fn crosses(segment: Segment, from: Vector, to: Vector) -> Bool {
  (way, span, between) = (to - from, segment.to - segment.from, segment.from - from)
  turn = way.cross(span)
  turn != 0.0
    and 0.0 <= between.cross(span) / turn <= 1.0
    and 0.0 <= between.cross(way) / turn <= 1.0
}

test "measures to the side of a segment, and past its ends" {
  floor = Segment { from: vec2(0.0, 0.0), to: vec2(8.0, 0.0) }
  expect offset_from(floor, vec2(5.0, -3.0)) == vec2(0.0, -3.0)
  expect distance(floor, vec2(11.0, 4.0)) == 5.0 and distance(floor, vec2(-3.0, 4.0)) == 5.0
  expect crosses(floor, vec2(4.0, 1.0), vec2(6.0, -1.0))
  expect not crosses(floor, vec2(8.0, 1.0), vec2(10.0, -1.0))
  expect not crosses(floor, vec2(4.0, 3.0), vec2(6.0, 1.0))
}
