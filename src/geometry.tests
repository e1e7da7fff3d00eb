fn segment(x1: F64, y1: F64, x2: F64, y2: F64) -> Segment {
  Segment { from: vec2(x1, y1), to: vec2(x2, y2) }
}

test "the nearest point stops at a segment's ends" {
  floor = segment(0.0, 0.0, 10.0, 0.0)
  expect floor.nearest(vec2(5.0, 3.0)) == vec2(5.0, 0.0)
  expect floor.distance(vec2(13.0, 4.0)) == 5.0
  expect segment(1.0, 1.0, 1.0, 1.0).distance(vec2(4.0, 5.0)) == 5.0
}

test "segments that cross or touch have no gap" {
  floor = segment(0.0, 0.0, 10.0, 0.0)
  expect floor.gap(segment(5.0, -1.0, 5.0, 1.0)) == 0.0
  expect floor.gap(segment(5.0, 0.0, 5.0, 1.0)) == 0.0
  expect floor.gap(segment(5.0, 2.0, 5.0, 9.0)) == 2.0
  expect floor.gap(segment(13.0, 0.0, 20.0, 0.0)) == 3.0
}

test "a normal doesn't depend on which way the line was drawn" {
  wall = each(segment(0.0, 0.0, 0.0, 8.0), segment(0.0, 8.0, 0.0, 0.0))
  expect wall.normal_toward(vec2(-3.0, 7.0)) == vec2(-1.0, 0.0)
}

test "a slope has a point at each x that it covers" {
  ramp = segment(8.0, 0.0, 0.0, 4.0)
  expect ramp.point_at_x(2.0) == vec2(2.0, 3.0)
  expect ramp.point_at_x(9.0) is none
  expect segment(0.0, 0.0, 0.0, 8.0).point_at_x(0.0) is none
}
