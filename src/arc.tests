const one_second = Arc { from: vec2(0.0, 0.0), to: vec2(100.0, 0.0), seconds: 1.0 }

test "a second in the air is 122.6 cm high" {
  expect one_second.position(0.0) == one_second.from
  expect one_second.position(0.5) == vec2(50.0, 122.625)
  expect one_second.position(1.0) == one_second.to
  expect (one_second.launch(), one_second.arrival()) == (vec2(100.0, 490.5), vec2(100.0, -490.5))
}

expect longest_flight(490.5, 0.0) == 1.0
expect longest_flight(490.5, 123.0) is none

type Place = Int where -50 <= it <= 150

test "clearing agrees with a walk along the arc" (x1: Place, y1: Place, x2: Place, y2: Place) {
  segment = Segment { from: vec2(F64(x1), F64(y1)), to: vec2(F64(x2), F64(y2)) }
  var nearest = F64.infinity()
  for step in 0..=5000 {
    nearest = min(nearest, segment.distance(one_second.position(F64(step) / 5000.0)))
  }

  // The walk's steps are up to 0.1 cm long.
  expect not one_second.clears(segment, nearest + 0.001)
  if nearest > 0.2 { expect one_second.clears(segment, nearest - 0.1) }
}
