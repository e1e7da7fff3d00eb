const one_second = Arc { from: vec2(0.0, 0.0), to: vec2(100.0, 0.0), seconds: 1.0 }

test "a second in the air is 122.6 cm high" {
  expect one_second.position(0.0) == one_second.from
  expect one_second.position(0.5) == vec2(50.0, 122.625)
  expect one_second.position(1.0) == one_second.to
  expect (one_second.launch(), one_second.arrival()) == (vec2(100.0, 490.5), vec2(100.0, -490.5))
}

expect longest_flight(490.5, 0.0) == 1.0
expect longest_flight(490.5, 123.0) is none
