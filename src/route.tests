import ./samples { awkward_scene, half_second_up, walled_scene }
import ./scene_file
import ./solving { Setup }

fn solved(lines: Str) -> List<Hop> {
  solve(scene_file.parse("floor -500 0 2000 0\n{lines}"), half_second_up)
}

fn frame_counts(lines: Str) -> List<Int> { solved(lines).map(hop => Int(hop.frames)) }

test "each bounce gets back the ball's share of its height, to the nearest frame" {
  // A share of 0.25 halves the time in the air, and 0.64 leaves 19.2 and then 15.2 frames.
  expect frame_counts("ball 0.25\nland 60\nland 120\nland 150") == [12, 12, 6]
  expect frame_counts("ball 0.64\nland 60\nland 155\nland 230") == [12, 19, 15]
}

test "a ball can bounce on the spot, or turn back" {
  expect frame_counts("ball 0.25\nland 0\nland 0\nland 0") == [12, 12, 6]
  expect solved("land 60\nland 20").map(hop => hop.arc.to.x) == [60.0, 20.0]
}

test "a wall is hit on the side that the ball comes from" {
  side = each(1.0, -1.0)
  hop = solved("wall {side * 100.0} 0 {side * 100.0} 200\nland {side * 100.0} 60")[0]
  expect hop.arc.to == vec2(side * 88.0, 60.0)
}

test "the side that's worked out from the start alone is the one that the route hits" {
  var undersides = 0
  for seed in 0..200 {
    for text in [awkward_scene(seed), walled_scene(seed)] {
      Setup { scene, start } = Setup(text)
      hops = solve(scene, start) catch _ { continue }
      for index, hop in hops { expect side_hit(scene, start, index) == hop.normal }
      undersides += hops.count(hop => hop.normal.y < 0.0)
    }
  }

  expect undersides > 10
}

test "the ball is lobbed to a first landing that's far away" {
  arrival = solved("land 900")[0].arc.arrival()
  expect (arrival.y / arrival.x + 1.0).abs() < 0.05
}

test "a landing that takes more than the ball has left is out of reach" {
  expect solved("land 60\nland 900") fails OutOfReach { landing: 1, reason: :too_far }

  expect solved("floor 100 900 200 900\nland 60\nland 150") fails OutOfReach {
    landing: 1,
    reason: :too_high,
  }
}

test "an arc is raised just enough to clear a wall" {
  // Arcs of 12, 13, 14 and 15 frames rise 30.7, 36.0, 41.7 and 47.9 cm.
  (height, frames) = each((30, 12), (35, 13), (40, 14), (45, 15))
  hop = solved("ball 0.25\nwall 150 0 150 {height}\nland 100\nland 200")[1]
  expect hop.frames == frames
  expect hop.raised
    == if frames == 12 { none } else { Raise { frames: frames - 12, purpose: :to_clear(3) } }
}

test "a landing that raising can't get to is out of reach" {
  scenery = each("wall 110 0 110 900", "floor 120 40 200 40 200 0", "wall 110 0 110 99 300 99")
  expect solved("{scenery}\nland 60 0\nland 160 0") fails OutOfReach {
    landing: 1,
    reason: :blocked(2),
  }
}

test "a fast ball doesn't slip through a wall between two frames" {
  expect solved(
    "wall 450 0 450 300 1000 300 1000 0\nradius 0.5\nfps 4\nland 900"
  ) fails OutOfReach { landing: 0, reason: :blocked(2) }
}

test "a landing too near a wall has no room for the ball" {
  expect solved("wall 70 0 70 50\nland 60") fails OutOfReach { landing: 0, reason: :no_room(2) }
}

test "a mark on a ceiling is hit on the way up" {
  hop = solved("ball superball\nwall 80 70 400 70\nland 60\nland 130 70\nland 180 0")[1]
  expect hop.arc.to == vec2(130.0, 58.0) and hop.arc.arrival().y > 0.0 and hop.raised is none
}

test "the ball can be thrown at a ceiling" {
  hop = solved("wall -500 250 900 250\nland 150 250\nland 300\nstart 0 {half_second_up.y}")[0]
  expect hop.arc.to == vec2(150.0, 238.0) and hop.arc.arrival().y > 0.0
}

test "the ball can turn back from a ceiling" {
  hop = solved("ball superball\nwall 80 70 400 70\nland 60\nland 130 70\nland 75 0")[2]
  expect hop.arc.to == vec2(75.0, 12.0) and hop.arc.launch().y < 0.0
}

test "a pin in a gap between the frames that work is offered the nearer side, or the earlier" {
  // An arc of 12 frames passes under the beam, and one of 18 over it.
  marks = "ball 0.64\nwall 150 56 150 66\nland 100 frame 13\nland 200 frame"
  expect frame_counts("{marks} 25") == [12, 12] and frame_counts("{marks} 31") == [12, 18]
  (pin, nearest) = each((26, 25), (28, 25), (29, 31), (30, 31))
  expect solved("{marks} {pin}") fails OutOfReach { landing: 1, reason: :wrong_frame(nearest) }
}

test "a frame that's too late to pin is offered only if there's no other" {
  too_late = Timeline.only(1_000_001, Rank(1))
  expect frame_to_offer(too_late.merged(Timeline.only(9, Rank(1))), 1_000_000) == 9
  expect frame_to_offer(too_late, 1_000_000) == 1_000_001
}

test "a pinned arc is lower than the natural one if it has to be, but never too fast" {
  expect frame_counts("land 60\nland 70 frame 15") == [12, 2]

  // The ball has 457 cm a second, and would need over 480 to go 100 cm in 5 frames.
  expect solved("land 60\nland 160 frame 15") fails OutOfReach {
    landing: 1,
    reason: :wrong_frame(19),
  }
}
