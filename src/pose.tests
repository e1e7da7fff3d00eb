import ./scene_file

fn posed(lines: Str, center: Vector, velocity: Vector, touch: Touch) -> Pose {
  Pose.of(scene_file.parse("floor -99 0 99 0\nland 0\n{lines}"), Motion { center, velocity, touch })
}

fn landed(lines: Str, speed: F64) -> Pose {
  posed(lines, vec2(0.0, 12.0), vec2(50.0, -speed), :impact(vec2(0.0, 1.0)))
}

test "the ball flattens onto the floor" {
  pose = landed("", 500.0)
  expect 6.0 < pose.shape.along < 8.0
  expect (pose.center - vec2(0.0, pose.shape.along)).length() < 1e-9
}

test "a softer landing or a duller ball squashes less" {
  expect landed("", 500.0).shape.along < landed("", 100.0).shape.along < 12.0
  expect landed("", 500.0).shape.along < landed("ball bowling", 500.0).shape.along < 12.0
}

test "the ball stretches along its path, and is round at the top" {
  falling = posed("", vec2(0.0, 90.0), vec2(300.0, -400.0), :air(:flight))
  expect falling.shape.along > 15.0 and (falling.axis - vec2(0.6, -0.8)).length() < 1e-9
  expect posed("", vec2(0.0, 90.0), vec2(300.0, 0.0), :air(:flight)).shape.along == 12.0
}

test "neither squash nor stretch pushes the ball into scenery" {
  expect 12.0 < landed("wall 15 0 15 50", 500.0).shape.across <= 15.0
  expect 12.0 < posed("", vec2(0.0, 14.0), vec2(0.0, -500.0), :air(:flight)).shape.along <= 14.0
}
