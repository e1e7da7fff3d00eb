import ./samples { awkward_scene, half_second_up, trap_scene }
import ./scene_file

fn followed(lines: Str, center: Vector, velocity: Vector) -> Coast {
  Coast.follow(scene_file.parse("floor -300 0 300 0\nland 0 0\n{lines}"), center, velocity, 0.1)
}

fn rolled(lines: Str, speed: F64) -> Coast { followed(lines, vec2(0.0, 12.0), vec2(speed, 0.0)) }

test "a dropped ball hits the floor when it should" {
  coast = followed("", half_second_up, vec2(0.0, 0.0))
  expect (coast.seconds() - 0.5).abs() < 0.0011
  expect coast.ending is :hits(impact) and 489.0 < impact.speed() < 490.501

  frames = coast.frames(12)
  expect frames.size == 12 and frames[11].center == vec2(0.0, 12.0)
  expect (frames[5].center.y - 103.97).abs() < 0.2
}

test "friction stops a roll" {
  coast = rolled("", 98.1)
  expect coast.ending is :rests and coast.has_roll()
  expect (coast.end().center - vec2(49.05, 12.0)).length() < 0.1
}

test "a ball rolls off the end of a floor" { expect rolled("", 400.0).ending is :falls_out }

test "however fast it goes, a ball stops at a wall" {
  coast = rolled("wall 100 0 100 50", each(200.0, 50_000.0))
  expect coast.ending is :hits(impact) and impact.normal == vec2(-1.0, 0.0)
  expect (coast.end().center - vec2(88.0, 12.0)).length() < 1e-6
}

test "a ball rolls back down a slope" {
  coast = rolled("floor 20 0 300 50", 120.0)
  expect coast.ending is :rests and coast.end().center.x < 20.0
}

test "a ball that turns back on a slope just too steep to hold it isn't at rest" {
  scene = scene_file.parse("floor -300 0 0 0 300 15\nland 0")
  coast = Coast.follow(scene, vec2(0.0, 12.1), vec2(F64(each(40..60)), 0.0), 0.04)
  expect coast.ending is :rests and coast.end().center.x < 0.0
}

test "a ball that wedges itself in a narrowing gap stays there" {
  coast = rolled("wall 0 26 200 22", 250.0)
  expect coast.ending is :rests and (coast.end().center.x - 100.0).abs() < 1.0
}

test "looking only at the scenery nearby changes no step" {
  seed = each(0..100)
  for text in [awkward_scene(seed), trap_scene(seed)] {
    scene = scene_file.parse(text)
    center = scene.landings[0].point + vec2(0.0, 300.0)
    velocity = vec2(F64(seed % 7 - 3) * 40.0, -F64(seed % 5) * 900.0)
    samples = Coast.follow(scene, center, velocity, 0.04).samples
    for at in 1..samples.size {
      from = samples[at - 1].motion
      seconds = safe_step(scene.ball, scene.surfaces, from)
      expect samples[at].motion == step(scene, scene.surfaces, from, seconds, 0.04)
    }
  }
}
