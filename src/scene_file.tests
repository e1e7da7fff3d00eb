import random

const every_word = """
  # A comment, and then a blank line.

  title Lesson #1
  ball tennis   # a comment
  radius 8.5
  fps 12
  start -20 150
  land 50
  land 299 60 frame 30
  floor 0,40 100,40 100,0 300,0
  wall 300 0 300 200
  """

test "reads every kind of line" {
  scene = parse(every_word)
  expect scene.title == "Lesson #1"
  expect (scene.ball.liveliness, scene.ball.radius, scene.fps) == (0.55, 8.5, 12)
  expect scene.start == vec2(-20.0, 150.0)
  expect scene.surfaces.map(surface => surface.line) == [10, 10, 10, 11]
  expect scene.landings.map(landing => landing.point) == [vec2(50.0, 40.0), vec2(300.0, 60.0)]
  expect scene.landings.map(landing => landing.pin) == [none, some(30)]
}

test "a scene is on ones, unless a line anywhere in it says twos" {
  (line, pace) = each(("", Pace.ones), ("on ones", Pace.ones), ("on\ttwos  # less work", Pace.twos))
  expect parse(each("{line}\n{every_word}", "{every_word}\n{line}")).pace == pace
}

test "a second `on` line is a mistake, even if it agrees with the first" {
  expect mistake_in("on {each("ones", "twos")}\nfloor 0 0 9 0\non {each("ones", "twos")}\nland 4")
    == Mistake { problem: :repeated, line: 3 }
}

test "a mark with no height goes on the highest floor" {
  scene = parse("floor 0 0 100 0\nfloor 40 50 60 50\nwall 0 90 100 90\nland 50\nland 50 0")
  expect scene.landings.map(landing => landing.point.y) == [50.0, 0.0]
}

test "a mark on the edge of a step is on its tread" {
  landing = parse("floor 0 0 0 40 100 40\nland 0 40").landings[0]
  expect landing.normal(vec2(-50.0, 100.0)) == vec2(0.0, 1.0)
}

test "a mark on a floor's corner is on its flatter side, however the floor is drawn" {
  var rng = random.new(each(0..300))
  side = [1.0, -1.0][rng.below(2)]

  // In tenths, which floats don't hold exactly.
  [x, y, run, rise] =
    List.filled_by(4, _ => F64(rng.below(2000)) / 10.0) else panic("there are four")
  top = "{(x - side * (30.0 + run)).to_fixed(1)} {(y - rise / 20.0).to_fixed(1)}"
  foot = "{x + side * [0.0, 3.0, 40.0][rng.below(3)]} {y - 50.0}"
  for outline in ["{top} {x} {y} {foot}", "{foot} {x} {y} {top}"] {
    for mark in ["{x}", "{x} {y}", "{x + side} {y + 2.0}"] {
      landing = parse("floor {outline}\nland {mark}").landings[0]
      expect (landing.point - vec2(x, y)).length() < 1e-9
      segment = landing.surface.segment
      expect min(segment.from.y, segment.to.y) > y - 49.0
    }
  }
}

test "reads a file from a Windows editor" {
  expect parse("\u{FEFF}floor 0 0 9 0\r\nland 4\r\n").landings.size == 1
}

test "names each mistake and its line" {
  (line, problem) = each(
    ("flor 0 0 9 0", Problem.unknown_word),
    ("fps 30", Problem.repeated),
    ("land x", Problem.bad_coordinate),
    ("land 1e9", Problem.bad_coordinate),
    ("land nan", Problem.bad_coordinate),
    ("wall 0 0", Problem.bad_outline),
    ("wall 0 0 5 5 9", Problem.bad_outline),
    ("wall 1 1 1 1", Problem.no_length),
    ("land", Problem.bad_mark),
    ("land frame 9", Problem.bad_mark),
    ("land 50 frame9", Problem.bad_coordinate),
    ("land 50 frame", Problem.bad_pin),
    ("land 50 frame 9.5", Problem.bad_pin),
    ("land 50 frame 1,000", Problem.bad_pin),
    ("land 50 frame 9 frame 9", Problem.bad_pin),
    ("land 50 frame 1000001", Problem.bad_pin),
    ("land 50 frame 99999999999999999999", Problem.bad_pin),
    ("land 50 frame 2", Problem.early_pin),
    ("land 50 frame -9", Problem.early_pin),
    ("start 5", Problem.bad_start),
    ("ball 1", Problem.bad_ball),
    ("radius 0", Problem.bad_radius),
    ("on", Problem.bad_pace),
    ("on threes", Problem.bad_pace),
    ("on 2", Problem.bad_pace),
    ("on twos twos", Problem.bad_pace),
    ("land 101", Problem.mark_in_air),
    ("land 50 13", Problem.mark_in_air),
    ("start 50 5", Problem.start_in_scenery),
  )

  expect mistake_in("fps 24\nfloor 0 0 100 0\n{line}\nland 50") == Mistake { problem, line: 3 }
}

test "a pin leaves two frames for each arc since the pin before it, or since frame 1" {
  (marks, earliest) = each(
    ("", 3),
    ("land 1\nland 2\n", 7),
    ("land 1 frame 13\n", 15),
    ("land 1\nland 2,0 frame 13\nland 3\n", 17),
    ("land 1 frame 999998\n", 1_000_000),
  )

  scene = "floor 0 0 100 0\n{marks}land 4 frame"
  expect mistake_in("{scene} {earliest}  # on the beat") is none
  expect mistake_in("{scene} {earliest - 1}")
    == Mistake { problem: :early_pin, line: scene.lines().size }
}

expect mistake_in("fps 23.976") == Mistake { problem: :bad_fps, line: 1 }
expect mistake_in("") == Mistake { problem: :no_landings, line: none }

fn mistake_in(text: Str) -> Mistake? {
  _ = parse(text) catch mistake { return mistake }
  none
}

test "just a first mark, on a wall that's flatter than 45 degrees, needs a start" {
  var rng = random.new(each(0..300))

  // In tenths, which floats don't hold exactly.
  (x, y, run) = (rng.below(9000), rng.below(9000), 2 + rng.below(2000))
  rise = [0, rng.below(run), run - 1, run, run + 1, 9 * run][rng.below(6)]
  from = vec2(F64(x), F64(y)) / 10.0
  to = vec2(F64(x + run * [1, -1][rng.below(2)]), F64(y + rise * [1, -1][rng.below(2)])) / 10.0
  spot = from.mix(to, [0.0, 0.4, 1.0][rng.below(3)]) + vec2(0.0, F64(rng.below(3) - 1))
  (piece, mark) = ("{from.x} {from.y} {to.x} {to.y}", "land {spot.x} {spot.y}")
  elsewhere = "floor -900 0 -800 0\nland -850"

  blamed = if rise < run { some(2) } else { none }
  expect mistake_in("wall {piece}\n{mark}")?.line == blamed
  expect mistake_in("wall {piece}\n{mark}\n{elsewhere}")?.line == blamed
  expect mistake_in("wall {piece}\n{mark}\nstart -850 50") is none
  expect mistake_in("wall {piece}\n{elsewhere}\n{mark}") is none
  expect mistake_in("floor {piece}\n{mark}") is none
}
