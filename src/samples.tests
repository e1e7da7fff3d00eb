// Scene files for the other tests to try.
import random
import vectors { vec2 }
import ./geometry { Segment, Vector }
import ./scene { Scene }
import ./scene_file

const scenes_folder: [(Str, [u8])] = embed "../scenes/"

pub fn sample_scenes() -> List<Text> { scenes_folder.map(((_, bytes)) => bytes.utf8_lossy()) }

// A ball of the default size has its underside 122.625 cm up here, so it takes just half a second,
// or 12 frames, to fall to a floor at 0.
pub const half_second_up: Vector = vec2(0.0, 134.625)

// The two lines of a closed room that's 300 cm high.
pub fn room(width: Int) -> Text {
  "floor 0,0 {width},0\nwall 0,0 0,300 {width},300 {width},0\n"
}

// The walls and ceiling that close some random scenes in. The floor runs from one end to the other.
const random_room_corners: List<Vector> = [
  vec2(0.0, 0.0),
  vec2(0.0, 500.0),
  vec2(600.0, 500.0),
  vec2(600.0, 0.0),
]

// The scene has that room, and the point is between its walls and under its ceiling.
pub fn is_in_random_room(scene: Scene, point: Vector) -> Bool {
  sides = List.filled_by(3, at => Segment {
    from: random_room_corners[at],
    to: random_room_corners[at + 1],
  })

  (low, high) = (random_room_corners[0], random_room_corners[2])
  sides.all(side => scene.surfaces.any(surface => surface.segment == side))
    and low.x < point.x < high.x
    and point.y < high.y
}

// Uneven ground with a few stray walls, in the open or in a room, and marks that wander across it.
pub fn random_scene(seed: Int) -> Text {
  var rng = random.new(seed)
  var text = "ball 0.{rng.below(96).zero_pad(2)}\nradius {2 + rng.below(20)}\n"
  text.add("fps {[8, 12, 24, 30][rng.below(4)]}\nfloor")
  roughness = [1, 20, 150][rng.below(3)]
  for x in 0..=600 by 100 { text.add(" {x} {rng.below(roughness)}") }
  for _ in 0..rng.below(4) {
    (x, y) = (rng.below(600), rng.below(120))
    text.add("\nwall {x} {y} {x + 40 * (rng.below(5) - 2)} {y + 1 + rng.below(70)}")
  }

  var x = 100 + rng.below(100)
  for _ in 0..1 + rng.below(4) {
    text.add("\nland {x}")
    x += rng.below(150) - 30
  }

  if rng.below(2) == 0 {
    text.add("\nwall")
    for corner in random_room_corners { text.add(" {corner.x} {corner.y}") }
    if x > 400 { text.add("\nland 600 {rng.below(200)}") }
  }

  text
}

// Steps, tables, ceilings and funnels, with marks on their very edges, a start anywhere, and frame
// rates at which the ball moves many times its own size between two frames.
pub fn awkward_scene(seed: Int) -> Text {
  var rng = random.new(seed)
  radius = [0.5, 2.0, 7.0, 12.0, 30.0][rng.below(5)]
  var text = "ball 0.{rng.below(90).zero_pad(2)}\nradius {radius}\n"
  text.add("fps {[1, 3, 12, 24, 24, 60][rng.below(6)]}\n")

  // The floor is drawn from right to left, with a step.
  (step_x, step_y) = (10 * rng.below(50), 20 * rng.below(4) - 30)
  text.add("floor 700 {step_y} {step_x} {step_y} {step_x} 0 -200 0\n")
  var spots: List<Text> = ["{step_x}", "{rng.below(400)}", "{rng.below(400)}"]
  for _ in 0..1 + rng.below(3) {
    (x, y, size) = (rng.below(400), 40 + rng.below(120), 20 + rng.below(100))
    tilt = [0, 0, 3, -40][rng.below(4)]
    text.add(match rng.below(4) {
      0 => "floor {x} {y} {x + size} {y + tilt}\n"
      1 => "wall {x} {y} {x + size} {y + tilt}\n"
      2 => "wall {x} {y} {x + tilt} {y - size}\n"
      else =>
        "wall {x} {y} {x + size / 3} {y - size}\nwall {x + size} {y} {x + size / 2} {y - size}\n"
    })

    spots.push("{x} {y}")
  }

  if rng.below(2) == 0 { text.add(high_start(edit rng)) }

  for _ in 0..1 + rng.below(3) { text.add("land {spots[rng.below(spots.size)]}\n") }

  // A first mark on a flat wall needs a start.
  _ = scene_file.parse(text) catch mistake {
    if mistake.problem == :side_unknown { text.add(high_start(edit rng)) }
  }

  text
}

fn high_start(edit rng: random.Rng) -> Text {
  "start {rng.below(600) - 100} {200 + rng.below(200)}\n"
}

// A ball that loses very little, in a place where it keeps bouncing: a shaft of about its own
// width, a V, a bowl or a room with a rough floor.
pub fn trap_scene(seed: Int) -> Text {
  var rng = random.new(seed)
  radius = [0.5, 5.0, 12.0, 40.0][rng.below(4)]
  var text = "ball 0.{[90, 97, 99, 99][rng.below(4)]}\nradius {radius}\n"
  text.add("fps {[12, 24, 240][rng.below(3)]}\n")
  kind = rng.below(4)
  if kind == 0 {
    half = radius * [0.9992, 0.9996, 1.0, 1.02][rng.below(4)]
    top = half + F64(rng.below(2) * rng.below(20))
    return "{text}floor -99 0 99 0\nwall {-half} 0 {-top} 200\nwall {half} 0 {top} 200\nland 0"
  }

  text.add("wall -200 0 -200 900 200 900 200 0\nfloor")
  depth = 20 + rng.below(400)
  for x in -200..=200 by 50 {
    y = match kind {
      1 => depth * x.abs() / 200
      2 => depth * x * x / 40_000
      else => rng.below(40)
    }

    text.add(" {x} {y}")
  }

  "{text}\nland {50 * rng.below(6) - 125}"
}

// A hill of two pieces that runs down to the left or the right, and ends in a drop, a kerb, a short
// level stretch or a dip. The ball may begin against a wall at the top, which can't hold it.
pub fn hill_scene(seed: Int) -> Text {
  var rng = random.new(seed)
  side = [1, -1][rng.below(2)]
  [upper, lower] =
    List.filled_by(2, _ => [0, 9, 10, 11, 20, 50, 80][rng.below(7)]) else panic("there are two")
  foot = ["", "{400 * side} 15", "{430 * side} 0", "{440 * side} 6"][rng.below(4)]
  (start, mark) = if rng.below(4) == 0 { (12, 12) } else { (40, 40 + rng.below(300)) }
  """
    ball 0.{rng.below(80).zero_pad(2)}
    floor 0 {upper + lower} {200 * side} {lower} {400 * side} 0 {foot}
    wall 0 0 0 400
    start {start * side} 300
    land {mark * side}
    """
}

// Several marks close together and in no order, in the middle of the page or at an edge.
pub fn crowded_scene(seed: Int) -> Text {
  var rng = random.new(seed)
  var text = "ball superball\nfps 12\nfloor 0 0 1100 0\n"
  left = [0, 500, 1040][rng.below(3)]
  for _ in 0..3 + rng.below(5) { text.add("land {left + rng.below(60)}\n") }
  text
}

// A row of marks with fences and low beams between them, some of which take planning to get past.
pub fn course_scene(seed: Int) -> Text {
  var rng = random.new(seed)
  var text = "ball 0.{60 + rng.below(35)}\nradius 8\nfps {[8, 12, 24][rng.below(3)]}\n"
  text.add("floor 0 0 1200 {[0, 0, -90][rng.below(3)]}\n")
  if rng.below(4) > 0 { text.add("start 20 {100 + rng.below(150)}\n") }

  var x = 100
  for _ in 0..2 + rng.below(6) {
    text.add("land {x}\n")
    (gap, top) = (60 + 2 * rng.below(40), 40 + rng.below(130))
    middle = x + gap / 2
    match rng.below(6) {
      0 | 1 => text.add("wall {middle} -90 {middle} {top}\n")
      2 => text.add("wall {middle} {top} {middle} {top + 30}\n")
      else => {}
    }

    x += gap
  }

  text
}

// One of the other kinds of scene, with some of its landings pinned about a second apart.
pub fn pinned_scene(seed: Int) -> Text {
  var rng = random.new(seed + 1_000_000)
  unpinned = match seed % 4 {
    0 => random_scene(seed)
    1 => awkward_scene(seed)
    else => course_scene(seed)
  }

  fps = scene_file.parse(unpinned).fps
  var text = "", frame = 1
  for line in unpinned.lines() {
    text.add(line)
    if line.starts_with("land") {
      frame += 2 + fps * (30 + rng.below(80)) / 100
      if rng.below(5) < 2 { text.add(" frame {frame}") }
    }

    text.add("\n")
  }

  text
}

// A step, a box, a room, a shelter or a fence, whose side has the first mark. That side may lean,
// the floor may end at it, and a few marks and pins may follow on either side. There's no start.
pub fn walled_scene(seed: Int) -> Text {
  var rng = random.new(seed)
  (way, tall) = ([1, -1][rng.below(2)], 80 + 10 * rng.below(25))
  lean = [0, 0, 0, 3, -3][rng.below(5)]
  (top, far) = ("{way * lean * tall / 10} {tall}", way * (150 + 50 * rng.below(12)))
  back = -way * [0, 300, 900][rng.below(3)]
  var text = "ball 0.{30 + rng.below(60)}\nradius {[4, 12, 12, 20][rng.below(4)]}\n"
  text.add("fps {[12, 24, 24, 30][rng.below(4)]}\n")
  kind = rng.below(5)
  text.add(match kind {
    0 => "floor {far} {tall} {top} 0 0 {back - way * 200} 0\n"
    1 => "floor {back} 0 {far} 0\nfloor 0 0 {top} {far} {tall} {far} 0\n"
    2 => "floor {back} 0 {far} 0\nwall 0 0 {top} {far} {tall} {far} 0\n"
    3 => "floor {back} 0 {far} 0\nfloor {top} {far} {tall}\nwall {top} 0 0\n"
    else => "floor {back} 0 {far} 0\nwall 0 0 {top}\n"
  })

  var frame = 1
  for index in 0..1 + rng.below(3) {
    height = 5 + rng.below(tall - 10)
    if index == 0 or rng.below(4) == 0 {
      text.add("land {F64(way * lean * height) / 10.0} {height}")
    } else {
      text.add("land {way * rng.below(150) * if back == 0 { 1 } else { [1, -1][rng.below(2)] }}")
      if kind > 0 { text.add(" 0") }  // It's under the roof, if there is one.
    }

    frame += 2 + rng.below(30)
    text.add(if rng.below(4) == 0 { " frame {frame}\n" } else { "\n" })
  }

  text
}

// A quarter pipe of several straight pieces, with a mark on the wall above it. The floor beyond may
// end in a second pipe.
pub fn ramp_scene(seed: Int) -> Text {
  var rng = random.new(seed)
  (size, pieces, length) = (F64(40 + rng.below(200)), 3 + rng.below(20), F64(rng.below(600)))
  curve = List.filled_by(pieces + 1, at => {
    angle = (90.0 * F64(at) / F64(pieces)).to_radians()
    (size * (1.0 - angle.cos()), size * (1.0 - angle.sin()))
  })

  var text = "ball 0.{rng.below(90).zero_pad(2)}\nfps {[4, 12, 24, 24, 60][rng.below(5)]}\n"
  text.add("start 13 {size + F64(60 + rng.below(300))}\nland 0 {size + 20.0}\nfloor 0 700")
  for (x, y) in curve { text.add(" {x} {y}") }
  far = 2.0 * size + length + 1.0
  if rng.below(2) == 0 { return "{text} {far} 0" }
  for (x, y) in reverse curve { text.add(" {far - x} {y}") }
  "{text} {far} 700"
}
