import random
import vectors { vec2 }
import ./route
import ./scene_file

test "each control character in a title is one space, and every other is left alone" {
  var title = "", printed = ""
  for code in 0..=0x10FFFF {
    char = Char.of(u32(code)) else continue
    title.push_char(char)
    printed.push_char(if code < 32 or 127 <= code < 160 { ' ' } else { char })
  }

  scene = Scene { ..scene_file.parse("floor 0 0 99 0\nland 50"), title }
  expect summary(scene, lesson.work_out(scene, vec2(50.0, 40.0))).starts_with("{printed}: ")
}

test "a refusal doesn't offer a frame that can't be pinned" {
  scene = scene_file.parse("floor 0 0 99 0\nland 50 frame 9")
  (frame, why) = each(
    (1_000_000, "the nearest frame that works is 1000000"),
    (1_000_001, "the ball can't get there until frame 1000001, which is too late to pin"),
  )

  miss = OutOfReach { landing: 0, reason: :wrong_frame(frame) }
  expect out_of_reach(scene, vec2(50.0, 40.0), miss)
    == "landing 1 is out of reach on frame 9: {why}"
}

// The last mark is on a lid, which may be a wall or a floor, at any slope and height. The ball
// comes to it from the start or from a mark on the ground, and there may be scenery or a pin in its
// way.
test "a refusal suggests `floor` just when scenery keeps the ball from a flat wall's underside" {
  var hints = 0, others = 0
  for seed in 0..2000 {
    var rng = random.new(seed)
    (kind, way) = (["wall", "wall", "floor"][rng.below(3)], [1, -1][rng.below(2)])
    (y, rise) = (15 + rng.below(200), [0, 0, 10, -49, 50, -50, 51, 90][rng.below(8)])
    (start, has_bounce) = (vec2(20.0, F64(20 + rng.below(300))), rng.below(2) == 0)
    scene = scene_file.parse("""
      floor -99 0 800 0
      {kind} {250 - way * 50} {y - way * rise} {250 + way * 50} {y + way * rise}
      wall 190 0 190 {[1, y, 900][rng.below(3)]}
      {if has_bounce { "land 100" } else { "" }}
      land 250 {y} {if rng.below(4) == 0 { "frame {5 + rng.below(60)}" } else { "" }}
      start {start.x} {start.y}
      """)

    _ = route.solve(scene, start) catch miss {
      from = if has_bounce { vec2(100.0, 12.0) } else { start }
      below = F64(y) + (from.x - 250.0) * F64(rise) / 50.0 - from.y
      if below.abs() < 1e-6 { continue }  // Either side will do.

      message = out_of_reach(scene, start, miss)
      needs_hint = miss.landing == scene.landings.size - 1
        and kind == "wall"
        and rise.abs() < 50
        and below > 0.0
        and (message.contains("in the way") or message.contains("no room"))
      expect message.ends_with("; to land on top of this wall, draw it with `floor`") == needs_hint
      if needs_hint { hints += 1 } else { others += 1 }
      continue
    }
  }

  expect hints > 100 and others > 100
}
