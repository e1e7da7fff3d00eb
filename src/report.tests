import vectors { vec2 }
import ./scene_file

test "each control character in a title is one space, and every other is left alone" {
  var title = "", printed = ""
  for code in 0..=0x10FFFF {
    char = Char.of(u32(code)) else continue
    title.push_char(char)
    printed.push_char(if code < 32 or 127 <= code < 160 { ' ' } else { char })
  }

  scene = Scene { ..scene_file.parse("floor 0 0 99 0\nland 50"), title }
  expect summary(scene, lesson.work_out(scene, vec2(50.0, 40.0))).starts_with("{printed}: ")
}

test "a refusal doesn't offer a frame that can't be pinned" {
  scene = scene_file.parse("floor 0 0 99 0\nland 50 frame 9")
  (frame, why) = each(
    (1_000_000, "the nearest frame that works is 1000000"),
    (1_000_001, "the ball can't get there until frame 1000001, which is too late to pin"),
  )

  expect out_of_reach(scene, OutOfReach { landing: 0, reason: :wrong_frame(frame) })
    == "landing 1 is out of reach on frame 9: {why}"
}
