import vectors { vec2 }
import ./scene_file

fn frames_of(lines: Str) -> List<Frame> {
  work_out(scene_file.parse("floor -500 0 2000 0\n{lines}"), vec2(0.0, 134.625)).frames
}

test "the same spot marked three times gets three contact frames" {
  frames = frames_of("ball 0.25\nland 0\nland 0\nland 0")
  expect [12, 24, 30].map(at => frames[at].landing) == [some(0), some(1), some(2)]
}

test "a fall is spaced by the odd numbers" {
  frames = frames_of("land 60")
  for at in 0..12 {
    fallen = frames[at].motion.center.y - frames[at + 1].motion.center.y
    expect (fallen - F64(2 * at + 1) * 122.625 / 144.0).abs() < 1e-9
  }
}

test "a ball that bounces to the right spins clockwise" {
  frames = frames_of("land 60\nland 150")
  expect frames[12].turn == 0.0 and (frames[18].turn + 2.5).abs() < 1e-9
}
