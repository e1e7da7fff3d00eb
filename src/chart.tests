import ./lesson
import ./moves { moves_in }
import ./scene_file

fn frames_of(marks: Str) -> List<Frame> {
  scene = scene_file.parse("floor -99 0 900 0\nball 0.25\n{marks}")
  lesson.work_out(scene, vec2(0.0, 134.625)).frames
}

test "a fall's ticks go by the squares, and a bounce's bunch evenly around its top" {
  frames = frames_of("land 60\nland 120")
  moves = moves_in(frames)
  (fall, bounce) = (shares(travel(frames, moves[0])), shares(travel(frames, moves[1])))
  for at in 0..=12 {
    expect (fall[at] - F64(at * at) / 144.0).abs() < 1e-9
    expect (bounce[at] - 0.5 - F64((at - 6) * (at - 6).abs()) / 72.0).abs() < 1e-9
  }

  expect caption(frames, moves[0]) == "Down 123 cm to landing 1 · 12 frames"
  expect caption(frames, moves[1]) == "Up 31 cm, down 31 cm to landing 2 · 12 frames"
}

test "every frame has a tick, and a key between two moves has one on each" {
  frames = frames_of("land 60\nland 120")
  moves = moves_in(frames)
  expect draw_all(frames, moves, 0.0).text().count("v10") == frames.size + moves.size - 1
}

test "a ball that's dropped straight down ends on a hold" {
  frames = frames_of("land 0")
  charts = draw_all(frames, moves_in(frames), 0.0)
  expect charts.text().contains("Hold · ") and not charts.text().lower_ascii().contains("nan")
}
