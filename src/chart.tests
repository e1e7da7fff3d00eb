import ./lesson
import ./moves { moves_in }
import ./scene_file

fn worked_out(marks: Str) -> (Scene, List<Frame>) {
  scene = scene_file.parse("floor -99 0 900 0\nball 0.25\n{marks}")
  frames = lesson.work_out(scene, vec2(0.0, 134.625)).frames
  (scene, frames)
}

test "a fall's ticks go by the squares, and a bounce's bunch evenly around its top" {
  (scene, frames) = worked_out("land 60\nland 120")
  moves = moves_in(frames)
  (fall, bounce) = (shares(travel(frames, moves[0])), shares(travel(frames, moves[1])))
  for at in 0..=12 {
    expect (fall[at] - F64(at * at) / 144.0).abs() < 1e-9
    expect (bounce[at] - 0.5 - F64((at - 6) * (at - 6).abs()) / 72.0).abs() < 1e-9
  }

  expect caption(scene, frames, moves[0]) == "Down 123 cm to landing 1 · 12 frames"
  expect caption(scene, frames, moves[1]) == "Up 31 cm, down 31 cm to landing 2 · 12 frames"
}

test "only the caption of a pinned arc says so" {
  (scene, frames) = worked_out("land 60\nland 120 frame 25")
  captions = moves_in(frames).map(move => caption(scene, frames, move))
  expect captions.filter(text => text.contains("pinned"))
    == ["Up 31 cm, down 31 cm to landing 2 · 12 frames · pinned"]
}

test "every frame has a tick, and a key between two moves has one on each" {
  (scene, frames) = worked_out("land 60\nland 120")
  moves = moves_in(frames)
  expect draw_all(scene, frames, moves, 0.0).text().count("v10") == frames.size + moves.size - 1
}

test "a ball that's dropped straight down ends on a hold" {
  (scene, frames) = worked_out("land 0")
  charts = draw_all(scene, frames, moves_in(frames), 0.0)
  expect charts.text().contains("Hold · ") and not charts.text().lower_ascii().contains("nan")
}
