import ./lesson
import ./moves { moves_in }
import ./samples { half_second_up }
import ./scene_file
import ./svg { read_svg }

fn worked_out(marks: Str) -> (Scene, List<Frame>, List<Move>) {
  scene = scene_file.parse("floor -99 0 900 0\nball 0.25\n{marks}")
  worked = lesson.work_out(scene, half_second_up)
  (scene, worked.frames, moves_in(worked))
}

test "a fall's ticks go by the squares, and a bounce's bunch evenly around its top" {
  (scene, frames, moves) = worked_out("land 60\nland 120")
  (fall, bounce) = (shares(travel(frames, moves[0])), shares(travel(frames, moves[1])))
  for at in 0..=12 {
    expect (fall[at] - F64(at * at) / 144.0).abs() < 1e-9
    expect (bounce[at] - 0.5 - F64((at - 6) * (at - 6).abs()) / 72.0).abs() < 1e-9
  }

  expect caption(scene, frames, moves[0]) == "Down 123 cm to landing 1 · 12 frames"
  expect caption(scene, frames, moves[1]) == "Up 31 cm, down 31 cm to landing 2 · 12 frames"
}

test "only the caption of a pinned arc says so" {
  (scene, frames, moves) = worked_out("land 60\nland 120 frame 25")
  captions = moves.map(move => caption(scene, frames, move))
  expect captions.filter(text => text.contains("pinned"))
    == ["Up 31 cm, down 31 cm to landing 2 · 12 frames · pinned"]
}

test "every frame has a tick, and a key between two moves has one on each" {
  (scene, frames, moves) = worked_out("land 60\nland 120")
  expect draw_all(scene, frames, moves, 0.0).text().count("v10") == frames.size + moves.size - 1
}

test "on twos, the captions are the same as on ones" {
  marks = each("land 0", "land 60\nland 120 frame 26", "land 850", "fps 2\nland 60")
  [ones, twos] = ["ones", "twos"].map(pace => {
    (scene, frames, moves) = worked_out("on {pace}\n{marks}")
    moves.map(move => caption(scene, frames, move))
  }) else panic("there are two")

  expect twos == ones
}

test "a ball that's dropped straight down ends on a hold" {
  (scene, frames, moves) = worked_out("land 0")
  charts = draw_all(scene, frames, moves, 0.0)
  expect charts.text().contains("Hold · ") and not charts.text().lower_ascii().contains("nan")
}

// The left and right ends of each number on a chart. A digit is 5.56 pixels wide.
fn number_extents(chart: Html) -> List<(F64, F64)> {
  root = read_svg(chart.text())
  rings = root.with_class("ring").map(ring => {
    (x, half) = (ring.placement.origin.x, max(11.0, 2.78 * F64(ring.only("text").text.size)))
    (x - half, x + half)
  })

  rings + root.with_class("tick").map(tick => {
    (x, half) = (tick.number("x"), 2.78 * F64(tick.text.size))
    (x - half, x + half)
  })
}

test "no number on a chart covers another, however lopsided its arc or long its numbers" {
  (scene, frames, moves) =
    worked_out("land {each(60, 280, 300, 320, 360, 600)}\non {each("ones", "twos")}")
  move = moves[0]
  earlier = each(0, 1000, 10_000)
  padded = List.filled(earlier, frames[0]) + frames
  later = Move {
    ..move,
    first: earlier,
    last: earlier + move.last,
    top: move.top.map(top => earlier + top),
    drawings: move.drawings.map(at => earlier + at),
    top_drawing: move.top_drawing.map(top => earlier + top),
  }

  extents = number_extents(draw(scene, padded, later, vec2(0.0, 0.0))).sorted()
  for at in 1..extents.size { expect extents[at - 1].1 <= extents[at].0 }
}
