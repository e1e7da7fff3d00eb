// The sheet of all poses overlaid, with the key drawings numbered and the spacing charts below.
import markup
import vectors { vec2 }
import ./chart
import ./geometry { Vector }
import ./lesson { Frame, Lesson }
import ./moves { keys_of, moves_in }
import ./scene { Scene }
import ./stage { Stage, flipped, key_class, page, ringed }

const legend: Html = """
  <g transform="translate(720 76)">
  <g class="mark"><circle cy="-4" r="7"/></g><text x="12">landing</text>
  <g class="contact"><circle cx="85" cy="-4" r="7"/></g><text x="97">contact frame</text>
  <g class="key"><circle cx="210" cy="-4" r="7"/></g><text x="222">other key frame</text>
  <g class="inbetween"><circle cx="345" cy="-4" r="7"/></g><text x="357">in-between</text>
  </g>

  """

pub fn draw(scene: Scene, lesson: Lesson) -> Text {
  frames = lesson.frames
  stage = Stage(scene, frames)
  moves = moves_in(frames)
  keys = Set.of(keys_of(moves))

  var body: Html = "{legend}{stage.path_of_action(frames)}"
  for at, frame in frames {
    if not keys.has(at) { body.add(stage.ball(frame, "inbetween")) }
  }

  // The dying hops pile up, so they're drawn faintly, and under the keys that come before them.
  last_landing =
    frames.find_last_where(frame => frame.landing is not none) else panic("a lesson has a landing")
  for at in reverse keys.keys() {
    weight = if last_landing < at < frames.size - 1 { " faint" } else { "" }
    body.add(stage.ball(frames[at], key_class(frames[at]) + weight))
  }

  body.add(stage.scenery(scene, lesson))
  tags = stage.landing_tags(scene, lesson).filter_map(tag => tag)
  body.add(frame_numbers(stage, frames, keys.keys(), tags))
  body.add(chart.draw_all(scene, frames, moves, stage.bottom))
  page(scene, lesson, stage.bottom + chart.height(moves), body, scrolls: true)
}

// Where the last small hops crowd together, a number that would cover another is left out.
// `taken` has the places of the landings' numbers.
fn frame_numbers(stage: Stage, frames: [Frame], keys: [Int], take taken: List<Vector>) -> Html {
  var numbers = List<Html>()
  for at in keys {
    frame = frames[at]
    away = if frame.motion.touch is :impact(normal) { normal } else { vec2(0.0, 1.0) }
    spot = stage.place(frame.pose.center + away * frame.pose.shape.radius) + flipped(away) * 15.0
    if taken.any(other => (other - spot).length() < 23.0) { continue }
    taken.push(spot)
    numbers.push(ringed(at + 1, spot, key_class(frame)))
  }

  Html.join(numbers)
}
