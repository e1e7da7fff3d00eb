// The sheet of all drawings overlaid, with the keys numbered and the spacing charts below.
import markup
import ./chart
import ./lesson { Lesson }
import ./moves { keys_of, moves_in }
import ./numbering { FrameNumber, draw_landing_numbers, frame_numbers, landing_numbers }
import ./ring { ring_radius, ringed }
import ./scene { Scene }
import ./stage { Stage, key_class, page, xy }

const legend: Html = """
  <g transform="translate(720 76)">
  <g class="mark"><circle cy="-4" r="7"/></g><text x="12">landing</text>
  <g class="contact"><circle cx="85" cy="-4" r="7"/></g><text x="97">contact frame</text>
  <g class="key"><circle cx="210" cy="-4" r="7"/></g><text x="222">other key frame</text>
  <g class="inbetween"><circle cx="345" cy="-4" r="7"/></g><text x="357">in-between</text>
  </g>

  """

pub fn draw(scene: Scene, lesson: Lesson) -> Text {
  frames = lesson.frames
  stage = Stage(scene, frames)
  moves = moves_in(lesson)
  keys = Set.of(keys_of(moves))

  var body: Html = "{legend}{stage.path_of_action(lesson)}"
  for at in lesson.drawings() {
    if not keys.has(at) { body.add(stage.ball(frames[at], "inbetween")) }
  }

  // The dying hops pile up, so they're drawn faintly, and under the keys that come before them.
  last_landing =
    frames.find_last_where(frame => frame.landing is not none) else panic("a lesson has a landing")
  last_drawing = lesson.shown[frames.size - 1]
  for at in reverse keys.keys() {
    weight = if last_landing < at < last_drawing { " faint" } else { "" }
    body.add(stage.ball(frames[at], key_class(frames[at]) + weight))
  }

  landings = landing_numbers(stage, scene, lesson)
  numbers = frame_numbers(stage, frames, keys.keys(), landings)
  body.add(leaders(numbers))
  body.add(stage.scenery(scene))
  body.add(draw_landing_numbers(landings))
  for number in numbers {
    body.add(ringed(number.at + 1, number.spot, key_class(frames[number.at])))
  }

  // The charts move down to make room for the lowest number.
  var bottom = stage.bottom
  for number in numbers { bottom = max(bottom, number.spot.y + ring_radius) }
  body.add(chart.draw_all(scene, frames, moves, bottom))
  page(scene, lesson, bottom + chart.height(moves), body, scrolls: true)
}

// A thin line from each contact to its number. Its color is here and not in style.html, which the
// animation has too.
fn leaders(numbers: [FrameNumber]) -> Html {
  lines = numbers.filter_map(number => some("M{xy(try number.touch)}L{xy(number.spot)}"))
  "<path class='leaders' stroke='#e4572e' d='{lines.join("")}'/>\n"
}
