// The animated SVG. It's a flip book: each frame is drawn once and shown in its turn, so that the
// viewer never blends two poses into one that the lesson doesn't have. A drawing that's held is on
// two of its pages.
import markup
import ./lesson { Lesson }
import ./numbering { draw_landing_numbers, landing_numbers }
import ./scene { Scene }
import ./stage { Stage, margin, page, page_width, px }

pub fn draw(scene: Scene, lesson: Lesson) -> Text {
  stage = Stage(scene, lesson.frames)
  var body: Html = "<g class='guide'>{stage.path_of_action(lesson)}</g>"
  body.add(stage.scenery(scene))
  body.add(draw_landing_numbers(landing_numbers(stage, scene, lesson)))
  for at, drawing in lesson.shown {
    body.add("""
      <g display="none">{turn_to_show(at, lesson.frames.size, scene.fps)}
      <text class="counter" x="{px(page_width - margin)}" y="52">frame {at + 1}</text>
      {stage.ball(lesson.frames[drawing], "ball")}</g>

      """)
  }

  page(scene, lesson, stage.bottom, body)
}

// Html templates take no values in these attributes. Only numbers go in, so nothing needs escaping.
fn turn_to_show(at: Int, count: Int, fps: Int) -> Html {
  markup.any_html(
    "<animate attributeName=\"display\" values=\"none;inline;none\" calcMode=\"discrete\""
      + " keyTimes=\"0;{ratio(at, count)};{ratio(at + 1, count)}\""
      + " dur=\"{ratio(count, fps)}s\" repeatCount=\"indefinite\"/>"
  )
}

fn ratio(part: Int, whole: Int) -> Text { (F64(part) / F64(whole)).to_fixed(8) }
