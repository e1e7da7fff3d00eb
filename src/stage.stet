// What the animation and the sheet have in common: the page, the scenery and the ball.
import markup
import vectors { vec2 }
import ./geometry { Vector }
import ./lesson { Frame, Lesson }
import ./report
import ./scene { Scene, Surface }

pub const page_width = 1200.0
pub const margin = 50.0
pub const heading_height = 120.0
const tallest_stage = 640.0

const style: Html = embed "style.html"

// Fits the scene on the page. `origin` is where the scene's (0, 0) goes, `scale` is in pixels a
// centimeter, and the page is free below `bottom`.
pub type Stage { origin: Vector, pub readonly scale: F64, pub readonly bottom: F64 }

pub fn Stage.new(scene: Scene, frames: [Frame]) -> Stage {
  var bounds = scene.bounds()
  for frame in frames {
    bounds.include(frame.pose.center, max(frame.pose.shape.along, frame.pose.shape.across))
  }

  size = bounds.size()
  scale = min((page_width - 2.0 * margin) / size.x, tallest_stage / size.y)
  middle = bounds.low.x + size.x / 2.0
  Stage {
    origin: vec2(page_width / 2.0 - middle * scale, heading_height + bounds.high.y * scale),
    scale,
    bottom: heading_height + size.y * scale + margin,
  }
}

pub fn Stage.place(self, point: Vector) -> Vector { @origin + flipped(point) * @scale }

// On the page, y points down.
pub fn flipped(direction: Vector) -> Vector { vec2(direction.x, -direction.y) }

pub fn px(length: F64) -> Text { length.to_fixed(1) }
pub fn xy(point: Vector) -> Text { "{px(point.x)} {px(point.y)}" }

// A page shrinks to fit its window, unless it scrolls.
pub fn page(scene: Scene, lesson: Lesson, height: F64, body: Html, scrolls: Bool = false) -> Text {
  size: (Text, Text) = if scrolls { (px(page_width), px(height)) } else { ("100%", "100%") }
  share = (scene.ball.liveliness * 100.0).to_fixed(0)
  document: Html = """
    <svg xmlns="http://www.w3.org/2000/svg" width="{size.0}" height="{size.1}"
     viewBox="0 0 {px(page_width)} {px(height)}">
    <title>{scene.title}</title>
    {style}<rect class="paper" width="100%" height="100%"/>
    <text class="title" x="{px(margin)}" y="52">{scene.title}</text>
    <text x="{px(margin)}" y="76">{report.timing(scene, lesson)} · liveliness {share}%</text>
    {body}</svg>

    """
  document.xml()
}

// The floors and walls.
pub fn Stage.scenery(self, scene: Scene) -> Html {
  Html.join(scene.surfaces.map(surface => @surface(surface)))
}

// A floor is hatched underneath, as it would be in pencil.
fn Stage.surface(self, surface: Surface) -> Html {
  (from, to) = (@place(surface.segment.from), @place(surface.segment.to))
  var hatching = "", distance = 7.0
  while surface.is_ground() and distance < (to - from).length() {
    down = flipped(surface.segment.normal_toward(vec2(0.0, -1.0)))
    stroke = (down + down.perpendicular()) * 7.0
    hatching.add("M{xy(from + (to - from).normalize_or_zero() * distance)}l{xy(stroke)}")
    distance += 9.0
  }

  "<path class='hatch' d='{hatching}'/><path class='scenery' d='M{xy(from)} L{xy(to)}'/>\n"
}

// A thin line through the ball's centers, with a dot for each drawing. The line goes through every
// frame, since one between the drawings could cut a corner of the scenery.
pub fn Stage.path_of_action(self, lesson: Lesson) -> Html {
  points = lesson.frames.map(frame => xy(@place(frame.pose.center)))
  dots = lesson.drawings().map(at => points[at][..])
  "<path class='action' d='M{points.join("L")}'/><path class='dots' d='M{dots.join("h0M")}h0'/>\n"
}

pub fn key_class(frame: Frame) -> Text {
  if frame.motion.touch is :impact(_) { "contact" } else { "key" }
}

// The ball has a band around it, which shows how it spins.
pub fn Stage.ball(self, frame: Frame, class: Str) -> Html {
  pose = frame.pose
  tilt = pose.axis.y.atan2(pose.axis.x).to_degrees()
  along = (pose.shape.along * @scale).to_fixed(4)
  across = (pose.shape.across * @scale).to_fixed(4)
  band_tilt = (tilt - frame.turn.to_degrees()).to_fixed(1)
  """
    <g class="{class}" transform="translate({xy(@place(pose.center))}) rotate({(-tilt).to_fixed(1)})">
    <ellipse rx="{along}" ry="{across}"/>
    <path transform="scale({along} {across}) rotate({band_tilt})" d="M-.94-.2H.94Q.98 0 .94 .2H-.94Q-.98 0-.94-.2"/>
    </g>

    """
}
