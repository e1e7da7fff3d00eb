// What the animation and the sheet have in common: the page, the scenery and the ball.
import markup
import vectors { vec2 }
import ./geometry { Vector }
import ./lesson { Frame, Lesson }
import ./report
import ./scene { Scene, Surface }

pub const page_width = 1200.0
pub const margin = 50.0
const heading_height = 120.0
const tallest_stage = 640.0
pub const ring_radius = 11.0

// How far behind its mark a landing's number is, in pixels.
pub const tag_depth = 24.0

const style: Html = embed "style.html"

// Fits the scene on the page. `origin` is where the scene's (0, 0) goes, `scale` is in pixels a
// centimeter, and the page is free below `bottom`.
pub type Stage { origin: Vector, pub readonly scale: F64, pub readonly bottom: F64 }

pub fn Stage.new(scene: Scene, frames: [Frame]) -> Stage {
  var bounds = scene.bounds()
  for frame in frames {
    bounds.include(frame.pose.center, max(frame.pose.shape.along, frame.pose.shape.across))
  }

  size = bounds.size()
  scale = min((page_width - 2.0 * margin) / size.x, tallest_stage / size.y)
  middle = bounds.low.x + size.x / 2.0
  Stage {
    origin: vec2(page_width / 2.0 - middle * scale, heading_height + bounds.high.y * scale),
    scale,
    bottom: heading_height + size.y * scale + margin,
  }
}

pub fn Stage.place(self, point: Vector) -> Vector { @origin + flipped(point) * @scale }

// On the page, y points down.
pub fn flipped(direction: Vector) -> Vector { vec2(direction.x, -direction.y) }

pub fn px(length: F64) -> Text { length.to_fixed(1) }
pub fn xy(point: Vector) -> Text { "{px(point.x)} {px(point.y)}" }

// A page shrinks to fit its window, unless it scrolls.
pub fn page(scene: Scene, lesson: Lesson, height: F64, body: Html, scrolls: Bool = false) -> Text {
  size: (Text, Text) = if scrolls { (px(page_width), px(height)) } else { ("100%", "100%") }
  share = (scene.ball.liveliness * 100.0).to_fixed(0)
  document: Html = """
    <svg xmlns="http://www.w3.org/2000/svg" width="{size.0}" height="{size.1}"
     viewBox="0 0 {px(page_width)} {px(height)}">
    <title>{scene.title}</title>
    {style}<rect class="paper" width="100%" height="100%"/>
    <text class="title" x="{px(margin)}" y="52">{scene.title}</text>
    <text x="{px(margin)}" y="76">{report.timing(scene, lesson)} · liveliness {share}%</text>
    {body}</svg>

    """
  document.xml()
}

// A number in a ring, centered on a point of the page.
pub fn ringed(number: Int, center: Vector, class: Str) -> Html {
  """
    <g class="ring {class}" transform="translate({xy(center)})"><circle r="{ring_radius}"/><text y="4">{number}</text></g>

    """
}

// Half of the width of a frame's number, in pixels.
pub fn number_half_width(number: Int) -> F64 { 2.8 * F64("{number}".size) }

// Half of the room that it needs in a ring. A number of five digits is wider than the ring itself.
pub fn ring_half_width(number: Int) -> F64 { max(ring_radius, number_half_width(number)) + 0.5 }

// The floors and walls, with each landing's pin and number.
pub fn Stage.scenery(self, scene: Scene, lesson: Lesson) -> Html {
  var parts = scene.surfaces.map(surface => @surface(surface)), numbers = List<Html>()
  for index, tag in @landing_tags(scene, lesson) {
    spot = @place(scene.landings[index].point)
    head = tag else (spot - flipped(lesson.hops[index].normal) * ring_radius)
    parts.push("<path class='pin' d='M{xy(spot)} L{xy(head)}'/>")
    if tag is not none { numbers.push(ringed(index + 1, head, "mark")) }
  }

  Html.join(parts + numbers)
}

// Where each landing's number goes, which is behind its mark. If that's taken, it moves along the
// surface, one way and then the other. It's none if there's no room on the page.
pub fn Stage.landing_tags(self, scene: Scene, lesson: Lesson) -> List<Vector?> {
  var tags = List<Vector?>(), taken = List<Vector>()
  for index, landing in scene.landings {
    behind = -flipped(lesson.hops[index].normal)
    home = @place(landing.point) + behind * tag_depth
    aside = behind.perpendicular() * (2.0 * ring_radius + 1.0)
    tag = @free_spot(home, -aside, taken) else @free_spot(home, aside, taken)
    if tag is some(spot) { taken.push(spot) }
    tags.push(tag)
  }

  tags
}

// The first place for a ring, stepping from `from` as far as the edge of the stage.
fn Stage.free_spot(self, from: Vector, step: Vector, taken: [Vector]) -> Vector? {
  var spot = from
  while has_room_for_ring(spot) and spot.y <= @bottom - ring_radius {
    if taken.all(other => (other - spot).length() >= 2.0 * ring_radius) { return spot }
    spot = spot + step
  }

  none
}

// A ring there is within the sides of the page, and below its heading.
pub fn has_room_for_ring(spot: Vector) -> Bool {
  ring_radius <= spot.x <= page_width - ring_radius and spot.y >= heading_height - margin / 2.0
}

// A floor is hatched underneath, as it would be in pencil.
fn Stage.surface(self, surface: Surface) -> Html {
  (from, to) = (@place(surface.segment.from), @place(surface.segment.to))
  var hatching = "", distance = 7.0
  while surface.is_ground() and distance < (to - from).length() {
    down = flipped(surface.segment.normal_toward(vec2(0.0, -1.0)))
    stroke = (down + down.perpendicular()) * 7.0
    hatching.add("M{xy(from + (to - from).normalize_or_zero() * distance)}l{xy(stroke)}")
    distance += 9.0
  }

  "<path class='hatch' d='{hatching}'/><path class='scenery' d='M{xy(from)} L{xy(to)}'/>\n"
}

// A thin line through the ball's centers, with a dot for each drawing. The line goes through every
// frame, since one between the drawings could cut a corner of the scenery.
pub fn Stage.path_of_action(self, lesson: Lesson) -> Html {
  points = lesson.frames.map(frame => xy(@place(frame.pose.center)))
  dots = lesson.drawings().map(at => points[at][..])
  "<path class='action' d='M{points.join("L")}'/><path class='dots' d='M{dots.join("h0M")}h0'/>\n"
}

pub fn key_class(frame: Frame) -> Text {
  if frame.motion.touch is :impact(_) { "contact" } else { "key" }
}

// The ball has a band around it, which shows how it spins.
pub fn Stage.ball(self, frame: Frame, class: Str) -> Html {
  pose = frame.pose
  tilt = pose.axis.y.atan2(pose.axis.x).to_degrees()
  along = (pose.shape.along * @scale).to_fixed(4)
  across = (pose.shape.across * @scale).to_fixed(4)
  band_tilt = (tilt - frame.turn.to_degrees()).to_fixed(1)
  """
    <g class="{class}" transform="translate({xy(@place(pose.center))}) rotate({(-tilt).to_fixed(1)})">
    <ellipse rx="{along}" ry="{across}"/>
    <path transform="scale({along} {across}) rotate({band_tilt})" d="M-.94-.2H.94Q.98 0 .94 .2H-.94Q-.98 0-.94-.2"/>
    </g>

    """
}
