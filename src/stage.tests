// Checks of what both pictures draw. animation.tests and sheet.tests run them on the finished SVG.
import ./geometry { Segment }
import ./ruler { distance }
import ./samples {
  awkward_scene, crowded_scene, pinned_scene, ramp_scene, random_scene, sample_scenes,
}
import ./scene { Pace }
import ./scene_file
import ./solving { Setup }
import ./svg { Element, Placement, numbers_in, read_svg }

// Each of two points is rounded to a tenth of a pixel.
pub const rounding = 0.15

// A picture that has been read back, with what it's meant to show.
pub data Picture { root: Element, scene: Scene, lesson: Lesson, origin: Vector, scale: F64 }

pub fn Picture.new(take scene: Scene, take lesson: Lesson, source: Str) -> Picture {
  stage = Stage(scene, lesson.frames)
  Picture { root: read_svg(source), scene, lesson, origin: stage.origin, scale: stage.scale }
}

// The sample scenes in batch 0, and random ones in each other batch.
pub fn solved_scenes(batch: Int, pace: Pace) -> List<(Scene, Lesson)> {
  var texts = if batch == 0 { sample_scenes() } else { List<Text>() }
  for seed in max(batch - 1, 0) * 10..batch * 10 {
    texts.append([random_scene(seed), awkward_scene(seed), crowded_scene(seed), pinned_scene(seed)])
    if seed % 5 == 0 { texts.push(ramp_scene(seed)) }
  }

  texts.filter_map(text => {
    setup = Setup.of(Scene { ..scene_file.parse(text), pace })
    worked = setup.lesson() catch _ { return none }
    some((setup.scene, worked))
  })
}

pub fn Picture.shows_at(self, drawn: Vector, point: Vector) -> Bool {
  (drawn - @origin - vec2(point.x, -point.y) * @scale).length() < rounding
}

// Places a circle of radius 1 exactly on the ball's drawn outline.
pub fn outline_of(ball: Element) -> Placement {
  ellipse = ball.only("ellipse")
  ellipse.placement.scaled(ellipse.number("rx"), ellipse.number("ry"))
}

// Whether the drawing has the frame's place, size, tilt and spin.
pub fn Picture.shows_frame(self, ball: Element, frame: Frame) -> Bool {
  outline = outline_of(ball)
  if not @shows_at(outline.origin, frame.pose.center) { return false }

  // The ball is squashed against a surface, or else stretched along its path.
  heading = if frame.motion.touch is :impact(normal) { normal } else { frame.motion.velocity }
  axis = outline.x_axis.normalize_or_zero()
  band = ball.only("path").placement
  band_end = outline.from_page(band.to_page(vec2(1.0, 0.0))).rotate(axis)
  (outline.x_axis.length() - frame.pose.shape.along * @scale).abs() < 1e-4
    and (outline.y_axis.length() - frame.pose.shape.across * @scale).abs() < 1e-4
    and axis.cross(vec2(heading.x, -heading.y)).abs() <= 1e-3 * heading.length()
    and (band_end - vec2(frame.turn.cos(), -frame.turn.sin())).length() < 2e-3
}

pub fn Picture.check_heading(self) {
  (count, fps) = (@lesson.frames.size, @scene.fps)
  var timing = "{count} frames at {fps} fps ({(F64(count) / F64(fps)).to_fixed(1)} s)"
  if @scene.pace == :twos {
    timing.add(", {Set.of(@lesson.shown).size} drawings on twos")
  }

  share = (@scene.ball.liveliness * 100.0).round()
  expect @root.children.any(child => child.text == "{timing} · liveliness {share}%")
  expect @root.children.any(child => child.has_class("title") and child.text == @scene.title)
}

// The line of action goes through each frame's center, in order, and each drawing has a dot.
pub fn Picture.check_path_of_action(self, group: Element) {
  (line, dots) = (group.only("action").points(), group.only("dots").points())
  expect line.size == @lesson.frames.size
  for at, frame in @lesson.frames { expect @shows_at(line[at], frame.pose.center) }
  expect dots == @lesson.drawings().map(at => line[at])
}

fn Picture.drawn_scenery(self) -> List<Segment> {
  lines = @root.with_class("scenery").map(path => path.points())
  expect lines.size == @scene.surfaces.size
  for at, surface in @scene.surfaces {
    expect @shows_at(lines[at][0], surface.segment.from)
      and @shows_at(lines[at][1], surface.segment.to)
  }

  lines.map(ends => Segment { from: ends[0], to: ends[1] })
}

// A mark is the foot of the stalk that leads to the ring with its number.
fn Picture.drawn_marks(self) -> List<Vector> {
  (stalks, rings) = (@root.with_class("pin").map(path => path.points()), @root.with_class("mark"))
  expect stalks.size == @scene.landings.size and rings.size == stalks.size
  for index, landing in @scene.landings {
    expect rings[index].only("text").text == "{index + 1}"
    expect rings[index].placement.origin == stalks[index][1]
    expect @shows_at(stalks[index][0], landing.point)
  }

  stalks.map(ends => ends[0])
}

// Rules 1 to 3 of NOTES.md, measured on the page. `balls` has the drawing that shows on each frame,
// in order.
pub fn Picture.check_rules(self, balls: [Element]) {
  (scenery, marks) = (@drawn_scenery(), @drawn_marks())
  [left, top, width, height] = numbers_in(@root.get("viewBox")) else panic("the page has a size")
  expect left == 0.0 and top == 0.0
  for mark in marks { expect scenery.any(line => distance(line, mark) < rounding) }

  // Each number in the scene, a landing's or a frame's, is on the page and under no other.
  rings = @root.with_class("ring").map(ring => ring.placement.origin)
  for at, ring in rings {
    expect 11.0 <= ring.x <= width - 11.0 and 11.0 <= ring.y <= height - 11.0
    expect rings[..at].all(other => (other - ring).length() > 22.0 - rounding)
  }

  radius = @scene.ball.radius * @scale
  for at, ball in balls {
    outline = outline_of(ball)
    (along, across) = (outline.x_axis.length(), outline.y_axis.length())
    expect ((along * across).sqrt() - radius).abs() < 1e-4

    reach = max(along, across)
    expect reach < outline.origin.x < width - reach and reach < outline.origin.y < height - reach

    // As a share of the ball's size. Its tilt is rounded too, and it may sink in by a thousandth.
    slack = (rounding + 1e-3 * reach) / min(along, across) + 1e-3
    for line in scenery {
      seen = Segment { from: outline.from_page(line.from), to: outline.from_page(line.to) }
      expect distance(seen, vec2(0.0, 0.0)) > 1.0 - slack
    }

    if @lesson.frames[at].landing is some(index) {
      expect (outline.from_page(marks[index]).length() - 1.0).abs() < slack
    }
  }
}
