import vectors { vec2 }
import ./geometry { Vector }
import ./lesson { Frame }
import ./scene_file
import ./solving { Setup }
import ./stage { Picture, outline_of, rounding, solved_scenes }
import ./svg { Element }

// The position of the frame whose number is in the ring, which has a contact's color or a key's.
fn ringed_frame(ring: Element, frames: [Frame]) -> Int {
  at = (ring.only("text").text.to_int() else panic("a ring has a number")) - 1
  expect ring.has_class(if frames[at].motion.touch is :impact(_) { "contact" } else { "key" })
  at
}

// A chart that has been read back. Its caption says that it's of this `kind` of move, which runs
// from frame `first` to `last`. It has one of `ticks` for each of `drawings`.
data Chart {
  element: Element,
  kind: moves.Kind,
  first: Int,
  last: Int,
  drawings: List<Int>,
  ticks: List<F64>,
}

fn Chart.new(element: Element, lesson: Lesson, first: Int) -> Chart {
  // The ruler's first point begins its line, and the others are its ticks.
  ruler = element.only("ruler")
  ticks = ruler.points()[1..].map(tick => tick.x - ruler.placement.origin.x)
  drawings = copy lesson.drawings().filter(at => at >= first)[..ticks.size]

  // The last move goes on for as long as its last drawing is held.
  (end, last_drawing) = (lesson.frames.size - 1, drawings[ticks.size - 1])
  last = if last_drawing == lesson.shown[end] { end } else { last_drawing }
  Chart { element, kind: kind_in(element.only("caption").text), first, last, drawings, ticks }
}

fn kind_in(caption: Str) -> moves.Kind {
  if caption.starts_with("Quick touches") { return :run }
  if caption.starts_with("Roll") or caption.starts_with("Hold") { :roll } else { :flight }
}

// Checks the chart that begins on frame `first`, and returns its keys.
fn check_chart(element: Element, scene: Scene, lesson: Lesson, first: Int) -> List<Int> {
  (chart, frames) = (Chart(element, lesson, first), lesson.frames)
  keys = ends_and_top(frames, chart.drawings, chart.kind)
  chart.check_kind(frames)
  chart.check_ticks(frames)
  chart.check_numbers(frames, keys)
  chart.check_caption(scene, frames)
  keys
}

// The frames are one move, of the kind that the caption says.
fn Chart.check_kind(self, frames: [Frame]) {
  touches = frames[@first..@last + 1].map(frame => frame.motion.touch)
  between = touches[1..touches.size - 1]
  expect between.all(touch => touch is not :impact(_))
  expect between.all(touch => (touch is :air(:run)) == (@kind == :run))
  match @kind {
    :roll => expect touches.all(touch => touch is not :air(:flight))
    :run => expect touches[0] is :impact(_) and touches[touches.size - 1] is :impact(_)
    :flight => expect every at in 1..touches.size - 1 {
      touches[at] is :air(:flight) or touches[at + 1] is :air(:flight)
    }
  }
}

// How far the ball has gone by each of the move's frames.
fn Chart.travel(self, frames: [Frame]) -> List<F64> {
  var travel: List<F64> = [0.0]
  for at in @first..@last {
    step = frames[at + 1].motion.center - frames[at].motion.center
    travel.push(travel[at - @first] + if @kind == :flight { step.y.abs() } else { step.length() })
  }

  travel
}

// Each tick is as far along the ruler as the ball has gone. A ball that doesn't move gets evenly
// spaced ticks.
fn Chart.check_ticks(self, frames: [Frame]) {
  (travel, last_step) = (@travel(frames), @drawings[@drawings.size - 1] - @first)
  (total, width) = (travel[last_step], @ticks[@ticks.size - 1])
  expect @element.only("ruler").get("d").starts_with("M0 0H{width.to_fixed(1)}M")
  for index, tick in @ticks {
    step = @drawings[index] - @first
    share = if total < 1e-3 { F64(step) / F64(last_step) } else { travel[step] / total }
    expect (tick - share * width).abs() < rounding
  }
}

// The first and the last of the positions, with the highest between them if a flight has one.
fn ends_and_top(frames: [Frame], positions: [Int], kind: moves.Kind) -> List<Int> {
  (first, last) = (positions[0], positions[positions.size - 1])
  var top = first
  for at in positions {
    if frames[at].motion.center.y > frames[top].motion.center.y { top = at }
  }

  if kind == :flight and first < top < last { [first, top, last] } else { [first, last] }
}

fn Chart.tick_of(self, at: Int) -> F64? { @ticks[try @drawings.find(at)] }

// Each number is under its own frame's tick. A top's ring may be moved clear of an end's.
fn Chart.check_numbers(self, frames: [Frame], keys: [Int]) {
  rings = @element.with_class("ring")
  expect rings.map(ring => ringed_frame(ring, frames)) == keys
  for index, ring in rings {
    slack = if 0 < index < rings.size - 1 { 24.0 + rounding } else { rounding }
    x = ring.placement.origin.x - @element.placement.origin.x
    expect @tick_of(keys[index]) is some(tick) and (x - tick).abs() < slack
  }

  for number in @element.with_class("tick") {
    at = (number.text.to_int() else panic("a tick has a number")) - 1
    expect @tick_of(at) is some(tick) and (number.number("x") - tick).abs() < rounding
  }
}

// A caption tells of the whole move, whichever frames are drawn.
fn Chart.check_caption(self, scene: Scene, frames: [Frame]) {
  goal = if frames[@last].landing is some(index) { " to landing {index + 1}" } else { "" }
  length = (@last - @first).with_noun("frame", "frames")
  pinned = if scene.landings.any(landing => landing.pin == @last + 1) { " · pinned" } else { "" }
  (caption, ending) = (@element.only("caption").text, "{goal} · {length}{pinned}")
  action = caption.strip_suffix(ending) else panic("{caption} should end with {ending}")

  travel = @travel(frames)
  if action == "Hold" {
    expect travel[@last - @first] < 1e-3
    return
  }

  parts = action.replace("Quick touches over", "run")
    .lower_ascii()
    .split(',')
    .map(part => part.words().map(word => copy word))
  turns = ends_and_top(frames, List.filled_by(travel.size, step => @first + step), @kind)
  expect parts.size == turns.size - 1
  for index, part in parts {
    [verb, size, "cm"] = part else panic("can't read {caption}")
    (from, to) = (turns[index], turns[index + 1])
    is_rising = frames[to].motion.center.y > frames[from].motion.center.y
    expect verb == "roll" or verb == "run" or verb == if is_rising { "up" } else { "down" }

    distance = travel[to - @first] - travel[from - @first]
    expect size.to_float() is some(shown)
      and (shown - distance).abs() <= if distance < 10.0 { 0.051 } else { 0.51 }
  }
}

// The charts follow on from each other, from the first frame to the last drawing. Returns all their
// keys.
fn check_charts(picture: Picture) -> List<Int> {
  frames = picture.lesson.frames
  charts = picture.root.children.filter(child => not child.with_class("ruler").is_empty())
  var keys: List<Int> = [0]
  for index, chart in charts {
    keys.extend(check_chart(chart, picture.scene, picture.lesson, keys[keys.size - 1])[1..])

    corner = chart.placement.origin
    expect corner.y + 30.0 < picture.root.number("height")
    expect charts[..index].all(other => (other.placement.origin - corner).length() > 60.0)
  }

  expect keys[keys.size - 1] == picture.lesson.shown[frames.size - 1]

  unit = if picture.scene.pace == :twos { "drawing" } else { "frame" }
  expect picture.root.children.any(child => child.text.starts_with("One tick for each {unit}, "))
  keys
}

// Finds a drawing of its own for each frame that isn't held, in the color for its kind, with
// none left over.
fn drawing_of_each_frame(picture: Picture, keys: [Int]) -> List<Element> {
  var unclaimed =
    picture.root.children.filter(child => child.children.any(part => part.name == "ellipse"))
  var balls = List<Element>()
  for at, frame in picture.lesson.frames {
    if picture.lesson.shown[at] != at {
      balls.push(balls[at - 1])
      continue
    }

    is_contact = frame.motion.touch is :impact(_)
    class = if is_contact { "contact" } else if keys.has(at) { "key" } else { "inbetween" }

    // Two frames can look alike, so this goes by the order of drawing, which is backward for keys.
    found = if class == "inbetween" {
      unclaimed.find_where(ball => ball.has_class(class) and picture.shows_frame(ball, frame))
    } else {
      unclaimed.find_last_where(ball => ball.has_class(class) and picture.shows_frame(ball, frame))
    }

    balls.push(unclaimed.remove(found else panic("frame {at + 1} isn't on the sheet")))
  }

  expect unclaimed.is_empty()
  balls
}

// Whether a ring there would be off the page, or too near another to be read.
fn is_crowded(spot: Vector, rings: [Vector], gap: F64) -> Bool {
  spot.x < 11.0 + rounding
    or spot.x > 1189.0 - rounding
    or spot.y < 95.0 + rounding
    or rings.any(ring => (ring - spot).length() < gap + rounding)
}

// A contact's number is wholly behind its surface, near where the ball touches. It's left out only
// if its place is taken, or every place near the mark if it has one.
fn check_contact_number(picture: Picture, frame: Frame, normal: Vector, spot: Vector?) {
  point = frame.motion.center - normal * picture.scene.ball.radius
  touch = picture.origin + vec2(point.x, -point.y) * picture.scale
  behind = vec2(-normal.x, normal.y)
  if spot is some(center) {
    expect (center - touch).dot(behind) > 12.0
    expect (center - touch).length() < if frame.landing is none { 25.0 } else { 100.0 + rounding }

    ends = picture.root.only("leaders").points().chunks(2).map(pair => (pair[0], pair[1]))
    expect ends.any(((from, to)) => picture.shows_at(from, point) and to == center)
    return
  }

  rings = picture.root.with_class("ring")
  if frame.landing is none {
    expect is_crowded(touch + behind * 24.0, rings.map(ring => ring.placement.origin), 23.0)
    return
  }

  // No other kind of frame number may have taken its room. A gap of 25 allows for the search's
  // grid.
  rivals = rings
    .filter(
      ring => ring.has_class("mark")
        or picture.lesson.frames[ringed_frame(ring, picture.lesson.frames)].landing is not none
    )
    .map(ring => ring.placement.origin)
  for along in -95..=95 by 5 {
    for depth in 15..=95 by 5 {
      offset = behind.perpendicular() * F64(along) + behind * F64(depth)
      expect offset.length() > 98.0 or is_crowded(touch + offset, rivals, 25.0)
    }
  }
}

// Any other key's number is above its ball, unless another number is already there.
fn check_key_numbers(picture: Picture, keys: [Int], balls: [Element]) {
  frames = picture.lesson.frames
  rings = picture.root.with_class("ring").filter(ring => not ring.has_class("mark"))
  numbered = rings.map(ring => ringed_frame(ring, frames))
  expect numbered.all(at => keys.has(at) and numbered.count(other => other == at) == 1)
  expect numbered[0] == 0

  charts_top = picture.root.only("heading").number("y") - 19.0
  for index, ring in rings {
    spot = ring.placement.origin
    expect spot.y + 11.0 < charts_top
    expect rings[..index].all(other => (other.placement.origin - spot).length() > 22.0)
  }

  for at in keys {
    spot = numbered.find(at).map(index => rings[index].placement.origin)
    if frames[at].motion.touch is :impact(normal) {
      check_contact_number(picture, frames[at], normal, spot)
      continue
    }

    above =
      outline_of(balls[at]).origin - vec2(0.0, picture.scene.ball.radius * picture.scale + 15.0)
    if spot is some(center) {
      expect (center - above).length() < 2.0 * rounding
    } else {
      expect picture.root.with_class("ring")
        .any(ring => (ring.placement.origin - above).length() < 23.0 + 2.0 * rounding)
    }
  }
}

fn check_sheet(take scene: Scene, take lesson: Lesson) -> Picture {
  source = draw(scene, lesson)
  picture = Picture(scene, lesson, source)
  keys = check_charts(picture)
  balls = drawing_of_each_frame(picture, keys)
  check_key_numbers(picture, keys, balls)
  picture.check_rules(balls)
  picture.check_path_of_action(picture.root)
  picture.check_heading()
  picture
}

// The frame of each marked contact that has a number in the scene.
fn numbered_contacts(text: Str) -> List<Int> {
  setup = Setup(text)
  picture = check_sheet(setup.scene, setup.lesson())
  frames = picture.lesson.frames
  rings = picture.root.with_class("ring").filter(ring => ring.has_class("contact"))
  rings.map(ring => ringed_frame(ring, frames)).filter(at => frames[at].landing is not none)
}

test "a marked contact is numbered on a wall at the side of the page, and on a ceiling at its top" {
  room = "ball superball\nfloor 0 0 900 0\nwall 0 0 0 300 900 300 900 0\n"
  expect numbered_contacts(room + "start 500 100\nland 780 300\nland 900 200\nland 750 0").size == 3
}

test "a contact's number follows its landing's, if that has moved along the floor" {
  scene = scene_file.parse("ball superball\nfloor 0 0 1100 0\nland 500\nland 490\nland 476")
  picture = check_sheet(scene, lesson.work_out(scene, vec2(500.0, 200.0)))
  rings = picture.root.with_class("ring")
  for at, frame in picture.lesson.frames {
    in_front = picture.root.with_class("mark")[frame.landing else continue].placement.origin
    expect rings.any(ring => {
      ring.only("text").text == "{at + 1}"
        and (ring.placement.origin - in_front - vec2(0.0, 24.0)).length() < rounding
    })
  }
}

test "a spot that's marked again and again has its contacts numbered until there's no room" {
  scenery = "ball 0.99\nfps 60\nfloor 0 0 1100 0\nstart 550 200\n"
  expect numbered_contacts(scenery + "land 550\n".repeat(12)).size == 12
  expect 12 < numbered_contacts(scenery + "land 550\n".repeat(30)).size < 30
}

test "the sheet and its charts show each drawing, with the right numbers on the keys" {
  set_time_limit(120s)

  // Batch 114 has two contact frames that look alike.
  for (scene, lesson) in solved_scenes(each(0, 1, 2, 3, 4, 5, 6, 7, 114), each(:ones, :twos)) {
    _ = check_sheet(scene, lesson)
  }
}
