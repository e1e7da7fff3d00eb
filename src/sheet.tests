import ./stage { Picture, outline_of, rounding, solved_scenes }
import ./svg { Element }

// The position of the frame whose number is in the ring, which has a contact's color or a key's.
fn ringed_frame(ring: Element, frames: [Frame]) -> Int {
  at = (ring.only("text").text.to_int() else panic("a ring has a number")) - 1
  expect ring.has_class(if frames[at].motion.touch is :impact(_) { "contact" } else { "key" })
  at
}

// Checks the chart that begins on frame `first`, and returns its keys.
fn check_chart(chart: Element, scene: Scene, frames: [Frame], first: Int) -> List<Int> {
  // The ruler's first point begins its line, and the others are its ticks.
  ruler = chart.only("ruler")
  ticks = ruler.points()[1..].map(tick => tick.x - ruler.placement.origin.x)
  last = first + ticks.size - 1
  inbetweens = frames[first + 1..last]
  expect inbetweens.all(frame => frame.motion.touch is not :impact(_))

  caption = chart.only("caption").text
  is_roll = caption.starts_with("Roll") or caption.starts_with("Hold")
  if is_roll {
    expect frames[first..last + 1].all(frame => frame.motion.touch is not :air)
  } else {
    expect every at in first + 1..last {
      frames[at].motion.touch is :air or frames[at + 1].motion.touch is :air
    }
  }

  var travel: List<F64> = [0.0]
  for at in first..last {
    step = frames[at + 1].motion.center - frames[at].motion.center
    travel.push(travel[at - first] + if is_roll { step.length() } else { step.y.abs() })
  }

  // A ball that doesn't move gets evenly spaced ticks.
  (total, width) = (travel[last - first], ticks[last - first])
  expect ruler.get("d").starts_with("M0 0H{width.to_fixed(1)}M")
  for index, tick in ticks {
    share = if total < 1e-3 { F64(index) / F64(last - first) } else { travel[index] / total }
    expect (tick - share * width).abs() < rounding
  }

  var top = first
  for at in first..=last {
    if frames[at].motion.center.y > frames[top].motion.center.y { top = at }
  }

  keys: List<Int> = if not is_roll and first < top < last {
    [first, top, last]
  } else {
    [first, last]
  }

  check_numbers(chart, frames, keys, ticks)
  is_pinned = scene.landings.any(landing => landing.pin == last + 1)
  expect caption.ends_with(" · pinned") == is_pinned
  check_caption(caption.trim_suffix(" · pinned"), frames, keys, travel)
  keys
}

// Each number is under its own frame's tick. A top's ring may be moved clear of an end's.
fn check_numbers(chart: Element, frames: [Frame], keys: [Int], ticks: [F64]) {
  rings = chart.with_class("ring")
  expect rings.map(ring => ringed_frame(ring, frames)) == keys
  for index, ring in rings {
    slack = if 0 < index < rings.size - 1 { 24.0 + rounding } else { rounding }
    x = ring.placement.origin.x - chart.placement.origin.x
    expect (x - ticks[keys[index] - keys[0]]).abs() < slack
  }

  for label in chart.with_class("tick") {
    at = (label.text.to_int() else panic("a tick has a number")) - 1
    expect (label.number("x") - ticks[at - keys[0]]).abs() < rounding
  }
}

// `travel` is how far the ball has gone by each frame of the chart.
fn check_caption(caption: Str, frames: [Frame], keys: [Int], travel: [F64]) {
  (first, last) = (keys[0], keys[keys.size - 1])
  goal = if frames[last].landing is some(index) { " to landing {index + 1}" } else { "" }
  length = (last - first).with_noun("frame", "frames")
  action = caption.strip_suffix("{goal} · {length}") else panic("{caption} should last {length}")
  if action == "Hold" {
    expect travel[last - first] < 1e-3
    return
  }

  parts = action.lower_ascii().split(',').map(part => part.words().map(word => copy word))
  expect parts.size == keys.size - 1
  for index, part in parts {
    [verb, size, "cm"] = part else panic("can't read {caption}")
    (from, to) = (keys[index], keys[index + 1])
    is_rising = frames[to].motion.center.y > frames[from].motion.center.y
    expect verb == "roll" or verb == if is_rising { "up" } else { "down" }

    distance = travel[to - first] - travel[from - first]
    expect size.to_float() is some(shown)
      and (shown - distance).abs() <= if distance < 10.0 { 0.051 } else { 0.51 }
  }
}

// The charts follow on from each other, from the first frame to the last. Returns all their keys.
fn check_charts(picture: Picture) -> List<Int> {
  frames = picture.lesson.frames
  charts = picture.root.children.filter(child => not child.with_class("ruler").is_empty())
  var keys: List<Int> = [0]
  for index, chart in charts {
    keys.extend(check_chart(chart, picture.scene, frames, keys[keys.size - 1])[1..])

    corner = chart.placement.origin
    expect corner.y + 30.0 < picture.root.number("height")
    expect charts[..index].all(other => (other.placement.origin - corner).length() > 60.0)
  }

  expect keys[keys.size - 1] == frames.size - 1
  keys
}

// Finds a drawing of its own for each frame, in the color for its kind, with none left over.
fn drawing_of_each_frame(picture: Picture, keys: [Int]) -> List<Element> {
  var unclaimed =
    picture.root.children.filter(child => child.children.any(part => part.name == "ellipse"))
  var balls = List<Element>()
  for at, frame in picture.lesson.frames {
    is_contact = frame.motion.touch is :impact(_)
    class = if is_contact { "contact" } else if keys.has(at) { "key" } else { "inbetween" }

    // Two frames can look alike, so this goes by the order of drawing, which is backward for keys.
    found = if class == "inbetween" {
      unclaimed.find_where(ball => ball.has_class(class) and picture.shows_frame(ball, frame))
    } else {
      unclaimed.find_last_where(ball => ball.has_class(class) and picture.shows_frame(ball, frame))
    }

    balls.push(unclaimed.remove(found else panic("frame {at + 1} isn't on the sheet")))
  }

  expect unclaimed.is_empty()
  balls
}

// A key's number is beside its ball, unless another number is already there.
fn check_key_numbers(picture: Picture, keys: [Int], balls: [Element]) {
  rings = picture.root.with_class("ring").filter(ring => not ring.has_class("mark"))
  numbered = rings.map(ring => ringed_frame(ring, picture.lesson.frames))
  expect numbered[0] == 0 and numbered.all(at => keys.has(at))

  radius = picture.scene.ball.radius * picture.scale
  for at in keys {
    gaps =
      rings.map(ring => (ring.placement.origin - outline_of(balls[at]).origin).length() - radius)
    if numbered.find(at) is some(index) {
      expect 11.0 < gaps[index] < 16.0
      spot = rings[index].placement.origin
      expect rings[..index].all(other => (other.placement.origin - spot).length() > 22.0)
    } else {
      center = outline_of(balls[at]).origin
      expect picture.root.with_class("ring")
        .any(ring => (ring.placement.origin - center).length() - radius < 16.0 + 23.0)
    }
  }
}

test "the sheet and its charts show each frame, with the right numbers on the keys" {
  set_time_limit(120s)

  // Batch 114 has two contact frames that look alike.
  for (scene, lesson) in solved_scenes(each(0, 1, 2, 3, 4, 5, 6, 7, 114)) {
    picture = Picture(scene, lesson, draw(scene, lesson))
    keys = check_charts(picture)
    balls = drawing_of_each_frame(picture, keys)
    check_key_numbers(picture, keys, balls)
    picture.check_rules(balls)
    picture.check_path_of_action(picture.root)
    picture.check_heading()
  }
}
