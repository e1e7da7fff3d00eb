import vectors { vec2 }
import ./geometry { Vector }
import ./lesson
import ./scene_file
import ./stage { Picture, solved_scenes }
import ./svg { Element, numbers_in, read_svg }

// The seconds into each loop at which a viewer shows the group and hides it, and the loop's length.
fn schedule(group: Element) -> (F64, F64, F64) {
  timer = group.only("animate")
  expect ["attributeName", "values", "calcMode", "repeatCount"].map(name => timer.get(name))
    == ["display", "none;inline;none", "discrete", "indefinite"]

  [seconds] = numbers_in(timer.get("dur").trim_suffix("s")) else panic("a loop has a length")
  [start, shown, hidden] = numbers_in(timer.get("keyTimes")) else panic("each value has a time")
  expect start == 0.0
  (shown * seconds, hidden * seconds, seconds)
}

fn check_animation(picture: Picture) {
  (frames, fps) = (picture.lesson.frames, F64(picture.scene.fps))
  groups = picture.root.children.filter(child => child.get("display") == "none")
  expect groups.size == frames.size
  for at, group in groups {
    (shown, hidden, length) = schedule(group)
    expect (shown * fps - F64(at)).abs() < 1e-3 and (hidden * fps - F64(at + 1)).abs() < 1e-3
    expect (length * fps - F64(frames.size)).abs() < 1e-3
    expect group.only("counter").text == "frame {at + 1}"
    expect picture.shows_frame(group.only("ball"), frames[picture.lesson.shown[at]])
  }

  picture.check_rules(groups.map(group => group.only("ball")))
  picture.check_path_of_action(picture.root.only("guide"))
  picture.check_heading()
}

test "the animation shows each frame at its time, and keeps the rules as it's drawn" {
  set_time_limit(120s)
  for (scene, lesson) in solved_scenes(each(0..8), each(:ones, :twos)) {
    check_animation(Picture(scene, lesson, draw(scene, lesson)))
  }
}

test "on twos, the counter counts every frame, and a contact comes up on its even pin" {
  scene = scene_file.parse("on twos\nfloor 0 0 900 0\nland 40 frame 8")
  root = read_svg(draw(scene, lesson.work_out(scene, vec2(0.0, 60.0))))
  pages = root.children.filter(child => child.get("display") == "none")
  balls = pages.map(page => page.only("ball"))
  expect pages[6..9].map(page => page.only("counter").text) == ["frame 7", "frame 8", "frame 9"]
  expect List.filled_by(9, at => at + 2).filter(frame => balls[frame - 1] != balls[frame - 2])
    == [3, 5, 7, 8, 10]

  squashed = pages[7].only("ball").only("ellipse")
  expect squashed.number("rx") < 0.6 * squashed.number("ry")
}

fn landing_rings(marks: Str) -> List<Vector> {
  scene = scene_file.parse("ball superball\nfloor 0 0 1100 0\n{marks}")
  worked = lesson.work_out(scene, scene.landings[0].point + vec2(0.0, 200.0))
  read_svg(draw(scene, worked)).with_class("mark").map(ring => ring.placement.origin)
}

test "a landing's number isn't hidden when the ball turns back" {
  rings = landing_rings("land 200\nland 170\nland 177")
  expect (rings[0] - rings[2]).length() >= 22.0
}

test "the numbers of a spot that's marked many times stay on the page" {
  expect landing_rings("land 1090\n".repeat(5)).all(ring => ring.x <= 1189.0)
}

test "a number is left out only when the page has no room for it" {
  scene = scene_file.parse("ball 0.99\nfps 60\nfloor 0 0 1100 0\n{"land 550\n".repeat(55)}")
  root = read_svg(draw(scene, lesson.work_out(scene, vec2(550.0, 200.0))))
  expect (root.with_class("pin").size, root.with_class("mark").size) == (55, 51)
}
