// The pictures that the command saves.
import vectors { vec2 }
import server/scenarios { run_command }
import ../animation
import ../lesson
import ../main { picture, plain, with_scene }
import ../scene_file
import ../sheet
import ../svg { Element, numbers_in, read_svg }

const plain_frames = 161

// animation.tests and sheet.tests read these pictures back.
test "saves each picture of the lesson under its own name" with scenarios {
  with_scene(plain, () => {
    expect run_command("a.scene out").exit_code == 0
    scene = scene_file.parse(plain)
    worked = lesson.work_out(scene, vec2(20.0, 162.0))
    expect picture("animation.svg") == animation.draw(scene, worked)
    expect picture("sheet.svg") == sheet.draw(scene, worked)
  })
}

fn elements_named(name: Str, file: Str) -> List<Element> {
  read_svg(picture(file)).descendants().filter(element => element.name == name)
}

test "the animation shows one frame at a time, with no gaps" with scenarios {
  with_scene(plain, () => {
    expect run_command("a.scene out").exit_code == 0
    times =
      elements_named("animate", "animation.svg").map(timer => numbers_in(timer.get("keyTimes")))
    expect times.size == plain_frames and times[0][1] == 0.0 and times[plain_frames - 1][2] == 1.0
    for at in 1..times.size { expect times[at - 1][2] == times[at][1] < times[at][2] }
  })
}

test "every ball in the animation has the same area" with scenarios {
  with_scene(plain, () => {
    expect run_command("a.scene out").exit_code == 0
    outlines = elements_named("ellipse", "animation.svg")
    widths = outlines.map(outline => outline.number("rx"))
    heights = outlines.map(outline => outline.number("ry"))
    expect widths.size == plain_frames and widths[13] < 0.4 * heights[13]
    for at, width in widths {
      expect (width * heights[at] / (widths[0] * heights[0]) - 1.0).abs() < 1e-4
    }
  })
}

// The place, tilt and size of each drawing of the ball, just as they're written.
fn balls(file: Str) -> List<Text> {
  elements_named("g", file).filter_map(group => {
    outline = try group.children.first_where(child => child.name == "ellipse")
    some("{group.get("transform")} {outline.get("rx")} {outline.get("ry")}")
  })
}

test "the sheet has each pose of the animation once" with scenarios {
  with_scene(plain, () => {
    expect run_command("a.scene out").exit_code == 0
    overlaid = balls("sheet.svg")
    expect overlaid.size == plain_frames and overlaid.sorted() == balls("animation.svg").sorted()
  })
}

test "on twos, both pictures have the drawings that the summary counts" with scenarios {
  with_scene(plain + "on twos", () => {
    timing = "161 frames at 24 fps (6.7 s), 86 drawings on twos"
    expect run_command("a.scene out").stdout.starts_with("Bouncing ball: {timing}\n")
    expect picture("animation.svg").contains(timing) and picture("sheet.svg").contains(timing)

    (overlaid, played) = (balls("sheet.svg"), balls("animation.svg"))
    expect overlaid.size == 86 and played.size == plain_frames
    expect Set.of(overlaid) == Set.of(played)
  })
}

test "a title can't break the picture" with scenarios {
  with_scene(plain + "title <b> & co", () => {
    expect run_command("a.scene out").exit_code == 0
    expect picture("animation.svg").count("&lt;b&gt; &amp; co") == 2
  })
}
