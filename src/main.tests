// These tests run the real main on a simulated machine.
import vectors { vec2 }
import server/scenarios {
  CommandResult, check_concurrent, main_host, read_file, write_file, run_command,
}
import ./opening { expect_inside_room }
import ./samples { half_second_up, room }
import ./svg { Element, numbers_in, read_svg }

const plain = "floor 0 0 600 0\nstart 20 162\nland 100\nland 220\n"
const plain_frames = 161

fn with_scene(text: Str, steps: fn()) {
  scenarios.run(main, autostart: false, files: [("a.scene", text)], steps)
}

fn refusal(exit_code: u8, message: Str) -> CommandResult {
  CommandResult { exit_code, stderr: "bounce: {message}\n" }
}

// The scene is drawn, with this summary after its title.
fn expect_summary(scene: Str, summary: Str, title: Str = "Bouncing ball") {
  with_scene(scene, () => {
    expect run_command("a.scene out") == CommandResult { stdout: "{title}: {summary}\n" }
  })
}

test "prints the frame of each landing" with scenarios {
  expect_summary(plain, """
    161 frames at 24 fps (6.7 s)
    landing 1: frame 14
    landing 2: frame 35
    the ball comes to rest at x = 586
    """)
}

test "a landing that's out of reach exits with 1" with scenarios {
  with_scene(plain + "floor 600 0 990 0\nland 980", () => {
    why = "the ball hasn't enough bounce left to get there"
    expect run_command("a.scene out") == refusal(1, "a.scene:6: landing 3 is out of reach: {why}")
    expect read_file("out/animation.svg") is none
  })
}

test "each other reason for a refusal has its own words, and names its line" with scenarios {
  (lines, why) = each(
    ("floor 300 900 400 900", "the ball hasn't enough bounce left to get that high"),
    ("wall 310 0 310 50", "the scenery on line 5 leaves no room for the ball"),
    ("wall 260 0 260 900", "the scenery on line 5 is in the way, and no higher bounce gets there"),
  )

  with_scene(plain + "{lines}\nland 300", () => {
    expect run_command("a.scene out") == refusal(1, "a.scene:6: landing 3 is out of reach: {why}")
    expect read_file("out/animation.svg") is none and read_file("out/sheet.svg") is none
  })
}

test "says which arc was raised, and that the ball falls off a short floor" with scenarios {
  with_scene(
    "ball 0.25\nfloor 0 0 205 0\nwall 150 0 150 40\nstart 0 {half_second_up.y}\nland 100\nland 200",
    () => {
      printed = run_command("a.scene out")
      expect printed.exit_code == 0
      [_, first, second, ending] = printed.stdout.lines() else panic("there are four lines")
      expect first == "landing 1: frame 13"
      expect second == "landing 2: frame 27, arc raised by 2 frames to clear the scenery on line 3"
      expect ending.starts_with("the ball falls out of the scene")
    },
  )
}

test "a missing file or a mistake in the scene exits with 2" with scenarios {
  with_scene(plain + "land 900", () => {
    expect run_command("b.scene out") == refusal(2, "\"b.scene\": no such file or folder")
    expect run_command("a.scene out")
      == refusal(2, "a.scene:5: this mark isn't on a floor or a wall")
  })
}

fn picture(name: Str) -> Text { read_file("out/{name}") else panic("{name} wasn't saved") }

// animation.tests and sheet.tests read these pictures back.
test "saves each picture of the lesson under its own name" with scenarios {
  with_scene(plain, () => {
    expect run_command("a.scene out").exit_code == 0
    scene = scene_file.parse(plain)
    worked = lesson.work_out(scene, vec2(20.0, 162.0))
    expect picture("animation.svg") == animation.draw(scene, worked)
    expect picture("sheet.svg") == sheet.draw(scene, worked)
  })
}

fn elements_named(name: Str, file: Str) -> List<Element> {
  read_svg(picture(file)).descendants().filter(element => element.name == name)
}

test "the animation shows one frame at a time, with no gaps" with scenarios {
  with_scene(plain, () => {
    expect run_command("a.scene out").exit_code == 0
    times =
      elements_named("animate", "animation.svg").map(timer => numbers_in(timer.get("keyTimes")))
    expect times.size == plain_frames and times[0][1] == 0.0 and times[plain_frames - 1][2] == 1.0
    for at in 1..times.size { expect times[at - 1][2] == times[at][1] < times[at][2] }
  })
}

test "every ball in the animation has the same area" with scenarios {
  with_scene(plain, () => {
    expect run_command("a.scene out").exit_code == 0
    outlines = elements_named("ellipse", "animation.svg")
    widths = outlines.map(outline => outline.number("rx"))
    heights = outlines.map(outline => outline.number("ry"))
    expect widths.size == plain_frames and widths[13] < 0.4 * heights[13]
    for at, width in widths {
      expect (width * heights[at] / (widths[0] * heights[0]) - 1.0).abs() < 1e-4
    }
  })
}

// The place, tilt and size of each drawing of the ball, just as they're written.
fn balls(file: Str) -> List<Text> {
  elements_named("g", file).filter_map(group => {
    outline = try group.children.first_where(child => child.name == "ellipse")
    some("{group.get("transform")} {outline.get("rx")} {outline.get("ry")}")
  })
}

test "the sheet has each pose of the animation once" with scenarios {
  with_scene(plain, () => {
    expect run_command("a.scene out").exit_code == 0
    overlaid = balls("sheet.svg")
    expect overlaid.size == plain_frames and overlaid.sorted() == balls("animation.svg").sorted()
  })
}

test "on twos, both pictures have the drawings that the summary counts" with scenarios {
  with_scene(plain + "on twos", () => {
    timing = "161 frames at 24 fps (6.7 s), 86 drawings on twos"
    expect run_command("a.scene out").stdout.starts_with("Bouncing ball: {timing}\n")
    expect picture("animation.svg").contains(timing) and picture("sheet.svg").contains(timing)

    (overlaid, played) = (balls("sheet.svg"), balls("animation.svg"))
    expect overlaid.size == 86 and played.size == plain_frames
    expect Set.of(overlaid) == Set.of(played)
  })
}

test "a title can't break the picture" with scenarios {
  with_scene(plain + "title <b> & co", () => {
    expect run_command("a.scene out").exit_code == 0
    expect picture("animation.svg").count("&lt;b&gt; &amp; co") == 2
  })
}

test "a picture that can't be saved exits with 3, and never replaces the scene" with scenarios {
  with_scene(plain, () => {
    expect run_command("a.scene a.scene").exit_code == 3

    write_file("animation.svg", plain)
    expect run_command("animation.svg .") == refusal(3, "animation.svg would replace the scene")
    expect read_file("animation.svg") == plain
  })
}

test "a mark on the edge of a platform is reached from along its top" with scenarios {
  lines = each(
    "floor 16.1,40 102.2,40 102.2,0 500,0\nstart 20,200\nland 102.2,40",
    "floor 0,0 100,0 110,60 500,60\nstart 400,200\nland 250\nland 110",
  )

  with_scene(lines, () => { expect run_command("a.scene out").stderr == "" })
}

test "a ball that stops just left of 0 is at 0" with scenarios {
  with_scene("floor -100 0 100 0\nstart -0.2 100\nland -0.2", () => {
    expect run_command("a.scene out").stdout.ends_with("at x = 0\n")
  })
}

test "the ball rolls off a bare hillside, and stops only if a wall catches it" with scenarios {
  (wall, timing, ending) = each(
    ("", "97 frames at 24 fps (4.0 s)", "falls out of the scene at x = 1081"),
    ("wall 1000,0 1000,200", "291 frames at 24 fps (12.1 s)", "comes to rest at x = 988"),
  )

  summary = "{timing}\nlanding 1: frame 14\nthe ball {ending}"
  expect_summary("floor 0,100 1000,0\n{wall}\nland 100", summary)
}

test "a first mark on a ceiling is a mistake if there's no start" with scenarios {
  with_scene(room(900) + "land 300,300\n" + each("", "land 450"), () => {
    advice = "add a `start` line on the side that the ball comes from"
    expect run_command("a.scene out")
      == refusal(2, "a.scene:3: this first mark could be hit from above or below: {advice}")
    expect read_file("out/animation.svg") is none
  })
}

test "a start inside the room says which side of its ceiling is hit" with scenarios {
  expect_summary(room(900) + "start 100,100\nland 300,300\nland 450", """
    230 frames at 24 fps (9.6 s)
    landing 1: frame 15
    landing 2: frame 32
    the ball comes to rest at x = 395
    """)
}

test "a sheet that can't be saved leaves the old animation" with scenarios {
  with_scene("floor 0,0 600,0\nland 200\n", () => {
    write_file("out/animation.svg", "floor 0,0 900,0\nland 100\n")
    write_file("out/sheet.svg/keep", "keep\n")
    expect run_command("a.scene out") == refusal(3, "\"out/sheet.svg\": it's a folder")
    expect run_command("out/animation.svg again") == CommandResult {
      stdout: """
        Bouncing ball: 175 frames at 24 fps (7.3 s)
        landing 1: frame 14
        the ball comes to rest at x = 660

        """,
    }
  })
}

// Its pictures are small, so it's quick to save many times.
const brief = "floor 0 0 99 0\nball 0\nfps 2\nstart 50 40\nland 50\n"

// Each file in the folder, even a hidden one, with its contents.
fn saved_files() -> List<(Text, List<u8>)> {
  main_host()
    .edit_disk(disk => { disk.files.map((path, bytes) => (copy path, copy bytes)) })
    .filter(((path, _)) => path.starts_with("out/"))
    .sorted()
}

fn write_old_pictures() {
  for name in ["animation.svg", "sheet.svg"] {
    if each(true, false) { write_file("out/{name}", "old {name}") }
  }
}

test "whichever call to the disk fails, both pictures are saved or nothing changes" with scenarios {
  set_time_limit(120s)
  with_scene(brief, () => {
    write_old_pictures()
    before = saved_files()
    (has_links, good_calls) = (each(true, false), each(0..=120))
    main_host().edit_disk(disk => {
      disk.supports_links = has_links
      disk.failing_calls = [good_calls]
    })

    ran = run_command("a.scene out")
    if ran.exit_code == 0 {
      scene = scene_file.parse(brief)
      worked = lesson.work_out(scene, vec2(50.0, 40.0))
      expect picture("animation.svg") == animation.draw(scene, worked)
      expect picture("sheet.svg") == sheet.draw(scene, worked)
    } else {
      // The first few calls read the scene.
      expect ran.exit_code == if good_calls < 2 { 2 } else { 3 }
      expect ran.stdout == "" and saved_files() == before
    }

    // The last choice is past all of the command's calls, so none was left untried.
    if good_calls == 120 {
      expect main_host().edit_disk(disk => disk.failing_calls.size) == 1
    }
  })
}

test "two runs into one folder leave the pictures of one scene" with scenarios {
  with_scene(brief, () => {
    write_file("b.scene", brief + "title Another")
    check_concurrent("a.scene out", "b.scene out")
  })
}

test "a disk that fills up partway leaves the folder as it was" with scenarios {
  with_scene(brief, () => {
    write_old_pictures()
    before = saved_files()
    scene = scene_file.parse(brief)
    room_for_one = animation.draw(scene, lesson.work_out(scene, vec2(50.0, 40.0))).size + 100
    free_bytes = each(0, 100, room_for_one)
    main_host().edit_disk(disk => { disk.free_bytes = free_bytes })
    expect run_command("a.scene out").exit_code == 3 and saved_files() == before
  })
}

test "if the disk fails twice, the old pictures are put back or the command says so"
    with scenarios {
  with_scene(brief, () => {
    names = ["animation.svg", "sheet.svg"]
    for name in names { write_file("out/{name}", "old {name}") }
    good_changes: List<Int> = [each(0..20), each(0..3)]
    main_host().edit_disk(disk => { disk.failing_changes = copy good_changes })

    ran = run_command("a.scene out")
    if ran.exit_code == 0 { return }
    expect ran.exit_code == 3
    for name in names.filter(name => picture(name) != "old {name}") {
      expect ran.stderr.contains("couldn't be put back")
      expect picture(".bounce-old-{name}") == "old {name}"
    }
  })
}

test "a save leaves just the two pictures, even after a run that was killed" with scenarios {
  with_scene(brief, () => {
    write_old_pictures()
    for spare in ["new-animation.svg", "old-sheet.svg"] {
      write_file("out/.bounce-{spare}", "left")
    }

    is_plain_disk = each(true, false)
    main_host().edit_disk(disk => {
      disk.supports_links = not is_plain_disk
      disk.has_flock = not is_plain_disk
    })

    expect run_command("a.scene out").exit_code == 0
    expect saved_files().map(((path, _)) => copy path) == ["out/animation.svg", "out/sheet.svg"]
  })
}

test "a title's control characters are printed as spaces" with scenarios {
  expect_summary(
    "title Week\u{1B}[31m 1\tcafé #2\nfloor 0,0 900,0\nland 100\n",
    """
      175 frames at 24 fps (7.3 s)
      landing 1: frame 14
      the ball comes to rest at x = 660
      """,
    title: "Week [31m 1 café #2",
  )
}

fn fenced(height: Int) -> Text {
  "floor 0,0 1000,0\nwall 280,0 280,{height}\nstart 20,180\nland 100\nland 220\nland 330\n"
}

test "an earlier arc is raised to get a later one over a fence" with scenarios {
  expect_summary(fenced(100), """
    205 frames at 24 fps (8.5 s)
    landing 1: frame 15
    landing 2: frame 40, arc raised by 2 frames to reach landing 3
    landing 3: frame 62, arc raised by 2 frames to clear the scenery on line 2
    the ball comes to rest at x = 783
    """)
}

test "a higher fence raises the throw too" with scenarios {
  expect_summary(fenced(130), """
    238 frames at 24 fps (9.9 s)
    landing 1: frame 26, arc raised by 11 frames to reach landing 3
    landing 2: frame 55, arc raised by 2 frames to reach landing 3
    landing 3: frame 81, arc raised by 3 frames to clear the scenery on line 2
    the ball comes to rest at x = 785
    """)
}

test "the refusal names the first landing that no route reaches" with scenarios {
  with_scene(fenced(130) + "land 950\n", () => {
    why = "the ball hasn't enough bounce left to get there"
    expect run_command("a.scene out") == refusal(1, "a.scene:7: landing 4 is out of reach: {why}")
  })
}

const hanging_wall = "floor 0,0 900,0\nwall 300,150 300,400\nstart 20,250\nball superball\n"

test "the ball is thrown high enough to bounce over a hanging wall" with scenarios {
  expect_summary(hanging_wall + "land 200\nland 400\n", """
    543 frames at 24 fps (22.6 s)
    landing 1: frame 40, arc raised by 22 frames to reach landing 2
    landing 2: frame 84, arc raised by 1 frame to clear the scenery on line 2
    the ball comes to rest at x = 850
    """)
}

test "an arc isn't lowered under a wall, and the refusal keeps the old pictures" with scenarios {
  scenery = "floor 0,0 900,0\nwall 300,150 300,400 0,400\n"
  with_scene(scenery + "start 20,250\nball superball\nland 200\nland 400\n", () => {
    write_old_pictures()
    before = saved_files()
    why = "the scenery on line 2 is in the way, and no higher bounce gets there"
    expect run_command("a.scene out") == refusal(1, "a.scene:6: landing 2 is out of reach: {why}")
    expect saved_files() == before
  })
}

const open_floor = "floor 0,0 1000,0\nstart 20,200\n"

test "a pinned landing is on its frame" with scenarios {
  expect_summary(open_floor + "land 100 frame 13\nland 220,0 frame 37\nland 320\n", """
    186 frames at 24 fps (7.8 s)
    landing 1: frame 13, pinned
    landing 2: frame 37, pinned
    landing 3: frame 56
    the ball comes to rest at x = 717
    """)
}

test "earlier arcs are raised to meet a late pin" with scenarios {
  expect_summary(open_floor + "land 100\nland 220\nland 320 frame 73\n", """
    215 frames at 24 fps (9.0 s)
    landing 1: frame 22, arc raised by 6 frames to reach landing 3
    landing 2: frame 49, arc raised by 2 frames to reach landing 3
    landing 3: frame 73, pinned
    the ball comes to rest at x = 717
    """)
}

test "a pinned arc can pass under a wall" with scenarios {
  expect_summary(hanging_wall + "land 200\nland 400 frame 37\n", """
    224 frames at 24 fps (9.3 s)
    landing 1: frame 18
    landing 2: frame 37, pinned
    the ball comes to rest at x = 715
    """)
}

test "a pin that can't be kept is refused, with the nearest frame that works" with scenarios {
  with_scene(open_floor + "land 100\nland 220\nland 320 frame 30\n", () => {
    why = "landing 3 is out of reach on frame 30: the nearest frame that works is 46"
    expect run_command("a.scene out") == refusal(1, "a.scene:5: {why}")
    expect read_file("out/animation.svg") is none
  })
}

test "a pinned landing that no frame would help gets a plain reason" with scenarios {
  with_scene(open_floor + "land 100\nland 220\nland 990 frame 60\n", () => {
    why = "the ball hasn't enough bounce left to get there"
    expect run_command("a.scene out") == refusal(1, "a.scene:5: landing 3 is out of reach: {why}")
  })
}

test "a pin that leaves too few frames is a mistake" with scenarios {
  with_scene(open_floor + "land 100 frame 13\nland 220\nland 320 frame 16\n", () => {
    why = "each arc since the last pin, or since frame 1, takes at least two frames"
    expect run_command("a.scene out") == refusal(2, "a.scene:5: this frame is too early: {why}")
  })
}

test "a wrong `on` line, or a second one, is a mistake" with scenarios {
  (scene, message) = each(
    ("floor 0,0 800,0\non threes\nland 100\n", "a.scene:2: `on` takes ones or twos"),
    (
      "on twos\nfloor 0,0 800,0\nland 100\non ones\n",
      "a.scene:4: this was already set on an earlier line",
    ),
  )

  with_scene(scene, () => { expect run_command("a.scene out") == refusal(2, message) })
}

test "a scene on ones doesn't count its drawings" with scenarios {
  expect_summary(
    "on ones\nfloor 0,0 800,0\nstart 0,150\nland 100\nland 220\n",
    """
      169 frames at 24 fps (7.0 s)
      landing 1: frame 14
      landing 2: frame 34
      the ball comes to rest at x = 675
      """,
  )
}

test "on twos, the summary counts the drawings" with scenarios {
  scene = "ball 0.05\nfps 30\nfloor 0,0 900,0\nstart 50,230\nland 80\nland 170\nland 200\non twos\n"
  expect_summary(scene, """
    195 frames at 30 fps (6.5 s), 98 drawings on twos
    landing 1: frame 21
    landing 2: frame 33
    landing 3: frame 37
    the ball comes to rest at x = 671
    """)
}

test "on twos, pins and raised arcs keep their frames" with scenarios {
  scene = "ball 0.05\nfloor 0,0 900,0\nwall 150,0 150,35\nstart 40,270\non twos\nland 120 frame 13\nland 240\n"
  expect_summary(scene, """
    119 frames at 24 fps (5.0 s), 60 drawings on twos
    landing 1: frame 13, pinned
    landing 2: frame 29, arc raised by 6 frames to clear the scenery on line 3
    the ball comes to rest at x = 451
    """)
}

test "on twos, an even number of frames takes half as many drawings" with scenarios {
  scene = "on twos\nball 0\nfloor 0,0 400,0\nstart 60,170\nland 100\n"
  expect_summary(scene, """
    66 frames at 24 fps (2.8 s), 33 drawings on twos
    landing 1: frame 15
    the ball comes to rest at x = 160
    """)
}

test "a scene can go on twos in its first line" with scenarios {
  top = "on twos  # half the work\ntitle Beanbag\nball 0.05\nfloor 0,0 300,0\n"
  expect_summary(
    top + "land 110 frame 9\nland 180\nland 280 frame 29\n",
    """
      53 frames at 24 fps (2.2 s), 27 drawings on twos
      landing 1: frame 9, pinned
      landing 2: frame 13
      landing 3: frame 29, pinned
      the ball comes to rest at x = 288
      """,
    title: "Beanbag",
  )
}

test "on twos, a landing is refused as it is on ones" with scenarios {
  with_scene("on twos\nball bowling\nfloor 0,0 9000,0\nstart 0,150\nland 100\nland 5000\n", () => {
    why = "the ball hasn't enough bounce left to get there"
    expect run_command("a.scene out") == refusal(1, "a.scene:6: landing 2 is out of reach: {why}")
  })
}

test "without a start, a step is hit from the open air" with scenarios {
  start = each("", "start 228,196")
  expect_summary(
    "floor 0,0 300,0 300,100 800,100\nland 300,40\n{start}",
    """
      157 frames at 24 fps (6.5 s)
      landing 1: frame 15
      the ball comes to rest at x = 20
      """,
  )
}

test "without a start, a box is hit from outside" with scenarios {
  expect_summary(
    "floor 0,0 800,0\nfloor 200,0 200,250 400,250 400,0\nland 200,60\n",
    """
      150 frames at 24 fps (6.3 s)
      landing 1: frame 15
      the ball comes to rest at x = 0
      """,
  )
}

const shelter = "floor 0,0 800,0\nfloor 300,250 600,250\nwall 300,0 300,250\nland 300,60\n"

test "a wall is hit from under a roof, if only that side leads to the next mark" with scenarios {
  expect_summary(shelter + "land 420,0\n", """
    101 frames at 24 fps (4.2 s)
    landing 1: frame 15
    landing 2: frame 20
    the ball comes to rest at x = 800
    """)
}

test "a start outside a room is obeyed" with scenarios {
  expect_summary(room(800) + "start -72,426\nland 0,270\n", """
    26 frames at 24 fps (1.1 s)
    landing 1: frame 15
    the ball falls out of the scene at x = -48
    """)
}

test "a pin that works only outside a room is refused, with a frame that works inside"
    with scenarios {
  with_scene(room(800) + "land 0,100 frame 30\n", () => {
    why = "landing 1 is out of reach on frame 30: the nearest frame that works is 29"
    expect run_command("a.scene out") == refusal(1, "a.scene:3: {why}")
    expect_inside_room("land 0,100 frame 29")
  })
}

const ramp = """
  start 13,300
  floor 0,300 0,60 0.5,52.2 2,44.5 4.6,37 8,30 12.4,23.5 17.6,17.6 23.5,12.4 30,8 37,4.6 44.5,2 52.2,0.5 60,0 900,0
  land 0,80
  """

test "the ball sweeps round a curved ramp in 4 frames" with scenarios {
  expect_summary(ramp, """
    71 frames at 24 fps (3.0 s)
    landing 1: frame 17
    the ball comes to rest at x = 440
    """)
}

test "a run of quick touches has one chart, which is measured along its path" with scenarios {
  with_scene(ramp, () => {
    expect run_command("a.scene out").exit_code == 0
    expect picture("sheet.svg").count("class=\"caption\"") == 3
    expect picture("sheet.svg").contains(">Quick touches over 92 cm · 4 frames<")
  })
}

test "a lively ball doesn't hang in a narrow dip for hundreds of one-frame moves" with scenarios {
  with_scene("ball 0.99\nfloor 0,300 50,0 100,300\nland 20\n", () => {
    expect run_command("a.scene out").stdout.ends_with("the ball comes to rest at x = 50\n")

    // Those that are left really take a frame, as settle.tests checks.
    expect picture("sheet.svg").count("· 1 frame<") < 100
  })
}

fn box_drawn_as(kind: Str) -> Text {
  "floor 0,0 800,0\n{kind} 200,0 200,40 300,40 300,0\nstart 20,200\nland 100\nland 250,40\n"
}

test "the top of a box that's drawn as a wall is refused, with a hint that works" with scenarios {
  with_scene(box_drawn_as("wall"), () => {
    why = "the scenery on line 2 is in the way, and no higher bounce gets there"
    hint = "to land on top of this wall, draw it with `floor`"
    expect run_command("a.scene out")
      == refusal(1, "a.scene:5: landing 2 is out of reach: {why}; {hint}")

    write_file("a.scene", box_drawn_as("floor"))
    expect run_command("a.scene out").stdout.contains("landing 2: frame 38\n")
  })
}

test "on twos, a two-frame hop over a fence is drawn" with scenarios {
  scene = "on twos\nfps 4\nfloor 0,0 900,0\nwall 150,0 150,15\nstart 20,70\nland 100\nland 200\n"
  expect_summary(scene, """
    26 frames at 4 fps (6.5 s), 14 drawings on twos
    landing 1: frame 3
    landing 2: frame 5
    the ball comes to rest at x = 643
    """)
}

test "on twos, a two-frame hop after the last mark is drawn" with scenarios {
  top = "on twos\nball tennis\nstart 10,200\nfloor 0,0 640,0\n"
  expect_summary(top + "land 100 frame 16\nland 220\nland 310\n", """
    160 frames at 24 fps (6.7 s), 84 drawings on twos
    landing 1: frame 16, pinned
    landing 2: frame 38
    landing 3: frame 54
    the ball comes to rest at x = 614
    """)
}

test "without a start, a place is preferred from which no arc is raised for a later one"
    with scenarios {
  expect_summary(
    "floor 0,0 900,0\nwall 280,0 280,80\nland 100\nland 220\nland 340\n",
    """
      206 frames at 24 fps (8.6 s)
      landing 1: frame 17
      landing 2: frame 43
      landing 3: frame 64
      the ball comes to rest at x = 820
      """,
  )
}

test "without a start, a planned route begins with an arc that isn't raised" with scenarios {
  scene = "floor 0,0 1000,0\nwall 280,0 280,130\nland 100\nland 220\nland 330 frame 90\n"
  expect_summary(scene, """
    269 frames at 24 fps (11.2 s)
    landing 1: frame 22
    landing 2: frame 58, arc raised by 3 frames to reach landing 3
    landing 3: frame 90, pinned
    the ball comes to rest at x = 806
    """)
}

test "without a start, the ball is thrown from below a mark that's just under a ceiling"
    with scenarios {
  expect_summary(room(800) + "land 0,270\nland 150\n", """
    233 frames at 24 fps (9.7 s)
    landing 1: frame 16
    landing 2: frame 31
    the ball comes to rest at x = 406
    """)
}

test "if only the other side of a wall has a frame for a later pin, that frame is offered"
    with scenarios {
  with_scene(shelter + "land 420,0 frame 90\n", () => {
    why = "landing 2 is out of reach on frame 90: the nearest frame that works is 57"
    expect run_command("a.scene out") == refusal(1, "a.scene:5: {why}")
  })
}

test "without a start, a mark just under a roof with eaves is refused" with scenarios {
  with_scene("floor 0,0 800,0\nwall 0,0 0,300\nwall -150,300 800,300\nland 0,275\n", () => {
    why = "the scenery on line 3 is in the way, and no higher bounce gets there"
    expect run_command("a.scene out") == refusal(1, "a.scene:4: landing 1 is out of reach: {why}")
  })
}

test "if every place that's tried is inside scenery, the scene needs a start" with scenarios {
  shelves = [30, 50, 100, 150, 230, 370, 590].map(y => "wall 0,{y} 900,{y}\n").join("")
  with_scene("floor 0,0 900,0\n{shelves}land 100\n", () => {
    expect run_command("a.scene out")
      == refusal(2, "a.scene: found no room for the ball to start: add a `start` line")
    expect read_file("out/animation.svg") is none
  })
}

test "the ball goes from a table to a wall, and back to the floor" with scenarios {
  scenery = "floor -260,0 300,0\nfloor 40,75 150,75\nwall 300,0 300,220\n"
  ball = "ball superball\nradius 7\nfps 30\nstart 20,200\n"
  expect_summary(ball + scenery + "land 105\nland 300,120\nland 235\n", """
    439 frames at 30 fps (14.6 s)
    landing 1: frame 16
    landing 2: frame 39
    landing 3: frame 47
    the ball comes to rest at x = -139
    """)
}

test "the very bottom of a dip has no room for the ball" with scenarios {
  with_scene("floor 0,60 100,10 200,0 300,10 400,60\nland 200\n", () => {
    why = "the scenery on line 1 leaves no room for the ball"
    expect run_command("a.scene out") == refusal(1, "a.scene:2: landing 1 is out of reach: {why}")
  })
}
