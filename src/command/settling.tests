// What the ball does after the last mark.
import server/scenarios { run_command }
import ../main { expect_summary, picture, with_scene }

test "the ball rolls off a bare hillside, and stops only if a wall catches it" with scenarios {
  (wall, timing, ending) = each(
    ("", "97 frames at 24 fps (4.0 s)", "falls out of the scene at x = 1081"),
    ("wall 1000,0 1000,200", "291 frames at 24 fps (12.1 s)", "comes to rest at x = 988"),
  )

  summary = "{timing}\nlanding 1: frame 14\nthe ball {ending}"
  expect_summary("floor 0,100 1000,0\n{wall}\nland 100", summary)
}

const ramp = """
  start 13,300
  floor 0,300 0,60 0.5,52.2 2,44.5 4.6,37 8,30 12.4,23.5 17.6,17.6 23.5,12.4 30,8 37,4.6 44.5,2 52.2,0.5 60,0 900,0
  land 0,80
  """

test "the ball sweeps round a curved ramp in 4 frames" with scenarios {
  expect_summary(ramp, """
    71 frames at 24 fps (3.0 s)
    landing 1: frame 17
    the ball comes to rest at x = 440
    """)
}

test "a run of quick touches has one chart, which is measured along its path" with scenarios {
  with_scene(ramp, () => {
    expect run_command("a.scene out").exit_code == 0
    expect picture("sheet.svg").count("class=\"caption\"") == 3
    expect picture("sheet.svg").contains(">Quick touches over 92 cm · 4 frames<")
  })
}

test "a lively ball doesn't hang in a narrow dip for hundreds of one-frame moves" with scenarios {
  with_scene("ball 0.99\nfloor 0,300 50,0 100,300\nland 20\n", () => {
    expect run_command("a.scene out").stdout.ends_with("the ball comes to rest at x = 50\n")

    // Those that are left really take a frame, as settle.tests checks.
    expect picture("sheet.svg").count("· 1 frame<") < 100
  })
}
