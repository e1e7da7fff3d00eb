// Scenes on twos.
import server/scenarios { run_command }
import ../main { expect_summary, refusal, with_scene }

test "a wrong `on` line, or a second one, is a mistake" with scenarios {
  (scene, message) = each(
    ("floor 0,0 800,0\non threes\nland 100\n", "a.scene:2: `on` takes ones or twos"),
    (
      "on twos\nfloor 0,0 800,0\nland 100\non ones\n",
      "a.scene:4: this was already set on an earlier line",
    ),
  )

  with_scene(scene, () => { expect run_command("a.scene out") == refusal(2, message) })
}

test "a scene on ones doesn't count its drawings" with scenarios {
  expect_summary(
    "on ones\nfloor 0,0 800,0\nstart 0,150\nland 100\nland 220\n",
    """
      169 frames at 24 fps (7.0 s)
      landing 1: frame 14
      landing 2: frame 34
      the ball comes to rest at x = 675
      """,
  )
}

test "on twos, the summary counts the drawings" with scenarios {
  scene = "ball 0.05\nfps 30\nfloor 0,0 900,0\nstart 50,230\nland 80\nland 170\nland 200\non twos\n"
  expect_summary(scene, """
    195 frames at 30 fps (6.5 s), 98 drawings on twos
    landing 1: frame 21
    landing 2: frame 33
    landing 3: frame 37
    the ball comes to rest at x = 671
    """)
}

test "on twos, pins and raised arcs keep their frames" with scenarios {
  scene = "ball 0.05\nfloor 0,0 900,0\nwall 150,0 150,35\nstart 40,270\non twos\nland 120 frame 13\nland 240\n"
  expect_summary(scene, """
    119 frames at 24 fps (5.0 s), 60 drawings on twos
    landing 1: frame 13, pinned
    landing 2: frame 29, arc raised by 6 frames to clear the scenery on line 3
    the ball comes to rest at x = 451
    """)
}

test "on twos, an even number of frames takes half as many drawings" with scenarios {
  scene = "on twos\nball 0\nfloor 0,0 400,0\nstart 60,170\nland 100\n"
  expect_summary(scene, """
    66 frames at 24 fps (2.8 s), 33 drawings on twos
    landing 1: frame 15
    the ball comes to rest at x = 160
    """)
}

test "a scene can go on twos in its first line" with scenarios {
  top = "on twos  # half the work\ntitle Beanbag\nball 0.05\nfloor 0,0 300,0\n"
  expect_summary(
    top + "land 110 frame 9\nland 180\nland 280 frame 29\n",
    """
      53 frames at 24 fps (2.2 s), 27 drawings on twos
      landing 1: frame 9, pinned
      landing 2: frame 13
      landing 3: frame 29, pinned
      the ball comes to rest at x = 288
      """,
    title: "Beanbag",
  )
}

test "on twos, a landing is refused as it is on ones" with scenarios {
  with_scene("on twos\nball bowling\nfloor 0,0 9000,0\nstart 0,150\nland 100\nland 5000\n", () => {
    why = "the ball hasn't enough bounce left to get there"
    expect run_command("a.scene out") == refusal(1, "a.scene:6: landing 2 is out of reach: {why}")
  })
}

test "on twos, a two-frame hop over a fence is drawn" with scenarios {
  scene = "on twos\nfps 4\nfloor 0,0 900,0\nwall 150,0 150,15\nstart 20,70\nland 100\nland 200\n"
  expect_summary(scene, """
    26 frames at 4 fps (6.5 s), 14 drawings on twos
    landing 1: frame 3
    landing 2: frame 5
    the ball comes to rest at x = 643
    """)
}

test "on twos, a two-frame hop after the last mark is drawn" with scenarios {
  top = "on twos\nball tennis\nstart 10,200\nfloor 0,0 640,0\n"
  expect_summary(top + "land 100 frame 16\nland 220\nland 310\n", """
    160 frames at 24 fps (6.7 s), 84 drawings on twos
    landing 1: frame 16, pinned
    landing 2: frame 38
    landing 3: frame 54
    the ball comes to rest at x = 614
    """)
}
