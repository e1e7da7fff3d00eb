// The arcs that the command picks, and how they're raised.
import server/scenarios { run_command }
import ../main { expect_summary, refusal, saved_files, with_scene, write_old_pictures }
import ../samples { half_second_up }

test "says which arc was raised, and that the ball falls off a short floor" with scenarios {
  with_scene(
    "ball 0.25\nfloor 0 0 205 0\nwall 150 0 150 40\nstart 0 {half_second_up.y}\nland 100\nland 200",
    () => {
      printed = run_command("a.scene out")
      expect printed.exit_code == 0
      [_, first, second, ending] = printed.stdout.lines() else panic("there are four lines")
      expect first == "landing 1: frame 13"
      expect second == "landing 2: frame 27, arc raised by 2 frames to clear the scenery on line 3"
      expect ending.starts_with("the ball falls out of the scene")
    },
  )
}

test "a mark on the edge of a platform is reached from along its top" with scenarios {
  lines = each(
    "floor 16.1,40 102.2,40 102.2,0 500,0\nstart 20,200\nland 102.2,40",
    "floor 0,0 100,0 110,60 500,60\nstart 400,200\nland 250\nland 110",
  )

  with_scene(lines, () => { expect run_command("a.scene out").stderr == "" })
}

fn fenced(height: Int) -> Text {
  "floor 0,0 1000,0\nwall 280,0 280,{height}\nstart 20,180\nland 100\nland 220\nland 330\n"
}

test "an earlier arc is raised to get a later one over a fence" with scenarios {
  expect_summary(fenced(100), """
    205 frames at 24 fps (8.5 s)
    landing 1: frame 15
    landing 2: frame 40, arc raised by 2 frames to reach landing 3
    landing 3: frame 62, arc raised by 2 frames to clear the scenery on line 2
    the ball comes to rest at x = 783
    """)
}

test "a higher fence raises the throw too" with scenarios {
  expect_summary(fenced(130), """
    238 frames at 24 fps (9.9 s)
    landing 1: frame 26, arc raised by 11 frames to reach landing 3
    landing 2: frame 55, arc raised by 2 frames to reach landing 3
    landing 3: frame 81, arc raised by 3 frames to clear the scenery on line 2
    the ball comes to rest at x = 785
    """)
}

test "the refusal names the first landing that no route reaches" with scenarios {
  with_scene(fenced(130) + "land 950\n", () => {
    why = "the ball hasn't enough bounce left to get there"
    expect run_command("a.scene out") == refusal(1, "a.scene:7: landing 4 is out of reach: {why}")
  })
}

pub const hanging_wall = "floor 0,0 900,0\nwall 300,150 300,400\nstart 20,250\nball superball\n"

test "the ball is thrown high enough to bounce over a hanging wall" with scenarios {
  expect_summary(hanging_wall + "land 200\nland 400\n", """
    543 frames at 24 fps (22.6 s)
    landing 1: frame 40, arc raised by 22 frames to reach landing 2
    landing 2: frame 84, arc raised by 1 frame to clear the scenery on line 2
    the ball comes to rest at x = 850
    """)
}

test "an arc isn't lowered under a wall, and the refusal keeps the old pictures" with scenarios {
  scenery = "floor 0,0 900,0\nwall 300,150 300,400 0,400\n"
  with_scene(scenery + "start 20,250\nball superball\nland 200\nland 400\n", () => {
    write_old_pictures()
    before = saved_files()
    why = "the scenery on line 2 is in the way, and no higher bounce gets there"
    expect run_command("a.scene out") == refusal(1, "a.scene:6: landing 2 is out of reach: {why}")
    expect saved_files() == before
  })
}
