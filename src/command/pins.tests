// Landings that are pinned to a frame.
import server/scenarios { read_file, run_command }
import ../main { expect_summary, refusal, with_scene }
import ./planning { hanging_wall }

const open_floor = "floor 0,0 1000,0\nstart 20,200\n"

test "a pinned landing is on its frame" with scenarios {
  expect_summary(open_floor + "land 100 frame 13\nland 220,0 frame 37\nland 320\n", """
    186 frames at 24 fps (7.8 s)
    landing 1: frame 13, pinned
    landing 2: frame 37, pinned
    landing 3: frame 56
    the ball comes to rest at x = 717
    """)
}

test "earlier arcs are raised to meet a late pin" with scenarios {
  expect_summary(open_floor + "land 100\nland 220\nland 320 frame 73\n", """
    215 frames at 24 fps (9.0 s)
    landing 1: frame 22, arc raised by 6 frames to reach landing 3
    landing 2: frame 49, arc raised by 2 frames to reach landing 3
    landing 3: frame 73, pinned
    the ball comes to rest at x = 717
    """)
}

test "a pinned arc can pass under a wall" with scenarios {
  expect_summary(hanging_wall + "land 200\nland 400 frame 37\n", """
    224 frames at 24 fps (9.3 s)
    landing 1: frame 18
    landing 2: frame 37, pinned
    the ball comes to rest at x = 715
    """)
}

test "a pin that can't be kept is refused, with the nearest frame that works" with scenarios {
  with_scene(open_floor + "land 100\nland 220\nland 320 frame 30\n", () => {
    why = "landing 3 is out of reach on frame 30: the nearest frame that works is 46"
    expect run_command("a.scene out") == refusal(1, "a.scene:5: {why}")
    expect read_file("out/animation.svg") is none
  })
}

test "a pinned landing that no frame would help gets a plain reason" with scenarios {
  with_scene(open_floor + "land 100\nland 220\nland 990 frame 60\n", () => {
    why = "the ball hasn't enough bounce left to get there"
    expect run_command("a.scene out") == refusal(1, "a.scene:5: landing 3 is out of reach: {why}")
  })
}

test "a pin that leaves too few frames is a mistake" with scenarios {
  with_scene(open_floor + "land 100 frame 13\nland 220\nland 320 frame 16\n", () => {
    why = "each arc since the last pin, or since frame 1, takes at least two frames"
    expect run_command("a.scene out") == refusal(2, "a.scene:5: this frame is too early: {why}")
  })
}
