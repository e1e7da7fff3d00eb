// Where the ball starts, and so which side of a wall it hits.
import server/scenarios { read_file, run_command }
import ../main { expect_summary, refusal, with_scene }
import ../opening { expect_inside_room }
import ../samples { room }

test "without a start, a place is preferred from which no arc is raised for a later one"
    with scenarios {
  expect_summary(
    "floor 0,0 900,0\nwall 280,0 280,80\nland 100\nland 220\nland 340\n",
    """
      206 frames at 24 fps (8.6 s)
      landing 1: frame 17
      landing 2: frame 43
      landing 3: frame 64
      the ball comes to rest at x = 820
      """,
  )
}

test "without a start, a planned route begins with an arc that isn't raised" with scenarios {
  scene = "floor 0,0 1000,0\nwall 280,0 280,130\nland 100\nland 220\nland 330 frame 90\n"
  expect_summary(scene, """
    269 frames at 24 fps (11.2 s)
    landing 1: frame 22
    landing 2: frame 58, arc raised by 3 frames to reach landing 3
    landing 3: frame 90, pinned
    the ball comes to rest at x = 806
    """)
}

test "if every place that's tried is inside scenery, the scene needs a start" with scenarios {
  shelves = [30, 50, 100, 150, 230, 370, 590].map(y => "wall 0,{y} 900,{y}\n").join("")
  with_scene("floor 0,0 900,0\n{shelves}land 100\n", () => {
    expect run_command("a.scene out")
      == refusal(2, "a.scene: found no room for the ball to start: add a `start` line")
    expect read_file("out/animation.svg") is none
  })
}

test "a first mark on a ceiling is a mistake if there's no start" with scenarios {
  with_scene(room(900) + "land 300,300\n" + each("", "land 450"), () => {
    advice = "add a `start` line on the side that the ball comes from"
    expect run_command("a.scene out")
      == refusal(2, "a.scene:3: this first mark could be hit from above or below: {advice}")
    expect read_file("out/animation.svg") is none
  })
}

test "a start inside the room says which side of its ceiling is hit" with scenarios {
  expect_summary(room(900) + "start 100,100\nland 300,300\nland 450", """
    230 frames at 24 fps (9.6 s)
    landing 1: frame 15
    landing 2: frame 32
    the ball comes to rest at x = 395
    """)
}

test "a start outside a room is obeyed" with scenarios {
  expect_summary(room(800) + "start -72,426\nland 0,270\n", """
    26 frames at 24 fps (1.1 s)
    landing 1: frame 15
    the ball falls out of the scene at x = -48
    """)
}

test "without a start, a step is hit from the open air" with scenarios {
  start = each("", "start 228,196")
  expect_summary(
    "floor 0,0 300,0 300,100 800,100\nland 300,40\n{start}",
    """
      157 frames at 24 fps (6.5 s)
      landing 1: frame 15
      the ball comes to rest at x = 20
      """,
  )
}

test "without a start, a box is hit from outside" with scenarios {
  expect_summary(
    "floor 0,0 800,0\nfloor 200,0 200,250 400,250 400,0\nland 200,60\n",
    """
      150 frames at 24 fps (6.3 s)
      landing 1: frame 15
      the ball comes to rest at x = 0
      """,
  )
}

test "without a start, the ball is thrown from below a mark that's just under a ceiling"
    with scenarios {
  expect_summary(room(800) + "land 0,270\nland 150\n", """
    233 frames at 24 fps (9.7 s)
    landing 1: frame 16
    landing 2: frame 31
    the ball comes to rest at x = 406
    """)
}

test "without a start, a mark just under a roof with eaves is refused" with scenarios {
  with_scene("floor 0,0 800,0\nwall 0,0 0,300\nwall -150,300 800,300\nland 0,275\n", () => {
    why = "the scenery on line 3 is in the way, and no higher bounce gets there"
    expect run_command("a.scene out") == refusal(1, "a.scene:4: landing 1 is out of reach: {why}")
  })
}

test "a pin that works only outside a room is refused, with a frame that works inside"
    with scenarios {
  with_scene(room(800) + "land 0,100 frame 30\n", () => {
    why = "landing 1 is out of reach on frame 30: the nearest frame that works is 29"
    expect run_command("a.scene out") == refusal(1, "a.scene:3: {why}")
    expect_inside_room("land 0,100 frame 29")
  })
}

const shelter = "floor 0,0 800,0\nfloor 300,250 600,250\nwall 300,0 300,250\nland 300,60\n"

test "a wall is hit from under a roof, if only that side leads to the next mark" with scenarios {
  expect_summary(shelter + "land 420,0\n", """
    101 frames at 24 fps (4.2 s)
    landing 1: frame 15
    landing 2: frame 20
    the ball comes to rest at x = 800
    """)
}

test "if only the other side of a wall has a frame for a later pin, that frame is offered"
    with scenarios {
  with_scene(shelter + "land 420,0 frame 90\n", () => {
    why = "landing 2 is out of reach on frame 90: the nearest frame that works is 57"
    expect run_command("a.scene out") == refusal(1, "a.scene:5: {why}")
  })
}
