// What the command says of a landing that's out of reach.
import server/scenarios { read_file, run_command, write_file }
import ../main { plain, refusal, with_scene }

test "a landing that's out of reach exits with 1" with scenarios {
  with_scene(plain + "floor 600 0 990 0\nland 980", () => {
    why = "the ball hasn't enough bounce left to get there"
    expect run_command("a.scene out") == refusal(1, "a.scene:6: landing 3 is out of reach: {why}")
    expect read_file("out/animation.svg") is none
  })
}

test "each other reason for a refusal has its own words, and names its line" with scenarios {
  (lines, why) = each(
    ("floor 300 900 400 900", "the ball hasn't enough bounce left to get that high"),
    ("wall 310 0 310 50", "the scenery on line 5 leaves no room for the ball"),
    ("wall 260 0 260 900", "the scenery on line 5 is in the way, and no higher bounce gets there"),
  )

  with_scene(plain + "{lines}\nland 300", () => {
    expect run_command("a.scene out") == refusal(1, "a.scene:6: landing 3 is out of reach: {why}")
    expect read_file("out/animation.svg") is none and read_file("out/sheet.svg") is none
  })
}

test "the very bottom of a dip has no room for the ball" with scenarios {
  with_scene("floor 0,60 100,10 200,0 300,10 400,60\nland 200\n", () => {
    why = "the scenery on line 1 leaves no room for the ball"
    expect run_command("a.scene out") == refusal(1, "a.scene:2: landing 1 is out of reach: {why}")
  })
}

fn box_drawn_as(kind: Str) -> Text {
  "floor 0,0 800,0\n{kind} 200,0 200,40 300,40 300,0\nstart 20,200\nland 100\nland 250,40\n"
}

test "the top of a box that's drawn as a wall is refused, with a hint that works" with scenarios {
  with_scene(box_drawn_as("wall"), () => {
    why = "the scenery on line 2 is in the way, and no higher bounce gets there"
    hint = "to land on top of this wall, draw it with `floor`"
    expect run_command("a.scene out")
      == refusal(1, "a.scene:5: landing 2 is out of reach: {why}; {hint}")

    write_file("a.scene", box_drawn_as("floor"))
    expect run_command("a.scene out").stdout.contains("landing 2: frame 38\n")
  })
}
