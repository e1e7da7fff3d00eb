// These tests run the real main on a simulated machine.
import server/scenarios { CommandResult, run_command }

const plain = "floor 0 0 600 0\nstart 20 162\nland 100\nland 220\n"

fn with_scene(text: Str, steps: fn()) {
  scenarios.run(main, autostart: false, files: [("a.scene", text)], steps)
}

fn refusal(exit_code: u8, message: Str) -> CommandResult {
  CommandResult { exit_code, stderr: "bounce: {message}\n" }
}

test "prints the frame of each landing" with scenarios {
  with_scene(plain, () => {
    expect run_command("a.scene") == CommandResult {
      stdout: """
        Bouncing ball: 134 frames at 24 fps (5.6 s)
        landing 1: frame 14
        landing 2: frame 35
        the ball comes to rest at x = 515

        """,
    }
  })
}

test "a landing that's out of reach exits with 1" with scenarios {
  with_scene(plain + "land 590", () => {
    why = "the ball hasn't enough bounce left to get there"
    expect run_command("a.scene") == refusal(1, "a.scene:5: landing 3 is out of reach: {why}")
  })
}

test "a missing file or a mistake in the scene exits with 2" with scenarios {
  with_scene(plain + "land 900", () => {
    expect run_command("b.scene") == refusal(2, "\"b.scene\": no such file or folder")
    expect run_command("a.scene") == refusal(2, "a.scene:5: this mark isn't on a floor or a wall")
  })
}
