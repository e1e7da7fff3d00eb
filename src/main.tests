// Runs the real main on a simulated machine. The tests here are of a plain summary and plain
// mistakes. Each other topic has a file in command/, which uses the helpers below.
import server/scenarios { CommandResult, main_host, read_file, run_command, write_file }

pub const plain = "floor 0 0 600 0\nstart 20 162\nland 100\nland 220\n"

pub fn with_scene(text: Str, steps: fn()) {
  scenarios.run(main, autostart: false, files: [("a.scene", text)], steps)
}

pub fn refusal(exit_code: u8, message: Str) -> CommandResult {
  CommandResult { exit_code, stderr: "bounce: {message}\n" }
}

// The scene is drawn, with this summary after its title.
pub fn expect_summary(scene: Str, summary: Str, title: Str = "Bouncing ball") {
  with_scene(scene, () => {
    expect run_command("a.scene out") == CommandResult { stdout: "{title}: {summary}\n" }
  })
}

pub fn picture(name: Str) -> Text { read_file("out/{name}") else panic("{name} wasn't saved") }

// Each file in the folder, even a hidden one, with its contents.
pub fn saved_files() -> List<(Text, List<u8>)> {
  main_host()
    .edit_disk(disk => { disk.files.map((path, bytes) => (copy path, copy bytes)) })
    .filter(((path, _)) => path.starts_with("out/"))
    .sorted()
}

pub fn write_old_pictures() {
  for name in ["animation.svg", "sheet.svg"] {
    if each(true, false) { write_file("out/{name}", "old {name}") }
  }
}

test "prints the frame of each landing" with scenarios {
  expect_summary(plain, """
    161 frames at 24 fps (6.7 s)
    landing 1: frame 14
    landing 2: frame 35
    the ball comes to rest at x = 586
    """)
}

const readme: Str = embed "../README.md"
const fence_scene: Str = embed "../scenes/fence.scene"

fn indented(text: Str) -> Text { text.lines().map(line => "    {line}\n").join("") }

test "the example in README.md runs as shown" with scenarios {
  with_scene(fence_scene, () => {
    ran = run_command("a.scene out")
    expect ran.exit_code == 0
    for shown in [fence_scene, ran.stdout] { expect readme.contains("\n\n{indented(shown)}\n") }
  })
}

test "the ball goes from a table to a wall, and back to the floor" with scenarios {
  scenery = "floor -260,0 300,0\nfloor 40,75 150,75\nwall 300,0 300,220\n"
  ball = "ball superball\nradius 7\nfps 30\nstart 20,200\n"
  expect_summary(ball + scenery + "land 105\nland 300,120\nland 235\n", """
    439 frames at 30 fps (14.6 s)
    landing 1: frame 16
    landing 2: frame 39
    landing 3: frame 47
    the ball comes to rest at x = -139
    """)
}

test "a title's control characters are printed as spaces" with scenarios {
  expect_summary(
    "title Week\u{1B}[31m 1\tcafé #2\nfloor 0,0 900,0\nland 100\n",
    """
      175 frames at 24 fps (7.3 s)
      landing 1: frame 14
      the ball comes to rest at x = 660
      """,
    title: "Week [31m 1 café #2",
  )
}

test "a ball that stops just left of 0 is at 0" with scenarios {
  with_scene("floor -100 0 100 0\nstart -0.2 100\nland -0.2", () => {
    expect run_command("a.scene out").stdout.ends_with("at x = 0\n")
  })
}

test "a missing file or a mistake in the scene exits with 2" with scenarios {
  with_scene(plain + "land 900", () => {
    expect run_command("b.scene out") == refusal(2, "\"b.scene\": no such file or folder")
    expect run_command("a.scene out")
      == refusal(2, "a.scene:5: this mark isn't on a floor or a wall")
  })
}
