// The command. Only this module and saving.stet read or write files.
import cli
import io
import system
import ./animation
import ./lesson
import ./opening
import ./report
import ./saving
import ./scene { Scene }
import ./scene_file
import ./sheet

// Works out a bouncing ball from the spots that it must hit.
data Options {
  scene: cli.File,   // the floors, walls and landings
  folder: cli.File,  // where to save the pictures
}

Options is cli.Cli { scene as "SCENE", folder as "FOLDER" }

table Trouble  | exit_code: u8 {
  out_of_reach | 1
  bad_input    | 2
  not_saved    | 3
  output_lost  | 101
  pipe_closed  | 141
}

data Failure { trouble: Trouble, message: Text }

fn read_scene(file: cli.File) -> Scene {
  text = io.read_text(file.path()) catch e { fail Failure { trouble: :bad_input, message: "{e}" } }
  scene_file.parse(text) catch mistake {
    place = if mistake.line is some(line) { "{file.text()}:{line}" } else { "{file.text()}" }
    fail Failure { trouble: :bad_input, message: "{place}: {mistake.problem.message}" }
  }
}

fn print(summary: Str) {
  io.write_stdout("{summary}\n") catch e {
    trouble: Trouble = if e.reason is :closed { :pipe_closed } else { :output_lost }
    fail Failure { trouble, message: "couldn't write to standard output, so nothing was saved" }
  }
}

// The pictures are kept only if the summary is printed too, since otherwise the run has failed.
fn save_and_print(options: Options, pictures: [(Str, Text)], summary: Str) {
  folder = options.folder.path()
  {
    io.make_folders(folder)
    for (name, _) in pictures {
      if io.is_same_file(options.scene.path(), "{folder}/{name}") {
        fail Failure { trouble: :not_saved, message: "{name} would replace the scene" }
      }
    }

    saving.save_together(folder, pictures, () => print(summary))
  } catch e {
    fail match e {
      Failure(failure) => failure
      io.Error(cause) => Failure { trouble: :not_saved, message: "{cause}" }
      saving.NotRestored(stuck) => Failure {
        trouble: :not_saved,
        message: "the save failed, and the pictures couldn't be put back as they were: {stuck.cause}",
      }
    }
  }
}

fn run(options: Options) {
  scene = read_scene(options.scene)
  start = opening.choose_start(scene) else {
    message = "{options.scene.text()}: found no room for the ball to start: add a `start` line"
    fail Failure { trouble: :bad_input, message }
  }

  worked = lesson.work_out(scene, start) catch miss {
    place = "{options.scene.text()}:{scene.landings[miss.landing].line}"
    why = report.out_of_reach(scene, start, miss)
    fail Failure { trouble: :out_of_reach, message: "{place}: {why}" }
  }

  pictures: List<(Str, Text)> = [
    ("animation.svg", animation.draw(scene, worked)),
    ("sheet.svg", sheet.draw(scene, worked)),
  ]

  save_and_print(options, pictures, report.summary(scene, worked))
}

fn main() -> u8 {
  options = cli.read<Options>("bounce") catch e { return cli.report(e) }
  run(options) catch failure {
    return io.report(failure.trouble.exit_code, "bounce: {system.unquoted_line(failure.message)}")
  }

  0
}
