// Saving both pictures or neither, whatever goes wrong.
import vectors { vec2 }
import server/scenarios {
  CommandResult, check_concurrent, main_host, read_file, run_command, write_file,
}
import ../animation
import ../lesson
import ../main { picture, plain, refusal, saved_files, with_scene, write_old_pictures }
import ../scene_file
import ../sheet

test "a picture that can't be saved exits with 3, and never replaces the scene" with scenarios {
  with_scene(plain, () => {
    expect run_command("a.scene a.scene").exit_code == 3

    write_file("animation.svg", plain)
    expect run_command("animation.svg .") == refusal(3, "animation.svg would replace the scene")
    expect read_file("animation.svg") == plain
  })
}

test "a sheet that can't be saved leaves the old animation" with scenarios {
  with_scene("floor 0,0 600,0\nland 200\n", () => {
    write_file("out/animation.svg", "floor 0,0 900,0\nland 100\n")
    write_file("out/sheet.svg/keep", "keep\n")
    expect run_command("a.scene out") == refusal(3, "\"out/sheet.svg\": it's a folder")
    expect run_command("out/animation.svg again") == CommandResult {
      stdout: """
        Bouncing ball: 175 frames at 24 fps (7.3 s)
        landing 1: frame 14
        the ball comes to rest at x = 660

        """,
    }
  })
}

// Its pictures are small, so it's quick to save many times.
const brief = "floor 0 0 99 0\nball 0\nfps 2\nstart 50 40\nland 50\n"

test "whichever call to the disk fails, both pictures are saved or nothing changes" with scenarios {
  set_time_limit(120s)
  with_scene(brief, () => {
    write_old_pictures()
    before = saved_files()
    (has_links, good_calls) = (each(true, false), each(0..=120))
    main_host().edit_disk(disk => {
      disk.supports_links = has_links
      disk.failing_calls = [good_calls]
    })

    ran = run_command("a.scene out")
    if ran.exit_code == 0 {
      scene = scene_file.parse(brief)
      worked = lesson.work_out(scene, vec2(50.0, 40.0))
      expect picture("animation.svg") == animation.draw(scene, worked)
      expect picture("sheet.svg") == sheet.draw(scene, worked)
    } else {
      // The first few calls read the scene.
      expect ran.exit_code == if good_calls < 2 { 2 } else { 3 }
      expect ran.stdout == "" and saved_files() == before
    }

    // The last choice is past all of the command's calls, so none was left untried.
    if good_calls == 120 {
      expect main_host().edit_disk(disk => disk.failing_calls.size) == 1
    }
  })
}

test "two runs into one folder leave the pictures of one scene" with scenarios {
  with_scene(brief, () => {
    write_file("b.scene", brief + "title Another")
    check_concurrent("a.scene out", "b.scene out")
  })
}

test "a disk that fills up partway leaves the folder as it was" with scenarios {
  with_scene(brief, () => {
    write_old_pictures()
    before = saved_files()
    scene = scene_file.parse(brief)
    room_for_one = animation.draw(scene, lesson.work_out(scene, vec2(50.0, 40.0))).size + 100
    free_bytes = each(0, 100, room_for_one)
    main_host().edit_disk(disk => { disk.free_bytes = free_bytes })
    expect run_command("a.scene out").exit_code == 3 and saved_files() == before
  })
}

test "if the disk fails twice, the old pictures are put back or the command says so"
    with scenarios {
  with_scene(brief, () => {
    names = ["animation.svg", "sheet.svg"]
    for name in names { write_file("out/{name}", "old {name}") }
    good_changes: List<Int> = [each(0..20), each(0..3)]
    main_host().edit_disk(disk => { disk.failing_changes = copy good_changes })

    ran = run_command("a.scene out")
    if ran.exit_code == 0 { return }
    expect ran.exit_code == 3
    for name in names.filter(name => picture(name) != "old {name}") {
      expect ran.stderr.contains("couldn't be put back")
      expect picture(".bounce-old-{name}") == "old {name}"
    }
  })
}

test "a save leaves just the two pictures, even after a run that was killed" with scenarios {
  with_scene(brief, () => {
    write_old_pictures()
    for spare in ["new-animation.svg", "old-sheet.svg"] {
      write_file("out/.bounce-{spare}", "left")
    }

    is_plain_disk = each(true, false)
    main_host().edit_disk(disk => {
      disk.supports_links = not is_plain_disk
      disk.has_flock = not is_plain_disk
    })

    expect run_command("a.scene out").exit_code == 0
    expect saved_files().map(((path, _)) => copy path) == ["out/animation.svg", "out/sheet.svg"]
  })
}
