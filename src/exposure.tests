import ./lesson { Lesson }
import ./report
import ./samples { awkward_scene, hill_scene, pinned_scene, ramp_scene, random_scene }
import ./solving { Setup }

fn on_twos(text: Str) -> Lesson { Setup("{text}\non twos").lesson() }

// The drawings' numbers, which begin at 1.
fn numbers(worked: Lesson) -> List<Int> { worked.drawings().map(at => at + 1) }

test "a contact on an even frame cuts the drawing before it short, and is held itself" {
  worked = on_twos("floor 0 0 900 0\nstart 0 60\nland 40 frame 8\nland 80 frame 17")
  expect numbers(worked).first_items(12) == [1, 3, 5, 7, 8, 10, 12, 14, 16, 17, 19, 21]
}

test "a hop of two frames has a drawing in the air" {
  worked = on_twos("floor 0 0 900 0\nstart 0 30\nland 9 frame 5\nland 12 frame 7")
  expect numbers(worked).first_items(5) == [1, 3, 5, 6, 7]
}

test "the last drawing is held to the end, if the ball has stopped" {
  worked = on_twos("ball 0\nfloor 0,0 400,0\nstart 60,170\nland 100")
  expect worked.frames.size == 66 and numbers(worked) == List.filled_by(33, at => 2 * at + 1)
}

test "at a low frame rate, the ball isn't left squashed on its last contact" {
  expect on_twos("ball 0\nfps 2\nfloor 0 0 99 0\nstart 50 40\nland 50").shown == [0, 0, 2, 3]
}

fn check_drawings(worked: Lesson) {
  (frames, drawings) = (worked.frames, worked.drawings())
  expect drawings[0] == 0 and worked.shown.size == frames.size
  for index, at in drawings {
    next = drawings.get(index + 1) else frames.size
    expect 1 <= next - at <= 2 and worked.shown[at..next].all(drawing => drawing == at)

    // Nothing is cut short in the middle of a flight or a roll.
    if next - at == 1 and next < frames.size - 1 {
      touches = frames[at..next + 2].map(frame => frame.motion.touch)
      expect not touches.all(touch => touch is :air(_))
        and not touches.all(touch => touch is :roll(_))
    }
  }

  for at, frame in frames {
    if frame.landing is not none or frame.motion.touch is :impact(_) { expect drawings.has(at) }
  }

  if worked.comes_to_rest {
    (seen, rest) = (frames[drawings[drawings.size - 1]].motion, frames[frames.size - 1].motion)
    expect seen.touch is not :impact(_) and (seen.center - rest.center).length() <= 1.0
  }
}

// The summary or the refusal, and the lesson if there is one.
fn outcome(text: Str) -> (Text, Lesson?) {
  setup = Setup(text)
  worked = setup.lesson() catch miss {
    return (report.out_of_reach(setup.scene, setup.start, miss), none)
  }

  (report.summary(setup.scene, worked), worked)
}

test "twos keep every contact and the timing, and hold no drawing for long" {
  set_time_limit(120s)
  batch = each(0..10)
  for seed in batch * 15..(batch + 1) * 15 {
    slow_hill = "{hill_scene(seed)}\nfps {1 + seed % 3}"
    texts = [random_scene(seed), awkward_scene(seed), pinned_scene(seed), ramp_scene(seed)]
    for text in texts[..] + [slow_hill] {
      (plain_report, plain) = outcome(text)
      (twos_report, worked) = outcome("{text}\non twos")
      (some(ones), some(twos)) = (plain, worked) else {
        expect twos_report == plain_report
        continue
      }

      (timing, some(rest)) = plain_report.cut('\n') else panic("a summary has several lines")
      expect twos_report == "{timing}, {twos.drawings().size} drawings on twos\n{rest}"
      expect twos.frames == ones.frames
      expect ones.drawings() == List.filled_by(ones.frames.size, at => at)
      check_drawings(twos)
    }
  }
}
