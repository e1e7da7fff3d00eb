// What the command tells the teacher.
import ./geometry { Vector }
import ./lesson { Lesson }
import ./route { OutOfReach }
import ./scene { Scene, latest_pin }

pub fn summary(scene: Scene, lesson: Lesson) -> Text {
  var text = "{without_controls(scene.title)}: {timing(scene, lesson)}"
  for at, frame in lesson.frames {
    index = frame.landing else continue
    text.add("\nlanding {index + 1}: frame {at + 1}")
    if scene.landings[index].pin is not none { text.add(", pinned") }
    if lesson.hops[index].raised is some(raise) {
      extra = raise.frames.with_noun("frame", "frames")
      text.add(match raise.purpose {
        :to_clear(line) => ", arc raised by {extra} to clear the scenery on line {line}"
        :to_reach(later) => ", arc raised by {extra} to reach landing {later + 1}"
      })
    }
  }

  ending = if lesson.comes_to_rest { "comes to rest" } else { "falls out of the scene" }
  center = lesson.frames[lesson.frames.size - 1].motion.center
  x = center.x.round().to_int() else panic("the ball's place is finite")
  "{text}\nthe ball {ending} at x = {x}"
}

// Each control character becomes a space, so that a scene can't garble the terminal.
fn without_controls(text: Str) -> Text {
  var safe = ""
  for char in text.chars {
    safe.push_char(if Int(char) is 0x00..=0x1F | 0x7F..=0x9F { ' ' } else { char })
  }

  safe
}

pub fn timing(scene: Scene, lesson: Lesson) -> Text {
  seconds = F64(lesson.frames.size) / F64(scene.fps)
  drawings = if scene.pace == :twos { ", {lesson.drawings().size} drawings on twos" } else { "" }
  "{lesson.frames.size} frames at {scene.fps} fps ({seconds.to_fixed(1)} s){drawings}"
}

pub fn out_of_reach(scene: Scene, start: Vector, miss: OutOfReach) -> Text {
  why = match miss.reason {
    :too_high => "the ball hasn't enough bounce left to get that high"
    :too_far => "the ball hasn't enough bounce left to get there"
    :no_room(line) => "the scenery on line {line} leaves no room for the ball"
    :blocked(line) => "the scenery on line {line} is in the way, and no higher bounce gets there"
    :wrong_frame(nearest) if nearest <= latest_pin => "the nearest frame that works is {nearest}"
    :wrong_frame(first) => "the ball can't get there until frame {first}, which is too late to pin"
  }

  landing = scene.landings[miss.landing]
  when = match (miss.reason, landing.pin) {
    (:wrong_frame(_), some(pin)) => " on frame {pin}"
    else => ""
  }

  // A wall is hit on the side that the ball comes from, but the teacher may have meant its top.
  is_under_lid =
    landing.surface.is_flat_wall() and route.side_hit(scene, start, miss.landing).y < 0.0
  hint = match miss.reason {
    :blocked(_) | :no_room(_) if is_under_lid =>
      "; to land on top of this wall, draw it with `floor`"
    else => ""
  }

  "landing {miss.landing + 1} is out of reach{when}: {why}{hint}"
}
