// What the command tells the teacher.
import ./route { Hop, OutOfReach }
import ./scene { Scene }

pub fn summary(scene: Scene, hops: [Hop]) -> Text {
  var text = copy scene.title, frame = 1
  for index, hop in hops {
    frame += hop.frames
    text.add("\nlanding {index + 1}: frame {frame}")
    if hop.raised is some(raise) {
      extra = raise.frames.with_noun("frame", "frames")
      text.add(", arc raised by {extra} to clear the scenery on line {raise.line}")
    }
  }

  text
}

pub fn out_of_reach(miss: OutOfReach) -> Text {
  why = match miss.reason {
    :too_high => "the ball hasn't enough bounce left to get that high"
    :too_far => "the ball hasn't enough bounce left to get there"
    :no_room(line) => "the scenery on line {line} leaves no room for the ball"
    :blocked(line) => "the scenery on line {line} is in the way, and no higher bounce gets there"
  }

  "landing {miss.landing + 1} is out of reach: {why}"
}
