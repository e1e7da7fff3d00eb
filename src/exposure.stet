// The exposure sheet, which says which drawing is on screen on each frame. A drawing goes by the
// position of the frame where it first shows. It's chosen after the timing, and can't change that.
import ./lesson { Frame }
import ./moves { is_end_of_move }
import ./scene { Pace }

// A ball that's within this many centimeters of where it rests can be shown as having stopped.
const near_rest = 1.0

// A drawing that's cut short for a contact leaves the twos to go on from that contact.
pub fn expose(pace: Pace, frames: [Frame], comes_to_rest: Bool) -> List<Int> {
  claim is_exposure(pace, frames, result)
  claim shows_every_hop(frames, result)

  // On twos, a drawing is held unless the next frame has to be seen.
  claim every at in 1..frames.size {
    if pace == :twos and result[at - 1] == at - 1 {
      (result[at] == at) == must_be_seen(frames, comes_to_rest, at)
    }
  }

  var shown = List<Int>()
  for at in 0..frames.size {
    is_held = pace == :twos
      and at > 0
      and shown[at - 1] == at - 1
      and not must_be_seen(frames, comes_to_rest, at)
    shown.push(if is_held { at - 1 } else { at })
  }

  shown
}

// A frame shows its own pose, or on twos a drawing that was new on the frame before. So no drawing
// lasts for more than two frames. A contact is never hidden.
pub spec fn is_exposure(pace: Pace, frames: [Frame], shown: [Int]) -> Bool {
  shown.size == frames.size and every at, drawing in shown {
    may_hold = pace == :twos and at > 0 and frames[at].motion.touch is not :impact(_)
    drawing == at or (may_hold and drawing == at - 1 and shown[at - 1] == drawing)
  }
}

// A ball that takes off from one contact is drawn again before any later one.
pub spec fn shows_every_hop(frames: [Frame], shown: [Int]) -> Bool {
  shown.size == frames.size and every first in 0..frames.size {
    every last in first + 2..frames.size {
      if frames[first].motion.touch is :impact(_)
          and frames[first + 1].motion.touch is :air(_)
          and frames[last].motion.touch is :impact(_) {
        any at in first + 1..last { shown[at] == at }
      }
    }
  }
}

// Each move is drawn at both ends, and a hop in the air too. But the very last frame can be left to
// the drawing before it, unless that would hide the last move, or leave the ball short of its rest.
fn must_be_seen(frames: [Frame], comes_to_rest: Bool, at: Int) -> Bool {
  if at < frames.size - 1 {
    return is_end_of_move(frames, at) or is_whole_hop(frames, at)
  }

  step = frames[at].motion.center - frames[at - 1].motion.center
  frames[at].motion.touch is :impact(_)
    or is_end_of_move(frames, at - 1)
    or (comes_to_rest and step.length() > near_rest)
}

// It's the only frame between two contacts, and the ball isn't rolling.
fn is_whole_hop(frames: [Frame], at: Int) -> Bool {
  frames[at - 1].motion.touch is :impact(_)
    and frames[at].motion.touch is :air(_)
    and frames[at + 1].motion.touch is :impact(_)
}
