// Lays the ball's journey out frame by frame. Every picture and report is made from these frames.
import ./exposure
import ./geometry { Vector }
import ./pose { Motion, Pose, depicts }
import ./route { Hop, frames_in }
import ./scene { Scene }
import ./settle

// `landing` is the position of the marked landing that this is the contact frame of. `turn` is how
// far the ball has spun counterclockwise, in radians, and `spin` is how much that grows a second.
pub data Frame { motion: Motion, pose: Pose, landing: Int?, turn: F64, spin: F64 }

// For each frame, `shown` has the position of the frame whose pose is on screen.
pub data Lesson { hops: List<Hop>, frames: List<Frame>, shown: List<Int>, comes_to_rest: Bool }

// The positions of the frames that get a drawing of their own, in order.
pub fn Lesson.drawings(self) -> List<Int> {
  var drawings = List<Int>()
  for at, drawing in @shown {
    if drawing == at { drawings.push(at) }
  }

  drawings
}

pub fn work_out(scene: Scene, start: Vector) -> Lesson {
  // Every marked landing gets one contact frame of its own, in the order given.
  claim if succeeds {
    landings_in(result.frames) == range_list(0, scene.landings.size)
  }

  // A pinned landing's contact is on exactly its frame. The first frame is number 1.
  claim if succeeds {
    every index, landing in scene.landings {
      if landing.pin is some(pin) {
        pin <= result.frames.size and result.frames[pin - 1].landing == index
      }
    }
  }

  // On its contact frame the ball is at the mark, and every frame draws it where it is, at its full
  // area.
  claim if succeeds {
    every frame in result.frames { is_faithful(scene, frame) }
  }

  // No drawing is held for more than two frames, and no landing's contact is hidden by a held one.
  claim if succeeds {
    exposure.is_exposure(scene.pace, result.frames, result.shown)
  }

  claim if succeeds {
    every at, frame in result.frames {
      if frame.landing is not none { result.shown[at] == at }
    }
  }

  // No hop is lost between two drawings.
  claim if succeeds { exposure.shows_every_hop(result.frames, result.shown) }

  // Up to the last mark, the frames are the arcs that were solved and checked, played in real time.
  claim if succeeds { route.is_route(scene, start, result.hops) }
  claim if succeeds { route.is_allowed(scene, start, result.hops) }
  claim if succeeds { result.hops.size == scene.landings.size }
  claim if succeeds {
    is_in_flight(scene, result.frames[0].motion, result.hops[0], 0)
  }

  claim if succeeds {
    every index, hop in result.hops {
      plays(scene, result.frames, frames_in(result.hops[..index]), hop, index)
    }
  }

  // A scene is refused only for the first landing that no route reaches, and with a true reason.
  claim if fails route.OutOfReach(miss) { route.is_out_of_reach(scene, start, miss) }

  hops = route.solve(scene, start)
  proof route.pins_are_kept(scene, start, hops)
  var frames = List<Frame>()
  add_frame(edit frames, scene, in_flight(scene, hops[0], 0), none)
  for index, hop in hops {
    // The landings before this one have their contact frames, and no other landing has yet.
    invariant landings_in(frames) == range_list(0, index)
    invariant frames.size == frames_in(hops[..index]) + 1
    invariant every done in 0..index {
      plays(scene, frames, frames_in(hops[..done]), hops[done], done)
    }

    add_unmarked(
      edit frames,
      scene,
      List.filled_by(hop.frames - 1, at => in_flight(scene, hop, at + 1)),
    )
    contact = Motion { center: hop.arc.to, velocity: hop.arc.arrival(), touch: :impact(hop.normal) }
    add_frame(edit frames, scene, contact, index)
  }

  last = hops[hops.size - 1]
  tail = settle.settle(scene, last.arc.to, last.impact())
  add_unmarked(edit frames, scene, tail.motions)
  shown = exposure.expose(scene.pace, frames, tail.comes_to_rest)
  Lesson { hops, frames, shown, comes_to_rest: tail.comes_to_rest }
}

pub spec fn landings_in(frames: [Frame]) -> [Int] { frames.filter_map(frame => frame.landing) }

pub spec fn is_faithful(scene: Scene, frame: Frame) -> Bool {
  depicts(scene, frame.pose, frame.motion) and is_at_mark(scene, frame.motion, frame.landing)
}

spec fn is_at_mark(scene: Scene, motion: Motion, landing: Int?) -> Bool {
  index = landing else return true
  0 <= index < scene.landings.size
    and motion.touch is :impact(normal)
    and route.touches(scene, motion.center, normal, scene.landings[index])
}

// The frames after `first` step along the hop's arc, and the last is the contact with its landing.
pub spec fn plays(scene: Scene, frames: [Frame], first: Int, hop: Hop, landing: Int) -> Bool {
  last = first + hop.frames
  0 <= first
    and last < frames.size
    and (every at in first + 1..last { is_in_flight(scene, frames[at].motion, hop, at - first) })
    and frames[last].landing == landing
    and is_contact(frames[last].motion, hop)
}

pub spec fn is_in_flight(scene: Scene, motion: Motion, hop: Hop, frame: Int) -> Bool {
  if not 0 <= frame < hop.frames { return false }
  time = F64(frame) / F64(scene.fps)
  motion.touch is :air(:flight)
    and identical(motion.center, hop.arc.position(time))
    and identical(motion.velocity, hop.arc.velocity(time))
}

spec fn is_contact(motion: Motion, hop: Hop) -> Bool {
  motion.touch is :impact(normal)
    and identical(normal, hop.normal)
    and identical(motion.center, hop.arc.to)
    and identical(motion.velocity, hop.arc.arrival())
}

fn in_flight(scene: Scene, hop: Hop, frame: Int) -> Motion {
  time = F64(frame) / F64(scene.fps)
  Motion { center: hop.arc.position(time), velocity: hop.arc.velocity(time), touch: :air(:flight) }
}

fn add_unmarked(edit frames: List<Frame>, scene: Scene, motions: [Motion]) {
  proved require every frame in frames { is_faithful(scene, frame) }

  claim landings_in(frames) == landings_in(old frames)
  claim every frame in frames { is_faithful(scene, frame) }

  claim frames.size == (old frames).size + motions.size
  claim every at, frame in old frames { identical(frames[at], frame) }
  claim every at, motion in motions { identical(frames[(old frames).size + at].motion, motion) }

  for motion in motions { add_frame(edit frames, scene, motion, none) }
}

fn add_frame(edit frames: List<Frame>, scene: Scene, motion: Motion, landing: Int?) {
  proved require is_at_mark(scene, motion, landing)
  proved require every frame in frames { is_faithful(scene, frame) }

  claim landings_in(frames)
    == landings_in(old frames) + if landing is some(index) { [index] } else { [] }
  claim every frame in frames { is_faithful(scene, frame) }

  claim frames.size == (old frames).size + 1
  claim every at, frame in old frames { identical(frames[at], frame) }
  claim identical(frames[frames.size - 1].motion, motion)
    and frames[frames.size - 1].landing == landing

  (turn, spin) = if frames.last() is some(last) { spun(scene, last, motion) } else { (0.0, 0.0) }
  frames.push(Frame { motion, pose: Pose.of(scene, motion), landing, turn, spin })
}

// The ball grips whatever it touches, and keeps that spin through the air.
fn spun(scene: Scene, last: Frame, motion: Motion) -> (F64, F64) {
  radius = scene.ball.radius
  coasting = last.turn + last.spin / F64(scene.fps)
  match motion.touch {
    :air(_) => (coasting, last.spin)
    :impact(normal) => (coasting, normal.cross(motion.velocity) / radius)
    :roll(normal) => {
      rolled = normal.cross(motion.center - last.motion.center) / radius
      (last.turn + rolled, normal.cross(motion.velocity) / radius)
    }
  }
}
