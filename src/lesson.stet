// Lays the ball's journey out frame by frame. Every picture and report is made from these frames.
import ./geometry { Vector }
import ./pose { Motion, Pose }
import ./route { Hop }
import ./scene { Scene }
import ./settle

// `landing` is the position of the marked landing that this is the contact frame of. `turn` is how
// far the ball has spun counterclockwise, in radians, and `spin` is how much that grows a second.
pub data Frame { motion: Motion, pose: Pose, landing: Int?, turn: F64, spin: F64 }

pub data Lesson { hops: List<Hop>, frames: List<Frame>, comes_to_rest: Bool }

pub fn work_out(scene: Scene, start: Vector) -> Lesson {
  // Every marked landing gets one contact frame of its own, in the order given.
  claim if succeeds {
    landings_in(result.frames) == range_list(0, scene.landings.size)
  }

  // On that frame the ball is at the mark, and on every frame it has its full area.
  claim if succeeds {
    every frame in result.frames { is_faithful(scene, frame) }
  }

  hops = route.solve(scene, start)
  var frames = List<Frame>()
  add_frame(edit frames, scene, in_flight(scene, hops[0], 0), none)
  for index, hop in hops {
    // The landings before this one have their contact frames, and no other landing has yet.
    invariant landings_in(frames) == range_list(0, index)

    add_unmarked(
      edit frames,
      scene,
      List.filled_by(hop.frames - 1, at => in_flight(scene, hop, at + 1)),
    )
    contact = Motion { center: hop.arc.to, velocity: hop.arc.arrival(), touch: :impact(hop.normal) }
    add_frame(edit frames, scene, contact, index)
  }

  last = hops[hops.size - 1]
  tail = settle.settle(scene, last.arc.to, last.impact())
  add_unmarked(edit frames, scene, tail.motions)
  Lesson { hops, frames, comes_to_rest: tail.comes_to_rest }
}

pub spec fn landings_in(frames: [Frame]) -> [Int] { frames.filter_map(frame => frame.landing) }

pub spec fn is_faithful(scene: Scene, frame: Frame) -> Bool {
  frame.pose.shape.radius == scene.ball.radius and is_at_mark(scene, frame.motion, frame.landing)
}

spec fn is_at_mark(scene: Scene, motion: Motion, landing: Int?) -> Bool {
  index = landing else return true
  0 <= index < scene.landings.size
    and motion.touch is :impact(normal)
    and route.touches(scene, motion.center, normal, scene.landings[index])
}

fn in_flight(scene: Scene, hop: Hop, frame: Int) -> Motion {
  time = F64(frame) / F64(scene.fps)
  Motion { center: hop.arc.position(time), velocity: hop.arc.velocity(time), touch: :air }
}

fn add_unmarked(edit frames: List<Frame>, scene: Scene, motions: [Motion]) {
  proved require every frame in frames { is_faithful(scene, frame) }

  claim landings_in(frames) == landings_in(old frames)
  claim every frame in frames { is_faithful(scene, frame) }

  for motion in motions { add_frame(edit frames, scene, motion, none) }
}

fn add_frame(edit frames: List<Frame>, scene: Scene, motion: Motion, landing: Int?) {
  proved require is_at_mark(scene, motion, landing)
  proved require every frame in frames { is_faithful(scene, frame) }

  claim landings_in(frames)
    == landings_in(old frames) + if landing is some(index) { [index] } else { [] }
  claim every frame in frames { is_faithful(scene, frame) }

  (turn, spin) = if frames.last() is some(last) { spun(scene, last, motion) } else { (0.0, 0.0) }
  frames.push(Frame { motion, pose: Pose.of(scene, motion), landing, turn, spin })
}

// The ball grips whatever it touches, and keeps that spin through the air.
fn spun(scene: Scene, last: Frame, motion: Motion) -> (F64, F64) {
  radius = scene.ball.radius
  coasting = last.turn + last.spin / F64(scene.fps)
  match motion.touch {
    :air => (coasting, last.spin)
    :impact(normal) => (coasting, normal.cross(motion.velocity) / radius)
    :roll(normal) => {
      rolled = normal.cross(motion.center - last.motion.center) / radius
      (last.turn + rolled, normal.cross(motion.velocity) / radius)
    }
  }
}
