// What it means for a landing to be out of reach. Only claims use these.
part of route

// A route reaches each landing before the one that's missed, and the reason for missing it is true.
pub spec fn is_out_of_reach(scene: Scene, start: Vector, miss: OutOfReach) -> Bool {
  any reached: List<Hop> { is_stuck_after(scene, start, reached, miss) }
}

spec fn is_stuck_after(scene: Scene, start: Vector, hops: [Hop], miss: OutOfReach) -> Bool {
  if hops.size != miss.landing or hops.size >= scene.landings.size { return false }
  landing = scene.landings[miss.landing]
  (from, push) = match hops.last() {
    some(last) => (last.arc.to, bounce_push(scene, last.impact()))
    none => (start, first_push(scene, start, landing))
  }

  is_route(scene, start, hops) and is_true(miss.reason, scene, from, push, landing)
}

spec fn is_true(reason: Reason, scene: Scene, from: Vector, push: Push, landing: Landing) -> Bool {
  normal = landing.normal(from)
  to = landing.point + normal * scene.ball.radius
  match reason {
    :no_room(line) => any surface in scene.surfaces {
      surface.line == line and surface.segment.distance(to) < scene.ball.clearance()
    }
    :too_high => push.top_speed * push.top_speed - 2.0 * gravity * (to.y - from.y) < 0.0
    :too_far => every frames: HopFrames { not is_possible(scene, from, to, push, frames) }
    :blocked(line) => any natural: HopFrames {
      is_blocked(scene, from, to, normal, push, natural, line)
    }
  }
}

// The arc that's nearest to the natural bounce hits the scenery on `line`, and each higher one that
// the ball could make hits something too.
spec fn is_blocked(
  scene: Scene,
  from: Vector,
  to: Vector,
  normal: Vector,
  push: Push,
  natural: HopFrames,
  line: Int,
) -> Bool {
  lowest = flight(scene, from, to, natural)
  is_possible(scene, from, to, push, natural)
    and hits_line(scene, lowest, line)
    and every frames: HopFrames {
      arc = flight(scene, from, to, frames)
      if is_possible(scene, from, to, push, frames) {
        not (strangeness(arc, normal, push) < strangeness(lowest, normal, push))
          and (frames < natural or not is_clear(scene, arc))
      }
    }
}

spec fn hits_line(scene: Scene, arc: Arc, line: Int) -> Bool {
  any surface in scene.surfaces {
    surface.line == line and not arc.clears(surface.segment, scene.ball.clearance())
  }
}

// The flight is within the ball's speed, and takes no longer than a throw straight up would.
spec fn is_possible(scene: Scene, from: Vector, to: Vector, push: Push, frames: HopFrames) -> Bool {
  longest_flight(push.top_speed, to.y - from.y) is some(longest)
    and (longest * F64(scene.fps)).floor().to_int() is some(most_frames)
    and frames <= most_frames
    and flight(scene, from, to, frames).launch().length() <= push.top_speed
}

// Each hop is a possible flight, and is longer than those before it.
spec fn are_possible(scene: Scene, from: Vector, to: Vector, push: Push, hops: [Hop]) -> Bool {
  every at, hop in hops {
    identical(hop.arc, flight(scene, from, to, hop.frames))
      and is_possible(scene, from, to, push, hop.frames)
      and every earlier in 0..at { hops[earlier].frames < hop.frames }
  }
}

spec fn has_all_possible(scene: Scene, from: Vector, to: Vector, push: Push, hops: [Hop]) -> Bool {
  every frames: HopFrames {
    if is_possible(scene, from, to, push, frames) {
      any hop in hops { hop.frames == frames }
    }
  }
}

spec fn flight(scene: Scene, from: Vector, to: Vector, frames: HopFrames) -> Arc {
  Arc { from, to, seconds: F64(frames) / F64(scene.fps) }
}

// Trying each choice from the natural one upward is trying each flight that the ball could make.
proof fn no_choice_is_left(
  scene: Scene,
  from: Vector,
  to: Vector,
  normal: Vector,
  push: Push,
  choices: [Hop],
  first: Int,
  line: Int,
) {
  require are_possible(scene, from, to, push, choices),
    has_all_possible(scene, from, to, push, choices)
  require 0 <= first < choices.size, hits_line(scene, choices[first].arc, line)
  require every hop in choices {
    not (strangeness(hop.arc, normal, push) < strangeness(choices[first].arc, normal, push))
  }

  require every at in first..choices.size { not is_clear(scene, choices[at].arc) }

  claim is_blocked(scene, from, to, normal, push, choices[first].frames, line)
}
