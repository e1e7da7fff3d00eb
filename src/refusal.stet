// What it means for a landing to be out of reach. Only claims use these.
part of route

// A route reaches each landing before the one that's missed, and the reason for missing it is true.
pub spec fn is_out_of_reach(scene: Scene, start: Vector, miss: OutOfReach) -> Bool {
  any reached: List<Hop> { is_stuck_after(scene, start, reached, miss) }
}

spec fn is_stuck_after(scene: Scene, start: Vector, hops: [Hop], miss: OutOfReach) -> Bool {
  if hops.size != miss.landing or hops.size >= scene.landings.size { return false }
  landing = scene.landings[miss.landing]
  (from, push) = setting_off(scene, start, hops)
  is_route(scene, start, hops) and is_true(miss.reason, scene, from, push, landing)
}

spec fn is_true(reason: Reason, scene: Scene, from: Vector, push: Push, landing: Landing) -> Bool {
  leg = Leg(scene, from, landing)
  match reason {
    :no_room(line) => any surface in scene.surfaces {
      surface.line == line and surface.segment.distance(leg.to) < scene.ball.clearance()
    }
    :too_high => push.top_speed * push.top_speed - 2.0 * gravity * (leg.to.y - from.y) < 0.0
    :too_far => every frames: HopFrames { not is_possible(leg, push, frames) }
    :wrong_frame(_) => landing.pin is not none
    :blocked(line) => any natural: HopFrames { is_blocked(scene, leg, push, natural, line) }
  }
}

// The natural arc hits the scenery on `line`, and each higher one that the ball could make hits
// something too.
spec fn is_blocked(scene: Scene, leg: Leg, push: Push, natural: HopFrames, line: Int) -> Bool {
  is_natural(leg, push, natural)
    and hits_line(scene, leg.arc(natural), line)
    and every frames: HopFrames {
      if is_possible(leg, push, frames) and frames >= natural {
        not is_clear(scene, leg.arc(frames))
      }
    }
}

spec fn hits_line(scene: Scene, arc: Arc, line: Int) -> Bool {
  any surface in scene.surfaces {
    surface.line == line and not arc.clears(surface.segment, scene.ball.clearance())
  }
}

// No flight that the ball could make is nearer to its own bounce.
spec fn is_natural(leg: Leg, push: Push, natural: HopFrames) -> Bool {
  is_possible(leg, push, natural) and every frames: HopFrames {
    if is_possible(leg, push, frames) {
      not (strangeness(leg.flight(frames), leg.normal, push)
        < strangeness(leg.flight(natural), leg.normal, push))
    }
  }
}

// The flight is within the ball's speed, and takes no longer than a throw straight up would.
spec fn is_possible(leg: Leg, push: Push, frames: HopFrames) -> Bool {
  longest_flight(push.top_speed, leg.to.y - leg.from.y) is some(longest)
    and (longest * F64(leg.fps)).floor().to_int() is some(most_frames)
    and frames <= most_frames
    and leg.arc(frames).launch().length() <= push.top_speed
}
