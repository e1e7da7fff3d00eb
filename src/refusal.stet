// What it means for a landing to be out of reach. Only claims use these.
part of route

// No route that's allowed reaches the landing, though one reaches all that come before it, and the
// reason is true of that one. A frame is offered if any would work, and none that works is better.
pub spec fn is_out_of_reach(scene: Scene, start: Vector, miss: OutOfReach) -> Bool {
  offer = if miss.reason is :wrong_frame(nearest) { some(nearest) } else { none }
  (every hops: List<Hop> {
    if is_allowed(scene, start, hops) { hops.size <= miss.landing }
  })
    and (any reached: List<Hop> { is_stuck_after(scene, start, reached, miss) })
    and is_best_offer(scene, start, miss.landing, offer)
}

spec fn is_stuck_after(scene: Scene, start: Vector, hops: [Hop], miss: OutOfReach) -> Bool {
  if hops.size != miss.landing or hops.size >= scene.landings.size { return false }
  landing = scene.landings[miss.landing]
  (from, push) = setting_off(scene, start, hops)
  is_route(scene, start, hops)
    and is_allowed(scene, start, hops)
    and is_true(miss.reason, scene, from, push, landing)
}

// Whichever way the ball gets to the landing, it's off its pin, and no nearer to it than the offer.
spec fn is_best_offer(scene: Scene, start: Vector, index: Int, offer: Int?) -> Bool {
  landing = scene.landings.get(index) else return true
  every hops: List<Hop> {
    if hops.size == index and is_allowed(scene, start, hops) {
      (from, push) = setting_off(scene, start, hops)
      every frames: HopFrames {
        if may_fly(scene, from, push, landing, frames) {
          misses_pin(landing, 1 + frames_in(hops) + frames, offer)
        }
      }
    }
  }
}

spec fn misses_pin(landing: Landing, frame: Int, offer: Int?) -> Bool {
  landing.pin is some(pin)
    and frame != pin
    and offer is some(offered)
    and is_no_worse(offered, frame, pin)
}

// It's nearer to the pin, or as near and no later. But any frame that can be pinned comes first.
spec fn is_no_worse(offered: Int, frame: Int, pin: Int) -> Bool {
  if (offered > 1_000_000) != (frame > 1_000_000) { return frame > 1_000_000 }
  (gap, other_gap) = (max(offered - pin, pin - offered), max(frame - pin, pin - frame))
  gap < other_gap or (gap == other_gap and offered <= frame)
}

spec fn is_true(reason: Reason, scene: Scene, from: Vector, push: Push, landing: Landing) -> Bool {
  leg = Leg(scene, from, landing)
  match reason {
    :no_room(line) => any surface in scene.surfaces {
      surface.line == line and surface.segment.distance(leg.to) < scene.ball.clearance()
    }
    :too_high => push.top_speed * push.top_speed - 2.0 * gravity * (leg.to.y - from.y) < 0.0
    :too_far => every frames: HopFrames { not is_possible(leg, push, frames) }
    :wrong_frame(_) => landing.pin is not none
    :blocked(line) => any natural: HopFrames { is_blocked(scene, leg, push, natural, line) }
  }
}

// The natural arc hits the scenery on `line`, and each higher one that the ball could make hits
// something too.
spec fn is_blocked(scene: Scene, leg: Leg, push: Push, natural: HopFrames, line: Int) -> Bool {
  is_natural(leg, push, natural)
    and hits_line(scene, leg.arc(natural), line)
    and every frames: HopFrames {
      if is_possible(leg, push, frames) and frames >= natural {
        not is_clear(scene, leg.arc(frames))
      }
    }
}

spec fn hits_line(scene: Scene, arc: Arc, line: Int) -> Bool {
  any surface in scene.surfaces {
    surface.line == line and not arc.clears(surface.segment, scene.ball.clearance())
  }
}
