// Which routes the rules allow, and what a sound route is like. Only claims use these.
part of route

// The hops go from the start through the first `hops.size` landings, by arcs that the ball may
// take, and keep those landings' pins.
pub spec fn is_allowed(scene: Scene, start: Vector, hops: [Hop]) -> Bool {
  last = hops.last() else return true
  earlier = hops[..hops.size - 1]
  if earlier.size >= scene.landings.size { return false }

  landing = scene.landings[earlier.size]
  (from, push) = setting_off(scene, start, earlier)
  is_allowed(scene, start, earlier)
    and follows_leg(last, Leg(scene, from, landing))
    and may_fly(scene, from, push, landing, last.frames)
    and is_on_time(landing, 1 + frames_in(hops))
}

pub spec fn frames_in(hops: [Hop]) -> Int { hops.sum(hop => Int(hop.frames)) }

pub spec fn is_on_time(landing: Landing, frame: Int) -> Bool {
  if landing.pin is some(pin) { frame == pin } else { true }
}

spec fn follows_leg(hop: Hop, leg: Leg) -> Bool {
  identical(hop.arc, leg.arc(hop.frames)) and identical(hop.normal, leg.normal)
}

// The arc is clear and within the ball's speed. Unless it's pinned, it's the natural one or higher.
spec fn may_fly(
  scene: Scene,
  from: Vector,
  push: Push,
  landing: Landing,
  frames: HopFrames,
) -> Bool {
  leg = Leg(scene, from, landing)
  is_possible(leg, push, frames)
    and has_room(scene, leg.to)
    and is_clear(scene, leg.arc(frames))
    and (landing.pin is not none or is_high_enough(leg, push, frames))
}

spec fn is_high_enough(leg: Leg, push: Push, frames: HopFrames) -> Bool {
  any natural: HopFrames { is_natural(leg, push, natural) and natural <= frames }
}

spec fn has_room(scene: Scene, center: Vector) -> Bool {
  every surface in scene.surfaces {
    not (surface.segment.distance(center) < scene.ball.clearance())
  }
}

// No flight that the ball could make is nearer to its own bounce.
spec fn is_natural(leg: Leg, push: Push, natural: HopFrames) -> Bool {
  is_possible(leg, push, natural) and every frames: HopFrames {
    if is_possible(leg, push, frames) {
      not (strangeness(leg.flight(frames), leg.normal, push)
        < strangeness(leg.flight(natural), leg.normal, push))
    }
  }
}

// The flight is within the ball's speed, and takes no longer than a throw straight up would.
spec fn is_possible(leg: Leg, push: Push, frames: HopFrames) -> Bool {
  longest_flight(push.top_speed, leg.to.y - leg.from.y) is some(longest)
    and (longest * F64(leg.fps)).floor().to_int() is some(most_frames)
    and frames <= most_frames
    and leg.arc(frames).launch().length() <= push.top_speed
}

// The hops are one unbroken path from the start through the first `hops.size` landings. Each lasts
// its number of frames and clears all of the scenery, and none begins faster than the last ended.
pub spec fn is_route(scene: Scene, start: Vector, hops: [Hop]) -> Bool {
  hops.size <= scene.landings.size
    and joins_up(start, hops)
    and never_speeds_up(hops)
    and every at, hop in hops {
      lands_on(scene, hop, scene.landings[at])
        and lasts_its_frames(scene, hop)
        and is_clear(scene, hop.arc)
    }
}

// The round ball at `center` is one radius from the mark, straight out from its surface.
pub spec fn touches(scene: Scene, center: Vector, normal: Vector, landing: Landing) -> Bool {
  is_normal(landing.surface.segment.to - landing.surface.segment.from, normal)
    and identical(center, landing.point + normal * scene.ball.radius)
}

pub spec fn lands_on(scene: Scene, hop: Hop, landing: Landing) -> Bool {
  touches(scene, hop.arc.to, hop.normal, landing)
    and is_right_side(landing, hop.normal, hop.arc.from)
}

pub spec fn joins_up(start: Vector, hops: [Hop]) -> Bool {
  every i, hop in hops {
    identical(hop.arc.from, if i == 0 { start } else { hops[i - 1].arc.to })
  }
}

pub spec fn lasts_its_frames(scene: Scene, hop: Hop) -> Bool {
  identical(hop.arc.seconds, F64(hop.frames) / F64(scene.fps))
}

pub spec fn never_speeds_up(hops: [Hop]) -> Bool {
  every i in 1..hops.size {
    hops[i].arc.launch().length() <= hops[i - 1].arc.arrival().length()
  }
}

pub spec fn is_clear(scene: Scene, arc: Arc) -> Bool {
  every surface in scene.surfaces { arc.clears(surface.segment, scene.ball.clearance()) }
}
