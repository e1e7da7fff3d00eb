// Why the planner misses no route, and why the hops that are taken keep the rules.
part of route

// The ball can be here on that frame, and set off with that push.
spec fn Front.has(self, push: Push, frame: Int) -> Bool {
  any way in @ways { identical(way.push, push) and way.times.has(frame) }
}

// It has the end of every allowed route through `count` landings.
spec fn Front.has_all(self, scene: Scene, start: Vector, count: Int) -> Bool {
  every hops: List<Hop> {
    if hops.size == count and is_allowed(scene, start, hops) {
      (from, push) = setting_off(scene, start, hops)
      identical(from, @point) and @has(push, 1 + frames_in(hops))
    }
  }
}

// Each way's span has every arc that it may take to the landing.
spec fn Front.are_spans(self, scene: Scene, landing: Landing, spans: [Span]) -> Bool {
  spans.size == @ways.size and every at, way in @ways {
    every frames: HopFrames {
      if may_fly(scene, @point, way.push, landing, frames) {
        spans[at].first <= frames < spans[at].end
      }
    }
  }
}

// It has wherever each arc from `earlier` to the landing leaves the ball.
spec fn Front.comes_after(self, earlier: Front, scene: Scene, landing: Landing) -> Bool {
  leg = Leg(scene, earlier.point, landing)
  identical(@point, leg.to) and every way in earlier.ways {
    every frames: HopFrames {
      if may_fly(scene, earlier.point, way.push, landing, frames) {
        every frame: Int {
          if way.times.has(frame) {
            @has(bounce_push(scene, leg.hop(frames).impact()), frame + frames)
          }
        }
      }
    }
  }
}

// It has wherever `arrived` has the ball on time.
spec fn Front.keeps(self, arrived: Front, pin: Pin?) -> Bool {
  identical(@point, arrived.point) and every way in arrived.ways {
    every frame: Int {
      if way.times.has(frame) and (pin is none or pin == frame) { @has(way.push, frame) }
    }
  }
}

// It has the end of every arc to the landing at `index` that can follow an allowed route.
spec fn Front.has_arrivals(self, scene: Scene, start: Vector, index: Int) -> Bool {
  landing = scene.landings.get(index) else return false
  every hops: List<Hop> {
    if hops.size == index and is_allowed(scene, start, hops) {
      (from, push) = setting_off(scene, start, hops)
      leg = Leg(scene, from, landing)
      every frames: HopFrames {
        if may_fly(scene, from, push, landing, frames) {
          identical(@point, leg.to)
            and @has(bounce_push(scene, leg.hop(frames).impact()), 1 + frames_in(hops) + frames)
        }
      }
    }
  }
}

proof fn arrivals_are_known(scene: Scene, start: Vector, index: Int, front: Front, arrived: Front) {
  require 0 <= index < scene.landings.size, front.has_all(scene, start, index)
  require arrived.comes_after(front, scene, scene.landings[index])

  claim arrived.has_arrivals(scene, start, index)
}

proof fn routes_are_known(scene: Scene, start: Vector, index: Int, arrived: Front, front: Front) {
  require 0 <= index < scene.landings.size, arrived.has_arrivals(scene, start, index)
  require front.keeps(arrived, scene.landings[index].pin)

  claim front.has_all(scene, start, index + 1)
}

proof fn none_goes_further(scene: Scene, start: Vector, index: Int, front: Front) {
  require 0 <= index, front.has_all(scene, start, index + 1), front.ways.is_empty()

  claim every hops: List<Hop> {
    if is_allowed(scene, start, hops) { hops.size <= index }
  }

  prove every hops: List<Hop> {
    if is_allowed(scene, start, hops) and hops.size > index {
      is_allowed(scene, start, hops[..index + 1])
    }
  } by {
    beginning_is_allowed(scene, start, hops, index + 1)
  }
}

proof fn beginning_is_allowed(scene: Scene, start: Vector, hops: [Hop], count: Int) {
  require is_allowed(scene, start, hops), 0 <= count <= hops.size

  claim is_allowed(scene, start, hops[..count])

  if count < hops.size {
    beginning_is_allowed(scene, start, hops[..hops.size - 1], count)
  }
}

// What `is_allowed` says of the pins, one landing at a time.
pub proof fn pins_are_kept(scene: Scene, start: Vector, hops: [Hop]) {
  require is_allowed(scene, start, hops)

  claim hops.size <= scene.landings.size and every at in 0..hops.size {
    is_on_time(scene.landings[at], 1 + frames_in(hops[..at + 1]))
  }

  if not hops.is_empty() { pins_are_kept(scene, start, hops[..hops.size - 1]) }
}

proof fn offer_is_best(
  scene: Scene,
  start: Vector,
  index: Int,
  arrived: Front,
  front: Front,
  offer: Int?,
) {
  require 0 <= index < scene.landings.size, arrived.has_arrivals(scene, start, index)
  require front.keeps(arrived, scene.landings[index].pin), front.ways.is_empty()
  require if scene.landings[index].pin is some(pin) {
    every way in arrived.ways {
      every frame: Int {
        if way.times.has(frame) { offer is some(offered) and is_no_worse(offered, frame, pin) }
      }
    }
  }

  claim is_best_offer(scene, start, index, offer)
}

proof fn one_more_hop(scene: Scene, start: Vector, hops: [Hop], hop: Hop) {
  require hops.size < scene.landings.size

  spec landing = scene.landings[hops.size]
  spec from = setting_off(scene, start, hops).0
  spec push = setting_off(scene, start, hops).1

  require is_route(scene, start, hops), is_allowed(scene, start, hops)
  require follows_leg(hop, Leg(scene, from, landing)),
    may_fly(scene, from, push, landing, hop.frames)
  require is_on_time(landing, 1 + frames_in(hops) + hop.frames)

  claim is_route(scene, start, hops + [hop])
  claim is_allowed(scene, start, hops + [hop])

  if hops.last() is some(last) { within_top_speed(scene, last, hop.arc.launch().length()) }

  prove never_speeds_up(hops + [hop])
}

proof fn within_top_speed(scene: Scene, last: Hop, speed: F64) {
  require speed <= bounce_push(scene, last.impact()).top_speed

  claim speed <= last.arc.arrival().length()
}
