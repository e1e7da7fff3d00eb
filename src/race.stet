// Finds the best of several starts. Their routes soon share arcs, so they're all followed at once.
// Each route carries a score that says where it began, and timelines keep the highest.
part of route

// From `start`, the ball gets to `reached` landings. If only its pin keeps it from the next,
// `nearest_frame` is the one to offer for that.
pub data Trial { start: Vector, reached: Int, nearest_frame: Int? = none }

// It does so on some frame, though that needn't be the mark's pin.
pub fn Trial.gets_to_first_mark(self) -> Bool { @reached > 0 or @nearest_frame is not none }

// It gets further, or has a better frame to offer.
pub fn Trial.beats(self, other: Trial, scene: Scene) -> Bool {
  if @reached != other.reached { return @reached > other.reached }
  frame = @nearest_frame else return false
  rival_frame = other.nearest_frame else return true
  pin = scene.landings[@reached].pin else panic("a frame is only offered in place of a pin")
  offer_rank(frame, pin) < offer_rank(rival_frame, pin)
}

// This races them, but only as far as that mark.
pub fn any_gets_to_first_mark(scene: Scene, starts: [Vector]) -> Bool {
  race(scene.cut_short(1), starts) is some(best) and best.gets_to_first_mark()
}

// The first of the starts that get furthest with no planning. If they reach every landing, one
// whose first arc isn't raised comes before the others.
pub fn direct_race(scene: Scene, starts: [Vector]) -> Trial? {
  routes = starts.map(start => direct_route(scene, start))
  at = try routes.find_min_by(hops => {
    (-hops.size, hops.size == scene.landings.size and hops[0].raised is not none)
  })

  Trial { start: starts[at], reached: routes[at].size }
}

// Of the starts that no other beats, the first whose first arc needn't be raised, or else the
// first.
pub fn race(scene: Scene, starts: [Vector]) -> Trial? {
  var best = Trial { start: try starts.first(), reached: 0 }
  var arrived = List.filled_by(starts.size, at => first_arcs(scene, starts, at))
  for index, landing in scene.landings {
    fronts = joined(arrived.map(front => front.keeping(landing.pin)))
    score = fronts.flat_map(front => front.ways.map(way => way.times.highest())).max() else {
      pin = landing.pin else return best
      var times = Timeline.always(0)
      for front in arrived { times = times.merged(front.times()) }
      frame = frame_to_offer(times, pin) else return best
      return Trial {
        start: scored_start(starts, times.at(frame)),
        reached: index,
        nearest_frame: frame,
      }
    }

    best = Trial { start: scored_start(starts, score), reached: index + 1 }
    next = scene.landings.get(index + 1) else break
    arrived = fronts.map(front => front.fly(scene, next, front.spans(scene, index + 1)))
  }

  best
}

// An earlier start scores higher, and an arc that isn't raised outscores all that are.
fn first_arcs(scene: Scene, starts: [Vector], at: Int) -> Front {
  (landing, front) = (scene.landings[0], Front.at_start(scene, starts[at]))
  spans = front.spans(scene, 0)
  var arrived = front.fly(scene, landing, spans)
  for edit way in arrived.ways {
    is_raised = landing.pin is none and way.frames > spans[0].first
    way.times = Timeline.only(1 + way.frames, starts.size * (if is_raised { 1 } else { 2 }) - at)
  }

  arrived
}

fn scored_start(starts: [Vector], score: Int) -> Vector { starts[(-score).floor_mod(starts.size)] }

// One front for each point. There can be two, since a wall can be hit from either side.
fn joined(take fronts: List<Front>) -> List<Front> {
  var distinct = List<Front>()
  for front in take fronts {
    if edit distinct.first_where(other => other.point == front.point) is some(same) {
      same.ways.append(take front.ways)
    } else {
      distinct.push(front)
    }
  }

  distinct
}
