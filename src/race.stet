// Finds the best of several starts. Their routes soon share arcs, so they're all followed at once.
// Each route carries the rank of the throw that it began with, and timelines keep the highest.
part of route

// From `start`, the ball gets to `reached` landings. If only its pin keeps it from the next,
// `nearest_frame` is the one to offer for that.
pub data Trial { start: Vector, reached: Int, nearest_frame: Int? = none }

// How a route begins: the position of its start, and whether its first arc is raised.
data Throw { start: Int, is_raised: Bool }

// Every throw, from the least preferred to the most.
data Ranking { throws: List<Throw> }

// A throw that isn't raised is preferred to all that are, and then one from an earlier start.
fn Ranking.new(start_count: Int) -> Ranking {
  var throws = List<Throw>()
  for is_raised in [true, false] {
    for start in reverse 0..start_count { throws.push(Throw { start, is_raised }) }
  }

  Ranking { throws }
}

fn Ranking.rank_of(self, throw: Throw) -> Rank {
  Rank(1 + (@throws.find(throw) else panic("every throw is ranked")))
}

fn Ranking.throw_at(self, rank: Rank) -> Throw { @throws[Int(rank) - 1] }

// It does so on some frame, though that needn't be the mark's pin.
pub fn Trial.gets_to_first_mark(self) -> Bool { @reached > 0 or @nearest_frame is not none }

// It gets further, or has a better frame to offer.
pub fn Trial.beats(self, other: Trial, scene: Scene) -> Bool {
  if @reached != other.reached { return @reached > other.reached }
  frame = @nearest_frame else return false
  rival_frame = other.nearest_frame else return true
  pin = scene.landings[@reached].pin else panic("a frame is only offered in place of a pin")
  offer_order(frame, pin) < offer_order(rival_frame, pin)
}

// This races them, but only as far as that mark.
pub fn any_gets_to_first_mark(scene: Scene, starts: [Vector]) -> Bool {
  race(scene.cut_short(1), starts) is some(best) and best.gets_to_first_mark()
}

// The first of the starts that get furthest with no planning. If they reach every landing, one
// whose first arc isn't raised comes before the others.
pub fn direct_race(scene: Scene, starts: [Vector]) -> Trial? {
  routes = starts.map(start => direct_route(scene, start))
  at = try routes.find_min_by(hops => {
    (-hops.size, hops.size == scene.landings.size and hops[0].raised is not none)
  })

  Trial { start: starts[at], reached: routes[at].size }
}

// Of the starts that no other beats, the first whose first arc needn't be raised, or else the
// first.
pub fn race(scene: Scene, starts: [Vector]) -> Trial? {
  var best = Trial { start: try starts.first(), reached: 0 }
  ranking = Ranking(starts.size)
  var arrived = List.filled_by(starts.size, at => first_arcs(scene, starts, at, ranking))
  for index, landing in scene.landings {
    fronts = joined(arrived.map(front => front.keeping(landing.pin)))
    rank = fronts.flat_map(front => front.ways.map(way => way.times.highest())).max() else {
      pin = landing.pin else return best
      var times = Timeline.always(Rank(0))
      for front in arrived { times = times.merged(front.times()) }
      frame = frame_to_offer(times, pin) else return best
      return Trial {
        start: starts[ranking.throw_at(times.at(frame)).start],
        reached: index,
        nearest_frame: frame,
      }
    }

    best = Trial { start: starts[ranking.throw_at(rank).start], reached: index + 1 }
    next = scene.landings.get(index + 1) else break
    arrived = fronts.map(front => front.fly(scene, next, front.spans(scene, index + 1)))
  }

  best
}

// The ways in which the ball can arrive at the first landing from one start, each with its rank.
fn first_arcs(scene: Scene, starts: [Vector], start: Int, ranking: Ranking) -> Front {
  (landing, front) = (scene.landings[0], Front.at_start(scene, starts[start]))
  (plain, raised) = (
    ranking.rank_of(Throw { start, is_raised: false }),
    ranking.rank_of(Throw { start, is_raised: true }),
  )

  spans = front.spans(scene, 0)
  var arrived = front.fly(scene, landing, spans)
  for edit way in arrived.ways {
    is_raised = landing.pin is none and way.frames > spans[0].first
    way.times = Timeline.only(1 + way.frames, if is_raised { raised } else { plain })
  }

  arrived
}

// One front for each point. There can be two, since a wall can be hit from either side.
fn joined(take fronts: List<Front>) -> List<Front> {
  var distinct = List<Front>()
  for front in take fronts {
    if edit distinct.first_where(other => other.point == front.point) is some(same) {
      same.ways.append(take front.ways)
    } else {
      distinct.push(front)
    }
  }

  distinct
}
