// Looks ahead through all of the routes at once. What the ball can do after a landing depends only
// on its last arc and on the frame, so the routes that share that arc are followed together.
part of route

// Which of the routes that share an arc is preferred. Higher is better, and the lowest is 1. Only a
// race between starts has more than one rank.
type Rank = distinct Int

// How many landings a route reaches in all.
type Reach = distinct Int

// `reached` is the most landings that any route reaches. If only its pin keeps the ball from the
// next, `nearest_frame` is the one to offer for it.
//
// `outlooks[landing][frames]` is for an arc of that many frames to that landing. It has the most
// landings that are reached by setting off along it on each frame, or 0 if that isn't allowed.
data Plan { reached: Int, nearest_frame: Int?, outlooks: List<List<Timeline<Reach>>> }

// Every way in which the ball can come to be at one point.
data Front { point: Vector, ways: List<Way> }

// The ball arrives by an arc of `frames`, and so sets off with `push`. `times` has the best rank
// of the routes that do that on each frame.
data Way { frames: Int, push: Push, times: Timeline<Rank> }

// The frames of each arc that some route takes to a landing, and of the arcs that may follow it.
data Links { frames: List<Int>, next: List<Span> }

fn Plan.new(scene: Scene, start: Vector) -> Plan {
  claim every hops: List<Hop> {
    if is_allowed(scene, start, hops) { hops.size <= result.reached }
  }

  claim is_best_offer(scene, start, result.reached, result.nearest_frame)
  claim if result.nearest_frame is not none { scene.landings.get(result.reached)?.pin is not none }

  var front = Front.at_start(scene, start), links = List<Links>(), nearest_frame: Int? = none
  var spans = front.spans(scene, 0)
  for index, landing in scene.landings {
    invariant links.size == index and nearest_frame is none and front.has_all(scene, start, index)
    invariant if index < scene.landings.size {
      front.are_spans(scene, scene.landings[index], spans)
    }

    arrived = front.fly(scene, landing, spans)
    proof arrivals_are_known(scene, start, index, front, arrived)
    front = arrived.keeping(landing.pin)
    proof routes_are_known(scene, start, index, arrived, front)
    if front.ways.is_empty() {
      if landing.pin is some(pin) { nearest_frame = frame_to_offer(arrived.times(), pin) }
      proof none_goes_further(scene, start, index, front)
      proof offer_is_best(scene, start, index, arrived, front, nearest_frame)
      break
    }

    spans = front.spans(scene, index + 1)
    links.push(Links { frames: front.ways.map(way => way.frames), next: copy spans })
  }

  Plan { reached: links.size, nearest_frame, outlooks: look_back(scene, links) }
}

// The most landings that are reached by each arc to a landing, if it begins on `frame`.
fn Plan.outlook(self, index: Int, frame: Int) -> List<Int> {
  @outlooks[index].map(line => Int(line.at(frame)))
}

fn Front.at_start(scene: Scene, start: Vector) -> Front {
  push = first_push(scene, start, scene.landings[0])
  Front { point: start, ways: [Way { frames: 0, push, times: Timeline.only(1, Rank(1)) }] }
}

// For each way, the frames of the arcs that it may take to a landing. There are none after the
// last.
fn Front.spans(self, scene: Scene, index: Int) -> List<Span> {
  claim if scene.landings.get(index) is some(next) { @are_spans(scene, next, result) }

  no_arcs = Span { first: 0, end: 0 }
  landing = scene.landings.get(index) else return @ways.map(_ => no_arcs)
  Leg(scene, @point, landing).choices(@ways.map(way => way.push)).map(found => {
    choices = found else return no_arcs
    lowest = if landing.pin is none { choices.natural } else { choices.shortest }
    Span { first: lowest, end: choices.longest + 1 }
  })
}

// The ways in which the ball can arrive at the next landing, on any frame, from the lowest arc up.
fn Front.fly(self, scene: Scene, landing: Landing, spans: [Span]) -> Front {
  claim if @are_spans(scene, landing, spans) { result.comes_after(self, scene, landing) }

  leg = Leg(scene, @point, landing)
  var ways = List<Way>()
  if scene.obstacle_at(leg.to) is not none { return Front { point: leg.to, ways } }

  departures = timeline.spread(@ways.map(way => copy way.times), spans, end_of(spans))
  for frames in 2..departures.size {
    invariant every done in 2..frames {
      if departures[done].highest() > 0 and is_clear(scene, leg.arc(done)) {
        any way in ways {
          identical(way.push, bounce_push(scene, leg.hop(done).impact())) and every frame: Int {
            if departures[done].has(frame) { way.times.has(frame + done) }
          }
        }
      }
    }

    hop = leg.hop(frames)
    if departures[frames].highest() > 0 and obstacle(scene, hop.arc) is none {
      times = departures[frames].delayed(frames)
      ways.push(Way { frames, push: bounce_push(scene, hop.impact()), times })
    }
  }

  Front { point: leg.to, ways }
}

fn end_of(spans: [Span]) -> Size { spans.map(span => span.end).max() else 0 }

// Just the ways that are on time.
fn Front.keeping(self, pin: Pin?) -> Front {
  claim result.keeps(self, pin)

  frame = pin else return copy self
  ways = @ways.map(way => Way { ..way, times: Timeline.only(frame, way.times.at(frame)) })
  Front { point: @point, ways: ways.filter(way => way.times.highest() > 0) }
}

// The frames on which the ball can be here.
fn Front.times(self) -> Timeline<Rank> {
  claim every way in @ways { result.includes(way.times) }

  var times = Timeline.always(Rank(0))
  for way in @ways { times = times.merged(way.times) }
  times
}

// Of the frames on which a landing can be, the one to offer in place of its pin.
fn frame_to_offer(times: Timeline<Rank>, pin: Pin) -> Int? {
  claim every frame: Int {
    if times.has(frame) { result is some(offered) and is_no_worse(offered, frame, pin) }
  }

  times.frames_nearest(pin).min_by(frame => offer_order(frame, pin))
}

// The nearest comes first, and then the earlier. One that's too late to pin is a last resort.
fn offer_order(frame: Int, pin: Pin) -> (Bool, Int, Int) {
  (frame > latest_pin, (frame - pin).abs(), frame)
}

// Works out each landing's outlooks from those of the next.
fn look_back(scene: Scene, links: [Links]) -> List<List<Timeline<Reach>>> {
  var outlooks = List.filled(links.size + 1, List<Timeline<Reach>>())
  for index, arcs in reverse links {
    var later = copy outlooks[index + 1]
    later.grow_to(end_of(arcs.next), Timeline.always(0))
    for at, onward in timeline.gather(later, arcs.next) {
      var line = onward.merged(Timeline.always(Reach(index + 1)))
      if scene.landings[index].pin is some(pin) { line = Timeline.only(pin, line.at(pin)) }

      frames = arcs.frames[at]
      outlooks[index].grow_to(frames + 1, Timeline.always(0))
      outlooks[index][frames] = line.delayed(-frames)
    }
  }

  outlooks
}
