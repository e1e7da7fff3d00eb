// Looks ahead through all of the routes at once. What the ball can do after a landing depends only
// on its last arc, so the routes that share that arc are followed together.
part of route

// `reached` is the most landings that any route reaches. `outlooks[landing][frames]` is the most
// that are reached by way of an arc of that many frames to that landing, or 0 if there's no such
// arc.
data Plan { reached: Int, outlooks: List<List<Int>> }

// Every way in which the ball can come to be at one point.
data Front { point: Vector, ways: List<Way> }

// The ball arrives by an arc of `frames`, and so sets off with `push`.
data Way { frames: Int, push: Push }

// The arcs that take at least `first` frames, and fewer than `end`.
data Span { first: Int, end: Int }

// An arc that some route takes, and the arcs that may follow it.
data Link { frames: Int, next: Span }

fn Plan.new(scene: Scene, start: Vector) -> Plan {
  var front = Front.at_start(scene, start), links = List<List<Link>>()
  var spans = front.spans(scene, 0)
  for index, landing in scene.landings {
    front = front.fly(scene, landing, spans)
    if front.ways.is_empty() { break }
    spans = front.spans(scene, index + 1)
    links.push(List.filled_by(spans.size, at => Link {
      frames: front.ways[at].frames,
      next: spans[at],
    }))
  }

  Plan { reached: links.size, outlooks: look_back(links) }
}

fn Front.at_start(scene: Scene, start: Vector) -> Front {
  Front {
    point: start,
    ways: [Way { frames: 0, push: first_push(scene, start, scene.landings[0]) }],
  }
}

// For each way, the arcs that the ball may take to a landing. There are none after the last.
fn Front.spans(self, scene: Scene, index: Int) -> List<Span> {
  no_arcs = Span { first: 0, end: 0 }
  landing = scene.landings.get(index) else return @ways.map(_ => no_arcs)
  Leg(scene, @point, landing).choices(@ways.map(way => way.push)).map(found => {
    choices = found else return no_arcs
    Span { first: choices.natural, end: choices.longest + 1 }
  })
}

// The ways in which the ball can arrive at the next landing, from the lowest arc to the highest.
fn Front.fly(self, scene: Scene, landing: Landing, spans: [Span]) -> Front {
  leg = Leg(scene, @point, landing)
  var ways = List<Way>()
  if scene.obstacle_at(leg.to) is not none { return Front { point: leg.to, ways } }

  for frames in 2..(spans.map(span => span.end).max() else 0) {
    hop = leg.hop(frames)
    if spans.any(span => span.first <= frames < span.end) and obstacle(scene, hop.arc) is none {
      ways.push(Way { frames, push: bounce_push(scene, hop.impact()) })
    }
  }

  Front { point: leg.to, ways }
}

// Works out each landing's outlooks from those of the next.
fn look_back(links: [List<Link>]) -> List<List<Int>> {
  var outlooks = List.filled(links.size + 1, List<Int>())
  for index, arcs in reverse links {
    later = outlooks[index + 1]
    var here = List.filled(arcs[arcs.size - 1].frames + 1, 0)
    for arc in arcs {
      onward = later[min(arc.next.first, later.size)..min(arc.next.end, later.size)]
      here[arc.frames] = max(onward.max() else 0, index + 1)
    }

    outlooks[index] = here
  }

  outlooks
}
