// The flights that the ball could make from one place to the next landing, if there were no
// scenery.
part of route

// The ball's center goes between two places, and meets a surface that faces `normal`.
data Leg { from: Vector, to: Vector, normal: Vector, fps: FrameRate }

// How many frames the flights that are within the ball's speed take. A longer one is higher.
data Choices { shortest: HopFrames, natural: HopFrames, longest: HopFrames }

// The ball's velocity at each end of an arc, and its speed as it sets off.
data Flight { launch: Vector, arrival: Vector, speed: F64 }

fn Leg.new(scene: Scene, from: Vector, landing: Landing) -> Leg {
  normal = landing.normal(from)
  Leg { from, to: landing.point + normal * scene.ball.radius, normal, fps: scene.fps }
}

fn Leg.arc(self, frames: Int) -> Arc {
  Arc { from: @from, to: @to, seconds: F64(frames) / F64(@fps) }
}

fn Leg.hop(self, frames: HopFrames) -> Hop { Hop { arc: @arc(frames), frames, normal: @normal } }

fn Leg.flight(self, frames: Int) -> Flight {
  arc = @arc(frames)
  Flight { launch: arc.launch(), arrival: arc.arrival(), speed: arc.launch().length() }
}

// No flight takes longer than a throw straight up. It's none if even that is too low.
fn Leg.most_frames(self, push: Push) -> Int? {
  longest = try longest_flight(push.top_speed, @to.y - @from.y)
  (longest * F64(@fps)).floor().to_int() else panic("a flight's time is finite")
}

// What the ball can do with each push, which is none if no flight is within its speed.
fn Leg.choices(self, pushes: [Push]) -> List<Choices?> {
  claim result.size == pushes.size
  claim every at, push in pushes { are_choices(self, push, result[at]) }

  // A leg can have thousands of pushes and of flights, so each flight is worked out just once.
  var flights = List<Flight>(), choices = List<Choices?>()
  for at, push in pushes {
    invariant are_flights(self, flights) and choices.size == at
    invariant every done in 0..at { are_choices(self, pushes[done], choices[done]) }

    end = max(@most_frames(push) else 0, 0) + 1
    while flights.size < end {
      invariant are_flights(self, flights)

      flights.push(@flight(flights.size))
    }

    choices.push(@choose(flights[..end], push))
  }

  choices
}

// Every flight that's possible is within the choices, and none that's shorter than the natural one
// is as near to the ball's own bounce.
spec fn are_choices(leg: Leg, push: Push, found: Choices?) -> Bool {
  choices = found else return every frames: HopFrames { not is_possible(leg, push, frames) }
  is_natural(leg, push, choices.natural) and every frames: HopFrames {
    if is_possible(leg, push, frames) {
      choices.shortest <= frames <= choices.longest
        and (frames >= choices.natural or not is_natural(leg, push, frames))
    }
  }
}

// Each flight's position in the list is its number of frames.
spec fn are_flights(leg: Leg, flights: [Flight]) -> Bool {
  every frames, flight in flights { identical(flight, leg.flight(frames)) }
}

fn Leg.choose(self, flights: [Flight], push: Push) -> Choices? {
  proved require are_flights(self, flights)
  proved require every frames: HopFrames {
    is_possible(self, push, frames)
      == (frames < flights.size and flights[frames].speed <= push.top_speed)
  }

  claim are_choices(self, push, result)

  var choices: Choices? = none, least = 0.0
  for frames in 2..flights.size {
    invariant if choices is some(so_far) {
      so_far.natural < frames
        and so_far.shortest < frames
        and is_possible(self, push, so_far.natural)
        and identical(least, strangeness(flights[so_far.natural], @normal, push))
    }

    invariant every done in 2..frames {
      if is_possible(self, push, done) {
        other = strangeness(flights[done], @normal, push)
        choices is some(so_far)
          and so_far.shortest <= done <= so_far.longest
          and if done < so_far.natural { least < other } else { least <= other }
      }
    }

    if not (flights[frames].speed <= push.top_speed) { continue }
    how_strange = strangeness(flights[frames], @normal, push)
    if how_strange.is_nan() { panic("a flight's velocity is finite") }
    if choices is some(shorter) and not (how_strange < least) {
      choices = Choices { ..shorter, longest: frames }
    } else {
      choices = Choices {
        shortest: choices?.shortest else frames,
        natural: frames,
        longest: frames,
      }

      least = how_strange
    }
  }

  choices
}

// How unlike the natural bounce a flight is, if it ends on a surface that faces `normal`.
fn strangeness(flight: Flight, normal: Vector, push: Push) -> F64 {
  // Raising is no cure for an arc that goes through a ceiling that it leaves or lands on.
  if push.normal is some(left) and enters_ceiling(flight.launch, left) { return F64.infinity() }
  if enters_ceiling(-flight.arrival, normal) { return F64.infinity() }

  // Height counts for more than sideways speed, since it's what shows how lively the ball is.
  (flight.launch - push.natural).times(vec2(0.5, 1.0)).length()
}

// Whether `direction` leads into a surface that faces `normal`, and that surface is overhead.
fn enters_ceiling(direction: Vector, normal: Vector) -> Bool {
  normal.y < 0.0 and direction.dot(normal) < 0.0
}
