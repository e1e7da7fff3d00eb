// The flights that the ball could make from one place to the next landing, if there were no
// scenery.
part of route

// The ball's center goes between two places, and meets a surface that faces `normal`.
data Leg { from: Vector, to: Vector, normal: Vector, fps: FrameRate }

// How many frames the flights that are within the ball's speed take. A longer one is higher.
data Choices { shortest: HopFrames, natural: HopFrames, longest: HopFrames }

// The ball's velocity at each end of an arc, and its speed as it sets off.
data Flight { launch: Vector, arrival: Vector, speed: F64 }

fn Leg.new(scene: Scene, from: Vector, landing: Landing) -> Leg {
  normal = landing.normal(from)
  Leg { from, to: landing.point + normal * scene.ball.radius, normal, fps: scene.fps }
}

fn Leg.arc(self, frames: Int) -> Arc {
  Arc { from: @from, to: @to, seconds: F64(frames) / F64(@fps) }
}

fn Leg.hop(self, frames: HopFrames) -> Hop { Hop { arc: @arc(frames), frames, normal: @normal } }

fn Leg.flight(self, frames: Int) -> Flight {
  arc = @arc(frames)
  Flight { launch: arc.launch(), arrival: arc.arrival(), speed: arc.launch().length() }
}

// No flight takes longer than a throw straight up. It's none if even that is too low.
fn Leg.most_frames(self, push: Push) -> Int? {
  longest = try longest_flight(push.top_speed, @to.y - @from.y)
  (longest * F64(@fps)).floor().to_int() else panic("a flight's time is finite")
}

// What the ball can do with each push, which is none if no flight is within its speed.
fn Leg.choices(self, pushes: [Push]) -> List<Choices?> {
  // A leg can have thousands of pushes and of flights, so each flight is worked out just once.
  var flights = List<Flight>(), choices = List<Choices?>()
  for push in pushes {
    end = max(@most_frames(push) else 0, 0) + 1
    while flights.size < end { flights.push(@flight(flights.size)) }
    choices.push(choose(flights[..end], @normal, push))
  }

  choices
}

// Each flight's position in `flights` is its number of frames.
fn choose(flights: [Flight], normal: Vector, push: Push) -> Choices? {
  var choices: Choices? = none, least = 0.0
  for frames in 2..flights.size {
    if not (flights[frames].speed <= push.top_speed) { continue }
    how_strange = strangeness(flights[frames], normal, push)
    if choices is some(shorter) and not (how_strange < least) {
      choices = Choices { ..shorter, longest: frames }
    } else {
      choices = Choices {
        shortest: choices?.shortest else frames,
        natural: frames,
        longest: frames,
      }

      least = how_strange
    }
  }

  choices
}

// How unlike the natural bounce a flight is, if it ends on a surface that faces `normal`.
fn strangeness(flight: Flight, normal: Vector, push: Push) -> F64 {
  // Raising is no cure for an arc that goes through a ceiling that it leaves or lands on.
  if push.normal is some(left) and enters_ceiling(flight.launch, left) { return F64.infinity() }
  if enters_ceiling(-flight.arrival, normal) { return F64.infinity() }

  // Height counts for more than sideways speed, since it's what shows how lively the ball is.
  (flight.launch - push.natural).times(vec2(0.5, 1.0)).length()
}

// Whether `direction` leads into a surface that faces `normal`, and that surface is overhead.
fn enters_ceiling(direction: Vector, normal: Vector) -> Bool {
  normal.y < 0.0 and direction.dot(normal) < 0.0
}
