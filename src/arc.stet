// The ball in free flight. Speeds are in centimeters a second.
import vectors { vec2 }
import ./geometry { Segment, Vector }

pub const gravity = 981.0

// Two points and a time leave just one parabola.
pub data Arc { from: Vector, to: Vector, seconds: F64 }

pub fn Arc.position(self, time: F64) -> Vector {
  @from.mix(@to, time / @seconds) + vec2(0.0, gravity * time * (@seconds - time) / 2.0)
}

pub fn Arc.velocity(self, time: F64) -> Vector {
  (@to - @from) / @seconds + vec2(0.0, gravity * (@seconds / 2.0 - time))
}

pub fn Arc.launch(self) -> Vector { @velocity(0.0) }
pub fn Arc.arrival(self) -> Vector { @velocity(@seconds) }

// The other claims name `position` and `velocity`, so this says what they are: the flight of a ball
// that's thrown from one end of the arc, under Earth's gravity, and comes down on the other.
pub proof fn is_free_flight(arc: Arc, time: F64) {
  require arc.from.x.abs() <= 1e7, arc.from.y.abs() <= 1e7
  require arc.to.x.abs() <= 1e7, arc.to.y.abs() <= 1e7
  require 0.001 <= arc.seconds <= 1000.0, 0.0 <= time <= arc.seconds

  claim is_near(arc.position(0.0), arc.from) and is_near(arc.position(arc.seconds), arc.to)
  claim is_near(arc.velocity(time), arc.launch() - vec2(0.0, 981.0 * time))
  claim is_near(arc.position(time), arc.from + arc.launch() * time - vec2(0.0, 490.5 * time * time))
}

spec fn is_near(first: Vector, second: Vector) -> Bool {
  (first.x - second.x).abs() <= 1e-4 and (first.y - second.y).abs() <= 1e-4
}

// Whether the whole curve, and not just its frames, keeps `clearance` away from the segment.
pub fn Arc.clears(self, segment: Segment, clearance: F64) -> Bool {
  @is_far_from(segment, 2.0 * clearance) or @clears_between(0.0, @seconds, segment, clearance)
}

// The segment is well to one side of the arc, or below it. That's quick to see, and true of most.
fn Arc.is_far_from(self, segment: Segment, distance: F64) -> Bool {
  (low, high) = (segment.from.min(segment.to), segment.from.max(segment.to))
  high.x + distance < min(@from.x, @to.x)
    or low.x - distance > max(@from.x, @to.x)
    or high.y + distance < min(@from.y, @to.y)
}

// A piece of a parabola strays at most `sag` from its chord. Pieces are halved until that settles
// the matter, and one that's still in doubt when it's all but straight counts as a hit.
fn Arc.clears_between(self, start: F64, end: F64, segment: Segment, clearance: F64) -> Bool {
  sag = gravity * (end - start) * (end - start) / 8.0
  gap = segment.gap(Segment { from: @position(start), to: @position(end) })
  if gap - sag >= clearance { return true }
  if gap + sag < clearance or sag < clearance * 1e-4 { return false }

  middle = (start + end) / 2.0
  @clears_between(start, middle, segment, clearance)
    and @clears_between(middle, end, segment, clearance)
}

// How long a ball thrown straight up at `speed` takes to come back down to `rise` above the hand.
// It's none if the ball never gets that high.
pub fn longest_flight(speed: F64, rise: F64) -> F64? {
  spare = speed * speed - 2.0 * gravity * rise
  if spare < 0.0 { none } else { (speed + spare.sqrt()) / gravity }
}
