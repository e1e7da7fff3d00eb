// The ball in free flight. Speeds are in centimeters a second.
import vectors { vec2 }
import ./geometry { Vector }

pub const gravity = 981.0

// Two points and a time leave just one parabola.
pub data Arc { from: Vector, to: Vector, seconds: F64 }

pub fn Arc.position(self, time: F64) -> Vector {
  @from.mix(@to, time / @seconds) + vec2(0.0, gravity * time * (@seconds - time) / 2.0)
}

pub fn Arc.velocity(self, time: F64) -> Vector {
  (@to - @from) / @seconds + vec2(0.0, gravity * (@seconds / 2.0 - time))
}

pub fn Arc.launch(self) -> Vector { @velocity(0.0) }
pub fn Arc.arrival(self) -> Vector { @velocity(@seconds) }

// How long a ball thrown straight up at `speed` takes to come back down to `rise` above the hand.
// It's none if the ball never gets that high.
pub fn longest_flight(speed: F64, rise: F64) -> F64? {
  spare = speed * speed - 2.0 * gravity * rise
  if spare < 0.0 { none } else { (speed + spare.sqrt()) / gravity }
}
