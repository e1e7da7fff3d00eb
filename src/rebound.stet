// What a bounce does to the ball's speed.
import ./geometry { Vector }
import ./scene { Liveliness }

// The ball arrives with `velocity` at a surface that faces `normal`.
pub data Impact { velocity: Vector, normal: Vector }

// How fast the ball moves into the surface.
pub fn Impact.speed(self) -> F64 { -@velocity.dot(@normal) }

// The part of the velocity that runs along the surface.
pub fn Impact.glide(self) -> Vector { @velocity + @normal * @speed() }

// Friction can stop the glide, but can't reverse it.
pub fn Impact.glide_slowed_by(self, loss: F64) -> Vector {
  require loss >= 0.0

  @glide().normalize_or_zero() * max(@glide().length() - loss, 0.0)
}

// How the ball leaves if nobody steers it. Height goes by the square of speed.
pub fn Impact.rebound(self, liveliness: Liveliness) -> Vector {
  @glide() + @normal * (@speed() * liveliness.sqrt())
}

// The most that an animator may cheat the speed off the surface. Two such bounces lose as much as
// one natural bounce.
pub fn Impact.top_rebound(self, liveliness: Liveliness) -> F64 {
  @speed() * liveliness.sqrt().sqrt()
}

// The fastest that the ball may leave, in any direction.
pub fn Impact.top_speed(self, liveliness: Liveliness) -> F64 {
  claim not (result > @velocity.length())

  cheated = (@glide() + @normal * @top_rebound(liveliness)).length()

  // Only rounding, in a glancing blow, can make `cheated` the larger.
  if cheated < @velocity.length() { cheated } else { @velocity.length() }
}

test "a bounce keeps the glide, and gives back a share of the height" {
  impact = Impact { velocity: Vector { x: 30.0, y: -80.0 }, normal: Vector { x: 0.0, y: 1.0 } }
  expect impact.rebound(0.25) == Vector { x: 30.0, y: 40.0 }
  expect impact.top_speed(0.0625) == 50.0
}
