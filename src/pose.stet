// Turns the motion of a rigid ball into a drawing, with squash and stretch.
import vectors { vec2 }
import ./geometry { Segment, Vector }
import ./rebound { Impact }
import ./scene { Ball, Scene }
import ./shape { Shape, Stretch }

// The round ball on one frame. At an impact, `velocity` is the one that it arrives with.
pub data Motion { center: Vector, velocity: Vector, touch: Touch }

pub type Touch = air(Passage) | impact(normal: Vector) | roll(normal: Vector)

// A ball that's off the ground is in free flight, or amid a run of touches that come too quickly to
// be drawn. It's posed alike in both, and only its move's kind differs.
pub type Passage = flight | run

// `axis` is the unit vector that the shape is squashed or stretched along.
pub data Pose { center: Vector, axis: Vector, shape: Shape }

// The speed at which the ball shows half of all the squash or stretch that it's capable of.
const brisk_speed = 400.0

const easing_steps = 8

// In a tight spot, the squash or stretch is eased off until the ball fits.
pub fn Pose.of(scene: Scene, motion: Motion) -> Pose {
  claim depicts(scene, result, motion)

  wanted = wanted_stretch(scene.ball, motion)
  for step in reverse 1..easing_steps + 1 {
    pose = deform(scene.ball, motion, 1.0 + (wanted - 1.0) * F64(step) / F64(easing_steps))
    if scene.surfaces.all(surface => pose.clears(surface.segment, scene.ball)) { return pose }
  }

  deform(scene.ball, motion, 1.0)
}

// The drawing has the ball's area, and is where the ball is. At an impact it's squashed straight
// against the surface, and reaches just as far toward it as the round ball does. It's only squashed
// or stretched if that passes the check against all of the scenery.
pub spec fn depicts(scene: Scene, pose: Pose, motion: Motion) -> Bool {
  radius = scene.ball.radius
  is_in_place = match motion.touch {
    :impact(normal) => identical(pose.axis, normal)
      and identical(pose.center, motion.center - normal * (radius - pose.shape.along))
    :air(_) | :roll(_) => identical(pose.center, motion.center)
  }

  is_round = pose.shape.along == radius and pose.shape.across == radius
  pose.shape.radius == radius
    and is_in_place
    and (is_round or every surface in scene.surfaces { pose.clears(surface.segment, scene.ball) })
}

// Stretch goes by vertical speed, so that the ball is round at the top of each arc.
fn wanted_stretch(ball: Ball, motion: Motion) -> F64 {
  give = 0.1 + 1.5 * ball.liveliness
  match motion.touch {
    :air(_) => 1.0 + 0.6 * give * level_off((motion.velocity.y / brisk_speed).powi(2))
    :impact(normal) => {
      speed = Impact { velocity: motion.velocity, normal }.speed().abs()
      1.0 / (1.0 + give * level_off(speed / brisk_speed))
    }
    :roll(_) => 1.0
  }
}

// Rises from 0 toward 1.
fn level_off(amount: F64) -> F64 { amount / (1.0 + amount) }

fn deform(ball: Ball, motion: Motion, stretch: Stretch) -> Pose {
  shape = Shape(ball.radius, stretch)
  if motion.touch is :impact(normal) {
    // The center sinks, so that the flattened ball still touches the same spot.
    return Pose {
      center: motion.center - normal * (ball.radius - shape.along),
      axis: normal,
      shape,
    }
  }

  Pose { center: motion.center, axis: motion.velocity.normalize() else vec2(0.0, 1.0), shape }
}

fn Pose.clears(self, segment: Segment, ball: Ball) -> Bool {
  seen = Segment { from: @undeformed(segment.from), to: @undeformed(segment.to) }
  seen.distance(vec2(0.0, 0.0)) >= ball.clearance()
}

// Where the point would be, from the center, if the world were pulled until the ball was round.
fn Pose.undeformed(self, point: Vector) -> Vector {
  offset = point - @center
  vec2(@axis.dot(offset) / @shape.along, @axis.cross(offset) / @shape.across) * @shape.radius
}
