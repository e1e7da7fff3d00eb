// The ball's outline. Its fields can only be set here, so every shape has the round ball's area.
import ./scene { Radius }

// Below 1 is a squash, and above 1 is a stretch.
pub type Stretch = F64 where 0.25 <= it <= 4.0

// An ellipse. `along` is half of its length along its axis, and `across` is half of its width.
pub type Shape { pub readonly radius: Radius, pub readonly along: F64, pub readonly across: F64 }
  claim (@along * @across - @radius * @radius).abs() <= 1e-12 * @radius * @radius

pub fn Shape.new(radius: Radius, stretch: Stretch) -> Shape {
  claim result.radius == radius
  claim if stretch == 1.0 { result.along == radius and result.across == radius }

  Shape { radius, along: radius * stretch, across: radius / stretch }
}

test "half as tall is twice as wide" {
  shape = Shape(12.0, 0.5)
  expect (shape.along, shape.across) == (6.0, 24.0)
}
