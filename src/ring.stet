// How a number is drawn in a ring, and how much room it needs. Lengths are in pixels.
import markup
import ./geometry { Vector }
import ./stage { xy }

pub const ring_radius = 11.0

// The room that's left around a ring, so that two don't quite touch.
pub const ring_padding = 0.5

// A number in a ring, centered on a point of the page.
pub fn ringed(number: Int, center: Vector, class: Str) -> Html {
  """
    <g class="ring {class}" transform="translate({xy(center)})"><circle r="{ring_radius}"/><text y="4">{number}</text></g>

    """
}

// Half of the width of a frame's number.
pub fn number_half_width(number: Int) -> F64 { 2.8 * F64("{number}".size) }

// Half of the room that it needs in a ring. A number of five digits is wider than the ring itself.
pub fn ring_half_width(number: Int) -> F64 {
  max(ring_radius, number_half_width(number)) + ring_padding
}
