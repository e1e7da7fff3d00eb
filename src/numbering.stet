// Places the numbers in the scene, each in a ring, so that none covers another. A landing's number
// is in both pictures, on a stalk from its mark. A key drawing's frame number is only on the sheet.
// Lengths are in pixels, and a spot is a point of the page.
import markup
import vectors { vec2 }
import ./geometry { Vector }
import ./lesson { Frame, Lesson }
import ./ring { ring_half_width, ring_padding, ring_radius, ringed }
import ./scene { Scene }
import ./stage { Stage, flipped, heading_height, margin, page_width, xy }

// `behind` is the way into the surface at `mark`. There's no `spot` if the page has no room.
pub data LandingNumber { mark: Vector, behind: Vector, spot: Vector? }

// The number of the frame at position `at` is centered on `spot`. A contact's points to `touch`,
// where the ball meets the surface.
pub data FrameNumber { at: Int, spot: Vector, touch: Vector? }

// A landing's number is this far behind its surface, and so is an unmarked contact's. A marked
// contact's is twice as far, if it can be.
const row_depth = 24.0

// Any other key's number is this far above its ball.
const key_lift = 15.0

// A marked contact's number is at most this far from its mark.
const near_mark = 100

// Each place for a marked contact's number, as a distance along the surface and one behind it. The
// best come first, beginning straight behind the landing's own number.
const places_behind: List<Vector> = sorted_places()

// A number keeps others out of a circle on the page.
data Circle { center: Vector, radius: F64 }

// The frame numbers that have been placed so far, and all of the room that's taken.
data Layout { numbers: Map<Int, FrameNumber> = Map(), taken: List<Circle> }

// Each goes behind its mark. If that's taken, it moves along the surface, one way and then the
// other.
pub fn landing_numbers(stage: Stage, scene: Scene, lesson: Lesson) -> List<LandingNumber> {
  var numbers = List<LandingNumber>(), taken = List<Circle>()
  for index, landing in scene.landings {
    (mark, behind) = (stage.place(landing.point), -flipped(lesson.hops[index].normal))
    home = mark + behind * row_depth
    aside = behind.perpendicular() * (2.0 * (ring_radius + ring_padding))
    spot = free_spot(stage, home, -aside, taken) else free_spot(stage, home, aside, taken)
    if spot is some(center) { taken.push(Circle { center, radius: ring_radius }) }
    numbers.push(LandingNumber { mark, behind, spot })
  }

  numbers
}

// The first spot for a landing's number, stepping from `from` as far as the edge of the stage.
fn free_spot(stage: Stage, from: Vector, step: Vector, taken: [Circle]) -> Vector? {
  var spot = from
  while is_on_page(spot) and spot.y <= stage.bottom - ring_radius {
    if is_free(spot, ring_radius, taken) { return spot }
    spot = spot + step
  }

  none
}

// A mark whose number has no room gets just a short stalk. In the SVG, a stalk's class is `pin`.
pub fn draw_landing_numbers(numbers: [LandingNumber]) -> Html {
  var stalks = List<Html>(), rings = List<Html>()
  for index, number in numbers {
    end = number.spot else (number.mark + number.behind * ring_radius)
    stalks.push("<path class='pin' d='M{xy(number.mark)} L{xy(end)}'/>")
    if number.spot is some(spot) { rings.push(ringed(index + 1, spot, "mark")) }
  }

  Html.join(stalks + rings)
}

// The marked contacts choose first. Where the last small hops crowd together, a number whose place
// is taken is left out.
pub fn frame_numbers(
  stage: Stage,
  frames: [Frame],
  keys: [Int],
  landings: [LandingNumber],
) -> List<FrameNumber> {
  spots = landings.filter_map(landing => landing.spot)
  var layout = Layout {
    taken: spots.map(center => Circle { center, radius: ring_radius + ring_padding }),
  }

  // A number reads as belonging to the landing's that's in front of it, so those pairs go first.
  for at in keys {
    in_front = landings[frames[at].landing else continue].spot else continue
    (touch, behind) = contact(stage, frames[at]) else panic("a landing is a contact")
    along = (in_front - touch).dot(behind.perpendicular())
    if along.abs() < 2.0 * row_depth {
      layout.put_behind(at, touch, behind, [vec2(along, 2.0 * row_depth)])
    }
  }

  for at in keys.sorted_by(key => frames[key].landing is none) {
    if layout.numbers.has(at) { continue }
    frame = frames[at]
    if contact(stage, frame) is some((touch, behind)) {
      only_place = [vec2(0.0, row_depth)]
      layout.put_behind(
        at,
        touch,
        behind,
        if frame.landing is none { only_place[..] } else { places_behind[..] },
      )
    } else {
      spot =
        stage.place(frame.pose.center + vec2(0.0, frame.pose.shape.radius)) - vec2(0.0, key_lift)
      if is_free(spot, ring_half_width(at + 1), layout.taken) {
        layout.put(FrameNumber { at, spot, touch: none })
      }
    }
  }

  layout.numbers.values().sorted_by(number => number.at)
}

// Where the ball meets a surface on the page, and the way into that surface.
fn contact(stage: Stage, frame: Frame) -> (Vector, Vector)? {
  :impact(normal) = frame.motion.touch else return none
  (stage.place(frame.motion.center - normal * frame.pose.shape.radius), -flipped(normal))
}

// Takes the first of the places that's free, if any is. Behind the surface, it hides no pose.
fn Layout.put_behind(edit self, at: Int, touch: Vector, behind: Vector, places: [Vector]) {
  radius = ring_half_width(at + 1)
  nearby = @taken.filter(circle => circle.is_within(F64(near_mark) + radius, touch))
  for place in places {
    spot = touch + behind.perpendicular() * place.x + behind * place.y
    if is_on_page(spot) and is_free(spot, radius, nearby) {
      @put(FrameNumber { at, spot, touch })
      return
    }
  }
}

fn Layout.put(edit self, number: FrameNumber) {
  @numbers[number.at] = number
  @taken.push(Circle { center: number.spot, radius: ring_half_width(number.at + 1) })
}

fn is_free(spot: Vector, radius: F64, taken: [Circle]) -> Bool {
  not taken.any(circle => circle.is_within(radius, spot))
}

// Some of the circle is less than `distance` from the spot.
fn Circle.is_within(self, distance: F64, spot: Vector) -> Bool {
  (@center - spot).length() < distance + @radius
}

// A ring there is within the sides of the page, and below its heading.
fn is_on_page(spot: Vector) -> Bool {
  ring_radius <= spot.x <= page_width - ring_radius and spot.y >= heading_height - margin / 2.0
}

// The nearest are just deep enough to keep a ring off the surface's line.
fn sorted_places() -> List<Vector> {
  var places = List<Vector>()
  for along in -near_mark..=near_mark by 2 {
    for depth in 14..=near_mark by 2 { places.push(vec2(F64(along), F64(depth))) }
  }

  places
    .filter(place => place.length() <= F64(near_mark))
    .sorted_by(place => (place - vec2(0.0, 2.0 * row_depth)).length())
}
