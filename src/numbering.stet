// Puts the key drawings' frame numbers on the sheet, so that no number covers another.
import vectors { vec2 }
import ./geometry { Vector }
import ./lesson { Frame, Lesson }
import ./scene { Scene }
import ./stage { Stage, flipped, has_room_for_ring, ring_half_width, ring_radius, tag_depth }

// The number of the frame at position `at` is centered on `spot`. A contact's points to `touch`,
// where the ball meets the surface. Both are on the page.
pub data Label { at: Int, spot: Vector, touch: Vector? }

// A marked contact's number is at most this many pixels from its mark.
const near_mark = 100

// Each place for a marked contact's number, as a distance along the surface and one behind it. The
// best come first, beginning straight behind the landing's own number.
const places_behind: List<Vector> = sorted_places()

// A number keeps others out of a circle on the page.
data Plot { center: Vector, radius: F64 }

// The numbers that have been placed so far, and all of the room that's taken.
data Layout { labels: Map<Int, Label> = Map(), taken: List<Plot> }

// The marked contacts choose first. Where the last small hops crowd together, a number whose place
// is taken is left out.
pub fn labels(stage: Stage, scene: Scene, lesson: Lesson, keys: [Int]) -> List<Label> {
  (frames, tags) = (lesson.frames, stage.landing_tags(scene, lesson))
  var layout = Layout {
    taken: tags.filter_map(tag => some(Plot { center: try tag, radius: ring_radius + 0.5 })),
  }

  // A number reads as belonging to the landing's that's in front of it, so those pairs go first.
  for at in keys {
    tag = tags[frames[at].landing else continue] else continue
    (touch, behind) = contact(stage, frames[at]) else panic("a landing is a contact")
    along = (tag - touch).dot(behind.perpendicular())
    if along.abs() < 2.0 * tag_depth {
      layout.put_behind(at, touch, behind, [vec2(along, 2.0 * tag_depth)])
    }
  }

  for at in keys.sorted_by(key => frames[key].landing is none) {
    if layout.labels.has(at) { continue }
    frame = frames[at]
    if contact(stage, frame) is some((touch, behind)) {
      only_place = [vec2(0.0, tag_depth)]
      layout.put_behind(
        at,
        touch,
        behind,
        if frame.landing is none { only_place[..] } else { places_behind[..] },
      )
    } else {
      spot = stage.place(frame.pose.center + vec2(0.0, frame.pose.shape.radius)) - vec2(0.0, 15.0)
      if is_free(spot, ring_half_width(at + 1), layout.taken) {
        layout.put(Label { at, spot, touch: none })
      }
    }
  }

  layout.labels.values().sorted_by(label => label.at)
}

// Where the ball meets a surface on the page, and the way into that surface.
fn contact(stage: Stage, frame: Frame) -> (Vector, Vector)? {
  :impact(normal) = frame.motion.touch else return none
  (stage.place(frame.motion.center - normal * frame.pose.shape.radius), -flipped(normal))
}

// Takes the first of the places that's free, if any is. Behind the surface, it hides no pose.
fn Layout.put_behind(edit self, at: Int, touch: Vector, behind: Vector, places: [Vector]) {
  radius = ring_half_width(at + 1)
  nearby =
    @taken.filter(plot => (plot.center - touch).length() < F64(near_mark) + radius + plot.radius)
  for place in places {
    spot = touch + behind.perpendicular() * place.x + behind * place.y
    if has_room_for_ring(spot) and is_free(spot, radius, nearby) {
      @put(Label { at, spot, touch })
      return
    }
  }
}

fn Layout.put(edit self, label: Label) {
  @labels[label.at] = label
  @taken.push(Plot { center: label.spot, radius: ring_half_width(label.at + 1) })
}

fn is_free(spot: Vector, radius: F64, taken: [Plot]) -> Bool {
  taken.all(plot => (plot.center - spot).length() >= radius + plot.radius)
}

// The nearest are just deep enough to keep a ring off the surface's line.
fn sorted_places() -> List<Vector> {
  var places = List<Vector>()
  for along in -near_mark..=near_mark by 2 {
    for depth in 14..=near_mark by 2 { places.push(vec2(F64(along), F64(depth))) }
  }

  places
    .filter(place => place.length() <= F64(near_mark))
    .sorted_by(place => (place - vec2(0.0, 2.0 * tag_depth)).length())
}
