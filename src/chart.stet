// Spacing charts: a ruler for each move, with a tick for each drawing. Ticks bunch where the ball
// is slow. A flight is measured up and down, since its sideways spacing is even, and any other move
// along its path.
import markup
import vectors { vec2 }
import ./geometry { Vector }
import ./lesson { Frame }
import ./moves { Move }
import ./ring { number_half_width, ring_half_width, ringed }
import ./scene { Scene }
import ./stage { key_class, margin, page_width, px, xy }

const heading_height = 56.0
const row_height = 92.0
const gutter = 60.0
const ruler_width = (page_width - 2.0 * margin - gutter) / 2.0

// In pixels: how far below its ruler a chart's numbers are, and the least gaps beside them.
const number_depth = 19
const gap_between_rings = 1.0
const gap_beside_digits = 2.0

// However short an in-between's number is, its center keeps this far from the one before it, and
// from a key's.
const least_tick_spacing = 19.0
const least_key_spacing = 22.0

pub fn height(moves: [Move]) -> F64 { heading_height + F64(moves.size.ceil_div(2)) * row_height }

// The charts in two columns, from `top` down.
pub fn draw_all(scene: Scene, frames: [Frame], moves: [Move], top: F64) -> Html {
  var charts = List<Html>()
  for index, move in moves {
    corner = vec2(
      margin + F64(index % 2) * (ruler_width + gutter),
      top + heading_height + F64(index / 2) * row_height,
    )
    charts.push(draw(scene, frames, move, corner))
  }

  unit = if scene.pace == :twos { "drawing" } else { "frame" }
  """
    <text class="heading" x="{px(margin)}" y="{px(top + 24.0)}">Spacing charts</text>
    <text x="{px(margin + 170.0)}" y="{px(top + 24.0)}">One tick for each {unit}, by the distance up and down, or along a roll. Close ticks are slow, and keys are ringed.</text>
    {charts}
    """
}

fn draw(scene: Scene, frames: [Frame], move: Move, corner: Vector) -> Html {
  progress = shares(travel(frames, move)[..move.last_drawing() - move.first + 1])
  stops = move.drawings.map(at => progress[at - move.first] * ruler_width)
  var ticks = "", steps = "M0 0"
  for index, x in stops {
    ticks.add("M{px(x)} -5v10")
    if index == 0 { continue }
    gap = x - stops[index - 1]
    steps.add("Q{px(x - gap / 2.0)} {px(-min(gap * 0.6, 26.0))} {px(x)} 0")
  }

  """
    <g transform="translate({xy(corner + vec2(0.0, 28.0))})">
    <text class="caption" y="-24">{caption(scene, frames, move)}</text>
    <path class="steps" d="{steps}"/><path class="ruler" d="M0 0H{px(ruler_width)}{ticks}"/>
    {numbers(frames, move, stops)}</g>

    """
}

// Every key is numbered, and so is each in-between that there's room for. `stops` has the place of
// each drawing's tick.
fn numbers(frames: [Frame], move: Move, stops: [F64]) -> Html {
  keys = move.keys()
  (ring_room, tick_room) = (ring_half_width(move.last + 1), number_half_width(move.last + 1))
  tick_spacing = max(least_tick_spacing, 2.0 * tick_room + gap_beside_digits)
  key_spacing = max(least_key_spacing, ring_room + tick_room + gap_beside_digits)

  // The top of a lopsided arc may be almost at one end, so its ring is moved clear.
  inset = 2.0 * ring_room + gap_between_rings
  rings = keys.map(key => {
    x = stops[move.drawings.find(key) else panic("a key is a drawing")]
    if key == move.top_drawing { x.clamp(inset, ruler_width - inset) } else { x }
  })

  var parts = List<Html>(), previous = 0.0
  for index, x in stops {
    at = move.drawings[index]
    if keys.find(at) is some(key) {
      parts.push(ringed(at + 1, vec2(rings[key], F64(number_depth)), key_class(frames[at])))
    } else if x - previous >= tick_spacing and rings.all(ring => (ring - x).abs() >= key_spacing) {
      parts.push("<text class='tick' x='{px(x)}' y='{number_depth}'>{at + 1}</text>")
      previous = x
    }
  }

  Html.join(parts)
}

// How far the ball has gone by each frame of the move, in centimeters.
fn travel(frames: [Frame], move: Move) -> List<F64> {
  var distances: List<F64> = [0.0], total = 0.0
  for at in move.first..move.last {
    step = frames[at + 1].motion.center - frames[at].motion.center
    total += if move.kind == :flight { step.y.abs() } else { step.length() }
    distances.push(total)
  }

  distances
}

// Each distance as a share of the last. A ball that doesn't move gets evenly spaced ticks.
fn shares(distances: [F64]) -> List<F64> {
  last = distances.size - 1
  if is_hold(distances) { return List.filled_by(last + 1, at => F64(at) / F64(last)) }
  distances.map(distance => distance / distances[last])
}

fn is_hold(distances: [F64]) -> Bool { distances.all(distance => distance < 1e-3) }

fn caption(scene: Scene, frames: [Frame], move: Move) -> Text {
  length = (move.last - move.first).with_noun("frame", "frames")
  index = frames[move.last].landing else return "{action(frames, move)} · {length}"
  pinned = if scene.landings[index].pin is none { "" } else { " · pinned" }
  "{action(frames, move)} to landing {index + 1} · {length}{pinned}"
}

fn action(frames: [Frame], move: Move) -> Text {
  distances = travel(frames, move)
  total = distances[distances.size - 1]
  if move.kind == :run { return "Quick touches over {cm(total)}" }
  if move.kind == :roll {
    return if is_hold(distances) { "Hold" } else { "Roll {cm(total)}" }
  }

  if move.top is some(top) {
    rise = distances[top - move.first]
    return "Up {cm(rise)}, down {cm(total - rise)}"
  }

  is_rising = frames[move.last].motion.center.y > frames[move.first].motion.center.y
  if is_rising { "Up {cm(total)}" } else { "Down {cm(total)}" }
}

fn cm(length: F64) -> Text { "{length.to_fixed(if length < 10.0 { 1 } else { 0 })} cm" }
