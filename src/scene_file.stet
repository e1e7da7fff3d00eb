// Reads a scene file. README.md describes the format.
import vectors { vec2 }
import ./geometry { Segment, Vector }
import ./scene {
  Coordinate, FrameRate, Kind, Landing, Liveliness, Pace, Pin, Radius, Scene, Surface,
}

// `line` is none for a mistake in the file as a whole.
pub data Mistake { problem: Problem, line: Int? }

pub table Problem  | message: Str {
  unknown_word     | "a line begins with floor, wall, land, start, ball, radius, fps, on or title"
  repeated         | "this was already set on an earlier line"
  bad_coordinate   | "a coordinate is a number from -100000 to 100000"
  bad_outline      | "a floor or a wall takes two or more points, as in `floor 0 0 400 0`"
  no_length        | "the same point comes twice in a row"
  bad_mark         | "`land` takes X, or X and Y"
  bad_pin          | "`frame` takes a whole number up to 1000000"
  early_pin        | "this frame is too early: each arc since the last pin, or since frame 1, takes at least two frames"
  bad_start        | "`start` takes X and Y"
  bad_ball         | "`ball` takes bowling, tennis, rubber, pingpong, superball or a number from 0 to 0.99"
  bad_radius       | "`radius` takes a number from 0.5 to 10000"
  bad_fps          | "`fps` takes a whole number from 1 to 240"
  bad_pace         | "`on` takes ones or twos"
  mark_in_air      | "this mark isn't on a floor or a wall"
  side_unknown     | "this first mark could be hit from above or below: add a `start` line on the side that the ball comes from"
  start_in_scenery | "the ball would start inside a floor or a wall"
  no_landings      | "no landing is marked: add a line such as `land 100`"
}

table BallKind | liveliness: Liveliness {
  bowling      | 0.15
  tennis       | 0.55
  rubber       | 0.65
  pingpong     | 0.75
  superball    | 0.85
}

// Without a y, a mark means the highest floor at x.
data Mark { x: F64, y: F64?, pin: Pin?, line: Int }

// Marks are placed last, so that scenery can be drawn anywhere in the file.
data Draft {
  scene: Scene = Scene {},
  marks: List<Mark> = [],
  earliest_frame: Int = 1,  // for the last mark so far, or else for the start
  setting_lines: Map<Text, Int> = Map(),
}

pub fn parse(text: Str) -> Scene {
  var draft = Draft {}
  for index, line in text.trim_prefix("\u{FEFF}").lines() {
    draft.read_line(line.trim(), index + 1) catch problem {
      fail Mistake { problem, line: index + 1 }
    }
  }

  if draft.marks.is_empty() { fail Mistake { problem: :no_landings, line: none } }
  if draft.scene.start is some(start) and draft.scene.obstacle_at(start) is not none {
    fail Mistake { problem: :start_in_scenery, line: draft.setting_lines.get("start") }
  }

  landings = draft.marks.map(mark => {
    landing = place(mark, draft.scene) else fail Mistake { problem: :mark_in_air, line: mark.line }
    Landing { ..landing, pin: mark.pin }
  })

  if draft.scene.start is none and landings[0].surface.is_flat_wall() {
    fail Mistake { problem: :side_unknown, line: landings[0].line }
  }

  Scene { ..draft.scene, landings }
}

fn Draft.read_line(edit self, text: Str, line: Int) {
  (code, _) = text.cut('#')
  word = code.words().first() else return
  values = code.trim_prefix(word).trim()
  match word {
    "floor" => @draw(:floor, coordinates(values), line)
    "wall" => @draw(:wall, coordinates(values), line)
    "land" => @mark(values, line)
    "title" => @set(word, text.trim_prefix(word).trim(), line)  // A title may contain a #.
    else => @set(word, values, line)
  }
}

fn Draft.mark(edit self, values: Str, line: Int) {
  words = values.words().list()
  end = words.find("frame") else words.size
  @earliest_frame += 2
  var pin: Pin? = none
  if end < words.size {
    number = words[end + 1..].join(" ").to_int() else fail Problem.bad_pin
    if number < @earliest_frame { fail Problem.early_pin }
    pin = Pin.of(number) else fail Problem.bad_pin
    @earliest_frame = number
  }

  @marks.push(match coordinates(words[..end].join(" ")) {
    [x] => Mark { x, y: none, pin, line }
    [x, y] => Mark { x, y, pin, line }
    else => fail Problem.bad_mark
  })
}

fn Draft.set(edit self, name: Str, value: Str, line: Int) {
  if @setting_lines.has(name) { fail Problem.repeated }
  @setting_lines[name] = line
  match name {
    "title" => @scene.title = value
    "ball" => @scene.ball.liveliness = parse_liveliness(value) else fail Problem.bad_ball
    "radius" => @scene.ball.radius = parse_radius(value) else fail Problem.bad_radius
    "fps" => @scene.fps = parse_fps(value) else fail Problem.bad_fps
    "on" => @scene.pace = Pace.from_name(value) else fail Problem.bad_pace
    "start" => {
      [x, y] = coordinates(value) else fail Problem.bad_start
      @scene.start = vec2(x, y)
    }
    else => fail Problem.unknown_word
  }
}

fn Draft.draw(edit self, kind: Kind, numbers: [F64], line: Int) {
  if numbers.size < 4 or numbers.size % 2 != 0 { fail Problem.bad_outline }
  points = numbers.chunks(2).map(pair => vec2(pair[0], pair[1]))
  for at in 1..points.size {
    segment = Segment { from: points[at - 1], to: points[at] }
    if not segment.has_direction() { fail Problem.no_length }
    @scene.surfaces.push(Surface { kind, segment, line })
  }
}

fn coordinates(text: Str) -> List<F64> {
  var numbers = List<F64>()
  for word in text.replace(",", " ").words() {
    numbers.push(parse_coordinate(word) else fail Problem.bad_coordinate)
  }

  numbers
}

fn parse_coordinate(text: Str) -> Coordinate? { Coordinate.of(try text.to_float()) }
fn parse_radius(text: Str) -> Radius? { Radius.of(try text.to_float()) }
fn parse_fps(text: Str) -> FrameRate? { FrameRate.of(try text.to_int()) }

fn parse_liveliness(text: Str) -> Liveliness? {
  if BallKind.from_name(text) is some(kind) { return kind.liveliness }
  Liveliness.of(try text.to_float())
}

// A mark moves to the nearest surface, by up to the ball's radius.
fn place(mark: Mark, scene: Scene) -> Landing? {
  y = mark.y else return place_on_top(mark, scene)
  spot = vec2(mark.x, y)
  near = scene.surfaces.filter(surface => surface.segment.distance(spot) <= scene.ball.radius)
  choices =
    near.map(surface => Landing { point: surface.segment.nearest(spot), surface, line: mark.line })
  best_of(choices, landing => (landing.point - spot).length())
}

fn place_on_top(mark: Mark, scene: Scene) -> Landing? {
  floors = scene.surfaces.filter(surface => surface.is_ground())
  choices = floors.filter_map(surface => {
    some(Landing { point: try surface.segment.point_at_x(mark.x), surface, line: mark.line })
  })

  best_of(choices, landing => -landing.point.y)
}

// The choice that's least far off. On a corner, where only rounding tells two apart, the flattest
// floor wins.
fn best_of(choices: [Landing], how_far: fn(Landing) -> F64) -> Landing? {
  least = how_far(try choices.min_by(how_far))
  tied = choices.filter(landing => how_far(landing) <= least + 1e-9)
  tied.min_by(landing => {
    span = landing.surface.segment.to - landing.surface.segment.from
    if landing.surface.is_ground() { (span.y / span.x).abs() } else { F64.infinity() }
  })
}
