// Reads back as much of SVG as the pictures use, for the other tests.
import vectors { vec2 }
import ./geometry { Vector }

// Where an element's origin, and a step along each of its axes, end up on the page.
pub data Placement {
  origin: Vector = vec2(0.0, 0.0),
  x_axis: Vector = vec2(1.0, 0.0),
  y_axis: Vector = vec2(0.0, 1.0),
}

pub fn Placement.direction(self, step: Vector) -> Vector { @x_axis * step.x + @y_axis * step.y }
pub fn Placement.to_page(self, point: Vector) -> Vector { @origin + @direction(point) }

pub fn Placement.from_page(self, point: Vector) -> Vector {
  offset = point - @origin
  vec2(offset.cross(@y_axis), @x_axis.cross(offset)) / @x_axis.cross(@y_axis)
}

pub fn Placement.scaled(self, x: F64, y: F64) -> Placement {
  Placement { origin: @origin, x_axis: @x_axis * x, y_axis: @y_axis * y }
}

fn Placement.transformed(self, transform: Str) -> Placement {
  var placed = self
  for call in transform.split(')') {
    (name, some(arguments)) = call.cut('(') else continue
    placed = match (name.trim(), numbers_in(arguments)) {
      ("translate", [x, y]) => Placement { ..placed, origin: placed.to_page(vec2(x, y)) }
      ("scale", [x, y]) => placed.scaled(x, y)
      ("rotate", [degrees]) => {
        (cos, sin) = (degrees.to_radians().cos(), degrees.to_radians().sin())
        Placement {
          origin: placed.origin,
          x_axis: placed.direction(vec2(cos, sin)),
          y_axis: placed.direction(vec2(-sin, cos)),
        }
      }
      else => panic("can't read {call}")
    }
  }

  placed
}

// `text` is what comes between the opening tag and the next tag.
pub data Element {
  name: Text,
  attributes: Map<Text, Text>,
  text: Text,
  placement: Placement,
  children: List<Element> = [],
}

// Returns the outermost element, and panics if the tags don't pair up.
pub fn read_svg(source: Str) -> Element {
  var open = List<Element>()
  for piece in source.trim_prefix("<").split('<') {
    (tag, some(text)) = piece.cut('>') else panic("a tag isn't finished")
    if tag.strip_prefix("/") is some(name) {
      expect open[open.size - 1].name == name
    } else {
      open.push(read_tag(tag, text, open.last()?.placement else Placement {}))
      if not tag.ends_with("/") { continue }
    }

    finished = open.pop() else panic("an element is open")
    if open.is_empty() { return finished }
    open[open.size - 1].children.push(finished)
  }

  panic("the picture isn't closed")
}

fn read_tag(tag: Str, text: Str, outer: Placement) -> Element {
  (name, rest) = tag.cut(' ')
  quoted = (rest else "").replace("'", "\"")
  var attributes = Map<Text, Text>()
  for pair in quoted.split('"').list().chunks(2) {
    if pair is [key, value] { attributes[key.trim().trim_suffix("=")] = value }
  }

  placement = outer.transformed(attributes.get("transform") else "")
  Element { name, attributes, text, placement }
}

pub fn Element.get(self, name: Str) -> Str { @attributes.get(name) else "" }
pub fn Element.number(self, name: Str) -> F64 { number(@get(name)) }
pub fn Element.has_class(self, class: Str) -> Bool { @get("class").words().has(class) }

pub fn Element.with_class(self, class: Str) -> List<Element> {
  @children.filter(child => child.has_class(class))
}

// All of the elements that are inside it, at any depth, in order.
pub fn Element.descendants(self) -> List<Element> {
  @children.flat_map(child => [copy child] + child.descendants())
}

// The only child that has this name or class.
pub fn Element.only(self, kind: Str) -> Element {
  found = @children.filter(child => child.name == kind or child.has_class(kind))
  if found.size != 1 { panic("{found.size} elements are a {kind}") }
  found[0]
}

// The point on the page that each of a path's M and L commands goes to.
pub fn Element.points(self) -> List<Vector> {
  commands = @get("d").replace("L", "M")
  commands.split('M').list()[1..].map(command => {
    [x, y] =
      numbers_in(command.cut('h').0.cut('H').0.cut('v').0) else panic("{command} isn't a point")
    @placement.to_page(vec2(x, y))
  })
}

pub fn numbers_in(text: Str) -> List<F64> { text.replace(";", " ").words().map(number) }
fn number(text: Str) -> F64 { text.to_float() else panic("{text} isn't a number") }

test "transforms nest, and a positive angle turns clockwise on the page" {
  root = read_svg(
    `<svg><g transform="translate(5 6) rotate(90)">hi<path class='a b' transform="scale(2 3)" d="M1 0L0 1"/></g></svg>`
  )
  [first, second] = root.only("g").only("b").points() else panic("the path has two points")
  expect (first - vec2(5.0, 8.0)).length() < 1e-9 and (second - vec2(2.0, 6.0)).length() < 1e-9
  expect root.only("g").text == "hi"
}
