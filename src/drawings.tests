// Reads a pocket map's SVG back into shapes, each where a browser would put it. It knows only as
// much of SVG as the maps use, and panics at the rest.
import ./geometry { Point }
import ./roles { Role, role_of }

pub data Spot { x: F64, y: F64 }

// The middle of the square at 0, 0 is at 0, 0.
const units_per_square = 20.0

pub fn middle_of(square: Point) -> Spot {
  Spot { x: F64(square.x) * units_per_square, y: F64(square.y) * units_per_square }
}

pub fn Spot.square(self) -> Point {
  Point { x: whole(@x / units_per_square), y: whole(@y / units_per_square) }
}

fn whole(n: F64) -> Int { n.round().to_int() else panic("it's off the map") }

// A way is -1, 0 or 1 for each of east and south.
pub const compass: List<(Int, Int)> = [(0, -1), (1, 0), (0, 1), (-1, 0)]

pub fn beside(point: Point, way: (Int, Int)) -> Point {
  Point { x: point.x + way.0, y: point.y + way.1 }
}

pub fn Spot.moved(self, way: (Int, Int), units: Int) -> Spot {
  Spot { x: @x + F64(way.0 * units), y: @y + F64(way.1 * units) }
}

// Returns -1, 0 or 1 for each of east and south.
pub fn Spot.way_to(self, other: Spot) -> (Int, Int) {
  (whole(other.x - @x).sign(), whole(other.y - @y).sign())
}

// Returns the spot that's this fraction of the way to the other.
pub fn Spot.toward(self, other: Spot, fraction: F64) -> Spot {
  Spot { x: @x + (other.x - @x) * fraction, y: @y + (other.y - @y) * fraction }
}

pub data Shape {
  role: Role,
  tag: Text,
  attributes: Map<Text, Text>,
  text: Text,
  // Its own transforms, and then those of its group.
  transforms: List<Text>,
}

pub fn Shape.get(self, name: Str) -> Text { @attributes.get(name) else "" }

pub fn Shape.number(self, name: Str) -> F64 { @get(name).to_float() else 0.0 }

fn numbers_in(text: Str) -> List<F64> {
  text
    .replace("-", " -")
    .replace(",", " ")
    .words()
    .map(word => { word.to_float() else panic("{word} isn't a number") })
}

fn Shape.place(self, x: F64, y: F64) -> Spot {
  var spot = Spot { x, y }
  for transform in @transforms {
    (name, arguments) = transform.cut('(')
    spot = match (name.trim(), numbers_in(arguments else "")) {
      ("translate", [east, south]) => Spot { x: spot.x + east, y: spot.y + south }
      ("scale", [factor]) => Spot { x: spot.x * factor, y: spot.y * factor }
      ("rotate", [degrees]) => {
        (sine, cosine) = (degrees.to_radians().sin(), degrees.to_radians().cos())
        Spot { x: spot.x * cosine - spot.y * sine, y: spot.x * sine + spot.y * cosine }
      }
      else => panic("can't read {transform}")
    }
  }

  spot
}

// Returns the middle of a circle, or of a text's letters, which stand on its baseline.
pub fn Shape.middle(self) -> Spot {
  if @tag == "circle" { return @place(@number("cx"), @number("cy")) }
  @place(@number("x"), @number("y") - @number("font-size") * 0.35)
}

// Returns the middle of the symbol that it's a part of.
pub fn Shape.group_middle(self) -> Spot { @place(0.0, 0.0) }

// Returns whether this is a circle or a rectangle that's painted over `spot`.
pub fn Shape.is_disc_or_box_over(self, spot: Spot) -> Bool {
  if @tag == "circle" {
    (middle, rim) = (@middle(), @place(@number("cx") + @number("r"), @number("cy")))
    return (spot.x - middle.x).powi(2) + (spot.y - middle.y).powi(2) < (rim.x - middle.x).powi(2)
  }

  first = @place(@number("x"), @number("y"))
  last = @place(@number("x") + @number("width"), @number("y") + @number("height"))
  @tag == "rect" and first.x < spot.x < last.x and first.y < spot.y < last.y
}

// Returns a rectangle's four corners.
pub fn Shape.corners(self) -> List<Spot> {
  (x, y, width, height) = (@number("x"), @number("y"), @number("width"), @number("height"))
  [@place(x, y), @place(x + width, y), @place(x, y + height), @place(x + width, y + height)]
}

// Returns the corners of a polyline, or of each part of a path.
pub fn Shape.lines(self) -> List<List<Spot>> {
  if @tag == "polyline" {
    return [numbers_in(@get("points")).chunks(2).map(pair => @place(pair[0], pair[1]))]
  }

  var lines = List<List<Spot>>(), last_y = 0.0
  for command in @get("d").replace("M", ";M").replace("L", ";L").replace("H", ";H").split(';') {
    if command.is_empty() { continue }
    (x, y) = match (command[0], numbers_in(command[1..].trim_suffix("Z"))) {
      ('M' | 'L', [to_x, to_y]) => (to_x, to_y)
      ('H', [to_x]) => (to_x, last_y)
      else => panic("can't read {command}")
    }

    if command[0] == 'M' { lines.push([]) }
    lines[lines.size - 1].push(@place(x, y))
    last_y = y
  }

  lines
}

// Returns whether `spot` is on the line between two others, which runs along the grid and is drawn
// this wide.
pub fn Spot.is_on_line(self, from: Spot, to: Spot, width: F64) -> Bool {
  (reach_x, reach_y) = if from.y == to.y { (0.0, width / 2.0) } else { (width / 2.0, 0.0) }
  min(from.x, to.x) - reach_x <= @x <= max(from.x, to.x) + reach_x
    and min(from.y, to.y) - reach_y <= @y <= max(from.y, to.y) + reach_y
}

// Returns whether this is the route's line, and it's painted over `spot`.
pub fn Shape.is_route_line_over(self, spot: Spot) -> Bool {
  if @role is not :route_line { return false }
  line = @lines()[0]
  for i in 1..line.size {
    if spot.is_on_line(line[i - 1], line[i], @number("stroke-width")) { return true }
  }

  false
}

// Returns which side of a line the spot is on, by its sign.
fn Spot.side_of(self, from: Spot, to: Spot) -> F64 {
  (to.x - from.x) * (@y - from.y) - (to.y - from.y) * (@x - from.x)
}

// Returns whether this is a part of a symbol or an arrowhead that's painted over `spot`.
pub fn Shape.is_symbol_or_arrow_over(self, spot: Spot) -> Bool {
  if @arrow() is none {
    return not @transforms.is_empty() and @is_disc_or_box_over(spot)
  }

  [[a, b, c]] = @lines() else panic("an arrow is a triangle")
  sides = [spot.side_of(a, b), spot.side_of(b, c), spot.side_of(c, a)]
  sides.all(side => side > 0.0) or sides.all(side => side < 0.0)
}

// `way` is -1, 0 or 1 for each of east and south.
pub data Arrow { tip: Spot, way: (Int, Int) }

// An arrow is a filled triangle, whose tip is the corner across from its shortest side.
pub fn Shape.arrow(self) -> Arrow? {
  if @tag != "path" or @get("fill") == "none" { return none }
  [[a, b, c]] = @lines() else panic("a filled path is a triangle")
  (tip, left, right) = try [(a, b, c), (b, c, a), (c, a, b)].min_by(
    ((_, from, to)) => (to.x - from.x).powi(2) + (to.y - from.y).powi(2)
  )
  Arrow { tip, way: left.toward(right, 0.5).way_to(tip) }
}

// It shows what's between `first` and `last`. Later shapes cover earlier ones.
pub data Drawing { first: Spot, last: Spot, units_per_mm: F64, shapes: List<Shape> }

pub fn Drawing.has_in_view(self, spot: Spot) -> Bool {
  @first.x < spot.x < @last.x and @first.y < spot.y < @last.y
}

pub fn Drawing.all(self, role: Role) -> List<Shape> { @shapes.filter(shape => shape.role == role) }

fn read_shape(element: Str, group_transforms: [Text]) -> Shape {
  (inside, text) = element.cut('>')
  (tag, rest) = inside.cut(' ')
  var attributes = Map<Text, Text>()
  for pair in (rest else "").split('\'').list().chunks(2) {
    if pair is [name, value] { attributes[name.trim().trim_suffix("=")] = value }
  }

  own = (attributes.get("transform") else "").split(')').filter(part => not part.is_empty())
  transforms = own.reversed().map(part => copy part) + group_transforms
  Shape { role: role_of(tag, attributes), tag, attributes, text: (text else "").trim(), transforms }
}

pub fn read_drawing(svg: Str) -> Drawing {
  var view = List<F64>(), shapes = List<Shape>(), group_transforms = List<Text>()
  var width_mm = 0.0
  for element in svg.split('<').list()[1..] {
    shape = read_shape(element, group_transforms)
    match shape.tag {
      "svg" => {
        view = numbers_in(shape.get("viewBox"))
        width_mm = numbers_in(shape.get("width").trim_suffix("mm"))[0]
      }
      "g" => group_transforms = shape.transforms
      "rect" | "circle" | "path" | "polyline" | "text" => shapes.push(shape)
      else => if element.starts_with("/g>") {
        group_transforms.clear()
      } else if not element.starts_with("/") {
        panic("can't read {element}")
      }
    }
  }

  [x, y, width, height] = view else panic("it has no view box")
  Drawing {
    first: Spot { x, y },
    last: Spot { x: x + width, y: y + height },
    units_per_mm: width / width_mm,
    shapes,
  }
}
