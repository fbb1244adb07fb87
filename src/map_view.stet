// Draws the sketch on the terminal. A square is two columns wide, so that it looks square.
import extra/tui { Color, Frame, Run, Style }
import ./geometry { Heading, Point }
import ./route { Step }
import ./town { Exit, Square, Street, Town, is_on_sheet }

// The text alone tells squares apart, for a terminal with no colors.
data Tile { text: Text, style: Style }

fn tile(text: Str, color: u8, background: u8) -> Tile {
  Tile { text, style: Style { color: :numbered(color), background: :numbered(background) } }
}

fn street_tile(street: Street) -> Tile {
  var shown = surface_tile(street)
  if street.has_crossing {
    shown = tile("||", 16, if street.is_lit { 231 } else { 246 })
  }

  if street.has_underpass {
    shown =
      tile(if street.has_signal { "U!" } else { "UU" }, 16, if street.is_lit { 123 } else { 66 })
  } else if street.has_signal {
    shown.text = if street.has_crossing { "🚥" } else { "🚦" }
  }

  shown
}

fn surface_tile(street: Street) -> Tile {
  match (street.is_main, street.is_lit) {
    (false, false) => tile("..", 246, 240)
    (false, true) => tile("::", 178, 228)
    (true, false) => tile("--", 137, 94)
    (true, true) => tile("==", 166, 214)
  }
}

table arrow(heading: Heading) -> Str {
  :north => "^"
  :east  => ">"
  :south => "v"
  :west  => "<"
}

fn square_tile(square: Square) -> Tile {
  match square {
    :block => tile("  ", 238, 235)
    :street(street) => street_tile(street)
    :shop(shop) => tile(shop.kind.icon, 231, 235)
    :station => tile("##", 67, 24)
    :exit(exit) => {
      label: Text = if exit.number < 10 { "{exit.number}" } else { "E" }
      tile(label + arrow(exit.faces), 231, 27)
    }
    :school(faces) => tile("S{arrow(faces)}", 231, 160)
  }
}

const legend_entries: List<(Square, Str)> = [
  (:street(Street { is_lit: true }), "lit lane"),
  (:street(Street {}), "dark lane"),
  (:street(Street { is_main: true, is_lit: true }), "main road"),
  (:street(Street { is_main: true }), "dark main road"),
  (:street(Street { is_lit: true, has_crossing: true }), "crossing"),
  (:street(Street { is_lit: true, has_signal: true }), "signal"),
  (:street(Street { is_lit: true, has_signal: true, has_crossing: true }), "both"),
  (:street(Street { is_lit: true, has_underpass: true }), "underpass"),
  (:street(Street { is_lit: true, has_signal: true, has_underpass: true }), "with a signal"),
  (:station, "station"),
  (:exit(Exit { number: 1, faces: :east }), "exit"),
  (:school(:north), "school"),
]

// Returns each kind of square beside its name, four to a line.
pub fn legend() -> List<Run> {
  var runs = List<Run>()
  for i, (square, name) in legend_entries {
    sample = square_tile(square)
    runs.push(Run { text: sample.text, style: sample.style })
    runs.push(Run { text: if i % 4 == 3 { " {name}\n" } else { " {name}".pad_end(16) } })
  }

  runs
}

// Says in words what a square holds.
pub fn describe(square: Square) -> Text {
  match square {
    :block => "Block"
    :street(street) => {
      var words: Text = if street.is_main { "Main road" } else { "Lane" }
      words.add(if street.is_lit { ", lit" } else { ", dark" })
      if street.has_signal { words.add(", signal") }
      if street.has_crossing { words.add(", crossing") }
      if street.has_underpass { words.add(", underpass") }
      words
    }
    :shop(shop) => "{shop.kind.icon} {shop.kind.english} {shop.name}".trim()
    :station => "Station"
    :exit(exit) => "Exit {exit.number} {exit.name}".trim() + ", facing {exit.faces.name}"
    :school(faces) => "School, with its door to the {faces.name}"
  }
}

// Returns the arrows along a route, with each step's number as near to its end as there's room.
fn route_marks(town: Town, steps: [Step]) -> Map<Point, Text> {
  var marks = Map<Point, Text>(), numbers = Map<Point, Text>()
  for i, step in steps {
    points = step.leg.squares()
    for point in points { marks[point] = " {arrow(step.leg.start.heading)}" }
    if i < 99 and points.last_where(point => not town.has_street_stamp(point)) is some(point) {
      numbers[point] = "{i + 1}".pad_start(2)
    }
  }

  for point, number in numbers { marks[point] = number }
  marks
}

// A route is green, or dark green on a dark street. It leaves the street's stamps in view.
fn tile_at(town: Town, marks: Map<Point, Text>, point: Point) -> Tile {
  plain = square_tile(town.at(point))
  mark = marks.get(point) else return plain
  text = if town.has_street_stamp(point) { plain.text } else { mark }
  if town.street_at(point) is some(street) and street.is_lit {
    tile(text, 16, 84)
  } else {
    tile(text, 231, 29)
  }
}

// Draws as much of the sheet as fits, around `center`.
pub fn draw_sketch(edit frame: Frame, town: Town, steps: [Step], center: Point, cursor: Point) {
  marks = route_marks(town, steps)
  columns = frame.columns / 2
  origin = Point { x: center.x - columns / 2, y: center.y - frame.rows / 2 }
  for row in 0..frame.rows {
    for column in 0..columns {
      point = Point { x: origin.x + column, y: origin.y + row }
      if not is_on_sheet(point) { continue }
      var shown = tile_at(town, marks, point)
      if point == cursor { shown.style.background = :numbered(201) }
      frame.put(column * 2, row, shown.text, shown.style)
    }
  }

  frame.cursor = ((cursor.x - origin.x) * 2, cursor.y - origin.y)
}
