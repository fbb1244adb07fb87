// The part of the sketch that a pocket map shows, and the line that its route takes.
import ./geometry { Heading, Point }
import ./legs { Leg, Stance }
import ./maneuvers { side_to_keep }
import ./route { Step }
import ./rules
import ./town { Town }

// This many squares are shown around the route, so that side streets can be seen and counted.
const margin = 2

// A small map is at most this many squares across.
const small_span = 24

// The squares from `first` to `last`, including both.
pub data Window { first: Point, last: Point }

pub fn Window.has(self, point: Point) -> Bool {
  @first.x <= point.x <= @last.x and @first.y <= point.y <= @last.y
}

pub fn Window.columns(self) -> Int { @last.x - @first.x + 1 }

pub fn Window.rows(self) -> Int { @last.y - @first.y + 1 }

pub fn Window.span(self) -> Int { max(@columns(), @rows()) }

pub fn Window.is_small(self) -> Bool { @span() <= small_span }

// Returns how far the map's symbols are enlarged, so that they stay legible when it's printed.
pub fn Window.zoom(self) -> F64 {
  if @is_small() { 1.0 } else { F64(@span()) / F64(small_span) }
}

fn Window.around(point: Point) -> Window {
  Window {
    first: Point { x: point.x - margin, y: point.y - margin },
    last: Point { x: point.x + margin, y: point.y + margin },
  }
}

fn Window.joined(self, other: Window) -> Window {
  Window {
    first: Point { x: min(@first.x, other.first.x), y: min(@first.y, other.first.y) },
    last: Point { x: max(@last.x, other.last.x), y: max(@last.y, other.last.y) },
  }
}

// Returns the smallest window that has the whole route and its margin. A police box that's set back
// gets a margin too, or the map's edge would cut through its symbol.
pub fn crop(steps: [Step]) -> Window {
  require steps.size >= 1
  claim every step in steps { rules.is_on_map(result, step.leg) }
  claim every step in steps {
    if step.police_box is some(police_box) and rules.is_beside(step.leg, police_box) {
      result.has(police_box.at)
    }
  }

  var window = Window.around(steps[0].leg.start.at)
  for step in steps {
    window =
      window.joined(Window.around(step.leg.start.at)).joined(Window.around(step.leg.last_square()))
    if step.police_box is some(police_box) and police_box.is_set_back() {
      window = window.joined(Window.around(police_box.at))
    }
  }

  window
}

// The map is drawn in units, with this many to a square.
pub const scale = 20

pub const lane_width = 10
pub const road_width = 20

// The width of the route's line, at a zoom of 1.
pub const line_width = 3.0

// How far a main road's pavement is from its middle.
const pavement = 8

// Returns the spot that's so many units ahead of the middle of a square, and so many to the right.
pub fn spot(from: Stance, ahead: Int, right: Int) -> Point {
  Stance { ..from, at: middle(from.at) }.point(ahead, right)
}

pub fn middle(square: Point) -> Point { Point { x: square.x * scale, y: square.y * scale } }

// Returns the spot at its top left.
pub fn Window.top_left(self) -> Point {
  middle(@first).step(:west, scale / 2).step(:north, scale / 2)
}

// Returns a way that the traffic runs in this square.
pub fn traffic_heading(town: Town, square: Point) -> Heading {
  is_main = town.at(square).is_main_road()
  Heading.all.first_where(way => {
    next = town.at(square.step(way))
    if is_main { next.is_main_road() } else { next is :street(_) }
  }) else :north
}

// Returns how far to the right of the street's middle a leg is drawn.
pub fn offset(town: Town, leg: Leg) -> Int {
  side_to_keep(town, leg).map(side => side.rightward * pavement) else 0
}

// Returns the route's line. It follows the pavement that the directions name, so it shows just
// where a main road is crossed.
pub fn line(town: Town, steps: [Step]) -> List<Point> {
  var spots = List<Point>()
  for i, step in steps {
    leg = step.leg
    (arriving, leaving) = (Stance { ..leg.start, at: leg.last_square() }, leg.end())
    before = offset(town, leg)
    after = steps.get(i + 1).map(next => offset(town, next.leg)) else 0
    if i == 0 { spots.push(spot(leg.start, 0, before)) }

    inside = if leg.turn is :left { -pavement } else { pavement }
    only_skirts_road = leg.turn is :left | :right
      and leg.crossing is :nothing
      and town.at(leg.last_square()).is_main_road()
    if before != 0 and after != 0 {
      for quarter in leg.quarters_walked(town) {
        spots.push(spot(arriving, quarter.ahead * pavement, quarter.rightward * pavement))
      }
    } else if only_skirts_road and (before == -inside or after == -inside) {
      // To take the turn on its outside would lead into the middle of the road.
      spots.push(spot(arriving, -pavement, before))
      spots.push(spot(arriving, -pavement, inside))
      spots.push(spot(arriving, after.abs(), inside))
    } else {
      match leg.turn {
        :left => spots.push(spot(arriving, after, before))
        :right => spots.push(spot(arriving, -after, before))
        :straight | :back => spots.extend([spot(arriving, 0, before), spot(leaving, 0, after)])
      }
    }

    if i == steps.size - 1 { spots.push(spot(leaving, scale, 0)) }
  }

  spots.dedup()
  spots
}

// Widens the window for the symbols that have moved to these spots.
pub fn Window.with_room_for(self, spots: [Point]) -> Window {
  claim every leg: Leg {
    if rules.is_on_map(self, leg) { rules.is_on_map(result, leg) }
  }

  claim every point: Point {
    if @has(point) { result.has(point) }
  }

  var window = self
  for at in spots {
    square = Point {
      x: (at.x + scale / 2).floor_div(scale),
      y: (at.y + scale / 2).floor_div(scale),
    }

    window = window.joined(Window.around(square))
  }

  window
}
