// The part of the sketch that a pocket map shows, and the line that its route takes.
import ./geometry { Point }
import ./landmarks { Landmark }
import ./legs { Leg, Stance }
import ./maneuvers { side_to_keep }
import ./route { Step }
import ./rules
import ./town { Town }

// This many squares are shown around the route, so that side streets can be seen and counted.
const margin = 2

// The squares from `first` to `last`, including both.
pub data Window { first: Point, last: Point }

pub fn Window.has(self, point: Point) -> Bool {
  @first.x <= point.x <= @last.x and @first.y <= point.y <= @last.y
}

pub fn Window.columns(self) -> Int { @last.x - @first.x + 1 }

pub fn Window.rows(self) -> Int { @last.y - @first.y + 1 }

fn Window.around(point: Point) -> Window {
  Window {
    first: Point { x: point.x - margin, y: point.y - margin },
    last: Point { x: point.x + margin, y: point.y + margin },
  }
}

fn Window.joined(self, other: Window) -> Window {
  Window {
    first: Point { x: min(@first.x, other.first.x), y: min(@first.y, other.first.y) },
    last: Point { x: max(@last.x, other.last.x), y: max(@last.y, other.last.y) },
  }
}

// Returns the smallest window that has the whole route and its margin.
pub fn crop(steps: [Step]) -> Window {
  require steps.size >= 1
  claim every step in steps { rules.is_on_map(result, step.leg) }

  var window = Window.around(steps[0].leg.start.at)
  for step in steps {
    window =
      window.joined(Window.around(step.leg.start.at)).joined(Window.around(step.leg.corner()))
  }

  window
}

// The map is drawn in units, with this many to a square.
pub const scale = 20

// How far a main road's pavement is from its middle.
const pavement = 8

// Returns the spot that's so many units ahead of the middle of a square, and so many to the right.
pub fn spot(from: Stance, ahead: Int, right: Int) -> Point {
  Stance { ..from, at: middle(from.at) }.point(ahead, right)
}

pub fn middle(square: Point) -> Point { Point { x: square.x * scale, y: square.y * scale } }

// Returns how far to the right of the street's middle a leg is drawn.
pub fn offset(town: Town, leg: Leg) -> Int {
  side_to_keep(town, leg).map(side => side.rightward * pavement) else 0
}

// Returns the route's line. It follows the pavement that the directions name, so it shows just
// where a main road is crossed.
pub fn line(town: Town, steps: [Step]) -> List<Point> {
  var spots = List<Point>()
  for i, step in steps {
    leg = step.leg
    (arriving, leaving) = (Stance { ..leg.start, at: leg.corner() }, leg.end())
    before = offset(town, leg)
    after = steps.get(i + 1).map(next => offset(town, next.leg)) else 0
    if i == 0 { spots.push(spot(leg.start, 0, before)) }

    if before != 0 and after != 0 {
      for (ahead, right) in leg.corners_walked(town) {
        spots.push(spot(arriving, ahead * pavement, right * pavement))
      }
    } else {
      match leg.turn {
        :left => spots.push(spot(arriving, after, before))
        :right => spots.push(spot(arriving, -after, before))
        :straight | :back => spots.extend([spot(arriving, 0, before), spot(leaving, 0, after)])
      }
    }

    if i == steps.size - 1 { spots.push(spot(leaving, scale, 0)) }
  }

  spots.dedup()
  spots
}

// Each step's number stands where it ends, or a square earlier if it would cover a signal or a
// crossing there.
pub fn number_spot(town: Town, leg: Leg) -> Point {
  stands_back = town.has_street_stamp(leg.corner()) and leg.length > 1
  spot(leg.start, (leg.length - Int(stands_back)) * scale, offset(town, leg))
}

// A shop's symbol keeps this many units, times the zoom, from the route's line and numbers, and
// from other buildings. At a zoom of 1, it always has that room in its own square.
const room_from_route = 12.0
const room_from_building = 16.0

fn is_near(at: Point, from: Point, to: Point, room: F64) -> Bool {
  east = max(min(from.x, to.x) - at.x, at.x - max(from.x, to.x))
  south = max(min(from.y, to.y) - at.y, at.y - max(from.y, to.y))
  F64(max(east, south)) < room
}

// A shop that the directions name, and the spot where its symbol goes.
pub data Pin { landmark: Landmark, spot: Point }

// An enlarged symbol could hide a corner or another building. Then it moves straight out from its
// step's corner until it's clear, so that it stays on the side that the directions give.
pub fn pins(town: Town, steps: [Step], zoom: F64) -> List<Pin> {
  route = line(town, steps)
  stretches = List.filled_by(route.size - 1, i => (route[i], route[i + 1]))
  numbers = steps.map(step => number_spot(town, step.leg))
  var pinned = List<Pin>(), buildings: List<Point> = [route[0], route[route.size - 1]]
  for step in steps {
    landmark = step.landmark else continue
    if pinned.any(pin => pin.landmark.at == landmark.at) { continue }

    corner = step.leg.corner()
    var at = middle(landmark.at)
    while buildings.any(other => is_near(at, other, other, room_from_building * zoom))
        or numbers.any(number => is_near(at, number, number, room_from_route * zoom))
        or stretches.any(((from, to)) => is_near(at, from, to, room_from_route * zoom)) {
      at = Point { x: at.x + landmark.at.x - corner.x, y: at.y + landmark.at.y - corner.y }
    }

    buildings.push(at)
    pinned.push(Pin { landmark, spot: at })
  }

  pinned
}

// Widens the window for the symbols that have moved.
pub fn Window.with_room_for(self, pinned: [Pin]) -> Window {
  claim every leg: Leg {
    if rules.is_on_map(self, leg) { rules.is_on_map(result, leg) }
  }

  var window = self
  for pin in pinned.filter(pin => pin.spot != middle(pin.landmark.at)) {
    square = Point {
      x: (pin.spot.x + scale / 2).floor_div(scale),
      y: (pin.spot.y + scale / 2).floor_div(scale),
    }

    window = window.joined(Window.around(square))
  }

  window
}
