// Reads a pocket map back beside its town and directions, for the map tests. It works out for
// itself which squares are walked and what's counted, apart from the code that lays out the map.
import ./directions
import ./drawings { Drawing, Shape, Spot, beside, middle_of, read_drawing }
import ./geometry { Point }
import ./legs { Stance, Time }
import ./maneuvers { side_to_keep }
import ./pocket
import ./pocket_svg
import ./police_boxes
import ./route { Step }
import ./town { Exit, Street, Town }
import ./trips { Trip }

// One exit's map and English directions, beside the town that they're drawn from.
pub data DrawnCard {
  town: Town,
  at: Point,
  exit: Exit,
  is_home: Bool,
  steps: List<Step>,
  lines: List<Text>,
  map: Drawing,
}

// Returns each exit's card in one direction. The ways home are drawn by day too, since more lights
// and crossings would make any such route a way home.
pub fn draw_cards(town: Town, time: Time, is_home: Bool) -> List<DrawnCard> {
  (school, faces) = town.school() else return []
  town.exits().filter_map(((at, exit)) => {
    steps = if is_home {
      police_boxes.point_out(town, try route.find(town, time, :exit(exit.number), school, faces))
    } else {
      try route.find(town, time, :school, at, exit.faces)
    }

    trip = Trip { exit, is_home }
    lines = directions.write(town, trip, steps, :english).steps
    map = read_drawing(pocket_svg.draw(town, trip, steps, time is :evening).svg.text())
    DrawnCard { town, at, exit, is_home, steps, lines, map }
  })
}

pub fn draw_only_card(town: Town, time: Time, is_home: Bool) -> DrawnCard {
  [card] = draw_cards(town, time, is_home) else panic("just one exit should have a way")
  card
}

// What the town and the directions call for

pub fn DrawnCard.walked(self) -> List<Point> {
  @steps.flat_map(step => List.filled_by(step.leg.length, n => step.leg.start.point(n + 1, 0)))
}

pub fn DrawnCard.streets_in_view(self, is_chosen: fn(Street) -> Bool) -> Set<Point> {
  Set.of(@town.squares.keys().filter(point => {
    @map.has_in_view(middle_of(point))
      and @town.street_at(point) is some(street)
      and is_chosen(street)
  }))
}

// Returns each square where a step counts a corner, and the way that the side street leaves it.
pub fn DrawnCard.counted_corners(self) -> List<(Point, (Int, Int))> {
  var corners = List<(Point, (Int, Int))>()
  for step in @steps {
    :corner(side) = step.cue.feature else continue
    for n in 1..=step.leg.length {
      (square, next) = (step.leg.start.point(n, 0), step.leg.start.point(n, side.rightward))
      if @town.is_street(next) {
        corners.push((square, (next.x - square.x, next.y - square.y)))
      }
    }
  }

  corners
}

pub fn DrawnCard.counted_road_starts(self) -> List<Point> {
  var starts = List<Point>()
  for step in @steps.filter(step => step.cue.feature is :road_start) {
    for n in 1..=step.leg.length {
      (behind, square) = (step.leg.start.point(n - 1, 0), step.leg.start.point(n, 0))
      if @town.at(square).is_main_road() and @town.street_at(behind)?.is_main == false {
        starts.push(square)
      }
    }
  }

  starts
}

// Returns the squares of the marked crossings that the words tell her to take or to count.
pub fn DrawnCard.crossings_told(self) -> List<Point> {
  var squares = List<Point>()
  for i, line in @lines {
    leg = @steps[i].leg
    if line.contains("at the marked crossing") { squares.push(leg.last_square()) }
    if line.contains("the main road there") {
      squares.append(List.filled_by(leg.length, n => leg.start.point(n + 1, 0)))
    }
  }

  squares.filter(square => @town.street_at(square)?.has_crossing == true)
}

// What the map shows

pub fn DrawnCard.squares_of(self, is_chosen: fn(Shape) -> Bool) -> Set<Point> {
  Set.of(@map.shapes.filter(is_chosen).map(shape => shape.middle().square()))
}

pub fn DrawnCard.route_line(self) -> List<Spot> {
  [line] = @map.all(:route_line) else panic("there's one route")
  line.lines()[0]
}

// Returns the way that the route's line is heading each time that it passes `spot`.
pub fn DrawnCard.ways_through(self, spot: Spot) -> List<(Int, Int)> {
  line = @route_line()
  var ways = List<(Int, Int)>()
  for i in 1..line.size {
    if spot.is_on_line(line[i - 1], line[i], 0.2) { ways.push(line[i - 1].way_to(line[i])) }
  }

  ways
}

// Returns where a symbol belongs. That's the far end of its thin line, if it has one.
pub fn DrawnCard.place_of(self, shape: Shape) -> Spot {
  leaders = @map.all(:leader).flat_map(other => other.lines())
  spot = shape.group_middle()
  leader = leaders.first_where(ends => ends[1] == spot) else return spot

  // A symbol may have moved right onto an underpass that isn't on the way. The line belongs to the
  // one that's painted after the route.
  route_index =
    @map.shapes.find_where(other => other.role is :route_line) else panic("it has a route")
  if @map.shapes[route_index..].has(shape) { leader[0] } else { spot }
}

// Returns the ends of each stripe, as they'd be if the symbol were back where it belongs.
pub fn DrawnCard.stripes_in_place(self, shape: Shape) -> List<List<Spot>> {
  if shape.transforms.is_empty() { return shape.lines() }
  (place, at) = (@place_of(shape), shape.group_middle())
  shape.lines()
    .map(ends => ends.map(end => Spot { x: end.x + place.x - at.x, y: end.y + place.y - at.y }))
}

// Returns spots all along the stripes of the crossing in this square, and whether each can be seen.
pub fn DrawnCard.stripes_of(self, square: Point) -> List<(Spot, Bool)> {
  var spots = List<(Spot, Bool)>()
  for i, shape in @map.shapes {
    if shape.role is not :stripes { continue }
    home = if shape.transforms.is_empty() { shape.lines()[0][0] } else { @place_of(shape) }
    if home.square() != square { continue }
    for ends in shape.lines() {
      for n in 0..=14 {
        spot = ends[0].toward(ends[1], F64(n) / 14.0)
        is_hidden = @map.shapes[i + 1..].any(
          later => later.is_symbol_or_arrow_over(spot) or later.is_route_line_over(spot)
        )
        spots.push((spot, @map.has_in_view(spot) and not is_hidden))
      }
    }
  }

  spots
}

// An underpass that isn't on the way is only scenery, as such a signal is.
pub fn DrawnCard.is_label_to_read(self, shape: Shape) -> Bool {
  shape.role is :label and (shape.text != "∩" or @walked().has(@place_of(shape).square()))
}

// Returns whether something is painted over the last label that has this text.
pub fn DrawnCard.is_label_painted_over(self, text: Str) -> Bool {
  i = @map.shapes.find_last_where(shape => shape.text == text) else panic("it isn't drawn")
  @map.shapes[i..].any(shape => shape.is_disc_or_box_over(@map.shapes[i].middle()))
}

// Returns the shapes that are painted over the spot, but for a stamp that's in its own square.
pub fn DrawnCard.symbols_intruding_on(self, spot: Spot) -> List<Shape> {
  @map.shapes.filter(shape => {
    is_stamp = shape.role is :signal_box | :red_light | :other_light | :underpass_badge
    shape.is_symbol_or_arrow_over(spot)
      and not (is_stamp and @place_of(shape).square() == spot.square())
  })
}

// A square has no room for a step's number if it has a stamp or a counted start of a main road, or
// if the number would overlap an earlier one or a crossing's symbol. Nor has it if the step keeps
// to a pavement there that's next to a building, a stamp or a street that's counted.
pub fn DrawnCard.is_crowded(self, square: Point, step: Step, earlier: [Shape]) -> Bool {
  if @town.has_street_stamp(square) or @counted_road_starts().has(square) { return true }

  at = pocket.spot(Stance { ..step.leg.start, at: square }, 0, pocket.offset(@town, step.leg))
  stripes = @map.all(:stripes).filter(shape => shape.transforms.size > 0)
  for other in (stripes + earlier).map(shape => shape.group_middle()) {
    if max((other.x - F64(at.x)).abs(), (other.y - F64(at.y)).abs()) < 11.2 { return true }
  }

  side = side_to_keep(@town, step.leg) else return false
  roadside = Stance { ..step.leg.start, at: square }.point(0, side.rightward)
  @town.has_street_stamp(roadside)
    or @town.at(roadside) is :shop(_) | :exit(_) | :school(_)
    or @counted_corners()
      .any(((corner, way)) => corner == square and beside(corner, way) == roadside)
}
