// Says where each symbol goes on the pocket map, so that none hides another, the route or a street
// that's counted.
import ./areas { Area, Reach, zoom_between }
import ./counted { Counted }
import ./geometry { Heading, Point, turned }
import ./layout { Layout, Pin }
import ./legs { Leg, Stance }
import ./pocket { Window, line_width, middle, scale, spot }
import ./route { Step }
import ./shops { Kind }
import ./symbols { Symbol, crossing_area }
import ./town { Town }
import ./trips { Trip }

// The order matters, since each symbol gives way to those that were pinned before it.
pub fn lay_out(
  town: Town,
  trip: Trip,
  steps: [Step],
  counted: Counted,
  window: Window,
) -> List<Pin> {
  require steps.size >= 1

  line = line_areas(town, steps, window.zoom())
  walked = steps.flat_map(step => step.leg.squares())
  var layout = Layout.new(window.zoom(), counted.streets())
  for square in walked {
    if town.street_at(square) is some(street) and street.has_crossing { layout.reserve(square) }
  }

  pin_signals(edit layout, town, walked, counted.streets())
  pin_underpasses(edit layout, town, steps, window, line)
  pin_exit_and_school(edit layout, trip, steps, line)
  pin_shops(edit layout, steps, line)
  pin_crossings(edit layout, town, counted, window, line)
  pin_numbers(edit layout, town, steps, line)
  pin_north_arrow(edit layout, town, window, line)
  layout.pins
}

// Returns an area for each straight piece of the route's line.
fn line_areas(town: Town, steps: [Step], zoom: F64) -> List<Area> {
  spots = pocket.line(town, steps)
  reach = Reach.all_round(line_width / 2.0 * zoom)
  List.filled_by(spots.size - 1, i => Area { from: spots[i], to: spots[i + 1], reach })
}

// Where a square's signal and its underpass belong, if it has them.
pub data StampHomes { signal: Point? = none, underpass: Point? = none }

// A signal and an underpass share a square by standing one above the other.
pub fn stamp_homes(town: Town, square: Point) -> StampHomes {
  street = town.street_at(square) else return StampHomes {}
  at = middle(square)
  match (street.has_signal, street.has_underpass) {
    (true, true) => StampHomes { signal: at.step(:north, 6), underpass: at.step(:south, 4) }
    (true, false) => StampHomes { signal: at }
    (false, true) => StampHomes { underpass: at }
    (false, false) => StampHomes {}
  }
}

// The signals on the way stay where they are. Two that are close together are enlarged only until
// they touch. One that's by a street that's counted is enlarged only until it touches that, or
// fills its own square.
fn pin_signals(edit layout: Layout, town: Town, walked: [Point], counted_streets: [Area]) {
  var signals = List<Point>()
  for square in walked {
    if stamp_homes(town, square).signal is some(at) { signals.push_unique(at) }
  }

  reach = Symbol.signal.reach()
  width = 2.0 * reach.across
  filling_square = min(layout.zoom, F64(scale) / width)
  for at in signals {
    var zoom = max(zoom_between(counted_streets, at, reach, layout.zoom), filling_square)
    for other in signals.filter(other => other != at) {
      apart = max((other.x - at.x).abs(), (other.y - at.y).abs())
      zoom = min(zoom, F64(apart) / width)
    }

    layout.pin_at_home(:signal, at, zoom)
  }
}

// An underpass or a crossing in one of a leg's squares stands over the line if there's room. If
// not, it moves to the side that she doesn't turn to, and nothing else takes its place.
fn pin_stamp(
  edit layout: Layout,
  symbol: Symbol,
  home: Point,
  square: Point,
  leg: Leg,
  avoiding: [Area],
) {
  if layout.has_room(symbol, home, own_square: square) {
    return layout.pin_at_home(symbol, home, layout.zoom)
  }

  inward = turned(leg.start.heading, if leg.turn is :right { :right } else { :left })
  layout.pin_outward(symbol, home, home.step(inward), avoiding)
  layout.reserve(square)
}

// On a small map, an underpass fits in its own square, so it never has to move.
fn pin_underpasses(edit layout: Layout, town: Town, steps: [Step], window: Window, line: [Area]) {
  for step in steps {
    for square in step.leg.squares() {
      home = stamp_homes(town, square).underpass else continue
      if layout.has_pinned(:underpass, home) { continue }
      if window.is_small() {
        layout.pin_at_home(:underpass, home, layout.zoom)
      } else {
        pin_stamp(edit layout, :underpass, home, square, step.leg, line)
      }
    }
  }
}

// Stripes that are painted on the street show only on a small map's main road, with no signal over
// them. Any others that she looks for get a symbol.
fn pin_crossings(edit layout: Layout, town: Town, counted: Counted, window: Window, line: [Area]) {
  for (square, leg) in counted.crossings {
    street = town.street_at(square) else panic("a crossing is on a street")
    if window.is_small() and street.is_main and not street.has_signal { continue }
    (symbol, home) = (Symbol.stripes(pocket.traffic_heading(town, square)), middle(square))
    if layout.has_pinned(symbol, home) { continue }
    pin_stamp(edit layout, symbol, home, square, leg, stamps_around(town, square) + line)
  }
}

// Stripes that stood on a neighbor's stamp would seem to be that square's.
fn stamps_around(town: Town, square: Point) -> List<Area> {
  Heading.all
    .map(heading => square.step(heading))
    .filter(neighbor => town.has_street_stamp(neighbor))
    .map(neighbor => crossing_area(neighbor))
}

// A building moves out from the square that it's seen from, so it stays on the side that the
// directions give. The line begins in one of these and ends in the other, so each may cover its own
// end.
fn pin_exit_and_school(edit layout: Layout, trip: Trip, steps: [Step], line: [Area]) {
  (start, goal): (Symbol, Symbol) = if trip.is_home { (:school, :exit) } else { (:exit, :school) }
  (first, last) = (steps[0].leg.start, steps[steps.size - 1].leg.end())
  layout.pin_outward(start, middle(first.at), spot(first, scale, 0), line[1..])
  layout.pin_outward(goal, spot(last, scale, 0), middle(last.at), line[..line.size - 1])
}

// Only the shops that the directions name are pinned, and each just once.
fn pin_shops(edit layout: Layout, steps: [Step], line: [Area]) {
  for step in steps {
    landmark = step.landmark else continue
    pin_shop(edit layout, landmark.shop.kind, landmark.at, step.leg.last_square(), line)
  }

  for police_box in steps.filter_map(step => step.police_box) {
    pin_shop(edit layout, police_box.shop.kind, police_box.at, police_box.seen_from, line)
  }
}

fn pin_shop(edit layout: Layout, kind: Kind, at: Point, seen_from: Point, line: [Area]) {
  if layout.has_pinned(:shop(kind), middle(at)) { return }
  layout.pin_outward(:shop(kind), middle(at), middle(seen_from), line)
}

// A number stands on its leg, as near to the end as there's room. Those that have no room then move
// off the end, to the side that she doesn't turn to.
fn pin_numbers(edit layout: Layout, town: Town, steps: [Step], line: [Area]) {
  var crowded_out = List<(Symbol, Leg)>()
  for i, step in steps {
    (symbol, leg) = (Symbol.number(i + 1), step.leg)
    offset = pocket.offset(town, leg)
    spots = leg.squares().map(square => spot(Stance { ..leg.start, at: square }, 0, offset))
    if spots.last_where(at => layout.has_room(symbol, at)) is some(at) {
      layout.pin_at_home(symbol, at, layout.zoom)
    } else {
      crowded_out.push((symbol, leg))
    }
  }

  for (symbol, leg) in crowded_out {
    (ahead, offset) = (leg.length * scale, pocket.offset(town, leg))
    inside = if leg.turn is :right { offset + 1 } else { offset - 1 }
    layout.pin_outward(symbol, spot(leg.start, ahead, offset), spot(leg.start, ahead, inside), line)
  }
}

// It's dark and has no backing, so it keeps off even the signals and underpasses that aren't on the
// way.
fn pin_north_arrow(edit layout: Layout, town: Town, window: Window, line: [Area]) {
  for square, _ in town.squares {
    StampHomes { signal, underpass } = stamp_homes(town, square)
    if signal is some(at) { layout.keep_clear(Symbol.signal.area(at, 1.0)) }
    if underpass is some(at) { layout.keep_clear(Symbol.underpass.area(at, 1.0)) }
  }

  inset = window.span() / 3
  home = window.top_left().step(:east, inset + 6).step(:south, inset + 8)
  layout.pin_outward(:north_arrow, home, home.step(:east).step(:south), line)
}
