// Finds a spot on the pocket map for each symbol, so that none hides another, the route or a street
// that's counted.
import ./areas { Area, Reach, zoom_between }
import ./counted { Counted }
import ./geometry { Heading, Point, Side, turned }
import ./legs { Leg, Stance }
import ./pocket { Window, line_width, middle, scale, spot }
import ./route { Step }
import ./shops { Kind }
import ./symbols { Symbol, crossing_area }
import ./town { Town }
import ./trips { Trip }

// The symbol belongs at `home`, and is drawn at `spot`.
pub data Pin { symbol: Symbol, home: Point, spot: Point, zoom: F64 }

pub fn Pin.has_moved(self) -> Bool { @spot != @home }

fn area_of(symbol: Symbol, at: Point, zoom: F64) -> Area {
  Area.around(at, symbol.reach().times(zoom))
}

// The pins so far, and the areas that later ones have to keep out of.
type Layout { zoom: F64, pins: List<Pin> = [], taken: List<Area> }

fn Layout.add(edit self, pin: Pin) {
  @taken.push(area_of(pin.symbol, pin.spot, pin.zoom))
  @pins.push(pin)
}

fn Layout.has_room(self, symbol: Symbol, at: Point, line: [Area]) -> Bool {
  area = area_of(symbol, at, @zoom)
  not (@taken.any(other => other.overlaps(area)) or line.any(other => other.overlaps(area)))
}

// Moves the symbol out from `home`, away from another spot, until it's clear of the line and of all
// that's pinned already. It may go slantwise, so that it doesn't trail along beside a long leg.
fn Layout.pin(edit self, symbol: Symbol, home: Point, away_from: Point, line: [Area]) {
  require home != away_from

  ways: List<(Int, Int)> = match ((home.x - away_from.x).sign(), (home.y - away_from.y).sign()) {
    (0, south) => [(0, south), (-1, south), (1, south)]
    (east, 0) => [(east, 0), (east, -1), (east, 1)]
    (east, south) => [(east, south)]
  }

  var units = 0
  loop {
    for (east, south) in ways {
      at = Point { x: home.x + east * units, y: home.y + south * units }
      if @has_room(symbol, at, line) { return @add(Pin { symbol, home, spot: at, zoom: @zoom }) }
    }

    units += 1
  }
}

// Returns where a street's signal and its underpass belong, if it has them. If it has both, they
// share the square, one above the other.
pub fn stamp_homes(town: Town, square: Point) -> (Point?, Point?) {
  street = town.street_at(square) else return (none, none)
  at = middle(square)
  match (street.has_signal, street.has_underpass) {
    (true, true) => (at.step(:north, 6), at.step(:south, 4))
    (true, false) => (at, none)
    (false, true) => (none, at)
    (false, false) => (none, none)
  }
}

fn Layout.keep_clear(edit self, square: Point) { @taken.push(crossing_area(square)) }

// The signals on the way stay where they are, and the crossings' squares are kept clear. Two
// signals that are close together are enlarged only until they touch. One that's by a street that's
// counted is enlarged only until it touches that, or fills its own square.
fn Layout.pin_street_stamps(edit self, town: Town, steps: [Step], counted: [Area]) {
  var signals = List<Point>()
  for step in steps {
    for square in step.leg.squares() {
      street = town.street_at(square) else panic("a route runs along streets")
      if stamp_homes(town, square).0 is some(at) { signals.push_unique(at) }
      if street.has_crossing { @keep_clear(square) }
    }
  }

  filling_square = min(@zoom, F64(scale) / (2.0 * Symbol.signal.reach().across))
  for at in signals {
    var zoom = max(zoom_between(counted, at, Symbol.signal.reach(), @zoom), filling_square)
    for other in signals.filter(other => other != at) {
      apart = max((other.x - at.x).abs(), (other.y - at.y).abs())
      zoom = min(zoom, F64(apart) / (2.0 * Symbol.signal.reach().across))
    }

    @add(Pin { symbol: :signal, home: at, spot: at, zoom })
  }
}

// Moves a stamp off the line, to the side that she doesn't turn to.
fn Layout.pin_aside(edit self, symbol: Symbol, home: Point, leg: Leg, line: [Area]) {
  inward = turned(leg.start.heading, if leg.turn is :right { :right } else { :left })
  @pin(symbol, home, home.step(inward), line)
}

// An underpass on the way stands over the line. If it's enlarged so far that another stamp or a
// counted street leaves it no room there, it moves aside.
fn Layout.pin_underpasses(edit self, town: Town, steps: [Step], line: [Area]) {
  for step in steps {
    leg = step.leg
    for square in leg.squares() {
      home = stamp_homes(town, square).1 else continue
      if @pins.any(pin => pin.home == home) { continue }
      if @zoom == 1.0 or @has_room(:underpass, home, []) {
        @add(Pin { symbol: :underpass, home, spot: home, zoom: @zoom })
      } else {
        @pin_aside(:underpass, home, leg, line)
        @keep_clear(square)
      }
    }
  }
}

// Stripes that stood on a neighbor's stamp would seem to be that square's.
fn stamps_around(town: Town, square: Point) -> List<Area> {
  Heading.all
    .map(heading => square.step(heading))
    .filter(neighbor => town.has_street_stamp(neighbor))
    .map(neighbor => crossing_area(neighbor))
}

// Stripes that are painted on the street show only on a small map's main road, with no signal over
// them. Any others that she looks for stand over the line, or aside if there's no room there.
fn Layout.pin_crossings(edit self, town: Town, counted: Counted, line: [Area]) {
  for (square, leg) in counted.crossings {
    street = town.street_at(square) else panic("a crossing is on a street")
    if @zoom == 1.0 and street.is_main and not street.has_signal { continue }
    (symbol, home) = (Symbol.stripes(pocket.traffic_heading(town, square)), middle(square))
    if @pins.any(pin => pin.symbol == symbol and pin.home == home) { continue }

    (kept_for_it, area) = (crossing_area(square), area_of(symbol, home, @zoom))
    if @taken.any(other => other != kept_for_it and other.overlaps(area)) {
      @pin_aside(symbol, home, leg, stamps_around(town, square) + line)
    } else {
      @add(Pin { symbol, home, spot: home, zoom: @zoom })
    }
  }
}

// A shop is pinned once, however often the directions name it.
fn Layout.pin_shop(edit self, kind: Kind, at: Point, seen_from: Point, line: [Area]) {
  home = middle(at)
  if @pins.any(pin => pin.home == home) { return }
  @pin(:shop(kind), home, middle(seen_from), line)
}

// A number stands on its leg, as near to the end as there's room. Those that have no room then move
// off the end, to the side that she doesn't turn to.
fn Layout.pin_numbers(edit self, town: Town, steps: [Step], line: [Area]) {
  var crowded_out = List<(Symbol, Leg)>()
  for i, step in steps {
    (symbol, leg) = (Symbol.number(i + 1), step.leg)
    offset = pocket.offset(town, leg)
    spots = List.filled_by(leg.length, n => spot(leg.start, (n + 1) * scale, offset))
    if spots.last_where(at => @has_room(symbol, at, [])) is some(at) {
      @add(Pin { symbol, home: at, spot: at, zoom: @zoom })
    } else {
      crowded_out.push((symbol, leg))
    }
  }

  for (symbol, leg) in crowded_out {
    (ahead, offset) = (leg.length * scale, pocket.offset(town, leg))
    inside = if leg.turn is :right { offset + 1 } else { offset - 1 }
    @pin(symbol, spot(leg.start, ahead, offset), spot(leg.start, ahead, inside), line)
  }
}

// It's dark and has no backing, so it keeps off even the signals and underpasses that aren't on the
// way.
fn Layout.pin_north_arrow(edit self, town: Town, window: Window, line: [Area]) {
  for square, _ in town.squares {
    (signal, underpass) = stamp_homes(town, square)
    if signal is some(at) { @taken.push(area_of(:signal, at, 1.0)) }
    if underpass is some(at) { @taken.push(area_of(:underpass, at, 1.0)) }
  }

  inset = max(window.columns(), window.rows()) / 3
  home = window.corner().step(:east, inset + 6).step(:south, inset + 8)
  @pin(:north_arrow, home, home.step(:east).step(:south), line)
}

// A building moves out from the square that it's seen from, so it stays on the side that the
// directions give. Of the shops, only those that the directions name are pinned.
pub fn lay_out(
  town: Town,
  trip: Trip,
  steps: [Step],
  counted: Counted,
  window: Window,
  zoom: F64,
) -> List<Pin> {
  require steps.size >= 1

  spots = pocket.line(town, steps)
  line = List.filled_by(spots.size - 1, i => Area {
    from: spots[i],
    to: spots[i + 1],
    reach: Reach.all_round(line_width / 2.0 * zoom),
  })

  var layout = Layout { zoom, taken: counted.streets() }
  layout.pin_street_stamps(town, steps, counted.streets())
  layout.pin_underpasses(town, steps, line)

  // The line begins in one building and ends in the other, so each may cover its own end.
  (start, goal): (Symbol, Symbol) = if trip.is_home { (:school, :exit) } else { (:exit, :school) }
  (first, last) = (steps[0].leg.start, steps[steps.size - 1].leg.end())
  layout.pin(start, middle(first.at), spot(first, scale, 0), line[1..])
  layout.pin(goal, spot(last, scale, 0), middle(last.at), line[..line.size - 1])

  for step in steps {
    landmark = step.landmark else continue
    layout.pin_shop(landmark.shop.kind, landmark.at, step.leg.corner(), line)
  }

  for police_box in steps.filter_map(step => step.police_box) {
    layout.pin_shop(police_box.shop.kind, police_box.at, police_box.seen_from, line)
  }

  layout.pin_crossings(town, counted, line)
  layout.pin_numbers(town, steps, line)
  layout.pin_north_arrow(town, window, line)
  layout.pins
}
