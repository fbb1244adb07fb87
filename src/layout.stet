// Keeps track of the room on a pocket map, and moves a symbol to where there is some.
import ./areas { Area }
import ./geometry { Point }
import ./symbols { Symbol, crossing_area }

// The symbol belongs at `home`, and is drawn at `spot`.
pub data Pin { symbol: Symbol, home: Point, spot: Point, zoom: F64 }

pub fn Pin.has_moved(self) -> Bool { @spot != @home }

pub type Layout {
  pub readonly zoom: F64,
  pub readonly pins: List<Pin> = [],
  // Every later pin has to keep out of these.
  taken: List<Area>,
  // Each of these is open only to the stamp of its own square.
  reserved: Map<Point, Area> = Map(),
}

pub fn Layout.new(zoom: F64, take taken: List<Area>) -> Layout { Layout { zoom, taken } }

pub fn Layout.keep_clear(edit self, area: Area) { @taken.push(area) }

// Keeps the middle of a square for the crossing or underpass that's there.
pub fn Layout.reserve(edit self, square: Point) { @reserved[square] = crossing_area(square) }

pub fn Layout.has_pinned(self, symbol: Symbol, home: Point) -> Bool {
  @pins.any(pin => pin.home == home and pin.symbol == symbol)
}

// A street's stamp gives its `own_square`, since it may use what's reserved there.
pub fn Layout.has_room(self, symbol: Symbol, at: Point, own_square: Point? = none) -> Bool {
  area = symbol.area(at, @zoom)
  not @taken.any(other => other.overlaps(area))
    and not @reserved.any((square, other) => other.overlaps(area) and own_square != square)
}

// Pins the symbol where it belongs, whether or not there's room.
pub fn Layout.pin_at_home(edit self, symbol: Symbol, home: Point, zoom: F64) {
  @add(Pin { symbol, home, spot: home, zoom })
}

// Moves the symbol out from `home`, away from another spot, until it has room and is clear of the
// areas that it's avoiding. It may go slantwise, so that it doesn't trail along beside a long leg.
pub fn Layout.pin_outward(
  edit self,
  symbol: Symbol,
  home: Point,
  away_from: Point,
  avoiding: [Area],
) {
  require home != away_from

  ways: List<(Int, Int)> = match ((home.x - away_from.x).sign(), (home.y - away_from.y).sign()) {
    (0, south) => [(0, south), (-1, south), (1, south)]
    (east, 0) => [(east, 0), (east, -1), (east, 1)]
    (east, south) => [(east, south)]
  }

  var units = 0
  loop {
    for (east, south) in ways {
      at = Point { x: home.x + east * units, y: home.y + south * units }
      area = symbol.area(at, @zoom)
      if @has_room(symbol, at) and not avoiding.any(other => other.overlaps(area)) {
        return @add(Pin { symbol, home, spot: at, zoom: @zoom })
      }
    }

    units += 1
  }
}

fn Layout.add(edit self, pin: Pin) {
  @keep_clear(pin.symbol.area(pin.spot, pin.zoom))
  @pins.push(pin)
}
