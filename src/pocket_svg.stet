// Draws a route's pocket map as SVG, with north at the top.
import markup
import ./arrowheads
import ./counted { Counted }
import ./geometry { Heading, Point }
import ./layout { Pin }
import ./pins
import ./pocket { lane_width, line_width, middle, road_width, scale }
import ./route { Step }
import ./svg { path, stroke }
import ./symbols { Symbol, draw_stripes, route_color }
import ./town { Square, Street, Town }
import ./trips { Trip }

const dark_color = "#8d929b"

// A square is printed this wide, unless the map would then be larger than its card.
const square_mm = 6
const largest_mm = 80

// Draws the chosen streets, from the middle of each square to where it meets another.
fn paint(
  town: Town,
  squares: [(Point, Square)],
  color: Str,
  width: Int,
  is_chosen: fn(Street) -> Bool,
) -> Html {
  var strokes = ""
  for (point, square) in squares {
    if not (square is :street(street) and is_chosen(street)) { continue }
    center = middle(point)
    strokes.add(stroke(center.step(:west, width / 2), center.step(:east, width / 2)))
    for heading in Heading.all {
      if town.is_street(point.step(heading)) {
        strokes.add(stroke(center, center.step(heading, scale / 2)))
      }
    }
  }

  path(strokes, color, width)
}

// The outlines keep the streets clear on a black and white copy.
fn streets(town: Town, squares: [(Point, Square)], is_evening: Bool) -> List<Html> {
  var layers: List<Html> = [
    paint(town, squares, "#777", lane_width + 2, street => not street.is_main),
    paint(town, squares, "#777", road_width + 2, street => street.is_main),
  ]
  for (is_main, color, width) in [(false, "#fff", lane_width), (true, "#ffe9a8", road_width)] {
    layers.push(paint(town, squares, color, width, street => street.is_main == is_main))
    if is_evening {
      layers.push(
        paint(
          town,
          squares,
          dark_color,
          width,
          street => street.is_main == is_main and not street.is_lit,
        )
      )
    }
  }

  layers
}

fn station(squares: [(Point, Square)]) -> Html {
  var strokes = ""
  for (point, square) in squares {
    center = middle(point)
    if square is :station | :exit(_) {
      strokes.add(stroke(center.step(:west, scale / 2), center.step(:east, scale / 2)))
    }
  }

  path(strokes, "#9db8d6", scale)
}

fn route_line(town: Town, steps: [Step], zoom: F64) -> Html {
  points = pocket.line(town, steps).map(point => "{point.x},{point.y}").join(" ")
  width = (line_width * zoom).to_fixed(1)
  "<polyline points='{points}' fill='none' stroke='{route_color}' stroke-width='{width}' stroke-linejoin='round'/>"
}

// A symbol that has moved is tied to its own place by a thin line. The north arrow has no place.
fn leaders(pinned: [Pin]) -> List<Html> {
  pinned
    .filter(pin => pin.has_moved() and pin.symbol is not :north_arrow)
    .map(pin => path(stroke(pin.home, pin.spot), "#555", 2))
}

pub data PocketMap { svg: Html, shows_underpass: Bool }

// Of the shops, it shows only those that the directions name. An evening map grays the dark
// streets.
pub fn draw(town: Town, trip: Trip, steps: [Step], is_evening: Bool) -> PocketMap {
  cropped = pocket.crop(steps)
  zoom = cropped.zoom()
  counted = Counted.new(town, trip.goal(), steps, zoom)
  pinned = pins.lay_out(town, trip, steps, counted, cropped)
  window = cropped.with_room_for(pinned.filter(pin => pin.has_moved()).map(pin => pin.spot))
  (columns, rows) = (window.columns(), window.rows())
  top_left = window.top_left()

  var squares = town.squares.filter_map((point, square) => if window.has(point) {
    (point, square)
  } else {
    none
  })

  squares.sort_by(((point, _)) => (point.y, point.x))

  var layers = [station(squares)] + streets(town, squares, is_evening)
  pinned_stripes = Set.of(pinned.filter(pin => pin.symbol is :stripes(_)).map(pin => pin.home))
  for (point, square) in squares {
    if square is :street(street) and street.has_crossing and not pinned_stripes.has(middle(point)) {
      layers.push(draw_stripes(point, pocket.traffic_heading(town, point), street.is_main))
    }
  }

  // A signal or an underpass that isn't on the way isn't enlarged, or it could seem to be.
  homes = Set.of(pinned.map(pin => pin.home))
  for (point, _) in squares {
    stamps = pins.stamp_homes(town, point)
    if stamps.signal is some(at) and not homes.has(at) {
      layers.push(Symbol.signal.draw(at, 1.0, trip.exit))
    }

    if stamps.underpass is some(at) and not homes.has(at) {
      layers.push(Symbol.underpass.draw(at, 1.0, trip.exit))
    }
  }

  layers.push(route_line(town, steps, zoom))
  layers.append(arrowheads.lay_out(town, steps, counted, zoom).map(arrowhead => arrowhead.draw()))
  layers.append(leaders(pinned))
  layers.append(pinned.map(pin => pin.symbol.draw(pin.spot, pin.zoom, trip.exit)))

  mm = min(F64(square_mm), F64(largest_mm) / F64(window.span()))
  (width, height) = (columns * scale, rows * scale)
  svg: Html = """
    <svg xmlns='http://www.w3.org/2000/svg' viewBox='{top_left.x} {top_left.y} {width} {height}'
      width='{(mm * F64(columns)).to_fixed(1)}mm' height='{(mm * F64(rows)).to_fixed(1)}mm'
      font-family='sans-serif' text-anchor='middle'>
    <rect x='{top_left.x}' y='{top_left.y}' width='{width}' height='{height}' fill='#e3e0d8'/>{layers}</svg>
    """
  shows_underpass = squares.any(((_, square)) => square is :street(street) and street.has_underpass)
  PocketMap { svg, shows_underpass }
}
