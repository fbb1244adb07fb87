// Draws a route's pocket map as SVG, with north at the top.
import markup
import ./geometry { Heading, Point }
import ./legs { Stance }
import ./pins { Arrowhead, Pin }
import ./pocket { lane_width, middle, road_width, scale, spot }
import ./route { Step }
import ./town { Exit, Square, Street, Town }
import ./trips { Trip }

const route_color = "#c62828"
const dark_color = "#8d929b"

// A square is printed this wide, unless the map would then be larger than its card.
const square_mm = 6
const largest_mm = 80

// In a window of more squares than this, symbols are enlarged so that they stay legible.
const roomy_span = 24

fn stroke(from: Point, to: Point) -> Text { "M{from.x} {from.y}L{to.x} {to.y}" }

fn path(strokes: Str, color: Str, width: Int) -> Html {
  "<path d='{strokes}' fill='none' stroke='{color}' stroke-width='{width}'/>"
}

// Places shapes that are drawn around 0, 0.
fn symbol(at: Point, zoom: F64, shapes: Html) -> Html {
  "<g transform='translate({at.x} {at.y}) scale({zoom.to_fixed(2)})'>{shapes}</g>"
}

fn badge(text: Str, color: Str, radius: Int) -> Html {
  """
    <rect x='-7' y='-7' width='14' height='14' rx='{radius}' fill='{color}' stroke='#fff'/>
    <text y='3.5' font-size='10' font-weight='bold' fill='#fff'>{text}</text>
    """
}

// Draws the chosen streets, from the middle of each square to where it meets another.
fn paint(
  town: Town,
  squares: [(Point, Square)],
  color: Str,
  width: Int,
  is_chosen: fn(Street) -> Bool,
) -> Html {
  var strokes = ""
  for (point, square) in squares {
    if not (square is :street(street) and is_chosen(street)) { continue }
    center = middle(point)
    strokes.add(stroke(center.step(:west, width / 2), center.step(:east, width / 2)))
    for heading in Heading.all {
      if town.is_street(point.step(heading)) {
        strokes.add(stroke(center, center.step(heading, scale / 2)))
      }
    }
  }

  path(strokes, color, width)
}

// The outlines keep the streets clear on a black and white copy.
fn streets(town: Town, squares: [(Point, Square)], is_evening: Bool) -> List<Html> {
  var layers: List<Html> = [
    paint(town, squares, "#777", lane_width + 2, street => not street.is_main),
    paint(town, squares, "#777", road_width + 2, street => street.is_main),
  ]
  for (is_main, color, width) in [(false, "#fff", lane_width), (true, "#ffe9a8", road_width)] {
    layers.push(paint(town, squares, color, width, street => street.is_main == is_main))
    if is_evening {
      layers.push(
        paint(
          town,
          squares,
          dark_color,
          width,
          street => street.is_main == is_main and not street.is_lit,
        )
      )
    }
  }

  layers
}

fn station(squares: [(Point, Square)]) -> Html {
  var strokes = ""
  for (point, square) in squares {
    center = middle(point)
    if square is :station | :exit(_) {
      strokes.add(stroke(center.step(:west, scale / 2), center.step(:east, scale / 2)))
    }
  }

  path(strokes, "#9db8d6", scale)
}

// A crossing's stripes run the way that the traffic does.
fn stripes(square: Point, traffic: Heading, is_main: Bool) -> Html {
  along = Stance { at: square, heading: traffic, side: :left }
  reach = if is_main { 6 } else { 2 }

  var strokes = ""
  for right in -reach..=reach by 4 {
    strokes.add(stroke(spot(along, -7, right), spot(along, 7, right)))
  }

  path(strokes, "#333", 2)
}

fn stripes_badge(traffic: Heading) -> Html {
  "<rect x='-7' y='-7' width='14' height='14' fill='#fff'/>{stripes(Point { x: 0, y: 0 }, traffic, is_main: true)}"
}

const signal: Html = """
  <rect x='-8' y='-3.5' width='16' height='7' rx='3.5' fill='#333' stroke='#fff' stroke-width='0.7'/>
  <circle cx='-4.5' r='2' fill='#3d8'/><circle r='2' fill='#fd3'/><circle cx='4.5' r='2' fill='#f55'/>
  """

// It looks like the mouth of a tunnel. A card's legend explains it.
pub const underpass_mark = "∩"

fn underpass(at: Point, zoom: F64) -> Html {
  symbol(at, zoom * 0.8, badge(underpass_mark, "#00695c", 0))
}

fn shop(icon: Str) -> Html {
  "<circle r='10' fill='#fff' stroke='#555' stroke-width='0.7'/><text y='4.5' font-size='13'>{icon}</text>"
}

const north_arrow: Html =
  "<path d='M0-8L4 2H-4Z' fill='#333'/><text y='10' font-size='8' fill='#333'>N</text>"

fn arrowhead(arrow: Arrowhead) -> Html {
  symbol(
    arrow.spot,
    arrow.zoom,
    "<path transform='rotate({Int(arrow.heading) * 90})' d='M0-5L4.5 4H-4.5Z' fill='{route_color}'/>",
  )
}

fn route_marks(town: Town, trip: Trip, steps: [Step], zoom: F64) -> List<Html> {
  points = pocket.line(town, steps).map(point => "{point.x},{point.y}").join(" ")
  marks: List<Html> = [
    "<polyline points='{points}' fill='none' stroke='{route_color}' stroke-width='{(3.0 * zoom).to_fixed(1)}' stroke-linejoin='round'/>",
  ]
  marks + pins.arrowheads(town, trip, steps, zoom).map(arrow => arrowhead(arrow))
}

fn exit_badge(exit: Exit) -> Html {
  // A number would mislead at an exit whose sign has a name, such as A3.
  mark: Text = if exit.name.is_empty() { "{exit.number}" } else { "🚉" }
  badge(mark, "#1456a0", 2)
}

// Draws the exit's badge alone, for a legend.
pub fn draw_exit(exit: Exit) -> Html {
  "<svg viewBox='-8 -8 16 16' width='4mm' height='4mm' text-anchor='middle'>{exit_badge(exit)}</svg>"
}

// Their sizes have to agree with `reach` in pins.stet.
fn pinned_symbol(pin: Pin, exit: Exit) -> Html {
  (size, shapes): (F64, Html) = match pin.symbol {
    :signal => (1.0, signal)
    :underpass => return underpass(pin.spot, pin.zoom)
    :stripes(traffic) => (0.8, stripes_badge(traffic))
    :exit => (1.4, exit_badge(exit))
    :school => (1.4, badge("★", route_color, 2))
    :shop(kind) => (1.0, shop(kind.icon))
    :number(number) => (0.8, badge("{number}", route_color, 7))
    :north_arrow => (1.0, north_arrow)
  }

  symbol(pin.spot, pin.zoom * size, shapes)
}

// A symbol that has moved is tied to its own place by a thin line. The north arrow has no place.
fn leaders(pinned: [Pin]) -> List<Html> {
  pinned
    .filter(pin => pin.has_moved() and pin.symbol is not :north_arrow)
    .map(pin => path(stroke(pin.home, pin.spot), "#555", 2))
}

pub data PocketMap { svg: Html, shows_underpass: Bool }

// Of the shops, it shows only those that the directions name. An evening map grays the dark
// streets.
pub fn draw(town: Town, trip: Trip, steps: [Step], is_evening: Bool) -> PocketMap {
  cropped = pocket.crop(steps)
  zoom = F64(max(max(cropped.columns(), cropped.rows()), roomy_span)) / F64(roomy_span)
  pinned = pins.lay_out(town, trip, steps, cropped, zoom)
  window = cropped.with_room_for(pinned.filter(pin => pin.has_moved()).map(pin => pin.spot))
  (columns, rows) = (window.columns(), window.rows())
  span = max(columns, rows)
  corner = window.corner()

  var squares = town.squares.filter_map((point, square) => if window.has(point) {
    (point, square)
  } else {
    none
  })

  squares.sort_by(((point, _)) => (point.y, point.x))

  var layers = [station(squares)] + streets(town, squares, is_evening)
  pinned_stripes = Set.of(pinned.filter(pin => pin.symbol is :stripes(_)).map(pin => pin.home))
  for (point, square) in squares {
    if square is :street(street) and street.has_crossing and not pinned_stripes.has(middle(point)) {
      layers.push(stripes(point, pocket.traffic_heading(town, point), street.is_main))
    }
  }

  // A signal or an underpass that isn't on the way isn't enlarged, or it could seem to be.
  homes = Set.of(pinned.map(pin => pin.home))
  for (point, _) in squares {
    (signal_home, underpass_home) = pins.stamp_homes(town, point)
    if signal_home is some(at) and not homes.has(at) { layers.push(symbol(at, 1.0, signal)) }
    if underpass_home is some(at) and not homes.has(at) { layers.push(underpass(at, 1.0)) }
  }

  layers.append(route_marks(town, trip, steps, zoom))
  layers.append(leaders(pinned))
  layers.append(pinned.map(pin => pinned_symbol(pin, trip.exit)))

  mm = min(F64(square_mm), F64(largest_mm) / F64(span))
  (width, height) = (columns * scale, rows * scale)
  svg: Html = """
    <svg xmlns='http://www.w3.org/2000/svg' viewBox='{corner.x} {corner.y} {width} {height}'
      width='{(mm * F64(columns)).to_fixed(1)}mm' height='{(mm * F64(rows)).to_fixed(1)}mm'
      font-family='sans-serif' text-anchor='middle'>
    <rect x='{corner.x}' y='{corner.y}' width='{width}' height='{height}' fill='#e3e0d8'/>{layers}</svg>
    """
  shows_underpass = squares.any(((_, square)) => square is :street(street) and street.has_underpass)
  PocketMap { svg, shows_underpass }
}
