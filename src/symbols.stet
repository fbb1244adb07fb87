// The symbols on a pocket map: how each one is drawn, and how much room it takes.
import markup
import ./areas { Area, Reach }
import ./geometry { Heading, Point }
import ./legs { Stance }
import ./pocket { middle, spot }
import ./shops { Kind }
import ./svg { path, placed, stroke }
import ./town { Exit }

// A crossing's stripes hold the way that they run.
pub type Symbol =
  | signal
  | underpass
  | stripes(Heading)
  | exit
  | school
  | shop(Kind)
  | number(Int)
  | north_arrow

pub const route_color = "#c62828"

// A card's legend explains these. The second looks like the mouth of a tunnel.
pub const school_mark = "★"
pub const underpass_mark = "∩"

const badge_reach = Reach.all_round(7.0)
const signal_reach = Reach { across: 8.0, down: 3.5 }
const shop_reach = Reach.all_round(10.0)
const north_arrow_reach = Reach { across: 4.0, down: 10.0 }

// How far a symbol's shapes reach, and the percentage of that size at which a map shows them.
table sizing(symbol: Symbol) -> (Reach, F64) {
  :signal      => (signal_reach, 100.0)
  :underpass   => (badge_reach, 80.0)
  :stripes(_)  => (badge_reach, 80.0)
  :exit        => (badge_reach, 140.0)
  :school      => (badge_reach, 140.0)
  :shop(_)     => (shop_reach, 100.0)
  :number(_)   => (badge_reach, 80.0)
  :north_arrow => (north_arrow_reach, 100.0)
}

// Returns its reach on a small map, where a street's stamp or a building fits in its own square.
pub fn Symbol.reach(self) -> Reach {
  (shapes, percent) = sizing(self)
  Reach { across: shapes.across * percent / 100.0, down: shapes.down * percent / 100.0 }
}

pub fn Symbol.area(self, at: Point, zoom: F64) -> Area { Area.around(at, @reach().times(zoom)) }

// `exit` is the one that the map is for.
pub fn Symbol.draw(self, at: Point, zoom: F64, exit: Exit) -> Html {
  shapes: Html = match self {
    :signal => signal
    :underpass => badge(underpass_mark, "#00695c", rounding: 0)
    :stripes(traffic) => stripes_badge(traffic)
    :exit => exit_badge(exit)
    :school => badge(school_mark, route_color, rounding: 2)
    :shop(kind) => shop(kind.icon)
    :number(number) => badge("{number}", route_color, rounding: 7)
    :north_arrow => north_arrow
  }

  (_, percent) = sizing(self)
  placed(at, zoom * (percent / 100.0), shapes)
}

fn badge(text: Str, color: Str, rounding: Int) -> Html {
  Reach { across, down } = badge_reach
  """
    <rect x='{-across}' y='{-down}' width='{2.0 * across}' height='{2.0 * down}' rx='{rounding}' fill='{color}' stroke='#fff'/>
    <text y='3.5' font-size='10' font-weight='bold' fill='#fff'>{text}</text>
    """
}

fn exit_badge(exit: Exit) -> Html {
  // A number would mislead at an exit whose sign has a name, such as A3.
  mark: Text = if exit.name.is_empty() { "{exit.number}" } else { "🚉" }
  badge(mark, "#1456a0", rounding: 2)
}

// Draws the exit's badge alone, for a legend.
pub fn draw_exit(exit: Exit) -> Html {
  "<svg viewBox='-8 -8 16 16' width='4mm' height='4mm' text-anchor='middle'>{exit_badge(exit)}</svg>"
}

// How far a stripe that's painted on the street runs each way from the middle of its square.
const stripe_reach = 7

// Returns the room that a crossing's stripes take in this square, whichever way they run.
pub fn crossing_area(square: Point) -> Area {
  Area.around(middle(square), Reach.all_round(F64(stripe_reach)))
}

// A crossing's stripes run the way that the traffic does.
pub fn draw_stripes(square: Point, traffic: Heading, is_main: Bool) -> Html {
  along = Stance { at: square, heading: traffic, side: :left }
  outermost = if is_main { 6 } else { 2 }

  var strokes = ""
  for right in -outermost..=outermost by 4 {
    strokes.add(stroke(spot(along, -stripe_reach, right), spot(along, stripe_reach, right)))
  }

  path(strokes, "#333", 2)
}

fn stripes_badge(traffic: Heading) -> Html {
  Reach { across, down } = badge_reach
  stripes = draw_stripes(Point { x: 0, y: 0 }, traffic, is_main: true)
  "<rect x='{-across}' y='{-down}' width='{2.0 * across}' height='{2.0 * down}' fill='#fff'/>{stripes}"
}

const signal: Html = {
  Reach { across, down } = signal_reach
  """
    <rect x='{-across}' y='{-down}' width='{2.0 * across}' height='{2.0 * down}' rx='{down}' fill='#333' stroke='#fff' stroke-width='0.7'/>
    <circle cx='-4.5' r='2' fill='#3d8'/><circle r='2' fill='#fd3'/><circle cx='4.5' r='2' fill='#f55'/>
    """
}

fn shop(icon: Str) -> Html {
  "<circle r='{shop_reach.across}' fill='#fff' stroke='#555' stroke-width='0.7'/><text y='4.5' font-size='13'>{icon}</text>"
}

const north_arrow: Html = {
  Reach { across, down } = north_arrow_reach
  "<path d='M0-8L{across} 2H{-across}Z' fill='#333'/><text y='{down}' font-size='8' fill='#333'>N</text>"
}
