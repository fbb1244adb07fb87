// The arrowheads that show which way a pocket map's route runs.
import markup
import ./areas { Area, Reach, zoom_between }
import ./counted { Counted }
import ./geometry { Heading, Point }
import ./legs { Leg }
import ./pocket { scale, spot }
import ./route { Step }
import ./svg { placed }
import ./symbols { crossing_area, route_color }
import ./town { Town }

// A leg that's shorter than this has none.
const shortest_leg = 3

const arrowhead_reach = Reach.all_round(5.0)

pub data Arrowhead { spot: Point, heading: Heading, zoom: F64 }

pub fn Arrowhead.draw(self) -> Html {
  placed(
    @spot,
    @zoom,
    "<path transform='rotate({Int(@heading) * 90})' d='M0-{arrowhead_reach.down}L4.5 4H-4.5Z' fill='{route_color}'/>",
  )
}

pub fn lay_out(town: Town, steps: [Step], counted: Counted, zoom: F64) -> List<Arrowhead> {
  crossings = counted.crossings.map(((square, _)) => crossing_area(square))
  steps.map(step => step.leg).filter(leg => leg.length >= shortest_leg).map(leg => {
    // An arrowhead doesn't hide the street that it points along.
    var avoiding = counted.streets_apart_from(leg)
    avoiding.extend(crossings)
    arrowhead_for(town, leg, avoiding, zoom)
  })
}

// Returns the arrowhead for a leg, as near to its middle as it can be without hiding any of the
// areas. Where those are close together, it's enlarged only as far as fits between.
fn arrowhead_for(town: Town, leg: Leg, avoiding: [Area], zoom: F64) -> Arrowhead {
  require leg.length >= shortest_leg

  offset = pocket.offset(town, leg)
  halfway = spot(leg.start, (leg.length - 1) * scale / 2, offset)
  choices = List.filled_by(2 * leg.length - 3, n => {
    at = spot(leg.start, scale + n * scale / 2, offset)
    (at, zoom_between(avoiding, at, arrowhead_reach, zoom))
  })

  (at, room) = choices.min_by(((choice, fits)) => (-fits, choice.distance(halfway)))
    else panic("such a leg has three spots or more")
  Arrowhead { spot: at, heading: leg.start.heading, zoom: max(room, 1.0) }
}
