// What a card's steps tell her to count, which its map has to leave in view.
import ./areas { Area, Reach }
import ./cues { squares_with }
import ./geometry { Point, Side }
import ./legs { Goal, Leg, Stance }
import ./pocket { lane_width, middle, road_width, spot }
import ./route { Step }
import ./town { Town }

// This much of a side street is kept in view, at a zoom of 1.
const mouth_length = 8.0

pub type Counted {
  // Each of these begins at the edge of her own street, and runs a little way into a side street.
  mouths: List<Area> = [],
  // The squares where a lane becomes a main road.
  road_starts: List<Area> = [],
  // The square of each marked crossing that she counts or takes, and the leg that it's on.
  pub readonly crossings: List<(Point, Leg)> = [],
}

pub fn Counted.new(town: Town, goal: Goal, steps: [Step], zoom: F64) -> Counted {
  var counted = Counted {}
  for step in steps {
    (leg, feature) = (step.leg, step.cue.feature)
    match feature {
      :corner(side) => for square in squares_with(town, goal, leg, feature) {
        counted.mouths.push(mouth_area(town, Stance { ..leg.start, at: square }, side, zoom))
      }
      :road_start => for square in squares_with(town, goal, leg, feature) {
        counted.road_starts.push(road_area(square))
      }
      :crossing => for square in squares_with(town, goal, leg, feature) {
        counted.crossings.push((square, leg))
      }
      else => {}
    }

    if leg.crossing is not :nothing and leg.marking(town) is :crossing {
      counted.crossings.push_unique((leg.last_square(), leg))
    }
  }

  counted
}

pub fn Counted.streets(self) -> List<Area> { @mouths + @road_starts }

// Returns the streets that are counted, but for any side street that the leg itself goes along.
pub fn Counted.streets_apart_from(self, leg: Leg) -> List<Area> {
  @mouths.filter(mouth => not goes_through(leg, mouth)) + @road_starts
}

// Only the mouth's entrance is tried. On a long map its far end may reach another street, and a leg
// along that one merely passes it.
fn goes_through(leg: Leg, mouth: Area) -> Bool {
  walk = Area {
    from: middle(leg.start.at),
    to: middle(leg.last_square()),
    reach: Reach.all_round(0.0),
  }

  entrance = Area.around(mouth.from, mouth.reach)
  walk.overlaps(entrance)
}

fn road_area(square: Point) -> Area {
  Area.around(middle(square), Reach.all_round(F64(road_width) / 2.0))
}

fn street_width(town: Town, square: Point) -> Int {
  if town.at(square).is_main_road() { road_width } else { lane_width }
}

// Returns where a side street leaves her own, from just beyond its outline.
fn mouth_area(town: Town, from: Stance, side: Side, zoom: F64) -> Area {
  near = street_width(town, from.at) / 2 + 1
  far = lane_width / 2 + 1 + ((mouth_length * zoom).ceil().to_int() else panic("a zoom is small"))

  // An enlarged badge has a white rim to leave room for.
  reach = F64(street_width(town, from.point(0, side.rightward))) / 2.0 + (zoom - 1.0)
  (across, down) = if from.heading is :east | :west { (reach, 0.0) } else { (0.0, reach) }
  Area {
    from: spot(from, 0, near * side.rightward),
    to: spot(from, 0, far * side.rightward),
    reach: Reach { across, down },
  }
}
