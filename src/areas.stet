// Rectangles on the pocket map, for telling whether one thing would hide another.
import ./geometry { Point }

// How far something reaches each way from its middle, in the map's units.
pub data Reach { across: F64, down: F64 }

pub fn Reach.all_round(units: F64) -> Reach { Reach { across: units, down: units } }

pub fn Reach.times(self, zoom: F64) -> Reach {
  Reach { across: @across * zoom, down: @down * zoom }
}

// All that's within reach of a line along the grid, or of a spot if the line's ends are the same.
pub data Area { from: Point, to: Point, reach: Reach }

pub fn Area.around(spot: Point, reach: Reach) -> Area { Area { from: spot, to: spot, reach } }

// Areas that only touch don't overlap.
pub fn Area.overlaps(self, other: Area) -> Bool {
  gap(@from.x, @to.x, other.from.x, other.to.x) < @reach.across + other.reach.across
    and gap(@from.y, @to.y, other.from.y, other.to.y) < @reach.down + other.reach.down
}

// Returns the distance between two ranges, which is negative if one runs into the other.
fn gap(from: Int, to: Int, other_from: Int, other_to: Int) -> F64 {
  F64(max(min(from, to) - max(other_from, other_to), min(other_from, other_to) - max(from, to)))
}

// Returns how far something with this reach can be enlarged at `at`, up to `zoom`, before it
// overlaps one of the areas.
pub fn zoom_between(areas: [Area], at: Point, reach: Reach, zoom: F64) -> F64 {
  var most = zoom
  for area in areas {
    across = (gap(area.from.x, area.to.x, at.x, at.x) - area.reach.across) / reach.across
    down = (gap(area.from.y, area.to.y, at.y, at.y) - area.reach.down) / reach.down
    most = min(most, max(across, down))
  }

  most
}
