// Chooses a shop that tells a walker that she's at the end of her leg.
import ./geometry { Point, Side }
import ./legs { Leg, is_open, look }
import ./rules
import ./shops { Shop }
import ./town { Town }

// Where a shop stands for a walker in the last square of a leg.
pub type Bearing =
  | passed(Side)  // diagonally behind her
  | beside(Side)
  | ahead
  | beyond(Side)  // diagonally ahead of her

pub data Landmark { shop: Shop, bearing: Bearing, at: Point }

// Returns how many squares ahead of her that is, and how many to her right.
fn Bearing.offset(self) -> (Int, Int) {
  match self {
    :passed(side) => (-1, side.rightward)
    :beside(side) => (0, side.rightward)
    :ahead => (1, 0)
    :beyond(side) => (1, side.rightward)
  }
}

// A shop that's diagonally across from her is hidden, unless a street opens up the view.
fn has_clear_view(town: Town, leg: Leg, ahead: Int, right: Int) -> Bool {
  if ahead == 0 or right == 0 { return true }
  is_open(town, leg.start, leg.length + ahead, 0) or is_open(town, leg.start, leg.length, right)
}

// Returns whether she could take another shop along this leg for the one at `at`.
fn has_lookalike(town: Town, leg: Leg, shop: Shop, at: Point) -> Bool {
  for ahead in reverse 0..leg.length + 2 {
    for right in -1..=1 {
      point = leg.start.point(ahead, right)
      if point != at
          and town.squares.get(point) is some(:shop(other))
          and other.could_pass_for(shop) {
        return true
      }
    }
  }

  false
}

fn landmark_at(town: Town, leg: Leg, bearing: Bearing) -> Landmark? {
  claim if result is some(landmark) { rules.is_in_sight(town, leg, landmark) }

  (ahead, right) = bearing.offset()
  :shop(shop) = look(town, leg.start, leg.length + ahead, right) else return none
  at = leg.start.point(leg.length + ahead, right)
  if not has_clear_view(town, leg, ahead, right) or has_lookalike(town, leg, shop, at) {
    return none
  }

  Landmark { shop, bearing, at }
}

// A shop that she has just passed is best, since she sees it before she has to turn.
pub fn landmark_for(town: Town, leg: Leg) -> Landmark? {
  claim if result is some(landmark) { rules.is_in_sight(town, leg, landmark) }

  (inner, outer): (Side, Side) = if leg.turn is :right { (:right, :left) } else { (:left, :right) }
  bearings: [Bearing; 7] = [
    :passed(inner),
    :ahead,
    :beyond(inner),
    :beside(outer),
    :beside(inner),
    :passed(outer),
    :beyond(outer),
  ]
  for bearing in bearings {
    if landmark_at(town, leg, bearing) is some(landmark) { return landmark }
  }

  none
}
