// Tells when a route crosses back to a pavement that she could have stayed on.
//
// A pavement runs along one side of a main road, and turns wherever that side does. It stops where
// the road ends, unless a lane leads straight on to the end of another.
import ./geometry { Heading, Point, Turn, turned }
import ./legs { Leg, Time, has_road_toward }
import ./town { Town }

// The quarter of a square that's ahead and to the left of its middle, for this heading.
data Quarter { square: Point, heading: Heading }

// Returns the next quarter of its pavement, for a walker who has the road on her right.
fn Quarter.next(self, town: Town, time: Time) -> Quarter? {
  if not has_road_toward(town, @square, @heading) {
    return Quarter { square: @square, heading: turned(@heading, :right) }
  }

  var square = @square
  loop {
    square = square.step(@heading)
    street = try town.street_at(square)
    if time is :evening and not street.is_lit { return none }
    if street.is_main { break }
  }

  if not has_road_toward(town, square, turned(@heading, :back)) { return none }
  Quarter { square, heading: turned(@heading, :left) }
}

// Each pavement has its own number. In the evening, a dark square cuts one in two.
pub type Pavements { numbers: Map<Quarter, Int> = Map() }

pub fn Pavements.new(town: Town, time: Time) -> Pavements {
  var pavements = Pavements {}
  for square, held in town.squares {
    if not held.is_main_road() { continue }
    for heading in Heading.all {
      pavements.number_from(town, time, Quarter { square, heading })
    }
  }

  pavements
}

// Follows a pavement until it stops, comes round again or gets to a part that has its number.
fn Pavements.number_from(edit self, town: Town, time: Time, first: Quarter) {
  var passed = List<Quarter>(), next: Quarter? = first
  while next is some(quarter) and not @numbers.has(quarter) {
    passed.push(quarter)
    next = quarter.next(town, time)
    if next == first { next = none }
  }

  number = if next is some(known) { @numbers[known] } else { @numbers.size }
  for quarter in passed { @numbers[quarter] = number }
}

// Returns the pavement that's at one of the corners of the leg's last square.
fn Pavements.at_corner(self, leg: Leg, corner: (Int, Int)) -> Int {
  turn: Turn = match corner {
    (1, -1) => :straight
    (1, 1) => :right
    (-1, 1) => :back
    else => :left
  }

  @numbers[Quarter { square: leg.last_square(), heading: turned(leg.start.heading, turn) }]
}

// `left_behind` has the pavements that she has crossed from so far, and gains those of this leg.
// Returns whether it takes her back to one of them.
pub fn Pavements.crosses_back(self, town: Town, leg: Leg, edit left_behind: List<Int>) -> Bool {
  if leg.crossing is :nothing { return false }

  // To cross both roads, she goes through three corners, and each is across a road from the last.
  var corners = leg.corners_walked(town)
  if leg.crossing is not :both { corners = [corners[0], corners[corners.size - 1]] }

  var is_back = false
  for i in 1..corners.size {
    if left_behind.has(@at_corner(leg, corners[i])) { is_back = true }
    left_behind.push(@at_corner(leg, corners[i - 1]))
  }

  is_back
}
