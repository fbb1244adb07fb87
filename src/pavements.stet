// Tells when a route crosses back to a pavement that she could have stayed on.
//
// A pavement runs along one side of a main road, and turns wherever that side does. It stops where
// the road ends, unless a lane leads straight on to the end of another.
import ./geometry { Heading, Point, Quarter, turned }
import ./legs { Leg, Time, has_road_toward }
import ./town { Town }

// A quarter of one of the town's squares, as it's seen by someone who's heading north.
data Place { square: Point, quarter: Quarter }

// Returns the place that a walker sees as this quarter of the leg's last square.
fn Place.at_end_of(leg: Leg, quarter: Quarter) -> Place {
  Place { square: leg.last_square(), quarter: quarter.clockwise(Int(leg.start.heading)) }
}

// The way that a pavement leaves a square from this quarter, with its road on the right.
table way_out(quarter: Quarter) -> Heading {
  :back_left   => :west
  :front_left  => :north
  :front_right => :east
  :back_right  => :south
}

// Returns the next place on its pavement, for a walker who has the road on her right.
fn Place.next(self, town: Town, time: Time) -> Place? {
  heading = way_out(@quarter)
  if not has_road_toward(town, @square, heading) {
    return Place { square: @square, quarter: @quarter.clockwise(1) }
  }

  var square = @square
  loop {
    square = square.step(heading)
    street = try town.street_at(square)
    if time is :evening and not street.is_lit { return none }
    if street.is_main { break }
  }

  if not has_road_toward(town, square, turned(heading, :back)) { return none }
  Place { square, quarter: @quarter.clockwise(-1) }
}

// Each pavement has its own number. In the evening, a dark square cuts one in two.
pub type Pavement = Int

pub type Pavements { numbers: Map<Place, Pavement> = Map() }

pub fn Pavements.new(town: Town, time: Time) -> Pavements {
  var pavements = Pavements {}
  for square, held in town.squares {
    if not held.is_main_road() { continue }
    for quarter in Quarter.all { pavements.number_from(town, time, Place { square, quarter }) }
  }

  pavements
}

// Follows a pavement until it stops, comes round again or gets to a part that has its number.
fn Pavements.number_from(edit self, town: Town, time: Time, first: Place) {
  var passed = List<Place>(), next: Place? = first
  while next is some(place) and not @numbers.has(place) {
    passed.push(place)
    next = place.next(town, time)
    if next == first { next = none }
  }

  number = if next is some(known) { @numbers[known] } else { @numbers.size }
  for place in passed { @numbers[place] = number }
}

// Returns the pavements that she stands on as the leg crosses, each across a road from the last.
// It's empty if the leg crosses nothing.
fn Pavements.joined_by(self, town: Town, leg: Leg) -> List<Pavement> {
  if leg.crossing is :nothing { return [] }

  // To cross both roads, she goes through three quarters, and every one is another pavement.
  var quarters = leg.quarters_walked(town)
  if leg.crossing is not :both { quarters = [quarters[0], quarters[quarters.size - 1]] }
  quarters.map(quarter => @numbers[Place.at_end_of(leg, quarter)])
}

// Returns the pavements that the leg crosses from.
pub fn Pavements.left_by(self, town: Town, leg: Leg) -> List<Pavement> {
  var stood_on = @joined_by(town, leg)
  _ = stood_on.pop()
  stood_on
}

// Returns whether the leg crosses to a pavement that she has crossed from, either earlier in the
// leg or before it. `left_behind` has those from before.
pub fn Pavements.crosses_back(self, town: Town, leg: Leg, left_behind: [Pavement]) -> Bool {
  stood_on = @joined_by(town, leg)
  for i in 1..stood_on.size {
    if left_behind.has(stood_on[i]) or stood_on[..i - 1].has(stood_on[i]) { return true }
  }

  false
}
