// Where a walker may go next. A route is made of legs, each of which is a straight walk that ends
// in a turn, a crossing or the goal's door.
//
// A main road has a pavement on each side, so a walker is always on her street's left or right.
// That's how a route that joins a main road from the south and leaves it to the north is known to
// have crossed it.
import ./footing
import ./geometry { Heading, Point, Quarter, Side, Turn, turned }
import ./rules
import ./town { ExitNumber, Square, Street, Town }

pub type Time = day | evening

// The building whose door a route ends at. She walks past any other door.
pub type Goal = school | exit(ExitNumber)

// A walker who is about to leave the square `at`.
pub data Stance { at: Point, heading: Heading, side: Side }

// She crosses a main road that lies ahead without turning. To cross the one that she's walking
// along, she turns away from her side of it. At a crossroads she may do one and then the other.
pub table Crossing | roads: Int {
  nothing          | 0
  ahead            | 1
  sideways         | 1
  both             | 2
}

pub data Leg {
  start: Stance,
  // How many squares she walks.
  length: Int,
  turn: Turn,
  side_after: Side,
  // What she crosses in the last square. She crosses no main road before it.
  crossing: Crossing,
}

pub fn Leg.last_square(self) -> Point { @start.at.step(@start.heading, @length) }

// Returns the squares that she walks into, in order. The one that she starts from isn't among them.
pub fn Leg.squares(self) -> List<Point> { List.filled_by(@length, n => @start.point(n + 1, 0)) }

pub fn Leg.end(self) -> Stance {
  claim rules.leads_to(self, result)

  Stance { at: @last_square(), heading: turned(@start.heading, @turn), side: @side_after }
}

// Returns the point that's so many squares ahead of her, and so many to her right.
pub fn Stance.point(self, ahead: Int, right: Int) -> Point {
  @at.step(@heading, ahead).step(turned(@heading, :right), right)
}

pub fn look(town: Town, from: Stance, ahead: Int, right: Int) -> Square {
  claim result == rules.seen(town, from, ahead, right)

  town.at(from.point(ahead, right))
}

pub fn is_open(town: Town, from: Stance, ahead: Int, right: Int) -> Bool {
  look(town, from, ahead, right) is :street(_)
}

// Returns whether one step from `at` with this heading goes in at the goal's door.
pub fn enters_goal(town: Town, goal: Goal, at: Point, heading: Heading) -> Bool {
  match town.at(at.step(heading)) {
    :school(faces) => goal is :school and faces == turned(heading, :back)
    :exit(exit) => goal == :exit(exit.number) and exit.faces == turned(heading, :back)
    else => false
  }
}

pub fn Leg.arrives(self, town: Town, goal: Goal) -> Bool {
  claim result == rules.ends_at_goal(town, goal, self)

  enters_goal(town, goal, @last_square(), turned(@start.heading, @turn))
}

// What a square has for getting to the far side of a main road.
pub type Marking = unmarked | crossing | underpass

fn marking_of(street: Street) -> Marking {
  if street.has_crossing {
    :crossing
  } else if street.has_underpass {
    :underpass
  } else {
    :unmarked
  }
}

// Returns the marking of the square where the leg ends.
pub fn Leg.marking(self, town: Town) -> Marking {
  claim result == rules.marking_at_end(town, self)

  marking_of(town.street_at(@last_square()) else return :unmarked)
}

pub fn Leg.is_lit(self, town: Town) -> Bool {
  for n in 1..@length + 1 {
    if not (look(town, @start, n, 0) is :street(street) and street.is_lit) { return false }
  }

  true
}

// The ways in which a main road runs out of a square, as a walker who is entering it sees them.
data Roads { back: Bool = false, left: Bool = false, ahead: Bool = false, right: Bool = false }

// A real road doesn't stop where the pen did, so nobody may walk around its last square. It's taken
// to run straight on.
fn roads_at(town: Town, start: Stance, length: Int) -> Roads {
  if not look(town, start, length, 0).is_main_road() { return Roads {} }
  back = look(town, start, length - 1, 0).is_main_road()
  left = look(town, start, length, -1).is_main_road()
  ahead = look(town, start, length + 1, 0).is_main_road()
  right = look(town, start, length, 1).is_main_road()
  Roads {
    back: back or not (left or right),
    left: left or not (back or ahead),
    ahead: ahead or not (left or right),
    right: right or not (back or ahead),
  }
}

// Returns whether a main road runs out of the square this way.
pub fn has_road_toward(town: Town, at: Point, heading: Heading) -> Bool {
  roads_at(town, Stance { at, heading, side: :left }, 0).ahead
}

// The quarter that she leaves a square from, if she makes this turn and goes on along this side.
table quarter_left_from(turn: Turn, side: Side) -> Quarter {
  :left     | :left  => :back_left
  :left     | :right => :front_left
  :straight | :left  => :front_left
  :straight | :right => :front_right
  :right    | :left  => :front_right
  :right    | :right => :back_right
  :back     | :left  => :back_right
  :back     | :right => :back_left
}

// Some of a square's edges, clockwise from a quarter, and the roads that a walk along them steps
// over in each direction.
data WayRound { from: Quarter, edges: Int, roads_ahead: Int, roads_sideways: Int }

fn WayRound.roads(self) -> Int { @roads_ahead + @roads_sideways }

// Returns whether a walk along so many edges, clockwise, takes the one that leads into `to`.
fn takes_edge(from: Quarter, edges: Int, to: Quarter) -> Bool {
  1 <= from.clockwise_to(to) <= edges
}

fn Roads.clockwise(self, from: Quarter, to: Quarter) -> WayRound {
  edges = from.clockwise_to(to)
  WayRound {
    from,
    edges,
    roads_ahead: Int(takes_edge(from, edges, :front_left) and @left)
      + Int(takes_edge(from, edges, :back_right) and @right),
    roads_sideways: Int(takes_edge(from, edges, :back_left) and @back)
      + Int(takes_edge(from, edges, :front_right) and @ahead),
  }
}

// She goes around the square whichever way has fewer roads, or else the shorter way, or else the
// one that begins straight ahead.
fn way_round(town: Town, start: Stance, length: Int, turn: Turn, side_after: Side) -> WayRound {
  roads = roads_at(town, start, length)
  last = quarter_left_from(turn, side_after)
  (forward, sideways) = match start.side {
    :left => (roads.clockwise(:back_left, last), roads.clockwise(last, :back_left))
    :right => (roads.clockwise(last, :back_right), roads.clockwise(:back_right, last))
  }

  if (forward.roads(), forward.edges) <= (sideways.roads(), sideways.edges) {
    forward
  } else {
    sideways
  }
}

// Returns the quarters of the last square that she goes through, in order.
pub fn Leg.quarters_walked(self, town: Town) -> List<Quarter> {
  way = way_round(town, @start, @length, @turn, @side_after)
  clockwise = List.filled_by(way.edges + 1, n => way.from.clockwise(n))
  first: Quarter = if @start.side is :left { :back_left } else { :back_right }
  if way.from == first { clockwise } else { clockwise.reversed() }
}

// Returns what she crosses if she makes this turn after `length` squares.
pub fn crossing_at(
  town: Town,
  start: Stance,
  length: Int,
  turn: Turn,
  side_after: Side,
) -> Crossing {
  claim (result is not :nothing) == rules.must_cross(town, start, length, turn, side_after)
  claim footing.is_way_over(
    result,
    rules.roads_through(town, start, length),
    start.side,
    turn,
    side_after,
  )

  way = way_round(town, start, length, turn, side_after)
  match (way.roads_ahead > 0, way.roads_sideways > 0) {
    (false, false) => :nothing
    (true, false) => :ahead
    (false, true) => :sideways
    (true, true) => :both
  }
}

spec fn is_ending(
  town: Town,
  goal: Goal,
  start: Stance,
  length: Int,
  may_cross: Bool,
  leg: Leg,
) -> Bool {
  leg.start == start
    and leg.length == length
    and (leg.crossing is not :nothing)
      == rules.must_cross(town, start, length, leg.turn, leg.side_after)
    and rules.names_its_crossing(town, leg)
    and rules.has_a_purpose(town, goal, leg)
    and (leg.crossing is :nothing or may_cross)
}

// Returns the ways in which a leg of this length may end.
fn endings(town: Town, goal: Goal, start: Stance, length: Int, may_cross: Bool) -> List<Leg> {
  claim every leg in result { is_ending(town, goal, start, length, may_cross, leg) }
  claim every leg: Leg {
    if is_ending(town, goal, start, length, may_cross, leg) { rules.includes(result, leg) }
  }

  at = start.at.step(start.heading, length)
  var legs = List<Leg>()
  for i, turn in Turn.all {
    invariant every leg: Leg {
      if Int(leg.turn) < i and is_ending(town, goal, start, length, may_cross, leg) {
        rules.includes(legs, leg)
      }
    }

    heading = turned(start.heading, turn)
    arrives = enters_goal(town, goal, at, heading)
    if not (arrives or town.is_street(at.step(heading))) { continue }

    for j, side_after in Side.all {
      invariant every leg in legs { is_ending(town, goal, start, length, may_cross, leg) }
      invariant every leg: Leg {
        if (Int(leg.turn) < i or leg.turn == turn and Int(leg.side_after) < j)
            and is_ending(town, goal, start, length, may_cross, leg) {
          rules.includes(legs, leg)
        }
      }

      crossing = crossing_at(town, start, length, turn, side_after)
      is_allowed = if crossing is not :nothing {
        may_cross
      } else {
        arrives or turn is :left | :right
      }

      if is_allowed { legs.push(Leg { start, length, turn, side_after, crossing }) }
    }
  }

  legs
}

// Returns the legs that a walker may take from `start` at this time of day.
pub fn legs_from(town: Town, time: Time, goal: Goal, start: Stance) -> List<Leg> {
  claim every leg in result {
    leg.start == start and rules.is_safe(town, time, leg) and rules.has_a_purpose(town, goal, leg)
  }

  claim every leg: Leg {
    if leg.start == start
        and rules.is_safe(town, time, leg)
        and rules.has_a_purpose(town, goal, leg) {
      rules.includes(result, leg)
    }
  }

  var legs = List<Leg>(), length = 0
  loop {
    invariant every n in 1..=length { rules.is_walkable(rules.seen(town, start, n, 0), time) }
    invariant every n in 1..=length { not rules.must_cross(town, start, n, :straight, start.side) }
    invariant every leg: Leg {
      if leg.start == start
          and leg.length <= length
          and rules.is_safe(town, time, leg)
          and rules.has_a_purpose(town, goal, leg) {
        rules.includes(legs, leg)
      }
    }

    length += 1
    :street(street) = look(town, start, length, 0) else break
    if time is :evening and not street.is_lit { break }
    may_cross = time is :day or marking_of(street) is not :unmarked
    legs.append(endings(town, goal, start, length, may_cross))

    // To go on would be a crossing, which needs a direction of its own.
    if crossing_at(town, start, length, :straight, start.side) is not :nothing { break }
  }

  legs
}
