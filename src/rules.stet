// The rules that every route keeps, for claims. They're written apart from the code, and work out
// left, right and distances from the map's x and y for themselves.
import ./cues { Cue, Feature, JustOutside }
import ./footing { Roads }
import ./geometry { Heading, Point, Side, Turn }
import ./landmarks { Landmark }
import ./legs { Goal, Leg, Marking, Stance, Time }
import ./maneuvers { Action }
import ./pocket { Window }
import ./police_boxes { PoliceBox }
import ./route { Step }
import ./town { Exit, Square, Street, Town, sheet_size }

// One step on the map, where x grows eastward and y southward.
spec fn vector(heading: Heading) -> (Int, Int) {
  match heading {
    :north => (0, -1)
    :east => (1, 0)
    :south => (0, 1)
    :west => (-1, 0)
  }
}

// Whether this turn takes a walker from one heading to the other.
spec fn is_turn(before: Heading, turn: Turn, after: Heading) -> Bool {
  (x, y) = vector(before)
  vector(after) == match turn {
    :straight => (x, y)
    :left => (y, -x)
    :right => (-y, x)
    :back => (-x, -y)
  }
}

// Whether a walker who walks the leg and makes its turn is then standing like this.
pub spec fn leads_to(leg: Leg, next: Stance) -> Bool {
  (x, y) = vector(leg.start.heading)
  next.at.x == leg.start.at.x + x * leg.length
    and next.at.y == leg.start.at.y + y * leg.length
    and is_turn(leg.start.heading, leg.turn, next.heading)
    and next.side == leg.side_after
}

spec fn square_at(town: Town, x: Int, y: Int) -> Square {
  if 0 <= x < sheet_size and 0 <= y < sheet_size {
    town.squares.get(Point { x, y }) else :block
  } else {
    :block
  }
}

// The square that's so many squares ahead of a walker, and so many to her right.
pub spec fn seen(town: Town, from: Stance, ahead: Int, right: Int) -> Square {
  match from.heading {
    :north => square_at(town, from.at.x + right, from.at.y - ahead)
    :east => square_at(town, from.at.x + ahead, from.at.y + right)
    :south => square_at(town, from.at.x - right, from.at.y + ahead)
    :west => square_at(town, from.at.x - ahead, from.at.y - right)
  }
}

pub spec fn is_walkable(square: Square, time: Time) -> Bool {
  square is :street(street) and (time is :day or street.is_lit)
}

spec fn is_main(square: Square) -> Bool { square is :street(street) and street.is_main }

// An underpass is as good as a marked crossing.
spec fn is_marked(square: Square) -> Bool {
  square is :street(street) and (street.has_crossing or street.has_underpass)
}

// A main road's last square has main road at just one of its edges.
spec fn is_last_square(sketch: Town, x: Int, y: Int) -> Bool {
  is_main(square_at(sketch, x, y))
    and Int(is_main(square_at(sketch, x, y - 1)))
        + Int(is_main(square_at(sketch, x + 1, y)))
        + Int(is_main(square_at(sketch, x, y + 1)))
        + Int(is_main(square_at(sketch, x - 1, y)))
      == 1
}

// A main road with this heading has its last square just before `at`.
spec fn ends_before(sketch: Town, at: Point, heading: Heading) -> Bool {
  (x, y) = vector(heading)
  is_last_square(sketch, at.x - x, at.y - y)
    and is_main(square_at(sketch, at.x - 2 * x, at.y - 2 * y))
}

// What a walker finds at a square of the sketch. A lane that's straight on from a main road's last
// square is main road to her, and keeps its own lighting and stamps.
pub spec fn found_at(sketch: Town, at: Point) -> Square {
  drawn = square_at(sketch, at.x, at.y)
  is_run_into = ends_before(sketch, at, :north)
    or ends_before(sketch, at, :east)
    or ends_before(sketch, at, :south)
    or ends_before(sketch, at, :west)
  if drawn is :street(street) and is_run_into {
    :street(Street { ..street, is_main: true })
  } else {
    drawn
  }
}

// `town` is the sketch as a walker finds it. The rules below are all about such a town.
pub spec fn is_as_walked(sketch: Town, town: Town) -> Bool {
  every at: Point { square_at(town, at.x, at.y) == found_at(sketch, at) }
}

// The sides of the square `n` ahead through which a main road runs. Where it ends, it runs on.
pub spec fn roads_through(town: Town, from: Stance, n: Int) -> Roads {
  is_road = is_main(seen(town, from, n, 0))
  runs_along = is_main(seen(town, from, n - 1, 0)) or is_main(seen(town, from, n + 1, 0))
  runs_across = is_main(seen(town, from, n, -1)) or is_main(seen(town, from, n, 1))
  Roads {
    back: is_road and (is_main(seen(town, from, n - 1, 0)) or not runs_across),
    left: is_road and (is_main(seen(town, from, n, -1)) or not runs_along),
    ahead: is_road and (is_main(seen(town, from, n + 1, 0)) or not runs_across),
    right: is_road and (is_main(seen(town, from, n, 1)) or not runs_along),
  }
}

// Whether a walker has to step over a main road in the square `n` ahead of her, if she makes this
// turn there and comes out on `side_after`.
pub spec fn must_cross(town: Town, from: Stance, n: Int, turn: Turn, side_after: Side) -> Bool {
  Roads { back, left, ahead, right } = roads_through(town, from, n)

  // She has to cross if both ways around the square are cut by the road.
  (near, far) = if from.side is :left { (left, right) } else { (right, left) }
  turns_near = if from.side is :left { turn is :left } else { turn is :right }
  turns_far = if from.side is :left { turn is :right } else { turn is :left }
  keeps_side = side_after == from.side
  if turns_near and keeps_side or turn is :back and not keeps_side {
    false
  } else if turns_near or turn is :straight and keeps_side {
    near and (back or far or ahead)
  } else if turn is :straight or turns_far and keeps_side {
    (near or ahead) and (back or far)
  } else {
    back and (near or ahead or far)
  }
}

// What the leg says that she crosses is what lies between her and the start of the next one.
pub spec fn names_its_crossing(town: Town, leg: Leg) -> Bool {
  roads = roads_through(town, leg.start, leg.length)
  footing.is_way_over(leg.crossing, roads, leg.start.side, leg.turn, leg.side_after)
}

// The leg stays on streets, which are lit if it's evening. It crosses a main road only in its last
// square, says so if it does, and in the evening does that only at a crossing or an underpass.
pub spec fn is_safe(town: Town, time: Time, leg: Leg) -> Bool {
  crosses = must_cross(town, leg.start, leg.length, leg.turn, leg.side_after)

  leg.length >= 1
    and every n in 1..=leg.length { is_walkable(seen(town, leg.start, n, 0), time) }
    and every n in 1..leg.length {
      not must_cross(town, leg.start, n, :straight, leg.start.side)
    }
    and crosses == (leg.crossing is not :nothing)
    and names_its_crossing(town, leg)
    and (time is :day or not crosses or is_marked(seen(town, leg.start, leg.length, 0)))
}

// The route uses only lit streets, and crosses main roads only at crossings and underpasses.
pub spec fn is_fit_for_evening(town: Town, steps: [Step]) -> Bool {
  every step in steps { is_safe(town, :evening, step.leg) }
}

// What a parent fears, put without `must_cross`: in the evening, a child gets to the other side of
// a main road where there's no crossing or underpass.
pub proof fn evening_walkers_cross_only_where_marked(town: Town, leg: Leg) {
  require is_safe(town, :evening, leg)

  spec from = leg.start

  // She doesn't get past a road that lies across her path.
  claim every n in 1..=leg.length {
    if is_main(seen(town, from, n, -1))
        and is_main(seen(town, from, n, 0))
        and is_main(seen(town, from, n, 1)) {
      is_marked(seen(town, from, n, 0)) or n == leg.length and leg.turn is not :straight
    }
  }

  // She doesn't turn off by the far side of a road that she's walking along.
  claim if is_main(seen(town, from, leg.length - 1, 0))
      and is_main(seen(town, from, leg.length, 0))
      and is_main(seen(town, from, leg.length + 1, 0))
      and (from.side is :left and leg.turn is :right or from.side is :right and leg.turn is :left) {
    is_marked(seen(town, from, leg.length, 0))
  }
}

// A main road is drawn up to the square `n` ahead from this side, 1 or -1, and stops short of it.
spec fn stops_beside(sketch: Town, from: Stance, n: Int, side: Int) -> Bool {
  is_main(seen(sketch, from, n, side))
    and is_main(seen(sketch, from, n, 2 * side))
    and not is_main(seen(sketch, from, n - 1, side))
    and not is_main(seen(sketch, from, n + 1, side))
}

// What a parent fears, put by what was drawn: in the evening, a child follows a lane straight
// through a gap in a main road, or across its end, where nothing is marked.
pub proof fn evening_walkers_slip_through_no_gap(sketch: Town, town: Town, leg: Leg, n: Int) {
  require is_as_walked(sketch, town), is_safe(town, :evening, leg), 1 <= n <= leg.length
  require not is_main(seen(sketch, leg.start, n, 0))
  require stops_beside(sketch, leg.start, n, -1) or stops_beside(sketch, leg.start, n, 1)
  require not is_main(seen(town, leg.start, n - 1, 0)), not is_main(seen(town, leg.start, n + 1, 0))
  claim is_marked(seen(sketch, leg.start, n, 0)) or n == leg.length and leg.turn is not :straight
}

pub spec fn marking_at_end(town: Town, leg: Leg) -> Marking {
  match seen(town, leg.start, leg.length, 0) {
    :street(Street { has_underpass: true, .. }) => :underpass
    :street(Street { has_crossing: true, .. }) => :crossing
    else => :unmarked
  }
}

// The side that she has to be told to keep to, if she walks along a main road or turns to cross
// one. It's the side that `is_safe` takes her to be on.
pub spec fn side_to_tell(town: Town, leg: Leg) -> Side? {
  walks_along = any n in 0..leg.length {
    is_main(seen(town, leg.start, n, 0)) and is_main(seen(town, leg.start, n + 1, 0))
  }

  if walks_along or leg.crossing is :sideways | :both { leg.start.side } else { none }
}

// What a parent fears: a child who wasn't told a side takes the wrong pavement. If she isn't told
// one, she meets no main road until the square where her step ends.
pub proof fn untold_walkers_have_no_pavement_to_choose(town: Town, leg: Leg) {
  require is_safe(town, :day, leg), side_to_tell(town, leg) is none
  claim every n in 1..leg.length { not is_main(seen(town, leg.start, n, 0)) }
}

// The way that the goal's door faces, if this square is the goal.
spec fn door_of(goal: Goal, square: Square) -> Heading? {
  match (goal, square) {
    (:school, :school(faces)) => faces
    (:exit(number), :exit(exit)) if exit.number == number => exit.faces
    else => none
  }
}

// Whether the square is the goal, with its door facing this way from the walker's heading.
spec fn is_goal(goal: Goal, square: Square, heading: Heading, facing: Turn) -> Bool {
  door_of(goal, square) is some(faces) and is_turn(heading, facing, faces)
}

// Whether a walker notices the feature in the square that's `n` ahead of her.
pub spec fn shows(town: Town, goal: Goal, from: Stance, n: Int, feature: Feature) -> Bool {
  (behind, here, ahead) =
    (seen(town, from, n - 1, 0), seen(town, from, n, 0), seen(town, from, n + 1, 0))
  (left, right) = (seen(town, from, n, -1), seen(town, from, n, 1))
  match feature {
    :start_door => behind is :exit(_) | :school(_)
    :goal_door => {
      is_goal(goal, left, from.heading, :right)
        or is_goal(goal, ahead, from.heading, :back)
        or is_goal(goal, right, from.heading, :left)
    }
    :main_road => is_main(here) and not is_main(behind)
    :crossing => here is :street(street) and street.has_crossing
    :underpass => here is :street(street) and street.has_underpass
    :bend => ahead is not :street(_) and (left is :street(_)) != (right is :street(_))
    :street_end => ahead is not :street(_)
    :signal => here is :street(street) and street.has_signal
    :corner(:left) => left is :street(_)
    :corner(:right) => right is :street(_)
    :road_start => is_main(here) and behind is :street(_) and not is_main(behind)
  }
}

// How many times she notices the feature in her next `n` squares.
pub spec fn sightings(town: Town, goal: Goal, from: Stance, n: Int, feature: Feature) -> Int {
  if n <= 0 { return 0 }
  sightings(town, goal, from, n - 1, feature)
    + if shows(town, goal, from, n, feature) { 1 } else { 0 }
}

// A walker who counts the cue's feature reaches its count in the leg's last square, and no sooner.
pub spec fn ends_at_cue(town: Town, goal: Goal, leg: Leg, cue: Cue) -> Bool {
  shows(town, goal, leg.start, leg.length, cue.feature)
    and sightings(town, goal, leg.start, leg.length - 1, cue.feature) == cue.count - 1
}

// The leg begins at an exit or the school, and its count takes in one that's just outside.
spec fn passes_one_outside(town: Town, goal: Goal, leg: Leg, cue: Cue) -> Bool {
  shows(town, goal, leg.start, 1, :start_door)
    and shows(town, goal, leg.start, 1, cue.feature)
    and leg.length > 1
}

// The leg follows "As soon as you're outside", and counts two or more of something that's also in
// the square where she stands.
spec fn could_count_from_outside(town: Town, leg: Leg, cue: Cue, previous: Feature?) -> Bool {
  here = seen(town, leg.start, 0, 0)
  previous == :start_door and cue.count >= 2 and match cue.feature {
    :corner(:left) => seen(town, leg.start, 0, -1) is :street(_)
    :corner(:right) => seen(town, leg.start, 0, 1) is :street(_)
    :signal => here is :street(street) and street.has_signal
    :crossing => here is :street(street) and street.has_crossing
    :underpass => here is :street(street) and street.has_underpass
    else => false
  }
}

// What she has to be told about the square just outside the door.
pub spec fn what_is_outside(
  town: Town,
  goal: Goal,
  leg: Leg,
  cue: Cue,
  previous: Feature?,
) -> JustOutside {
  if passes_one_outside(town, goal, leg, cue) { return :counted }
  if could_count_from_outside(town, leg, cue, previous) { :not_counted } else { :nothing }
}

// Only a route's first step passes one outside, so no step needs both of those sentences.
pub proof fn later_steps_pass_nothing_outside(
  town: Town,
  goal: Goal,
  before: Leg,
  leg: Leg,
  cue: Cue,
) {
  require is_safe(town, :day, before), leads_to(before, leg.start)
  claim not passes_one_outside(town, goal, leg, cue)
}

// Whether she could take the square `n` ahead for "the main road" or "the bend". She notices a main
// road that she's on or whose mouth she passes, and a bend in one even where a lane goes on ahead.
pub spec fn resembles(town: Town, from: Stance, n: Int, feature: Feature) -> Bool {
  (left, here, right) = (seen(town, from, n, -1), seen(town, from, n, 0), seen(town, from, n, 1))
  match feature {
    :main_road => is_main(left) or is_main(here) or is_main(right)
    :bend =>
      is_main(here) and not is_main(seen(town, from, n + 1, 0)) and is_main(left) != is_main(right)
    else => false
  }
}

// Nothing that she passes could make her stop too soon.
pub spec fn is_unmistakable(town: Town, leg: Leg, feature: Feature) -> Bool {
  every n in 1..leg.length { not resembles(town, leg.start, n, feature) }
}

// The directions say "the main road", "the bend" or "the end of the street" with no count, and
// likewise for the two doors. So she mustn't have passed another on the way.
pub proof fn uncounted_cues_are_the_first_of_their_kind(
  town: Town,
  goal: Goal,
  leg: Leg,
  cue: Cue,
) {
  require is_safe(town, :day, leg), ends_at_cue(town, goal, leg, cue)
  require is_unmistakable(town, leg, cue.feature)
  require cue.feature is :main_road | :bend | :street_end | :goal_door | :start_door
  claim cue.count == 1

  // "As soon as you're outside" is one square from the door.
  claim if cue.feature is :start_door { leg.length == 1 }

  prove every n in 1..leg.length { not shows(town, goal, leg.start, n, cue.feature) }
}

// The landmark is a real shop that touches the leg's last square, it's where its bearing says, and
// no building stands between the two.
pub spec fn is_in_sight(town: Town, leg: Leg, landmark: Landmark) -> Bool {
  (x, y) = vector(leg.start.heading)
  (last_x, last_y) = (leg.start.at.x + x * leg.length, leg.start.at.y + y * leg.length)
  (east, south) = (landmark.at.x - last_x, landmark.at.y - last_y)
  (forward, rightward) = (east * x + south * y, south * x - east * y)
  is_where_it_says = match landmark.bearing {
    :passed(side) => forward == -1 and is_on(side, rightward)
    :beside(side) => forward == 0 and is_on(side, rightward)
    :beyond(side) => forward == 1 and is_on(side, rightward)
    :ahead => forward == 1 and rightward == 0
  }

  is_hidden = east != 0
    and south != 0
    and square_at(town, landmark.at.x, last_y) is not :street(_)
    and square_at(town, last_x, landmark.at.y) is not :street(_)

  square_at(town, landmark.at.x, landmark.at.y) == :shop(landmark.shop)
    and is_where_it_says
    and not is_hidden
}

spec fn is_on(side: Side, rightward: Int) -> Bool {
  rightward == if side is :right { 1 } else { -1 }
}

// How many squares ahead of a walker the point is, and how many to her right.
pub spec fn offset_from(from: Stance, at: Point) -> (Int, Int) {
  (east, south) = (at.x - from.at.x, at.y - from.at.y)
  match from.heading {
    :north => (-south, east)
    :east => (east, south)
    :south => (south, -east)
    :west => (-east, -south)
  }
}

// A main road runs out of this square by its far edge, if `edge` is 1, or its near one, if it's -1.
spec fn runs_out(town: Town, from: Stance, ahead: Int, right: Int, edge: Int) -> Bool {
  runs_across =
    is_main(seen(town, from, ahead, right - 1)) or is_main(seen(town, from, ahead, right + 1))
  is_main(seen(town, from, ahead, right))
    and (is_main(seen(town, from, ahead + edge, right)) or not runs_across)
}

// She comes into the square `ahead` of her on this side. From there she can walk straight out to
// what's one or two squares to her right, or her left, on lit street and over no main road.
spec fn can_walk_to(town: Town, from: Stance, side: Side, ahead: Int, right: Int) -> Bool {
  toward = if right > 0 { 1 } else { -1 }
  roads = roads_through(town, from, ahead)
  is_on_that_side = is_on(side, toward)
  is_next_to_her = right == toward

  // She goes along the near half of those squares, or else steps forward to the far half first.
  by_near_half = (is_on_that_side or not roads.back)
    and (is_next_to_her or not runs_out(town, from, ahead, toward, -1))
  by_far_half = not (if side is :left { roads.left } else { roads.right })
    and (is_on_that_side or not roads.ahead)
    and (is_next_to_her or not runs_out(town, from, ahead, toward, 1))

  (is_next_to_her or is_walkable(seen(town, from, ahead, toward), :evening))
    and (by_near_half or by_far_half)
}

// She can do that from the side that she's keeping to, or from either if she isn't given one.
pub spec fn is_within_reach(town: Town, leg: Leg, ahead: Int, right: Int) -> Bool {
  told = side_to_tell(town, leg)
  (told == :right or can_walk_to(town, leg.start, :left, ahead, right))
    and (told == :left or can_walk_to(town, leg.start, :right, ahead, right))
}

// A police box stands at `at`, straight to her left or right from a square that the leg takes her
// into. It's at most two squares away, no block or building hides it, and she can get to it safely.
pub spec fn passes_police_box(town: Town, leg: Leg, at: Point) -> Bool {
  (ahead, right) = offset_from(leg.start, at)
  square_at(town, at.x, at.y) is :shop(shop)
    and shop.kind is :police_box
    and 1 <= ahead <= leg.length
    and 1 <= right.abs() <= 2
    and is_within_reach(town, leg, ahead, right)
}

// It's seen from a square of the leg, and is straight to the side that she's told.
pub spec fn is_beside(leg: Leg, police_box: PoliceBox) -> Bool {
  (ahead, right) = offset_from(leg.start, police_box.at)
  1 <= ahead <= leg.length
    and offset_from(leg.start, police_box.seen_from) == (ahead, 0)
    and (police_box.side is :right) == (right > 0)
}

// She passes that very police box, and it has that name.
pub spec fn is_along(town: Town, leg: Leg, police_box: PoliceBox) -> Bool {
  passes_police_box(town, leg, police_box.at)
    and square_at(town, police_box.at.x, police_box.at.y) == :shop(police_box.shop)
    and is_beside(leg, police_box)
}

// She comes to `at` before `other`, or else it's nearer, or else it's the one on her left.
spec fn comes_before(leg: Leg, at: Point, other: Point) -> Bool {
  (ahead, right) = offset_from(leg.start, at)
  (other_ahead, other_right) = offset_from(leg.start, other)
  (ahead, right.abs(), right) < (other_ahead, other_right.abs(), other_right)
}

// The choice is the police box at `at`, or one that comes before it.
pub spec fn accounts_for(leg: Leg, choice: PoliceBox?, at: Point) -> Bool {
  choice is some(chosen) and (chosen.at == at or comes_before(leg, chosen.at, at))
}

pub spec fn is_pointed_out(steps: [Step], at: Point) -> Bool {
  any step in steps { step.police_box?.at == at }
}

// Each step points out the first police box on it that no earlier step did, if there is one.
pub spec fn points_out_police_boxes(town: Town, steps: [Step]) -> Bool {
  every i, step in steps {
    (if step.police_box is some(chosen) {
      is_along(town, step.leg, chosen) and not is_pointed_out(steps[..i], chosen.at)
    })
      and every at: Point {
        if passes_police_box(town, step.leg, at) {
          is_pointed_out(steps[..i], at) or accounts_for(step.leg, step.police_box, at)
        }
      }
  }
}

// What the step says about its leg is so. Only a step of a way home points out a police box.
pub spec fn is_true(town: Town, goal: Goal, step: Step) -> Bool {
  ends_at_cue(town, goal, step.leg, step.cue)
    and is_unmistakable(town, step.leg, step.cue.feature)
    and if step.landmark is some(landmark) { is_in_sight(town, step.leg, landmark) }
    and if step.police_box is some(police_box) {
      goal is :exit(_) and is_along(town, step.leg, police_box)
    }
}

// What a parent fears, put by the map alone: a frightened child looks for a police box that isn't
// there, is far from her street, or is hidden behind a block.
pub proof fn help_is_near_and_in_view(town: Town, goal: Goal, step: Step, police_box: PoliceBox) {
  require is_safe(town, :evening, step.leg), is_true(town, goal, step)
  require step.police_box == police_box

  spec at = police_box.at
  claim town.squares.get(at) is some(:shop(shop)) and shop.kind is :police_box
  claim any n in 1..=step.leg.length { is_a_short_run(town, step.leg.start, n, at) }

  prove is_a_short_run(town, step.leg.start, offset_from(step.leg.start, at).0, at)
}

// What a parent fears, put without `can_walk_to`: a frightened child runs for help down a dark
// street or over a main road.
pub proof fn help_is_safe_to_run_to(town: Town, goal: Goal, step: Step, police_box: PoliceBox) {
  require is_true(town, goal, step), step.police_box == police_box

  spec from = step.leg.start
  spec n = offset_from(from, police_box.at).0
  spec right = offset_from(from, police_box.at).1

  // If her street is a main road that goes on past it, it's on her own side.
  claim if is_main(seen(town, from, n - 1, 0))
      and is_main(seen(town, from, n, 0))
      and is_main(seen(town, from, n + 1, 0)) {
    police_box.side == from.side
  }

  // Any square between is lit. If it's main road, it's an arm of the one that she's on.
  claim if right.abs() == 2 {
    seen(town, from, n, right / 2) is :street(between)
      and between.is_lit
      and (not between.is_main or is_main(seen(town, from, n, 0)))
  }
}

// From the square `n` ahead of her, it's at most two squares to `to` in a straight line, and
// there's only street on the way.
spec fn is_a_short_run(town: Town, from: Stance, n: Int, to: Point) -> Bool {
  (east, south) = vector(from.heading)
  (x, y) = (from.at.x + east * n, from.at.y + south * n)
  squares = (to.x - x).abs() + (to.y - y).abs()
  square_at(town, x, y) is :street(_)
    and (x == to.x or y == to.y)
    and (squares == 1
      or squares == 2 and square_at(town, (x + to.x) / 2, (y + to.y) / 2) is :street(_))
}

// The leg's turn takes her in at the goal's door.
pub spec fn ends_at_goal(town: Town, goal: Goal, leg: Leg) -> Bool {
  (from, n) = (leg.start, leg.length)
  match leg.turn {
    :left => is_goal(goal, seen(town, from, n, -1), from.heading, :right)
    :straight => is_goal(goal, seen(town, from, n + 1, 0), from.heading, :back)
    :right => is_goal(goal, seen(town, from, n, 1), from.heading, :left)
    :back => is_goal(goal, seen(town, from, n - 1, 0), from.heading, :straight)
  }
}

// The square that the leg's turn takes her into.
spec fn square_after(town: Town, leg: Leg) -> Square {
  match leg.turn {
    :left => seen(town, leg.start, leg.length, -1)
    :straight => seen(town, leg.start, leg.length + 1, 0)
    :right => seen(town, leg.start, leg.length, 1)
    :back => seen(town, leg.start, leg.length - 1, 0)
  }
}

// The leg takes her in at the goal's door, or else turns a corner or crosses a main road, and
// leaves her facing a street. So she never doubles back or changes sides but by crossing.
pub spec fn has_a_purpose(town: Town, goal: Goal, leg: Leg) -> Bool {
  ends_at_goal(town, goal, leg)
    or square_after(town, leg) is :street(_)
      and (leg.turn is :left | :right or leg.crossing is not :nothing)
}

// She can tell where the leg ends. She doesn't cross a main road in the middle of a block, where
// nothing marks the spot.
pub spec fn ends_somewhere_plain(town: Town, goal: Goal, leg: Leg) -> Bool {
  (from, n) = (leg.start, leg.length)
  if ends_at_goal(town, goal, leg) { return leg.turn is not :back }

  is_marked(seen(town, from, n, 0))
    or seen(town, from, n, 0) is :street(street) and street.has_signal
    or seen(town, from, n, -1) is :street(_)
    or seen(town, from, n, 1) is :street(_)
    or seen(town, from, n + 1, 0) is not :street(_)
    or not is_main(seen(town, from, n - 1, 0))
}

// The directions may ask her to walk this leg.
pub spec fn is_allowed(town: Town, time: Time, goal: Goal, leg: Leg) -> Bool {
  is_safe(town, time, leg)
    and has_a_purpose(town, goal, leg)
    and ends_somewhere_plain(town, goal, leg)
}

// One of `legs` goes where `leg` does.
pub spec fn includes(legs: [Leg], leg: Leg) -> Bool {
  any other in legs {
    other.start == leg.start
      and other.length == leg.length
      and other.turn == leg.turn
      and other.side_after == leg.side_after
  }
}

// Every step is allowed and true, each leads to the next, and the last leads to the goal.
pub spec fn is_way_to_goal(town: Town, time: Time, goal: Goal, steps: [Step]) -> Bool {
  steps.size >= 1
    and every step in steps {
      is_allowed(town, time, goal, step.leg) and is_true(town, goal, step)
    }
    and every i in 1..steps.size { leads_to(steps[i - 1].leg, steps[i].leg.start) }
    and ends_at_goal(town, goal, steps[steps.size - 1].leg)
}

pub spec fn is_route(
  town: Town,
  time: Time,
  goal: Goal,
  start: Point,
  faces: Heading,
  steps: [Step],
) -> Bool {
  is_way_to_goal(town, time, goal, steps)
    and steps[0].leg.start.at == start
    and steps[0].leg.start.heading == faces
}

// These legs lead from the door at `start` to the goal, and each of them is allowed.
pub spec fn is_walk(
  town: Town,
  time: Time,
  goal: Goal,
  start: Point,
  faces: Heading,
  legs: [Leg],
) -> Bool {
  legs.size >= 1
    and legs[0].start.at == start
    and legs[0].start.heading == faces
    and every leg in legs { is_allowed(town, time, goal, leg) }
    and every i in 1..legs.size { leads_to(legs[i - 1], legs[i].start) }
    and ends_at_goal(town, goal, legs[legs.size - 1])
}

pub spec fn has_no_way(town: Town, time: Time, goal: Goal, start: Point, faces: Heading) -> Bool {
  every legs: List<Leg> { not is_walk(town, time, goal, start, faces, legs) }
}

spec fn opens_onto_street(town: Town, door: Point, faces: Heading) -> Bool {
  (x, y) = vector(faces)
  square_at(town, door.x + x, door.y + y) is :street(_)
}

spec fn has_open_doors(town: Town, goal: Goal, start: Point, faces: Heading) -> Bool {
  opens_onto_street(town, start, faces) and any point, square in town.squares {
    door_of(goal, square) is some(door) and opens_onto_street(town, point, door)
  }
}

proof fn walks_need_open_doors(town: Town, goal: Goal, start: Point, faces: Heading, legs: [Leg]) {
  require is_walk(town, :day, goal, start, faces, legs)
  claim has_open_doors(town, goal, start, faces)

  spec last = legs[legs.size - 1]
  prove is_walkable(seen(town, legs[0].start, 1, 0), :day)
  prove is_walkable(seen(town, last.start, last.length, 0), :day)
}

// There's no way unless both doors open onto streets, and none in the evening if none by day.
pub proof fn when_there_is_no_way(town: Town, goal: Goal, start: Point, faces: Heading) {
  claim has_open_doors(town, goal, start, faces) or has_no_way(town, :day, goal, start, faces)
  claim if has_no_way(town, :day, goal, start, faces) {
    has_no_way(town, :evening, goal, start, faces)
  }

  prove every legs: List<Leg> {
    if is_walk(town, :day, goal, start, faces, legs) { has_open_doors(town, goal, start, faces) }
  } by {
    walks_need_open_doors(town, goal, start, faces, legs)
  }

  prove every legs: List<Leg> {
    if is_walk(town, :evening, goal, start, faces, legs) {
      is_walk(town, :day, goal, start, faces, legs)
    }
  }
}

// Her next step is in at the goal's door.
pub spec fn faces_goal(town: Town, goal: Goal, stance: Stance) -> Bool {
  is_goal(goal, seen(town, stance, 1, 0), stance.heading, :back)
}

pub spec fn is_day_only_route(town: Town, start: Point, faces: Heading, steps: [Step]) -> Bool {
  is_route(town, :day, :school, start, faces, steps) and not is_fit_for_evening(town, steps)
}

// An evening route from the school's door in at this exit's, with its police boxes pointed out.
pub spec fn is_way_home(town: Town, exit: Exit, steps: [Step]) -> Bool {
  is_way_to_goal(town, :evening, :exit(exit.number), steps)
    and seen(town, steps[0].leg.start, 0, 0) == :school(steps[0].leg.start.heading)
    and points_out_police_boxes(town, steps)
}

// The building that she ends up in is this exit, with this name.
pub spec fn goes_in_at(town: Town, exit: Exit, steps: [Step]) -> Bool {
  steps.size >= 1 and square_after(town, steps[steps.size - 1].leg) == :exit(exit)
}

pub spec fn has_no_way_home(town: Town, exit: Exit) -> Bool {
  every point, square in town.squares {
    if square is :school(faces) { has_no_way(town, :evening, :exit(exit.number), point, faces) }
  }
}

pub spec fn serves_in_the_evening(town: Town, at: Point, exit: Exit) -> Bool {
  not has_no_way(town, :evening, :school, at, exit.faces) and not has_no_way_home(town, exit)
}

spec fn squares_between(a: Point, b: Point) -> Int {
  max(a.x - b.x, b.x - a.x) + max(a.y - b.y, b.y - a.y)
}

// The substitute for the exit at `at` is another that serves in the evening, both ways. No such
// exit is nearer, or as near with a lower number.
pub spec fn is_substitute(town: Town, at: Point, chosen: Exit) -> Bool {
  any point, square in town.squares {
    square == :exit(chosen)
      and point != at
      and serves_in_the_evening(town, point, chosen)
      and every other_point, other in town.squares {
        if other is :exit(rival)
            and other_point != at
            and serves_in_the_evening(town, other_point, rival) {
          squares_between(at, point) < squares_between(at, other_point)
            or squares_between(at, point) == squares_between(at, other_point)
              and chosen.number <= rival.number
        }
      }
  }
}

pub spec fn has_no_substitute(town: Town, at: Point) -> Bool {
  every point, square in town.squares {
    if square is :exit(exit) and point != at { not serves_in_the_evening(town, point, exit) }
  }
}

// A walker who takes these actions ends up facing the same way as one who makes this turn.
pub spec fn turn_as_far(actions: [Action], turn: Turn) -> Bool {
  quarters = actions.count(action => action == :turn(:right))
    - actions.count(action => action == :turn(:left))
  quarters.floor_mod(4) == match turn {
    :straight => 0
    :right => 1
    :back => 2
    :left => 3
  }
}

// The window has every square of the leg, and every square that touches one. So it has the exit,
// the school, the mouths of the side streets and any landmark that's in sight.
pub spec fn is_on_map(window: Window, leg: Leg) -> Bool {
  (x, y) = vector(leg.start.heading)
  (from, last_x, last_y) =
    (leg.start.at, leg.start.at.x + x * leg.length, leg.start.at.y + y * leg.length)
  window.first.x < min(from.x, last_x)
    and max(from.x, last_x) < window.last.x
    and window.first.y < min(from.y, last_y)
    and max(from.y, last_y) < window.last.y
}
