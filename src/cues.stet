// How a walker knows that a leg has ended: she counts corners, signals or some other feature.
import ./geometry { Point, Side, Turn, turned }
import ./legs { Goal, Leg, Stance, enters_goal, is_open, look }
import ./rules
import ./town { Town }

// Something that a walker notices in a square that she enters.
pub type Feature =
  | start_door
  | goal_door
  | main_road  // She comes to one from something else.
  | crossing
  | underpass
  | bend
  | street_end
  | signal
  | corner(Side)  // A street leaves hers on that side.
  | road_start    // Her lane becomes a main road.

// The leg ends where she has seen the feature this many times since it began.
pub data Cue { feature: Feature, count: Int }

// She can't tell whether to count something that's just outside the door that she leaves by, so she
// has to be told.
pub type JustOutside =
  | nothing
  | counted      // She walks straight through it, and it's the first in her count.
  | not_counted  // She has turned or crossed there, and her count begins after it.

// Returns whether she notices the feature in the square that's `n` ahead.
fn shows(town: Town, goal: Goal, from: Stance, n: Int, feature: Feature) -> Bool {
  claim result == rules.shows(town, goal, from, n, feature)

  match feature {
    :start_door => look(town, from, n - 1, 0) is :exit(_) | :school(_)
    :goal_door => [Turn.left, Turn.straight, Turn.right].any(turn => {
      enters_goal(town, goal, from.point(n, 0), turned(from.heading, turn))
    })
    :main_road =>
      look(town, from, n, 0).is_main_road() and not look(town, from, n - 1, 0).is_main_road()
    :crossing => look(town, from, n, 0) is :street(street) and street.has_crossing
    :underpass => look(town, from, n, 0) is :street(street) and street.has_underpass
    :bend => {
      not is_open(town, from, n + 1, 0) and is_open(town, from, n, -1) != is_open(town, from, n, 1)
    }
    :street_end => not is_open(town, from, n + 1, 0)
    :signal => look(town, from, n, 0) is :street(street) and street.has_signal
    :corner(side) => is_open(town, from, n, side.rightward)
    :road_start => {
      look(town, from, n, 0).is_main_road()
        and look(town, from, n - 1, 0) is :street(street)
        and not street.is_main
    }
  }
}

// "The main road" and "the bend" have no count. Returns whether she passes something that she could
// take for the one that's meant.
fn could_stop_too_soon(town: Town, leg: Leg, feature: Feature) -> Bool {
  claim result != rules.is_unmistakable(town, leg, feature)

  if feature is not :main_road | :bend { return false }
  for n in 1..leg.length {
    left = look(town, leg.start, n, -1).is_main_road()
    here = look(town, leg.start, n, 0).is_main_road()
    right = look(town, leg.start, n, 1).is_main_road()
    bends = here and left != right and not look(town, leg.start, n + 1, 0).is_main_road()
    if feature is :main_road and (left or here or right) or feature is :bend and bends {
      return true
    }
  }

  false
}

// Returns the squares of the leg in which she notices the feature.
pub fn squares_with(town: Town, goal: Goal, leg: Leg, feature: Feature) -> List<Point> {
  leg.squares().filter(square => shows(town, goal, Stance { ..leg.start, at: square }, 0, feature))
}

// `previous` is what ended the step before this one, if there is one.
pub fn just_outside(town: Town, goal: Goal, leg: Leg, cue: Cue, previous: Feature?) -> JustOutside {
  claim result == rules.what_is_outside(town, goal, leg, cue, previous)

  leaves_door = look(town, leg.start, 0, 0) is :exit(_) | :school(_)
  if leaves_door and leg.length > 1 and shows(town, goal, leg.start, 1, cue.feature) {
    return :counted
  }

  // "The next" is plain enough, even if there's one where she stands.
  could_miscount = previous == :start_door
    and cue.count >= 2
    and cue.feature is :corner(_) | :signal | :crossing | :underpass
    and shows(town, goal, leg.start, 0, cue.feature)
  if could_miscount { :not_counted } else { :nothing }
}

// The features that could mark the end of this leg, the plainest first.
fn candidates(town: Town, goal: Goal, leg: Leg) -> List<Feature> {
  if leg.arrives(town, goal) { return [:goal_door] }
  var features: List<Feature> = [:start_door, :main_road]
  if leg.crossing is not :nothing { features.extend([:crossing, :underpass]) }
  features.extend([:bend, :street_end, :signal])
  if leg.turn is not :right { features.push(:corner(:left)) }
  if leg.turn is not :left { features.push(:corner(:right)) }
  features.push(:road_start)
  features
}

// Returns none if nothing marks the spot, as for a crossing in the middle of a block.
pub fn cue_for(town: Town, goal: Goal, leg: Leg) -> Cue? {
  require leg.length >= 1
  claim if result is some(cue) {
    rules.ends_at_cue(town, goal, leg, cue) and rules.is_unmistakable(town, leg, cue.feature)
  }

  claim if rules.is_safe(town, :day, leg) and rules.has_a_purpose(town, goal, leg) {
    (result is not none) == rules.ends_somewhere_plain(town, goal, leg)
  }

  feature = try candidates(town, goal, leg).first_where(candidate => {
    shows(town, goal, leg.start, leg.length, candidate)
      and not could_stop_too_soon(town, leg, candidate)
  })

  var count = 0
  for n in 1..leg.length + 1 {
    invariant count == rules.sightings(town, goal, leg.start, n - 1, feature)

    if shows(town, goal, leg.start, n, feature) { count += 1 }
  }

  Cue { feature, count }
}
