// Picks the way from one door to another that takes the least effort to follow.
import ./aims { Aim, AnyWay, EasiestWay, NoCrossingBack }
import ./cues { Cue, cue_for }
import ./geometry { Heading, Point, Side }
import ./landmarks { Landmark, landmark_for }
import ./legs { Goal, Leg, Stance, Time, legs_from }
import ./pavements { Pavement, Pavements }
import ./police_boxes { PoliceBox }
import ./rules
import ./town { Town }

part route_proof

// One line of the directions. A way home is given its police boxes after the search.
pub data Step { leg: Leg, cue: Cue, landmark: Landmark?, police_box: PoliceBox? = none }

// Returns none if there's no way to say where the leg ends.
fn describe(town: Town, goal: Goal, leg: Leg) -> Step? {
  require leg.length >= 1
  claim if result is some(step) { step.leg == leg and rules.is_true(town, goal, step) }
  claim if rules.is_safe(town, :day, leg) and rules.has_a_purpose(town, goal, leg) {
    (result is not none) == rules.ends_somewhere_plain(town, goal, leg)
  }

  cue = try cue_for(town, goal, leg)
  Step {
    leg,
    cue,
    landmark: if cue.feature is :start_door { none } else { landmark_for(town, leg) },
  }
}

// The easiest way that's known to some stance, by its total effort and its last step.
data Approach { effort: Int, step: Step }

data Waiting { effort: Int, stance: Stance }

fn is_easier(first: Waiting, second: Waiting) -> Bool { first.effort < second.effort }

// Tries each leg from `from`, and records those that are the easiest way yet to where they end.
fn explore(
  town: Town,
  time: Time,
  goal: Goal,
  edit aim: any Aim,
  from: Waiting,
  edit best: Map<Stance, Approach>,
  edit queue: Heap<Waiting>,
) {
  proved require are_sound(town, time, goal, best)
  claim are_sound(town, time, goal, best)
  claim has_grown(old best, old queue, best, queue)
  claim is_explored(town, time, goal, best, from.stance)
  claim every stance: Stance {
    if is_explored(town, time, goal, old best, stance) {
      is_explored(town, time, goal, best, stance)
    }
  }

  legs = legs_from(town, time, goal, from.stance)
  for i, leg in legs {
    invariant are_sound(town, time, goal, best)
    invariant has_grown(old best, old queue, best, queue)
    invariant every tried in legs[..i] {
      if rules.ends_somewhere_plain(town, goal, tried) { has_end_of(best, tried) }
    }

    end = leg.end()
    to_beat = best.get(end)?.effort

    // Describing a leg is the slow part, so it's skipped if the walk alone is too much.
    walked = aim.effort_after(town, from.effort, leg)
    if to_beat is some(known) and walked >= known { continue }
    step = describe(town, goal, leg) else continue
    effort = walked + aim.extra_effort(town, step)
    if to_beat is some(known) and effort >= known { continue }

    aim.note_best(town, leg)
    best[end] = Approach { effort, step }
    queue.push(Waiting { effort, stance: end }, is_easier)
  }
}

// Returns whether the route crosses from a pavement and later back to it, though she could walk
// along it at this time.
pub fn crosses_back(town: Town, time: Time, steps: [Step]) -> Bool {
  pavements = Pavements.new(town, time)
  var left_behind = List<Pavement>()
  for step in steps {
    if pavements.crosses_back(town, step.leg, left_behind) { return true }
    left_behind.append(pavements.left_by(town, step.leg))
  }

  false
}

// Returns the steps from the door at `start` to the goal's door, or none if there's no way that
// takes at most `max_effort`.
pub fn find(
  town: Town,
  time: Time,
  goal: Goal,
  start: Point,
  faces: Heading,
  max_effort: Int = Int.max_value(),
) -> List<Step>? {
  claim if result is some(steps) { rules.is_route(town, time, goal, start, faces, steps) }
  claim if result is none and max_effort == Int.max_value() {
    rules.has_no_way(town, time, goal, start, faces)
  }

  var best = Map<Stance, Approach>(), easiest_way = EasiestWay {}
  easiest = try search(town, time, goal, edit easiest_way, start, faces, max_effort, edit best)
  if not crosses_back(town, time, easiest) { return easiest }

  // Few routes do, and it's slower to watch for it all through a search.
  best.clear()
  var no_crossing_back = NoCrossingBack.new(town, time)
  search(town, time, goal, edit no_crossing_back, start, faces, max_effort, edit best)
}

// The stances that earlier searches reached without getting to the goal.
pub type DeadEnds { reached: Map<Stance, Approach> = Map() }

pub fn DeadEnds.new() -> DeadEnds { DeadEnds {} }

// Returns whether `find` would find a route, but much sooner. `toward` is where the goal stands.
// Calls for one town, time and goal may share their dead ends, so that none is explored again.
pub fn has_way(
  town: Town,
  time: Time,
  goal: Goal,
  toward: Point,
  start: Point,
  faces: Heading,
  edit dead_ends: DeadEnds,
) -> Bool {
  proved require dead_ends.hold_for(town, time, goal)
  claim dead_ends.hold_for(town, time, goal)
  claim result != rules.has_no_way(town, time, goal, start, faces)

  var any_way = AnyWay { toward }
  steps = search(
    town,
    time,
    goal,
    edit any_way,
    start,
    faces,
    Int.max_value(),
    edit dead_ends.reached,
  ) else return false
  prove rules.is_walk(town, time, goal, start, faces, steps.map(step => step.leg))
  dead_ends = DeadEnds.new()
  true
}

// This is Dijkstra's algorithm. Its edges are whole legs, because the effort of a turn depends on
// what the walker has passed since the last one.
fn search(
  town: Town,
  time: Time,
  goal: Goal,
  edit aim: any Aim,
  start: Point,
  faces: Heading,
  max_effort: Int,
  edit best: Map<Stance, Approach>,
) -> List<Step>? {
  proved require lead_nowhere(town, time, goal, best)
  claim if result is some(steps) { rules.is_route(town, time, goal, start, faces, steps) }
  claim if result is none and max_effort == Int.max_value() {
    rules.has_no_way(town, time, goal, start, faces) and lead_nowhere(town, time, goal, best)
  }

  var queue = Heap<Waiting>()
  for i, side in Side.all {
    invariant misses_nothing(town, time, goal, best, queue)

    // She may set off from the door on either side, so both are explored.
    invariant every tried in Side.all[..i] {
      is_explored(town, time, goal, best, Stance { at: start, heading: faces, side: tried })
    }

    explore(
      town,
      time,
      goal,
      edit aim,
      Waiting { effort: 0, stance: Stance { at: start, heading: faces, side } },
      edit best,
      edit queue,
    )
  }

  while queue.pop(is_easier) is some(next) {
    invariant misses_nothing(town, time, goal, best, queue)

    // With the one above, this says that an empty queue leaves the search exhausted.
    invariant has_set_off(town, time, goal, best, start, faces)

    if next.effort > max_effort { return none }
    approach = best.get(next.stance) else panic("a stance is recorded before it's queued")

    // Only the stance that has just left the queue is unaccounted for, until it's explored.
    prove every stance, known in best {
      is_waiting(queue, stance, known)
        or stance == next.stance and known.effort == next.effort
        or is_explored(town, time, goal, best, stance) and not rules.faces_goal(town, goal, stance)
    }

    if approach.effort < next.effort { continue }
    if approach.step.leg.arrives(town, goal) {
      return retrace(town, time, goal, best, start, faces, approach.step)
    }

    prove not rules.faces_goal(town, goal, next.stance)
    spec earlier = best
    spec earlier_queue = queue
    explore(town, time, goal, edit aim, next, edit best, edit queue)
    prove every stance, known in earlier {
      is_waiting(queue, stance, known)
        or is_explored(town, time, goal, best, stance) and not rules.faces_goal(town, goal, stance)
    }
  }

  prove every legs: List<Leg> { not rules.is_walk(town, time, goal, start, faces, legs) } by {
    if rules.is_walk(town, time, goal, start, faces, legs) {
      walks_stay_within(town, time, goal, best, start, faces, legs, legs.size - 1)
    }
  }

  none
}

// Follows the recorded steps back from the last one to the start.
fn retrace(
  town: Town,
  time: Time,
  goal: Goal,
  best: Map<Stance, Approach>,
  start: Point,
  faces: Heading,
  last: Step,
) -> List<Step> {
  proved require are_sound(town, time, goal, best), rules.is_way_to_goal(town, time, goal, [last])
  claim rules.is_route(town, time, goal, start, faces, result)

  var steps: List<Step> = [last]
  while steps[0].leg.start.at != start or steps[0].leg.start.heading != faces {
    invariant rules.is_way_to_goal(town, time, goal, steps)

    approach =
      best.get(steps[0].leg.start) else panic("each leg starts at the door or where another ends")
    steps.insert(0, approach.step)
  }

  steps
}
