// The way from an exit or home to it, or the reason why there's none.
import ./aims { total_effort }
import ./geometry { Heading, Point }
import ./legs { Time }
import ./police_boxes
import ./route { DeadEnds, Step }
import ./rules
import ./town { Exit, Town }
import ./trips { Trip }

pub table Problem    | message: Str {
  no_school          | "There's no school on the sketch yet."
  school_blocked     | "The school's door doesn't open onto a street."
  exit_blocked       | "This exit doesn't open onto a street."
  not_connected      | "No streets lead from this exit to the school."
  not_safe           | "Every way from this exit takes a dark street, or crosses a main road where no crossing is marked."
  not_connected_home | "No streets lead from the school to this exit."
  not_safe_home      | "There's no safe way home. Every way to this exit takes a dark street, or crosses a main road where no crossing is marked."
}

// The routes from an exit, by when they may be used. The handout and the screen both go by this.
pub type Routes =
  | any_time(List<Step>)
  | day_alone(List<Step>)
  | separate(by_day: List<Step>, by_night: List<Step>)
  | missing(Problem)

fn is_fit_for_evening(town: Town, steps: [Step]) -> Bool {
  proved require every step in steps { rules.is_safe(town, :day, step.leg) }
  claim result == rules.is_fit_for_evening(town, steps)

  steps.all(
    step => step.leg.is_lit(town)
      and (step.leg.crossing is :nothing or step.leg.marking(town) is not :unmarked)
  )
}

// Returns what's wrong with the school or either door, for the exit at `at`. It rules out a way in
// both directions.
fn problem_with_doors(town: Town, at: Point, faces: Heading) -> Problem? {
  (school, school_faces) = town.school() else return :no_school
  if not town.is_street(school.step(school_faces)) { return :school_blocked }
  if not town.is_street(at.step(faces)) { return :exit_blocked }
  none
}

// If `wants_detour` is false, it doesn't look for an evening route that's harder than the day's.
pub fn routes_from(town: Town, at: Point, faces: Heading, wants_detour: Bool = true) -> Routes {
  claim match result {
    :any_time(steps) => rules.is_route(town, :evening, :school, at, faces, steps)
    :day_alone(steps) => {
      rules.is_day_only_route(town, at, faces, steps)
        and if wants_detour { rules.has_no_way(town, :evening, :school, at, faces) }
    }
    :separate(by_day, by_night) => {
      rules.is_day_only_route(town, at, faces, by_day)
        and rules.is_route(town, :evening, :school, at, faces, by_night)
    }
    :missing(_) => rules.has_no_way(town, :day, :school, at, faces)
      and rules.has_no_way(town, :evening, :school, at, faces)
  }

  proof rules.when_there_is_no_way(town, :school, at, faces)
  if problem_with_doors(town, at, faces) is some(problem) { return :missing(problem) }
  by_day = route.find(town, :day, :school, at, faces) else return :missing(:not_connected)
  if is_fit_for_evening(town, by_day) { return :any_time(by_day) }

  day_effort = total_effort(town, by_day)
  max_effort = if wants_detour { Int.max_value() } else { day_effort }
  by_night =
    route.find(town, :evening, :school, at, faces, max_effort) else return :day_alone(by_day)

  // An evening route that's as easy serves by day too, unless it crosses a main road and back to
  // avoid a pavement that's only dark.
  if total_effort(town, by_night) <= day_effort and not route.crosses_back(town, :day, by_night) {
    :any_time(by_night)
  } else {
    :separate(by_day, by_night)
  }
}

// There's no daytime way home, so this is an evening route.
pub fn route_home(town: Town, exit: Exit) -> List<Step>? {
  claim match result {
    some(steps) => rules.is_way_home(town, exit, steps)
    none => rules.has_no_way_home(town, exit)
  }

  claim every _, square in town.squares {
    if square == :exit(exit) and result is some(steps) { rules.goes_in_at(town, exit, steps) }
  }

  (school, faces) = try town.school()
  steps = try route.find(town, :evening, :exit(exit.number), school, faces)
  police_boxes.point_out(town, steps)
}

fn leads_home(town: Town, time: Time, at: Point, exit: Exit) -> Bool {
  claim if time is :evening { result != rules.has_no_way_home(town, exit) }

  (school, faces) = town.school() else return false
  var dead_ends = DeadEnds.new()
  route.has_way(town, time, :exit(exit.number), at, school, faces, edit dead_ends)
}

// Returns the exit to use in the evening in place of the one at `at`. This can run after each edit,
// so it weighs no routes.
pub fn substitute_for(town: Town, at: Point) -> Exit? {
  claim match result {
    some(exit) => rules.is_substitute(town, at, exit)
    none => rules.has_no_substitute(town, at)
  }

  (school, _) = try town.school()
  var dead_ends = DeadEnds.new()
  nearest_first = town.exits().sorted_by(((point, exit)) => (point.distance(at), exit.number))
  prove every point, square in town.squares {
    if square is :exit(exit) { nearest_first.has((point, exit)) }
  }

  for i, (point, exit) in nearest_first {
    invariant every (tried_at, tried) in nearest_first[..i] {
      tried_at == at or not rules.serves_in_the_evening(town, tried_at, tried)
    }

    if point != at
        and route.has_way(town, :evening, :school, school, point, exit.faces, edit dead_ends)
        and leads_home(town, :evening, point, exit) {
      return exit
    }
  }

  none
}

pub type Outcome = found(List<Step>) | missing(Problem)

// It has a substitute only if it's missing for safety's sake.
pub data Way { trip: Trip, outcome: Outcome, substitute: Exit? }

fn Way.new(town: Town, at: Point, take trip: Trip, take outcome: Outcome) -> Way {
  is_unsafe = outcome is :missing(:not_safe | :not_safe_home)
  Way { trip, outcome, substitute: if is_unsafe { substitute_for(town, at) } else { none } }
}

pub fn from_exit(town: Town, time: Time, at: Point, exit: Exit) -> Way {
  claim if result.substitute is some(other) { rules.is_substitute(town, at, other) }
  claim match result.outcome {
    :found(steps) => rules.is_route(town, time, :school, at, exit.faces, steps)
    :missing(_) => rules.has_no_way(town, time, :school, at, exit.faces)
  }

  // This runs after each edit, so by day it skips the search for a detour that won't be shown.
  outcome: Outcome = match routes_from(town, at, exit.faces, wants_detour: time is :evening) {
    :any_time(steps) => :found(steps)
    :day_alone(steps) => if time is :day { :found(steps) } else { :missing(:not_safe) }
    :separate(by_day, by_night) => :found(if time is :day { by_day } else { by_night })
    :missing(problem) => :missing(problem)
  }

  Way.new(town, at, Trip { exit }, outcome)
}

fn why_no_way_home(town: Town, at: Point, exit: Exit) -> Problem {
  if problem_with_doors(town, at, exit.faces) is some(problem) { return problem }
  if leads_home(town, :day, at, exit) { :not_safe_home } else { :not_connected_home }
}

pub fn home_by(town: Town, at: Point, exit: Exit) -> Way {
  claim result.trip == Trip { exit, is_home: true }
  claim if result.substitute is some(other) { rules.is_substitute(town, at, other) }
  claim match result.outcome {
    :found(steps) => rules.is_way_home(town, exit, steps)
    :missing(_) => rules.has_no_way_home(town, exit)
  }

  outcome: Outcome = if route_home(town, exit) is some(steps) {
    :found(steps)
  } else {
    :missing(why_no_way_home(town, at, exit))
  }

  Way.new(town, at, Trip { exit, is_home: true }, outcome)
}
