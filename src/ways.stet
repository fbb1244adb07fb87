// The way from an exit, or the reason why there's none.
import ./geometry { Point }
import ./legs { Time }
import ./route { Step }
import ./rules
import ./town { Exit, Town }

pub table Problem | message: Str {
  no_school       | "There's no school on the sketch yet."
  school_blocked  | "The school's door doesn't open onto a street."
  exit_blocked    | "This exit doesn't open onto a street."
  not_connected   | "No streets lead from this exit to the school."
  not_safe        | "Every way from this exit takes a dark street, or crosses a main road where no crossing is marked."
}

pub type Outcome = found(List<Step>) | missing(Problem)

pub data Way { exit: Exit, outcome: Outcome }

pub fn from_exit(town: Town, time: Time, at: Point, exit: Exit) -> Way {
  claim if result.outcome is :found(steps) { rules.is_route(town, time, at, exit.faces, steps) }

  (school, faces) = town.school() else return Way { exit, outcome: :missing(:no_school) }
  outcome: Outcome = if not town.is_street(school.step(faces)) {
    :missing(:school_blocked)
  } else if not town.is_street(at.step(exit.faces)) {
    :missing(:exit_blocked)
  } else if route.find(town, time, at, exit.faces) is some(steps) {
    :found(steps)
  } else if time is :evening and route.find(town, :day, at, exit.faces) is not none {
    :missing(:not_safe)
  } else {
    :missing(:not_connected)
  }

  Way { exit, outcome }
}
