// What a search for a route may aim for, and the effort that each aim gives to a step.
import ./geometry { Point }
import ./legs { Leg, Stance, Time }
import ./pavements { Pavement, Pavements }
import ./route { Step }
import ./town { Town }

// Effort is measured in squares of walking. So a route goes up to 8 squares out of its way to save
// a turn.
const turn_effort = 8
const bend_effort = 2
const marked_crossing_effort = 2
const unmarked_crossing_effort = 20
const bare_corner_effort = 5
const counting_effort = 2

// This is more than any route across the sheet takes, so she crosses back to a pavement that she
// has left only if there's no other way at all.
const crossing_back_effort = 1_000_000_000

fn walking_effort(town: Town, leg: Leg) -> Int {
  each_road = match leg.marking(town) {
    :crossing | :underpass => marked_crossing_effort
    :unmarked => unmarked_crossing_effort
  }

  leg.length + leg.crossing.roads * each_road
}

// The effort of making the turn, and of finding the place for it.
fn turning_effort(step: Step) -> Int {
  turning = match (step.cue.feature, step.leg.turn) {
    (:goal_door, _) | (_, :straight) => 0
    (_, :back) => 2 * turn_effort
    (:bend, _) => bend_effort
    else => turn_effort
  }

  if step.landmark is not none { return turning }

  finding = if step.cue.feature is :corner(_) { bare_corner_effort } else { 0 }
  turning + finding + (step.cue.count - 1) * counting_effort
}

pub fn total_effort(town: Town, steps: [Step]) -> Int {
  steps.sum(step => walking_effort(town, step.leg) + turning_effort(step))
}

// A search keeps the way to each stance that takes the least effort. That's weighed in two parts,
// because a leg is slow to describe, and the first part is often enough to rule it out.
pub trait Aim {
  // The effort of the whole way to the leg's end, as far as the leg alone tells. `so_far` is that
  // of the way to its start.
  effort_after(self, town: Town, so_far: Int, leg: Leg) -> Int

  // What's added to that once the leg has been described. It's never negative.
  extra_effort(self, town: Town, step: Step) -> Int

  // The search calls this when the leg becomes the best way that's known to its end.
  note_best(edit self, _town: Town, _leg: Leg) {}
}

pub data EasiestWay {}

pub EasiestWay is Aim {
  fn effort_after(self, town: Town, so_far: Int, leg: Leg) -> Int {
    so_far + walking_effort(town, leg)
  }

  fn extra_effort(self, _town: Town, step: Step) -> Int { turning_effort(step) }
}

// The easiest way that doesn't cross back to a pavement that she has left, if there is one.
pub type NoCrossingBack {
  pavements: Pavements,
  // The pavements that she has crossed from, on the best way to each stance.
  left_behind: Map<Stance, List<Pavement>> = Map(),
}

pub fn NoCrossingBack.new(town: Town, time: Time) -> NoCrossingBack {
  NoCrossingBack { pavements: Pavements.new(town, time) }
}

// She has left none before her first leg.
fn NoCrossingBack.left_before(self, leg: Leg) -> [Pavement] { @left_behind.get(leg.start) else [] }

pub NoCrossingBack is Aim {
  fn effort_after(self, town: Town, so_far: Int, leg: Leg) -> Int {
    so_far + walking_effort(town, leg)
  }

  fn extra_effort(self, town: Town, step: Step) -> Int {
    crosses_back = @pavements.crosses_back(town, step.leg, @left_before(step.leg))
    turning_effort(step) + if crosses_back { crossing_back_effort } else { 0 }
  }

  fn note_best(edit self, town: Town, leg: Leg) {
    @left_behind[leg.end()] = @pavements.left_by(town, leg) + @left_before(leg)
  }
}

// Any way at all. A stance's effort is just its distance from `toward`, so the search heads that
// way, and never explores a stance twice.
pub data AnyWay { toward: Point }

pub AnyWay is Aim {
  fn effort_after(self, _town: Town, _so_far: Int, leg: Leg) -> Int {
    leg.last_square().distance(@toward)
  }

  fn extra_effort(self, _town: Town, _step: Step) -> Int { 0 }
}
