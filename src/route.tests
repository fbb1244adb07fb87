import ./aims { total_effort }
import ./first_exit
import ./pictures { town_of }
import ./random_towns { random_high_street, random_town }

// Returns the route from the first exit as its legs' lengths and turns, with an x for each main
// road that's crossed.
fn outline(rows: [Str], time: Time = :day) -> Text {
  steps = first_exit.find_route_to_school(town_of(rows), time) else return "no way"
  steps
    .map(step => "{step.leg.length}{"x".repeat(step.leg.crossing.roads)} {step.leg.turn.name}")
    .join(", ")
}

test "a longer way with fewer turns beats a short one with more" {
  expect outline([
    "    S:::::",
    "     :   :",
    "   :::   :",
    "   :     :",
    "1:::::::::",
  ]) == "9 left, 4 left, 4 straight"
}

test "saving a turn isn't worth a long detour" {
  expect outline([
    "    S:::::::::::::::",
    "     :             :",
    "   :::             :",
    "   :               :",
    "1:::::::::::::::::::",
  ]) == "3 left, 2 right, 2 left, 2 left"
}

test "of two equal ways, the one with a landmark wins" {
  rows = ["  : : :  ", "  ::::::S", "  : : :  ", "1::::::: "]
  expect outline(rows) == "2 left, 2 right, 5 straight"
  expect outline([rows[0], rows[1], "  : :b:  ", rows[3]]) == "4 left, 2 right, 3 straight"
}

test "the evening route goes around a dark lane" {
  rows = ["1::...::S", "  :   :  ", "  :::::  "]
  expect outline(rows, :day) == "7 straight"
  expect outline(rows, :evening) == "2 right, 2 left, 4 left, 2 right, 1 straight"
  expect outline(["1::.::S"], :evening) == "no way"
}

test "the evening route walks to the crossing and back" {
  rows = [" S           ", " :           ", "============#", " :           ", " 1           "]
  expect outline(rows, :day) == "2x straight, 1 straight"
  expect outline(rows, :evening) == "2 right, 11x back, 11 right, 1 straight"
}

test "by day, a marked crossing is worth a short detour" {
  expect outline(["   S ", "   : ", "==#==", ":    ", "1    "])
    == "2 right, 2x straight, 1 left, 1 straight"
}

test "walking along a main road doesn't get her across it" {
  expect outline(["    S ", "    : ", "==*===", " :    ", " 1    "], :evening) == "no way"
  expect outline(["    S", "======", " 1   "], :evening) == "no way"
  expect outline(["======", " 1  S"], :evening) == "1 right, 3 right"
}

test "an evening route goes past the end of a main road, but not around it" {
  expect outline([" 1", "===::", "    S"], :evening) == "1 left, 3 right"
  expect outline([" 1", "===::", " S"], :evening) == "no way"
  expect outline([" 1", "=#=::", " S"], :evening) == "1x straight"

  // She could change sides in the gap, but no crossing is marked there.
  expect outline([" 1", "===::===", "      S"], :evening) == "no way"
  expect outline([" 1    S", "===::==="], :evening) == "1 left, 5 left"
}

test "there's no way without a school, or from an exit that opens onto a block" {
  expect outline(["1:::"]) == "no way"
  expect outline(["1 ::S"]) == "no way"
  expect outline(["1: :S"]) == "no way"
}

// A step's effort, by the weights in NOTES.md. It calls none of the code that weighs steps.
fn plain_effort(town: Town, step: Step) -> Int {
  var effort = step.leg.length + 2 * step.leg.crossing.roads
  street = town.street_at(step.leg.last_square()) else panic("a step ends on a street")
  if not (street.has_crossing or street.has_underpass) { effort += 18 * step.leg.crossing.roads }
  if step.leg.turn is :back { effort += 8 + 8 }
  if step.leg.turn is :left | :right and step.cue.feature is not :goal_door {
    effort += if step.cue.feature is :bend { 2 } else { 8 }
  }

  if step.landmark is none {
    if step.cue.feature is :corner(_) { effort += 5 }
    effort += 2 * (step.cue.count - 1)
  }

  effort
}

// Tries the legs from each stance again whenever an easier way to it turns up, until none does.
fn least_effort(
  town: Town,
  time: Time,
  goal: Goal,
  start: Point,
  faces: Heading,
  may_cross: Bool,
) -> Int? {
  var pending = Side.all.map(side => Stance { at: start, heading: faces, side })
  var efforts = Map.of(pending, stance => (stance, 0)), arrivals = List<Int>()
  while not pending.is_empty() {
    from = pending.remove(0)
    for step in legs_from(town, time, goal, from).filter_map(leg => describe(town, goal, leg)) {
      if step.leg.crossing is not :nothing and not may_cross { continue }
      (end, effort) = (step.leg.end(), efforts[from] + plain_effort(town, step))
      if step.leg.arrives(town, goal) { arrivals.push(effort) }
      if effort < (efforts.get(end) else Int.max_value()) {
        efforts[end] = effort
        pending.push_unique(end)
      }
    }
  }

  arrivals.min()
}

// The easiest route is chosen unless it crosses back. What's chosen then is no harder than any
// route that crosses nothing.
fn expect_least_effort(town: Town, time: Time, goal: Goal, start: Point, faces: Heading) {
  var best = Map<Stance, Approach>(), aim = EasiestWay {}
  easiest = search(town, time, goal, edit aim, start, faces, Int.max_value(), edit best)
  expect easiest.map(steps => steps.sum(step => plain_effort(town, step)))
    == least_effort(town, time, goal, start, faces, may_cross: true)

  found = find(town, time, goal, start, faces)
  if not (easiest is some(steps) and crosses_back(town, time, steps)) { expect found == easiest }
  if found is some(steps) {
    effort = steps.sum(step => plain_effort(town, step))
    expect total_effort(town, steps) == effort
    if least_effort(town, time, goal, start, faces, may_cross: false) is some(without_crossing) {
      expect effort <= without_crossing
    }
  }
}

test "no route takes less effort than the one that's chosen, unless it crosses back" (
  seed: u64,
  time: Time,
) {
  town = if each(false, true) { random_high_street(seed) } else { random_town(seed) }
  for (at, exit) in town.exits() { expect_least_effort(town, time, :school, at, exit.faces) }
}

test "no way home takes less effort than the one that's chosen, unless it crosses back" (
  seed: u64,
) {
  town = random_town(seed)
  (school, faces) = town.school() else return
  for (_, exit) in town.exits() {
    expect_least_effort(town, :evening, :exit(exit.number), school, faces)
  }
}

test "the quick search says whether there's a route, whatever it has searched before" (
  seed: u64,
  time: Time,
) {
  town = random_town(seed)
  (school, _) = town.school() else return
  var dead_ends = DeadEnds.new()
  for (at, exit) in town.exits() + town.exits().reversed() {
    expect has_way(town, time, :school, school, at, exit.faces, edit dead_ends)
      == (find(town, time, :school, at, exit.faces) is not none)
  }
}
