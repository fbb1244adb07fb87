import ./pictures { town_of }

// Returns the route from the first exit as its legs' lengths and turns, with an x for each main
// road that's crossed.
fn outline(rows: [Str], time: Time = :day) -> Text {
  town = town_of(rows)
  (at, exit) = town.exits()[0]
  steps = find(town, time, at, exit.faces) else return "no way"
  steps
    .map(step => "{step.leg.length}{"x".repeat(step.leg.crossing.roads)} {step.leg.turn.name}")
    .join(", ")
}

test "a longer way with fewer turns beats a short one with more" {
  expect outline([
    "    S:::::",
    "     :   :",
    "   :::   :",
    "   :     :",
    "1:::::::::",
  ]) == "9 left, 4 left, 4 straight"
}

test "but a turn isn't worth a long detour" {
  expect outline([
    "    S:::::::::::::::",
    "     :             :",
    "   :::             :",
    "   :               :",
    "1:::::::::::::::::::",
  ]) == "3 left, 2 right, 2 left, 2 left"
}

test "of two equal ways, the one with a landmark wins" {
  rows = ["  : : :  ", "  ::::::S", "  : : :  ", "1::::::: "]
  expect outline(rows) == "2 left, 2 right, 5 straight"
  expect outline([rows[0], rows[1], "  : :b:  ", rows[3]]) == "4 left, 2 right, 3 straight"
}

test "the evening route goes around a dark lane" {
  rows = ["1::...::S", "  :   :  ", "  :::::  "]
  expect outline(rows, :day) == "7 straight"
  expect outline(rows, :evening) == "2 right, 2 left, 4 left, 2 right, 1 straight"
  expect outline(["1::.::S"], :evening) == "no way"
}

test "the evening route walks to the crossing and back" {
  rows = [" S           ", " :           ", "============#", " :           ", " 1           "]
  expect outline(rows, :day) == "2x straight, 1 straight"
  expect outline(rows, :evening) == "2 right, 11x back, 11 right, 1 straight"
}

test "by day too, a marked crossing is worth a short detour" {
  expect outline(["   S ", "   : ", "==#==", ":    ", "1    "])
    == "2 right, 2x straight, 1 left, 1 straight"
}

test "walking along a main road doesn't get her across it" {
  expect outline(["    S ", "    : ", "==*===", " :    ", " 1    "], :evening) == "no way"
  expect outline(["    S", "======", " 1   "], :evening) == "no way"
  expect outline(["======", " 1  S"], :evening) == "1 right, 3 right"
}

test "an evening route goes past the end of a main road, but not around it" {
  expect outline([" 1", "===::", "    S"], :evening) == "1 left, 3 right"
  expect outline([" 1", "===::", " S"], :evening) == "no way"
  expect outline([" 1", "=#=::", " S"], :evening) == "1x straight"

  // She could change sides in the gap, but no crossing is marked there.
  expect outline([" 1", "===::===", "      S"], :evening) == "no way"
  expect outline([" 1    S", "===::==="], :evening) == "1 left, 5 left"
}

test "there's no way without a school, or from an exit that opens onto a block" {
  expect outline(["1:::"]) == "no way"
  expect outline(["1 ::S"]) == "no way"
  expect outline(["1: :S"]) == "no way"
}
