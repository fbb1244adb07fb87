import ./pictures { leg_east, town_of }

test "corners are counted on the side of the turn, and not where the leg starts" {
  town = town_of([
    ": :   :",
    "::::::::",
    "    : :",
  ])
  expect cue_for(town, :school, leg_east(6, :left)) == Cue { feature: :corner(:left), count: 2 }
  expect cue_for(town, :school, leg_east(4, :right)) == Cue { feature: :corner(:right), count: 1 }
  expect cue_for(town, :school, leg_east(6, :right)) == Cue { feature: :corner(:right), count: 2 }
}

test "a signal is plainer than a corner, and one in the middle of a block counts too" {
  town = town_of(["  : : :", "!::!::!:"])
  expect cue_for(town, :school, leg_east(6, :left)) == Cue { feature: :signal, count: 2 }
}

test "the end of the street, a bend and a main road need no counting" {
  expect cue_for(town_of(["  : :", ":::::", "    :"]), :school, leg_east(4, :left))
    == Cue { feature: :street_end, count: 1 }
  expect cue_for(town_of(["  : :", ":::::"]), :school, leg_east(4, :left))
    == Cue { feature: :bend, count: 1 }
  expect cue_for(town_of(["  : =", "::::=:"]), :school, leg_east(4, :left))
    == Cue { feature: :main_road, count: 1 }
}

test "a main road is crossed at a place that can be described" {
  town = town_of(["", "=#==#=="])
  expect cue_for(town, :school, leg_east(4, :back, :sideways))
    == Cue { feature: :crossing, count: 2 }
  expect cue_for(town, :school, leg_east(3, :back, :sideways)) is none
}

test "the exit and the school are their own cues" {
  town = town_of([" : S", "1::::"])
  expect cue_for(town, :school, leg_east(1, :left)) == Cue { feature: :start_door, count: 1 }
  expect cue_for(town, :school, leg_east(3, :left)) == Cue { feature: :goal_door, count: 1 }
}

test "on the way home, the school and her own exit are cues, and no other exit is counted" {
  town = town_of([" :21", "S::::"])
  expect cue_for(town, :exit(1), leg_east(1, :left)) == Cue { feature: :start_door, count: 1 }
  expect cue_for(town, :exit(1), leg_east(3, :left)) == Cue { feature: :goal_door, count: 1 }
}

test "a leg that ends at either door has nothing just outside to tell of" {
  (rows, goal): (List<Str>, Goal) =
    each(([" : S", "1::::"], :school), ([" :21", "S::::"], :exit(1)))
  (length, feature) = each((1, Feature.start_door), (3, Feature.goal_door))
  cue = Cue { feature, count: 1 }
  expect just_outside(town_of(rows), goal, leg_east(length, :left), cue, none) == :nothing
}
