import ./legs { Time }
import ./pictures { town_of }
import ./route

fn lines_for(rows: [Str], time: Time = :day) -> List<Text> {
  town = town_of(rows)
  (at, exit) = town.exits()[0]
  directions =
    write(town, exit, route.find(town, time, at, exit.faces) else panic("there's no way"))
  [directions.opening] + directions.steps
}

test "turning left after the bakery" {
  expect lines_for([
    "      :   ",
    "  :  S:   ",
    "  :   :f  ",
    "  :  b:   ",
    "::::::::::",
    "1         ",
  ])
    == [
      "Leave by Exit 1, and stand with it behind you.",
      "As soon as you're outside, turn right.",
      "Go straight to the second corner on your left, just after the bakery. Then turn left.",
      "Walk on until the school is on your left, just after the florist on your right.",
    ]
}

test "left and right are the walker's when she heads south" {
  expect lines_for([" 1  ", " :  ", " !  ", "c:  ", " !:S", " :  "])[1]
    == "Go straight to the second signal, just after the convenience store on your right. Then turn left."
}

test "crossing the road that she's walking along takes two turns" {
  rows = [" S    ", " :    ", "=====%", " :    ", " 1    "]
  expect lines_for(rows, :evening)[1..] == [
    "Go straight to the main road. Then turn right. Keep to the right side of the main road.",
    "Go straight to the next marked crossing. Then turn left, cross the main road there, and turn left. Keep to the right side of the main road.",
    "Go straight to the next corner on your right. Then turn right.",
    "Walk on until the school is ahead of you.",
  ]
}

test "a crossing that isn't marked comes with a warning" {
  expect lines_for(["  = ", "1:=:S", "  = "])[1]
    == "Go straight to the main road. Then cross the main road with care, and go straight on."
  expect lines_for(["   S", "===#=", "1"], :evening)[2]
    == "Walk on until the school is on your left. Cross the main road at the marked crossing to reach it."
}

test "long counts are written in figures" {
  (count, word) =
    each((9, "ninth"), (10, "10th"), (12, "12th"), (21, "21st"), (22, "22nd"), (23, "23rd"))
  corners = "  :".repeat(count)
  expect lines_for([" ".repeat(corners.size - 1) + "S", corners, "1" + ":".repeat(corners.size)])[1]
    == "Go straight to the {word} corner on your left. Then turn left."
}
