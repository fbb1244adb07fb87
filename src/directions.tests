import ./cues { Cue, Feature, JustOutside }
import ./first_exit
import ./geometry { Point, Turn }
import ./landmarks { Bearing, Landmark }
import ./legs { Crossing, Leg, Marking, Stance, Time }
import ./pictures { town_of }
import ./police_boxes { PoliceBox }
import ./random_towns { random_town }
import ./route
import ./shops { Kind, Shop }
import ./tools
import ./town { Exit }
import ./translator
import ./ways

// Returns the opening, and then each step.
fn lines_of(town: Town, trip: Trip, steps: [Step], language: Language) -> List<Text> {
  directions = write(town, trip, steps, language)
  [directions.opening] + directions.steps
}

fn lines_in(town: Town, time: Time, language: Language) -> List<Text> {
  trip = Trip { exit: first_exit.of(town) }
  lines_of(town, trip, first_exit.route_to_school(town, time), language)
}

fn lines_home_in(town: Town, language: Language) -> List<Text> {
  trip = Trip { exit: first_exit.of(town), is_home: true }
  lines_of(town, trip, first_exit.route_home(town), language)
}

fn lines_for(rows: [Str], time: Time = :day, language: Language = :english) -> List<Text> {
  lines_in(town_of(rows), time, language)
}

fn lines_home(rows: [Str], language: Language = :english) -> List<Text> {
  lines_home_in(town_of(rows), language)
}

test "the directions count the corners, and say to turn left just after the bakery" {
  expect lines_for([
    "      :   ",
    "  :  S:   ",
    "  :   :f  ",
    "  :  b:   ",
    "::::::::::",
    "1         ",
  ])
    == [
      "Leave by Exit 1, and stand with it behind you.",
      "As soon as you're outside, turn right.",
      "Go straight to the second corner on your left, just after the bakery. Then turn left.",
      "Walk on until the school is on your left, just after the florist on your right.",
    ]
}

test "one of two bakeries is a landmark only if their names differ" {
  (name, landmark) = each(("Aoki", ""), ("Mori", ", just after the Mori bakery"))
  var town = town_of(["    S", " b b:", "1:::::"])
  tools.rename(edit town, Point { x: 1, y: 1 }, "Aoki")
  tools.rename(edit town, Point { x: 3, y: 1 }, name)
  expect lines_in(town, :day, :english)[1]
    == "Go straight to the next corner on your left{landmark}. Then turn left."
}

test "left and right are the walker's when she heads south" {
  expect lines_for([" 1  ", " :  ", " !  ", "c:  ", " !:S", " :  "])[1]
    == "Go straight to the second signal, just after the convenience store on your right. Then turn left."
}

test "she's told if the count begins with a corner or a signal that's just outside the exit" {
  expect lines_for(["   :", "S:::", "   :", ":::::", "   1"])[1]
    == "The first corner on your left is just outside. Go straight to the second corner on your left. Then turn left."
  expect lines_for([" :", " !:S", " :", " !", " 1"])[1]
    == "The first signal is just outside. Go straight to the second signal. Then turn right."

  // This street opens only to her right, so it isn't in the count.
  expect lines_for(["   :", "S:::", "   :", "   ::", "   1"])[1]
    == "Go straight to the next corner on your left. Then turn left."
}

test "she isn't sent to the main road if she passes the mouth of another first" {
  expect lines_for(["      S=", "   =   =", "   =   =", "1::::::=", "       ="])[1]
    == "Go straight to the end of the street. Then turn left. Keep to the left side of the main road."
}

test "she isn't sent to the main road if she's walking along one already" {
  expect lines_for(["       S=", "        =", "=====:::=::", " 1      ="], :evening)[2]
    == "Go straight to the next corner on your left. Then turn left. Keep to the left side of the main road."
}

test "a second main road that nothing else marks is told by where it starts" {
  expect lines_for(["1==::=::S"])[1]
    == "Go straight to the next place where the lane becomes a main road. Then cross the main road with care, and go straight on."
}

test "she isn't sent to the bend if her main road bends first" {
  expect lines_for(["       S", "   =   :", "   =   :", "====::::", " 1"])[2]
    == "Go straight to the end of the street. Then turn left."
}

test "crossing the road that she's walking along takes two turns" {
  rows = [" S    ", " :    ", "=====%", " :    ", " 1    "]
  expect lines_for(rows, :evening)[1..] == [
    "Go straight to the main road. Then turn right. Keep to the right side of the main road.",
    "Go straight to the next marked crossing. Then turn left, cross the main road there, and turn left. Keep to the right side of the main road.",
    "Go straight to the next corner on your right. Then turn right.",
    "Walk on until the school is ahead of you.",
  ]
}

test "a crossing that isn't marked comes with a warning" {
  expect lines_for(["  = ", "1:=:S", "  = "])[1]
    == "Go straight to the main road. Then cross the main road with care, and go straight on."
  expect lines_for(["   S", "===#=", "1"], :evening)[2]
    == "Walk on until the school is on your left. Cross the main road at the marked crossing to reach it."
}

test "an underpass is always named, and is counted apart from the crossings" {
  expect lines_for([" 1", "==U=#=U==", "      :", "      S"], :evening)[2]
    == "Go straight to the second underpass. Then turn right, cross the main road by the underpass, and go straight on."
  expect lines_for(["   S", "===U=", "1"], :evening)[2]
    == "Walk on until the school is on your left. Cross the main road by the underpass to reach it."
}

test "long counts are written in figures" {
  (count, word) =
    each((9, "ninth"), (10, "10th"), (12, "12th"), (21, "21st"), (22, "22nd"), (23, "23rd"))
  corners = "  :".repeat(count)
  expect lines_for([" ".repeat(corners.size - 1) + "S", corners, "1" + ":".repeat(corners.size)])[1]
    == "Go straight to the {word} corner on your left. Then turn left."
}

test "the Japanese directions give the turns, counts, landmarks and crossings" {
  rows = ["      :   ", "  :  S:   ", "  :   :f  ", "  :  b:   ", "::::::::::", "1         "]
  expect lines_for(rows, language: :japanese) == [
    "1番出口を出て、出口を背にして立ちます。", "出てすぐ、右に曲がります。",
    "左側の2つ目の角までまっすぐ進みます。パン屋を過ぎてすぐです。そこで、左に曲がります。",
    "まっすぐ進むと、左手に教室があります。右手の花屋を過ぎてすぐです。",
  ]
  expect lines_for([" S    ", " :    ", "=====%", " :    ", " 1    "], :evening, :japanese)[2]
    == "次の横断歩道までまっすぐ進みます。そこで、左に曲がり、横断歩道で大通りを渡り、左に曲がります。大通りの右側を歩きます。"
}

test "the way home has its own turns, counts and landmarks" {
  rows = ["       :S", "   :   :", ":::::::::", " :b :", " :  :", "1:"]
  expect lines_home(rows) == [
    "Leave the school, and stand with its door behind you.",
    "As soon as you're outside, turn left.",
    "Go straight to the end of the street. Then turn right.",
    "Go straight to the second corner on your left, just after the bakery. Then turn left.",
    "Walk on until Exit 1 is on your right.",
  ]

  in_japanese = lines_home(rows, :japanese)
  expect in_japanese[0] == "教室を出て、入口を背にして立ちます。"
  expect in_japanese[4] == "まっすぐ進むと、右手に1番出口があります。"
}

test "the way home goes round by an underpass" {
  expect lines_home(["    :1", "    :", "=======U==", "    :", "    :S"])[1..] == [
    "As soon as you're outside, turn right.",
    "Go straight to the main road. Then turn right. Keep to the right side of the main road.",
    "Go straight to the next underpass. Then turn left, cross the main road by the underpass, and turn left. Keep to the right side of the main road.",
    "Go straight to the next corner on your right. Then turn right.",
    "Walk on until Exit 1 is on your right.",
  ]
}

test "the way home may end by crossing a main road to the exit" {
  expect lines_home([" S", "====#==", "    1"])[1..] == [
    "As soon as you're outside, turn left. Keep to the left side of the main road.",
    "Walk on until Exit 1 is on your right. Cross the main road at the marked crossing to reach it.",
  ]
}

test "she's told if the count begins just outside the school" {
  expect lines_home([" :  :1", " :  :", "S::::::"])[1..] == [
    "The first corner on your left is just outside. Go straight to the second corner on your left. Then turn left.",
    "Walk on until Exit 1 is on your right.",
  ]
}

test "a step home begins by pointing out a police box, and a step to the school doesn't" {
  rows = ["    k", "S:::::::1"]
  expect lines_home(rows)[1..] == [
    "If you need help on this stretch, the police box is on your left. Walk on until Exit 1 is ahead of you.",
  ]
  expect lines_home(rows, :japanese)[1..]
    == ["困ったときは、この区間の左手に交番があります。まっすぐ進むと、正面に1番出口があります。"]
  expect lines_for(rows, each(Time.all))[1..] == ["Walk on until the school is ahead of you."]
}

test "a police box that's set back is worded as a near one is, unless it's too far" {
  expect lines_home(["S:::::::1", "    :", "    k"])[1..] == [
    "If you need help on this stretch, the police box is on your right. Walk on until Exit 1 is ahead of you.",
  ]
  expect lines_home(["S:::::::1", "    :", "    :", "    k"])[1..]
    == ["Walk on until Exit 1 is ahead of you."]
}

test "a police box's name is written as a landmark's is" {
  var town = town_of([":::::S", ":", ":", ":k", ":", ":", "1"])
  tools.rename(edit town, Point { x: 1, y: 3 }, "Ekimae")
  expect lines_home_in(town, :english)[1..] == [
    "Go straight to the bend. Then turn left.",
    "If you need help on this stretch, the Ekimae police box is on your left. Walk on until Exit 1 is ahead of you.",
  ]
  expect lines_home_in(town, :japanese)[2]
    .starts_with("困ったときは、この区間の左手に交番「Ekimae」があります。")
}

test "a police box is pointed out once, and may be a landmark as well" {
  expect lines_home(["S:::::", "    k:", "     :", "     :", "     1"])[1..] == [
    "If you need help on this stretch, the police box is on your right. Go straight to the bend, just after the police box. Then turn right.",
    "Walk on until Exit 1 is ahead of you.",
  ]
}

test "a police box that's set back doesn't stop another from being the step's landmark" {
  expect lines_home(["S::::::", "  :  k:", "  k   :", "      1"])[1]
    == "If you need help on this stretch, the police box is on your right. Go straight to the bend, just after the police box. Then turn right."
}

test "each step points out its own police box, even before what's just outside" {
  expect lines_home(["    :1", "    :", " :  :k", " :  :", "S::::::", "  k"])[1..] == [
    "If you need help on this stretch, the police box is on your right. The first corner on your left is just outside. Go straight to the second corner on your left. Then turn left.",
    "If you need help on this stretch, the police box is on your right. Walk on until Exit 1 is on your right.",
  ]
}

// The model walker reads only English, so these tests hold the Japanese to it.
test "the Japanese directions translate to the English ones" (seed: u64, time: Time) {
  town = random_town(seed)
  for (at, exit) in town.exits() {
    steps = route.find(town, time, :school, at, exit.faces) else continue
    expect translator.translate(write(town, Trip { exit }, steps, :japanese))
      == write(town, Trip { exit }, steps, :english)
  }
}

test "the Japanese directions for the way home translate to the English ones" (seed: u64) {
  town = random_town(seed)
  for (_, exit) in town.exits() {
    steps = ways.route_home(town, exit) else continue
    trip = Trip { exit, is_home: true }
    expect translator.translate(write(town, trip, steps, :japanese))
      == write(town, trip, steps, :english)
  }
}

fn step_at(feature: Feature, count: Int = 1, side: Side = :left, turn: Turn = :left) -> Step {
  start = Stance { at: Point { x: 0, y: 0 }, heading: :east, side }
  leg = Leg { start, length: count, turn, side_after: side, crossing: :nothing }
  Step { leg, cue: Cue { feature, count }, landmark: none }
}

const to_school = Trip { exit: Exit { number: 1, faces: :north } }

fn expect_same_sentence(step: Step, marking: Marking = :crossing, outside: JustOutside = :nothing) {
  for trip in [to_school, Trip { ..to_school, is_home: true }] {
    expect translator.line(Language.japanese.sentence(trip, step, marking, outside))
      == Language.english.sentence(trip, step, marking, outside)
  }
}

const counted: List<Feature> = [
  :road_start,
  :crossing,
  :underpass,
  :signal,
  :corner(:left),
  :corner(:right),
]

test "the Japanese matches the English for every count that fits on the sheet" {
  for feature in counted {
    for count in 1..=100 { expect_same_sentence(step_at(feature, count)) }
    expect_same_sentence(step_at(feature, 2), outside: :counted)
  }
}

test "the Japanese matches the English for every turn and crossing, at every kind of place" {
  (side, turn, crossing) = (each(Side.all), each(Turn.all), each(Crossing.all))
  is_possible = if crossing is :sideways | :both {
    turn.name != side.name
  } else {
    turn is not :back
  }

  if not is_possible { return }

  for feature in counted + [Feature.start_door, :goal_door, :main_road, :bend, :street_end] {
    if feature is :goal_door and turn is :back { continue }
    var step = step_at(feature, side: side, turn: turn)
    step.leg.crossing = crossing
    expect_same_sentence(step)
    if feature is not :crossing {
      expect_same_sentence(step, :unmarked)
      expect_same_sentence(step, :underpass)
    }
  }
}

test "the Japanese matches the English for every kind and place of shop, and an exit's name" {
  (side, turn) = (each(Side.all), each(Turn.left, Turn.straight, Turn.right))
  var step = step_at(each(Feature.signal, Feature.goal_door), turn: turn)
  for bearing in [Bearing.passed(side), :beside(side), :ahead, :beyond(side)] {
    for kind in Kind.all {
      for name in ["", "キムラヤ"] {
        step.landmark = Landmark { shop: Shop { kind, name }, bearing, at: Point { x: 0, y: 0 } }
        expect_same_sentence(step)
      }
    }
  }

  for exit in [
    Exit { number: 12, faces: :north },
    Exit { number: 1, name: "北口", faces: :north },
  ] {
    for trip in [Trip { exit }, Trip { exit, is_home: true }] {
      expect translator.line(Language.japanese.opening(trip)) == Language.english.opening(trip)
      expect translator.line(Language.japanese.sentence(trip, step, :crossing, :nothing))
        == Language.english.sentence(trip, step, :crossing, :nothing)
    }
  }
}

test "the Japanese matches the English for a police box on either side, at every kind of place" {
  var step = step_at(each(Feature.start_door, Feature.signal, Feature.goal_door))
  (shop, at) = (Shop { kind: :police_box, name: each("", "駅前") }, Point { x: 0, y: 0 })
  step.police_box = PoliceBox { shop, at, side: each(Side.all), seen_from: at }
  expect_same_sentence(step)
}

test "the last step says how many main roads to cross" {
  var step = step_at(:goal_door, turn: :right)
  step.leg.crossing = :both
  expect Language.english.sentence(to_school, step, :crossing, :nothing)
    == "Walk on until the school is on your right. Cross both main roads at the marked crossing to reach it."
}

test "after a turn just outside, she's told not to count a corner that's there" {
  rows = ["     S", " : : :", ":::::::", " 1"]
  expect lines_for(rows)[2]
    == "Don't count the corner just outside. Go straight to the second corner on your left. Then turn left."
  expect lines_for(rows, language: :japanese)[2]
    == "出てすぐの角は数えません。左側の2つ目の角までまっすぐ進みます。そこで、左に曲がります。"
}

test "there's no warning if no corner is just outside, or if she's sent to the next one" {
  expect lines_for(["     S", "   : :", ":::::::", " 1"])[2]
    == "Go straight to the second corner on your left. Then turn left."
  expect lines_for(["   S", " : : :", ":::::::", " 1"])[2]
    == "Go straight to the next corner on your left. Then turn left."
}

test "after a turn just outside, she's told not to count a signal that's there" {
  expect lines_for(["      S", "      :", ":!::!:!::", " 1"])[2]
    == "Don't count the signal just outside. Go straight to the second signal. Then turn left."
}

test "she's told not to count a marked crossing or an underpass that's just outside" {
  expect lines_for([" 1", "=#=#=#=", "     :", "     S"])[2]
    == "Don't count the marked crossing just outside. Go straight to the second marked crossing. Then turn right, cross the main road there, and go straight on."
  expect lines_for([" 1", "=U=U=U=", "     :", "     S"])[2]
    == "Don't count the underpass just outside. Go straight to the second underpass. Then turn right, cross the main road by the underpass, and go straight on."
}

test "a step home points out its police box before it says what not to count" {
  expect lines_home(["     1", " : : :", ":::::::", " S  k"])[2]
    == "If you need help on this stretch, the police box is on your right. Don't count the corner just outside. Go straight to the second corner on your left, just after the police box on your right. Then turn left."
}

test "the Japanese warning translates to the English one, whatever she's not to count" {
  step = step_at(each(Feature.corner(:left), :corner(:right), :signal, :crossing, :underpass), 2)
  expect_same_sentence(step, outside: :not_counted)
}
