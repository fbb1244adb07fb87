import ./legs { Time }
import ./pictures { town_of }
import ./random_towns { random_town }
import ./route

fn lines_for(rows: [Str], time: Time = :day, language: Language = :english) -> List<Text> {
  town = town_of(rows)
  (at, exit) = town.exits()[0]
  steps = route.find(town, time, at, exit.faces) else panic("there's no way")
  directions = write(town, exit, steps, language)
  [directions.opening] + directions.steps
}

test "turning left after the bakery" {
  expect lines_for([
    "      :   ",
    "  :  S:   ",
    "  :   :f  ",
    "  :  b:   ",
    "::::::::::",
    "1         ",
  ])
    == [
      "Leave by Exit 1, and stand with it behind you.",
      "As soon as you're outside, turn right.",
      "Go straight to the second corner on your left, just after the bakery. Then turn left.",
      "Walk on until the school is on your left, just after the florist on your right.",
    ]
}

test "left and right are the walker's when she heads south" {
  expect lines_for([" 1  ", " :  ", " !  ", "c:  ", " !:S", " :  "])[1]
    == "Go straight to the second signal, just after the convenience store on your right. Then turn left."
}

test "crossing the road that she's walking along takes two turns" {
  rows = [" S    ", " :    ", "=====%", " :    ", " 1    "]
  expect lines_for(rows, :evening)[1..] == [
    "Go straight to the main road. Then turn right. Keep to the right side of the main road.",
    "Go straight to the next marked crossing. Then turn left, cross the main road there, and turn left. Keep to the right side of the main road.",
    "Go straight to the next corner on your right. Then turn right.",
    "Walk on until the school is ahead of you.",
  ]
}

test "a crossing that isn't marked comes with a warning" {
  expect lines_for(["  = ", "1:=:S", "  = "])[1]
    == "Go straight to the main road. Then cross the main road with care, and go straight on."
  expect lines_for(["   S", "===#=", "1"], :evening)[2]
    == "Walk on until the school is on your left. Cross the main road at the marked crossing to reach it."
}

test "long counts are written in figures" {
  (count, word) =
    each((9, "ninth"), (10, "10th"), (12, "12th"), (21, "21st"), (22, "22nd"), (23, "23rd"))
  corners = "  :".repeat(count)
  expect lines_for([" ".repeat(corners.size - 1) + "S", corners, "1" + ":".repeat(corners.size)])[1]
    == "Go straight to the {word} corner on your left. Then turn left."
}

test "the same directions in Japanese" {
  rows = ["      :   ", "  :  S:   ", "  :   :f  ", "  :  b:   ", "::::::::::", "1         "]
  expect lines_for(rows, language: :japanese) == [
    "1番出口を出て、出口を背にして立ちます。", "出てすぐ、右に曲がります。",
    "左側の2つ目の角までまっすぐ進みます。パン屋を過ぎてすぐです。そこで、左に曲がります。",
    "まっすぐ進むと、左手に教室があります。右手の花屋を過ぎてすぐです。",
  ]
  expect lines_for([" S    ", " :    ", "=====%", " :    ", " 1    "], :evening, :japanese)[2]
    == "次の横断歩道までまっすぐ進みます。そこで、左に曲がり、横断歩道で大通りを渡り、左に曲がります。大通りの右側を歩きます。"
}

const translations: List<(Str, Str)> = [
  ("second", "2つ目"),
  ("third", "3つ目"),
  ("next", "次の"),
  ("signal", "信号"),
  ("corner", "側の"),
  ("bend", "道なり"),
  ("end of the street", "突き当たり"),
  ("just after", "過ぎて"),
  ("just before", "手前"),
  ("with care", "気をつけて"),
  ("other one", "もう一方"),
  ("bakery", "パン屋"),
  ("bank", "銀行"),
]

// The model walker reads only English, so this holds the Japanese to it.
test "both languages give the same sides in the same order, and the same cues" (
  seed: u64,
  time: Time,
) {
  town = random_town(seed)
  for (at, exit) in town.exits() {
    steps = route.find(town, time, at, exit.faces) else continue
    in_japanese = write(town, exit, steps, :japanese).steps
    for i, line in write(town, exit, steps, :english).steps {
      sides = line.replace("left", "左").replace("right", "右").chars.filter(c => c is '左' | '右')
      expect in_japanese[i].chars.filter(c => c is '左' | '右') == sides
      for (word, translation) in translations {
        expect line.contains(word) == in_japanese[i].contains(translation)
      }
    }
  }
}
