// Translates the Japanese directions into English, so that they can be held to the English ones,
// which the model walker follows. It uses none of the code that words either language, and panics
// at any Japanese that it doesn't know.
import ./directions { Directions }

type Glossary = List<(Str, Str)>

fn look_up(glossary: Glossary, word: Str) -> Text {
  glossary.first_where(((japanese, _)) => japanese == word)?.1 else panic("what is {word}?")
}

const sides: Glossary = [("左", "left"), ("右", "right")]

const manners: Glossary = [
  ("横断歩道で", "at the marked crossing"),
  ("地下道で", "by the underpass"),
  ("車に気をつけて", "with care"),
]

const shops: Glossary = [
  ("パン屋", "bakery"),
  ("コンビニ", "convenience store"),
  ("郵便局", "post office"),
  ("銀行", "bank"),
  ("交番", "police box"),
  ("薬局", "drugstore"),
  ("喫茶店", "cafe"),
  ("本屋", "bookshop"),
  ("花屋", "florist"),
  ("ラーメン屋", "ramen shop"),
  ("スーパー", "supermarket"),
  ("医院", "clinic"),
]

const uncounted_places: Glossary = [
  ("大通り", "main road"),
  ("道なりの曲がり角", "bend"),
  ("突き当たり", "end of the street"),
]

const counted_places: Glossary = [
  ("、路地が大通りに変わる所", "place where the lane becomes a main road"),
  ("横断歩道", "marked crossing"),
  ("地下道", "underpass"),
  ("信号", "signal"),
  ("角", "corner"),
]

// つ counts only as far as nine.
const small_counts: Glossary = [
  ("1", "first"),
  ("2", "second"),
  ("3", "third"),
  ("4", "fourth"),
  ("5", "fifth"),
  ("6", "sixth"),
  ("7", "seventh"),
  ("8", "eighth"),
  ("9", "ninth"),
]

fn large_count(figures: Str) -> Text {
  if figures.size < 2 { panic("{figures} takes つ") }
  for (ending, suffix) in [("1", "st"), ("2", "nd"), ("3", "rd")] {
    if figures.ends_with(ending) and not figures.ends_with("1{ending}") { return figures + suffix }
  }

  figures + "th"
}

fn place(phrase: Str) -> Text {
  if phrase.cut_text("側の") is (side, some(rest)) {
    "{place(rest)} on your {look_up(sides, side)}"
  } else if phrase.strip_prefix("次の") is some(thing) {
    "next {look_up(counted_places, thing)}"
  } else if phrase.cut_text("つ目の") is (count, some(thing)) {
    "{look_up(small_counts, count)} {look_up(counted_places, thing)}"
  } else if phrase.cut_text("番目の") is (count, some(thing)) {
    "{large_count(count)} {look_up(counted_places, thing)}"
  } else {
    look_up(uncounted_places, phrase)
  }
}

fn shop(phrase: Str) -> Text {
  (kind, name) = phrase.cut_text("「")
  sign = name else return look_up(shops, kind)
  "{sign.strip_suffix("」") else panic("the name doesn't end")} {look_up(shops, kind)}"
}

fn shop_and_side(phrase: Str) -> Text {
  (side, some(rest)) = phrase.cut_text("手の") else return shop(phrase)
  "{shop(rest)} on your {look_up(sides, side)}"
}

fn landmark(sentence: Str) -> Text {
  if sentence.strip_suffix("を過ぎてすぐです") is some(phrase) {
    return ", just after the {shop_and_side(phrase)}"
  }

  if sentence.strip_suffix("のすぐ手前です") is some(phrase) {
    return ", just before the {shop_and_side(phrase)}"
  }

  standing = sentence.strip_suffix("があります") else panic("what is {sentence}?")
  if standing.strip_prefix("正面に") is some(phrase) {
    return ", with the {shop(phrase)} in front of you"
  }

  (side, some(phrase)) = standing.cut_text("手に") else panic("where is {standing}?")
  ", with the {shop(phrase)} on your {look_up(sides, side)}"
}

fn action(clause: Str) -> Text {
  if clause.strip_suffix("に曲がり") is some(side) { return "turn {look_up(sides, side)}" }
  if clause.strip_suffix("大通りを渡り") is some(manner) {
    return "cross the main road {look_up(manners, manner)}"
  }

  look_up(
    [
      ("そのまままっすぐ進み", "go straight on"),
      ("もう一方の大通りも渡り", "cross the other one too"),
    ],
    clause,
  )
}

fn actions(phrase: Str) -> Text {
  clauses = phrase.strip_suffix("ます") else panic("{phrase} doesn't end")
  var all = clauses.split_text("、").map(clause => action(clause))
  last = all.pop() else panic("there's no action")
  if all.is_empty() { last } else { "{all.join(", ")}, and {last}" }
}

fn last_crossing(sentence: Str) -> Text? {
  (manner, some(roads)) = (try sentence.strip_suffix("渡ってください")).cut_text("大通りを")
    else panic("what is crossed in {sentence}?")
  crossed = look_up([("", "the main road"), ("2本とも", "both main roads")], roads)
  " Cross {crossed} {look_up(manners, manner)} to reach it."
}

fn arrival(door: Str, rest: [Str]) -> Text {
  standing = door.strip_suffix("があります") else panic("what is {door}?")
  (hand, some(building)) = standing.cut_text("に") else panic("where is {standing}?")
  goal: Text = if building == "教室" { "the school" } else { exit_name(building) }
  where_it_is =
    look_up([("左手", "on your left"), ("右手", "on your right"), ("正面", "ahead of you")], hand)
  crossing = last_crossing(rest.last() else "")
  marks = rest[..rest.size - Int(crossing is not none)].map(sentence => landmark(sentence))
  "Walk on until {goal} is {where_it_is}{marks.join("")}.{crossing else ""}"
}

fn exit_name(phrase: Str) -> Text {
  if phrase.strip_suffix("番出口") is some(number) { "Exit {number}" } else { phrase }
}

pub fn heading(phrase: Str) -> Text {
  exit = phrase.strip_prefix("帰り道（")?.strip_suffix("へ）") else return exit_name(phrase)
  "Home by {exit_name(exit)}"
}

pub fn advice(sentence: Str) -> Text {
  exit = sentence.strip_suffix("をご利用ください。") else panic("what is {sentence}?")
  " Use {exit_name(exit)} instead."
}

fn help(phrase: Str) -> Text {
  standing = phrase.strip_suffix("があります") else panic("what is {phrase}?")
  (side, some(building)) = standing.cut_text("手に") else panic("where is {standing}?")
  "If you need help on this stretch, the {shop(building)} is on your {look_up(sides, side)}."
}

fn instruction(sentences: [Str]) -> Text {
  (first, rest) = (sentences[0], sentences[1..])
  if first.strip_prefix("困ったときは、この区間の") is some(phrase) {
    return "{help(phrase)} {instruction(rest)}"
  }

  if first.strip_prefix("出てすぐの")?.strip_suffix("は数えません") is some(thing) {
    return "Don't count the {look_up(counted_places, thing)} just outside. {instruction(rest)}"
  }

  if first.strip_prefix("まっすぐ進むと、") is some(door) { return arrival(door, rest) }
  if first.strip_prefix("出てすぐの所が、")?.strip_suffix("です") is some(phrase) {
    return "The {place(phrase)} is just outside. {instruction(rest)}"
  }

  if rest.is_empty() {
    if first.strip_prefix("出てすぐ、") is some(phrase) {
      return "As soon as you're outside, {actions(phrase)}."
    }

    if first == "教室を出て、入口を背にして立ちます" {
      return "Leave the school, and stand with its door behind you."
    }

    exit = first.strip_suffix("を出て、出口を背にして立ちます") else panic("what is {first}?")
    return "Leave by {exit_name(exit)}, and stand with it behind you."
  }

  goal = first.strip_suffix("までまっすぐ進みます") else panic("what is {first}?")
  marks = rest[..rest.size - 1].map(sentence => landmark(sentence))
  var then = actions(rest[rest.size - 1].strip_prefix("そこで、") else panic("there's no action"))

  // The English doesn't name a crossing twice.
  if goal.ends_with("横断歩道") { then = then.replace("at the marked crossing", "there") }
  "Go straight to the {place(goal)}{marks.join("")}. Then {then}."
}

pub fn line(japanese: Str) -> Text {
  sentences = (japanese.strip_suffix("。") else panic("it doesn't end")).split_text("。").list()
  (before, last) = (sentences[..sentences.size - 1], sentences[sentences.size - 1])
  side =
    last.strip_prefix("大通りの")?.strip_suffix("側を歩きます") else return instruction(sentences)
  "{instruction(before)} Keep to the {look_up(sides, side)} side of the main road."
}

pub fn translate(japanese: Directions) -> Directions {
  Directions { opening: line(japanese.opening), steps: japanese.steps.map(step => line(step)) }
}
