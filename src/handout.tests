import ./app { App }
import ./cards { Hours, SharedHeading }
import ./directions
import ./geometry { Point }
import ./legs { Time }
import ./pictures { town_of }
import ./pocket_svg
import ./printed { PrintedCard, cards_to_school, read_cards }
import ./random_towns { random_town }
import ./tools
import ./translator
import ./trips { Trip }

fn html_to_school(handout: Handout) -> List<Text> {
  cards_to_school(handout).map(card => card.html)
}

test "one card serves for day and evening when the way is the same" {
  handout = make(town_of(["1::::S"]), :english)
  [card] = html_to_school(handout) else panic("there's one card")
  expect card.contains("Day and evening") and card.contains("<svg")
  expect card.contains("<li>Walk on until the school is ahead of you.</li>")
  expect handout.summary() == "2 cards."
}

// Expects one card for day and evening in each language, and returns its steps in English.
fn steps_for_any_time(rows: [Str]) -> List<Text> {
  town = town_of(rows)
  expect cards_to_school(make(town, :japanese)).map(card => card.hours) == ["昼・夜共通"]

  handout = make(town, :english)
  cards = cards_to_school(handout)
  expect cards.map(card => card.hours) == ["Day and evening"] and handout.summary() == "2 cards."
  cards[0].directions.steps
}

test "a lit way over a marked crossing gets one card" {
  expect steps_for_any_time(["   .  :S", "   .  :", "===*==#==", "   :  :", "1:::::::"]) == [
    "Go straight to the second corner on your left. Then turn left.",
    "Go straight to the main road. Then cross the main road at the marked crossing, and go straight on.",
    "Walk on until the school is on your right.",
  ]
}

test "a dark lane that the way doesn't take makes no second card" {
  expect steps_for_any_time(["1::::::", "  .   :", "  .   :", "  ::::::S"]) == [
    "Go straight to the bend. Then turn right.",
    "Go straight to the end of the street. Then turn left.",
    "Walk on until the school is ahead of you.",
  ]
}

test "there's one card where either side of the main road will do" {
  steps = steps_for_any_time([" : : ::", " :.:. .", "   : :", "  ::=%*S", "   :  :", " 1::  !"])
  expect steps.any(step => step.contains("Keep to the"))
}

test "of two ways that are equally easy, the lit one serves for day and evening" {
  (north, south, turn) = each(("  :::::", "  ::.::", "left"), ("  ::.::", "  :::::", "right"))
  expect steps_for_any_time([north, "  :   :", "1::   ::S", "  :   :", south])[0]
    == "Go straight to the end of the street. Then turn {turn}."
}

test "a lit way that crosses where nothing is marked is for the daytime only" {
  rows = ["     :S", "     :", "====#======", "     :", "     1"]
  [day, evening] = cards_to_school(make(town_of(rows), :english)) else panic("there are two")
  expect day.hours == "Daytime only. In the evening, use the evening card."
  expect day.directions.steps[0].contains("with care")
  expect evening.hours == "Evening" and not evening.html.contains("with care")
  expect evening.directions.steps[1].starts_with("Go straight to the next marked crossing.")
}

test "a signal alone doesn't make a way fit for the evening" {
  cards = cards_to_school(make(town_of(["  S", "  :", "==*==", "  :", "  1"]), :english))
  expect cards.map(card => card.hours)
    == ["Daytime only. Please don't use this exit in the evening."]
}

const not_for_evening = "Daytime only. Please don't use this exit in the evening."

// Returns the hours and the second step of each card.
fn second_steps(rows: [Str]) -> List<(Text, Text)> {
  cards_to_school(make(town_of(rows), :english)).map(card => (card.hours, card.directions.steps[1]))
}

test "a lane in a gap of a main road doesn't get her over it in the evening" {
  expect second_steps([" 1", "====:====", "    :", "    :S"]) == [
    (
      not_for_evening,
      "Go straight to the next corner on your right. Then turn right, cross the main road with care, and go straight on.",
    ),
  ]
}

test "a gap of two squares gives the same cards as a road with none" {
  handout = make(town_of(["    :1", "    :", "====::=#==", "    :", "    :S"]), :english)
  whole = make(town_of(["    :1", "    :", "=======#==", "    :", "    :S"]), :english)
  expect handout.page.text() == whole.page.text()

  [day, evening] = cards_to_school(handout) else panic("there are two")
  expect day.directions.steps[1]
    == "Go straight to the main road. Then cross the main road with care, and go straight on."
  expect evening.hours == "Evening" and evening.html.contains("next marked crossing")
}

test "a lane across the end of a main road needs a crossing too" {
  expect second_steps([" 1  :", "====:", "    :", "    :S"]) == [
    (
      not_for_evening,
      "Go straight to the end of the street. Then turn right, cross the main road with care, and go straight on.",
    ),
  ]
  expect second_steps([" 1  :", "====+", "    :", "    :S"]) == [
    (
      "Day and evening",
      "Go straight to the next marked crossing. Then turn right, cross the main road there, and go straight on.",
    ),
  ]
}

test "a lane across from a main road's junction is still a lane" {
  expect second_steps(["    :S", " 1  :", "=========", "    =", "    ="])
    == [("Day and evening", "Go straight to the next corner on your left. Then turn left.")]
}

test "a gap of three squares keeps a lane in its middle" {
  expect second_steps(["    :1", "    :", "===:::===", "    :", "    :S"])
    == [("Day and evening", "Walk on until the school is on your left.")]
}

test "an underpass is fit for the evening, if it's lit" {
  var town = town_of(["    :1", "    :", "====U====", "    :", "    :S"])
  [lit] = cards_to_school(make(town, :english)) else panic("there's one card")
  expect lit.hours == "Day and evening"
  expect lit.directions.steps[1]
    == "Go straight to the main road. Then cross the main road by the underpass, and go straight on."

  page = make(town, :japanese).page.into_text()
  expect page.contains("地下道で大通りを渡り") and not page.contains("横断歩道")

  tools.draw(edit town, Point { x: 4, y: 2 }, :darken)
  [dark] = cards_to_school(make(town, :english)) else panic("there's one card")
  expect dark.hours == not_for_evening and dark.directions == lit.directions
}

test "neither a crossing nor an underpass is in the other's count" {
  expect second_steps([" 1", "====#==U===", "       :", "       :S"]) == [
    (
      "Day and evening",
      "Go straight to the next underpass. Then turn right, cross the main road by the underpass, and go straight on.",
    ),
  ]
  expect second_steps([" 1", "====U==#===", "       :", "       :S"]) == [
    (
      "Day and evening",
      "Go straight to the next marked crossing. Then turn right, cross the main road there, and go straight on.",
    ),
  ]
}

test "an underpass that's stamped on the lane in a gap is one under the main road" {
  var town = town_of(["    :1", "    :", "====:====", "    :", "    :S"])
  tools.stamp(edit town, Point { x: 4, y: 2 }, :underpass)
  expect make(town, :english).page.text()
    == make(town_of(["    :1", "    :", "====U====", "    :", "    :S"]), :english).page.text()
}

test "a way that's dark is for the daytime only, and the evening gets its own card" {
  [day, evening] = html_to_school(make(town_of(["1::...::S", "  :   :", "  :::::"]), :english))
    else panic("there are two")
  expect day.contains("Daytime only") and day.contains("points='0,0 140,0 160,0'")
  expect evening.contains(">Evening<")
    and evening.contains("points='0,0 40,0 40,40 120,40 120,0 140,0 160,0'")
  expect evening.contains("Then turn right") and not day.contains("Then turn")
}

test "a card that may be used in the evening grays the dark streets, and says so" {
  rows = each(["1:::::::S", "  .   .", "  ....."], ["1::...::S", "  :   :", "  :::::"])
  for card in read_cards(make(town_of(rows), :english)) {
    is_for_evening = not card.hours.starts_with("Daytime only")
    expect card.html.contains("stroke='#8d929b'") == is_for_evening
    expect card.html.contains("Gray streets are dark at night") == is_for_evening
  }
}

test "an exit with no safe evening way says so on its card" {
  handout = make(town_of(["1::.:::2  3", "     S"]), :english)
  [first, second] = html_to_school(handout) else panic("there are two")
  expect first.contains("Exit 1") and first.contains("use this exit in the evening")
  expect second.contains("Exit 2") and second.contains("Day and evening")
  expect handout.summary()
    == "3 cards. No way from Exit 3. No evening way from Exit 1. No way home to Exit 1."
}

test "names are shown as they were typed, in the legend and the directions" {
  var town = town_of(["  S", " b:", "1:::"])
  tools.rename(edit town, Point { x: 1, y: 1 }, "<A&B>")
  tools.rename(edit town, Point { x: 0, y: 2 }, "北口")
  page = make(town, :japanese).page.into_text()
  expect page.contains("lang='ja'") and page.contains("<h2>北口</h2>") and page.contains("🚉")
  expect page.contains("🍞 パン屋「&lt;A&amp;B&gt;」")
    and page.contains("パン屋「&lt;A&amp;B&gt;」を過ぎて")
}

// The names are put in as a file could hold them, untidied.
fn with_exit_names(rows: [Str], names: [Str]) -> Town {
  var town = town_of(rows)
  for i, (at, exit) in town.exits() { town.put(at, :exit(Exit { ..exit, name: names[i] })) }
  town
}

test "a name can clash with another exit's number, in just one language" {
  town = with_exit_names(["1:::2", "  S"], ["Exit 2", ""])
  expect make(town, :english) fails SharedHeading { heading: "Exit 2" }
  expect make(town, :japanese).card_count == 4

  other = with_exit_names(["1:::2", "  S"], [each("2番出口", "２番出口"), ""])
  expect make(other, :japanese) fails SharedHeading { heading: "2番出口" }
  expect make(other, :english).card_count == 4
}

test "exits' names from an older file clash if they print alike" {
  name = each("East  Exit", "East\t\x07Exit", " East Exit", "East\u{200b} Exit")
  expect make(
    with_exit_names(["1:::2", "  S"], [name, "East Exit"]),
    each(Language.all),
  ) fails SharedHeading { heading: "East Exit" }
}

test "exits' names clash if they differ only in case" {
  (first, second) =
    each(("East Exit", "EAST EXIT"), ("ａ３", "A3"), ("Café", "CAFÉ"), ("Straße", "STRASSE"))
  town = with_exit_names(["1:::2", "  S"], [first, second])
  expect make(town, each(Language.all)) fails SharedHeading { .. }
}

test "a handout is refused just when two exits that get cards have one name" {
  // Exit 1 gets two cards, and Exit 4 none.
  rows = ["1::...::S  4", "  :   :", " 2:::::3"]
  names = List.filled_by(4, _ => each("East", "West", "North"))
  town = with_exit_names(rows, names)
  if Set.of(names[..3].map(name => copy name)).size == 3 {
    expect cards_to_school(make(town, :english)).map(card => card.heading)[..2]
      == [names[0], names[0]]
  } else {
    expect make(town, :english) fails SharedHeading { .. }
  }
}

const headings: Map<Text, Text> = Map.of_pairs([
  ("昼・夜共通", "Day and evening"),
  (
    "昼間専用（夜は夜用の地図をご覧ください）",
    "Daytime only. In the evening, use the evening card.",
  ),
  (
    "昼間専用（夜はこの出口を使わないでください）",
    "Daytime only. Please don't use this exit in the evening.",
  ),
  ("夜用", "Evening"),
])

fn translated_hours(card: PrintedCard) -> Text {
  (hours, instead) = card.hours.cut_text("代わりに")
  headings[hours] + (instead.map(sentence => translator.advice(sentence)) else "")
}

test "the Japanese cards translate to the English ones" (seed: u64) {
  town = random_town(seed)
  translated = read_cards(make(town, :japanese)).map(
    card => (
      translator.heading(card.heading),
      translated_hours(card),
      translator.translate(card.directions),
    )
  )
  expect translated
    == read_cards(make(town, :english)).map(card => (card.heading, card.hours, card.directions))
}

// Returns the entries under a card's map.
fn legend_of(card: PrintedCard) -> List<Text> {
  (_, some(rest)) = card.html.cut_text("<ul>") else panic("it has no legend")
  rest.cut_text("</ul>").0
    .split_text("<li>")
    .list()[1..]
    .map(item => copy item.trim_suffix("</li>\n"))
}

test "the legend has the school, and each shop that the directions name" {
  town = town_of(["   S", "  f:::", "    b:", "1::::::"])
  expect legend_of(cards_to_school(make(town, :english))[0])
    == ["★ School", "🍞 bakery", "🌷 florist", "Gray streets are dark at night"]
  expect legend_of(cards_to_school(make(town, :japanese))[0])
    == ["★ 教室", "🍞 パン屋", "🌷 花屋", "灰色の道は夜間暗い道です"]
}

test "the legend explains an underpass on the map, even if it isn't on the way" {
  (language, entry) = each((Language.english, "∩ underpass"), (Language.japanese, "∩ 地下道"))
  (row, is_shown) = each(("=U======", true), ("====U===", true), ("======U=", false))
  [card] = cards_to_school(make(town_of(["1 S", row]), language)) else panic("there's one card")
  expect legend_of(card).has(entry) == is_shown
}

test "the legend explains the underpass's mark just when the map shows one" (seed: u64) {
  for card in read_cards(make(random_town(seed), :english)) {
    expect legend_of(card).has("∩ underpass") == card.html.contains(">∩</text>")
  }
}

// Returns whether a card may be used for what the screen shows. A way home has just one card.
fn is_for_now(card: PrintedCard, app: App, language: Language) -> Bool {
  if app.shows_way_home { return true }
  usable: List<Hours> = if app.time is :day {
    [:any_time, :day, :day_alone]
  } else {
    [:any_time, :evening]
  }

  (own_hours, _) = card.hours.cut_text(if language is :english { " Use " } else { "代わりに" })
  usable.any(hours => own_hours == language.hours_line(hours, none))
}

// Goes round the exits, at the app's own time and in its own direction.
fn expect_screen_matches_cards(take app: App, language: Language) {
  cards = read_cards(make(app.town, language))
  for (_, exit) in app.town.exits() {
    trip = Trip { exit, is_home: app.shows_way_home }
    usable = cards.filter(
      card => card.heading == language.heading(trip) and is_for_now(card, app, language)
    )
    expect usable.size == Int(not app.steps().is_empty())
    if usable is [card] {
      is_gray = trip.is_home or card.html.contains(language.caption(:dark_streets))
      expect card.directions == directions.write(app.walked, trip, app.steps(), language)
      expect card.html.contains(pocket_svg.draw(app.walked, trip, app.steps(), is_gray).svg.text())
    }

    app.show_next_exit()
  }
}

test "the screen shows the map and directions of the one card that's for its time" (
  seed: u64,
  time: Time,
  language: Language,
) {
  var app = App.new(random_town(seed))
  if time is :evening { app.switch_time() }
  expect_screen_matches_cards(app, language)
}

test "the screen shows the map and directions of each home card" (seed: u64, language: Language) {
  var app = App.new(random_town(seed))
  app.switch_direction()
  expect_screen_matches_cards(app, language)
}

test "an exit's home card follows its other cards, and is for day and evening" {
  town = town_of([":::::S", ":   .", ":   .", ":::::", "    1"])
  handout = make(town, :english)
  cards = read_cards(handout)
  expect handout.summary() == "3 cards."
  expect cards.map(card => (card.heading, card.hours)) == [
    ("Exit 1", "Daytime only. In the evening, use the evening card."),
    ("Exit 1", "Evening"),
    ("Home by Exit 1", "Day and evening"),
  ]
  expect cards[2].directions.steps == [
    "Go straight to the bend. Then turn left.",
    "Go straight to the bend. Then turn left.",
    "Walk on until Exit 1 is on your right.",
  ]

  home = read_cards(make(town, :japanese))[2]
  expect home.heading == "帰り道（1番出口へ）" and home.hours == "昼・夜共通"
}

const three_exits: List<Str> = ["  1 2", "S:::::", "    3"]

test "each home card leads past the other exits to its own" {
  cards = read_cards(make(town_of(three_exits), :english))
  expect cards.map(card => card.heading)
    == ["Exit 1", "Home by Exit 1", "Exit 2", "Home by Exit 2", "Exit 3", "Home by Exit 3"]
  for (i, step, line) in [
    (1, "Walk on until Exit 1 is on your left.", "0,20 40,20 40,0"),
    (3, "Walk on until Exit 2 is on your left.", "0,20 80,20 80,0"),
    (5, "Walk on until Exit 3 is on your right.", "0,20 80,20 80,40"),
  ] {
    expect cards[i].directions.steps == [step] and cards[i].html.contains("points='{line}'")
  }
}

test "a name can clash with the heading of another exit's home card" {
  (language, name) =
    each((Language.english, "Home by Exit 1"), (Language.japanese, "帰り道（1番出口へ）"))
  town = with_exit_names(three_exits, ["", name, ""])
  _ = make(town, language) catch shared {
    expect shared.heading == name
    return
  }

  panic("the handout was made")
}

test "there's no home card where only a signal leads over the main road" {
  handout = make(town_of([" S", "====*==", "    1"]), :english)
  expect read_cards(handout).map(card => card.heading) == ["Exit 1"]
  expect handout.summary() == "1 card. No evening way from Exit 1. No way home to Exit 1."
}

test "a home card's legend has the exit too, with the badge that's on its map" {
  (name, language, mark, shown) = each(
    ("", Language.english, "1", "Exit 1"),
    ("", Language.japanese, "1", "1番出口"),
    ("<A3>", Language.english, "🚉", "&lt;A3&gt;"),
  )
  rows = ["       :S", "   :   :", ":::::::::", " :b :", " :  :", "1:"]
  [_, card] = read_cards(make(with_exit_names(rows, [name]), language)) else panic("there are two")
  [school, exit, bakery, _] = legend_of(card) else panic("the last is for the gray streets")
  expect school.starts_with("★") and bakery.starts_with("🍞")

  (picture, words) = exit.cut_text("</svg> ")
  badge = picture.cut('>').1 else panic("it has no badge")
  expect words == shown and badge.contains("#1456a0") and badge.ends_with(">{mark}</text>")
  expect card.html.cut_text("<ul>").0.contains(badge)
}

test "a police box that's pointed out is on the home card's map and legend, once" {
  (language, entry) =
    each((Language.english, "🚓 &lt;A&gt; police box"), (Language.japanese, "🚓 交番「&lt;A&gt;」"))

  // In the second of these, it's a landmark as well.
  var town = town_of(each(["S:::::::1", "    k"], ["S:::::", "    k:", "     :", "     1"]))
  tools.rename(edit town, Point { x: 4, y: 1 }, "<A>")
  [_, home] = read_cards(make(town, language)) else panic("there are two")
  expect legend_of(home).filter(other => other.starts_with("🚓")) == [entry]
  expect home.html.count(">🚓</text>") == 1 and not home.html.contains("<A>")
}

test "a police box that's only pointed out on the way home leaves the card to the school alone" {
  (beside, beyond) = each(("    k", ""), ("    :", "    k"))
  expect html_to_school(make(town_of(["S:::::::1", beside, beyond]), :english))
    == html_to_school(make(town_of(["S:::::::1", beside.replace("k", " ")]), :english))
}

const third_is_nearer: List<Str> = ["1    2  3", ":....:..:", ":       :", ":::::::::", "       S"]
const both_are_as_near: List<Str> = ["1   2   3", ":...:...:", ":       :", ":::::::::", "       S"]

// Returns the heading of each card that isn't to be used in the evening, and what it says next.
fn advice_in(handout: Handout) -> List<(Text, Text)> {
  read_cards(handout).filter_map(card => {
    advice = try card.hours.strip_prefix(not_for_evening)
    (card.heading, copy advice)
  })
}

test "a card that's not for the evening names the nearest exit that is" {
  town = town_of(third_is_nearer)
  handout = make(town, :english)
  expect handout.summary() == "5 cards. No evening way from Exit 2. No way home to Exit 2."
  expect advice_in(handout) == [("Exit 2", " Use Exit 3 instead.")]
  expect read_cards(make(town, :japanese))[2].hours
    == "昼間専用（夜はこの出口を使わないでください）代わりに3番出口をご利用ください。"
}

test "the screen matches a daytime card that names a substitute" {
  expect_screen_matches_cards(App.new(town_of(third_is_nearer)), each(Language.all))
}

test "a tie between substitutes goes to the lowest number, whatever the names" {
  (names, chosen) = each((["", "", ""], "Exit 1"), (["West Exit", "", ""], "West Exit"))
  handout = make(with_exit_names(both_are_as_near, names), :english)
  expect handout.summary() == "5 cards. No evening way from Exit 2. No way home to Exit 2."
  expect advice_in(handout) == [("Exit 2", " Use {chosen} instead.")]
}

test "a nearer exit is passed over as a substitute if it isn't safe in the evening" {
  var town = town_of(third_is_nearer)
  tools.draw(edit town, Point { x: 8, y: 1 }, :darken)
  handout = make(town, :english)
  expect advice_in(handout)
    == [("Exit 2", " Use Exit 1 instead."), ("Exit 3", " Use Exit 1 instead.")]
  expect handout.summary()
    == "4 cards. No evening way from Exit 2, Exit 3. No way home to Exit 2, Exit 3."
}

// Works out a substitute from the printed cards alone.
fn nearest_with_evening_cards(town: Town, cards: [PrintedCard], at: Point) -> Exit? {
  usable =
    cards.filter(card => not card.hours.starts_with("Daytime only")).map(card => card.heading)
  others = town.exits().filter(((point, exit)) => {
    point != at and usable.has("Exit {exit.number}") and usable.has("Home by Exit {exit.number}")
  })

  others.min_by(
    ((point, exit)) => ((point.x - at.x).abs() + (point.y - at.y).abs(), exit.number)
  )?.1
}

test "cards and screen name the nearest exit that has evening cards both ways" (seed: u64) {
  var app = App.new(random_town(seed))
  if each(false, true) { app.switch_direction() } else { app.switch_time() }
  cards = read_cards(make(app.town, :english))
  for (at, exit) in app.town.exits() {
    hours = cards.first_where(card => card.heading == "Exit {exit.number}")?.hours else ""
    if hours.strip_prefix(not_for_evening) is some(advice) {
      nearest = nearest_with_evening_cards(app.town, cards, at)
      expect advice == (nearest.map(other => " Use Exit {other.number} instead.") else "")
      expect app.way?.substitute == nearest
    } else {
      expect not hours.contains("instead") and app.way?.substitute is none
    }

    app.show_next_exit()
  }
}

fn home_card_of(rows: [Str]) -> PrintedCard {
  read_cards(make(town_of(rows), :english)).first_where(card => card.is_home())
    else panic("there's no way home")
}

test "a police box that's over a main road or down a dark lane isn't pointed out, or shown" {
  (rows, last_step): (List<Str>, Str) = each(
    (["    k", "==========", " S      1"], "Walk on until Exit 1 is on your right."),
    (["    k", "====#=====", " S      1"], "Walk on until Exit 1 is on your right."),
    (["S:::::::1", "    .", "    k"], "Walk on until Exit 1 is ahead of you."),
  )
  card = home_card_of(rows)
  expect card.directions.steps.last() == last_step and not card.html.contains("🚓")
}

test "a police box on her own side is pointed out in place of an earlier one over the road" {
  expect home_card_of(["   k", "==========", " S    k 1"]).directions.steps[1]
    == "If you need help on this stretch, the police box is on your right. Walk on until Exit 1 is on your right."
}

test "she counts corners on her own pavement, and doesn't cross over and back" {
  steps: List<Text> = [
    "As soon as you're outside, turn left. Keep to the left side of the main road.",
    "Go straight to the fourth corner on your left. Then turn left.",
  ]
  expect steps_for_any_time(["        S", "1 : : : :", "====#=#===="])
    == steps + ["Walk on until the school is ahead of you."]
  expect home_card_of(["        1", "S : : : :", "====#=#===="]).directions.steps
    == steps + ["Walk on until Exit 1 is ahead of you."]
}

test "she keeps to her own pavement, however many corners it has to count" {
  rows = [" ".repeat(80) + "S", "1" + " :".repeat(40), "==#" + "=".repeat(75) + "#===="]
  expect steps_for_any_time(rows.map(row => row[..]))[1]
    == "Go straight to the 40th corner on your left. Then turn left."
}

test "no daytime card takes her over a main road and back where nothing is marked" {
  expect steps_for_any_time([
    "                          S",
    "1 : : : : : : : : : : : : :",
    "========================#====",
  ])
    == [
      "As soon as you're outside, turn left. Keep to the left side of the main road.",
      "Go straight to the 13th corner on your left. Then turn left.",
      "Walk on until the school is ahead of you.",
    ]
}

fn crossings_on(card: PrintedCard) -> Int {
  card.directions.steps.count(step => step.lower_ascii().contains("cross the main road"))
}

test "she crosses over and back in the evening if another main road cuts her pavement" {
  cards = read_cards(make(town_of(["     =", "1    =    S", "==#=====#==="]), :english))
  usable = cards.filter(card => not card.hours.starts_with("Daytime only"))
  expect usable.map(card => (card.heading, crossings_on(card)))
    == [("Exit 1", 2), ("Home by Exit 1", 2)]
}

// Returns the hours of each card, and how many times it crosses a main road.
fn hours_and_crossings(rows: [Str]) -> List<(Text, Int)> {
  read_cards(make(town_of(rows), :english)).map(card => (card.hours, crossings_on(card)))
}

const only_by_day = "Daytime only. In the evening, use the evening card."

test "she isn't taken over a main road and back by way of the far side's lanes" {
  expect hours_and_crossings([
    "                                        S",
    "1 : : : : : : : : : : : : : : : : : : : :",
    "==#===================================#====",
    "  :                                   :",
    "  :::::::::::::::::::::::::::::::::::::",
  ]) == [("Day and evening", 0), ("Day and evening", 0)]
}

test "her pavement goes round a side road that comes back, if that's lit or it's day" {
  (far_end, expected): (Str, List<(Text, Int)>) = each(
    ("    =====", [("Day and evening", 0), ("Day and evening", 0)]),
    ("    ==-==", [(only_by_day, 0), ("Evening", 2), ("Day and evening", 2)]),
  )
  sides = List.filled(30, "    =   =")
  expect hours_and_crossings([far_end] + sides + [" 1  =   =  S", "==#=======#=="]) == expected
}

test "an exit keeps its evening cards if crossing over and back is the only way to turn round" {
  expect hours_and_crossings([" 1       =", "===::::::#", " S       =", "         #"])
    == [(only_by_day, 1), ("Evening", 2), ("Day and evening", 2)]
}

test "an evening card laps a block to turn round, where the daytime card just crosses" {
  [day, evening] = cards_to_school(make(town_of([" 1   :::", "===::: :", " S   :::"]), :english))
    else panic("there are two")
  expect day.hours == only_by_day and evening.hours == "Evening"
  expect day.directions.steps
    == ["Walk on until the school is ahead of you. Cross the main road with care to reach it."]
  expect evening.directions.steps == [
    "As soon as you're outside, turn left. Keep to the left side of the main road.",
    "Go straight to the end of the street. Then turn left.",
    "Go straight to the bend. Then turn right.",
    "Go straight to the bend. Then turn right.",
    "Go straight to the bend. Then turn right.",
    "Go straight to the bend. Then turn right.",
    "Go straight to the next corner on your left. Then turn left. Keep to the left side of the main road.",
    "Walk on until the school is on your left.",
  ]
}
