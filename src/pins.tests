// These tests read the symbols back from the finished map.
import ./drawings { beside, middle_of }
import ./drawn_cards { draw_cards, draw_only_card }
import ./legs { Time }
import ./pictures { town_of, transposed }
import ./random_towns { random_high_street, random_town, town_with_far_exit }
import ./symbol_checks {
  expect_labels_in_place, expect_nothing_hidden, expect_shops_in_the_clear, expect_stripes_to_show,
  expect_symbols_near_their_places,
}
import ./tools

// Whole maps

test "nothing that a parent looks for is hidden" (seed: u64, distance: u8, time: Time) {
  for card in draw_cards(town_with_far_exit(seed, distance), time, is_home: each(false, true)) {
    expect_nothing_hidden(card)
    expect_symbols_near_their_places(card)
  }
}

test "nothing is hidden along a high street" (seed: u64, time: Time) {
  for card in draw_cards(random_high_street(seed), time, is_home: each(false, true))
      .first_items(2) {
    expect_nothing_hidden(card)
    expect_symbols_near_their_places(card)
  }
}

test "nothing is hidden with signals and turns at both ends of a route of any length" {
  length = each(3, 20, 35, 50, 70, 90)
  (street, gap) = (":".repeat(length), " ".repeat(length))
  rows = each(
    ["1", "!!{street}!!", "{gap}   !:S"],
    ["S", "!!{street}!!", "{gap}   !:1"],
    [":1", ":", "::{street}S"],
    ["1!", " #", " #"] + List.filled(length, copy " =") + [" %S"],
    ["1!", " U", " V", " #", " U"] + List.filled(length, copy " =") + [" U", " VS"],
  )
  town = town_of(rows.map(row => row[..]))
  card = draw_only_card(town, :day, is_home: each(false, true))
  expect_nothing_hidden(card)
  expect_symbols_near_their_places(card)
}

test "the exit, the school and each step's number are drawn in their places" (
  seed: u64,
  time: Time,
) {
  for card in draw_cards(random_town(seed), time, is_home: each(false, true)) {
    expect_labels_in_place(card)
  }
}

// Shops and police boxes

test "each shop that the directions name is drawn in its place, and no other is" (
  seed: u64,
  time: Time,
) {
  for card in draw_cards(random_town(seed), time, is_home: each(false, true)) {
    for kind in Kind.all {
      var named = Set<Point>()
      for i, line in card.lines {
        pointed_out = line.count("on this stretch, the {kind.english}")
        if pointed_out > 0 {
          named.add(card.steps[i].police_box?.at else panic("it has no police box to point out"))
        }

        if line.count("the {kind.english}") > pointed_out {
          named.add(card.steps[i].landmark?.at else panic("it names a shop that it doesn't have"))
        }
      }

      drawn = card.squares_of(shape => shape.text == kind.icon)
      expect drawn == named
      for point in drawn {
        expect card.town.at(point) is :shop(shop) and shop.kind == kind
        expect card.map.has_in_view(middle_of(point))
      }
    }
  }
}

test "on a long route, no enlarged symbol hides a shop, and no shop hides a turn or the school" {
  length = each(20, 50, 90)
  (street, gap) = (":".repeat(length), " ".repeat(length))
  town = town_of(["  {street}::", " b:{gap[1..]}f:", "1::{gap}:", "  {gap}c:", "   {gap}:S"])
  card = draw_only_card(town, :day, is_home: each(false, true))
  expect card.steps.filter_map(step => step.landmark?.shop.kind)
    == if card.is_home {
      [:florist, :bakery, :bakery, :bakery]
    } else {
      [:bakery, :bakery, :florist, :convenience_store]
    }

  expect_shops_in_the_clear(card)
}

test "shops are in the clear in a crowded town that's far from the exit" (seed: u64, distance: u8) {
  for card in draw_cards(town_with_far_exit(seed, distance), :day, is_home: each(false, true)) {
    expect_shops_in_the_clear(card)
  }
}

test "a shop may move onto an underpass that isn't on the way" {
  // The bank is enlarged too far to stay inside the bend.
  town = town_of([" :::~" + ":".repeat(52) + "1", " :a", " : ~", "S:"])
  card = draw_only_card(town, :evening, is_home: each(false, true))
  expect card.squares_of(shape => shape.text == "🏦") == Set.of([Point { x: 3, y: 2 }])
  expect_nothing_hidden(card)
}

test "a police box that's pointed out is shown whole, beside a route of any length" {
  street = ":".repeat(each(7, 30, 60, 98))
  (beside, beyond) = each(("k", ""), (":", "k"))
  gap = " ".repeat(each(1, 4))
  town = town_of(["S{street}1", gap + beside, gap + beyond])
  card = draw_only_card(town, :evening, is_home: each(false, true))
  expect card.lines[0].starts_with("If you need help") == card.is_home
  expect_shops_in_the_clear(card)
  expect_nothing_hidden(card)
  expect_symbols_near_their_places(card)
}

// Steps' numbers

test "a signal doesn't hide a step's number" {
  town = town_of(["1:::", "   !:S"])
  card = draw_only_card(town, :day, is_home: each(false, true))
  expect card.steps[1].leg.length == 1 and not card.is_label_painted_over("2")
}

test "on a long route, the school doesn't hide a step's number" {
  town = town_of(["9" + ":".repeat(60) + "S"])
  card = draw_only_card(town, :day, is_home: each(false, true))
  expect not card.is_label_painted_over("1")
}

test "a number that's crowded off its leg doesn't take the next one's place" {
  town = town_of([
    "  S:",
    " :::",
    "::",
    "*",
    "1",
  ])
  card = draw_only_card(town, :day, is_home: each(false, true))
  expect_labels_in_place(card)

  // The signal leaves no room on the first leg to the school, and the second is one square long.
  [second] = card.map.shapes.filter(shape => shape.text == "2") else panic("there's one")
  expect card.place_of(second) == second.group_middle()
}

test "a number passes over a square where a crossing's stripes stand to one side" {
  town = town_of([
    "   :::",
    "  :: :",
    "  :  =",
    " S:  ==",
    "     :",
    "    b%",
    "1:::::",
  ])
  card = draw_only_card(town, :evening, is_home: each(false, true))
  expect_labels_in_place(card)
}

test "a number passes over a square if an earlier one is on the next square's pavement" {
  town = town_of([
    "  :#",
    "  =",
    "#===:",
    "   =S",
    "  1=",
  ])
  card = draw_only_card(town, :evening, is_home: each(false, true))
  expect_labels_in_place(card)
}

// Streets that are counted

test "a long map shows both of the side lanes that its card counts" {
  gap = " ".repeat(36)
  lane = " ".repeat(77) + ":"
  town = town_of([
    lane.replace(":", "1"),
    lane,
    lane,
    "    {gap}k{gap}:",
    "    {gap}:{gap}:",
    "S" + ":".repeat(78),
  ])
  card = draw_only_card(town, :evening, is_home: true)
  expect card.lines[0].contains("Go straight to the second corner on your left.")
  expect card.map.shapes.any(shape => shape.text == "🚓")
  for x in [40, 77] {
    for units in 7..25 {
      spot = middle_of(Point { x, y: 5 }).moved((0, -1), units)
      expect not card.map.shapes[1..].any(shape => shape.is_disc_or_box_over(spot))
    }
  }
}

test "no corner of a long count is hidden, whatever stands at it and whichever way she walks" {
  (count, stamp) = (each(3, 12, 24, 46), each(":", "!", "=", "V"))
  street = if stamp is "=" | "V" { "=" } else { ":" }
  rows: List<Text> = [
    "  k" + " ".repeat(2 * count - 3) + "S",
    "1 :b" + ": ".repeat(count - 1),
    street + "{street}{stamp}".repeat(count - 1) + street.repeat(3),
  ]
  town = town_of((if each(false, true) { transposed(rows) } else { rows }).map(row => row[..]))
  card = draw_only_card(town, :day, is_home: each(false, true))
  expect card.is_home or card.counted_corners().size == count
  expect_nothing_hidden(card)
}

test "the start of a main road that's counted isn't hidden" {
  town = town_of(["1==::==::=" + ":".repeat(each(2, 40, 85)) + "S"])
  card = draw_only_card(town, :day, is_home: each(false, true))
  expect card.is_home or card.lines[0].contains("second place where the lane becomes")
  expect_nothing_hidden(card)
}

// Crossings and underpasses

test "a long map shows the stripes of the crossing that she takes, with a signal or without" {
  (west, crossing, east) = each((38, "%", 4), (94, "#", 2))
  road = " ".repeat(west + 1) + "="
  lane = "1" + ":".repeat(west) + crossing + ":".repeat(east) + "S"
  town = town_of([road, road, lane, road, road])
  card = draw_only_card(town, :evening, is_home: each(false, true))
  expect card.lines[0].contains("cross the main road at the marked crossing")
  expect card.map.all(:red_light).size == Int(crossing == "%")
  expect_stripes_to_show(card, Point { x: west + 1, y: 2 })
  expect_nothing_hidden(card)
}

test "a map of any length shows the stripes of each crossing that she counts, on a road or a lane" {
  (passed, has_signals) = (each("=#=", "###", "=#U", "==:+:=="), each(false, true))
  rest = "=".repeat(each(0, 12, 30, 80))
  road = "==={passed}{rest}==#="

  // The side road makes her wait for the last crossing.
  gap = " ".repeat(road.size - 4)
  rows: List<Text> = [" 1", road, "{gap}= :", "{gap}  S"]
  var town = town_of((if each(false, true) { transposed(rows) } else { rows }).map(row => row[..]))
  for square in town.squares.keys() {
    if has_signals and town.street_at(square)?.has_crossing == true {
      tools.stamp(edit town, square, :signal)
    }
  }

  card = draw_only_card(town, :evening, is_home: each(false, true))
  expect card.is_home or card.crossings_told().size >= 2
  expect_nothing_hidden(card)
}

test "stripes that stand to one side keep off the underpass next door" {
  town = town_of(["  =", "  U", "1:%:S", "  U", "  ="])
  card = draw_only_card(town, :evening, is_home: each(false, true))
  expect_nothing_hidden(card)
  for mark in card.map.shapes.filter(shape => shape.text == "∩") {
    expect card.symbols_intruding_on(mark.middle()).is_empty()
  }
}

test "a signal doesn't hide an underpass in its square, on the way or off it" {
  town = town_of(["1 S", each("=V===", "===V=")])
  card = draw_only_card(town, :day, is_home: each(false, true))
  [lights] = card.map.all(:signal_box) else panic("there's one")
  [mark] = card.map.shapes.filter(shape => shape.text == "∩") else panic("there's one")
  expect not lights.is_disc_or_box_over(mark.middle()) and not card.is_label_painted_over("∩")
  expect_nothing_hidden(card)
}

// The north arrow

test "the north arrow points up the page, and stands over its N" (seed: u64) {
  for card in draw_cards(random_town(seed), :day, is_home: each(false, true)) {
    [arrow] = card.map.all(:north_arrow).filter_map(shape => shape.arrow())
      else panic("there's one north arrow")
    [letter] = card.map.shapes.filter(shape => shape.text == "N") else panic("there's one N")
    expect arrow.way == (0, -1) and letter.middle().way_to(arrow.tip) == (0, -1)
    expect card.map.has_in_view(arrow.tip) and card.map.has_in_view(letter.middle())
  }
}

test "the north arrow keeps off a signal that isn't on the way" {
  town = town_of(["!" + ":".repeat(57) + "1", " S"])
  card = draw_only_card(town, :day, is_home: each(false, true))
  expect_nothing_hidden(card)
}
