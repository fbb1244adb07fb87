import ./drawings { beside, compass, middle_of }
import ./drawn_cards { DrawnCard, draw_cards, draw_only_card }
import ./first_exit
import ./legs { Time }
import ./pictures { town_of, transposed }
import ./random_towns { random_high_street, random_town, town_with_far_exit }
import ./shops { Kind }
import ./symbol_checks {
  expect_labels_in_place, expect_nothing_hidden, expect_shops_in_the_clear, expect_stripes_to_show,
  expect_symbols_near_their_places,
}
import ./tools

const lane_white = "#fff"
const road_yellow = "#ffe9a8"
const dark_gray = "#8d929b"
const station_blue = "#9db8d6"

fn map_of(rows: [Str], time: Time = :day) -> Text {
  town = town_of(rows)
  steps = first_exit.route_to_school(town, time)
  draw(town, Trip { exit: first_exit.of(town) }, steps, time is :evening).svg.text()
}

test "the map is cropped, and has the route's line and a number for each step" {
  svg = map_of(["      S", "    b :", "1:::::::::::::::::::"])
  expect svg.contains("viewBox='-50 -30 220 120'") and svg.contains("width='66.0mm'")
  expect svg.contains("points='0,40 120,40 120,20 120,0'")
  expect svg.contains(">2</text>") and not svg.contains(">3</text>")
  expect not svg.contains("L380 40")
}

test "it shows the shops that the directions name, and no others" {
  svg = map_of(["  f   S", "     b:", "1:::::::"])
  expect svg.contains("🍞") and not svg.contains("🌷")
}

test "a long route still fits the card" {
  expect map_of(["1" + ":".repeat(90) + "S"]).contains("width='80.0mm'")
}

test "dark streets are gray only in the evening" {
  rows = ["1:::S", "  .  "]
  dark_lane = "M35 20L45 20M40 20L40 10' fill='none' stroke='{dark_color}'"
  expect map_of(rows, :evening).contains(dark_lane) and not map_of(rows, :day).contains(dark_color)
}

test "another exit doesn't leave a hole in the station" {
  expect map_of(["1::S", " 2"]).contains("M10 20L30 20' fill='none' stroke='{station_blue}'")
}

test "each long leg has an arrowhead on the line, pointing on toward the goal" (
  seed: u64,
  time: Time,
) {
  for card in draw_cards(random_town(seed), time, is_home: each(false, true)) {
    arrows = card.map.all(:arrowhead).filter_map(shape => shape.arrow())
    expect arrows.size == card.steps.count(step => step.leg.length >= 3)
    expect arrows.all(arrow => card.ways_through(arrow.tip).has(arrow.way))
  }
}

test "the north arrow points up the page, and stands over its N" (seed: u64) {
  for card in draw_cards(random_town(seed), :day, is_home: each(false, true)) {
    [arrow] = card.map.all(:north_arrow).filter_map(shape => shape.arrow())
      else panic("there's one north arrow")
    [letter] = card.map.shapes.filter(shape => shape.text == "N") else panic("there's one N")
    expect arrow.way == (0, -1) and letter.middle().way_to(arrow.tip) == (0, -1)
    expect card.map.has_in_view(arrow.tip) and card.map.has_in_view(letter.middle())
  }
}

test "each shop that the directions name is drawn in its place, and no other is" (
  seed: u64,
  time: Time,
) {
  for card in draw_cards(random_town(seed), time, is_home: each(false, true)) {
    for kind in Kind.all {
      var named = Set<Point>()
      for i, line in card.lines {
        pointed_out = line.count("on this stretch, the {kind.english}")
        if pointed_out > 0 {
          named.add(card.steps[i].police_box?.at else panic("it has no police box to point out"))
        }

        if line.count("the {kind.english}") > pointed_out {
          named.add(card.steps[i].landmark?.at else panic("it names a shop that it doesn't have"))
        }
      }

      drawn = card.squares_of(shape => shape.text == kind.icon)
      expect drawn == named
      for point in drawn {
        expect card.town.at(point) is :shop(shop) and shop.kind == kind
        expect card.map.has_in_view(middle_of(point))
      }
    }
  }
}

test "stripes are drawn at just the crossings, and lights at just the signals" (
  seed: u64,
  time: Time,
) {
  for card in draw_cards(random_town(seed), time, is_home: each(false, true)) {
    stripes = card.map.all(:stripes).flat_map(shape => card.stripes_in_place(shape))
    expect Set.of(stripes.flat_map(ends => ends.map(end => end.square())))
      == card.streets_in_view(street => street.has_crossing)
    expect card.squares_of(shape => shape.role is :red_light)
      == card.streets_in_view(street => street.has_signal)

    // They run along a main road, so that whoever crosses it steps from one to the next.
    for ends in stripes {
      (at, (east, south)) = (ends[0].square(), ends[0].way_to(ends[1]))
      if Heading.all.any(heading => card.town.at(at.step(heading)).is_main_road()) {
        expect not card.town.at(at).is_main_road()
          or card.town.at(Point { x: at.x + east, y: at.y + south }).is_main_road()
      }
    }
  }
}

test "the exit, the school and each step's number are drawn in their places" (
  seed: u64,
  time: Time,
) {
  for card in draw_cards(random_town(seed), time, is_home: each(false, true)) {
    expect_labels_in_place(card)
  }
}

test "a number that's crowded off its leg doesn't take the next one's place" {
  town = town_of([
    "  S:",
    " :::",
    "::",
    "*",
    "1",
  ])
  card = draw_only_card(town, :day, is_home: each(false, true))
  expect_labels_in_place(card)

  // The signal leaves no room on the first leg to the school, and the second is one square long.
  [second] = card.map.shapes.filter(shape => shape.text == "2") else panic("there's one")
  expect card.place_of(second) == second.group_middle()
}

// Returns the color that a square should have in its middle, or none for the background.
fn color_for(square: Square, time: Time) -> Text? {
  match square {
    :street(street) if time is :evening and not street.is_lit => dark_gray
    :street(street) => if street.is_main { road_yellow } else { lane_white }
    :station | :exit(_) => station_blue
    :block | :shop(_) | :school(_) => none
  }
}

fn expect_right_colors(card: DrawnCard, time: Time) {
  strokes = card.map.all(:paint).flat_map(shape => shape.lines()
    .map(ends => { (ends, shape.number("stroke-width"), shape.get("stroke")) }))
  (first, last) = (card.map.first.square(), card.map.last.square())
  for y in first.y..=last.y {
    for x in first.x..=last.x {
      point = Point { x, y }
      if not card.map.has_in_view(middle_of(point)) { continue }
      square = card.town.at(point)

      // A lane is narrower than its square, and reaches the edge only where it meets a street.
      for way in [(0, 0)] + compass {
        spot = middle_of(point).moved(way, 8)
        is_gap = square is :street(street)
          and not street.is_main
          and not card.town.is_street(beside(point, way))
        color =
          strokes.last_where(((ends, width, _)) => spot.is_on_line(ends[0], ends[1], width))?.2
        expect color == if is_gap { none } else { color_for(square, time) }
      }
    }
  }
}

test "each street has its own color, and is joined to just the streets beside it" (
  seed: u64,
  time: Time,
) {
  for card in draw_cards(random_town(seed), time, is_home: each(false, true)).first_items(1) {
    expect_right_colors(card, time)
  }
}

test "so do a dark main road and the station, which random towns seldom or never have" {
  var town = town_of(["", " 1::=-", "   S"])
  town.put(Point { x: 0, y: 1 }, :station)
  time = each(Time.all)
  expect_right_colors(draw_only_card(town, time, is_home: each(false, true)), time)
}

test "the line keeps to the pavement that the directions name" (seed: u64, time: Time) {
  for card in draw_cards(random_town(seed), time, is_home: each(false, true)) {
    for i, line in card.lines {
      (_, some(side)) = line.cut_text(" Keep to the ") else continue
      leg = card.steps[i + 1].leg
      (start, next) = (middle_of(leg.start.at), middle_of(leg.start.point(1, 0)))
      (east, south) = start.way_to(next)
      hand = if side.starts_with("left") { (south, -east) } else { (-south, east) }
      for n in 0..leg.length {
        edge = start.moved((east, south), 20 * n + 10)
        expect card.ways_through(edge.moved(hand, 8)).has((east, south))
      }
    }
  }
}

fn expect_line_crosses_as_told(card: DrawnCard) {
  var told = Set<Point>()
  for i, line in card.lines {
    if line.lower_ascii().contains("cross the main road") {
      told.add(card.steps[i].leg.last_square())
    }
  }

  // The middle of a square is left out, since a line that only touches it hasn't crossed.
  roads = card.streets_in_view(street => street.is_main)
  for point in roads {
    meets_an_arm = compass.any(way => {
      roads.has(beside(point, way))
        and not card.ways_through(middle_of(point).moved(way, 8)).is_empty()
    })

    // A main road runs straight on through its last square, so that's crossed on either half.
    meets_far_half = compass.filter(way => roads.has(beside(point, way))) is [arm]
      and not card.ways_through(middle_of(point).moved(arm, -8)).is_empty()
    meets_middle = not card.ways_through(middle_of(point)).is_empty()
    expect if told.has(point) {
      meets_an_arm or meets_middle or meets_far_half
    } else {
      not meets_an_arm
    }
  }
}

test "the line goes over a main road just where the directions say to cross" (
  seed: u64,
  time: Time,
) {
  for card in draw_cards(random_town(seed), time, is_home: each(false, true)) {
    expect_line_crosses_as_told(card)
  }
}

test "the line keeps out of a main road whose end she only turns off at" {
  // She turns at the top of the western road, toward the far pavement of the eastern one.
  town = town_of([
    ":::",
    ": ::",
    ":: =:==",
    " 1 =  :",
    "      :S",
    "      ::",
  ])
  card = draw_only_card(town, :evening, is_home: each(false, true))
  expect_line_crosses_as_told(card)
}

test "it does at every kind of corner, to or from either pavement of a main road" {
  (start, end) = each(("1", "S"), ("S", "1"))
  (behind, corner, beyond, gap) =
    (each(" ", "="), each(":", "=", "#"), each(" ", "="), each(":", "="))
  (north, south) = each((end, " "), (" ", end))
  var rows = [" {start}", " :   {north}", "{behind}{corner}{gap}===", " {beyond}   {south}"]
  if each(false, true) { rows.reverse() }
  town = town_of(rows.map(row => row[..]))
  card = draw_only_card(town, :day, is_home: each(false, true))
  expect_line_crosses_as_told(card)
}

test "the line may cross a main road's last square on the half where the road ends" {
  town = town_of([
    ":::",
    "1 :",
    "  =   S",
    " :#:==:",
  ])
  card = draw_only_card(town, :day, is_home: each(false, true))
  expect not card.is_home or card.lines[1].contains("cross the main road there")
  expect_line_crosses_as_told(card)
}

test "on a long route, the enlarged symbols don't hide a shop, a corner or the school" {
  length = each(20, 50, 90)
  (street, gap) = (":".repeat(length), " ".repeat(length))
  town = town_of(["  {street}::", " b:{gap[1..]}f:", "1::{gap}:", "  {gap}c:", "   {gap}:S"])
  card = draw_only_card(town, :day, is_home: each(false, true))
  expect card.steps.filter_map(step => step.landmark?.shop.kind)
    == if card.is_home {
      [:florist, :bakery, :bakery, :bakery]
    } else {
      [:bakery, :bakery, :florist, :convenience_store]
    }

  expect_shops_in_the_clear(card)
}

test "nor do they in a crowded town that's far from the exit" (seed: u64, distance: u8) {
  for card in draw_cards(town_with_far_exit(seed, distance), :day, is_home: each(false, true)) {
    expect_shops_in_the_clear(card)
  }
}

test "a signal doesn't hide a step's number" {
  town = town_of(["1:::", "   !:S"])
  card = draw_only_card(town, :day, is_home: each(false, true))
  expect card.steps[1].leg.length == 1 and not card.is_label_painted_over("2")
}

test "nor does the school, on a long route" {
  town = town_of(["9" + ":".repeat(60) + "S"])
  card = draw_only_card(town, :day, is_home: each(false, true))
  expect not card.is_label_painted_over("1")
}

test "an underpass has its own symbol, and no stripes" {
  town = town_of(["    :1", "    :", "====U====", "    :", "    :S"])
  card = draw_only_card(town, :day, is_home: each(false, true))
  expect card.squares_of(shape => shape.text == "∩") == Set.of([Point { x: 4, y: 2 }])
  expect card.map.all(:stripes).is_empty()
}

test "a signal doesn't hide an underpass in its square, on the way or off it" {
  town = town_of(["1 S", each("=V===", "===V=")])
  card = draw_only_card(town, :day, is_home: each(false, true))
  [lights] = card.map.all(:signal_box) else panic("there's one")
  [mark] = card.map.shapes.filter(shape => shape.text == "∩") else panic("there's one")
  expect not lights.is_disc_or_box_over(mark.middle()) and not card.is_label_painted_over("∩")
  expect_nothing_hidden(card)
}

test "nothing that a parent looks for is hidden" (seed: u64, distance: u8, time: Time) {
  for card in draw_cards(town_with_far_exit(seed, distance), time, is_home: each(false, true)) {
    expect_nothing_hidden(card)
    expect_symbols_near_their_places(card)
  }
}

test "the north arrow keeps off a signal that isn't on the way" {
  town = town_of(["!" + ":".repeat(57) + "1", " S"])
  card = draw_only_card(town, :day, is_home: each(false, true))
  expect_nothing_hidden(card)
}

test "a shop may move onto an underpass that isn't on the way" {
  // The bank is enlarged too far to stay inside the bend.
  town = town_of([" :::~" + ":".repeat(52) + "1", " :a", " : ~", "S:"])
  card = draw_only_card(town, :evening, is_home: each(false, true))
  expect card.squares_of(shape => shape.text == "🏦") == Set.of([Point { x: 3, y: 2 }])
  expect_nothing_hidden(card)
}

test "nothing is hidden with signals and turns at both ends of a route of any length" {
  length = each(3, 20, 35, 50, 70, 90)
  (street, gap) = (":".repeat(length), " ".repeat(length))
  rows = each(
    ["1", "!!{street}!!", "{gap}   !:S"],
    ["S", "!!{street}!!", "{gap}   !:1"],
    [":1", ":", "::{street}S"],
    ["1!", " #", " #"] + List.filled(length, copy " =") + [" %S"],
    ["1!", " U", " V", " #", " U"] + List.filled(length, copy " =") + [" U", " VS"],
  )
  town = town_of(rows.map(row => row[..]))
  card = draw_only_card(town, :day, is_home: each(false, true))
  expect_nothing_hidden(card)
  expect_symbols_near_their_places(card)
}

test "a police box that's pointed out is shown whole, beside a route of any length" {
  street = ":".repeat(each(7, 30, 60, 98))
  (beside, beyond) = each(("k", ""), (":", "k"))
  gap = " ".repeat(each(1, 4))
  town = town_of(["S{street}1", gap + beside, gap + beyond])
  card = draw_only_card(town, :evening, is_home: each(false, true))
  expect card.lines[0].starts_with("If you need help") == card.is_home
  expect_shops_in_the_clear(card)
  expect_nothing_hidden(card)
  expect_symbols_near_their_places(card)
}

test "a long map shows both of the side lanes that its card counts" {
  gap = " ".repeat(36)
  lane = " ".repeat(77) + ":"
  town = town_of([
    lane.replace(":", "1"),
    lane,
    lane,
    "    {gap}k{gap}:",
    "    {gap}:{gap}:",
    "S" + ":".repeat(78),
  ])
  card = draw_only_card(town, :evening, is_home: true)
  expect card.lines[0].contains("Go straight to the second corner on your left.")
  expect card.map.shapes.any(shape => shape.text == "🚓")
  for x in [40, 77] {
    for units in 7..25 {
      spot = middle_of(Point { x, y: 5 }).moved((0, -1), units)
      expect not card.map.shapes[1..].any(shape => shape.is_disc_or_box_over(spot))
    }
  }
}

test "nothing is hidden along a high street" (seed: u64, time: Time) {
  for card in draw_cards(random_high_street(seed), time, is_home: each(false, true))
      .first_items(2) {
    expect_nothing_hidden(card)
    expect_symbols_near_their_places(card)
  }
}

test "nor is any corner of a long count, whatever stands at it and whichever way she walks" {
  (count, stamp) = (each(3, 12, 24, 46), each(":", "!", "=", "V"))
  street = if stamp is "=" | "V" { "=" } else { ":" }
  rows: List<Text> = [
    "  k" + " ".repeat(2 * count - 3) + "S",
    "1 :b" + ": ".repeat(count - 1),
    street + "{street}{stamp}".repeat(count - 1) + street.repeat(3),
  ]
  town = town_of((if each(false, true) { transposed(rows) } else { rows }).map(row => row[..]))
  card = draw_only_card(town, :day, is_home: each(false, true))
  expect card.is_home or card.counted_corners().size == count
  expect_nothing_hidden(card)
}

test "nor is the start of a main road that's counted" {
  town = town_of(["1==::==::=" + ":".repeat(each(2, 40, 85)) + "S"])
  card = draw_only_card(town, :day, is_home: each(false, true))
  expect card.is_home or card.lines[0].contains("second place where the lane becomes")
  expect_nothing_hidden(card)
}

test "a long map shows the stripes of the crossing that she takes, with a signal or without" {
  (west, crossing, east) = each((38, "%", 4), (94, "#", 2))
  road = " ".repeat(west + 1) + "="
  lane = "1" + ":".repeat(west) + crossing + ":".repeat(east) + "S"
  town = town_of([road, road, lane, road, road])
  card = draw_only_card(town, :evening, is_home: each(false, true))
  expect card.lines[0].contains("cross the main road at the marked crossing")
  expect card.map.all(:red_light).size == Int(crossing == "%")
  expect_stripes_to_show(card, Point { x: west + 1, y: 2 })
  expect_nothing_hidden(card)
}

test "so does a map of any length, for each crossing that she counts on a road or a lane" {
  (passed, has_signals) = (each("=#=", "###", "=#U", "==:+:=="), each(false, true))
  rest = "=".repeat(each(0, 12, 30, 80))
  road = "==={passed}{rest}==#="

  // The side road makes her wait for the last crossing.
  gap = " ".repeat(road.size - 4)
  rows: List<Text> = [" 1", road, "{gap}= :", "{gap}  S"]
  var town = town_of((if each(false, true) { transposed(rows) } else { rows }).map(row => row[..]))
  for square in town.squares.keys() {
    if has_signals and town.street_at(square)?.has_crossing == true {
      tools.stamp(edit town, square, :signal)
    }
  }

  card = draw_only_card(town, :evening, is_home: each(false, true))
  expect card.is_home or card.crossings_told().size >= 2
  expect_nothing_hidden(card)
}

test "stripes that stand to one side keep off the underpass next door" {
  town = town_of(["  =", "  U", "1:%:S", "  U", "  ="])
  card = draw_only_card(town, :evening, is_home: each(false, true))
  expect_nothing_hidden(card)
  for mark in card.map.shapes.filter(shape => shape.text == "∩") {
    expect card.symbols_intruding_on(mark.middle()).is_empty()
  }
}

test "a number passes over a square where a crossing's stripes stand to one side" {
  town = town_of([
    "   :::",
    "  :: :",
    "  :  =",
    " S:  ==",
    "     :",
    "    b%",
    "1:::::",
  ])
  card = draw_only_card(town, :evening, is_home: each(false, true))
  expect_labels_in_place(card)
}

test "a number passes over a square if an earlier one is on the next square's pavement" {
  town = town_of([
    "  :#",
    "  =",
    "#===:",
    "   =S",
    "  1=",
  ])
  card = draw_only_card(town, :evening, is_home: each(false, true))
  expect_labels_in_place(card)
}
