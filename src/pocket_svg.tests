import ./drawings { beside, compass, middle_of }
import ./drawn_cards { DrawnCard, draw_cards, draw_only_card }
import ./first_exit
import ./legs { Time }
import ./pictures { town_of }
import ./random_towns { random_town }

const lane_white = "#fff"
const road_yellow = "#ffe9a8"
const dark_gray = "#8d929b"
const station_blue = "#9db8d6"

fn map_of(rows: [Str], time: Time = :day) -> Text {
  town = town_of(rows)
  steps = first_exit.route_to_school(town, time)
  draw(town, Trip { exit: first_exit.of(town) }, steps, time is :evening).svg.text()
}

// What the map takes in

test "the map is cropped, and has the route's line and a number for each step" {
  svg = map_of(["      S", "    b :", "1:::::::::::::::::::"])
  expect svg.contains("viewBox='-50 -30 220 120'") and svg.contains("width='66.0mm'")
  expect svg.contains("points='0,40 120,40 120,20 120,0'")
  expect svg.contains(">2</text>") and not svg.contains(">3</text>")
  expect not svg.contains("L380 40")
}

test "the map shows the shops that the directions name, and no others" {
  svg = map_of(["  f   S", "     b:", "1:::::::"])
  expect svg.contains("🍞") and not svg.contains("🌷")
}

test "a long route still fits the card" {
  expect map_of(["1" + ":".repeat(90) + "S"]).contains("width='80.0mm'")
}

// Streets and the station

// Returns the color that a square should have in its middle, or none for the background.
fn color_for(square: Square, time: Time) -> Text? {
  match square {
    :street(street) if time is :evening and not street.is_lit => dark_gray
    :street(street) => if street.is_main { road_yellow } else { lane_white }
    :station | :exit(_) => station_blue
    :block | :shop(_) | :school(_) => none
  }
}

fn expect_right_colors(card: DrawnCard, time: Time) {
  strokes = card.map.all(:paint).flat_map(shape => shape.lines()
    .map(ends => { (ends, shape.number("stroke-width"), shape.get("stroke")) }))
  (first, last) = (card.map.first.square(), card.map.last.square())
  for y in first.y..=last.y {
    for x in first.x..=last.x {
      point = Point { x, y }
      if not card.map.has_in_view(middle_of(point)) { continue }
      square = card.town.at(point)

      // A lane is narrower than its square, and reaches the edge only where it meets a street.
      for way in [(0, 0)] + compass {
        spot = middle_of(point).moved(way, 8)
        is_gap = square is :street(street)
          and not street.is_main
          and not card.town.is_street(beside(point, way))
        color =
          strokes.last_where(((ends, width, _)) => spot.is_on_line(ends[0], ends[1], width))?.2
        expect color == if is_gap { none } else { color_for(square, time) }
      }
    }
  }
}

test "each street has its own color, and is joined to just the streets beside it" (
  seed: u64,
  time: Time,
) {
  for card in draw_cards(random_town(seed), time, is_home: each(false, true)).first_items(1) {
    expect_right_colors(card, time)
  }
}

test "a dark main road and the station, which random towns seldom have, get their own colors" {
  var town = town_of(["", " 1::=-", "   S"])
  town.put(Point { x: 0, y: 1 }, :station)
  time = each(Time.all)
  expect_right_colors(draw_only_card(town, time, is_home: each(false, true)), time)
}

test "dark streets are gray only in the evening" {
  rows = ["1:::S", "  .  "]
  dark_lane = "M35 20L45 20M40 20L40 10' fill='none' stroke='{dark_color}'"
  expect map_of(rows, :evening).contains(dark_lane) and not map_of(rows, :day).contains(dark_color)
}

test "another exit doesn't leave a hole in the station" {
  expect map_of(["1::S", " 2"]).contains("M10 20L30 20' fill='none' stroke='{station_blue}'")
}

// Stamps on the streets

test "stripes are drawn at just the crossings, and lights at just the signals" (
  seed: u64,
  time: Time,
) {
  for card in draw_cards(random_town(seed), time, is_home: each(false, true)) {
    stripes = card.map.all(:stripes).flat_map(shape => card.stripes_in_place(shape))
    expect Set.of(stripes.flat_map(ends => ends.map(end => end.square())))
      == card.streets_in_view(street => street.has_crossing)
    expect card.squares_of(shape => shape.role is :red_light)
      == card.streets_in_view(street => street.has_signal)

    // They run along a main road, so that whoever crosses it steps from one to the next.
    for ends in stripes {
      (at, (east, south)) = (ends[0].square(), ends[0].way_to(ends[1]))
      if Heading.all.any(heading => card.town.at(at.step(heading)).is_main_road()) {
        expect not card.town.at(at).is_main_road()
          or card.town.at(Point { x: at.x + east, y: at.y + south }).is_main_road()
      }
    }
  }
}

test "an underpass has its own symbol, and no stripes" {
  town = town_of(["    :1", "    :", "====U====", "    :", "    :S"])
  card = draw_only_card(town, :day, is_home: each(false, true))
  expect card.squares_of(shape => shape.text == "∩") == Set.of([Point { x: 4, y: 2 }])
  expect card.map.all(:stripes).is_empty()
}

// The route's line

fn expect_line_crosses_as_told(card: DrawnCard) {
  var told = Set<Point>()
  for i, line in card.lines {
    if line.lower_ascii().contains("cross the main road") {
      told.add(card.steps[i].leg.last_square())
    }
  }

  // The middle of a square is left out, since a line that only touches it hasn't crossed.
  roads = card.streets_in_view(street => street.is_main)
  for point in roads {
    meets_an_arm = compass.any(way => {
      roads.has(beside(point, way))
        and not card.ways_through(middle_of(point).moved(way, 8)).is_empty()
    })

    // A main road runs straight on through its last square, so that's crossed on either half.
    meets_far_half = compass.filter(way => roads.has(beside(point, way))) is [arm]
      and not card.ways_through(middle_of(point).moved(arm, -8)).is_empty()
    meets_middle = not card.ways_through(middle_of(point)).is_empty()
    expect if told.has(point) {
      meets_an_arm or meets_middle or meets_far_half
    } else {
      not meets_an_arm
    }
  }
}

test "the line goes over a main road just where the directions say to cross" (
  seed: u64,
  time: Time,
) {
  for card in draw_cards(random_town(seed), time, is_home: each(false, true)) {
    expect_line_crosses_as_told(card)
  }
}

test "the line crosses as told at every kind of turn, to or from either pavement of a main road" {
  (start, end) = each(("1", "S"), ("S", "1"))
  (behind, corner, beyond, gap) =
    (each(" ", "="), each(":", "=", "#"), each(" ", "="), each(":", "="))
  (north, south) = each((end, " "), (" ", end))
  var rows = [" {start}", " :   {north}", "{behind}{corner}{gap}===", " {beyond}   {south}"]
  if each(false, true) { rows.reverse() }
  town = town_of(rows.map(row => row[..]))
  card = draw_only_card(town, :day, is_home: each(false, true))
  expect_line_crosses_as_told(card)
}

test "the line keeps out of a main road whose end she only turns off at" {
  // She turns at the top of the western road, toward the far pavement of the eastern one.
  town = town_of([
    ":::",
    ": ::",
    ":: =:==",
    " 1 =  :",
    "      :S",
    "      ::",
  ])
  card = draw_only_card(town, :evening, is_home: each(false, true))
  expect_line_crosses_as_told(card)
}

test "the line may cross a main road's last square on the half where the road ends" {
  town = town_of([
    ":::",
    "1 :",
    "  =   S",
    " :#:==:",
  ])
  card = draw_only_card(town, :day, is_home: each(false, true))
  expect not card.is_home or card.lines[1].contains("cross the main road there")
  expect_line_crosses_as_told(card)
}

test "the line keeps to the pavement that the directions name" (seed: u64, time: Time) {
  for card in draw_cards(random_town(seed), time, is_home: each(false, true)) {
    for i, line in card.lines {
      (_, some(side)) = line.cut_text(" Keep to the ") else continue
      leg = card.steps[i + 1].leg
      (start, next) = (middle_of(leg.start.at), middle_of(leg.start.point(1, 0)))
      (east, south) = start.way_to(next)
      hand = if side.starts_with("left") { (south, -east) } else { (-south, east) }
      for n in 0..leg.length {
        edge = start.moved((east, south), 20 * n + 10)
        expect card.ways_through(edge.moved(hand, 8)).has((east, south))
      }
    }
  }
}
