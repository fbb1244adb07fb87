import ./directions
import ./drawings { Drawing, Shape, Spot, middle_of, read_drawing }
import ./first_exit
import ./legs { Stance, Time }
import ./maneuvers { side_to_keep }
import ./pictures { town_of }
import ./police_boxes
import ./random_towns { random_high_street, random_town }
import ./route
import ./shops { Kind }
import ./tools
import ./town { Exit }

const lane_white = "#fff"
const road_yellow = "#ffe9a8"
const dark_gray = "#8d929b"
const station_blue = "#9db8d6"

fn map_of(rows: [Str], time: Time = :day) -> Text {
  town = town_of(rows)
  steps = first_exit.route_to_school(town, time)
  draw(town, Trip { exit: first_exit.of(town) }, steps, time is :evening).svg.text()
}

test "the map is cropped, and has the route's line and a number for each step" {
  svg = map_of(["      S", "    b :", "1:::::::::::::::::::"])
  expect svg.contains("viewBox='-50 -30 220 120'") and svg.contains("width='66.0mm'")
  expect svg.contains("points='0,40 120,40 120,20 120,0'")
  expect svg.contains(">2</text>") and not svg.contains(">3</text>")
  expect not svg.contains("L380 40")
}

test "it shows the shops that the directions name, and no others" {
  svg = map_of(["  f   S", "     b:", "1:::::::"])
  expect svg.contains("🍞") and not svg.contains("🌷")
}

test "a long route still fits the card" {
  expect map_of(["1" + ":".repeat(90) + "S"]).contains("width='80.0mm'")
}

test "dark streets are gray only in the evening" {
  rows = ["1:::S", "  .  "]
  dark_lane = "M35 20L45 20M40 20L40 10' fill='none' stroke='{dark_color}'"
  expect map_of(rows, :evening).contains(dark_lane) and not map_of(rows, :day).contains(dark_color)
}

test "another exit doesn't leave a hole in the station" {
  expect map_of(["1::S", " 2"]).contains("M10 20L30 20' fill='none' stroke='{station_blue}'")
}

// One exit's map and English directions, beside the town that they're drawn from.
data DrawnCard {
  town: Town,
  at: Point,
  exit: Exit,
  is_home: Bool,
  steps: List<Step>,
  lines: List<Text>,
  map: Drawing,
}

// Returns each exit's card in one direction. The ways home are drawn by day too, since more lights
// and crossings would make any such route a way home.
fn draw_cards(town: Town, time: Time, is_home: Bool) -> List<DrawnCard> {
  (school, faces) = town.school() else return []
  town.exits().filter_map(((at, exit)) => {
    steps = if is_home {
      police_boxes.point_out(town, try route.find(town, time, :exit(exit.number), school, faces))
    } else {
      try route.find(town, time, :school, at, exit.faces)
    }

    trip = Trip { exit, is_home }
    lines = directions.write(town, trip, steps, :english).steps
    map = read_drawing(draw(town, trip, steps, time is :evening).svg.text())
    DrawnCard { town, at, exit, is_home, steps, lines, map }
  })
}

fn draw_only_card(town: Town, time: Time, is_home: Bool) -> DrawnCard {
  [card] = draw_cards(town, time, is_home) else panic("just one exit should have a way")
  card
}

fn DrawnCard.squares_of(self, is_chosen: fn(Shape) -> Bool) -> Set<Point> {
  Set.of(@map.shapes.filter(is_chosen).map(shape => shape.middle().square()))
}

fn DrawnCard.streets_in_view(self, is_chosen: fn(Street) -> Bool) -> Set<Point> {
  Set.of(@town.squares.keys().filter(point => {
    @map.has_in_view(middle_of(point))
      and @town.street_at(point) is some(street)
      and is_chosen(street)
  }))
}

fn DrawnCard.route_line(self) -> List<Spot> {
  [line] = @map.all(:route_line) else panic("there's one route")
  line.lines()[0]
}

// Returns the way that the route's line is heading each time that it passes `spot`.
fn DrawnCard.ways_through(self, spot: Spot) -> List<(Int, Int)> {
  line = @route_line()
  var ways = List<(Int, Int)>()
  for i in 1..line.size {
    if spot.is_on_line(line[i - 1], line[i], 0.2) { ways.push(line[i - 1].way_to(line[i])) }
  }

  ways
}

test "each long leg has an arrowhead on the line, pointing on toward the goal" (
  seed: u64,
  time: Time,
) {
  for card in draw_cards(random_town(seed), time, is_home: each(false, true)) {
    arrows = card.map.all(:arrowhead).filter_map(shape => shape.arrow())
    expect arrows.size == card.steps.count(step => step.leg.length >= 3)
    expect arrows.all(arrow => card.ways_through(arrow.tip).has(arrow.way))
  }
}

test "the north arrow points up the page, and stands over its N" (seed: u64) {
  for card in draw_cards(random_town(seed), :day, is_home: each(false, true)) {
    [arrow] = card.map.all(:north_arrow).filter_map(shape => shape.arrow())
      else panic("there's one north arrow")
    [letter] = card.map.shapes.filter(shape => shape.text == "N") else panic("there's one N")
    expect arrow.way == (0, -1) and letter.middle().way_to(arrow.tip) == (0, -1)
    expect card.map.has_in_view(arrow.tip) and card.map.has_in_view(letter.middle())
  }
}

test "each shop that the directions name is drawn in its place, and no other is" (
  seed: u64,
  time: Time,
) {
  for card in draw_cards(random_town(seed), time, is_home: each(false, true)) {
    for kind in Kind.all {
      var named = Set<Point>()
      for i, line in card.lines {
        pointed_out = line.count("on this stretch, the {kind.english}")
        if pointed_out > 0 {
          named.add(card.steps[i].police_box?.at else panic("it has no police box to point out"))
        }

        if line.count("the {kind.english}") > pointed_out {
          named.add(card.steps[i].landmark?.at else panic("it names a shop that it doesn't have"))
        }
      }

      drawn = card.squares_of(shape => shape.text == kind.icon)
      expect drawn == named
      for point in drawn {
        expect card.town.at(point) is :shop(shop) and shop.kind == kind
        expect card.map.has_in_view(middle_of(point))
      }
    }
  }
}

// Returns the ends of each stripe, as they'd be if the symbol were back where it belongs.
fn DrawnCard.stripes_in_place(self, shape: Shape) -> List<List<Spot>> {
  if shape.transforms.is_empty() { return shape.lines() }
  (place, at) = (@place_of(shape), shape.group_middle())
  shape.lines()
    .map(ends => ends.map(end => Spot { x: end.x + place.x - at.x, y: end.y + place.y - at.y }))
}

test "stripes are drawn at just the crossings, and lights at just the signals" (
  seed: u64,
  time: Time,
) {
  for card in draw_cards(random_town(seed), time, is_home: each(false, true)) {
    stripes = card.map.all(:stripes).flat_map(shape => card.stripes_in_place(shape))
    expect Set.of(stripes.flat_map(ends => ends.map(end => end.square())))
      == card.streets_in_view(street => street.has_crossing)
    expect card.squares_of(shape => shape.role is :red_light)
      == card.streets_in_view(street => street.has_signal)

    // They run along a main road, so that whoever crosses it steps from one to the next.
    for ends in stripes {
      (at, (east, south)) = (ends[0].square(), ends[0].way_to(ends[1]))
      if Heading.all.any(heading => card.town.at(at.step(heading)).is_main_road()) {
        expect not card.town.at(at).is_main_road()
          or card.town.at(Point { x: at.x + east, y: at.y + south }).is_main_road()
      }
    }
  }
}

fn expect_labels_in_place(card: DrawnCard) {
  (school, _) = card.town.school() else panic("a route ends at the school")
  expect card.squares_of(shape => shape.text == "★") == Set.of([school])

  // A number's badge is the shape just before it.
  var exits = List<(Text, Point)>(), numbers = List<Shape>()
  for i, shape in card.map.shapes {
    if shape.text.to_int() is none { continue }
    if card.map.shapes[i - 1].role is :step_badge {
      numbers.push(shape)
    } else {
      exits.push((shape.text, shape.middle().square()))
    }
  }

  numbers.sort_by(shape => shape.text.to_int() else panic("it's a number"))
  expect exits == [("{card.exit.number}", card.at)]
  expect numbers.map(shape => shape.text) == List.filled_by(card.steps.size, i => "{i + 1}")
  for i, step in card.steps {
    // It's tied to the end of its leg, or else stands on the last square of it that has room.
    squares = List.filled_by(step.leg.length, n => step.leg.start.point(n + 1, 0))
    place = card.place_of(numbers[i])
    index = squares.find(place.square()) else panic("it isn't on its leg")
    is_tied = place != numbers[i].group_middle()
    if is_tied { expect place.square() == step.leg.last_square() }
    passed_over = if is_tied { squares[..] } else { squares[index + 1..] }
    expect passed_over.all(square => card.is_crowded(square, step, numbers[..i]))
  }
}

test "the exit, the school and each step's number are drawn in their places" (
  seed: u64,
  time: Time,
) {
  for card in draw_cards(random_town(seed), time, is_home: each(false, true)) {
    expect_labels_in_place(card)
  }
}

test "a number that's crowded off its leg doesn't take the next one's place" {
  town = town_of([
    "  S:",
    " :::",
    "::",
    "*",
    "1",
  ])
  card = draw_only_card(town, :day, is_home: each(false, true))
  expect_labels_in_place(card)

  // The signal leaves no room on the first leg to the school, and the second is one square long.
  [second] = card.map.shapes.filter(shape => shape.text == "2") else panic("there's one")
  expect card.place_of(second) == second.group_middle()
}

// Returns where a symbol belongs. That's the far end of its thin line, if it has one.
fn DrawnCard.place_of(self, shape: Shape) -> Spot {
  leaders = @map.all(:leader).flat_map(other => other.lines())
  spot = shape.group_middle()
  leader = leaders.first_where(ends => ends[1] == spot) else return spot

  // A symbol may have moved right onto an underpass that isn't on the way. The line belongs to the
  // one that's painted after the route.
  route_index =
    @map.shapes.find_where(other => other.role is :route_line) else panic("it has a route")
  if @map.shapes[route_index..].has(shape) { leader[0] } else { spot }
}

// A square has no room for a step's number if it has a stamp or a counted start of a main road, or
// if the number would overlap an earlier one or a crossing's symbol. Nor has it if the step keeps
// to a pavement there that's next to a building, a stamp or a street that's counted.
fn DrawnCard.is_crowded(self, square: Point, step: Step, earlier: [Shape]) -> Bool {
  if @town.has_street_stamp(square) or @counted_road_starts().has(square) { return true }

  at = pocket.spot(Stance { ..step.leg.start, at: square }, 0, pocket.offset(@town, step.leg))
  stripes = @map.all(:stripes).filter(shape => shape.transforms.size > 0)
  for other in (stripes + earlier).map(shape => shape.group_middle()) {
    if max((other.x - F64(at.x)).abs(), (other.y - F64(at.y)).abs()) < 11.2 { return true }
  }

  side = side_to_keep(@town, step.leg) else return false
  roadside = Stance { ..step.leg.start, at: square }.point(0, side.rightward)
  @town.has_street_stamp(roadside)
    or @town.at(roadside) is :shop(_) | :exit(_) | :school(_)
    or @counted_corners()
      .any(((corner, way)) => corner == square and beside(corner, way) == roadside)
}

const compass: List<(Int, Int)> = [(0, -1), (1, 0), (0, 1), (-1, 0)]

fn beside(point: Point, way: (Int, Int)) -> Point {
  Point { x: point.x + way.0, y: point.y + way.1 }
}

// Returns the color that a square should have in its middle, or none for the background.
fn color_for(square: Square, time: Time) -> Text? {
  match square {
    :street(street) if time is :evening and not street.is_lit => dark_gray
    :street(street) => if street.is_main { road_yellow } else { lane_white }
    :station | :exit(_) => station_blue
    :block | :shop(_) | :school(_) => none
  }
}

fn expect_right_colors(card: DrawnCard, time: Time) {
  strokes = card.map.all(:paint).flat_map(shape => shape.lines()
    .map(ends => { (ends, shape.number("stroke-width"), shape.get("stroke")) }))
  (first, last) = (card.map.first.square(), card.map.last.square())
  for y in first.y..=last.y {
    for x in first.x..=last.x {
      point = Point { x, y }
      if not card.map.has_in_view(middle_of(point)) { continue }
      square = card.town.at(point)

      // A lane is narrower than its square, and reaches the edge only where it meets a street.
      for way in [(0, 0)] + compass {
        spot = middle_of(point).moved(way, 8)
        is_gap = square is :street(street)
          and not street.is_main
          and not card.town.is_street(beside(point, way))
        color =
          strokes.last_where(((ends, width, _)) => spot.is_on_line(ends[0], ends[1], width))?.2
        expect color == if is_gap { none } else { color_for(square, time) }
      }
    }
  }
}

test "each street has its own color, and is joined to just the streets beside it" (
  seed: u64,
  time: Time,
) {
  for card in draw_cards(random_town(seed), time, is_home: each(false, true)).first_items(1) {
    expect_right_colors(card, time)
  }
}

test "so do a dark main road and the station, which random towns seldom or never have" {
  var town = town_of(["", " 1::=-", "   S"])
  town.put(Point { x: 0, y: 1 }, :station)
  time = each(Time.all)
  expect_right_colors(draw_only_card(town, time, is_home: each(false, true)), time)
}

test "the line keeps to the pavement that the directions name" (seed: u64, time: Time) {
  for card in draw_cards(random_town(seed), time, is_home: each(false, true)) {
    for i, line in card.lines {
      (_, some(side)) = line.cut_text(" Keep to the ") else continue
      leg = card.steps[i + 1].leg
      (start, next) = (middle_of(leg.start.at), middle_of(leg.start.point(1, 0)))
      (east, south) = start.way_to(next)
      hand = if side.starts_with("left") { (south, -east) } else { (-south, east) }
      for n in 0..leg.length {
        edge = start.moved((east, south), 20 * n + 10)
        expect card.ways_through(edge.moved(hand, 8)).has((east, south))
      }
    }
  }
}

fn expect_line_crosses_as_told(card: DrawnCard) {
  var told = Set<Point>()
  for i, line in card.lines {
    if line.lower_ascii().contains("cross the main road") {
      told.add(card.steps[i].leg.last_square())
    }
  }

  // The middle of a square is left out, since a line that only touches it hasn't crossed.
  roads = card.streets_in_view(street => street.is_main)
  for point in roads {
    meets_an_arm = compass.any(way => {
      roads.has(beside(point, way))
        and not card.ways_through(middle_of(point).moved(way, 8)).is_empty()
    })

    // A main road runs straight on through its last square, so that's crossed on either half.
    meets_far_half = compass.filter(way => roads.has(beside(point, way))) is [arm]
      and not card.ways_through(middle_of(point).moved(arm, -8)).is_empty()
    meets_middle = not card.ways_through(middle_of(point)).is_empty()
    expect if told.has(point) {
      meets_an_arm or meets_middle or meets_far_half
    } else {
      not meets_an_arm
    }
  }
}

test "the line goes over a main road just where the directions say to cross" (
  seed: u64,
  time: Time,
) {
  for card in draw_cards(random_town(seed), time, is_home: each(false, true)) {
    expect_line_crosses_as_told(card)
  }
}

test "the line keeps out of a main road whose end she only turns off at" {
  // She turns at the top of the western road, toward the far pavement of the eastern one.
  town = town_of([
    ":::",
    ": ::",
    ":: =:==",
    " 1 =  :",
    "      :S",
    "      ::",
  ])
  card = draw_only_card(town, :evening, is_home: each(false, true))
  expect_line_crosses_as_told(card)
}

test "it does at every kind of corner, to or from either pavement of a main road" {
  (start, end) = each(("1", "S"), ("S", "1"))
  (behind, corner, beyond, gap) =
    (each(" ", "="), each(":", "=", "#"), each(" ", "="), each(":", "="))
  (north, south) = each((end, " "), (" ", end))
  var rows = [" {start}", " :   {north}", "{behind}{corner}{gap}===", " {beyond}   {south}"]
  if each(false, true) { rows.reverse() }
  town = town_of(rows.map(row => row[..]))
  card = draw_only_card(town, :day, is_home: each(false, true))
  expect_line_crosses_as_told(card)
}

test "the line may cross a main road's last square on the half where the road ends" {
  town = town_of([
    ":::",
    "1 :",
    "  =   S",
    " :#:==:",
  ])
  card = draw_only_card(town, :day, is_home: each(false, true))
  expect not card.is_home or card.lines[1].contains("cross the main road there")
  expect_line_crosses_as_told(card)
}

// An underpass that isn't on the way is only scenery, as such a signal is.
fn DrawnCard.is_label(self, shape: Shape) -> Bool {
  shape.role is :label and (shape.text != "∩" or @walked().has(@place_of(shape).square()))
}

// Nothing is painted over a shop, and no shop is painted over the route or a label. Each is in its
// own square, or has a line to it.
fn expect_shops_in_the_clear(card: DrawnCard) {
  shapes = card.map.shapes
  line = card.route_line()
  var shown = Set<(Text, Point)>()
  for i, icon in shapes {
    if not Kind.all.any(kind => kind.icon == icon.text) { continue }
    expect compass.all(way => card.map.has_in_view(icon.middle().moved(way, 25)))
    expect not shapes[i..].any(shape => shape.is_disc_or_box_over(icon.middle()))

    disc = shapes[i - 1]
    expect disc.is_disc_or_box_over(icon.middle())
    place = card.place_of(disc)
    expect place == middle_of(place.square())
    shown.add((icon.text, place.square()))

    expect not shapes[..i].any(
      shape => card.is_label(shape)
        and shape.text != "N"
        and disc.is_disc_or_box_over(shape.middle())
    )
    for n in 1..line.size {
      (from, to) = (line[n - 1], line[n])
      nearest = Spot {
        x: disc.middle().x.clamp(min(from.x, to.x), max(from.x, to.x)),
        y: disc.middle().y.clamp(min(from.y, to.y), max(from.y, to.y)),
      }

      expect not disc.is_disc_or_box_over(nearest)
    }
  }

  var named = Set<(Text, Point)>()
  for step in card.steps {
    if step.landmark is some(landmark) { named.add((copy landmark.shop.kind.icon, landmark.at)) }
    if step.police_box is some(police_box) { named.add((copy "🚓", police_box.at)) }
  }

  expect shown == named
}

test "on a long route, the enlarged symbols don't hide a shop, a corner or the school" {
  length = each(20, 50, 90)
  (street, gap) = (":".repeat(length), " ".repeat(length))
  town = town_of(["  {street}::", " b:{gap[1..]}f:", "1::{gap}:", "  {gap}c:", "   {gap}:S"])
  card = draw_only_card(town, :day, is_home: each(false, true))
  expect card.steps.filter_map(step => step.landmark?.shop.kind)
    == if card.is_home {
      [:florist, :bakery, :bakery, :bakery]
    } else {
      [:bakery, :bakery, :florist, :convenience_store]
    }

  expect_shops_in_the_clear(card)
}

// A crowded town, with one more exit at the end of a long lane.
fn town_with_far_exit(seed: u64, distance: Int) -> Town {
  var town = random_town(seed)
  y = town.squares.keys().first_where(point => point.x == 13 and town.is_street(point))?.y
    else return town
  far = Point { x: 99 - distance % 85, y }
  for x in 14..far.x { town.put(Point { x, y }, :street(Street { is_lit: true })) }
  town.put(far, :exit(Exit { number: 99, faces: :west }))
  town
}

test "nor do they in a crowded town that's far from the exit" (seed: u64, distance: u8) {
  for card in draw_cards(town_with_far_exit(seed, distance), :day, is_home: each(false, true)) {
    expect_shops_in_the_clear(card)
  }
}

// Returns whether something is painted over the last label that has this text.
fn DrawnCard.is_label_painted_over(self, text: Str) -> Bool {
  i = @map.shapes.find_last_where(shape => shape.text == text) else panic("it isn't drawn")
  @map.shapes[i..].any(shape => shape.is_disc_or_box_over(@map.shapes[i].middle()))
}

test "a signal doesn't hide a step's number" {
  town = town_of(["1:::", "   !:S"])
  card = draw_only_card(town, :day, is_home: each(false, true))
  expect card.steps[1].leg.length == 1 and not card.is_label_painted_over("2")
}

test "nor does the school, on a long route" {
  town = town_of(["9" + ":".repeat(60) + "S"])
  card = draw_only_card(town, :day, is_home: each(false, true))
  expect not card.is_label_painted_over("1")
}

fn DrawnCard.walked(self) -> List<Point> {
  @steps.flat_map(step => List.filled_by(step.leg.length, n => step.leg.start.point(n + 1, 0)))
}

// Each underpass in view is drawn once, in its square or with a line to it. One that's on the way
// is drawn after the route, no part of it is painted over, and it covers no crossing on the way.
fn expect_underpasses_in_the_clear(card: DrawnCard) {
  (shapes, walked) = (card.map.shapes, card.walked())
  var drawn = List<Point>()
  for i, mark in shapes {
    if mark.text != "∩" { continue }
    square = card.place_of(mark).square()
    drawn.push(square)
    if not walked.has(square) { continue }

    backing = shapes[i - 1]
    expect not shapes[i..].any(later => later.role is :route_line | :arrowhead)
    for spot in backing.corners() + [mark.middle()] {
      expect card.map.has_in_view(spot)
      expect not shapes[i + 1..].any(later => later.is_disc_or_box_over(spot))
    }

    for other in walked {
      street = card.town.street_at(other) else panic("a route runs along streets")
      if street.has_crossing { expect not backing.is_disc_or_box_over(middle_of(other)) }
    }
  }

  expect drawn.size == Set.of(drawn).size
  expect Set.of(drawn) == card.streets_in_view(street => street.has_underpass)
}

test "an underpass has its own symbol, and no stripes" {
  town = town_of(["    :1", "    :", "====U====", "    :", "    :S"])
  card = draw_only_card(town, :day, is_home: each(false, true))
  expect card.squares_of(shape => shape.text == "∩") == Set.of([Point { x: 4, y: 2 }])
  expect card.map.all(:stripes).is_empty()
}

test "a signal doesn't hide an underpass in its square, on the way or off it" {
  town = town_of(["1 S", each("=V===", "===V=")])
  card = draw_only_card(town, :day, is_home: each(false, true))
  [lights] = card.map.all(:signal_box) else panic("there's one")
  [mark] = card.map.shapes.filter(shape => shape.text == "∩") else panic("there's one")
  expect not lights.is_disc_or_box_over(mark.middle()) and not card.is_label_painted_over("∩")
  expect_nothing_hidden(card)
}

// Returns each square where a step counts a corner, and the way that the side street leaves it.
fn DrawnCard.counted_corners(self) -> List<(Point, (Int, Int))> {
  var corners = List<(Point, (Int, Int))>()
  for step in @steps {
    :corner(side) = step.cue.feature else continue
    for n in 1..=step.leg.length {
      (square, next) = (step.leg.start.point(n, 0), step.leg.start.point(n, side.rightward))
      if @town.is_street(next) {
        corners.push((square, (next.x - square.x, next.y - square.y)))
      }
    }
  }

  corners
}

fn DrawnCard.counted_road_starts(self) -> List<Point> {
  var starts = List<Point>()
  for step in @steps.filter(step => step.cue.feature is :road_start) {
    for n in 1..=step.leg.length {
      (behind, square) = (step.leg.start.point(n - 1, 0), step.leg.start.point(n, 0))
      if @town.at(square).is_main_road() and @town.street_at(behind)?.is_main == false {
        starts.push(square)
      }
    }
  }

  starts
}

// Returns the shapes that are painted over the spot, but for a stamp that's in its own square.
fn DrawnCard.symbols_intruding_on(self, spot: Spot) -> List<Shape> {
  @map.shapes.filter(shape => {
    is_stamp = shape.role is :signal_box | :red_light | :other_light | :underpass_badge
    shape.is_symbol_or_arrow_over(spot)
      and not (is_stamp and @place_of(shape).square() == spot.square())
  })
}

// An arrowhead on the side street itself, where the route takes that, only helps to show it.
fn is_arrowhead_along(shape: Shape, corner: Point, way: (Int, Int)) -> Bool {
  arrow = shape.arrow() else return false
  at = arrow.tip.square()
  shape.role is :arrowhead
    and (arrow.way.0 == 0) == (way.0 == 0)
    and if way.0 == 0 { at.x == corner.x } else { at.y == corner.y }
}

// Each side street that's counted is clear from the edge of her own street, for a millimetre from
// its middle or as far as the shortest lane goes. So is each counted start of a main road.
fn expect_counted_streets_in_the_clear(card: DrawnCard) {
  for (square, (east, south)) in card.counted_corners() {
    edge = if card.town.at(square).is_main_road() { 12 } else { 7 }
    for units in edge..25 {
      if units > 13 and F64(units) > card.map.units_per_mm { break }
      for across in [-4, 0, 4] {
        spot = middle_of(square).moved((east, south), units).moved((south, east), across)
        expect card.map.has_in_view(spot)
        expect card.symbols_intruding_on(spot)
          .all(shape => is_arrowhead_along(shape, square, (east, south)))
      }
    }
  }

  for square in card.counted_road_starts() {
    expect compass.all(way => card.symbols_intruding_on(middle_of(square).moved(way, 9)).is_empty())
  }
}

// Returns spots all along the stripes of the crossing in this square, and whether each can be seen.
fn DrawnCard.stripes_of(self, square: Point) -> List<(Spot, Bool)> {
  var spots = List<(Spot, Bool)>()
  for i, shape in @map.shapes {
    if shape.role is not :stripes { continue }
    home = if shape.transforms.is_empty() { shape.lines()[0][0] } else { @place_of(shape) }
    if home.square() != square { continue }
    for ends in shape.lines() {
      for n in 0..=14 {
        spot = ends[0].toward(ends[1], F64(n) / 14.0)
        is_hidden = @map.shapes[i + 1..].any(
          later => later.is_symbol_or_arrow_over(spot) or later.is_route_line_over(spot)
        )
        spots.push((spot, @map.has_in_view(spot) and not is_hidden))
      }
    }
  }

  spots
}

// More than half of its stripes can be seen, and that spans a millimetre each way in print.
fn expect_stripes_to_show(card: DrawnCard, square: Point) {
  stripes = card.stripes_of(square)
  seen = stripes.filter(((_, is_seen)) => is_seen).map(((spot, _)) => spot)
  expect 2 * seen.size > stripes.size
  expect seen.any(a => seen.any(b => b.x - a.x >= card.map.units_per_mm))
  expect seen.any(a => seen.any(b => b.y - a.y >= card.map.units_per_mm))
}

// Returns the squares of the marked crossings that the words tell her to take or to count.
fn DrawnCard.crossings_told(self) -> List<Point> {
  var squares = List<Point>()
  for i, line in @lines {
    leg = @steps[i].leg
    if line.contains("at the marked crossing") { squares.push(leg.last_square()) }
    if line.contains("the main road there") {
      squares.append(List.filled_by(leg.length, n => leg.start.point(n + 1, 0)))
    }
  }

  squares.filter(square => @town.street_at(square)?.has_crossing == true)
}

// Whatever the directions lead a parent to look for can be seen: each label, each signal,
// crossing and underpass on the way, each turn of the route, and each street that's counted.
fn expect_nothing_hidden(card: DrawnCard) {
  shapes = card.map.shapes[1..]  // The first is the background.
  walked = card.walked()
  expect_underpasses_in_the_clear(card)
  expect_counted_streets_in_the_clear(card)
  for square in card.crossings_told() { expect_stripes_to_show(card, square) }
  for i, shape in shapes {
    is_light = shape.role is :red_light | :other_light
    if card.is_label(shape) or is_light and walked.has(shape.group_middle().square()) {
      expect card.map.has_in_view(shape.middle())
      expect not shapes[i + 1..].any(later => later.is_disc_or_box_over(shape.middle()))
    }
  }

  // A label's backing is the shape just before it. An underpass's belongs on its own square.
  var labels = List<(Shape, Shape)>()
  for i, shape in shapes {
    if shape.role is :label and shape.text != "∩" { labels.push((shape, shapes[i - 1])) }
  }

  line = card.route_line()
  for (label, backing) in labels {
    if backing.arrow() is some(north) {
      expect not shapes.any(
        shape => shape.is_disc_or_box_over(north.tip) or shape.is_disc_or_box_over(label.middle())
      )
    }

    for point in walked.filter(point => card.town.has_street_stamp(point)) {
      expect not backing.is_disc_or_box_over(middle_of(point))
    }

    // Only a step's number may stand on a turn of the route.
    if backing.role is not :step_badge {
      expect not line[1..line.size - 1].any(turn => backing.is_disc_or_box_over(turn))
    }
  }
}

// The exit and the school are each in their own square, or have a line to it. No symbol has moved
// by more than a quarter of the map.
fn expect_symbols_near_their_places(card: DrawnCard) {
  [exit] = card.map.all(:exit_badge) else panic("there's one exit")
  [star] = card.map.shapes.filter(shape => shape.text == "★") else panic("there's one school")
  (school, _) = card.town.school() else panic("a route ends at the school")
  expect card.place_of(exit) == middle_of(card.at) and card.place_of(star) == middle_of(school)

  // The arrows follow the line, so this says which way they point.
  line = card.route_line()
  ends = (line[0].square(), line[line.size - 1].square())
  expect ends == if card.is_home { (school, card.at) } else { (card.at, school) }

  span = max(max(card.map.last.x - card.map.first.x, card.map.last.y - card.map.first.y), 480.0)
  for label in card.map.all(:label) {
    (place, spot) = (card.place_of(label), label.group_middle())
    expect max((spot.x - place.x).abs(), (spot.y - place.y).abs()) <= span / 4.0
  }
}

test "nothing that a parent looks for is hidden" (seed: u64, distance: u8, time: Time) {
  for card in draw_cards(town_with_far_exit(seed, distance), time, is_home: each(false, true)) {
    expect_nothing_hidden(card)
    expect_symbols_near_their_places(card)
  }
}

test "the north arrow keeps off a signal that isn't on the way" {
  town = town_of(["!" + ":".repeat(57) + "1", " S"])
  card = draw_only_card(town, :day, is_home: each(false, true))
  expect_nothing_hidden(card)
}

test "a shop may move onto an underpass that isn't on the way" {
  // The bank is enlarged too far to stay inside the bend.
  town = town_of([" :::~" + ":".repeat(52) + "1", " :a", " : ~", "S:"])
  card = draw_only_card(town, :evening, is_home: each(false, true))
  expect card.squares_of(shape => shape.text == "🏦") == Set.of([Point { x: 3, y: 2 }])
  expect_nothing_hidden(card)
}

test "nothing is hidden with signals and turns at both ends of a route of any length" {
  length = each(3, 20, 35, 50, 70, 90)
  (street, gap) = (":".repeat(length), " ".repeat(length))
  rows = each(
    ["1", "!!{street}!!", "{gap}   !:S"],
    ["S", "!!{street}!!", "{gap}   !:1"],
    [":1", ":", "::{street}S"],
    ["1!", " #", " #"] + List.filled(length, copy " =") + [" %S"],
    ["1!", " U", " V", " #", " U"] + List.filled(length, copy " =") + [" U", " VS"],
  )
  town = town_of(rows.map(row => row[..]))
  card = draw_only_card(town, :day, is_home: each(false, true))
  expect_nothing_hidden(card)
  expect_symbols_near_their_places(card)
}

test "a police box that's pointed out is shown whole, beside a route of any length" {
  street = ":".repeat(each(7, 30, 60, 98))
  (beside, beyond) = each(("k", ""), (":", "k"))
  gap = " ".repeat(each(1, 4))
  town = town_of(["S{street}1", gap + beside, gap + beyond])
  card = draw_only_card(town, :evening, is_home: each(false, true))
  expect card.lines[0].starts_with("If you need help") == card.is_home
  expect_shops_in_the_clear(card)
  expect_nothing_hidden(card)
  expect_symbols_near_their_places(card)
}

test "a long map shows both of the side lanes that its card counts" {
  gap = " ".repeat(36)
  lane = " ".repeat(77) + ":"
  town = town_of([
    lane.replace(":", "1"),
    lane,
    lane,
    "    {gap}k{gap}:",
    "    {gap}:{gap}:",
    "S" + ":".repeat(78),
  ])
  card = draw_only_card(town, :evening, is_home: true)
  expect card.lines[0].contains("Go straight to the second corner on your left.")
  expect card.map.shapes.any(shape => shape.text == "🚓")
  for x in [40, 77] {
    for units in 7..25 {
      spot = middle_of(Point { x, y: 5 }).moved((0, -1), units)
      expect not card.map.shapes[1..].any(shape => shape.is_disc_or_box_over(spot))
    }
  }
}

test "nothing is hidden along a high street" (seed: u64, time: Time) {
  for card in draw_cards(random_high_street(seed), time, is_home: each(false, true))
      .first_items(2) {
    expect_nothing_hidden(card)
    expect_symbols_near_their_places(card)
  }
}

test "nor is any corner of a long count, whatever stands at it and whichever way she walks" {
  (count, stamp) = (each(3, 12, 24, 46), each(":", "!", "=", "V"))
  street = if stamp is "=" | "V" { "=" } else { ":" }
  rows: List<Text> = [
    "  k" + " ".repeat(2 * count - 3) + "S",
    "1 :b" + ": ".repeat(count - 1),
    street + "{street}{stamp}".repeat(count - 1) + street.repeat(3),
  ]
  town = town_of((if each(false, true) { transposed(rows) } else { rows }).map(row => row[..]))
  card = draw_only_card(town, :day, is_home: each(false, true))
  expect card.is_home or card.counted_corners().size == count
  expect_nothing_hidden(card)
}

fn transposed(rows: [Text]) -> List<Text> {
  width = rows.map(row => row.size).max() else 0
  List.filled_by(width, x => rows.map(row => copy row.pad_end(width)[x..x + 1]).join(""))
}

test "nor is the start of a main road that's counted" {
  town = town_of(["1==::==::=" + ":".repeat(each(2, 40, 85)) + "S"])
  card = draw_only_card(town, :day, is_home: each(false, true))
  expect card.is_home or card.lines[0].contains("second place where the lane becomes")
  expect_nothing_hidden(card)
}

test "a long map shows the stripes of the crossing that she takes, with a signal or without" {
  (west, crossing, east) = each((38, "%", 4), (94, "#", 2))
  road = " ".repeat(west + 1) + "="
  lane = "1" + ":".repeat(west) + crossing + ":".repeat(east) + "S"
  town = town_of([road, road, lane, road, road])
  card = draw_only_card(town, :evening, is_home: each(false, true))
  expect card.lines[0].contains("cross the main road at the marked crossing")
  expect card.map.all(:red_light).size == Int(crossing == "%")
  expect_stripes_to_show(card, Point { x: west + 1, y: 2 })
  expect_nothing_hidden(card)
}

test "so does a map of any length, for each crossing that she counts on a road or a lane" {
  (passed, has_signals) = (each("=#=", "###", "=#U", "==:+:=="), each(false, true))
  rest = "=".repeat(each(0, 12, 30, 80))
  road = "==={passed}{rest}==#="

  // The side road makes her wait for the last crossing.
  gap = " ".repeat(road.size - 4)
  rows: List<Text> = [" 1", road, "{gap}= :", "{gap}  S"]
  var town = town_of((if each(false, true) { transposed(rows) } else { rows }).map(row => row[..]))
  for square in town.squares.keys() {
    if has_signals and town.street_at(square)?.has_crossing == true {
      tools.stamp(edit town, square, :signal)
    }
  }

  card = draw_only_card(town, :evening, is_home: each(false, true))
  expect card.is_home or card.crossings_told().size >= 2
  expect_nothing_hidden(card)
}

test "stripes that stand to one side keep off the underpass next door" {
  town = town_of(["  =", "  U", "1:%:S", "  U", "  ="])
  card = draw_only_card(town, :evening, is_home: each(false, true))
  expect_nothing_hidden(card)
  for mark in card.map.shapes.filter(shape => shape.text == "∩") {
    expect card.symbols_intruding_on(mark.middle()).is_empty()
  }
}

test "a number passes over a square where a crossing's stripes stand to one side" {
  town = town_of([
    "   :::",
    "  :: :",
    "  :  =",
    " S:  ==",
    "     :",
    "    b%",
    "1:::::",
  ])
  card = draw_only_card(town, :evening, is_home: each(false, true))
  expect_labels_in_place(card)
}

test "a number passes over a square if an earlier one is on the next square's pavement" {
  town = town_of([
    "  :#",
    "  =",
    "#===:",
    "   =S",
    "  1=",
  ])
  card = draw_only_card(town, :evening, is_home: each(false, true))
  expect_labels_in_place(card)
}
