import ./directions
import ./drawings { Drawing, Shape, Spot, middle_of, read_drawing }
import ./legs { Time }
import ./pictures { town_of }
import ./random_towns { random_town }
import ./route
import ./shops { Kind }

fn map_of(rows: [Str], time: Time = :day) -> Text {
  town = town_of(rows)
  (at, exit) = town.exits()[0]
  steps = route.find(town, time, at, exit.faces) else panic("there's no way")
  draw(town, exit, steps, time is :evening).into_text()
}

test "the map is cropped, and has the route's line and a number for each step" {
  svg = map_of(["      S", "    b :", "1:::::::::::::::::::"])
  expect svg.contains("viewBox='-50 -30 220 120'") and svg.contains("width='66.0mm'")
  expect svg.contains("points='0,40 120,40 120,20 120,0'")
  expect svg.contains(">2</text>") and not svg.contains(">3</text>")
  expect not svg.contains("L380 40")
}

test "it shows the shops that the directions name, and no others" {
  svg = map_of(["  f   S", "     b:", "1:::::::"])
  expect svg.contains("🍞") and not svg.contains("🌷")
}

test "a long route still fits the card" {
  expect map_of(["1" + ":".repeat(90) + "S"]).contains("width='80.0mm'")
}

test "dark streets are gray only in the evening" {
  rows = ["1:::S", "  .  "]
  dark_lane = "M35 20L45 20M40 20L40 10' fill='none' stroke='{dark_color}'"
  expect map_of(rows, :evening).contains(dark_lane) and not map_of(rows, :day).contains(dark_color)
}

test "another exit doesn't leave a hole in the station" {
  expect map_of(["1::S", " 2"]).contains("M10 20L30 20' fill='none' stroke='#9db8d6'")
}

// One exit's map and English directions, beside the town that they're drawn from.
data Card { town: Town, at: Point, exit: Exit, steps: List<Step>, lines: List<Text>, map: Drawing }

fn cards_of(town: Town, time: Time) -> List<Card> {
  town.exits().filter_map(((at, exit)) => {
    steps = try route.find(town, time, at, exit.faces)
    lines = directions.write(town, exit, steps, :english).steps
    map = read_drawing(draw(town, exit, steps, time is :evening).text())
    Card { town, at, exit, steps, lines, map }
  })
}

fn Card.squares_of(self, is_chosen: fn(Shape) -> Bool) -> Set<Point> {
  Set.of(@map.shapes.filter(is_chosen).map(shape => shape.middle().square()))
}

fn Card.streets_in_view(self, is_chosen: fn(Street) -> Bool) -> Set<Point> {
  Set.of(@town.squares.keys().filter(point => {
    @map.has_in_view(middle_of(point))
      and @town.street_at(point) is some(street)
      and is_chosen(street)
  }))
}

fn Card.route_line(self) -> List<Spot> {
  [line] = @map.shapes.filter(shape => shape.tag == "polyline") else panic("there's one route")
  line.lines()[0]
}

fn is_between(from: F64, to: F64, n: F64) -> Bool { min(from, to) - 0.1 < n < max(from, to) + 0.1 }

test "each long leg has an arrowhead on the line, pointing on toward the school" (
  seed: u64,
  time: Time,
) {
  for card in cards_of(random_town(seed), time) {
    line = card.route_line()
    arrows = card.map.shapes
      .filter(shape => shape.get("fill") == route_color)
      .filter_map(shape => shape.arrow())
    expect arrows.size == card.steps.count(step => step.leg.length >= 3)
    for arrow in arrows {
      var is_on_line = false
      for i in 1..line.size {
        (from, to) = (line[i - 1], line[i])
        if is_between(from.x, to.x, arrow.tip.x) and is_between(from.y, to.y, arrow.tip.y) {
          is_on_line = is_on_line or arrow.way == from.way_to(to)
        }
      }

      expect is_on_line
    }
  }
}

test "the north arrow points up the page, and stands over its N" (seed: u64) {
  for card in cards_of(random_town(seed), :day) {
    [arrow] = card.map.shapes
        .filter(shape => shape.get("fill") != route_color)
        .filter_map(shape => shape.arrow())
      else panic("there's one north arrow")
    [letter] = card.map.shapes.filter(shape => shape.text == "N") else panic("there's one N")
    expect arrow.way == (0, -1) and letter.middle().way_to(arrow.tip) == (0, -1)
    expect card.map.has_in_view(arrow.tip) and card.map.has_in_view(letter.middle())
  }
}

test "each shop that the directions name is drawn in its place, and no other is" (
  seed: u64,
  time: Time,
) {
  for card in cards_of(random_town(seed), time) {
    for kind in Kind.all {
      var named = Set<Point>()
      for i, line in card.lines {
        if line.contains("the {kind.english}") {
          named.add(card.steps[i].landmark?.at else panic("it names a shop that it doesn't have"))
        }
      }

      drawn = card.squares_of(shape => shape.text == kind.icon)
      expect drawn == named
      for point in drawn {
        expect card.town.at(point) is :shop(shop) and shop.kind == kind
        expect card.map.has_in_view(middle_of(point))
      }
    }
  }
}

test "stripes are drawn at just the crossings, and lights at just the signals" (
  seed: u64,
  time: Time,
) {
  for card in cards_of(random_town(seed), time) {
    stripes = card.map.shapes
      .filter(shape => shape.tag == "path" and shape.get("stroke") == "#333")
      .flat_map(shape => shape.lines())
    expect Set.of(stripes.flat_map(ends => ends.map(end => end.square())))
      == card.streets_in_view(street => street.has_crossing)
    expect card.squares_of(shape => shape.tag == "circle" and shape.get("fill") == "#f55")
      == card.streets_in_view(street => street.has_signal)

    // They run along a main road, so that whoever crosses it steps from one to the next.
    for ends in stripes {
      (at, (east, south)) = (ends[0].square(), ends[0].way_to(ends[1]))
      if Heading.all.any(heading => card.town.at(at.step(heading)).is_main_road()) {
        expect not card.town.at(at).is_main_road()
          or card.town.at(Point { x: at.x + east, y: at.y + south }).is_main_road()
      }
    }
  }
}

test "the exit, the school and each step's number are drawn in their places" (
  seed: u64,
  time: Time,
) {
  for card in cards_of(random_town(seed), time) {
    (school, _) = card.town.school() else panic("a route ends at the school")
    expect card.squares_of(shape => shape.text == "★") == Set.of([school])

    var numbers = List<(Text, Point)>()
    for i, step in card.steps {
      leg = step.leg
      stands_back = leg.length > 1 and card.town.has_street_stamp(leg.corner())
      numbers.push(("{i + 1}", leg.start.point(leg.length - Int(stands_back), 0)))
    }

    numbers.push(("{card.exit.number}", card.at))
    drawn = card.map.shapes.filter(shape => shape.text.to_int() is not none)
    expect Set.of(drawn.map(shape => (shape.text, shape.middle().square()))) == Set.of(numbers)
    expect drawn.size == numbers.size
  }
}
