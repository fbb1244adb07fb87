// Checks that a pocket map's symbols are in their places, and hide nothing that she looks for.
import ./drawings { Shape, Spot, compass, middle_of }
import ./drawn_cards { DrawnCard }
import ./geometry { Point }
import ./shops { Kind }

pub fn expect_labels_in_place(card: DrawnCard) {
  (school, _) = card.town.school() else panic("a route ends at the school")
  expect card.squares_of(shape => shape.text == "★") == Set.of([school])

  // A number's badge is the shape just before it.
  var exits = List<(Text, Point)>(), numbers = List<Shape>()
  for i, shape in card.map.shapes {
    if shape.text.to_int() is none { continue }
    if card.map.shapes[i - 1].role is :step_badge {
      numbers.push(shape)
    } else {
      exits.push((shape.text, shape.middle().square()))
    }
  }

  numbers.sort_by(shape => shape.text.to_int() else panic("it's a number"))
  expect exits == [("{card.exit.number}", card.at)]
  expect numbers.map(shape => shape.text) == List.filled_by(card.steps.size, i => "{i + 1}")
  for i, step in card.steps {
    // It's tied to the end of its leg, or else stands on the last square of it that has room.
    squares = List.filled_by(step.leg.length, n => step.leg.start.point(n + 1, 0))
    place = card.place_of(numbers[i])
    index = squares.find(place.square()) else panic("it isn't on its leg")
    is_tied = place != numbers[i].group_middle()
    if is_tied { expect place.square() == step.leg.last_square() }
    passed_over = if is_tied { squares[..] } else { squares[index + 1..] }
    expect passed_over.all(square => card.is_crowded(square, step, numbers[..i]))
  }
}

// The exit and the school are each in their own square, or have a line to it. No symbol has moved
// by more than a quarter of the map.
pub fn expect_symbols_near_their_places(card: DrawnCard) {
  [exit] = card.map.all(:exit_badge) else panic("there's one exit")
  [star] = card.map.shapes.filter(shape => shape.text == "★") else panic("there's one school")
  (school, _) = card.town.school() else panic("a route ends at the school")
  expect card.place_of(exit) == middle_of(card.at) and card.place_of(star) == middle_of(school)

  // The arrows follow the line, so this says which way they point.
  line = card.route_line()
  ends = (line[0].square(), line[line.size - 1].square())
  expect ends == if card.is_home { (school, card.at) } else { (card.at, school) }

  span = max(max(card.map.last.x - card.map.first.x, card.map.last.y - card.map.first.y), 480.0)
  for label in card.map.all(:label) {
    (place, spot) = (card.place_of(label), label.group_middle())
    expect max((spot.x - place.x).abs(), (spot.y - place.y).abs()) <= span / 4.0
  }
}

// Nothing is painted over a shop, and no shop is painted over the route or a label. Each is in its
// own square, or has a line to it.
pub fn expect_shops_in_the_clear(card: DrawnCard) {
  shapes = card.map.shapes
  line = card.route_line()
  var shown = Set<(Text, Point)>()
  for i, icon in shapes {
    if not Kind.all.any(kind => kind.icon == icon.text) { continue }
    expect compass.all(way => card.map.has_in_view(icon.middle().moved(way, 25)))
    expect not shapes[i..].any(shape => shape.is_disc_or_box_over(icon.middle()))

    disc = shapes[i - 1]
    expect disc.is_disc_or_box_over(icon.middle())
    place = card.place_of(disc)
    expect place == middle_of(place.square())
    shown.add((icon.text, place.square()))

    expect not shapes[..i].any(
      shape => card.is_label_to_read(shape)
        and shape.text != "N"
        and disc.is_disc_or_box_over(shape.middle())
    )
    for n in 1..line.size {
      (from, to) = (line[n - 1], line[n])
      nearest = Spot {
        x: disc.middle().x.clamp(min(from.x, to.x), max(from.x, to.x)),
        y: disc.middle().y.clamp(min(from.y, to.y), max(from.y, to.y)),
      }

      expect not disc.is_disc_or_box_over(nearest)
    }
  }

  var named = Set<(Text, Point)>()
  for step in card.steps {
    if step.landmark is some(landmark) { named.add((copy landmark.shop.kind.icon, landmark.at)) }
    if step.police_box is some(police_box) { named.add((copy "🚓", police_box.at)) }
  }

  expect shown == named
}

// Each underpass in view is drawn once, in its square or with a line to it. One that's on the way
// is drawn after the route, no part of it is painted over, and it covers no crossing on the way.
fn expect_underpasses_in_the_clear(card: DrawnCard) {
  (shapes, walked) = (card.map.shapes, card.walked())
  var drawn = List<Point>()
  for i, mark in shapes {
    if mark.text != "∩" { continue }
    square = card.place_of(mark).square()
    drawn.push(square)
    if not walked.has(square) { continue }

    backing = shapes[i - 1]
    expect not shapes[i..].any(later => later.role is :route_line | :arrowhead)
    for spot in backing.corners() + [mark.middle()] {
      expect card.map.has_in_view(spot)
      expect not shapes[i + 1..].any(later => later.is_disc_or_box_over(spot))
    }

    for other in walked {
      street = card.town.street_at(other) else panic("a route runs along streets")
      if street.has_crossing { expect not backing.is_disc_or_box_over(middle_of(other)) }
    }
  }

  expect drawn.size == Set.of(drawn).size
  expect Set.of(drawn) == card.streets_in_view(street => street.has_underpass)
}

// An arrowhead on the side street itself, where the route takes that, only helps to show it.
fn is_arrowhead_along(shape: Shape, corner: Point, way: (Int, Int)) -> Bool {
  arrow = shape.arrow() else return false
  at = arrow.tip.square()
  shape.role is :arrowhead
    and (arrow.way.0 == 0) == (way.0 == 0)
    and if way.0 == 0 { at.x == corner.x } else { at.y == corner.y }
}

// Each side street that's counted is clear from the edge of her own street, for a millimetre from
// its middle or as far as the shortest lane goes. So is each counted start of a main road.
fn expect_counted_streets_in_the_clear(card: DrawnCard) {
  for (square, (east, south)) in card.counted_corners() {
    edge = if card.town.at(square).is_main_road() { 12 } else { 7 }
    for units in edge..25 {
      if units > 13 and F64(units) > card.map.units_per_mm { break }
      for across in [-4, 0, 4] {
        spot = middle_of(square).moved((east, south), units).moved((south, east), across)
        expect card.map.has_in_view(spot)
        expect card.symbols_intruding_on(spot)
          .all(shape => is_arrowhead_along(shape, square, (east, south)))
      }
    }
  }

  for square in card.counted_road_starts() {
    expect compass.all(way => card.symbols_intruding_on(middle_of(square).moved(way, 9)).is_empty())
  }
}

// More than half of its stripes can be seen, and that spans a millimetre each way in print.
pub fn expect_stripes_to_show(card: DrawnCard, square: Point) {
  stripes = card.stripes_of(square)
  seen = stripes.filter(((_, is_seen)) => is_seen).map(((spot, _)) => spot)
  expect 2 * seen.size > stripes.size
  expect seen.any(a => seen.any(b => b.x - a.x >= card.map.units_per_mm))
  expect seen.any(a => seen.any(b => b.y - a.y >= card.map.units_per_mm))
}

// Whatever the directions lead a parent to look for can be seen: each label, each signal,
// crossing and underpass on the way, each turn of the route, and each street that's counted.
pub fn expect_nothing_hidden(card: DrawnCard) {
  shapes = card.map.shapes[1..]  // The first is the background.
  walked = card.walked()
  expect_underpasses_in_the_clear(card)
  expect_counted_streets_in_the_clear(card)
  for square in card.crossings_told() { expect_stripes_to_show(card, square) }
  for i, shape in shapes {
    is_light = shape.role is :red_light | :other_light
    if card.is_label_to_read(shape) or is_light and walked.has(shape.group_middle().square()) {
      expect card.map.has_in_view(shape.middle())
      expect not shapes[i + 1..].any(later => later.is_disc_or_box_over(shape.middle()))
    }
  }

  // A label's backing is the shape just before it. An underpass's belongs on its own square.
  var labels = List<(Shape, Shape)>()
  for i, shape in shapes {
    if shape.role is :label and shape.text != "∩" { labels.push((shape, shapes[i - 1])) }
  }

  line = card.route_line()
  for (label, backing) in labels {
    if backing.arrow() is some(north) {
      expect not shapes.any(
        shape => shape.is_disc_or_box_over(north.tip) or shape.is_disc_or_box_over(label.middle())
      )
    }

    for point in walked.filter(point => card.town.has_street_stamp(point)) {
      expect not backing.is_disc_or_box_over(middle_of(point))
    }

    // Only a step's number may stand on a turn of the route.
    if backing.role is not :step_badge {
      expect not line[1..line.size - 1].any(turn => backing.is_disc_or_box_over(turn))
    }
  }
}
