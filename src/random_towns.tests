// Sketches towns at random, with the receptionist's own tools.
import random
import ./geometry { Heading, Point }
import ./shops { Kind }
import ./tools { Pen, Stamp }
import ./town { Exit, Street, Town, sheet_size }

const size = 14

fn stroke(edit town: Town, from: Point, heading: Heading, length: Int, pen: Pen, edge: Int = size) {
  for n in 0..length {
    point = from.step(heading, n)
    if point.x >= edge or point.y >= edge { break }
    tools.draw(edit town, point, pen) catch _ {}  // A square that's refused is left as it is.
  }
}

fn any_point(edit rng: random.Rng) -> Point { Point { x: rng.below(size), y: rng.below(size) } }

fn scatter(edit town: Town, edit rng: random.Rng, stamp: Stamp, tries: Int) {
  for _ in 0..tries {
    tools.stamp(edit town, any_point(edit rng), stamp) catch _ {}
  }
}

// A small, crowded town. If `has_road_ends` is false, each main road runs from one edge of the town
// to the other.
pub fn random_town(seed: u64, has_road_ends: Bool = true) -> Town {
  var rng = random.new(seed), town = Town.new()
  if not has_road_ends {
    stroke(edit town, Point { x: 0, y: 2 + rng.below(10) }, :east, size, :main_road)
    if rng.below(2) == 0 {
      stroke(edit town, Point { x: 2 + rng.below(10), y: 0 }, :south, size, :main_road)
    }
  }

  for (pen, strokes) in [
    (Pen.main_road, if has_road_ends { 5 } else { 0 }),
    (Pen.lane, 24),
    (Pen.light, 200),
    (Pen.darken, 1),
  ] {
    for _ in 0..strokes {
      stroke(edit town, any_point(edit rng), Heading.all[rng.below(4)], 1 + rng.below(size), pen)
    }
  }

  scatter(edit town, edit rng, :school, 4)
  scatter(edit town, edit rng, :exit, 8)
  scatter(edit town, edit rng, :crossing, 50)
  scatter(edit town, edit rng, :signal, 25)
  for kind in [Kind.bakery, Kind.bank, Kind.cafe] { scatter(edit town, edit rng, :shop(kind), 10) }
  scatter(edit town, edit rng, :underpass, 25)
  scatter(edit town, edit rng, :shop(:police_box), 20)
  town
}

// A crowded town, with one more exit at the end of a long lane.
pub fn town_with_far_exit(seed: u64, distance: Int) -> Town {
  var town = random_town(seed)
  y = town.squares.keys().first_where(point => point.x == 13 and town.is_street(point))?.y
    else return town
  far = Point { x: 99 - distance % 85, y }
  for x in 14..far.x { town.put(Point { x, y }, :street(Street { is_lit: true })) }
  town.put(far, :exit(Exit { number: 99, faces: :west }))
  town
}

// Draws a main road eastward. It may swerve, have a gap, or be joined by others.
fn draw_high_street(edit town: Town, edit rng: random.Rng, width: Int) {
  var at = Point { x: 0, y: 8 }
  while at.x < width {
    length = 4 + 2 * rng.below(width / 4)
    stroke(edit town, at, :east, min(length + 1, width - at.x), :main_road, sheet_size)
    at = at.step(:east, length)
    if at.x >= width { break }

    match rng.below(5) {
      0 | 1 => {
        heading: Heading = if at.y > 8 or at.y == 8 and rng.below(2) == 0 { :north } else { :south }
        stroke(edit town, at, heading, 5, :main_road, sheet_size)
        at = at.step(heading, 4)
      }
      2 => for heading in [Heading.north, Heading.south] {
        stroke(edit town, at, heading, rng.below(6), :main_road, sheet_size)
      }
      3 => {
        stroke(edit town, at, :east, min(4, width - at.x), :lane, sheet_size)
        at = at.step(:east, 4)
      }
      else => {}
    }
  }
}

// A main road of 20 to 98 squares, with many side lanes to count, and doors and shops along it.
pub fn random_high_street(seed: u64) -> Town {
  var rng = random.new(seed), town = Town.new()
  width = 20 + 2 * rng.below(40)
  draw_high_street(edit town, edit rng, width)
  road = town.squares.keys()
  for heading in [Heading.north, Heading.south] {
    rarity = 1 + rng.below(3)
    for point in road.filter(point => point.x % 2 == 0) {
      if rng.below(rarity) > 0 { continue }
      stroke(edit town, point, heading, 2 + rng.below(4), :lane, sheet_size)
    }
  }

  for y in [4, 12] {
    stroke(edit town, Point { x: rng.below(width), y }, :east, rng.below(width), :lane, sheet_size)
  }

  for point in town.squares.keys() {
    tools.draw(edit town, point, if rng.below(150) == 0 { :darken } else { :light })
  }

  for (stamp, tries) in [
    (Stamp.crossing, width / 6),
    (Stamp.signal, rng.below(8)),
    (:underpass, 2),
  ] {
    for _ in 0..tries { tools.stamp(edit town, road[rng.below(road.size)], stamp) }
  }

  // Each of these stands by the road, or by a side lane's first square.
  for (stamp, tries) in [
    (Stamp.school, 8),
    (:exit, 8),
    (:shop(:police_box), 6),
    (:shop(:bakery), 4),
  ] {
    for _ in 0..tries {
      point = road[rng.below(road.size)]
        .step(if rng.below(2) == 0 { :north } else { :south })
        .step(Heading.all[rng.below(4)], rng.below(2))
      tools.stamp(edit town, point, stamp) catch _ {}
    }
  }

  town
}
