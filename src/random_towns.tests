// Sketches small, crowded towns at random, with the receptionist's own tools.
import random
import ./geometry { Heading, Point }
import ./shops { Kind }
import ./tools { Pen, Stamp }
import ./town { Town }

const size = 14

fn stroke(edit town: Town, from: Point, heading: Heading, length: Int, pen: Pen) {
  for n in 0..length {
    point = from.step(heading, n)
    if point.x >= size or point.y >= size { break }
    tools.draw(edit town, point, pen) catch _ {}  // A square that's refused is left as it is.
  }
}

fn any_point(edit rng: random.Rng) -> Point { Point { x: rng.below(size), y: rng.below(size) } }

fn scatter(edit town: Town, edit rng: random.Rng, stamp: Stamp, tries: Int) {
  for _ in 0..tries {
    tools.stamp(edit town, any_point(edit rng), stamp) catch _ {}
  }
}

// If `has_road_ends` is false, each main road runs from one edge of the town to the other.
pub fn random_town(
  seed: u64,
  has_road_ends: Bool = true,
  has_underpasses: Bool = true,
  has_police_boxes: Bool = true,
) -> Town {
  var rng = random.new(seed), town = Town.new()
  if not has_road_ends {
    stroke(edit town, Point { x: 0, y: 2 + rng.below(10) }, :east, size, :main_road)
    if rng.below(2) == 0 {
      stroke(edit town, Point { x: 2 + rng.below(10), y: 0 }, :south, size, :main_road)
    }
  }

  for (pen, strokes) in [
    (Pen.main_road, if has_road_ends { 5 } else { 0 }),
    (Pen.lane, 24),
    (Pen.light, 200),
    (Pen.darken, 1),
  ] {
    for _ in 0..strokes {
      stroke(edit town, any_point(edit rng), Heading.all[rng.below(4)], 1 + rng.below(size), pen)
    }
  }

  scatter(edit town, edit rng, :school, 4)
  scatter(edit town, edit rng, :exit, 8)
  scatter(edit town, edit rng, :crossing, 50)
  scatter(edit town, edit rng, :signal, 25)
  for kind in [Kind.bakery, Kind.bank, Kind.cafe] { scatter(edit town, edit rng, :shop(kind), 10) }
  if has_underpasses { scatter(edit town, edit rng, :underpass, 25) }
  if has_police_boxes { scatter(edit town, edit rng, :shop(:police_box), 20) }
  town
}
