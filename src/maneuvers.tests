import ./geometry { Point }
import ./legs { Stance, legs_from }
import ./pictures { town_of }

test "every way through every kind of junction can be told" {
  [west, north, east, south] =
    List.filled_by(4, _ => each(" ", ":", "=")) else panic("there are four")
  town = town_of(["  {north}", " {west}={east}", "  {south}"])
  for side in Side.all {
    for leg in legs_from(town, :day, :school, Stance {
      at: Point { x: 1, y: 1 },
      heading: :east,
      side,
    }) {
      // A leg that doubles back or goes straight on is only worth telling for its crossing.
      expect leg.crossing is not :nothing or leg.turn is :left | :right
      expect actions(leg).count(action => action is :cross) == leg.crossing.roads
    }
  }
}

test "the far corner of a crossroads is reached by crossing ahead first" {
  start = Stance { at: Point { x: 0, y: 0 }, heading: :east, side: :left }
  leg = Leg { start, length: 1, turn: :straight, side_after: :right, crossing: :both }
  expect actions(leg) == [:cross, :turn(:right), :cross, :turn(:left)]
}
