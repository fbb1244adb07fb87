import ./first_exit
import ./legs { Time }
import ./pictures { town_of }
import ./random_towns { random_town }
import ./route

test "the crop leaves out the streets that are far from the route" {
  town = town_of(["", "", "", ":::::::::::::::::", "     1   S"])
  expect crop(first_exit.route_to_school(town, :day))
    == Window { first: Point { x: 3, y: 1 }, last: Point { x: 11, y: 6 } }
}

test "the line goes out along one pavement and back along the other" {
  town = town_of([" S", " :", "====#=", " :", " 1"])
  expect line(town, first_exit.route_to_school(town, :evening)).map(point => (point.x, point.y))
    == [(20, 80), (20, 48), (72, 48), (72, 32), (20, 32), (20, 20), (20, 0)]
}

test "the line runs along the streets from the exit to the school" (seed: u64, time: Time) {
  town = random_town(seed)
  for (at, exit) in town.exits() {
    steps = route.find(town, time, :school, at, exit.faces) else continue
    spots = line(town, steps)
    var squares = List<Point>()
    for i in 1..spots.size {
      (from, to) = (spots[i - 1], spots[i])
      expect from.x == to.x or from.y == to.y
      for n in 0..=(to.x - from.x).abs() + (to.y - from.y).abs() {
        (x, y) = (from.x + n * (to.x - from.x).sign(), from.y + n * (to.y - from.y).sign())
        squares.push(Point {
          x: (x + scale / 2).floor_div(scale),
          y: (y + scale / 2).floor_div(scale),
        })
      }
    }

    squares.dedup()
    walked =
      steps.flat_map(step => List.filled_by(step.leg.length, n => step.leg.start.point(n + 1, 0)))
    (school, _) = town.school() else panic("a route ends at the school")
    expect squares == [at] + walked + [school]

    window = crop(steps)
    expect squares.all(square => window.has(square))
    expect steps.filter_map(step => step.landmark).all(landmark => window.has(landmark.at))
  }
}
