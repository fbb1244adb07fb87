import system { FakeDisk, FakeLog }
import tasks
import ./town { Street }

with Fs, Disk, FileInfo, FileControl = FakeDisk.new(), Log = FakeLog.new()

fn town_with(squares: [(u8, u8, Square)]) -> Town {
  var town = Town.new()
  for (x, y, square) in squares {
    town.put(Point { x, y }, square) catch _ {}  // The sketch is whatever it accepts.
  }

  town
}

fn lane_at(x: u8) -> Town { town_with([(x, 0, :street(Street {}))]) }

fn sketch_of(squares: [Str]) -> Text { "\{\"squares\":[{squares.join(",")}]}" }

test "any sketch reads back the same" (squares: List<(u8, u8, Square)>) {
  town = town_with(squares)
  expect decode(encode(town)) == town
}

test "a sketch from before there were underpasses still opens" {
  street = `{"is_main":true,"is_lit":true,"has_signal":false,"has_crossing":true}`
  expect decode(sketch_of([`{"x":0,"y":0,"holds":{"street":` + street + "}}"]))
    == town_with([(0, 0, :street(Street { is_main: true, is_lit: true, has_crossing: true }))])
}

test "a file that the tools couldn't have made is refused" {
  lanes = [(0, 0), (0, 1), (1, 0), (1, 1)].map(
    ((x, y)) => "\{\"x\":{x},\"y\":{y},\"holds\":\{\"street\":\{}}}"
  )
  expect decode(sketch_of([lanes[0], lanes[1], lanes[2]])).squares.size == 3

  school = `{"x":0,"y":0,"holds":{"school":"east"}}`
  contents = each(
    "shopping list",
    `{"name":"some other program's file"}`,
    sketch_of([lanes[0], lanes[1], lanes[2], lanes[3]]),
    sketch_of([lanes[0], school]),
    sketch_of([school, `{"x":5,"y":0,"holds":{"school":"east"}}`]),
    sketch_of([`{"x":9223372036854775807,"y":0,"holds":{"street":{}}}`]),
    sketch_of([`{"x":0,"y":0,"holds":{"street":{"has_crossing":true,"has_underpass":true}}}`]),
    sketch_of([`{"x":0,"y":-1,"holds":"station"}`]),
  )
  expect decode(contents) fails Damaged { .. }
}

test "a file in which two exits have one number is refused" {
  first = `{"x":0,"y":0,"holds":{"exit":{"number":1,"faces":"east"}}}`
  second = `{"x":5,"y":0,"holds":{"exit":{"number":1,"faces":"west"}}}`
  expect decode(sketch_of([first, second])) fails Damaged { .. }
  expect decode(sketch_of([first, second.replace(":1,", ":2,")])).exits().size == 2
}

test "of two windows on one file, the second doesn't overwrite the first" {
  if each(false, true) { io.save("way.json", encode(lane_at(0))) }
  var first = SketchFile.open("way.json"), second = SketchFile.open("way.json")
  first.save(lane_at(1))
  expect second.save(lane_at(2)) fails ChangedElsewhere {}
  first.save(lane_at(3))
  expect SketchFile.open("way.json").saved == lane_at(3)
}

test "an older sketch that someone has put back isn't overwritten" {
  io.save("way.json", encode(lane_at(0)))
  var file = SketchFile.open("way.json")
  file.save(lane_at(1))
  io.save("way.json", encode(lane_at(0)))
  expect file.save(lane_at(2)) fails ChangedElsewhere {}
}

test "only a missing file is a blank sheet, and not one that can't be read" {
  expect SketchFile.open("way.json").saved == Town.new()
  io.make_folders("way.json")
  expect SketchFile.open("way.json") fails io.Error { reason: :is_folder, .. }
}

test "two windows that save at the same moment can't both succeed" {
  outcomes = simulate(() => tasks.map([u8(1), u8(2)], x => {
    var file = SketchFile { path: "way.json", saved: Town.new(), last_seen: none }
    file.save(lane_at(x)) catch _ { return none }
    x
  }))

  for x in outcomes.filter_map(outcome => outcome) {
    expect SketchFile.open("way.json").saved == lane_at(x)
  }
}

test "a failing disk leaves a whole sketch, and saving works again afterward" {
  var file = SketchFile.open("way.json")
  file.save(lane_at(0))
  simulate(() => {
    for x in [u8(1), u8(2)] {
      file.save(lane_at(x)) catch _ {}
    }
  })

  left = SketchFile.open("way.json").saved
  expect [lane_at(0), lane_at(1), lane_at(2)].has(left)
  file.save(lane_at(3))
  expect SketchFile.open("way.json").saved == lane_at(3)
}
