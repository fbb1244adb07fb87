import ./pictures { town_of }

// Lists the legs that head east from the picture's second row, as "3 left/right x1" for one that
// walks 3 squares, turns left, comes out on the right side and crosses one main road.
fn legs_east(rows: [Str], time: Time, side: Side) -> List<Text> {
  start = Stance { at: Point { x: 0, y: 1 }, heading: :east, side }
  legs_from(town_of(rows), time, start).map(leg => {
    "{leg.length} {leg.turn.name}/{leg.side_after.name} x{leg.roads_crossed}"
  })
}

test "an evening leg stops short of a dark square" {
  rows = ["    :", ":::.:"]
  expect legs_east(rows, :day, :left) == ["4 left/left x0", "4 left/right x0"]
  expect legs_east(rows, :evening, :left).is_empty()
}

test "at an unmarked main road in the evening, she can only turn along the near side" {
  expect legs_east(["  =", "::*::", "  ="], :evening, each(Side.all))
    == ["2 left/left x0", "2 right/right x0"]
}

test "a leg ends where it crosses a main road" {
  legs = legs_east(["  = :", "::#::", "  ="], :evening, :left)
  expect legs.has("2 straight/left x1") and legs.has("2 left/right x1")
  expect legs.all(leg => leg.starts_with("2 "))
}

test "a lane on the far side of a main road is out of reach in the evening" {
  rows = ["  :", "====="]
  expect legs_east(rows, :evening, :left) == ["2 left/left x0", "2 left/right x0"]
  expect legs_east(rows, :evening, :right).is_empty()
  expect legs_east(rows, :day, :right).has("2 left/left x1")
}

test "she may cross and walk back along the other side" {
  expect legs_east(["", "==#=="], :evening, :left) == ["2 straight/right x1", "2 back/left x1"]
}

test "nobody walks around the end of a main road, or through one that's a single square" {
  expect not legs_east(["", "::=:", "  ="], :evening, each(Side.all))
    .any(leg => leg.contains("straight"))
  expect legs_east(["    :", "::=::"], :evening, each(Side.all)).is_empty()
}

test "the far corner of a crossroads is two crossings away" {
  expect legs_east(["  =", "==#==", "  ="], :evening, :left).has("2 straight/right x2")
}

test "the school is entered only by its door" {
  expect legs_east(["", "::S"], :day, :left) == ["1 straight/left x0", "1 straight/right x0"]
  expect legs_east(["  :", "::S"], :day, :left).is_empty()
}
