import ./pictures { town_of }

// Lists the legs that head east from the picture's second row, as "3 left/right ahead" for one that
// walks 3 squares, turns left, comes out on the right side and crosses a road ahead.
fn legs_east(rows: [Str], time: Time, side: Side, goal: Goal = :school) -> List<Text> {
  start = Stance { at: Point { x: 0, y: 1 }, heading: :east, side }
  legs_from(town_of(rows), time, goal, start).map(leg => {
    "{leg.length} {leg.turn.name}/{leg.side_after.name} {leg.crossing.name}"
  })
}

test "an evening leg stops short of a dark square" {
  rows = ["    :", ":::.:"]
  expect legs_east(rows, :day, :left) == ["4 left/left nothing", "4 left/right nothing"]
  expect legs_east(rows, :evening, :left).is_empty()
}

test "at an unmarked main road in the evening, she can only turn along the near side" {
  expect legs_east(["  =", "::*::", "  ="], :evening, each(Side.all))
    == ["2 left/left nothing", "2 right/right nothing"]
}

test "a leg ends where it crosses a main road" {
  legs = legs_east(["  = :", "::#::", "  ="], :evening, :left)
  expect legs.has("2 straight/left ahead") and legs.has("2 left/right ahead")
  expect legs.all(leg => leg.starts_with("2 "))
}

test "a lane on the far side of a main road is out of reach in the evening" {
  rows = ["  :", "====="]
  expect legs_east(rows, :evening, :left) == ["2 left/left nothing", "2 left/right nothing"]
  expect legs_east(rows, :evening, :right).is_empty()
  expect legs_east(rows, :day, :right).has("2 left/left sideways")
}

test "she may cross a main road and walk back along its other side" {
  expect legs_east(["", "==#=="], :evening, :left)
    == ["2 straight/right sideways", "2 back/left sideways"]
}

test "nobody walks around the end of a main road, or through one that's a single square" {
  expect not legs_east(["", "::=:", "  ="], :evening, each(Side.all))
    .any(leg => leg.contains("straight"))
  expect legs_east(["    :", "::=::"], :evening, each(Side.all)).is_empty()
}

test "the far corner of a crossroads is two crossings away" {
  expect legs_east(["  =", "==#==", "  ="], :evening, :left).has("2 straight/right both")
}

test "the school is entered only by its door" {
  expect legs_east(["", "::S"], :day, :left)
    == ["1 straight/left nothing", "1 straight/right nothing"]
  expect legs_east(["  :", "::S"], :day, :left).is_empty()
}

test "an exit is entered only by its door, and only if it's her goal" {
  expect legs_east(["", "::1"], :evening, :left, :exit(1))
    == ["1 straight/left nothing", "1 straight/right nothing"]
  expect legs_east(["  :", "::1"], :evening, :left, :exit(1)).is_empty()
  expect legs_east(["", each("::2", "::S")], :evening, :left, :exit(1)).is_empty()
  expect legs_east(["", "::1"], :evening, :left, :school).is_empty()
}
