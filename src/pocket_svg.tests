import ./legs { Time }
import ./pictures { town_of }
import ./route

fn map_of(rows: [Str], time: Time = :day) -> Text {
  town = town_of(rows)
  (at, exit) = town.exits()[0]
  steps = route.find(town, time, at, exit.faces) else panic("there's no way")
  draw(town, exit, steps, time is :evening).into_text()
}

test "the map is cropped, and has the route's line and a number for each step" {
  svg = map_of(["      S", "    b :", "1:::::::::::::::::::"])
  expect svg.contains("viewBox='-50 -30 220 120'") and svg.contains("width='66.0mm'")
  expect svg.contains("points='0,40 120,40 120,20 120,0'")
  expect svg.contains(">2</text>") and not svg.contains(">3</text>")
  expect not svg.contains("L380 40")
}

test "it shows the shops that the directions name, and no others" {
  svg = map_of(["  f   S", "     b:", "1:::::::"])
  expect svg.contains("🍞") and not svg.contains("🌷")
}

test "a long route still fits the card" {
  expect map_of(["1" + ":".repeat(90) + "S"]).contains("width='80.0mm'")
}

test "dark streets are gray only in the evening" {
  rows = ["1:::S", "  .  "]
  dark_lane = "M35 20L45 20M40 20L40 10' fill='none' stroke='{dark_color}'"
  expect map_of(rows, :evening).contains(dark_lane) and not map_of(rows, :day).contains(dark_color)
}

test "another exit doesn't leave a hole in the station" {
  expect map_of(["1::S", " 2"]).contains("M10 20L30 20' fill='none' stroke='#9db8d6'")
}
