import ./first_exit
import ./pictures { town_of }

// Returns the x, the y and the side of the police box that each step of the way home points out.
fn pointed_out_in(rows: [Str]) -> List<(Int, Int, Side)?> {
  town = town_of(rows)
  steps = first_exit.route_home(town)
  steps.map(step => step.police_box.map(found => (found.at.x, found.at.y, found.side)))
}

test "a police box is placed as the walker sees it, and no other shop is" {
  expect pointed_out_in(["    k", "S:::::::1"]) == [(4, 0, :left)]
  expect pointed_out_in(["    k", "1:::::::S"]) == [(4, 0, :right)]
  expect pointed_out_in(["    c", "S:::::::1"]) == [none]
}

test "a police box two squares away is near enough, and three is too far" {
  expect pointed_out_in(["S:::::::1", "    :", "    k"]) == [(4, 2, :right)]
  expect pointed_out_in(["S:::::::1", "    :", "    :", "    k"]) == [none]
}

test "a police box that's behind a block or a building is passed over" {
  between = each(" ", "b", "2")
  expect pointed_out_in(["S:::::::1", "    {between}", "    k"]) == [none]
  expect pointed_out_in(["S:::::::1", "    {between} k", "    k"]) == [(6, 1, :right)]
}

test "she's pointed to the first police box on her way, then the nearer, then the one on her left" {
  expect pointed_out_in(["     k", "S:::::::1", "   k"]) == [(3, 2, :right)]
  expect pointed_out_in(["     k", "S:::::::1", "   :", "   k"]) == [(3, 3, :right)]
  expect pointed_out_in(["    k", "    :", "S:::::::1", "    k"]) == [(4, 3, :right)]
  expect pointed_out_in(["    k", "S:::::::1", "    k"]) == [(4, 0, :left)]
  expect pointed_out_in(["    k", "    :", "S:::::::1", "    :", "    k"]) == [(4, 0, :left)]
}

test "she looks for police boxes from a step's first and last squares, but not from either door" {
  expect pointed_out_in([" k", "S:::1"]) == [(1, 0, :left)]
  expect pointed_out_in(["   k", "S:::1"]) == [(3, 0, :left)]
  expect pointed_out_in(["k   k", "S:::1"]) == [none]
}

test "a step passes over only the police boxes that an earlier step pointed out" {
  expect pointed_out_in(["S:::::", "    k:", "     :k", "     1"])
    == [(4, 1, :right), (6, 2, :left)]
  expect pointed_out_in(["S:::::", "  k k:", "     :k", "     1"])
    == [(2, 1, :right), (4, 1, :right)]
}

test "a police box over the road is passed over even where she crosses, but may be the landmark" {
  town = town_of([" S", "====#===", "    k 1"])
  steps = first_exit.route_home(town)
  expect steps.map(step => step.police_box) == [none, none, none]
  expect steps[1].landmark?.shop.kind == :police_box
}

test "a later step may point out a police box over the road, once she's on its side" {
  expect pointed_out_in([" S", "======#=", " 1 k"]) == [none, none, (3, 2, :left)]
}
