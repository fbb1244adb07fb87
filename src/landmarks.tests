import ./pictures { leg_east, town_of }

// Returns where the landmark stands for a left turn after four squares.
fn bearing_in(rows: [Str]) -> Bearing? { landmark_for(town_of(rows), leg_east(4, :left))?.bearing }

test "a shop is placed as the walker sees it" {
  expect bearing_in(["   b:", ":::::::"]) == :passed(:left)
  expect bearing_in(["    :b", ":::::::"]) == :beyond(:left)
  expect bearing_in(["    :", ":::::b"]) == :ahead
  expect bearing_in(["    :", ":::::::", "    b"]) == :beside(:right)
  expect bearing_in(["    :", ":::::::", "   b"]) == :passed(:right)
  expect bearing_in(["    :", ":::::::", "     b"]) == :beyond(:right)
}

test "the shop on the near corner comes first" {
  expect bearing_in(["   b:f", ":::::::", "   cap"]) == :passed(:left)
}

test "a shop behind a block isn't used" {
  expect bearing_in(["    :", ":::::::", "", "   bfc"]) is none
  expect bearing_in(["    :", "::::: b"]) is none

  // This one touches the corner, but only between two blocks.
  expect bearing_in(["    :", ":::::", "     b"]) is none
}

test "a shop isn't used if she has passed another like it" {
  expect bearing_in(["   c:", ":::::::", " c"]) is none
  expect bearing_in(["   c:c", ":::::::"]) is none
  expect bearing_in(["   c:b", ":::::::", " c"]) == :beyond(:left)
  expect bearing_in(["   c:", ":::::::", "", " c"]) == :passed(:left)
}

test "two shops of one kind are told apart by their names" {
  lawson = Shop { kind: :convenience_store, name: "Lawson" }
  expect not Shop { ..lawson, name: "FamilyMart" }.could_pass_for(lawson)
  expect Shop { ..lawson, name: each("", "LAWSON", "Ｌａｗｓｏｎ") }.could_pass_for(lawson)
  expect lawson.could_pass_for(Shop { ..lawson, name: "" })
}
