import ./geometry { Point }
import ./pictures { town_of }
import ./tools

// Returns the text of each card.
fn cards_of(handout: Handout) -> List<Text> {
  handout.page.text().split_text("<section>").map(card => copy card)[1..]
}

test "one card serves for day and evening when the way is the same" {
  handout = make(town_of(["1::::S"]), :english)
  [card] = cards_of(handout) else panic("there's one card")
  expect card.contains("Day and evening") and card.contains("<svg")
  expect card.contains("<li>Walk on until the school is ahead of you.</li>")
  expect handout.summary() == "1 card."
}

test "a way that's dark is for the daytime only, and the evening gets its own card" {
  [day, evening] = cards_of(make(town_of(["1::...::S", "  :   :", "  :::::"]), :english))
    else panic("there are two")
  expect day.contains("Daytime only") and day.contains("points='0,0 140,0 160,0'")
  expect evening.contains(">Evening<")
    and evening.contains("points='0,0 40,0 40,40 120,40 120,0 140,0 160,0'")
  expect evening.contains("Then turn right") and not day.contains("Then turn")
}

test "an exit with no safe evening way says so on its card" {
  handout = make(town_of(["1::.:::2  3", "     S"]), :english)
  [first, second] = cards_of(handout) else panic("there are two")
  expect first.contains("Exit 1") and first.contains("use this exit in the evening")
  expect second.contains("Exit 2") and second.contains("Day and evening")
  expect handout.summary() == "2 cards. No way from Exit 3. No evening way from Exit 1."
}

test "names are shown as they were typed, in the legend and the directions" {
  var town = town_of(["  S", " b:", "1:::"])
  tools.rename(edit town, Point { x: 1, y: 1 }, "<A&B>")
  tools.rename(edit town, Point { x: 0, y: 2 }, "北口")
  page = make(town, :japanese).page.into_text()
  expect page.contains("lang='ja'") and page.contains("<h2>北口</h2>") and page.contains("🚉")
  expect page.contains("🍞 パン屋「&lt;A&amp;B&gt;」")
    and page.contains("パン屋「&lt;A&amp;B&gt;」を過ぎて")
}
