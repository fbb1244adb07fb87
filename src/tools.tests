import ./pictures { town_of }

// Returns the name that's kept for the exit at 0, 0 or the shop at 1, 0.
fn name_after(typed: Str, x: Int = 0) -> Text {
  var town = town_of(["1b"])
  rename(edit town, Point { x, y: 0 }, typed)
  name_at(town, Point { x, y: 0 }) else panic("it can have a name")
}

const words: [Str; 5] = ["East", "A3", "北口", "café", "👩\u{200d}🏫"]

const blanks: [Str; 10] = [
  " ",
  "\t",
  "\n",
  "\r",
  "\x00",
  "\x07",
  "\x1b",
  "\x7f",
  "\u{9b}",
  "\u{3000}",
]

test "a name is its words with one space between, whatever was around them" (
  first: List<u8>,
  parts: List<(u8, u8, List<u8>)>,
  is_shop: Bool,
) {
  var typed = first.map(n => blanks[n % blanks.size]).join(""), kept = List<Str>()
  for (word, blank, more) in parts {
    kept.push(words[word % words.size])
    typed.add(words[word % words.size])
    for n in [blank] + more { typed.add(blanks[n % blanks.size]) }
  }

  expect name_after(typed, Int(is_shop)) == kept.join(" ")
}

test "no name keeps a control character, and entering it again changes nothing" (typed: Text) {
  name = name_after(typed)
  expect name.char_list().all(c => unicode.category(c) is not :control)
  expect name_after(name) == name
}
