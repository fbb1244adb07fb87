// Builds a sketch from a picture, with one character for each square.
//
//   :  a lit lane     =  a lit main road     #  a main road's crossing     1 to 9  an exit
//   .  a dark lane    -  a dark main road    *  a main road's signal       S  the school
//   !  a lit lane's signal                   %  both                       a to z  a shop, by its key
//   +  a lit lane's crossing                 U  a main road's underpass    V  the same, with a signal
//   ~  a lit lane's underpass
//
// A door opens onto the first street that's beside it, clockwise from north.
//
// The handout and the app take a picture as what was drawn. All that's below them takes it as the
// town that's walked, where any lane in a gap is what's left of a longer one.
import ./geometry { Heading, Point, Turn }
import ./legs { Crossing, Leg, Stance }
import ./shops { Kind, Shop }
import ./town { Exit, Square, Street, Town }

table street_for(symbol: Char) -> Street? {
  '.'  => Street {}
  ':'  => Street { is_lit: true }
  '!'  => Street { is_lit: true, has_signal: true }
  '+'  => Street { is_lit: true, has_crossing: true }
  '~'  => Street { is_lit: true, has_underpass: true }
  '-'  => Street { is_main: true }
  '='  => Street { is_main: true, is_lit: true }
  '#'  => Street { is_main: true, is_lit: true, has_crossing: true }
  '*'  => Street { is_main: true, is_lit: true, has_signal: true }
  '%'  => Street { is_main: true, is_lit: true, has_signal: true, has_crossing: true }
  'U'  => Street { is_main: true, is_lit: true, has_underpass: true }
  'V'  => Street { is_main: true, is_lit: true, has_signal: true, has_underpass: true }
  else => none
}

fn building_for(symbol: Char, faces: Heading) -> Square? {
  if symbol == 'S' { return :school(faces) }
  if symbol.to_digit(10) is some(number) { return :exit(Exit { number, faces }) }
  :shop(Shop { kind: try Kind.all.first_where(kind => kind.key == symbol) })
}

pub fn town_of(rows: [Str]) -> Town {
  var town = Town.new()
  for y, row in rows {
    for x, symbol in row.char_list() {
      if street_for(symbol) is some(street) { town.put(Point { x, y }, :street(street)) }
    }
  }

  for y, row in rows {
    for x, symbol in row.char_list() {
      point = Point { x, y }
      faces = Heading.all.first_where(heading => town.is_street(point.step(heading))) else :north
      if building_for(symbol, faces) is some(building) { town.put(point, building) }
    }
  }

  town
}

// Swaps a picture's rows and columns, so that a street that ran east runs south.
pub fn transposed(rows: [Text]) -> List<Text> {
  width = rows.map(row => row.size).max() else 0
  List.filled_by(width, x => rows.map(row => copy row.pad_end(width)[x..x + 1]).join(""))
}

// A leg that heads east from the start of a picture's second row.
pub fn leg_east(length: Int, turn: Turn, crossing: Crossing = :nothing) -> Leg {
  start = Stance { at: Point { x: 0, y: 1 }, heading: :east, side: :left }
  Leg { start, length, turn, side_after: :left, crossing }
}

// The file that README.md has a newcomer open.
pub const example_sketch: [u8] = embed "../examples/neighborhood.json"
