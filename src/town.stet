// The sketch of the neighborhood: a sheet of squares, each of which is a street or part of a block.
import json { Json }
import ./geometry { Heading, Point, turned }
import ./rules
import ./shops { Shop }

// The sheet has this many squares along each edge.
pub const sheet_size = 100

pub data Street {
  is_main: Bool = false,
  is_lit: Bool = false,
  has_signal: Bool = false,
  has_crossing: Bool = false,
  has_underpass: Bool = false,
} where not (has_crossing and has_underpass), "a square has a crossing or an underpass, never both"

// `faces` is the heading of someone who walks out. The name is empty if the exit goes by its
// number.
pub data Exit { number: ExitNumber, name: Text = "", faces: Heading }

pub type ExitNumber = Int where 1 <= it <= sheet_size * sheet_size

// The school holds the way that its door faces. The station is only scenery.
pub type Square = block | street(Street) | shop(Shop) | station | exit(Exit) | school(Heading)

pub Square is Json

pub fn Square.is_main_road(self) -> Bool { self is :street(street) and street.is_main }

pub table Refusal | message: Str {
  off_sheet       | "That's off the edge of the sheet."
  too_wide        | "Streets are one square wide, so that their corners can be counted."
  not_a_street    | "Signals and crossings go on a street."
  nothing_over    | "Underpasses go on a street."
  occupied        | "Something else is here. Erase it, or choose a square beside the street."
  number_taken    | "Another exit has this number."
}

// A square that isn't in `squares` is a block.
pub type Town { pub readonly squares: Map<Point, Square> = Map() }
  claim every point, _ in @squares { is_on_sheet(point) }
  // There's one school at most.
  claim every point, square in @squares {
    every other_point, other in @squares {
      if square is :school(_) and other is :school(_) { point == other_point }
    }
  }
  // No two exits have the same number.
  claim every point, square in @squares {
    every other_point, other in @squares {
      if square is :exit(exit) and other is :exit(twin) and exit.number == twin.number {
        point == other_point
      }
    }
  }

pub Town is Equal

pub fn Town.new() -> Town { Town {} }

pub fn is_on_sheet(point: Point) -> Bool { 0 <= point.x < sheet_size and 0 <= point.y < sheet_size }

pub fn Town.at(self, point: Point) -> Square { @squares.get(point) else :block }

pub fn Town.street_at(self, point: Point) -> Street? {
  if @squares.get(point) is some(:street(street)) { street } else { none }
}

pub fn Town.is_street(self, point: Point) -> Bool { @street_at(point) is not none }

pub fn Town.has_street_stamp(self, point: Point) -> Bool {
  @street_at(point) is some(street)
    and (street.has_signal or street.has_crossing or street.has_underpass)
}

// Returns where the school is, and the way that its door faces.
pub fn Town.school(self) -> (Point, Heading)? {
  claim if result is some((point, faces)) { @squares.get(point) == :school(faces) }
  claim every point, square in @squares {
    if square is :school(faces) { result == (point, faces) }
  }

  for point, square in @squares {
    if square is :school(faces) { return (point, faces) }
  }

  none
}

// Returns each exit and where it is, in the order of their numbers.
pub fn Town.exits(self) -> List<(Point, Exit)> {
  claim every point, square in @squares {
    if square is :exit(exit) { result.has((point, exit)) }
  }

  claim every (point, exit) in result { @squares.get(point) == :exit(exit) }

  var found = List<(Point, Exit)>()
  for point, square in @squares {
    if square is :exit(exit) { found.push((point, exit)) }
  }

  found.sort_by(((_, exit)) => exit.number)
  found
}

fn Town.is_main_road(self, point: Point) -> Bool {
  @street_at(point) is some(street) and street.is_main
}

// Returns whether a main road comes up to `point`, and has its last square just before it.
fn Town.has_road_ending_at(self, point: Point) -> Bool {
  Heading.all.any(heading => {
    last = point.step(heading)
    @is_main_road(last)
      and @is_main_road(last.step(heading))
      and not @is_main_road(last.step(turned(heading, :left)))
      and not @is_main_road(last.step(turned(heading, :right)))
  })
}

// Returns the town that routes, directions and maps go by. A real road doesn't stop where the pen
// did, so a lane's square that's straight on from a main road's last is main road too.
//
// Call it only on what was drawn, since each call takes the roads one square further.
pub fn Town.as_walked(self) -> Town {
  claim rules.is_as_walked(self, result)

  var walked = copy self
  for point, square in @squares {
    invariant every at: Point {
      walked.at(at) == if _rest.has(at) { @at(at) } else { rules.found_at(self, at) }
    }

    if square is :street(street) and not street.is_main and @has_road_ending_at(point) {
      walked.squares[point] = :street(Street { ..street, is_main: true })
    }
  }

  walked
}

// Returns what `earlier` holds at each point where the two differ.
pub fn Town.changes_back_to(self, earlier: Town) -> List<(Point, Square)> {
  var changes = @squares.filter_map((point, _) => if earlier.squares.has(point) {
    none
  } else {
    (point, Square.block)
  })

  for point, square in earlier.squares {
    if @at(point) != square { changes.push((point, square)) }
  }

  changes
}

// Returns whether a street at `point` would complete a patch of two streets by two.
fn Town.would_widen_street(self, point: Point) -> Bool {
  [Heading.north, Heading.south].any(vertical => [Heading.east, Heading.west].any(horizontal => {
    @is_street(point.step(vertical))
      and @is_street(point.step(horizontal))
      and @is_street(point.step(vertical).step(horizontal))
  }))
}

// Every change to the sketch comes through here. There's one school, so putting it down again
// moves it.
pub fn Town.put(edit self, point: Point, take square: Square) {
  claim if succeeds { @at(point) == old square } else { self == old self }
  claim every other: Point {
    other == point
      or @at(other) == (old self).at(other)
      or old square is :school(_) and (old self).at(other) is :school(_) and @at(other) is :block
  }

  if not is_on_sheet(point) { fail Refusal.off_sheet }
  if square is :street(_) and @would_widen_street(point) { fail Refusal.too_wide }
  if square is :exit(exit)
      and @exits().any(((at, other)) => at != point and other.number == exit.number) {
    fail Refusal.number_taken
  }

  if square is :school(_) and @school() is some((old_place, _)) {
    _ = @squares.swap_remove(old_place)
  }

  if square is :block { _ = @squares.swap_remove(point) } else { @squares[point] = square }
}
