// What each of the receptionist's tools does to the sketch.
import unicode
import ./geometry { Heading, Point, Turn, turned }
import ./shops { Kind, Shop }
import ./town { Exit, ExitNumber, Refusal, Square, Street, Town }

// A pen marks each square that the cursor moves over.
pub table Pen | key: Char | title: Str {
  lane        | 'l'       | "lane"
  main_road   | 'm'       | "main road"
  light       | 'n'       | "lit at night"
  darken      | 'd'       | "dark at night"
  station     | 't'       | "station"
  eraser      | 'x'       | "erase"
}

// It's the same thing as before, with the same name, though its door may have turned.
spec fn is_kept(before: Square, after: Square) -> Bool {
  match before {
    :exit(exit) => after is :exit(now) and now.number == exit.number and now.name == exit.name
    :school(_) => after is :school(_)
    else => after == before
  }
}

// What a pen may make of the square that it's on. It never takes away a stamp or a main road, and
// changes a street's lighting only if that's its job, or it makes a new main road.
spec fn may_draw(pen: Pen, before: Square, after: Square) -> Bool {
  match before {
    :block | :station => true
    :street(street) => {
      after is :street(now)
        and now.has_signal == street.has_signal
        and now.has_crossing == street.has_crossing
        and now.has_underpass == street.has_underpass
        and (now.is_main == street.is_main or now.is_main and pen is :main_road)
        and (now.is_lit == street.is_lit
          or pen is :light | :darken
          or now.is_main != street.is_main)
    }
    else => after == before
  }
}

pub fn draw(edit town: Town, point: Point, pen: Pen) {
  claim pen is :eraser or may_draw(pen, (old town).at(point), town.at(point))
  claim every other: Point {
    other == point or is_kept((old town).at(other), town.at(other))
  }

  match (pen, town.at(point)) {
    (:eraser, _) => town.put(point, :block)
    (:station, :block) => town.put(point, :station)
    (:lane, :block | :station) => town.put(point, :street(Street {}))
    (:main_road, :block | :station) =>
      town.put(point, :street(Street { is_main: true, is_lit: true }))

    // A lane that's drawn across a main road mustn't cut a gap in it.
    (:lane, :street(_)) => {}
    (:main_road, :street(street)) => if not street.is_main {
      town.put(point, :street(Street { ..street, is_main: true, is_lit: true }))
    }
    (:light, :street(street)) => town.put(point, :street(Street { ..street, is_lit: true }))
    (:darken, :street(street)) => town.put(point, :street(Street { ..street, is_lit: false }))
    (:lane | :main_road | :light | :darken | :station, _) => {}
  }

  // An exit or the school is often stamped before the street that it opens onto.
  if not town.is_street(point) { return }
  for heading in Heading.all {
    invariant pen is :eraser or may_draw(pen, (old town).at(point), town.at(point))
    invariant every other: Point {
      other == point or is_kept((old town).at(other), town.at(other))
    }

    neighbor = point.step(heading)
    if door_at(town, neighbor) is some(faces) and not town.is_street(neighbor.step(faces)) {
      set_door(edit town, neighbor, turned(heading, :back))
    }
  }
}

fn door_at(town: Town, point: Point) -> Heading? {
  match town.at(point) {
    :exit(exit) => exit.faces
    :school(faces) => faces
    else => none
  }
}

fn set_door(edit town: Town, point: Point, faces: Heading) {
  claim every other: Point { is_kept((old town).at(other), town.at(other)) }

  match town.at(point) {
    :exit(exit) => town.put(point, :exit(Exit { ..exit, faces }))
    :school(_) => town.put(point, :school(faces))
    else => {}
  }
}

// Returns the next heading clockwise that leads to a street, or else just the next heading.
fn next_door(town: Town, point: Point, after: Heading) -> Heading {
  for turn in [Turn.right, Turn.back, Turn.left, Turn.straight] {
    if town.is_street(point.step(turned(after, turn))) { return turned(after, turn) }
  }

  turned(after, :right)
}

fn unused_exit_number(town: Town) -> ExitNumber {
  used = Set.of(town.exits().map(((_, exit)) => Int(exit.number)))
  var number = 1
  while used.has(number) { number += 1 }
  number  // There's a free square for the new exit, so there's a free number too.
}

// A stamp marks only the square under the cursor.
pub type Stamp = signal | crossing | underpass | shop(Kind) | exit | school

// What a stamp may make of the square that it's on. It replaces nothing but a block or the station,
// except that a crossing and an underpass replace each other.
spec fn may_stamp(chosen: Stamp, before: Square, after: Square) -> Bool {
  match (chosen, before) {
    (_, :block | :station) => true
    (_, :street(_)) if after == before => true
    (:signal, :street(street)) => after is :street(now)
      and now == Street { ..street, has_signal: now.has_signal }
    (:crossing, :street(street)) => after is :street(now)
      and now == Street { ..street, has_crossing: now.has_crossing, has_underpass: false }
    (:underpass, :street(street)) => after is :street(now)
      and now == Street { ..street, has_crossing: false, has_underpass: now.has_underpass }
    (:shop(_), :shop(shop)) => after is :shop(now) and now.name == shop.name
    else => is_kept(before, after)
  }
}

// Stamping a signal, a crossing or an underpass a second time takes it away, and stamping an exit
// or the school a second time turns its door.
pub fn stamp(edit town: Town, point: Point, chosen: Stamp) {
  claim may_stamp(chosen, (old town).at(point), town.at(point))
  claim every other: Point {
    other == point
      or is_kept((old town).at(other), town.at(other))
      or chosen is :school and (old town).at(other) is :school(_) and town.at(point) is :school(_)
  }

  match (chosen, town.at(point)) {
    (:signal, :street(street)) => {
      town.put(point, :street(Street { ..street, has_signal: not street.has_signal }))
    }
    (:crossing, :street(street)) => {
      has_crossing = not street.has_crossing
      town.put(point, :street(Street { ..street, has_crossing, has_underpass: false }))
    }
    (:underpass, :street(street)) => {
      has_underpass = not street.has_underpass
      town.put(point, :street(Street { ..street, has_crossing: false, has_underpass }))
    }
    (:signal | :crossing, _) => fail Refusal.not_a_street
    (:underpass, _) => fail Refusal.nothing_over
    (:shop(kind), :block | :station) => town.put(point, :shop(Shop { kind }))
    (:shop(kind), :shop(shop)) => town.put(point, :shop(Shop { ..shop, kind }))
    (:exit, :block | :station) => {
      town.put(point, :exit(Exit {
        number: unused_exit_number(town),
        faces: next_door(town, point, :west),
      }))
    }
    (:school, :block) => town.put(point, :school(next_door(town, point, :west)))
    (:exit, :exit(Exit { faces, .. })) | (:school, :school(faces)) => {
      set_door(edit town, point, next_door(town, point, faces))
    }
    (:shop(_) | :exit | :school, _) => fail Refusal.occupied
  }
}

// Returns none if what's there can't have a name.
pub fn name_at(town: Town, point: Point) -> Text? {
  match town.at(point) {
    :shop(shop) => shop.name
    :exit(exit) => exit.name
    :block | :street(_) | :station | :school(_) => none
  }
}

// Each run of spaces, tabs and control characters becomes one space, with none at either end.
pub fn tidy_name(typed: Str) -> Text {
  parts = unicode.split_where(typed, c => c.is_space() or c.is_unsafe_to_print())
  parts.filter(part => not part.is_empty()).join(" ")
}

pub fn rename(edit town: Town, point: Point, typed: Str) {
  name = tidy_name(typed)
  match town.at(point) {
    :shop(shop) => town.put(point, :shop(Shop { ..shop, name }))
    :exit(exit) => town.put(point, :exit(Exit { ..exit, name }))
    :block | :street(_) | :station | :school(_) => {}
  }
}
