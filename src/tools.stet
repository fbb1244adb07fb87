// What each of the receptionist's tools does to the sketch.
import unicode
import ./geometry { Point }
import ./shops { Kind, Shop }
import ./town { Refusal, Street, Town }

// A pen marks each square that the cursor moves over.
pub table Pen | key: Char | title: Str {
  lane        | 'l'       | "lane"
  main_road   | 'm'       | "main road"
  light       | 'n'       | "lit at night"
  darken      | 'd'       | "dark at night"
  eraser      | 'x'       | "erase"
}

pub fn draw(edit town: Town, point: Point, pen: Pen) {
  match (pen, town.at(point)) {
    (:eraser, _) => town.put(point, :block)
    (:lane, :block) => town.put(point, :street(Street {}))
    (:main_road, :block) => town.put(point, :street(Street { is_main: true, is_lit: true }))

    // A lane that's drawn across a main road mustn't cut a gap in it, or evening routes would
    // slip through.
    (:lane, :street(_)) => {}
    (:main_road, :street(street)) => if not street.is_main {
      town.put(point, :street(Street { ..street, is_main: true, is_lit: true }))
    }
    (:light, :street(street)) => town.put(point, :street(Street { ..street, is_lit: true }))
    (:darken, :street(street)) => town.put(point, :street(Street { ..street, is_lit: false }))
    (:lane | :main_road | :light | :darken, _) => {}
  }
}

// A stamp marks only the square under the cursor.
pub type Stamp = signal | crossing | shop(Kind)

// Stamping a signal or a crossing a second time takes it away.
pub fn stamp(edit town: Town, point: Point, chosen: Stamp) {
  match (chosen, town.at(point)) {
    (:signal, :street(street)) => {
      town.put(point, :street(Street { ..street, has_signal: not street.has_signal }))
    }
    (:crossing, :street(street)) => {
      town.put(point, :street(Street { ..street, has_crossing: not street.has_crossing }))
    }
    (:signal | :crossing, _) => fail Refusal.not_a_street
    (:shop(kind), :block) => town.put(point, :shop(Shop { kind }))
    (:shop(kind), :shop(shop)) => town.put(point, :shop(Shop { ..shop, kind }))
    (:shop(_), _) => fail Refusal.occupied
  }
}

// Returns none if what's there can't have a name.
pub fn name_at(town: Town, point: Point) -> Text? {
  match town.at(point) {
    :shop(shop) => shop.name
    :block | :street(_) => none
  }
}

pub fn rename(edit town: Town, point: Point, typed: Str) {
  name = unicode.trim(typed)
  match town.at(point) {
    :shop(shop) => town.put(point, :shop(Shop { ..shop, name }))
    :block | :street(_) => {}
  }
}
