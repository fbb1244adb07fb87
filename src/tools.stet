// What each of the receptionist's tools does to the sketch.
import ./geometry { Point }
import ./town { Street, Town }

// A pen marks each square that the cursor moves over.
pub table Pen | key: Char | title: Str {
  lane        | 'l'       | "lane"
  main_road   | 'm'       | "main road"
  light       | 'n'       | "lit at night"
  darken      | 'd'       | "dark at night"
  eraser      | 'x'       | "erase"
}

pub fn draw(edit town: Town, point: Point, pen: Pen) {
  match (pen, town.at(point)) {
    (:eraser, _) => town.put(point, :block)
    (:lane, :block) => town.put(point, :street(Street {}))
    (:main_road, :block) => town.put(point, :street(Street { is_main: true, is_lit: true }))

    // A lane that's drawn across a main road mustn't cut a gap in it, or evening routes would
    // slip through.
    (:lane, :street(_)) => {}
    (:main_road, :street(street)) => if not street.is_main {
      town.put(point, :street(Street { ..street, is_main: true, is_lit: true }))
    }
    (:light, :street(street)) => town.put(point, :street(Street { ..street, is_lit: true }))
    (:darken, :street(street)) => town.put(point, :street(Street { ..street, is_lit: false }))
    (:light | :darken, _) => {}
  }
}
