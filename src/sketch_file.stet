// Keeps the sketch in a JSON file.
import io
import json { Json }
import ./geometry { Point }
import ./town { Square, Town }

data SavedSquare is Json { x: Int, y: Int, holds: Square }
data SavedSketch { squares: List<SavedSquare> }

SavedSketch is Json { is_saved = true }

pub data Damaged { reason: Text }
pub data ChangedElsewhere {}

Damaged is Shown {
  fn text(self) -> Text { "it isn't a sketch: {@reason}" }
}

ChangedElsewhere is Shown {
  fn text(self) -> LogLine { "something else has changed the file" }
}

pub fn encode(town: Town) -> Text {
  var squares = town.squares.map((point, holds) => SavedSquare { x: point.x, y: point.y, holds })
  squares.sort_by(square => (square.y, square.x))
  json.encode(SavedSketch { squares }) + "\n"
}

// The file may have been edited by hand, so it's held to the same rules as the tools are.
pub fn decode(contents: [u8]) -> Town {
  saved = json.decode_saved<SavedSketch>(contents) catch e { fail Damaged { reason: "{e}" } }
  var town = Town.new()
  for square in saved.squares {
    point = Point { x: square.x, y: square.y }
    place = "at {point.x}, {point.y}"
    if town.squares.has(point) { fail Damaged { reason: "there are two squares {place}" } }
    if square.holds is :school(_) and town.school() is not none {
      fail Damaged { reason: "there's a second school {place}" }
    }

    town.put(point, square.holds) catch refusal {
      fail Damaged { reason: "{place}: {refusal.message}" }
    }
  }

  town
}

pub type SketchFile {
  pub readonly path: Path,
  // The sketch that was last read or saved.
  pub readonly saved: Town,
  // What the file last held, or none if it was missing.
  last_seen: List<u8>?,
  // A save that fails may still have replaced the file, with this.
  last_written: List<u8>? = none,
}

// A missing file is an empty sketch. It isn't created until there's something to save.
pub fn SketchFile.open(take path: Path) -> SketchFile {
  contents = io.read(path) catch io.Error { reason: :missing, .. } {
    return SketchFile { path, saved: Town.new(), last_seen: none }
  }

  SketchFile { path, saved: decode(contents), last_seen: contents }
}

// Refuses to overwrite what someone else has saved, as from a second window.
pub fn SketchFile.save(edit self, town: Town) {
  encoded = encode(town).into_bytes()
  io.update(copy @path, wait: 2s, contents => {
    if contents is some(held) {
      if @last_seen != held and @last_written != held { fail ChangedElsewhere {} }
      @last_seen = copy held
    }

    @last_written = encoded
    copy encoded
  })

  @last_seen = encoded
  @saved = town
}
