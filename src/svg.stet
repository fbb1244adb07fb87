// The pieces of SVG that the pocket map's streets and symbols are made of.
import markup
import ./geometry { Point }

pub fn stroke(from: Point, to: Point) -> Text { "M{from.x} {from.y}L{to.x} {to.y}" }

pub fn path(strokes: Str, color: Str, width: Int) -> Html {
  "<path d='{strokes}' fill='none' stroke='{color}' stroke-width='{width}'/>"
}

// Places shapes that are drawn around 0, 0.
pub fn placed(at: Point, zoom: F64, shapes: Html) -> Html {
  "<g transform='translate({at.x} {at.y}) scale({zoom.to_fixed(2)})'>{shapes}</g>"
}
