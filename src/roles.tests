// Tells what each shape on a pocket map is for, by how it looks. The colors and sizes are written
// out again here, apart from the code that draws them.

pub type Role =
  | paint  // It's a street, a street's outline or the station.
  | stripes
  | route_line
  | arrowhead
  | north_arrow
  | leader  // It's the thin line to a symbol that has moved.
  | signal_box
  | red_light
  | other_light
  | underpass_badge
  | exit_badge
  | step_badge
  | label
  | other

const route_red = "#c62828"
const near_black = "#333"

pub fn role_of(tag: Str, attributes: Map<Text, Text>) -> Role {
  fill = attributes.get("fill") else ""
  stroke = attributes.get("stroke") else ""
  stroke_width = attributes.get("stroke-width")?.to_float() else 0.0
  match tag {
    "text" => :label
    "polyline" => :route_line
    "path" if fill == route_red => :arrowhead
    "path" if fill != "none" => :north_arrow
    "path" if stroke == near_black => :stripes
    "path" if stroke == "#555" => :leader
    "path" if stroke_width > 2.0 => :paint
    "circle" if fill == "#f55" => :red_light
    "circle" if attributes.get("r") == "2" => :other_light
    "rect" if fill == near_black and attributes.get("rx") == "3.5" => :signal_box
    // Only a step's badge is rounded all the way to a circle.
    "rect" if attributes.get("rx") == "7" => :step_badge
    "rect" if fill == "#00695c" => :underpass_badge
    "rect" if fill == "#1456a0" => :exit_badge
    else => :other
  }
}
