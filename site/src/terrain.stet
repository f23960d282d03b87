// Where things are in the picture of the gorge.
import ./layout { Point }

pub const near_edge = 520.0
pub const far_edge = 1080.0
pub const bank_height = 206.0
const sag = 46.0

// How far along the bridge a point is, given in sections, such as 2.5 for the middle of the third.
pub fn x_of(sections_along: F64, section_count: Int) -> F64 {
  near_edge + (far_edge - near_edge) * sections_along / F64(section_count)
}

// What someone at `x` stands on, which is a bank or the sagging deck.
pub fn footing(x: F64) -> Point {
  part = ((x - near_edge) / (far_edge - near_edge)).clamp(0.0, 1.0)
  Point { x, y: bank_height + sag * 4.0 * part * (1.0 - part) }
}

pub fn above(x: F64, height: F64) -> Point { Point { x, y: footing(x).y - height } }

pub fn line_through(points: [Point]) -> Text {
  "M" + points.map(point => point.written()).join("L")
}
