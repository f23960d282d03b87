// Where things are in the picture of the gorge.
import ./layout { Point }
import ./survey { Verdict }

pub const near_edge = 520.0
pub const far_edge = 1080.0
pub const bank_height = 206.0
const sag = 46.0

// Where the procession's leader waits, and where it ends up once everyone is across.
const start_x = 472.0
const finish_x = 1376.0
const pace_per_second = 140.0

// How far along the bridge a point is, given in sections, such as 2.5 for the middle of the third.
pub fn x_of(sections_along: F64, section_count: Int) -> F64 {
  near_edge + (far_edge - near_edge) * sections_along / F64(section_count)
}

// What someone at `x` stands on, which is a bank or the sagging deck.
pub fn footing(x: F64) -> Point {
  part = ((x - near_edge) / (far_edge - near_edge)).clamp(0.0, 1.0)
  Point { x, y: bank_height + sag * 4.0 * part * (1.0 - part) }
}

pub fn above(x: F64, height: F64) -> Point { Point { x, y: footing(x).y - height } }

pub fn line_through(points: [Point]) -> Text {
  "M" + points.map(point => point.written()).join("L")
}

// The leader stops with all four feet short of the first weak section.
fn stop_x(verdict: Verdict, section_count: Int) -> F64 {
  :fails_at(section) = verdict else return finish_x
  x_of(F64(section), section_count) - 16.0
}

// `walked` is the part of the walk that's done, from 0 to 1.
pub fn leader_x(verdict: Verdict, section_count: Int, walked: F64) -> F64 {
  // After a failure, the leader never comes to the section that's named, or to the far bank.
  claim if verdict is :fails_at(section) and section < section_count and 0.0 <= walked <= 1.0 {
    result < x_of(F64(section), section_count) and result < far_edge
  }

  claim if verdict == :passes and walked == 1.0 { result > far_edge }

  start_x + (stop_x(verdict, section_count) - start_x) * walked
}

pub fn walk_time(verdict: Verdict, section_count: Int) -> Duration {
  seconds = (stop_x(verdict, section_count) - start_x) / pace_per_second
  Duration.from_ms((seconds * 1000.0).to_int_clamped())
}
