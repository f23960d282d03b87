// Where things go on the workbench. Positions are worked out along the span and across it, and are
// then turned into x and y, so that the same drawing can run down a phone's screen.
import ./bridge { Bridge }

pub data Point { x: F64, y: F64 }
pub data Area { x: F64, y: F64, width: F64, height: F64 }

pub const near_bank = 56.0
pub const lane_width = 58.0
pub const spare_length = 40.0
pub const first_edge = 28.0
const gauge_height = 68.0
const gauge_width = 92.0

// `pitch` is the length of a section, and `most_spare` is the longest end that a cord can have.
pub data Layout { lanes: Int, sections: Int, pitch: F64, most_spare: Int, is_tall: Bool }

pub fn Layout.new(bridge: Bridge, is_tall: Bool) -> Layout {
  sections = bridge.section_count()
  longest = bridge.cords.map(cord => cord.size).max() else sections
  pitch = if is_tall { 80.0 } else { (900.0 / F64(sections)).clamp(90.0, 132.0) }
  Layout {
    lanes: bridge.lane_count(),
    sections,
    pitch,
    most_spare: max(longest - sections, 1),
    is_tall,
  }
}

// Along the span.
pub fn Layout.section_start(self, section: Int) -> F64 { near_bank + F64(section) * @pitch }
pub fn Layout.section_middle(self, section: Int) -> F64 { @section_start(section) + @pitch / 2.0 }
pub fn Layout.joint(self, joint: Int) -> F64 { @section_start(joint + 1) }
pub fn Layout.far_bank(self) -> F64 { @section_start(@sections) }
pub fn Layout.length(self) -> F64 { @far_bank() + F64(@most_spare) * spare_length + 24.0 }

// Across it.
pub fn Layout.lane_start(self, lane: Int) -> F64 { first_edge + F64(lane) * lane_width }
pub fn Layout.lane_middle(self, lane: Int) -> F64 { @lane_start(lane) + lane_width / 2.0 }
pub fn Layout.gap(self, gap: Int) -> F64 { @lane_start(gap + 1) }
pub fn Layout.last_edge(self) -> F64 { @lane_start(@lanes) }
pub fn Layout.gauges(self) -> F64 { (@last_edge() + @breadth()) / 2.0 }

pub fn Layout.breadth(self) -> F64 {
  @last_edge() + (if @is_tall { gauge_width } else { gauge_height })
}

pub fn Layout.point(self, along: F64, across: F64) -> Point {
  if @is_tall { Point { x: across, y: along } } else { Point { x: along, y: across } }
}

pub fn Layout.area(self, along: (F64, F64), across: (F64, F64)) -> Area {
  from = @point(along.0, across.0)
  to = @point(along.1, across.1)
  Area { x: from.x, y: from.y, width: to.x - from.x, height: to.y - from.y }
}

pub fn Point.toward(self, other: Point, part: F64) -> Point {
  Point { x: @x + (other.x - @x) * part, y: @y + (other.y - @y) * part }
}

// The point as a path or a transform writes it.
pub fn Point.written(self) -> Text { "{@x.round_to(1)} {@y.round_to(1)}" }

// Goes from 0 to 1 as `part` does, but starts and ends gently.
pub fn ease(part: F64) -> F64 {
  t = part.clamp(0.0, 1.0)
  t * t * (3.0 - 2.0 * t)
}
