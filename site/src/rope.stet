// The shape of a cord on the workbench. Its spine has the same number of points however it's
// crossed, and its thickness goes by its strengths alone, so a patch is seen to slide as a whole.
import ./bridge { Cord }
import ./layout { Layout, Point, ease, near_bank, spare_length }
import ./route { Place }

const twists_per_unit = 6

// How far a crossing reaches on each side of its joint: the unit that it uses up, and its bend.
const spent_reach = 22.0
const bend_reach = 38.0

// A unit bears a section, or is used up by a crossing, or is left over beyond the far bank.
pub type Role = bearing | spent | spare

// The points between a cord's twists.
pub type Spine = List<Point>

pub data Rope { roles: List<Role>, spine: Spine }

pub fn Rope.new(cord: Cord, places: [Place], layout: Layout) -> Rope {
  var spine: Spine = [point_at(near_bank, places, layout)]
  var roles = List<Role>(), start = near_bank
  for (role, end) in unit_ends(cord.size, places, layout) {
    for twist in 1..=twists_per_unit {
      along = start + (end - start) * F64(twist) / F64(twists_per_unit)
      spine.push(point_at(along, places, layout))
    }

    roles.push(role)
    start = end
  }

  Rope { roles, spine }
}

// What each unit does, and how far along the span it ends.
fn unit_ends(length: Size, places: [Place], layout: Layout) -> List<(Role, F64)> {
  var ends = List<(Role, F64)>()
  for section, place in places {
    end = layout.section_start(section + 1)
    if places.get(section + 1) is some(next) and next.unit > place.unit + 1 {
      ends.extend([(:bearing, end - spent_reach), (:spent, end + spent_reach)])
    } else {
      ends.push((:bearing, end))
    }
  }

  for extra in 1..=length - ends.size {
    ends.push((:spare, layout.far_bank() + F64(extra) * spare_length))
  }

  ends.truncate(length)
  ends
}

fn point_at(along: F64, places: [Place], layout: Layout) -> Point {
  var across = layout.lane_middle(places[0].lane)
  for joint in 0..places.size - 1 {
    step = layout.lane_middle(places[joint + 1].lane) - layout.lane_middle(places[joint].lane)
    across += step * ease((along - layout.joint(joint) + bend_reach) / (2.0 * bend_reach))
  }

  layout.point(along, across)
}

pub fn middle_of(spine: [Point], unit: Int) -> Point {
  spine[unit * twists_per_unit + twists_per_unit / 2]
}

// A path with a slanted, swelling shape for each twist of one unit.
pub fn outline(cord: Cord, spine: [Point], unit: Int) -> Text {
  var path = ""
  for at in unit * twists_per_unit..(unit + 1) * twists_per_unit {
    path.add(twist(seam_at(cord, spine, at), seam_at(cord, spine, at + 1)))
  }

  path
}

// A path with a streak of light on each twist of one unit.
pub fn sheen(cord: Cord, spine: [Point], unit: Int) -> Text {
  var path = ""
  for at in unit * twists_per_unit..(unit + 1) * twists_per_unit {
    (from, to) = (seam_at(cord, spine, at), seam_at(cord, spine, at + 1))
    (left, right) = (from.left.toward(to.left, 0.5), from.right.toward(to.right, 0.5))
    path.add("M{left.toward(right, 0.12).written()}L{left.toward(right, 0.55).written()}")
  }

  path
}

// The two ends of the slanted line between one twist and the next.
data Seam { left: Point, right: Point }

fn seam_at(cord: Cord, spine: [Point], at: Int) -> Seam {
  (before, after) = (spine[max(at - 1, 0)], spine[min(at + 1, spine.size - 1)])
  (dx, dy) = (after.x - before.x, after.y - before.y)
  scale = radius_at(cord, at) / max(dx.hypot(dy), 0.01)
  slant = 0.55
  (x, y) = ((dy + slant * dx) * scale, (slant * dy - dx) * scale)
  Seam {
    left: Point { x: spine[at].x + x, y: spine[at].y + y },
    right: Point { x: spine[at].x - x, y: spine[at].y - y },
  }
}

// Where two units meet, the cord is halfway between their thicknesses.
fn radius_at(cord: Cord, at: Int) -> F64 {
  before = cord[max(at - 1, 0) / twists_per_unit]
  after = cord[min(at / twists_per_unit, cord.size - 1)]
  F64(before + after) * 1.45 - 0.4
}

fn twist(from: Seam, to: Seam) -> Text {
  left = from.left.toward(to.left, 0.5)
  right = from.right.toward(to.right, 0.5)
  "M{from.left.written()}Q{right.toward(left, 1.16).written()} {to.left.written()}"
    + "L{to.right.written()}Q{left.toward(right, 1.16).written()} {from.right.written()}Z"
}
