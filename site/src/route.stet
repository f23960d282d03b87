// The way that a cord takes through the crossings.
//
// Cords, lanes, sections and units are all counted from 0, and each cord starts in the lane of its
// own number. Joint j lies between sections j and j + 1, and has room for one crossing.
import json { Json }

// Two neighboring cords change places. Each is named by the lane in which it arrives.
pub data Crossing { upper: Size, under: Size } where upper == under + 1 or under == upper + 1
pub Crossing is Json

// The crossing at each joint, if it has one.
pub type Plan = List<Crossing?>

// Where a cord lies in one section, and which unit of its length bears the load there.
pub data Place { lane: Int, unit: Int }

pub fn Crossing.flipped(self) -> Crossing { Crossing { upper: @under, under: @upper } }

// Gap g lies between lanes g and g + 1.
pub fn Crossing.gap(self) -> Size { min(@upper, @under) }

pub fn count_crossings(plan: [Crossing?]) -> Int { plan.count(crossing => crossing is not none) }

// Where the cord is on the other side of a joint.
pub fn Place.after(self, joint: Crossing?) -> Place {
  match joint {
    some(crossing) if crossing.upper == @lane => Place { lane: crossing.under, unit: @unit + 2 }
    some(crossing) if crossing.under == @lane => Place { lane: crossing.upper, unit: @unit + 1 }
    else => Place { lane: @lane, unit: @unit + 1 }
  }
}

// The cord's place in each section. Section s is borne by unit s, pushed along by one more unit for
// each time that the cord has gone over another.
pub fn trace(cord: Size, plan: [Crossing?]) -> List<Place> {
  claim result.size == plan.size + 1
  claim every section, place in result {
    place.lane == lane_at(cord, plan, section)
      and place.unit == section + times_over(cord, plan, section)
  }

  var place = Place { lane: cord, unit: 0 }
  var places: List<Place> = [place]
  for at, joint in plan {
    invariant places.size == at + 1 and place == places[at]

    place = place.after(joint)
    places.push(place)
  }

  places
}

// The rule for lanes: a crossing swaps its two cords, and they stay swapped.
pub spec fn lane_at(cord: Int, plan: [Crossing?], section: Int) -> Int {
  if section <= 0 or section > plan.size { return cord }
  lane = lane_at(cord, plan, section - 1)
  crossing = plan[section - 1] else return lane
  if lane == crossing.upper {
    crossing.under
  } else if lane == crossing.under {
    crossing.upper
  } else {
    lane
  }
}

// How many crossings before this section have had this cord on top.
pub spec fn times_over(cord: Int, plan: [Crossing?], section: Int) -> Int {
  claim result >= 0

  if section <= 0 or section > plan.size { return 0 }
  earlier = times_over(cord, plan, section - 1)
  crossing = plan[section - 1] else return earlier
  if lane_at(cord, plan, section - 1) == crossing.upper { earlier + 1 } else { earlier }
}

// However they're crossed, two cords never lie in the same lane.
pub proof fn cords_keep_apart(one: Int, other: Int, plan: [Crossing?], section: Int) {
  require one != other
  claim lane_at(one, plan, section) != lane_at(other, plan, section)

  if section > 0 { cords_keep_apart(one, other, plan, section - 1) }
}

// A crossing changes nothing on the near side of it.
pub proof fn leaves_near_side(cord: Int, one: [Crossing?], other: [Crossing?], section: Int) {
  require 0 <= section <= one.size and section <= other.size
  require every joint in 0..section { one[joint] == other[joint] }
  claim lane_at(cord, one, section) == lane_at(cord, other, section)
  claim times_over(cord, one, section) == times_over(cord, other, section)

  if section > 0 { leaves_near_side(cord, one, other, section - 1) }
}
