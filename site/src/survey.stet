// How strong each section of a cable is, and whether the cable passes.
import ./bridge { Bridge }
import ./route { Crossing, lane_at, times_over }

// `is_whole` is false if a cord has run out before this section.
pub data Section { strength: Int, load: Int, is_whole: Bool }

pub fn Section.holds(self) -> Bool { @is_whole and @strength >= @load }

pub type Verdict = passes | fails_at(section: Size)

pub fn sections(bridge: Bridge, plan: [Crossing?]) -> List<Section> {
  require plan.size == bridge.joint_count()
  claim result.size == bridge.loads.size
  claim every at, section in result {
    section.strength == strength_at(bridge, plan, at)
      and section.load == bridge.loads[at]
      and section.is_whole == all_reach(bridge, plan, at)
  }

  var found = bridge.loads.map(load => Section { strength: 0, load, is_whole: true })
  for number, cord in bridge.cords {
    for at, place in route.trace(number, plan) {
      found[at].strength += bridge.support(cord, place)
      if place.unit >= cord.size { found[at].is_whole = false }
    }
  }

  found
}

pub fn judge(bridge: Bridge, plan: [Crossing?]) -> Verdict {
  require plan.size == bridge.joint_count()

  // It passes just when every cord reaches the far side and every section meets its load.
  claim (result == :passes) == is_sound(bridge, plan)

  // Nobody is sent over a weak section, or one in which a cord is missing.
  claim if result == :passes {
    every at in 0..bridge.loads.size { not is_weak(bridge, plan, at) }
  }

  // A failure names a section that's weak, and there's no weak one before that.
  claim if result is :fails_at(first) { is_first_weak(bridge, plan, first) }

  first = sections(bridge, plan).find_where(section => not section.holds()) else return :passes
  :fails_at(first)
}

// The rules that the claims go by. They share no code with the functions above.
pub spec fn is_sound(bridge: Bridge, plan: [Crossing?]) -> Bool {
  all_reach(bridge, plan, plan.size)
    and every at, load in bridge.loads { strength_at(bridge, plan, at) >= load }
}

pub spec fn is_first_weak(bridge: Bridge, plan: [Crossing?], section: Int) -> Bool {
  0 <= section < bridge.loads.size
    and is_weak(bridge, plan, section)
    and every at in 0..section { not is_weak(bridge, plan, at) }
}

pub spec fn unit_at(cord: Int, plan: [Crossing?], section: Int) -> Int {
  section + times_over(cord, plan, section)
}

pub spec fn all_reach(bridge: Bridge, plan: [Crossing?], section: Int) -> Bool {
  every number, cord in bridge.cords { unit_at(number, plan, section) < cord.size }
}

pub spec fn carried_by(bridge: Bridge, plan: [Crossing?], cord: Int, section: Int) -> Int {
  units = bridge.cords.get(cord) else return 0
  strength = units.get(unit_at(cord, plan, section)) else return 0
  lane = lane_at(cord, plan, section)
  if lane == 0 or lane == bridge.cords.size - 1 { 2 * strength } else { strength }
}

pub spec fn strength_at(bridge: Bridge, plan: [Crossing?], section: Int) -> Int {
  range_list(0, bridge.cords.size).sum(cord => carried_by(bridge, plan, cord, section))
}

pub spec fn is_weak(bridge: Bridge, plan: [Crossing?], section: Int) -> Bool {
  not all_reach(bridge, plan, section) or strength_at(bridge, plan, section) < bridge.loads[section]
}
